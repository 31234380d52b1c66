// A value that changes over time, and can be looked up as it stood at any moment.

pub data Change<T> { at: Moment, value: T }

pub type Timeline<T> { pub readonly changes: List<Change<T>> }
  claim every i in 0..@changes.size, j in i..@changes.size { @changes[i].at <= @changes[j].at }

// Whether this change is the latest at or before the moment, and the last given of any that tie.
pub spec fn wins<T>(changes: [Change<T>], index: Int, moment: Moment) -> Bool {
  0 <= index < changes.size and changes[index].at <= moment and every i, other in changes {
    if other.at <= moment {
      other.at < changes[index].at or (other.at == changes[index].at and i <= index)
    }
  }
}

// Whether the change that wins at this moment says true.
pub spec fn is_true_at(changes: [Change<Bool>], moment: Moment) -> Bool {
  any i, change in changes { wins(changes, i, moment) and change.value }
}

// Whether every lookup gives the value that wins among these changes, or none before them all.
pub spec fn follows<T>(timeline: Timeline<T>, changes: [Change<T>]) -> Bool {
  every moment: Moment {
    match timeline.value_at(moment) {
      none => every change in changes { change.at > moment }
      some(value) => any i, change in changes {
        wins(changes, i, moment) and identical(change.value, value)
      }
    }
  }
}

// The changes may be in any order. Of those at the same moment, the last one given wins.
pub fn Timeline.of<T>(take changes: List<Change<T>>) -> Timeline<T> {
  claim is_permutation(result.changes, old changes)
  claim follows(result, old changes)

  changes.sort_by(change => change.at)
  Timeline { changes }
}

// Returns the index of the change that was in force, or none before the first change.
// A change is in force from its own moment on.
pub fn Timeline.index_at<T>(self, moment: Moment) -> Size? {
  claim (result is none) == every change in @changes { change.at > moment }
  claim if result is some(index) {
    index < @changes.size
      and @changes[index].at <= moment
      and every later in index + 1..@changes.size { @changes[later].at > moment }
  }

  Size.of(@changes.partition_point(change => change.at <= moment) - 1)
}

pub fn Timeline.value_at<T>(self, moment: Moment) -> read T? {
  claim (result is none) == (@index_at(moment) is none)
  claim if @index_at(moment) is some(index) { identical(result, some(@changes[index].value)) }

  @changes[try @index_at(moment)].value
}

// A value that changes over time, and can be looked up as it stood at any moment.

pub data Change<T> { at: Moment, value: T }

pub type Timeline<T> { pub readonly changes: List<Change<T>> }
  claim every i in 0..@changes.size, j in i..@changes.size { @changes[i].at <= @changes[j].at }

// The changes may be in any order. Of those at the same moment, the last one given wins.
pub fn Timeline.of<T>(take changes: List<Change<T>>) -> Timeline<T> {
  claim is_permutation(result.changes, old changes)

  changes.sort_by(change => change.at)
  Timeline { changes }
}

// Returns the index of the change that was in force, or none before the first change.
// A change is in force from its own moment on.
pub fn Timeline.index_at<T>(self, moment: Moment) -> Size? {
  claim (result is none) == every change in @changes { change.at > moment }
  claim if result is some(index) {
    index < @changes.size
      and @changes[index].at <= moment
      and every later in index + 1..@changes.size { @changes[later].at > moment }
  }

  Size.of(@changes.partition_point(change => change.at <= moment) - 1)
}

pub fn Timeline.value_at<T>(self, moment: Moment) -> read T? {
  claim (result is none) == (@index_at(moment) is none)
  claim if @index_at(moment) is some(index) { identical(result, some(@changes[index].value)) }

  @changes[try @index_at(moment)].value
}

// When a page included which templates. Its history is cut into eras, so that a lookup takes about
// as long however many inclusions had ended by then, or were still to come.
import ./ids { PageId }
import ./stretches { Stretch }
import ./timeline { Change, Timeline }

// A template that a page included for one stretch of time. It "stands" at each moment of that.
pub data Inclusion { template: PageId, during: Stretch }

pub spec fn any_stands(inclusions: [Inclusion], template: Int, moment: Moment) -> Bool {
  any inclusion in inclusions {
    inclusion.template == template and inclusion.during.covers(moment)
  }
}

// Whether a change among the first `done` is in force at this moment, and says true.
spec fn is_true_within(changes: [Change<Bool>], done: Int, moment: Moment) -> Bool {
  0 < done <= changes.size
    and if changes[done - 1].at <= moment {
      changes[done - 1].value
    } else {
      is_true_within(changes, done - 1, moment)
    }
}

// Adds each stretch for which the template was included.
pub fn add_stretches(edit all: List<Inclusion>, template: PageId, is_included: Timeline<Bool>) {
  claim every id: Int, moment: Moment {
    any_stands(all, id, moment)
      == (any_stands(old all, id, moment)
        or (id == template and is_included.value_at(moment) == true))
  }

  spec before = all
  changes = is_included.changes
  var since: Moment? = none
  for done, change in changes {
    invariant if since is some(from) { done > 0 and from <= changes[done - 1].at }
    invariant every id: Int, moment: Moment {
      if done == 0 or changes[done - 1].at <= moment {
        any_stands(all, id, moment) == any_stands(before, id, moment)
      }
    }

    invariant every id: Int, moment: Moment {
      (any_stands(all, id, moment) or (id == template and since is some(from) and from <= moment))
        == (any_stands(before, id, moment)
          or (id == template and is_true_within(changes, done, moment)))
    }

    if change.value {
      since = since else change.at
    } else if since.take() is some(from) {
      all.push(Inclusion { template, during: Stretch { from, until: change.at } })
    }
  }

  if since is some(from) {
    all.push(Inclusion { template, during: Stretch { from, until: none } })
  }
}

// Gives each era the inclusions that stood at any time in it, in the order that they're given.
pub fn by_era(all: [Inclusion]) -> Timeline<List<Inclusion>> {
  // The era of a moment has every inclusion that stood then, and none that's made up.
  claim every template: Int, moment: Moment {
    any_stands(result.value_at(moment) else [], template, moment)
      == any_stands(all, template, moment)
  }

  starts = era_starts(all)
  var eras = starts.map(at => Change { at, value: List<Inclusion>() })
  for done, inclusion in all {
    invariant eras.size == starts.size and every i, era in eras { era.at == starts[i] }
    invariant every era in eras, held in era.value { all.has(held) }
    invariant every earlier in all[..done], i in 0..eras.size {
      if lasts_into(earlier, starts, i) { eras[i].value.has(earlier) }
    }

    var index = starts.partition_point(start => start <= inclusion.during.from) - 1
    while index < eras.size and not inclusion.during.has_ended_by(starts[index]) {
      invariant 0 <= index <= eras.size
      invariant eras.size == starts.size and every i, era in eras { era.at == starts[i] }
      invariant every era in eras, held in era.value { all.has(held) }
      invariant every earlier in all[..done], i in 0..eras.size {
        if lasts_into(earlier, starts, i) { eras[i].value.has(earlier) }
      }

      invariant every i in 0..index {
        if lasts_into(inclusion, starts, i) { eras[i].value.has(inclusion) }
      }

      eras[index].value.push(inclusion)
      index += 1
    }
  }

  Timeline.of(eras)
}

// Whether the inclusion began before this era's end, and ended after its start.
spec fn lasts_into(inclusion: Inclusion, starts: [Moment], era: Int) -> Bool {
  0 <= era < starts.size
    and not inclusion.during.has_ended_by(starts[era])
    and every later in era + 1..starts.size { inclusion.during.from < starts[later] }
}

// What's counted of the latest era, while the changes are gone through in order of time.
data EraCounts {
  standing: Int = 0,  // The inclusions that stand after the changes so far.
  held: Int = 0,  // Those that the era has to hold: all that stood at its start, or began since.
  fewest: Int = 0,  // The fewest that have stood at once in the era.
}

// A step is 1 where an inclusion begins, and -1 where one ends.
fn EraCounts.add(edit self, step: Int) {
  @standing += step
  @held += max(step, 0)
  @fewest = min(@fewest, @standing)
}

// A lookup goes through all that its era holds. So an era may hold just this many inclusions for
// each that stands at its emptiest moment, and a few more.
const held_per_standing = 3
const held_anyway = 4

fn EraCounts.is_overfull(self) -> Bool { @held > held_per_standing * @fewest + held_anyway }

// The counts of an era that starts now, and so holds just what stands.
fn EraCounts.restarted(self) -> EraCounts {
  EraCounts { standing: @standing, held: @standing, fewest: @standing }
}

// Starts an era at the first change, and at each one that would leave the latest era overfull.
//
// An inclusion is copied to each era that it lasts into, but the eras still take memory in
// proportion to the rows, since it takes many changes to overfill one. Each inclusion that an era
// holds either stood at its emptiest moment, or began or ended in it, so `held` is at most `fewest`
// plus its changes. Once `held` is over three times `fewest`, it's therefore under 1.5 times those
// changes, each of which is a row. That covers every era but the last, which at worst holds each
// inclusion once.
fn era_starts(all: [Inclusion]) -> List<Moment> {
  claim every j in 0..result.size, i in 0..j { result[i] <= result[j] }
  claim every inclusion in all { result.size > 0 and result[0] <= inclusion.during.from }

  var steps = List<Change<Int>>()
  for done, inclusion in all {
    invariant every earlier in all[..done] {
      any step in steps { step.at == earlier.during.from }
    }

    steps.push(Change { at: inclusion.during.from, value: 1 })
    if inclusion.during.until is some(until) { steps.push(Change { at: until, value: -1 }) }
  }

  steps.sort_by(step => step.at)
  var starts = List<Moment>(), era = EraCounts {}
  for done, step in steps {
    invariant every start in starts { done > 0 and start <= steps[done - 1].at }
    invariant if done > 0 { starts.size > 0 and starts[0] == steps[0].at }

    era.add(step.value)
    if starts.is_empty() or era.is_overfull() { starts.push(step.at) }

    // An era starts once all the changes of its first instant are made. No lookup sees what stood
    // between two of them, so each starts the counts again, and not just the one that began the
    // era.
    if starts.last() == step.at { era = era.restarted() }
  }

  starts
}

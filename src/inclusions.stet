// When a page included which templates. Its history is cut into eras, so that a lookup takes about
// as long however many inclusions had ended by then, or were still to come.
import ./timeline { Change, Timeline }
import ./wiki { PageId }

// One stretch of time for which a page included a template.
pub data Inclusion { template: PageId, from: Moment, until: Moment? }

pub fn Inclusion.stands_at(self, moment: Moment) -> Bool {
  @from <= moment and not @has_ended_by(moment)
}

fn Inclusion.has_ended_by(self, moment: Moment) -> Bool {
  @until is some(until) and until <= moment
}

// Adds each stretch for which the template was included.
pub fn add_stretches(edit all: List<Inclusion>, template: PageId, is_included: Timeline<Bool>) {
  var since: Moment? = none
  for change in is_included.changes {
    if change.value {
      since = since else change.at
    } else if since.take() is some(from) {
      all.push(Inclusion { template, from, until: change.at })
    }
  }

  if since is some(from) { all.push(Inclusion { template, from, until: none }) }
}

// Gives each era the inclusions that stood at any time in it, in the order that they're given.
pub fn by_era(all: [Inclusion]) -> Timeline<List<Inclusion>> {
  var eras = era_starts(all).map(at => Change { at, value: List<Inclusion>() })
  for inclusion in all {
    var index = eras.partition_point(era => era.at <= inclusion.from) - 1
    while index < eras.size and not inclusion.has_ended_by(eras[index].at) {
      eras[index].value.push(inclusion)
      index += 1
    }
  }

  Timeline.of(eras)
}

// An era holds at most this many inclusions for each that stands at any of its moments, and a few
// more. Shorter eras would take more memory, since an inclusion is copied to each that it lasts
// into.
const held_per_standing = 3
const held_anyway = 4

fn era_starts(all: [Inclusion]) -> List<Moment> {
  var steps = List<Change<Int>>()
  for inclusion in all {
    steps.push(Change { at: inclusion.from, value: 1 })
    if inclusion.until is some(until) { steps.push(Change { at: until, value: -1 }) }
  }

  var starts = List<Moment>(), standing = 0, held = 0, fewest = 0
  for step in Timeline.of(steps).changes {
    standing += step.value
    held += max(step.value, 0)
    fewest = min(fewest, standing)
    if starts.is_empty() or held > held_per_standing * fewest + held_anyway { starts.push(step.at) }
    if starts.last() == step.at { (held, fewest) = (standing, standing) }
  }

  starts
}

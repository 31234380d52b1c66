// The terms and the lemma that only the proofs of replay.stet need.
part of replay

// Whether these are the faults of the last stage, if its spell goes on.
spec fn has_latest_faults(spells: [Spell], faults: [Fault]) -> Bool {
  if spells.last() is some(spell) and spell.during.until is none {
    spell.stages.last() is some(stage) and stage.faults == faults
  }
}

// Whether no spell begins, changes or ends after this moment.
spec fn end_by(spells: [Spell], moment: Moment) -> Bool {
  every spell in spells {
    spell.during.from <= moment
      and (every stage in spell.stages { stage.at <= moment })
      and if spell.during.until is some(until) { until <= moment }
  }
}

// A rendering decides what's shown from its moment on, and changes nothing before that.
proof fn one_more_rendering(renderings: [Rendering], index: Int, moment: Moment) {
  require 0 <= index < renderings.size
  require every i in 1..renderings.size { renderings[i - 1].at < renderings[i].at }
  claim is_broken(renderings[..index + 1], moment)
    == if moment < renderings[index].at {
      is_broken(renderings[..index], moment)
    } else {
      renderings[index].is_faulty()
    }
}

// Turns one page's renderings into the spells for which it was broken.
import ./chains { Fault }
import ./periods { Tally }
import ./spells {
  Spell, Spells, any_covers, are_apart, has_sound_stages, is_current, know_time_broken,
}
import ./stretches { Stretch }
import ./top { ChainPolicy }

part proofs/replay

pub data Rendering { at: Moment, faults: List<Fault> }

pub fn Rendering.is_faulty(self) -> Bool { not @faults.is_empty() }

// Works out a page's spells a rendering at a time, so that only those that become stages are kept.
pub type Replay {
  policy: ChainPolicy,
  list: List<Spell> = [],
  pub readonly latest_faults: List<Fault> = [],  // Those of the last rendering.
  pub readonly renderings: ProofOnly<List<Rendering>> = proof_only([]),  // All that were added.
}
  claim are_apart(@list)
  claim every spell in @list { has_sound_stages(spell) }
  claim know_time_broken(@list)
  claim are_spells_of(@list, @renderings)
  claim has_latest_faults(@list, @latest_faults)
  claim @latest_faults == (@renderings.last()?.faults else [])
  claim every i in 1..@renderings.size { @renderings[i - 1].at < @renderings[i].at }
  claim if @renderings.last() is some(last) { end_by(@list, last.at) } else { @list.size == 0 }

pub fn Replay.new(policy: ChainPolicy) -> Replay {
  claim result.renderings.size == 0

  Replay { policy }
}

pub fn Replay.add(edit self, take rendering: Rendering) {
  proved require if @renderings.last() is some(last) { last.at < rendering.at }
  claim @renderings == old @renderings + [old rendering]

  add_rendering(edit @list, rendering, @latest_faults, @policy)
  @renderings = proof_only(@renderings + [rendering])
  @latest_faults = rendering.faults

  // The rule changes with this rendering in the same way as the spells just did.
  prove every moment: Moment { any_covers(@list, moment) == is_broken(@renderings, moment) } by {
    one_more_rendering(@renderings, @renderings.size - 1, moment)
  }
}

pub fn Replay.finish(take self) -> Spells {
  claim are_spells_of(result.list, old @renderings) and result.views == Tally {}

  Spells.of(@list)
}

fn add_rendering(
  edit list: List<Spell>,
  rendering: Rendering,
  latest_faults: [Fault],
  policy: ChainPolicy,
) {
  proved require has_latest_faults(list, latest_faults)
  proved require are_apart(list) and know_time_broken(list)
  proved require every spell in list {
    spell.during.from < rendering.at
      and if spell.during.until is some(until) { until < rendering.at }
  }

  proved require every spell in list { has_sound_stages(spell) }
  proved require every spell in list, stage in spell.stages { stage.at < rendering.at }
  claim every spell in list { has_sound_stages(spell) }
  claim has_latest_faults(list, rendering.faults)
  claim if rendering.is_faulty() { accounts_for(list, rendering) }
  claim every earlier: Rendering {
    if earlier.at < rendering.at and accounts_for(old list, earlier) { accounts_for(list, earlier) }
  }

  claim are_apart(list) and end_by(list, rendering.at)
  claim know_time_broken(list)
  claim (list.last() is some(last) and last.during.until is none) == rendering.is_faulty()
  claim if every spell in old list { spell.has_no_views() } {
    every spell in list { spell.has_no_views() }
  }

  claim every moment: Moment {
    any_covers(list, moment)
      == if moment < rendering.at { any_covers(old list, moment) } else { rendering.is_faulty() }
  }

  if edit list.last() is some(spell) and spell.during.until is none {
    if not rendering.is_faulty() {
      spell.during.until = rendering.at
    } else if rendering.faults != latest_faults {
      spell.stages.push(policy.stage(rendering.at, rendering.faults))
    }
  } else if rendering.is_faulty() {
    broken_before =
      list.last().map(last => last.broken_before + last.during.lasted(rendering.at)) else 0s
    stage = policy.stage(rendering.at, rendering.faults)
    during = Stretch { from: rendering.at, until: none }
    list.push(Spell { during, stages: [stage], broken_before })
  }
}

// The rest is the terms that those claims use.

// The spec's rule: the page was rendered with a faulty revision, and hasn't been cleanly since.
pub spec fn is_broken(renderings: [Rendering], moment: Moment) -> Bool {
  any bad in renderings {
    bad.is_faulty() and bad.at <= moment and every later in renderings {
      if bad.at < later.at <= moment { later.is_faulty() }
    }
  }
}

// Whether the spells cover just the moments at which these renderings left the page broken, have
// them for stages, and have no views yet.
pub spec fn are_spells_of(spells: [Spell], renderings: [Rendering]) -> Bool {
  (every moment: Moment { any_covers(spells, moment) == is_broken(renderings, moment) })
    and (spells.last() is some(latest) and latest.during.until is none)
      == (renderings.last() is some(last) and last.is_faulty())
    and (every spell in spells { spell.has_no_views() })
    and (every spell in spells, stage in spell.stages {
      any rendering in renderings {
        rendering.at == stage.at and rendering.faults == stage.faults
      }
    })
    and every rendering in renderings {
      if rendering.is_faulty() { accounts_for(spells, rendering) }
    }
}

// Whether a spell covers the rendering, and its latest stage by then has that rendering's faults.
pub spec fn accounts_for(spells: [Spell], rendering: Rendering) -> Bool {
  any spell in spells, stage in spell.stages {
    spell.during.covers(rendering.at)
      and is_current(spell, stage, rendering.at)
      and stage.faults == rendering.faults
  }
}

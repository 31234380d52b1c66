// The spells for which one page was broken, and the views that fell in them.
import ./chains { Fault }
import ./periods { Tally }

pub data Rendering { at: Moment, faults: List<Fault> }

pub fn Rendering.is_faulty(self) -> Bool { not @faults.is_empty() }

pub data Spell {
  from: Moment,
  until: Moment?,  // The clean rendering that ended it, if there has been one.
  // The rendering that began it, and each later one whose faults or chains were different.
  stages: List<Rendering>,
  broken_before: Duration,  // How long the page's earlier spells lasted in all.
  // A row of views is only added to the first and the last spell that it touches, so that it takes
  // no longer however many lie between. `Spells.tallies` adds it to those.
  edge_views: Tally = Tally {},
  spanning_change: Int = 0,  // How many more views span this spell than the one before.
}

pub fn Spell.covers(self, moment: Moment) -> Bool { @from <= moment and not @has_ended_by(moment) }

fn Spell.has_ended_by(self, moment: Moment) -> Bool { @until is some(until) and until <= moment }

// How long the spell had lasted by this moment.
fn Spell.lasted(self, moment: Moment) -> Duration {
  max(min(moment, @until else moment) - @from, 0s)
}

pub type Spells {
  pub readonly list: List<Spell>,
  pub readonly views: Tally = Tally {},  // Those that fell in any of them.
}
  // Spells are in order and never overlap.
  claim are_apart(@list)
  claim every spell in @list { has_sound_stages(spell) }

// Whether the spell begins with a stage, and its stages lie within it and each have a fault.
// They're in order, and none repeats the one before.
pub spec fn has_sound_stages(spell: Spell) -> Bool {
  spell.stages.size > 0
    and spell.stages[0].at == spell.from
    and (every stage in spell.stages { spell.covers(stage.at) and stage.is_faulty() })
    and (every j in 0..spell.stages.size, i in 0..j { spell.stages[i].at < spell.stages[j].at })
    and every i in 1..spell.stages.size { spell.stages[i - 1].faults != spell.stages[i].faults }
}

// Whether a spell covers the rendering, and its latest stage by then has that rendering's faults.
pub spec fn accounts_for(spells: [Spell], rendering: Rendering) -> Bool {
  any spell in spells, stage in spell.stages {
    spell.covers(rendering.at)
      and is_current(spell, stage, rendering.at)
      and stage.faults == rendering.faults
  }
}

// Whether this is the spell's latest stage at or before the moment.
pub spec fn is_current(spell: Spell, stage: Rendering, moment: Moment) -> Bool {
  stage.at <= moment and every other in spell.stages { not (stage.at < other.at <= moment) }
}

pub spec fn are_apart(spells: [Spell]) -> Bool {
  (every spell in spells {
    if spell.until is some(until) { spell.from < until }
  })
    and every j in 0..spells.size, i in 0..j {
      spells[i].until is some(until) and until < spells[j].from
    }
}

pub spec fn any_covers(spells: [Spell], moment: Moment) -> Bool {
  any spell in spells { spell.covers(moment) }
}

// The spec's rule: the page was rendered with a faulty revision, and hasn't been cleanly since.
pub spec fn is_broken(renderings: [Rendering], moment: Moment) -> Bool {
  any bad in renderings {
    bad.is_faulty() and bad.at <= moment and every later in renderings {
      if bad.at < later.at <= moment { later.is_faulty() }
    }
  }
}

// Works out a page's spells a rendering at a time, so that only those that become stages are kept.
pub type Replay {
  list: List<Spell> = [],
  pub readonly renderings: ProofOnly<List<Rendering>> = proof_only([]),  // All that were added.
}
  claim are_apart(@list)
  claim every spell in @list { has_sound_stages(spell) }
  claim are_spells_of(@list, @renderings)
  claim every i in 1..@renderings.size { @renderings[i - 1].at < @renderings[i].at }
  claim if @renderings.last() is some(last) { end_by(@list, last.at) } else { @list.size == 0 }

pub spec fn Spell.has_no_views(self) -> Bool { @edge_views == Tally {} and @spanning_change == 0 }

// Whether the spells cover just the moments at which these renderings left the page broken, have
// them for stages, and have no views yet.
pub spec fn are_spells_of(spells: [Spell], renderings: [Rendering]) -> Bool {
  (every moment: Moment { any_covers(spells, moment) == is_broken(renderings, moment) })
    and (spells.last() is some(latest) and latest.until is none)
      == (renderings.last() is some(last) and last.is_faulty())
    and (every spell in spells { spell.has_no_views() })
    and (every spell in spells, stage in spell.stages { renderings.has(stage) })
    and every rendering in renderings {
      if rendering.is_faulty() { accounts_for(spells, rendering) }
    }
}

pub fn Replay.new() -> Replay {
  claim result.renderings.size == 0

  Replay {}
}

pub fn Replay.add(edit self, rendering: Rendering) {
  proved require if @renderings.last() is some(last) { last.at < rendering.at }
  claim @renderings == old @renderings + [rendering]

  add_rendering(edit @list, rendering)
  @renderings = proof_only(@renderings + [rendering])

  // The rule changes with this rendering in the same way as the spells just did.
  prove every moment: Moment { any_covers(@list, moment) == is_broken(@renderings, moment) } by {
    one_more_rendering(@renderings, @renderings.size - 1, moment)
  }
}

pub fn Replay.finish(take self) -> Spells {
  claim are_spells_of(result.list, old @renderings)

  Spells { list: @list }
}

// Whether no spell begins, changes or ends after this moment.
spec fn end_by(spells: [Spell], moment: Moment) -> Bool {
  every spell in spells {
    spell.from <= moment
      and (every stage in spell.stages { stage.at <= moment })
      and if spell.until is some(until) { until <= moment }
  }
}

fn add_rendering(edit list: List<Spell>, rendering: Rendering) {
  proved require are_apart(list)
  proved require every spell in list {
    spell.from < rendering.at and if spell.until is some(until) { until < rendering.at }
  }

  proved require every spell in list { has_sound_stages(spell) }
  proved require every spell in list, stage in spell.stages { stage.at < rendering.at }
  claim every spell in list { has_sound_stages(spell) }
  claim if rendering.is_faulty() { accounts_for(list, rendering) }
  claim every earlier: Rendering {
    if earlier.at < rendering.at and accounts_for(old list, earlier) { accounts_for(list, earlier) }
  }

  claim are_apart(list) and end_by(list, rendering.at)
  claim (list.last() is some(last) and last.until is none) == rendering.is_faulty()
  claim if every spell in old list { spell.has_no_views() } {
    every spell in list { spell.has_no_views() }
  }

  claim every moment: Moment {
    any_covers(list, moment)
      == if moment < rendering.at { any_covers(old list, moment) } else { rendering.is_faulty() }
  }

  if edit list.last() is some(spell) and spell.until is none {
    if not rendering.is_faulty() {
      spell.until = rendering.at
    } else if spell.stages.last()?.faults != rendering.faults {
      spell.stages.push(rendering)
    }
  } else if rendering.is_faulty() {
    broken_before = list.last().map(last => last.broken_before + last.lasted(rendering.at)) else 0s
    list.push(Spell { from: rendering.at, until: none, stages: [rendering], broken_before })
  }
}

// A rendering decides what's shown from its moment on, and changes nothing before that.
proof fn one_more_rendering(renderings: [Rendering], index: Int, moment: Moment) {
  require 0 <= index < renderings.size
  require every i in 1..renderings.size { renderings[i - 1].at < renderings[i].at }
  claim is_broken(renderings[..index + 1], moment)
    == if moment < renderings[index].at {
      is_broken(renderings[..index], moment)
    } else {
      renderings[index].is_faulty()
    }
}

pub fn Spells.is_ongoing(self) -> Bool { @list.last() is some(last) and last.until is none }

// Counts a row of the page's views, and returns for how much of its period the page was broken.
pub fn Spells.add_views(edit self, at: Moment, length: Duration, count: Int) -> Duration {
  end = at + length
  last = @list.partition_point(spell => spell.from < end) - 1
  if last < 0 or @list[last].has_ended_by(at) { return 0s }

  // A row with no period never needs the second search.
  first = if @list[last].from <= at {
    last
  } else {
    @list.partition_point(spell => spell.has_ended_by(at))
  }

  @list[first].add_views(at, length, count)
  if last > first {
    @list[last].add_views(at, length, count)
    @list[first + 1].spanning_change += count
    @list[last].spanning_change -= count
  }

  broken = (@list[last].broken_before + @list[last].lasted(end))
    - (@list[first].broken_before + @list[first].lasted(at))
  @views.add(count, broken, length)
  broken
}

fn Spell.add_views(edit self, at: Moment, length: Duration, count: Int) {
  @edge_views.add(count, @lasted(at + length) - @lasted(at), length)
}

// Returns the views of each spell, given how long the rows were.
pub fn Spells.tallies(self, length: Duration) -> List<Tally> {
  var tallies = List<Tally>(), spanning = 0
  for spell in @list {
    var tally = spell.edge_views
    spanning += spell.spanning_change
    if spell.until is some(until) { tally.add(spanning, until - spell.from, length) }
    tallies.push(tally)
  }

  tallies
}

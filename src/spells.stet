// The spells for which one page was broken, and the views that fell in them.
import ./chains { Fault }
import ./periods { Counts, Tally }
import ./stretches { Stretch }

pub data Rendering { at: Moment, faults: List<Fault> }

pub fn Rendering.is_faulty(self) -> Bool { not @faults.is_empty() }

// A rendering that a report would show. If its faults weren't kept, they have to be found again.
pub type Stage {
  pub readonly at: Moment,
  pub readonly faults: ProofOnly<List<Fault>>,
  pub readonly kept_faults: List<Fault>?,
}
  claim if @kept_faults is some(kept) { kept == @faults }

fn Stage.of(rendering: Rendering, keeps_faults: Bool) -> Stage {
  Stage {
    at: rendering.at,
    faults: proof_only(rendering.faults),
    kept_faults: if keeps_faults { some(rendering.faults) } else { none },
  }
}

pub data Spell {
  during: Stretch,  // From a faulty rendering until the next clean one, if there has been one.
  // The rendering that began it, and each later one whose faults or chains were different.
  stages: List<Stage>,
  broken_before: Duration,  // How long the page's earlier spells lasted in all.
  // A row of views is only added to the first and the last spell that it touches, so that it takes
  // no longer however many lie between. `Spells.tallies` adds it to those.
  edge_views: Tally = Tally {},
  spanning_change: Int = 0,  // How many more views span this spell than the one before.
}

pub type Spells {
  pub readonly list: List<Spell>,
  starts: List<Moment>,  // Each spell's start again, since a search of these stays in the cache.
  pub readonly views: Tally = Tally {},  // Those that fell in any of them.
}
  // Spells are in order and never overlap.
  claim are_apart(@list)
  claim every spell in @list { has_sound_stages(spell) }
  claim @starts.size == @list.size and every i, spell in @list { @starts[i] == spell.during.from }
  claim know_time_broken(@list)
  // A period that was all broken lay in just one spell.
  claim @views.least == @list.sum(spell => spell.edge_views.least)
  claim if @list.size == 0 { @views.most == 0 }

// Whether each spell's `broken_before` is the length of those before it, and is far from overflow.
spec fn know_time_broken(spells: [Spell]) -> Bool {
  (every spell in spells {
    0 <= spell.broken_before.micros() <= spell.during.from.micros() + (1 << 59)
  })
    and (if spells.size > 0 { spells[0].broken_before == 0s })
    and every i in 1..spells.size {
      spells[i].broken_before
        == spells[i - 1].broken_before + spells[i - 1].during.lasted(spells[i].during.from)
    }
}

// Whether the spell begins with a stage, and its stages lie within it and each have a fault.
// They're in order, and none repeats the one before.
pub spec fn has_sound_stages(spell: Spell) -> Bool {
  spell.stages.size > 0
    and spell.stages[0].at == spell.during.from
    and (every stage in spell.stages { spell.during.covers(stage.at) and stage.faults.size > 0 })
    and (every j in 0..spell.stages.size, i in 0..j { spell.stages[i].at < spell.stages[j].at })
    and every i in 1..spell.stages.size { spell.stages[i - 1].faults != spell.stages[i].faults }
}

// Whether a spell covers the rendering, and its latest stage by then has that rendering's faults.
pub spec fn accounts_for(spells: [Spell], rendering: Rendering) -> Bool {
  any spell in spells, stage in spell.stages {
    spell.during.covers(rendering.at)
      and is_current(spell, stage, rendering.at)
      and stage.faults == rendering.faults
  }
}

// Whether this is the spell's latest stage at or before the moment.
pub spec fn is_current(spell: Spell, stage: Stage, moment: Moment) -> Bool {
  stage.at <= moment and every other in spell.stages { not (stage.at < other.at <= moment) }
}

pub spec fn are_apart(spells: [Spell]) -> Bool {
  (every spell in spells {
    if spell.during.until is some(until) { spell.during.from < until }
  })
    and every j in 0..spells.size, i in 0..j {
      spells[i].during.until is some(until) and until < spells[j].during.from
    }
}

pub spec fn any_covers(spells: [Spell], moment: Moment) -> Bool {
  any spell in spells { spell.during.covers(moment) }
}

// The spec's rule: the page was rendered with a faulty revision, and hasn't been cleanly since.
pub spec fn is_broken(renderings: [Rendering], moment: Moment) -> Bool {
  any bad in renderings {
    bad.is_faulty() and bad.at <= moment and every later in renderings {
      if bad.at < later.at <= moment { later.is_faulty() }
    }
  }
}

// Works out a page's spells a rendering at a time, so that only those that become stages are kept.
pub type Replay {
  keeps_faults: Bool,  // Whether the stages keep theirs.
  list: List<Spell> = [],
  pub readonly latest_faults: List<Fault> = [],  // Those of the last rendering.
  pub readonly renderings: ProofOnly<List<Rendering>> = proof_only([]),  // All that were added.
}
  claim are_apart(@list)
  claim every spell in @list { has_sound_stages(spell) }
  claim know_time_broken(@list)
  claim are_spells_of(@list, @renderings)
  claim has_latest_faults(@list, @latest_faults)
  claim @latest_faults == (@renderings.last()?.faults else [])
  claim every i in 1..@renderings.size { @renderings[i - 1].at < @renderings[i].at }
  claim if @renderings.last() is some(last) { end_by(@list, last.at) } else { @list.size == 0 }

// Whether these are the faults of the last stage, if its spell goes on.
spec fn has_latest_faults(spells: [Spell], faults: [Fault]) -> Bool {
  if spells.last() is some(spell) and spell.during.until is none {
    spell.stages.last() is some(stage) and stage.faults == faults
  }
}

pub spec fn Spell.has_no_views(self) -> Bool { @edge_views == Tally {} and @spanning_change == 0 }

// Whether the spells cover just the moments at which these renderings left the page broken, have
// them for stages, and have no views yet.
pub spec fn are_spells_of(spells: [Spell], renderings: [Rendering]) -> Bool {
  (every moment: Moment { any_covers(spells, moment) == is_broken(renderings, moment) })
    and (spells.last() is some(latest) and latest.during.until is none)
      == (renderings.last() is some(last) and last.is_faulty())
    and (every spell in spells { spell.has_no_views() })
    and (every spell in spells, stage in spell.stages {
      any rendering in renderings {
        rendering.at == stage.at and rendering.faults == stage.faults
      }
    })
    and every rendering in renderings {
      if rendering.is_faulty() { accounts_for(spells, rendering) }
    }
}

pub fn Replay.new(keeps_faults: Bool) -> Replay {
  claim result.renderings.size == 0

  Replay { keeps_faults }
}

pub fn Replay.add(edit self, take rendering: Rendering) {
  proved require if @renderings.last() is some(last) { last.at < rendering.at }
  claim @renderings == old @renderings + [old rendering]

  add_rendering(edit @list, rendering, @latest_faults, @keeps_faults)
  @renderings = proof_only(@renderings + [rendering])
  @latest_faults = rendering.faults

  // The rule changes with this rendering in the same way as the spells just did.
  prove every moment: Moment { any_covers(@list, moment) == is_broken(@renderings, moment) } by {
    one_more_rendering(@renderings, @renderings.size - 1, moment)
  }
}

pub fn Replay.finish(take self) -> Spells {
  claim are_spells_of(result.list, old @renderings) and result.views == Tally {}

  Spells { starts: @list.map(spell => spell.during.from), list: @list }
}

// Whether no spell begins, changes or ends after this moment.
spec fn end_by(spells: [Spell], moment: Moment) -> Bool {
  every spell in spells {
    spell.during.from <= moment
      and (every stage in spell.stages { stage.at <= moment })
      and if spell.during.until is some(until) { until <= moment }
  }
}

fn add_rendering(
  edit list: List<Spell>,
  rendering: Rendering,
  latest_faults: [Fault],
  keeps_faults: Bool,
) {
  proved require has_latest_faults(list, latest_faults)
  proved require are_apart(list) and know_time_broken(list)
  proved require every spell in list {
    spell.during.from < rendering.at
      and if spell.during.until is some(until) { until < rendering.at }
  }

  proved require every spell in list { has_sound_stages(spell) }
  proved require every spell in list, stage in spell.stages { stage.at < rendering.at }
  claim every spell in list { has_sound_stages(spell) }
  claim has_latest_faults(list, rendering.faults)
  claim if rendering.is_faulty() { accounts_for(list, rendering) }
  claim every earlier: Rendering {
    if earlier.at < rendering.at and accounts_for(old list, earlier) { accounts_for(list, earlier) }
  }

  claim are_apart(list) and end_by(list, rendering.at)
  claim know_time_broken(list)
  claim (list.last() is some(last) and last.during.until is none) == rendering.is_faulty()
  claim if every spell in old list { spell.has_no_views() } {
    every spell in list { spell.has_no_views() }
  }

  claim every moment: Moment {
    any_covers(list, moment)
      == if moment < rendering.at { any_covers(old list, moment) } else { rendering.is_faulty() }
  }

  if edit list.last() is some(spell) and spell.during.until is none {
    if not rendering.is_faulty() {
      spell.during.until = rendering.at
    } else if rendering.faults != latest_faults {
      spell.stages.push(Stage.of(rendering, keeps_faults))
    }
  } else if rendering.is_faulty() {
    broken_before =
      list.last().map(last => last.broken_before + last.during.lasted(rendering.at)) else 0s
    stage = Stage.of(rendering, keeps_faults)
    during = Stretch { from: rendering.at, until: none }
    list.push(Spell { during, stages: [stage], broken_before })
  }
}

// A rendering decides what's shown from its moment on, and changes nothing before that.
proof fn one_more_rendering(renderings: [Rendering], index: Int, moment: Moment) {
  require 0 <= index < renderings.size
  require every i in 1..renderings.size { renderings[i - 1].at < renderings[i].at }
  claim is_broken(renderings[..index + 1], moment)
    == if moment < renderings[index].at {
      is_broken(renderings[..index], moment)
    } else {
      renderings[index].is_faulty()
    }
}

pub fn Spells.is_ongoing(self) -> Bool { @list.last() is some(last) and last.during.until is none }

// Whether a period has a moment, and ends within the range of a Moment.
pub spec fn is_period(at: Moment, length: Duration) -> Bool {
  length > 0s and at.micros() + length.micros() <= 1 << 59
}

// How many of the first microseconds from `at` on lie in a spell.
pub spec fn micros_covered(spells: [Spell], at: Moment, micros: Int) -> Int {
  range_list(0, micros).count(n => any_covers(spells, at + 1us * n))
}

pub spec fn Spell.overlap(self, at: Moment, length: Duration) -> Int {
  @during.lasted(at + length).micros() - @during.lasted(at).micros()
}

spec fn spanning_at(spells: [Spell], index: Int) -> Int {
  require 0 <= index < spells.size

  spells[..index + 1].sum(spell => spell.spanning_change)
}

// All of a spell's views, with those of the rows that span it.
pub spec fn counts_at(spells: [Spell], index: Int, length: Duration) -> Counts {
  require 0 <= index < spells.size

  spell = spells[index]
  until = spell.during.until else return spell.edge_views.counts()
  spell.edge_views.counts()
    .plus(spanning_at(spells, index), (until - spell.during.from).micros(), length)
}

// Whether only the views differ.
pub spec fn are_same_spells(a: [Spell], b: [Spell]) -> Bool {
  a.size == b.size and every i in 0..a.size {
    a[i].during == b[i].during
      and identical(a[i].stages, b[i].stages)
      and a[i].broken_before == b[i].broken_before
  }
}

// Whether each spell has gained just its share of this row.
pub spec fn have_shares(
  after: [Spell],
  before: [Spell],
  at: Moment,
  length: Duration,
  count: Int,
) -> Bool {
  after.size == before.size and every i, spell in before {
    inside = spell.overlap(at, length)
    counts_at(after, i, length) == counts_at(before, i, length).plus(count, inside, length)
      and after[i].edge_views.least == spell.edge_views.counts().plus(count, inside, length).least
  }
}

// Counts a row of the page's views, and returns for how much of its period the page was broken.
pub fn Spells.add_views(edit self, at: Moment, length: Duration, count: Int) -> Duration {
  proved require is_period(at, length)
  claim result.micros() == micros_covered(old @list, at, length.micros())

  // Each spell gets its share, and nothing else changes.
  claim are_same_spells(@list, old @list)
  claim have_shares(@list, old @list, at, length, count)

  // The row counts once for the page.
  claim @views.counts() == (old @views).counts().plus(count, result.micros(), length)

  end = at + length
  last = @starts.partition_point(from => from < end) - 1
  if last < 0 or @list[last].during.has_ended_by(at) { return 0s }

  // Most rows lie wholly in one spell, and those with no period always do.
  if @list[last].during.from <= at
      and not (@list[last].during.until is some(until) and until < end) {
    @list[last].edge_views.add(count, length, length)
    @views.add(count, length, length)
    return length
  }

  first = @list.partition_point(spell => spell.during.has_ended_by(at))

  // What the two searches found.
  prove are_touched(@list, first, last, at, length)

  broken = (@list[last].broken_before + @list[last].during.lasted(end))
    - (@list[first].broken_before + @list[first].during.lasted(at))
  proof time_broken_in_period(@list, first, last, at, length)
  @views.add(count, broken, length)
  share_out(edit @list, first, last, at, length, count)
  broken
}

// Whether the period has a moment of each spell from `first` to `last`, and of no other.
spec fn are_touched(spells: [Spell], first: Int, last: Int, at: Moment, length: Duration) -> Bool {
  are_apart(spells)
    and is_period(at, length)
    and 0 <= first <= last < spells.size
    and every i, spell in spells {
      spell.during.has_ended_by(at) == (i < first)
        and (spell.during.from < at + length) == (i <= last)
    }
}

fn share_out(
  edit list: List<Spell>,
  first: Int,
  last: Int,
  at: Moment,
  length: Duration,
  count: Int,
) {
  proved require are_touched(list, first, last, at, length)
  claim are_same_spells(list, old list)
  claim have_shares(list, old list, at, length, count)
  claim list.sum(spell => spell.edge_views.least)
    == (old list).sum(spell => spell.edge_views.least)
      + if (old list)[first].overlap(at, length) == length.micros() { count } else { 0 }

  list[first].add_views(at, length, count)
  if last > first {
    list[last].add_views(at, length, count)
    list[first + 1].spanning_change += count
    list[last].spanning_change -= count
  }

  prove every i in 0..list.size {
    spanning_at(list, i) == spanning_at(old list, i) + if first < i < last { count } else { 0 }
  }
}

fn Spell.add_views(edit self, at: Moment, length: Duration, count: Int) {
  @edge_views.add(count, @during.lasted(at + length) - @during.lasted(at), length)
}

// Returns the views of each spell, given how long the rows were.
pub fn Spells.tallies(self, length: Duration) -> List<Tally> {
  claim result.size == @list.size
  claim every i, tally in result { tally.counts() == counts_at(@list, i, length) }

  var tallies = List<Tally>(), spanning = 0
  for done, spell in @list {
    invariant tallies.size == done and spanning == @list[..done].sum(each => each.spanning_change)

    var tally = spell.edge_views
    spanning += spell.spanning_change
    if spell.during.until is some(until) { tally.add(spanning, until - spell.during.from, length) }
    tallies.push(tally)
  }

  tallies
}

spec fn micros_broken_by(spells: [Spell], moment: Moment) -> Int {
  spells.sum(spell => spell.during.lasted(moment).micros())
}

proof fn time_broken_in_period(
  spells: [Spell],
  first: Int,
  last: Int,
  at: Moment,
  length: Duration,
) {
  require are_touched(spells, first, last, at, length), know_time_broken(spells)
  claim micros_covered(spells, at, length.micros())
    == (spells[last].broken_before + spells[last].during.lasted(at + length)).micros()
      - (spells[first].broken_before + spells[first].during.lasted(at)).micros()
  claim (micros_covered(spells, at, length.micros()) == length.micros())
    == (spells[first].overlap(at, length) == length.micros())

  time_broken_grows(spells, at, length.micros())
  time_broken_at_spell(spells, first, at)
  time_broken_at_spell(spells, last, at + length)
  if last > first {
    until = spells[first].during.until else never
    spec gap = (until - at).micros()
    prove not any_covers(spells, at + 1us * gap)
    prove range_list(0, length.micros())[gap] == gap
  }
}

// The time broken grows by one with each microsecond that a spell covers.
proof fn time_broken_grows(spells: [Spell], at: Moment, micros: Int) {
  require are_apart(spells), 0 <= micros, at.micros() + micros <= 1 << 59
  claim micros_covered(spells, at, micros)
    == micros_broken_by(spells, at + 1us * micros) - micros_broken_by(spells, at)

  if micros > 0 {
    time_broken_grows(spells, at, micros - 1)
    one_more_microsecond(spells, at + 1us * (micros - 1))
  }
}

proof fn one_more_microsecond(spells: [Spell], moment: Moment) {
  require are_apart(spells), is_period(moment, 1us)
  claim micros_broken_by(spells, moment + 1us)
    == micros_broken_by(spells, moment) + if any_covers(spells, moment) { 1 } else { 0 }

  if spells.size > 0 { one_more_microsecond(spells[..spells.size - 1], moment) }
}

proof fn time_broken_at_spell(spells: [Spell], index: Int, moment: Moment) {
  require are_apart(spells), know_time_broken(spells), 0 <= index < spells.size
  require every i in 0..index { spells[i].during.has_ended_by(moment) }
  require every i in index + 1..spells.size { moment <= spells[i].during.from }
  claim micros_broken_by(spells, moment)
    == (spells[index].broken_before + spells[index].during.lasted(moment)).micros()

  time_broken_before(spells, index, moment)
  prove micros_broken_by(spells[index + 1..], moment) == 0
}

proof fn time_broken_before(spells: [Spell], index: Int, moment: Moment) {
  require are_apart(spells), know_time_broken(spells), 0 <= index < spells.size
  require every i in 0..index { spells[i].during.has_ended_by(moment) }
  claim micros_broken_by(spells[..index], moment) == spells[index].broken_before.micros()

  if index > 0 { time_broken_before(spells, index - 1, moment) }
}

// One page's spells, and how its views are shared out among them.
import ./periods { Counts, Tally, is_period, max_moment_micros }
import ./stretches { Stretch }
import ./top { Stage }

part proofs/spells

pub data Spell {
  during: Stretch,  // From a faulty rendering until the next clean one, if there has been one.
  // The rendering that began it, and each later one whose faults or chains were different.
  stages: List<Stage>,
  broken_before: Duration,  // How long the page's earlier spells lasted in all.
  // A row of views is only added to the first and the last spell that it touches, so that it takes
  // no longer however many lie between. `Spells.tallies` adds it to those.
  edge_views: Tally = Tally {},
  spanning_change: Int = 0,  // How many more views span this spell than the one before.
}

pub type Spells {
  pub readonly list: List<Spell>,
  starts: List<Moment>,  // Each spell's start again, since a search of these stays in the cache.
  pub readonly views: Tally = Tally {},  // Those that fell in any of them.
}
  // Spells are in order and never overlap.
  claim are_apart(@list)
  claim every spell in @list { has_sound_stages(spell) }
  claim @starts.size == @list.size and every i, spell in @list { @starts[i] == spell.during.from }
  claim know_time_broken(@list)
  // A period that was all broken lay in just one spell.
  claim @views.least == @list.sum(spell => spell.edge_views.least)
  claim if @list.size == 0 { @views.most == 0 }

// Takes spells that have no views yet.
pub fn Spells.of(take list: List<Spell>) -> Spells {
  proved require are_apart(list) and know_time_broken(list)
  proved require every spell in list { has_sound_stages(spell) and spell.has_no_views() }
  claim identical(result.list, old list) and result.views == Tally {}

  Spells { starts: list.map(spell => spell.during.from), list }
}

pub fn Spells.is_ongoing(self) -> Bool { @list.last() is some(last) and last.during.until is none }

// Counts a row of the page's views, and returns for how much of its period the page was broken.
pub fn Spells.add_views(edit self, at: Moment, length: Duration, count: Int) -> Duration {
  proved require is_period(at, length)
  claim result.micros() == micros_covered(old @list, at, length.micros())

  // Each spell gets its share, and nothing else changes.
  claim are_same_spells(@list, old @list)
  claim have_shares(@list, old @list, at, length, count)

  // The row counts once for the page.
  claim @views.counts() == (old @views).counts().plus(count, result.micros(), length)

  end = at + length
  last = @starts.partition_point(from => from < end) - 1
  if last < 0 or @list[last].during.has_ended_by(at) { return 0s }

  // Most rows lie wholly in one spell, and those with no period always do.
  if @list[last].during.from <= at
      and not (@list[last].during.until is some(until) and until < end) {
    @list[last].edge_views.add(count, length, length)
    @views.add(count, length, length)
    return length
  }

  first = @list.partition_point(spell => spell.during.has_ended_by(at))

  // What the two searches found.
  prove are_touched(@list, first, last, at, length)

  broken = (@list[last].broken_before + @list[last].during.lasted(end))
    - (@list[first].broken_before + @list[first].during.lasted(at))
  proof time_broken_in_period(@list, first, last, at, length)
  @views.add(count, broken, length)
  share_out(edit @list, first, last, at, length, count)
  broken
}

fn share_out(
  edit list: List<Spell>,
  first: Int,
  last: Int,
  at: Moment,
  length: Duration,
  count: Int,
) {
  proved require are_touched(list, first, last, at, length)
  claim are_same_spells(list, old list)
  claim have_shares(list, old list, at, length, count)
  claim list.sum(spell => spell.edge_views.least)
    == (old list).sum(spell => spell.edge_views.least)
      + if (old list)[first].overlap(at, length) == length.micros() { count } else { 0 }

  list[first].add_views(at, length, count)
  if last > first {
    list[last].add_views(at, length, count)
    list[first + 1].spanning_change += count
    list[last].spanning_change -= count
  }

  prove every i in 0..list.size {
    spanning_at(list, i) == spanning_at(old list, i) + if first < i < last { count } else { 0 }
  }
}

fn Spell.add_views(edit self, at: Moment, length: Duration, count: Int) {
  @edge_views.add(count, @during.lasted(at + length) - @during.lasted(at), length)
}

// Returns the views of each spell, given how long the rows were.
pub fn Spells.tallies(self, length: Duration) -> List<Tally> {
  claim result.size == @list.size
  claim every i, tally in result { tally.counts() == counts_at(@list, i, length) }

  var tallies = List<Tally>(), spanning = 0
  for done, spell in @list {
    invariant tallies.size == done and spanning == @list[..done].sum(each => each.spanning_change)

    var tally = spell.edge_views
    spanning += spell.spanning_change
    if spell.during.until is some(until) { tally.add(spanning, until - spell.during.from, length) }
    tallies.push(tally)
  }

  tallies
}

// The rest is the terms that claims about spells use.

pub spec fn are_apart(spells: [Spell]) -> Bool {
  (every spell in spells {
    if spell.during.until is some(until) { spell.during.from < until }
  })
    and every j in 0..spells.size, i in 0..j {
      spells[i].during.until is some(until) and until < spells[j].during.from
    }
}

pub spec fn any_covers(spells: [Spell], moment: Moment) -> Bool {
  any spell in spells { spell.during.covers(moment) }
}

// Whether the spell begins with a stage, and its stages lie within it and each have a fault.
// They're in order, and none repeats the one before.
pub spec fn has_sound_stages(spell: Spell) -> Bool {
  spell.stages.size > 0
    and spell.stages[0].at == spell.during.from
    and (every stage in spell.stages { spell.during.covers(stage.at) and stage.faults.size > 0 })
    and (every j in 0..spell.stages.size, i in 0..j { spell.stages[i].at < spell.stages[j].at })
    and every i in 1..spell.stages.size { spell.stages[i - 1].faults != spell.stages[i].faults }
}

// Whether this is the spell's latest stage at or before the moment.
pub spec fn is_current(spell: Spell, stage: Stage, moment: Moment) -> Bool {
  stage.at <= moment and every other in spell.stages { not (stage.at < other.at <= moment) }
}

// Whether each spell's `broken_before` is the length of those before it. That's no more than the
// time since the earliest Moment, and so is far from overflow.
pub spec fn know_time_broken(spells: [Spell]) -> Bool {
  (every spell in spells {
    0 <= spell.broken_before.micros() <= spell.during.from.micros() + max_moment_micros
  })
    and (if spells.size > 0 { spells[0].broken_before == 0s })
    and every i in 1..spells.size {
      spells[i].broken_before
        == spells[i - 1].broken_before + spells[i - 1].during.lasted(spells[i].during.from)
    }
}

pub spec fn Spell.has_no_views(self) -> Bool { @edge_views == Tally {} and @spanning_change == 0 }

// How many of the first microseconds from `at` on lie in a spell.
pub spec fn micros_covered(spells: [Spell], at: Moment, micros: Int) -> Int {
  range_list(0, micros).count(n => any_covers(spells, at + 1us * n))
}

pub spec fn Spell.overlap(self, at: Moment, length: Duration) -> Int {
  @during.lasted(at + length).micros() - @during.lasted(at).micros()
}

spec fn spanning_at(spells: [Spell], index: Int) -> Int {
  require 0 <= index < spells.size

  spells[..index + 1].sum(spell => spell.spanning_change)
}

// All of a spell's views, with those of the rows that span it.
pub spec fn counts_at(spells: [Spell], index: Int, length: Duration) -> Counts {
  require 0 <= index < spells.size

  spell = spells[index]
  until = spell.during.until else return spell.edge_views.counts()
  spell.edge_views.counts()
    .plus(spanning_at(spells, index), (until - spell.during.from).micros(), length)
}

// Whether only the views differ.
pub spec fn are_same_spells(a: [Spell], b: [Spell]) -> Bool {
  a.size == b.size and every i in 0..a.size {
    a[i].during == b[i].during
      and identical(a[i].stages, b[i].stages)
      and a[i].broken_before == b[i].broken_before
  }
}

// Whether each spell has gained just its share of this row.
pub spec fn have_shares(
  after: [Spell],
  before: [Spell],
  at: Moment,
  length: Duration,
  count: Int,
) -> Bool {
  after.size == before.size and every i, spell in before {
    inside = spell.overlap(at, length)
    counts_at(after, i, length) == counts_at(before, i, length).plus(count, inside, length)
      and after[i].edge_views.least == spell.edge_views.counts().plus(count, inside, length).least
  }
}

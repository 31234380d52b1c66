// Why the two searches in `Spells.add_views` give the time for which a page was broken.
part of spells

// Whether the period has a moment of each spell from `first` to `last`, and of no other.
spec fn are_touched(spells: [Spell], first: Int, last: Int, at: Moment, length: Duration) -> Bool {
  are_apart(spells)
    and is_period(at, length)
    and 0 <= first <= last < spells.size
    and every i, spell in spells {
      spell.during.has_ended_by(at) == (i < first)
        and (spell.during.from < at + length) == (i <= last)
    }
}

spec fn micros_broken_by(spells: [Spell], moment: Moment) -> Int {
  spells.sum(spell => spell.during.lasted(moment).micros())
}

proof fn time_broken_in_period(
  spells: [Spell],
  first: Int,
  last: Int,
  at: Moment,
  length: Duration,
) {
  require are_touched(spells, first, last, at, length), know_time_broken(spells)
  claim micros_covered(spells, at, length.micros())
    == (spells[last].broken_before + spells[last].during.lasted(at + length)).micros()
      - (spells[first].broken_before + spells[first].during.lasted(at)).micros()
  claim (micros_covered(spells, at, length.micros()) == length.micros())
    == (spells[first].overlap(at, length) == length.micros())

  time_broken_grows(spells, at, length.micros())
  time_broken_at_spell(spells, first, at)
  time_broken_at_spell(spells, last, at + length)
  if last > first {
    until = spells[first].during.until else never
    spec gap = (until - at).micros()
    prove not any_covers(spells, at + 1us * gap)
    prove range_list(0, length.micros())[gap] == gap
  }
}

// The time broken grows by one with each microsecond that a spell covers.
proof fn time_broken_grows(spells: [Spell], at: Moment, micros: Int) {
  require are_apart(spells), 0 <= micros, at.micros() + micros <= max_moment_micros
  claim micros_covered(spells, at, micros)
    == micros_broken_by(spells, at + 1us * micros) - micros_broken_by(spells, at)

  if micros > 0 {
    time_broken_grows(spells, at, micros - 1)
    one_more_microsecond(spells, at + 1us * (micros - 1))
  }
}

proof fn one_more_microsecond(spells: [Spell], moment: Moment) {
  require are_apart(spells), is_period(moment, 1us)
  claim micros_broken_by(spells, moment + 1us)
    == micros_broken_by(spells, moment) + if any_covers(spells, moment) { 1 } else { 0 }

  if spells.size > 0 { one_more_microsecond(spells[..spells.size - 1], moment) }
}

proof fn time_broken_at_spell(spells: [Spell], index: Int, moment: Moment) {
  require are_apart(spells), know_time_broken(spells), 0 <= index < spells.size
  require every i in 0..index { spells[i].during.has_ended_by(moment) }
  require every i in index + 1..spells.size { moment <= spells[i].during.from }
  claim micros_broken_by(spells, moment)
    == (spells[index].broken_before + spells[index].during.lasted(moment)).micros()

  time_broken_before(spells, index, moment)
  prove micros_broken_by(spells[index + 1..], moment) == 0
}

proof fn time_broken_before(spells: [Spell], index: Int, moment: Moment) {
  require are_apart(spells), know_time_broken(spells), 0 <= index < spells.size
  require every i in 0..index { spells[i].during.has_ended_by(moment) }
  claim micros_broken_by(spells[..index], moment) == spells[index].broken_before.micros()

  if index > 0 { time_broken_before(spells, index - 1, moment) }
}

// Why each of an incident's counts stays right as a row of views is added.
part of incident

// What a row adds to the totals, and that it adds nothing to any page but its own.
proof fn row_outside_its_page(incident: Incident, row: View) {
  spec wiki = incident.wiki
  spec log = incident.view_log
  spec length = row_length(incident.period)
  claim counts_of(wiki, :broken, log + [row], length) == incident.affected_views.counts()
    .plus(row.count, micros_in(wiki, :broken, row, length), length)
  claim counts_of(wiki, :not_judged, log + [row], length) == incident.unknown_views.counts()
    .plus(row.count, micros_in(wiki, :not_judged, row, length), length)
  claim if wiki.find(row.title) is none {
    micros_in(wiki, :broken, row, length) == 0
      and micros_in(wiki, :not_judged, row, length) == length.micros()
  }

  claim every other, spells in incident.spells {
    if wiki.find(row.title) != other { have_true_views(wiki, other, spells, log + [row], length) }
  } by {
    row_of_another_page(wiki, other, spells, log, row, length)
  }

  one_more_row(wiki, :broken, log, row, length)      // The affected views gain the row's share.
  one_more_row(wiki, :not_judged, log, row, length)  // So do those not judged.
  row_of_no_page(wiki, row, length)
}

proof fn no_views_at_first(wiki: Wiki, page: PageId, spells: Spells, length: Duration) {
  require spells.views == Tally {}, every spell in spells.list { spell.has_no_views() }
  claim have_true_views(wiki, page, spells, [], length)
}

proof fn views_change_no_spell(wiki: Wiki, page: PageId, before: Spells, after: Spells) {
  require are_same_spells(after.list, before.list)
  require are_true_spells(wiki, page, before),
    have_true_faults(wiki, page, before),
    leave_out_no_rendering(wiki, page, before)
  claim are_true_spells(wiki, page, after)
  claim have_true_faults(wiki, page, after)
  claim leave_out_no_rendering(wiki, page, after)
}

proof fn row_of_no_page(wiki: Wiki, row: View, length: Duration) {
  require length > 0s
  claim if wiki.find(row.title) is none {
    micros_in(wiki, :broken, row, length) == 0
      and micros_in(wiki, :not_judged, row, length) == length.micros()
  }
}

proof fn row_of_another_page(
  wiki: Wiki,
  page: PageId,
  spells: Spells,
  log: [View],
  row: View,
  length: Duration,
) {
  require length > 0s,
    wiki.find(row.title) != page,
    have_true_views(wiki, page, spells, log, length)
  claim have_true_views(wiki, page, spells, log + [row], length)

  prove micros_in(wiki, :broken_page(page), row, length) == 0
  prove every spell in spells.list {
    counts_of(wiki, :spell(page, spell.during.from, spell.during.until), log + [row], length)
      == counts_of(wiki, :spell(page, spell.during.from, spell.during.until), log, length)
  } by {
    one_more_row(wiki, :spell(page, spell.during.from, spell.during.until), log, row, length)
    prove micros_in(wiki, :spell(page, spell.during.from, spell.during.until), row, length) == 0
  }
}

// The lengths of time that the code works out are the numbers of microseconds in each count.
proof fn row_of_a_page(wiki: Wiki, page: PageId, spells: Spells, row: View, length: Duration) {
  require is_period(row.at, length),
    wiki.find(row.title) == page,
    are_true_spells(wiki, page, spells)

  spec covered = micros_covered(spells.list, row.at, length.micros())
  claim micros_in(wiki, :broken, row, length) == covered
  claim micros_in(wiki, :broken_page(page), row, length) == covered
  claim micros_in(wiki, :not_judged, row, length)
    == time_unrendered(wiki.pages[page], row.at, length).micros()

  count_in_range(
    length.micros(),
    0,
    time_unrendered(wiki.pages[page], row.at, length).micros(),
    n => is_in(wiki, :not_judged, row.title, row.at + 1us * n),
  )
}

proof fn row_of_a_spell(wiki: Wiki, page: PageId, spell: Spell, row: View, length: Duration) {
  require is_period(row.at, length), wiki.find(row.title) == page
  require if spell.during.until is some(until) { spell.during.from < until }
  claim micros_in(wiki, :spell(page, spell.during.from, spell.during.until), row, length)
    == spell.overlap(row.at, length)
}

proof fn count_in_range(size: Int, low: Int, high: Int, holds: fn(Int) -> Bool) {
  require 0 <= low <= high <= size, every n in 0..size { holds(n) == (low <= n < high) }
  claim range_list(0, size).count(holds) == high - low

  if size > 0 {
    count_in_range(size - 1, min(low, size - 1), min(high, size - 1), holds)
  }
}

proof fn row_of_this_page(
  wiki: Wiki,
  page: PageId,
  before: Spells,
  after: Spells,
  log: [View],
  row: View,
  length: Duration,
) {
  require is_period(row.at, length), wiki.find(row.title) == page
  require have_true_views(wiki, page, before, log, length), are_same_spells(after.list, before.list)
  require after.views.counts() == before.views.counts()
    .plus(row.count, micros_in(wiki, :broken_page(page), row, length), length)
  require have_shares(after.list, before.list, row.at, length, row.count)
  claim have_true_views(wiki, page, after, log + [row], length)

  one_more_row(wiki, :broken_page(page), log, row, length)
  prove every spell in before.list {
    counts_of(wiki, :spell(page, spell.during.from, spell.during.until), log + [row], length)
      == counts_of(wiki, :spell(page, spell.during.from, spell.during.until), log, length)
        .plus(row.count, spell.overlap(row.at, length), length)
  } by {
    row_of_a_spell(wiki, page, spell, row, length)
  }
}

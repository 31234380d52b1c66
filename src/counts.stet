// What each count of views means, in terms of the rows of views. Only claims use this.
import ./damage { was_broken }
import ./ids { PageId }
import ./periods { Counts, View }
import ./wiki { Wiki }

// The time in question, for each of the report's counts.
pub spec type Scope =
  | broken
  | broken_page(PageId)
  | broken_among(titles: List<Text>)
  | spell(page: PageId, from: Moment, until: Moment?)
  | not_judged

// Whether a view of this title at this moment belongs in the count.
pub spec fn is_in(wiki: Wiki, scope: Scope, title: Text, moment: Moment) -> Bool {
  match scope {
    :broken => wiki.find(title) is some(page) and was_broken(wiki, page, moment)
    :broken_page(page) => wiki.find(title) == page and was_broken(wiki, page, moment)
    :broken_among(titles) =>
      titles.has(title) and wiki.find(title) is some(page) and was_broken(wiki, page, moment)
    :spell(page, from, until) =>
      wiki.find(title) == page and from <= moment and not (until is some(end) and end <= moment)
    :not_judged => not (wiki.find(title) is some(page)
      and any at in wiki.pages[page].rendered_at { at <= moment })
  }
}

// How many of the microseconds in the row's period belong in the count.
pub spec fn micros_in(wiki: Wiki, scope: Scope, row: View, length: Duration) -> Int {
  range_list(0, length.micros()).count(n => is_in(wiki, scope, row.title, row.at + 1us * n))
}

// The least has the rows whose whole period is in the count, and the most those with any of it.
pub spec fn counts_of(wiki: Wiki, scope: Scope, log: [View], length: Duration) -> Counts {
  Counts {
    least: log.sum(row => if micros_in(wiki, scope, row, length) == length.micros() {
      row.count
    } else {
      0
    }),
    most: log.sum(row => if micros_in(wiki, scope, row, length) > 0 { row.count } else { 0 }),
    weight: log.sum(row => row.count * micros_in(wiki, scope, row, length)),
  }
}

// The count if each row's views fell at its time.
pub spec fn exact_count(wiki: Wiki, scope: Scope, log: [View]) -> Int {
  log.sum(row => if is_in(wiki, scope, row.title, row.at) { row.count } else { 0 })
}

pub proof fn one_more_row(wiki: Wiki, scope: Scope, log: [View], row: View, length: Duration) {
  claim counts_of(wiki, scope, log + [row], length) == counts_of(wiki, scope, log, length)
    .plus(row.count, micros_in(wiki, scope, row, length), length)
}

pub proof fn rows_of_an_instant_are_exact(wiki: Wiki, scope: Scope, log: [View]) {
  claim counts_of(wiki, scope, log, 1us).least == exact_count(wiki, scope, log)
  claim counts_of(wiki, scope, log, 1us).most == exact_count(wiki, scope, log)
}

pub proof fn weight_is_within_bounds(wiki: Wiki, scope: Scope, log: [View], length: Duration) {
  require length > 0s

  spec counts = counts_of(wiki, scope, log, length)
  claim 0 <= counts.least * length.micros() <= counts.weight <= counts.most * length.micros()

  if log.last() is some(row) {
    weight_is_within_bounds(wiki, scope, log[..log.size - 1], length)
  }
}

// What each count of views means, in terms of the rows of views. Only claims use this.
import ./incident { View, was_broken }
import ./periods { Tally }
import ./wiki { PageId, Wiki }

// The time in question, for each of the report's counts.
pub type Scope =
  | broken
  | broken_page(PageId)
  | spell(page: PageId, from: Moment, until: Moment?)
  | not_judged

// Whether a view of this title at this moment belongs in the count.
pub spec fn is_in(wiki: Wiki, scope: Scope, title: Text, moment: Moment) -> Bool {
  match scope {
    :broken => wiki.find(title) is some(page) and was_broken(wiki, page, moment)
    :broken_page(page) => wiki.find(title) == page and was_broken(wiki, page, moment)
    :spell(page, from, until) =>
      wiki.find(title) == page and from <= moment and not (until is some(end) and end <= moment)
    :not_judged => not (wiki.find(title) is some(page)
      and any at in wiki.pages[page].rendered_at { at <= moment })
  }
}

// How many of the microseconds in the row's period belong in the count.
pub spec fn micros_in(wiki: Wiki, scope: Scope, row: View, length: Duration) -> Int {
  range_list(0, length.micros()).count(n => is_in(wiki, scope, row.title, row.at + 1us * n))
}

pub spec fn is_tally_of(
  tally: Tally,
  wiki: Wiki,
  scope: Scope,
  log: [View],
  length: Duration,
) -> Bool {
  tally.least == log.sum(row => if micros_in(wiki, scope, row, length) == length.micros() {
    row.count
  } else {
    0
  })
    and tally.most
      == log.sum(row => if micros_in(wiki, scope, row, length) > 0 { row.count } else { 0 })
    and tally.weight == log.sum(row => row.count * micros_in(wiki, scope, row, length))
}

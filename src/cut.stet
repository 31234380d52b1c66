// Where `--top` cuts the report's list of pages, and what that leaves out.
import ./incident { Incident }
import ./periods { Tally }
import ./report { Report, Views }

const max_top = 1_000_000_000

// How many pages to show at most.
pub data Top { pages: Int } where 1 <= pages <= max_top

pub Top is Shown, FromText {
  misfit = "must be digits alone, from 1 to 1000000000"

  fn text(self) -> Text { "{@pages}" }

  fn read(text: Str) -> Top? {
    pages = try text.parse_digits(10)
    if 1 <= pages <= max_top { Top { pages } } else { none }
  }
}

pub data Cut { pages_shown: Int, pages_not_shown: Int, views_not_shown: Views }

// Returns none if every page is to be shown.
pub fn Cut.of(assessed: Incident, findings: Report, top: Top?) -> Cut? {
  Top { pages: pages_shown } = try top
  if findings.broken_pages.size <= pages_shown { return none }

  // The report's estimates are already rounded, so this adds up the incident's tallies.
  rest = findings.broken_pages[pages_shown..]
  var tally = Tally {}
  for listed in rest {
    page = assessed.wiki.find(listed.title) else panic("the report is of this incident")
    tally.add_all(assessed.spells[page].views)
  }

  Cut { pages_shown, pages_not_shown: rest.size, views_not_shown: Views.of(tally, assessed.period) }
}

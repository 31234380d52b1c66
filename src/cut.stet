// Where `--top` cuts the report's list of pages, and what that leaves out.
import ./counts { counts_of, micros_in, one_more_row, rows_of_an_instant_are_exact }
import ./entries { BrokenPage, describes }
import ./figures { Bound, Views, are_views_of, figures_are_right }
import ./ids { PageId }
import ./incident { Incident }
import ./periods { Tally, View, row_length }
import ./report { Report }
import ./top
import ./wiki { Wiki }

pub data Cut { pages_shown: Int, pages_not_shown: Int, views_not_shown: Views }

// Returns none if every page is to be shown.
pub fn Cut.of(incident: Incident, report: Report) -> Cut? {
  spec pages = report.broken_pages
  proved require are_pages_of(incident, pages)
  proved require every bound: Bound {
    report.affected_views.bound(bound) == pages.sum(listed => listed.affected_views.bound(bound))
  }

  claim (result is not none) == (incident.top is some(limit) and pages.size > limit.pages)
  claim if result is some(cut) {
    cut.pages_shown == incident.top?.pages and cut.pages_shown + cut.pages_not_shown == pages.size
  }

  // The figures are those of the rows of just the pages that come after the cut.
  claim if result is some(cut) {
    are_views_of(incident, :broken_among(titles_of(pages[cut.pages_shown..])), cut.views_not_shown)
  }

  // The cut loses no view, and counts none twice.
  claim if result is some(cut) {
    every bound: Bound {
      pages[..cut.pages_shown].sum(listed => listed.affected_views.bound(bound))
          + cut.views_not_shown.bound(bound)
        == report.affected_views.bound(bound)
    }
  }

  pages_shown = top.pages_shown(incident.top, report.broken_pages.size)
  if pages_shown == report.broken_pages.size { return none }

  rest = report.broken_pages[pages_shown..]
  Cut { pages_shown, pages_not_shown: rest.size, views_not_shown: views_together(incident, rest) }
}

// Whether each entry is right for a page of the incident, and no two are for the same one.
spec fn are_pages_of(incident: Incident, pages: [BrokenPage]) -> Bool {
  (every j in 0..pages.size, i in 0..j { pages[i].title != pages[j].title })
    and every listed in pages {
      any page in 0..incident.wiki.pages.size { describes(incident, page, listed) }
    }
}

spec fn titles_of(pages: [BrokenPage]) -> List<Text> { pages.map(listed => listed.title) }

// The pages' estimates are already rounded, so this adds up the incident's tallies.
fn views_together(incident: Incident, pages: [BrokenPage]) -> Views {
  proved require are_pages_of(incident, pages)
  claim are_views_of(incident, :broken_among(titles_of(pages)), result)
  claim every bound: Bound {
    result.bound(bound) == pages.sum(listed => listed.affected_views.bound(bound))
  }

  spec length = row_length(incident.period)
  proof no_pages(incident.wiki, incident.view_log, length)
  var tally = Tally {}
  for done, listed in pages {
    invariant tally.counts() == counts_of(
      incident.wiki,
      :broken_among(titles_of(pages[..done])),
      incident.view_log,
      length,
    )
    invariant tally.least == pages[..done].sum(each => each.affected_views.bound(:least))
    invariant tally.most == pages[..done].sum(each => each.affected_views.bound(:most))

    page = incident.wiki.find(listed.title) else panic("the report is of this incident")
    tally.add_all(incident.spells[page].views)

    proof one_more_page(incident.wiki, titles_of(pages[..done]), page, incident.view_log, length)
    proof rows_of_an_instant_are_exact(incident.wiki, :broken_page(page), incident.view_log)
    prove titles_of(pages[..done + 1]) == titles_of(pages[..done]) + [listed.title]
  }

  proof figures_are_right(incident, :broken_among(titles_of(pages)), tally)
  proof rows_of_an_instant_are_exact(
    incident.wiki,
    :broken_among(titles_of(pages)),
    incident.view_log,
  )
  Views.of(tally, incident.period)
}

proof fn no_pages(wiki: Wiki, log: [View], length: Duration) {
  require length > 0s
  claim counts_of(wiki, :broken_among([]), log, length) == Tally {}.counts()

  prove every row in log { micros_in(wiki, :broken_among([]), row, length) == 0 }
}

// A row is of just one page, so even its part in the least and the most adds up over pages.
proof fn one_more_page(
  wiki: Wiki,
  titles: List<Text>,
  page: PageId,
  log: [View],
  length: Duration,
) {
  require length > 0s, page < wiki.pages.size, not titles.has(wiki.pages[page].title)

  spec more = titles + [wiki.pages[page].title]
  claim counts_of(wiki, :broken_among(more), log, length)
    == counts_of(wiki, :broken_among(titles), log, length)
      .plus_all(counts_of(wiki, :broken_page(page), log, length))

  if log.last() is some(row) {
    earlier = log[..log.size - 1]
    one_more_page(wiki, titles, page, earlier, length)
    one_more_row(wiki, :broken_among(more), earlier, row, length)
    one_more_row(wiki, :broken_among(titles), earlier, row, length)
    one_more_row(wiki, :broken_page(page), earlier, row, length)
    if row.title == wiki.pages[page].title {
      prove micros_in(wiki, :broken_among(titles), row, length) == 0
      prove micros_in(wiki, :broken_among(more), row, length)
        == micros_in(wiki, :broken_page(page), row, length)
    } else {
      prove micros_in(wiki, :broken_page(page), row, length) == 0
      prove micros_in(wiki, :broken_among(more), row, length)
        == micros_in(wiki, :broken_among(titles), row, length)
    }
  }
}

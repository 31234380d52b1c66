// Sums up the pages that `--top` leaves out.
import ./counts { counts_of, micros_in, one_more_row, rows_of_an_instant_are_exact }
import ./entries { BrokenPage, add_up_to, describes }
import ./figures { Views, are_views_of, figures_are_right }
import ./ids { PageId }
import ./incident { Incident }
import ./periods { Tally, View, row_length }
import ./wiki { Wiki }

part proofs/cut

pub data Cut { pages: Int, affected_views: Views }

// Returns none if no page is left out.
pub fn Cut.of(incident: Incident, not_shown: [BrokenPage]) -> Cut? {
  proved require are_pages_of(incident, not_shown)
  claim sums_up(incident, not_shown, result)

  if not_shown.is_empty() { return none }
  Cut { pages: not_shown.size, affected_views: views_together(incident, not_shown) }
}

// The pages' estimates are already rounded, so this adds up the incident's tallies.
fn views_together(incident: Incident, pages: [BrokenPage]) -> Views {
  proved require are_pages_of(incident, pages)
  claim are_views_of(incident, :broken_among(titles_of(pages)), result)
  claim add_up_to(pages, result)

  spec length = row_length(incident.period)
  proof no_pages(incident.wiki, incident.view_log, length)
  var tally = Tally {}
  for done, listed in pages {
    invariant tally.counts() == counts_of(
      incident.wiki,
      :broken_among(titles_of(pages[..done])),
      incident.view_log,
      length,
    )
    invariant tally.least == pages[..done].sum(each => each.affected_views.bound(:least))
    invariant tally.most == pages[..done].sum(each => each.affected_views.bound(:most))

    page = incident.wiki.find(listed.title) else panic("the report is of this incident")
    tally.add_all(incident.spells[page].views)

    proof one_more_page(incident.wiki, titles_of(pages[..done]), page, incident.view_log, length)
    proof rows_of_an_instant_are_exact(incident.wiki, :broken_page(page), incident.view_log)
    prove titles_of(pages[..done + 1]) == titles_of(pages[..done]) + [listed.title]
  }

  proof figures_are_right(incident, :broken_among(titles_of(pages)), tally)
  proof rows_of_an_instant_are_exact(
    incident.wiki,
    :broken_among(titles_of(pages)),
    incident.view_log,
  )
  Views.of(tally, incident.period)
}

// The rest is the terms that those claims use.

// Whether the cut counts these pages, and its figures are those of just their rows.
pub spec fn sums_up(incident: Incident, pages: [BrokenPage], cut: Cut?) -> Bool {
  Cut { pages: count, affected_views } = cut else return pages.size == 0
  count == pages.size
    and count > 0
    and are_views_of(incident, :broken_among(titles_of(pages)), affected_views)
    and add_up_to(pages, affected_views)
}

// Whether each entry is right for a page of the incident, and no two are for the same one.
pub spec fn are_pages_of(incident: Incident, pages: [BrokenPage]) -> Bool {
  (every j in 0..pages.size, i in 0..j { pages[i].title != pages[j].title })
    and every listed in pages {
      any page in 0..incident.wiki.pages.size { describes(incident, page, listed) }
    }
}

spec fn titles_of(pages: [BrokenPage]) -> List<Text> { pages.map(listed => listed.title) }

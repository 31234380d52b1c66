// Which pages the report lists, and in what order.
import ./damage { was_ever_broken }
import ./figures { Views }
import ./ids { PageId }
import ./incident { Incident }

part proofs/ranking

pub fn page_views(incident: Incident, page: PageId) -> Views {
  Views.of(incident.spells[page].views, incident.period)
}

// Lists the pages that were ever broken: the most affected first, and then by title.
pub fn rank_broken_pages(incident: Incident) -> List<PageId> {
  claim are_the_broken_pages(incident, result) and are_in_rank_order(incident, result)

  broken_by_title(incident).sorted_by(page => -page_views(incident, page).figures().estimate)
}

fn broken_by_title(incident: Incident) -> List<PageId> {
  claim are_the_broken_pages(incident, result)
  claim every j in 0..result.size, i in 0..j {
    incident.wiki.pages[result[i]].title < incident.wiki.pages[result[j]].title
  }

  rendered = incident.wiki.rendered_pages()
  broken = rendered.filter(page => not incident.spells[page].list.is_empty())
  proof spells_mark_the_broken_pages(incident, rendered, broken)
  broken
}

// The rest is the terms that those claims use.

// Whether these are just the pages that were ever broken, and they have every affected view.
pub spec fn are_the_broken_pages(incident: Incident, pages: [PageId]) -> Bool {
  (every page in pages { page < incident.spells.size })
    and (every page in 0..incident.spells.size {
      pages.has(page) == was_ever_broken(incident.wiki, page)
    })
    and pages.sum(page => incident.spells[page].views.least) == incident.affected_views.least
    and pages.sum(page => incident.spells[page].views.most) == incident.affected_views.most
}

pub spec fn are_in_rank_order(incident: Incident, pages: [PageId]) -> Bool {
  every j in 0..pages.size, i in 0..j {
    of_i = page_views(incident, pages[i]).figures().estimate
    of_j = page_views(incident, pages[j]).figures().estimate
    of_i > of_j
      or (of_i == of_j
        and incident.wiki.pages[pages[i]].title < incident.wiki.pages[pages[j]].title)
  }
}

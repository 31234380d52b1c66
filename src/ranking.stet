// Which pages the report lists, and in what order.
import ./damage { was_ever_broken }
import ./figures { Views }
import ./ids { PageId }
import ./incident { Incident }

pub fn page_views(incident: Incident, page: PageId) -> Views {
  Views.of(incident.spells[page].views, incident.period)
}

// Lists the pages that were ever broken: the most affected first, and then by title.
pub fn rank_broken_pages(incident: Incident) -> List<PageId> {
  claim are_the_broken_pages(incident, result) and are_in_rank_order(incident, result)

  broken_by_title(incident).sorted_by(page => -page_views(incident, page).figures().estimate)
}

fn broken_by_title(incident: Incident) -> List<PageId> {
  claim are_the_broken_pages(incident, result)
  claim every j in 0..result.size, i in 0..j {
    incident.wiki.pages[result[i]].title < incident.wiki.pages[result[j]].title
  }

  var broken = List<PageId>()
  for page, spells in incident.spells {
    invariant every j in 0..broken.size, i in 0..j { broken[i] < broken[j] }
    invariant every earlier in broken { earlier < page }
    invariant every earlier in 0..page {
      broken.has(earlier) == was_ever_broken(incident.wiki, earlier)
    }

    invariant broken.sum(earlier => incident.spells[earlier].views.least)
      == incident.spells[..page].sum(earlier => earlier.views.least)
    invariant broken.sum(earlier => incident.spells[earlier].views.most)
      == incident.spells[..page].sum(earlier => earlier.views.most)

    proof has_a_spell_if_ever_broken(incident, page)
    if not spells.list.is_empty() { broken.push(page) }
  }

  broken.sorted_by(page => incident.wiki.pages[page].title[..])
}

// The rest is for claims.

// Whether these are just the pages that were ever broken, and they have every affected view.
pub spec fn are_the_broken_pages(incident: Incident, pages: [PageId]) -> Bool {
  (every page in pages { page < incident.spells.size })
    and (every page in 0..incident.spells.size {
      pages.has(page) == was_ever_broken(incident.wiki, page)
    })
    and pages.sum(page => incident.spells[page].views.least) == incident.affected_views.least
    and pages.sum(page => incident.spells[page].views.most) == incident.affected_views.most
}

pub spec fn are_in_rank_order(incident: Incident, pages: [PageId]) -> Bool {
  every j in 0..pages.size, i in 0..j {
    of_i = page_views(incident, pages[i]).figures().estimate
    of_j = page_views(incident, pages[j]).figures().estimate
    of_i > of_j
      or (of_i == of_j
        and incident.wiki.pages[pages[i]].title < incident.wiki.pages[pages[j]].title)
  }
}

proof fn has_a_spell_if_ever_broken(incident: Incident, page: PageId) {
  require page < incident.wiki.pages.size
  claim (incident.spells[page].list.size > 0) == was_ever_broken(incident.wiki, page)

  if incident.spells[page].list.first() is some(spell) {
    prove spell.during.covers(spell.during.from)
  }
}

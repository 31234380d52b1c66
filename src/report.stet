// The whole report of an incident: the figures at its head, and an entry for each broken page.
import json { Json }
import ./chains { Marks }
import ./damage { was_ever_broken }
import ./entries { BrokenPage, are_all_spells, describes, entry_for }
import ./figures { Bound, Views, are_views_of, figures_are_right }
import ./incident { Incident }
import ./ranking { rank_broken_pages }
import ./top { pages_shown }

pub data Report {
  logs_end: Moment?,
  rendered_pages: Int,
  views: Int,
  affected_views: Views,
  unknown_views: Views,
  broken_pages: List<BrokenPage>,  // Those with the most affected views first, and then by title.
}

pub Report is Json { writes_null = true }

pub fn Report.of(incident: Incident) -> Report {
  claim result.logs_end == incident.ends_at and result.views == incident.views
  claim result.rendered_pages == incident.wiki.pages.count(page => page.rendered_at.size > 0)
  claim are_views_of(incident, :broken, result.affected_views)
  claim are_views_of(incident, :not_judged, result.unknown_views)
  claim list_each_broken_page(incident, result.broken_pages) and are_ranked(result.broken_pages)
  claim have_spells_if_shown(incident, result.broken_pages)
  claim add_up_to(result.broken_pages, result.affected_views)

  proof figures_are_right(incident, :broken, incident.affected_views)
  proof figures_are_right(incident, :not_judged, incident.unknown_views)

  Report {
    logs_end: incident.ends_at,
    rendered_pages: incident.wiki.pages.count(page => not page.rendered_at.is_empty()),
    views: incident.views,
    affected_views: Views.of(incident.affected_views, incident.period),
    unknown_views: Views.of(incident.unknown_views, incident.period),
    broken_pages: ranked_entries(incident),
  }
}

fn ranked_entries(incident: Incident) -> List<BrokenPage> {
  claim list_each_broken_page(incident, result) and are_ranked(result)
  claim have_spells_if_shown(incident, result)
  claim result.sum(listed => listed.affected_views.bound(:least)) == incident.affected_views.least
  claim result.sum(listed => listed.affected_views.bound(:most)) == incident.affected_views.most

  ranked = rank_broken_pages(incident)
  var marks = Marks.of(incident.wiki)
  shown = pages_shown(incident.top, ranked.size)
  List.filled_by(ranked.size, rank => entry_for(incident, ranked[rank], rank < shown, edit marks))
}

// The rest is the terms that those claims use.

// Whether every page that was ever broken is listed, once and rightly, and no other is.
pub spec fn list_each_broken_page(incident: Incident, pages: [BrokenPage]) -> Bool {
  (every id, page in incident.wiki.pages {
    was_ever_broken(incident.wiki, id) == any listed in pages { listed.title == page.title }
  })
    and (every j in 0..pages.size, i in 0..j { pages[i].title != pages[j].title })
    and every listed in pages {
      any page in 0..incident.wiki.pages.size { describes(incident, page, listed) }
    }
}

// Whether the most affected come first, and then they go by title.
pub spec fn are_ranked(pages: [BrokenPage]) -> Bool {
  every j in 0..pages.size, i in 0..j { comes_before(pages[i], pages[j]) }
}

spec fn comes_before(a: BrokenPage, b: BrokenPage) -> Bool {
  (of_a, of_b) = (a.affected_views.figures().estimate, b.affected_views.figures().estimate)
  of_a > of_b or (of_a == of_b and a.title < b.title)
}

// Whether a page that's shown has all of its spells. The others have none, and so keep no chains.
pub spec fn have_spells_if_shown(incident: Incident, pages: [BrokenPage]) -> Bool {
  every rank, listed in pages {
    if incident.top is some(limit) and rank >= limit.pages {
      listed.spells.size == 0
    } else {
      incident.wiki.find(listed.title) is some(page)
        and are_all_spells(incident, page, listed.spells, listed.affected_views.bound(:least))
    }
  }
}

// Whether the pages' views add up to the total, apart from their estimates, which are rounded.
pub spec fn add_up_to(pages: [BrokenPage], total: Views) -> Bool {
  every bound: Bound {
    total.bound(bound) == pages.sum(listed => listed.affected_views.bound(bound))
  }
}

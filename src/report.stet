// The whole report of an incident: the figures at its head, and an entry for each broken page.
import json { Json }
import ./chains { Marks }
import ./cut { Cut, are_pages_of, sums_up }
import ./damage { was_ever_broken }
import ./entries { BrokenPage, add_up_to, describes, entry_for, has_spells_if }
import ./figures { Bound, Views, are_views_of, figures_are_right }
import ./ids { PageId }
import ./incident { Incident }
import ./ranking { are_in_rank_order, are_the_broken_pages, rank_broken_pages }
import ./top { pages_shown }

pub data Report {
  logs_end: Moment?,
  rendered_pages: Int,
  views: Int,
  affected_views: Views,
  unknown_views: Views,
  broken_pages: List<BrokenPage>,  // Those with the most affected views first, and then by title.
  cut: Cut? = none,                // The sum of those that aren't shown, if there are any.
}

pub Report is Json {
  writes_null = true
  skip cut
}

pub fn Report.of(incident: Incident) -> Report {
  claim result.logs_end == incident.ends_at and result.views == incident.views
  claim result.rendered_pages == incident.wiki.pages.count(page => page.rendered_at.size > 0)
  claim are_views_of(incident, :broken, result.affected_views)
  claim are_views_of(incident, :not_judged, result.unknown_views)
  claim list_each_broken_page(incident, result.broken_pages) and are_ranked(result.broken_pages)
  claim add_up_to(result.broken_pages, result.affected_views)
  claim is_cut_at_top(incident, result) and cut_loses_no_view(result)

  proof figures_are_right(incident, :broken, incident.affected_views)
  proof figures_are_right(incident, :not_judged, incident.unknown_views)

  ranked = rank_broken_pages(incident)
  shown = pages_shown(incident.top, ranked.size)
  broken_pages = entries_for(incident, ranked, shown)
  Report {
    logs_end: incident.ends_at,
    rendered_pages: incident.wiki.pages.count(page => not page.rendered_at.is_empty()),
    views: incident.views,
    affected_views: Views.of(incident.affected_views, incident.period),
    unknown_views: Views.of(incident.unknown_views, incident.period),
    cut: Cut.of(incident, broken_pages[shown..]),
    broken_pages,
  }
}

fn entries_for(incident: Incident, ranked: [PageId], shown: Int) -> List<BrokenPage> {
  proved require are_the_broken_pages(incident, ranked), are_in_rank_order(incident, ranked)
  claim list_each_broken_page(incident, result) and are_ranked(result)
  claim result.size == ranked.size and show_the_first(incident, result, shown)
  claim result.sum(listed => listed.affected_views.bound(:least)) == incident.affected_views.least
  claim result.sum(listed => listed.affected_views.bound(:most)) == incident.affected_views.most

  var marks = Marks.of(incident.wiki)
  pages =
    List.filled_by(ranked.size, rank => entry_for(incident, ranked[rank], rank < shown, edit marks))
  prove every rank, listed in pages {
    describes(incident, ranked[rank], listed)
      and has_spells_if(incident, ranked[rank], listed, rank < shown)
  }

  prove every id, page in incident.wiki.pages {
    ranked.has(id) == any listed in pages { listed.title == page.title }
  }

  pages
}

// The rest is the terms that those claims use.

// Whether every page that was ever broken is listed, once and rightly, and no other is.
spec fn list_each_broken_page(incident: Incident, pages: [BrokenPage]) -> Bool {
  (every id, page in incident.wiki.pages {
    was_ever_broken(incident.wiki, id) == any listed in pages { listed.title == page.title }
  }) and are_pages_of(incident, pages)
}

// Whether the most affected come first, and then they go by title.
spec fn are_ranked(pages: [BrokenPage]) -> Bool {
  every j in 0..pages.size, i in 0..j { comes_before(pages[i], pages[j]) }
}

spec fn comes_before(a: BrokenPage, b: BrokenPage) -> Bool {
  (of_a, of_b) = (a.affected_views.figures().estimate, b.affected_views.figures().estimate)
  of_a > of_b or (of_a == of_b and a.title < b.title)
}

// Whether the first N pages are shown in full, and the cut sums up just the others.
spec fn is_cut_at_top(incident: Incident, report: Report) -> Bool {
  pages = report.broken_pages
  shown = if incident.top is some(limit) and pages.size > limit.pages {
    limit.pages
  } else {
    pages.size
  }

  show_the_first(incident, pages, shown) and sums_up(incident, pages[shown..], report.cut)
}

spec fn show_the_first(incident: Incident, pages: [BrokenPage], shown: Int) -> Bool {
  every rank, listed in pages {
    incident.wiki.find(listed.title) is some(page)
      and has_spells_if(incident, page, listed, rank < shown)
  }
}

// Whether the views of the pages that are shown, and those of the cut, add up to the total.
spec fn cut_loses_no_view(report: Report) -> Bool {
  cut = report.cut else return true
  shown = report.broken_pages.size - cut.pages
  0 <= shown <= report.broken_pages.size and every bound: Bound {
    report.broken_pages[..shown].sum(listed => listed.affected_views.bound(bound))
        + cut.affected_views.bound(bound)
      == report.affected_views.bound(bound)
  }
}

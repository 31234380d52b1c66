// Why the rendered pages that have a spell are just the broken pages, and have every affected view.
part of ranking

proof fn spells_mark_the_broken_pages(incident: Incident, rendered: [PageId], broken: [PageId]) {
  require is_permutation(
    rendered.map(id => Int(id)),
    range_list(0, incident.wiki.pages.size)
      .filter(id => incident.wiki.pages[id].rendered_at.size > 0),
  )
  require every page in rendered { page < incident.spells.size }
  require every id, page in incident.wiki.pages {
    if page.rendered_at.size > 0 { rendered.has(id) }
  }

  require broken == rendered.filter(page => not incident.spells[page].list.is_empty())
  claim are_the_broken_pages(incident, broken)

  prove every page in 0..incident.spells.size {
    broken.has(page) == was_ever_broken(incident.wiki, page)
  } by {
    has_a_spell_if_ever_broken(incident, page)
  }

  spec leasts = incident.spells.map(spells => spells.views.least)
  spec mosts = incident.spells.map(spells => spells.views.most)
  broken_pages_have_every_view(incident, rendered, leasts)
  broken_pages_have_every_view(incident, rendered, mosts)

  // Those lists hold the pages' own leasts and mosts.
  prove broken.sum(page => incident.spells[page].views.least)
    == broken.sum(page => leasts.get(page) else 0)
  prove broken.sum(page => incident.spells[page].views.most)
    == broken.sum(page => mosts.get(page) else 0)
}

proof fn has_a_spell_if_ever_broken(incident: Incident, page: PageId) {
  require page < incident.wiki.pages.size
  claim (incident.spells[page].list.size > 0) == was_ever_broken(incident.wiki, page)
  claim if incident.spells[page].list.size > 0 { incident.wiki.pages[page].rendered_at.size > 0 }

  if incident.spells[page].list.first() is some(spell) {
    prove spell.during.covers(spell.during.from)
  }
}

// Leaving out the pages that have no spell loses no view. `views` has a count for each page.
proof fn broken_pages_have_every_view(incident: Incident, rendered: [PageId], views: [Int]) {
  require is_permutation(
    rendered.map(id => Int(id)),
    range_list(0, incident.wiki.pages.size)
      .filter(id => incident.wiki.pages[id].rendered_at.size > 0),
  )
  require views.size == incident.spells.size, every page in rendered { page < views.size }
  require every page, spells in incident.spells {
    if spells.list.size == 0 { views[page] == 0 }
  }

  claim rendered
      .filter(page => not incident.spells[page].list.is_empty())
      .sum(page => views.get(page) else 0)
    == views.sum()

  all = range_list(0, incident.wiki.pages.size)
  kept = all.filter(id => incident.wiki.pages[id].rendered_at.size > 0)
  prove all.sum(page => views.get(page) else 0) == views.sum()
  prove every page in all {
    if incident.wiki.pages[page].rendered_at.size == 0 { views[page] == 0 }
  } by {
    has_a_spell_if_ever_broken(incident, page)
  }

  permutation_sum(rendered.map(id => Int(id)), kept, page => views.get(page) else 0)
  prove rendered.sum(page => views.get(page) else 0) == views.sum()
}

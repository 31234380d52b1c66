// The encyclopedia's history: each page's revisions, inclusions and renderings. A template is just
// a page that another one includes.
import ./ids { PageId }
import ./inclusions { Inclusion, add_stretches, any_stands, by_era }
import ./rows {
  Row, has_given_inclusions, has_verdict, inclusions_in, is_as_given, is_built_from, is_end_of,
  is_rendered_in, revisions_in,
}
import ./timeline { Change, Timeline, follows, is_true_at }

pub data Revision { name: Text, is_faulty: Bool }

pub data Page {
  title: Text,
  revisions: Timeline<Revision>,
  // By era. Each era's are in order of title, which settles ties between chains.
  inclusions: Timeline<List<Inclusion>>,
  rendered_at: List<Moment>,  // In order, with no repeats.
}

pub type Wiki {
  pub readonly pages: List<Page>,
  pub readonly ends_at: Moment?,  // The time of the last event, if there's any.
  ids: Map<Text, PageId>,
}
  // Each title has one page, and each page one title.
  claim every title, id in @ids { id < @pages.size and @pages[id].title == title }
  claim every id, page in @pages { @ids.get(page.title) == id }
  claim every page in @pages { are_in_order(page.rendered_at) }

pub spec fn are_in_order(times: [Moment]) -> Bool {
  every j in 0..times.size, i in 0..j { times[i] < times[j] }
}

pub fn Wiki.find(self, title: Str) -> PageId? {
  claim if result is some(id) { id < @pages.size }
  claim every id, page in @pages { (result == id) == (page.title == title) }

  @ids.get(title)
}

// Lists the pages that were ever rendered, in order of title.
pub fn Wiki.rendered_pages(self) -> List<PageId> {
  claim is_permutation(
    result.map(id => Int(id)),
    range_list(0, @pages.size).filter(id => @pages[id].rendered_at.size > 0),
  )
  claim every id in result { id < @pages.size and @pages[id].rendered_at.size > 0 }
  claim every id, page in @pages {
    if page.rendered_at.size > 0 { result.has(id) }
  }

  claim result.size == @pages.count(page => page.rendered_at.size > 0)
  claim every j in 0..result.size, i in 0..j { @pages[result[i]].title < @pages[result[j]].title }

  var rendered = List<PageId>()
  for id, page in @pages {
    if not page.rendered_at.is_empty() { rendered.push(id) }
  }

  rendered.sorted_by(id => @pages[id].title[..])
}

// Those to look through for what the page included at this moment, in order of title.
pub fn Page.inclusions_around(self, moment: Moment) -> [Inclusion] {
  @inclusions.value_at(moment) else []
}

// Whether the page included the template directly at that moment.
pub spec fn Page.includes(self, template: Int, moment: Moment) -> Bool {
  any_stands(@inclusions_around(moment), template, moment)
}

// A page with no revision on record isn't known to be faulty.
pub fn Page.is_faulty_at(self, moment: Moment) -> Bool {
  @revisions.value_at(moment) is some(revision) and revision.is_faulty
}

// Whether it ever had this faulty revision, even one that was replaced within the instant.
pub spec fn Page.had_fault(self, name: Text) -> Bool {
  any change in @revisions.changes { change.value.is_faulty and change.value.name == name }
}

// Collects the history in any order.
pub type Builder {
  drafts: List<Draft> = [],
  ids: Map<Text, PageId> = Map(),
  verdicts: Map<(PageId, Text), Bool> = Map(),
  ends_at: Moment? = none,
  pub readonly rows: ProofOnly<List<Row>> = proof_only([]),  // All that were accepted, in order.
}
  claim every title, id in @ids { id < @drafts.size and @drafts[id].title == title }
  claim every id, draft in @drafts { @ids.get(draft.title) == id }
  // Each row is filed under its title, and nothing else is.
  claim every row in @rows { @ids.has(row.title) }
  claim every row in @rows {
    if row.event is :included(template, _) { @ids.has(template) }
  }
  claim every draft in @drafts, entry in draft.inclusions { entry.0 < @drafts.size }
  claim every draft in @drafts, id, template in @drafts {
    changes_to(draft.inclusions, id) == inclusions_in(@rows, draft.title, template.title)
  }
  claim every draft in @drafts { draft.revisions == revisions_in(@rows, draft.title) }
  claim every draft in @drafts, moment: Moment {
    draft.rendered_at.has(moment) == is_rendered_in(@rows, draft.title, moment)
  }
  claim every key, _ in @verdicts { key.0 < @drafts.size }
  claim every id, draft in @drafts, name: Text, is_faulty: Bool {
    (@verdicts.get((id, name)) == is_faulty) == has_verdict(@rows, draft.title, name, is_faulty)
  }
  claim is_end_of(@rows, @ends_at)

type Draft {
  title: Text,
  revisions: List<Change<Revision>> = [],
  inclusions: List<(PageId, Change<Bool>)> = [],
  rendered_at: List<Moment> = [],
}

spec fn changes_to(entries: [(PageId, Change<Bool>)], template: Int) -> [Change<Bool>] {
  entries.filter(entry => entry.0 == template).map(entry => entry.1)
}

// The same revision was given as both faulty and clean.
pub data Contradiction {}

pub fn Builder.new() -> Builder {
  claim result.rows.size == 0

  Builder {}
}

fn Builder.id_of(edit self, title: Str) -> PageId {
  if @ids.get(title) is some(id) { return id }
  id = @drafts.size
  @drafts.push(Draft { title })
  @ids[title] = id
  id
}

fn later_of(end: Moment?, at: Moment) -> Moment { max(end else at, at) }

// A revision may be given more than once, as when it's restored by a revert.
pub fn Builder.add_revision(edit self, at: Moment, title: Str, take revision: Revision) {
  claim fails == has_verdict(old @rows, title, (old revision).name, not (old revision).is_faulty)
  claim @rows
    == if fails {
      old @rows
    } else {
      old @rows + [Row { at, title, event: :revised(old revision) }]
    }

  id = @id_of(title)
  is_faulty = @verdicts.get_or_insert((id, revision.name), revision.is_faulty)
  if is_faulty != revision.is_faulty { fail Contradiction {} }
  @rows = proof_only(@rows + [Row { at, title, event: :revised(revision) }])
  @drafts[id].revisions.push(Change { at, value: revision })
  @ends_at = later_of(@ends_at, at)
}

pub fn Builder.set_inclusion(edit self, at: Moment, title: Str, template: Str, is_included: Bool) {
  claim @rows == old @rows + [Row { at, title, event: :included(template, is_included) }]

  id = @id_of(title)
  template_id = @id_of(template)
  @rows = proof_only(@rows + [Row { at, title, event: :included(template, is_included) }])
  @drafts[id].inclusions.push((template_id, Change { at, value: is_included }))
  @ends_at = later_of(@ends_at, at)
}

pub fn Builder.add_rendering(edit self, at: Moment, title: Str) {
  claim @rows == old @rows + [Row { at, title, event: :rendered }]

  id = @id_of(title)
  @rows = proof_only(@rows + [Row { at, title, event: :rendered }])
  @drafts[id].rendered_at.push(at)
  @ends_at = later_of(@ends_at, at)
}

pub fn Builder.finish(take self) -> Wiki {
  claim is_built_from(result, old @rows)

  titles = @drafts.map(draft => draft.title)
  var pages = List<Page>()
  for done, draft in take @drafts {
    invariant pages.size == done
    invariant every page in pages { has_given_inclusions(page, titles, old @rows) }
    invariant every page in pages { is_as_given(page, old @rows) }
    invariant every id, page in pages {
      page.title == titles[id] and are_in_order(page.rendered_at)
    }

    prove every id: Int {
      if not (0 <= id < titles.size) { changes_to(draft.inclusions, id).size == 0 }
    }

    pages.push(draft.finish(titles))
  }

  Wiki { pages, ends_at: @ends_at, ids: @ids }
}

fn Draft.finish(take self, titles: [Text]) -> Page {
  proved require every entry in @inclusions { entry.0 < titles.size }
  claim every template: Int, moment: Moment {
    result.includes(template, moment) == is_true_at(changes_to(old @inclusions, template), moment)
  }

  claim result.title == old @title and are_in_order(result.rendered_at)
  claim follows(result.revisions, old @revisions)
  claim is_permutation(result.revisions.changes, old @revisions)
  claim every moment: Moment {
    result.rendered_at.has(moment) == (old @rendered_at).has(moment)
  }

  inclusions = by_era(stretches_by_title(@inclusions, titles))
  @rendered_at.sort()
  @rendered_at.dedup()
  Page { title: @title, revisions: Timeline.of(@revisions), inclusions, rendered_at: @rendered_at }
}

fn stretches_by_title(
  take entries: List<(PageId, Change<Bool>)>,
  titles: [Text],
) -> List<Inclusion> {
  proved require every entry in entries { entry.0 < titles.size }
  claim every template: Int, moment: Moment {
    any_stands(result, template, moment) == is_true_at(changes_to(old entries, template), moment)
  }

  var timelines = entries
    .group_by(((template, _)) => template)
    .map((template, group) => (template, Timeline.of(group.map(((_, change)) => change))))
  prove every each in timelines {
    each.0 < titles.size and follows(each.1, changes_to(old entries, each.0))
  }

  prove every entry in old entries {
    any each in timelines { each.0 == entry.0 }
  }

  timelines.sort_by(((template, _)) => titles[template][..])

  spec sorted = timelines
  prove every template: Int, moment: Moment {
    is_true_at(changes_to(old entries, template), moment)
      == any each in sorted { each.0 == template and each.1.value_at(moment) == true }
  }

  var all = List<Inclusion>()
  for done, (template, is_included) in take timelines {
    invariant every id: Int, moment: Moment {
      any_stands(all, id, moment)
        == any each in sorted[..done] { each.0 == id and each.1.value_at(moment) == true }
    }

    add_stretches(edit all, template, is_included)
  }

  all
}

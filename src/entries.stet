// What the report says about one broken page, with titles in place of page ids.
import json { Json }
import ./chains { Fault, Marks, are_the_faults, faults_with_new_marks, reaches_fault }
import ./counts { Scope, counts_of }
import ./damage { was_last_rendered_faulty }
import ./figures { Bound, Views, are_views_of, figures_are_right }
import ./ids { PageId }
import ./incident { Incident }
import ./periods { Tally, row_length }
import ./ranking { page_views }
import ./refresh { Refresh, advice_for }
import ./spells { Spell }
import ./top { Stage }
import ./wiki { Wiki }

pub data BrokenPage {
  title: Text,
  affected_views: Views,
  // This is none if `--top` leaves the page out. It's still counted, and listed for a refresh.
  shown_spells: List<ListedSpell>?,
  refresh: Refresh,
  blocked_by: List<Cause>,
}

pub data ListedSpell {
  from: Moment,
  until: Moment?,
  affected_views: Views,
  stages: List<ListedStage>,
}

pub data ListedStage { rendered_at: Moment, faults: List<Cause> }
pub data Cause { template: Text, revision: Text, chain: List<Text> }

pub BrokenPage is Json { shown_spells as "spells" }  // `--top` is refused with `--json`.
pub ListedSpell is Json { writes_null = true }

pub fn entry_for(
  incident: Incident,
  page: PageId,
  is_shown: Bool,
  edit marks: Marks,
) -> BrokenPage {
  proved require marks.are_for(incident.wiki), page < incident.spells.size
  claim marks.are_for(incident.wiki)
  claim describes(incident, page, result)
  claim has_spells_if(incident, page, result, is_shown)
  claim result.affected_views == page_views(incident, page)
  claim result.affected_views.bound(:least) == incident.spells[page].views.least
  claim result.affected_views.bound(:most) == incident.spells[page].views.most

  proof figures_are_right(incident, :broken_page(page), incident.spells[page].views)
  advice = advice_for(incident, page, edit marks)
  BrokenPage {
    title: incident.wiki.pages[page].title,
    affected_views: page_views(incident, page),
    shown_spells: if is_shown { some(listed_spells(incident, page, edit marks)) } else { none },
    refresh: advice.refresh,
    blocked_by: causes(incident.wiki, advice.blocked_by),
  }
}

fn listed_spells(incident: Incident, page: PageId, edit marks: Marks) -> List<ListedSpell> {
  proved require marks.are_for(incident.wiki), page < incident.spells.size
  claim marks.are_for(incident.wiki)
  claim are_all_spells(incident, page, result, incident.spells[page].views.least)

  found = incident.spells[page]
  tallies = found.tallies(row_length(incident.period))
  spells = List.filled_by(
    found.list.size,
    i => listed_spell(incident, page, found.list[i], tallies[i], edit marks),
  )
  prove every i, spell in spells {
    spell.affected_views.bound(:least) == found.list[i].edge_views.least
  }

  spells
}

fn listed_spell(
  incident: Incident,
  page: PageId,
  spell: Spell,
  tally: Tally,
  edit marks: Marks,
) -> ListedSpell {
  spec scope = Scope.spell(page, spell.during.from, spell.during.until)
  proved require marks.are_for(incident.wiki), can_be_found_again(incident.wiki, page, spell)
  proved require tally.counts()
    == counts_of(incident.wiki, scope, incident.view_log, row_length(incident.period))
  claim marks.are_for(incident.wiki) and is_same_spell(incident.wiki, spell, result)
  claim are_views_of(incident, scope, result.affected_views)
  claim result.affected_views.bound(:least) == tally.least

  proof figures_are_right(incident, scope, tally)
  ListedSpell {
    from: spell.during.from,
    until: spell.during.until,
    affected_views: Views.of(tally, incident.period),
    stages: spell.stages.map(stage => listed_stage(incident.wiki, page, stage, edit marks)),
  }
}

fn listed_stage(wiki: Wiki, page: PageId, stage: Stage, edit marks: Marks) -> ListedStage {
  proved require marks.are_for(wiki), stage.faults == faults_with_new_marks(wiki, page, stage.at)
  claim marks.are_for(wiki)
  claim result.rendered_at == stage.at and are_named(wiki, stage.faults, result.faults)

  ListedStage {
    rendered_at: stage.at,
    faults: stage.with_faults(wiki, page, edit marks, faults => causes(wiki, faults)),
  }
}

fn causes(wiki: Wiki, faults: [Fault]) -> List<Cause> {
  claim are_named(wiki, faults, result)

  faults.map(fault => Cause {
    template: wiki.pages[fault.template()].title,
    revision: fault.revision,
    chain: fault.chain.map(page => wiki.pages[page].title),
  })
}

// The rest is the terms that those claims use.

// Whether the entry has the page's title and views, and the right advice.
pub spec fn describes(incident: Incident, page: PageId, listed: BrokenPage) -> Bool {
  page < incident.wiki.pages.size
    and listed.title == incident.wiki.pages[page].title
    and are_views_of(incident, :broken_page(page), listed.affected_views)
    and has_right_advice(incident, page, listed)
}

spec fn has_right_advice(incident: Incident, page: PageId, listed: BrokenPage) -> Bool {
  if not was_last_rendered_faulty(incident.wiki, page) {
    return listed.refresh == :not_needed and listed.blocked_by.size == 0
  }

  end = incident.ends_at else return false
  if not reaches_fault(incident.wiki, page, end) {
    return listed.refresh == :would_mend and listed.blocked_by.size == 0
  }

  listed.refresh == :blocked and any faults: List<Fault> {
    are_the_faults(incident.wiki, page, faults, end)
      and are_named(incident.wiki, faults, listed.blocked_by)
  }
}

// Whether the entry has all of the page's spells if it's to be shown, and otherwise none.
pub spec fn has_spells_if(
  incident: Incident,
  page: PageId,
  listed: BrokenPage,
  is_shown: Bool,
) -> Bool {
  match listed.shown_spells {
    some(spells) =>
      is_shown and are_all_spells(incident, page, spells, listed.affected_views.bound(:least))
    none => not is_shown
  }
}

// Whether these are all of the page's spells, each with its views, whose leasts add up to this.
spec fn are_all_spells(
  incident: Incident,
  page: PageId,
  spells: [ListedSpell],
  least: Int,
) -> Bool {
  page < incident.wiki.pages.size
    and spells.size == incident.spells[page].list.size
    and (every i, spell in incident.spells[page].list {
      is_same_spell(incident.wiki, spell, spells[i])
        and are_views_of(
          incident,
          :spell(page, spell.during.from, spell.during.until),
          spells[i].affected_views,
        )
    })
    and least == spells.sum(spell => spell.affected_views.bound(:least))
}

spec fn can_be_found_again(wiki: Wiki, page: PageId, spell: Spell) -> Bool {
  every stage in spell.stages { stage.faults == faults_with_new_marks(wiki, page, stage.at) }
}

spec fn is_same_spell(wiki: Wiki, found: Spell, listed: ListedSpell) -> Bool {
  listed.from == found.during.from
    and listed.until == found.during.until
    and are_same_stages(wiki, found.stages, listed.stages)
}

spec fn are_same_stages(wiki: Wiki, found: [Stage], listed: [ListedStage]) -> Bool {
  listed.size == found.size and every i, stage in found {
    listed[i].rendered_at == stage.at and are_named(wiki, stage.faults, listed[i].faults)
  }
}

// Whether the causes are these faults, with titles in place of ids.
spec fn are_named(wiki: Wiki, faults: [Fault], causes: [Cause]) -> Bool {
  causes.size == faults.size and every i, cause in causes {
    cause.revision == faults[i].revision
      and cause.chain.last() == cause.template
      and cause.chain.size == faults[i].chain.size
      and every link, page in faults[i].chain {
        page < wiki.pages.size and cause.chain[link] == wiki.pages[page].title
      }
  }
}

// Whether the pages' views add up to the total, apart from their estimates, which are rounded.
pub spec fn add_up_to(pages: [BrokenPage], total: Views) -> Bool {
  every bound: Bound {
    total.bound(bound) == pages.sum(listed => listed.affected_views.bound(bound))
  }
}

// What the report says about an incident, with titles in place of page ids.
import json { Json }
import ./chains { Fault }
import ./incident { Incident }
import ./wiki { PageId, Wiki }

pub data Report {
  logs_end: Moment?,
  rendered_pages: Int,
  views: Int,
  affected_views: Int,
  unknown_views: Int,
  broken_pages: List<BrokenPage>,  // Those with the most affected views first, and then by title.
}

pub data BrokenPage {
  title: Text,
  affected_views: Int,
  spells: List<Spell>,
  refresh: Refresh,
  blocked_by: List<Cause>,
}

pub type Refresh = not_needed | would_mend | blocked
pub data Spell { from: Moment, until: Moment?, affected_views: Int, stages: List<Stage> }
pub data Stage { rendered_at: Moment, faults: List<Cause> }
pub data Cause { template: Text, revision: Text, chain: List<Text> }

pub Report is Json { writes_null = true }
pub Spell is Json { writes_null = true }

pub fn Report.of(assessed: Incident) -> Report {
  rendered = assessed.wiki.rendered_pages()
  var broken_pages = rendered
    .filter(page => not assessed.spells[page].list.is_empty())
    .map(page => broken_page(assessed, page))
  broken_pages.sort_by(page => -page.affected_views)

  Report {
    logs_end: assessed.ends_at,
    rendered_pages: rendered.size,
    views: assessed.views,
    affected_views: assessed.affected_views,
    unknown_views: assessed.unknown_views,
    broken_pages,
  }
}

fn broken_page(assessed: Incident, page: PageId) -> BrokenPage {
  spells = assessed.spells[page].list.map(spell => Spell {
    from: spell.from,
    until: spell.until,
    affected_views: spell.views,
    stages: spell.stages.map(stage => Stage {
      rendered_at: stage.at,
      faults: causes(assessed.wiki, stage.faults),
    }),
  })

  (refresh, blocked_by) = match assessed.refresh_for(page) {
    :not_needed => (Refresh.not_needed, List<Cause>())
    :would_mend => (Refresh.would_mend, List<Cause>())
    :blocked_by(faults) => (Refresh.blocked, causes(assessed.wiki, faults))
  }

  BrokenPage {
    title: assessed.wiki.pages[page].title,
    affected_views: spells.sum(spell => spell.affected_views),
    spells,
    refresh,
    blocked_by,
  }
}

fn causes(history: Wiki, faults: [Fault]) -> List<Cause> {
  faults.map(fault => Cause {
    template: history.pages[fault.template()].title,
    revision: fault.revision,
    chain: fault.chain.map(page => history.pages[page].title),
  })
}

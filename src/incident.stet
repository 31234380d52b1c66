// How far the breakage spread: every page's spells, and the views that saw them.
import ./chains { Marks }
import ./counts { counts_of, is_in, micros_in, one_more_row }
import ./damage { was_used, was_used_by }
import ./ids { PageId }
import ./periods { Count, Period, Tally, View, is_period, row_end, row_length }
import ./renderings { are_true_spells, have_true_faults, leave_out_no_rendering, replay_page }
import ./spells { Spell, Spells, are_same_spells, counts_at, have_shares, micros_covered }
import ./top { ChainPolicy, Top }
import ./wiki { Page, Wiki }

part proofs/incident

pub type Incident {
  pub readonly wiki: Wiki,
  pub readonly period: Period?,
  pub readonly top: Top?,
  pub readonly spells: List<Spells>,  // One for each of the wiki's pages.
  pub readonly used_faults: Set<(PageId, Text)>,  // The faulty revisions that any rendering used.
  pub readonly ends_at: Moment?,  // The last event or end of a row of views, if there's any.
  pub readonly views: Count = 0,
  pub readonly affected_views: Tally = Tally {},
  // Views of a page before its first logged rendering, which may have shown anything.
  pub readonly unknown_views: Tally = Tally {},
  pub readonly view_log: ProofOnly<List<View>> = proof_only([]),  // All that were accepted.
}
  claim @spells.size == @wiki.pages.size
  claim every page, spells in @spells { are_true_spells(@wiki, page, spells) }
  claim every page, spells in @spells { have_true_faults(@wiki, page, spells) }
  claim every page, spells in @spells { leave_out_no_rendering(@wiki, page, spells) }
  claim every template: PageId, name: Text {
    @used_faults.has((template, name)) == was_used(@wiki, template, name)
  }
  claim every row in @view_log { is_period(row.at, row_length(@period)) }
  // Each count is of just the views that it should be, and has each of them once.
  claim @views == @view_log.sum(view => view.count)
  claim @affected_views.counts() == counts_of(@wiki, :broken, @view_log, row_length(@period))
  claim @unknown_views.counts() == counts_of(@wiki, :not_judged, @view_log, row_length(@period))
  claim every page, spells in @spells {
    have_true_views(@wiki, page, spells, @view_log, row_length(@period))
  }
  claim @affected_views.least == @spells.sum(spells => spells.views.least)
  claim @affected_views.most == @spells.sum(spells => spells.views.most)
  claim is_end_of_logs(@wiki, @view_log, @period, @ends_at)

// Replays the renderings. The views are added afterward, so that they needn't be kept in memory.
pub fn Incident.of(take wiki: Wiki, period: Period? = none, top: Top? = none) -> Incident {
  claim identical(result.wiki, old wiki) and result.period == period and result.view_log.size == 0
  claim result.top == top

  policy = ChainPolicy.of(top, wiki)
  var marks = Marks.of(wiki), used_faults = Set<(PageId, Text)>()
  spells = List.filled_by(wiki.pages.size, page => {
    invariant every template: PageId, name: Text {
      used_faults.has((template, name))
        == any earlier in 0..page { was_used_by(wiki, earlier, template, name) }
    }

    replay_page(wiki, page, policy, edit marks, edit used_faults)
  })

  prove every page, found in spells {
    have_true_views(wiki, page, found, [], row_length(period))
  } by {
    no_views_at_first(wiki, page, found, row_length(period))
  }

  Incident { ends_at: wiki.ends_at, spells, used_faults, wiki, period, top }
}

// The views add up to more than an Int holds.
pub data TooManyViews {}

pub fn Incident.add_views(edit self, at: Moment, title: Str, count: Count) {
  proved require is_period(at, row_length(@period))
  claim fails == (old @views + count > Int.max_value())
  claim identical(@wiki, old @wiki) and @period == old @period and @top == old @top
  claim @view_log == if fails { old @view_log } else { old @view_log + [View { at, title, count }] }

  spec row = View { at, title, count }
  spec before = self
  proof row_outside_its_page(before, row)

  @views = @views.checked_add(count) else fail TooManyViews {}
  @view_log = proof_only(@view_log + [View { at, title, count }])
  end = row_end(at, @period)
  @ends_at = max(@ends_at else end, end)

  length = row_length(@period)
  page = @wiki.find(title) else return @unknown_views.add(count, length, length)
  @affected_views.add(count, @spells[page].add_views(at, length, count), length)
  @unknown_views.add(count, time_unrendered(@wiki.pages[page], at, length), length)

  proof row_of_a_page(@wiki, page, before.spells[page], row, length)
  proof row_of_this_page(
    @wiki,
    page,
    before.spells[page],
    @spells[page],
    before.view_log,
    row,
    length,
  )
  proof views_change_no_spell(@wiki, page, before.spells[page], @spells[page])
}

// How much of a row's period came before the page's first rendering.
fn time_unrendered(page: Page, at: Moment, length: Duration) -> Duration {
  first = page.rendered_at.first() else return length
  (first - at).clamp(0s, length)
}

// The rest is the terms that those claims use.

// Whether the page and each of its spells have just the views that they should.
pub spec fn have_true_views(
  wiki: Wiki,
  page: PageId,
  spells: Spells,
  log: [View],
  length: Duration,
) -> Bool {
  spells.views.counts() == counts_of(wiki, :broken_page(page), log, length)
    and every i, spell in spells.list {
      counts = counts_of(wiki, :spell(page, spell.during.from, spell.during.until), log, length)
      counts_at(spells.list, i, length) == counts and spell.edge_views.least == counts.least
    }
}

spec fn end_of(row: View, period: Period?) -> Moment {
  if period is some(Period { length }) { row.at + length } else { row.at }
}

// Whether `end` is the latest of the wiki's own end and the rows' ends, or none if there's neither.
pub spec fn is_end_of_logs(wiki: Wiki, log: [View], period: Period?, end: Moment?) -> Bool {
  match end {
    none => wiki.ends_at is none and log.size == 0
    some(latest) => (wiki.ends_at == latest or any view in log { end_of(view, period) == latest })
      and (every view in log { end_of(view, period) <= latest })
      and if wiki.ends_at is some(last_event) { last_event <= latest }
  }
}

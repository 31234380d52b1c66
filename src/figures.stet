// The figures that the report gives for a count of views.
import json { Json }
import ./counts {
  Scope, counts_of, exact_count, rows_of_an_instant_are_exact, weight_is_within_bounds,
}
import ./incident { Incident }
import ./periods { Period, Tally, row_length }

// Views are counted exactly unless their rows have a period.
pub type Views = exact(Int) | bounded(Figures)
pub data Figures { least: Int, estimate: Int, most: Int }

pub Views is Json { tag = :untagged }

pub fn Views.of(tally: Tally, period: Period?) -> Views {
  Period { length } = period else return :exact(tally.least)
  :bounded(Figures { least: tally.least, estimate: tally.estimate(length), most: tally.most })
}

pub fn Views.figures(self) -> Figures {
  claim if self is :exact(count) {
    result.least == count and result.estimate == count and result.most == count
  }

  claim if self is :bounded(figures) { result == figures }

  match self {
    :exact(count) => Figures { least: count, estimate: count, most: count }
    :bounded(figures) => figures
  }
}

// The rest is for claims.

pub spec type Bound = least | most

// Asking by `Bound` lets one claim speak of both the least and the most.
pub spec fn Views.bound(self, bound: Bound) -> Int {
  if bound is :least { @figures().least } else { @figures().most }
}

// Whether these are the right figures for the time in question.
pub spec fn are_views_of(incident: Incident, scope: Scope, views: Views) -> Bool {
  Period { length } = incident.period else return views is :exact(count)
    and count == exact_count(incident.wiki, scope, incident.view_log)

  counts = counts_of(incident.wiki, scope, incident.view_log, length)
  views is :bounded(Figures { least, estimate, most })
    and least == counts.least
    and most == counts.most
    and counts.rounds_to(estimate, length)
    and least <= estimate <= most
}

// A tally that's right gives the right figures, which have its own least and most.
pub proof fn figures_are_right(incident: Incident, scope: Scope, tally: Tally) {
  require tally.counts()
    == counts_of(incident.wiki, scope, incident.view_log, row_length(incident.period))
  claim are_views_of(incident, scope, Views.of(tally, incident.period))
  claim Views.of(tally, incident.period).bound(:least) == tally.least
  claim Views.of(tally, incident.period).bound(:most) == tally.most

  rows_of_an_instant_are_exact(incident.wiki, scope, incident.view_log)
  weight_is_within_bounds(incident.wiki, scope, incident.view_log, row_length(incident.period))
}

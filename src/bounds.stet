// Shows that a count's least and most are safe to quote, and as tight as they can be. These claims
// say nothing of how the two are worked out, and nothing here is run.
import ./counts { Scope, counts_of, is_in, micros_in, one_more_row }
import ./periods { Count, View, is_period }
import ./wiki { Wiki }

// Some of a row's views, and when they really fell.
pub data Portion { at: Moment, count: Count }

// Whether each row has portions that lie in its period, and add up to its count.
pub spec fn could_be_true(fell: [[Portion]], log: [View], length: Duration) -> Bool {
  fell.size == log.size and every i, row in log {
    fell[i].sum(portion => portion.count) == row.count
      and every portion in fell[i] { row.at <= portion.at < row.at + length }
  }
}

spec fn true_share(wiki: Wiki, scope: Scope, row: View, portions: [Portion]) -> Int {
  portions.sum(portion => if is_in(wiki, scope, row.title, portion.at) { portion.count } else { 0 })
}

pub spec fn true_count(wiki: Wiki, scope: Scope, log: [View], fell: [[Portion]]) -> Int {
  if log.size == 0 or fell.size != log.size { return 0 }
  last = log.size - 1
  true_count(wiki, scope, log[..last], fell[..last])
    + true_share(wiki, scope, log[last], fell[last])
}

// Wherever in their periods the views really fell, the true count is between the least and the
// most.
pub proof fn the_truth_is_within_bounds(
  wiki: Wiki,
  scope: Scope,
  log: [View],
  length: Duration,
  fell: [[Portion]],
) {
  require could_be_true(fell, log, length)

  spec counts = counts_of(wiki, scope, log, length)
  claim counts.least <= true_count(wiki, scope, log, fell) <= counts.most

  if log.size > 0 {
    last = log.size - 1
    the_truth_is_within_bounds(wiki, scope, log[..last], length, fell[..last])
    all_or_any(wiki, scope, log[last], length)
  }
}

// Puts each row's views at a moment that's in the count if `is_wanted`, and otherwise at one that
// isn't, provided that its period has one.
pub spec fn extreme(
  wiki: Wiki,
  scope: Scope,
  log: [View],
  length: Duration,
  is_wanted: Bool,
) -> [[Portion]] {
  log.map(
    row => [Portion { at: moment_for(wiki, scope, row, length, is_wanted), count: row.count }][..]
  )
}

spec fn moment_for(
  wiki: Wiki,
  scope: Scope,
  row: View,
  length: Duration,
  is_wanted: Bool,
) -> Moment {
  found = range_list(0, length.micros())
    .find_where(n => is_in(wiki, scope, row.title, row.at + 1us * n) == is_wanted)
  row.at + 1us * (found else 0)
}

// The views could have fallen so that the true count is just the least, or just the most.
pub proof fn no_bound_could_be_tighter(
  wiki: Wiki,
  scope: Scope,
  log: [View],
  length: Duration,
  is_most: Bool,
) {
  require every row in log { is_period(row.at, length) }

  spec fell = extreme(wiki, scope, log, length, is_most)
  spec counts = counts_of(wiki, scope, log, length)
  claim could_be_true(fell, log, length)
  claim true_count(wiki, scope, log, fell) == if is_most { counts.most } else { counts.least }

  if log.size > 0 {
    last = log.size - 1
    no_bound_could_be_tighter(wiki, scope, log[..last], length, is_most)
    extreme_moment(wiki, scope, log[last], length, is_most)
  }
}

proof fn extreme_moment(wiki: Wiki, scope: Scope, row: View, length: Duration, is_wanted: Bool) {
  require is_period(row.at, length)

  spec at = moment_for(wiki, scope, row, length, is_wanted)
  spec micros = micros_in(wiki, scope, row, length)
  claim row.at <= at < row.at + length
  claim is_in(wiki, scope, row.title, at)
    == if is_wanted { micros > 0 } else { micros == length.micros() }
}

proof fn all_or_any(wiki: Wiki, scope: Scope, row: View, length: Duration) {
  spec micros = micros_in(wiki, scope, row, length)
  claim every at: Moment {
    if row.at <= at < row.at + length {
      if is_in(wiki, scope, row.title, at) { micros > 0 } else { micros < length.micros() }
    }
  }
}

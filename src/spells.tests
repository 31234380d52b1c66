import random
import ./fixtures { second }
import ./replay { replayed }

test "a view at the moment of a rendering sees that rendering" {
  var spells = replayed(".a.a")
  expect spells.add_views(second(10) - 1us, 1us, 1) == 0s
  expect spells.add_views(second(10), 1us, 2) == 1us
  expect spells.add_views(second(20) - 1us, 1us, 4) == 1us
  expect spells.add_views(second(20), 1us, 8) == 0s
  expect spells.add_views(second(200_000_000_000), 1us, 16) == 1us
  expect spells.tallies(1us)
    == [Tally { least: 6, most: 6, weight: 6 }, Tally { least: 16, most: 16, weight: 16 }]
}

fn Tally.figures(self, length: Duration) -> (Int, Int, Int) { (@least, @estimate(length), @most) }

test "a row is in the most of each spell that it touches, but only once in the page's" {
  var spells = replayed("a.a.aa.a.a")
  expect spells.add_views(second(5), 70s, 700) == 40s
  expect spells.tallies(70s).map(tally => tally.figures(70s))
    == [(0, 50, 700), (0, 100, 700), (0, 200, 700), (0, 50, 700), (0, 0, 0)]
  expect spells.views.figures(70s) == (0, 400, 700)
}

test "any rows among many spells give the tallies that go by each second" (seed: u64) {
  var rng = random.new(seed), renderings = ""
  for _ in 0..30 { renderings.add(["a", "."][rng.below(2)]) }

  length = 1 + rng.below([10, 40, 300][rng.below(3)])
  rows = List.filled_by(20, _ => (rng.below(340) - 20, rng.below(100)))
  var spells = replayed(renderings)
  for (at, count) in rows { _ = spells.add_views(second(at), 1s * length, count) }

  expect spells.tallies(1s * length)
    == spells.list.map(spell => by_seconds(rows, length, now => spell.during.covers(second(now))))
  expect spells.views
    == by_seconds(rows, length, now => now >= 0 and renderings[min(now / 10, 29)] == 'a')
}

fn by_seconds(rows: [(Int, Int)], length: Int, is_inside: fn(Int) -> Bool) -> Tally {
  var tally = Tally {}
  for (at, count) in rows {
    seconds = List.filled_by(length, later => is_inside(at + later))
    if not seconds.has(false) { tally.least += count }
    if seconds.has(true) { tally.most += count }
    tally.weight += count * seconds.count(is_counted => is_counted) * 1_000_000
  }

  tally
}

test "a period has its first moment, and not its last" {
  var spells = replayed(".a.")
  for (at, count) in [(0, 1), (10, 2), (20, 4)] { _ = spells.add_views(second(at), 10s, count) }

  expect spells.views.figures(10s) == (2, 2, 2) and spells.tallies(10s) == [spells.views]
}

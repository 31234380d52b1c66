fn length_of(text: Str) -> Duration? { Period.read(text)?.length }

test length_of {
  "1s"                       => 1s
  "90m"                      => 90m
  "1h"                       => 1h
  "2d"                       => 48h
  "007s"                     => 7s
  "00000000000000000000001d" => 24h
  "366d"                     => 8784h
  "8784h"                    => 8784h
  "527040m"                  => 8784h
  "31622400s"                => 8784h
}

test "a length that's out of range is refused, however large it is" {
  expect length_of(each("0s", "0d", "367d", "8785h", "527041m", "31622401s")) is none

  // The first two would be in range if their seconds or microseconds wrapped around.
  expect length_of("213503982334602d") is none and length_of("18446744073711s") is none
  expect length_of("{Int.max_value()}d") is none and length_of("18446744073709551617s") is none
}

test "a length is only digits and one unit" {
  expect length_of(
    each(
      "",
      "h",
      "1",
      "1H",
      "1w",
      "1000ms",
      "1hh",
      "1h30m",
      "1.5h",
      "+1h",
      "-1h",
      " 1h",
      "1h ",
      "1 h",
      "1_0s",
      "1e1s",
      "0x1s",
      "\u{661}h",
      "1\u{e9}",
    )
  ) is none
}

// Each row has a count, and the part of its hour that was inside.
fn figures_of(rows: [(Int, Duration)]) -> (Int, Int, Int) {
  var tally = Tally {}
  for (count, inside) in rows { tally.add(count, inside, 1h) }

  (tally.least, tally.estimate(1h), tally.most)
}

test "a row is in the least if it's all inside, and in the most if any of it is" {
  expect figures_of([(600, 0s)]) == (0, 0, 0)
  expect figures_of([(600, 1us)]) == (0, 0, 600)
  expect figures_of([(600, 50m)]) == (0, 500, 600)
  expect figures_of([(600, 1h - 1us)]) == (0, 600, 600)
  expect figures_of([(600, 1h)]) == (600, 600, 600)
}

test "an estimate is summed exactly, and rounded once, halves up" {
  expect figures_of([(1, 30m - 1us)]).1 == 0 and figures_of([(1, 30m)]).1 == 1
  expect figures_of([(5, 30m)]).1 == 3
  expect figures_of([(1, 10m), (1, 10m), (1, 10m)]).1 == 1
  expect figures_of([(1, 30m), (1, 30m)]).1 == 1
}

test "the largest count is estimated exactly over the longest period" {
  var tally = Tally {}
  tally.add(Int.max_value(), 8784h - 1us, 8784h)
  expect tally.estimate(8784h) == Int.max_value() - 291_672
}

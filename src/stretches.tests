import ./fixtures { second }

test "a stretch has its first moment, and not its last" {
  ended = Stretch { from: second(10), until: second(20) }
  expect not ended.covers(second(10) - 1us) and ended.covers(second(10))
  expect ended.covers(second(20) - 1us) and not ended.covers(second(20))
  expect [5, 15, 25].map(now => ended.lasted(second(now))) == [0s, 5s, 10s]

  ongoing = Stretch { from: second(10), until: none }
  expect ongoing.covers(second(1000)) and ongoing.lasted(second(1000)) == 990s
}

type Second = Int where 0 <= it <= 5

fn timeline_of(rows: [(Second, u8)]) -> Timeline<u8> {
  Timeline.of(rows.map(((second, value)) => Change { at: Moment.from_seconds(second), value }))
}

test "a change is in force from its own moment, and the last of a tie wins" {
  values = timeline_of([(4, 40), (2, 21), (2, 20)])
  expect values.value_at(Moment.from_seconds(2) - 1us) is none
  expect values.value_at(Moment.from_seconds(2)) == 20
  expect values.value_at(Moment.from_seconds(4) - 1us) == 20
  expect values.value_at(Moment.from_seconds(4)) == 40
}

test "a lookup agrees with a replay of the rows" (rows: List<(Second, u8)>, now: Second) {
  var expected: u8? = none
  for second in 0..=now {
    for (at, value) in rows {
      if at == second { expected = value }
    }
  }

  expect timeline_of(rows).value_at(Moment.from_seconds(now)) == expected
}

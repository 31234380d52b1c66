fn second(n: Int) -> Moment { Moment.from_seconds(n) }

// Each character is a rendering, ten seconds after the last: a dot if it's clean, and otherwise the
// name of its faulty revision.
fn spells_of(history: Str) -> Spells {
  var replay = Replay.new()
  for index, name in history.char_list() {
    faults: List<Fault> = if name == '.' { [] } else { [Fault { revision: "{name}", chain: [0] }] }
    replay.add(Rendering { at: second(index * 10), faults })
  }

  replay.finish()
}

fn Spells.spans(self) -> List<(Int, Int?)> {
  @list.map(spell => (spell.from.seconds(), spell.until.map(until => until.seconds())))
}

test "a spell lasts from a faulty rendering to the next clean one" {
  expect spells_of("").spans().is_empty() and spells_of("..").spans().is_empty()
  expect spells_of(".aa..b.").spans() == [(10, 30), (50, 60)]
  expect spells_of("a.a").spans() == [(0, 10), (20, none)]
  expect spells_of("a.a").is_ongoing() and not spells_of("a.").is_ongoing()
}

test "another fault goes on with the spell, as a new stage" {
  spells = spells_of("aabba.")
  expect spells.spans() == [(0, 50)]
  expect spells.list[0].stages.map(stage => stage.at.seconds()) == [0, 20, 40]
}

test "a view at the moment of a rendering sees that rendering" {
  var spells = spells_of(".a.a")
  expect not spells.add_views(second(10) - 1us, 1)
  expect spells.add_views(second(10), 2)
  expect spells.add_views(second(20) - 1us, 4)
  expect not spells.add_views(second(20), 8)
  expect spells.add_views(second(200_000_000_000), 16)
  expect spells.list.map(spell => spell.views) == [6, 16]
}

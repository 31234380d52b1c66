import ./fixtures { second }

// Each character is a rendering, ten seconds after the last: a dot if it's clean, and otherwise the
// name of its faulty revision.
pub fn replayed(renderings: Str) -> Spells {
  var replay = Replay.new(:find_again)
  for index, name in renderings.char_list() {
    faults: List<Fault> = if name == '.' { [] } else { [Fault { revision: "{name}", chain: [0] }] }
    replay.add(Rendering { at: second(index * 10), faults })
  }

  replay.finish()
}

fn Spells.spans(self) -> List<(Int, Int?)> {
  @list.map(
    spell => (spell.during.from.seconds(), spell.during.until.map(until => until.seconds()))
  )
}

test "a spell lasts from a faulty rendering to the next clean one" {
  expect replayed("").spans().is_empty() and replayed("..").spans().is_empty()
  expect replayed(".aa..b.").spans() == [(10, 30), (50, 60)]
  expect replayed("a.a").spans() == [(0, 10), (20, none)]
  expect replayed("a.a").is_ongoing() and not replayed("a.").is_ongoing()
}

test "another fault goes on with the spell, as a new stage" {
  spells = replayed("aabba.")
  expect spells.spans() == [(0, 50)]
  expect spells.list[0].stages.map(stage => stage.at.seconds()) == [0, 20, 40]
}

import random
import ./fixtures { second }

fn Wiki.page_named(self, title: Str) -> read Page {
  @pages[@find(title) else panic("the test added that page")]
}

fn Wiki.templates_at(self, title: Str, moment: Moment) -> List<Text> {
  @page_named(title)
    .inclusions_around(moment)
    .filter(inclusion => inclusion.during.covers(moment))
    .map(inclusion => @pages[inclusion.template].title)
}

test "inclusions come and go, in whatever order they're given" {
  var builder = Builder.new()
  builder.set_inclusion(second(5), "Paris", "Map", true)
  builder.set_inclusion(second(3), "Paris", "Map", false)
  builder.set_inclusion(second(2), "Paris", "Flag", true)
  builder.set_inclusion(second(1), "Paris", "Map", true)
  wiki = builder.finish()

  expect wiki.templates_at("Paris", second(0)).is_empty()
  expect wiki.templates_at("Paris", second(2)) == ["Flag", "Map"]
  expect wiki.templates_at("Paris", second(3)) == ["Flag"]
  expect wiki.templates_at("Paris", second(5)) == ["Flag", "Map"]
  expect wiki.find("Lyon") is none
}

test "a revision lasts until the next, and can be restored" {
  var builder = Builder.new()
  builder.add_revision(second(1), "Map", Revision { name: "a", is_faulty: true })
  builder.add_revision(second(2), "Map", Revision { name: "b", is_faulty: false })
  builder.add_revision(second(4), "Map", Revision { name: "a", is_faulty: true })
  wiki = builder.finish()

  now = each(0..6)
  expect wiki.page_named("Map").is_faulty_at(second(now)) == (now == 1 or now >= 4)
}

test "a revision can't be both faulty and clean" {
  var builder = Builder.new()
  builder.add_revision(second(1), "Map", Revision { name: "a", is_faulty: true })
  builder.add_revision(second(1), "Flag", Revision { name: "a", is_faulty: false })
  expect builder.add_revision(second(2), "Map", Revision {
    name: "a",
    is_faulty: false,
  }) fails Contradiction {}
}

test "renderings are put in order, and those of one instant are one" {
  var builder = Builder.new()
  for at in [3, 1, 3] { builder.add_rendering(second(at), "Paris") }

  expect builder.finish().page_named("Paris").rendered_at == [second(1), second(3)]
}

// Each second, some templates are added or removed, or both. For a while the list may mostly grow
// or mostly shrink, a few at a time or many at once, and templates come back.
test "whatever a page's history, finding what it included looks at little else" (seed: u64) {
  var rng = random.new(seed), builder = Builder.new()
  var standing = List<Text>(), standing_at: List<List<Text>> = [[]], adds = 0
  templates = [3, 40, 1000][rng.below(3)]
  builder.add_rendering(second(0), "Main")
  for _ in 0..5 {
    (adds_in_ten, batch) = (rng.below(11), [2, 4, 30][rng.below(3)])
    for _ in 0..20 {
      for _ in 0..rng.below(batch) {
        is_added = rng.below(10) < adds_in_ten
        title = standing.get(if is_added { -1 } else { rng.below(standing.size + 1) })
          else "{rng.below(templates)}"
        builder.set_inclusion(second(standing_at.size), "Main", title, is_added)
        standing.retain(other => other != title)
        if is_added { standing.push(title) }
        adds += Int(is_added)
      }

      standing_at.push(standing.sorted())
    }
  }

  wiki = builder.finish()

  // The eras take memory in proportion to the rows, and not to the rows times the templates.
  expect wiki.page_named("Main").inclusions.changes.sum(era => era.value.size) <= 3 * adds
  for now, expected in standing_at {
    for moment in [second(now), second(now + 1) - 1us] {
      expect wiki.templates_at("Main", moment) == expected
      expect wiki.page_named("Main").inclusions_around(moment).size <= 3 * expected.size + 4
    }
  }
}

fn second(n: Int) -> Moment { Moment.from_seconds(n) }

fn Wiki.page_named(self, title: Str) -> read Page {
  @pages[@find(title) else panic("the test added that page")]
}

fn Wiki.templates_at(self, title: Str, moment: Moment) -> List<Text> {
  @page_named(title).inclusions
    .filter(inclusion => inclusion.stands_at(moment))
    .map(inclusion => @pages[inclusion.template].title)
}

test "inclusions come and go, in whatever order they're given" {
  var builder = Builder.new()
  builder.set_inclusion(second(5), "Paris", "Map", true)
  builder.set_inclusion(second(3), "Paris", "Map", false)
  builder.set_inclusion(second(2), "Paris", "Flag", true)
  builder.set_inclusion(second(1), "Paris", "Map", true)
  wiki = builder.finish()

  expect wiki.templates_at("Paris", second(0)).is_empty()
  expect wiki.templates_at("Paris", second(2)) == ["Flag", "Map"]
  expect wiki.templates_at("Paris", second(3)) == ["Flag"]
  expect wiki.templates_at("Paris", second(5)) == ["Flag", "Map"]
  expect wiki.find("Lyon") is none
}

test "a revision lasts until the next, and can be restored" {
  var builder = Builder.new()
  builder.add_revision(second(1), "Map", Revision { name: "a", is_faulty: true })
  builder.add_revision(second(2), "Map", Revision { name: "b", is_faulty: false })
  builder.add_revision(second(4), "Map", Revision { name: "a", is_faulty: true })
  wiki = builder.finish()

  now = each(0..6)
  expect wiki.page_named("Map").is_faulty_at(second(now)) == (now == 1 or now >= 4)
}

test "a revision can't be both faulty and clean" {
  var builder = Builder.new()
  builder.add_revision(second(1), "Map", Revision { name: "a", is_faulty: true })
  builder.add_revision(second(1), "Flag", Revision { name: "a", is_faulty: false })
  expect builder.add_revision(second(2), "Map", Revision {
    name: "a",
    is_faulty: false,
  }) fails Contradiction {}
}

test "renderings are put in order, and those of one instant are one" {
  var builder = Builder.new()
  for at in [3, 1, 3] { builder.add_rendering(second(at), "Paris") }

  expect builder.finish().page_named("Paris").rendered_at == [second(1), second(3)]
}

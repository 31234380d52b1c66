import tasks
import ./wiki { Builder, Revision }

fn second(n: Int) -> Moment { Moment.from_seconds(n) }

// Paris reaches Flag by two chains. Flag is faulty from 10, and Paris is rendered at 5 and 20.
fn broken_paris() -> Builder {
  var builder = Builder.new()
  for (page, template) in [("Paris", "Box"), ("Box", "Flag"), ("Paris", "Flag")] {
    builder.set_inclusion(second(0), page, template, true)
  }

  builder.add_revision(second(10), "Flag", Revision { name: "bad", is_faulty: true })
  builder.add_rendering(second(5), "Paris")
  builder.add_rendering(second(20), "Paris")
  builder
}

fn Builder.mend_flag(edit self, at: Moment) {
  @add_revision(at, "Flag", Revision { name: "good", is_faulty: false })
}

fn refresh_for_paris(take builder: Builder) -> Refresh {
  incident = Incident.of(builder.finish())
  incident.refresh_for(incident.wiki.find("Paris") else panic("the test added that page"))
}

test "views are affected from the faulty rendering on, even after the template is mended" {
  var builder = broken_paris()
  builder.mend_flag(second(30))
  var incident = Incident.of(builder.finish())
  for (at, count) in [(4, 1), (15, 2), (20, 4), (40, 8)] {
    incident.add_views(second(at), "Paris", count)
  }

  incident.add_views(second(25), "Lyon", 16)
  expect (incident.views, incident.affected_views, incident.unknown_views) == (31, 12, 17)
  expect incident.ends_at == second(40)
}

test "a refresh helps once every chain to the fault is gone" {
  var builder = broken_paris()
  builder.set_inclusion(second(30), "Paris", "Flag", false)
  expect refresh_for_paris(builder) is :blocked_by([fault]) and fault.chain.size == 3

  builder.set_inclusion(second(31), "Box", "Flag", false)
  expect refresh_for_paris(builder) == :would_mend

  builder.add_rendering(second(32), "Paris")
  expect refresh_for_paris(builder) == :not_needed
}

test "a total that's too large is refused" {
  var incident = Incident.of(broken_paris().finish())
  incident.add_views(second(20), "Paris", Int.max_value())
  expect incident.add_views(second(20), "Paris", 1) fails TooManyViews {}
}

test "a busy page with many faults is replayed in little memory" {
  var builder = Builder.new()
  for box in 0..100 {
    builder.add_revision(second(0), "Box {box}", Revision { name: "bad", is_faulty: true })
    builder.set_inclusion(second(0), "Main", "Box {box}", true)
  }

  for at in 0..2000 { builder.add_rendering(second(at), "Main") }

  wiki = builder.finish()
  incident = tasks.isolated(limits: tasks.Limits { memory: 2 << 20 }, () => Incident.of(wiki))
  main = wiki.find("Main") else panic("the test added that page")
  expect incident.spells[main].list is [spell]
    and spell.stages is [stage]
    and stage.faults.size == 100
}

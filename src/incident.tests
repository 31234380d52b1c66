import random
import tasks
import ./figures { Figures }
import ./fixtures { second }
import ./refresh { Advice, advice_for }
import ./report { Report }
import ./top { kept_faults }
import ./wiki { Builder, Revision }

// Paris reaches Flag by two chains. Flag is faulty from 10, and Paris is rendered at 5 and 20.
fn broken_paris() -> Builder {
  var builder = Builder.new()
  for (page, template) in [("Paris", "Box"), ("Box", "Flag"), ("Paris", "Flag")] {
    builder.set_inclusion(second(0), page, template, true)
  }

  builder.add_revision(second(10), "Flag", Revision { name: "bad", is_faulty: true })
  builder.add_rendering(second(5), "Paris")
  builder.add_rendering(second(20), "Paris")
  builder
}

fn Builder.mend_flag(edit self, at: Moment) {
  @add_revision(at, "Flag", Revision { name: "good", is_faulty: false })
}

fn advice_for_paris(take builder: Builder) -> Advice {
  incident = Incident.of(builder.finish())
  paris = incident.wiki.find("Paris") else panic("the test added that page")
  var marks = Marks.of(incident.wiki)
  advice_for(incident, paris, edit marks)
}

test "views are affected from the faulty rendering on, even after the template is mended" {
  var builder = broken_paris()
  builder.mend_flag(second(30))
  var incident = Incident.of(builder.finish())
  for (at, count) in [(4, 1), (15, 2), (20, 4), (40, 8)] {
    incident.add_views(second(at), "Paris", count)
  }

  incident.add_views(second(25), "Lyon", 16)
  expect incident.views == 31
  expect incident.affected_views == Tally { least: 12, most: 12, weight: 12 }
  expect incident.unknown_views == Tally { least: 17, most: 17, weight: 17 }
  expect incident.ends_at == second(40)
}

test "a period's views are shared among the time not judged, the clean time and the broken time" {
  var incident = Incident.of(broken_paris().finish(), Period { length: 30s })
  for (at, title, count) in [(0, "Paris", 300), (20, "Paris", 7), (0, "Box", 1), (0, "Lyon", 2)] {
    incident.add_views(second(at), title, count)
  }

  report = Report.of(incident)
  expect report.views == 310 and report.logs_end == second(50)
  expect report.affected_views == :bounded(Figures { least: 7, estimate: 107, most: 307 })
  expect report.unknown_views == :bounded(Figures { least: 3, estimate: 53, most: 303 })
}

test "a refresh helps once every chain to the fault is gone" {
  var builder = broken_paris()
  builder.set_inclusion(second(30), "Paris", "Flag", false)
  expect advice_for_paris(builder) is Advice { refresh: :blocked, blocked_by: [fault] }
    and fault.chain.size == 3

  builder.set_inclusion(second(31), "Box", "Flag", false)
  expect advice_for_paris(builder) == Advice { refresh: :would_mend }

  builder.add_rendering(second(32), "Paris")
  expect advice_for_paris(builder) == Advice { refresh: :not_needed }
}

test "a total that's too large is refused" {
  var incident = Incident.of(broken_paris().finish())
  incident.add_views(second(20), "Paris", Int.max_value())
  expect incident.add_views(second(20), "Paris", 1) fails TooManyViews {}
}

test "a busy page with many faults is replayed in little memory" {
  var builder = Builder.new()
  for box in 0..100 {
    builder.add_revision(second(0), "Box {box}", Revision { name: "bad", is_faulty: true })
    builder.set_inclusion(second(0), "Main", "Box {box}", true)
  }

  for at in 0..2000 { builder.add_rendering(second(at), "Main") }

  wiki = builder.finish()
  incident = tasks.isolated(limits: tasks.Limits { memory: 2 << 20 }, () => Incident.of(wiki))
  main = wiki.find("Main") else panic("the test added that page")
  expect incident.spells[main].list is [spell]
    and spell.stages is [stage]
    and kept_faults(stage)?.size == 100
}

// Twenty pages, whose revisions and inclusions change at the start of each of four hours. The first
// page is rendered this many times in each hour, a second apart.
fn tangled_wiki(seed: u64, renderings_an_hour: Int) -> Wiki {
  var builder = Builder.new(), rng = random.new(seed)
  for hour in 0..4 {
    start = second(hour * 3600)
    for page in 0..20 {
      revision = Revision { name: "{hour}", is_faulty: rng.below(3) <= hour % 3 }
      builder.add_revision(start, "{page}", revision)
      for _ in 0..3 {
        builder.set_inclusion(start, "{page}", "{rng.below(20)}", rng.below(3) > 0)
      }
    }

    for later in 0..renderings_an_hour { builder.add_rendering(start + 1s * later, "0") }
  }

  builder.finish()
}

test "renderings that change nothing add nothing to the report, and take no memory" (seed: u64) {
  busy = tangled_wiki(seed, 150)
  report =
    tasks.isolated(limits: tasks.Limits { memory: 256 << 10 }, () => Report.of(Incident.of(busy)))
  expect report.broken_pages == Report.of(Incident.of(tangled_wiki(seed, 1))).broken_pages
}

// What `renderings` lists, and that the report gives the same chains.
import server/scenarios { CommandResult, run_command }
import ../fixtures { Day, example }
import ../main { refused, with_logs }

test "lists the revisions in a page's renderings" with scenarios {
  expected = """
    time,page,template,revision,status,included_by
    2026-03-01T09:00:00Z,Lyon,Lyon,,unknown,
    2026-03-01T09:00:00Z,Lyon,Template:City,,unknown,Lyon
    2026-03-01T09:00:00Z,Lyon,Template:Flag,100,clean,Template:City
    2026-03-01T10:45:00Z,Lyon,Lyon,,unknown,
    2026-03-01T10:45:00Z,Lyon,Template:City,,unknown,Lyon
    2026-03-01T10:45:00Z,Lyon,Template:Flag,101,faulty,Template:City

    """
  with_logs(example(), () => {
    expect run_command("renderings logs --page Lyon") == CommandResult { stdout: expected }
    expect run_command("renderings logs").stdout.starts_with(expected)
    expect run_command("renderings logs --page Ly")
      == refused("renderings.csv has no page called Ly")
    expect run_command("renderings logs --page Template:City")
      == refused("renderings.csv has no page called Template:City")
    expect run_command("renderings logs --page Rome")
      == refused("renderings.csv has no page called Rome")
  })
}

// A and B include each other, and each gives Paris a chain to C until A drops it. The rows aren't
// in order, and one rendering is given twice.
fn day_of_rival_chains() -> Day {
  paris = `"Paris, Texas"`
  Day {
    revisions: ["08:00:00Z,Template:A,1,clean", "10:00:00Z,Template:C,7,faulty"],
    inclusions: [
      "08:00:00Z,{paris},add,Template:B",
      "08:00:00Z,{paris},add,Template:A",
      "08:00:00Z,Template:A,add,Template:B",
      "08:00:00Z,Template:B,add,Template:A",
      "08:00:00Z,Template:B,add,Template:C",
      "08:00:00Z,Template:A,add,Template:C",
      "10:30:00Z,Template:A,remove,Template:C",
      "08:00:00Z,Austin,add,Template:B",
    ],
    renderings: ["10:30:00Z,{paris}", "10:00:00Z,{paris}", "10:00:00Z,{paris}", "09:00:00Z,Austin"],
    views: [
      "09:59:59Z,{paris},3",
      "10:00:00Z,{paris},20",
      "11:00:00Z,{paris},100",
      "11:00:00Z,Austin,4000",
    ],
  }
}

test "each template is listed once, with what included it on its best chain" with scenarios {
  expected = """
    time,page,template,revision,status,included_by
    2026-03-01T09:00:00Z,Austin,Austin,,unknown,
    2026-03-01T09:00:00Z,Austin,Template:B,,unknown,Austin
    2026-03-01T09:00:00Z,Austin,Template:A,1,clean,Template:B
    2026-03-01T09:00:00Z,Austin,Template:C,,unknown,Template:B
    2026-03-01T10:00:00Z,"Paris, Texas","Paris, Texas",,unknown,
    2026-03-01T10:00:00Z,"Paris, Texas",Template:A,1,clean,"Paris, Texas"
    2026-03-01T10:00:00Z,"Paris, Texas",Template:B,,unknown,"Paris, Texas"
    2026-03-01T10:00:00Z,"Paris, Texas",Template:C,7,faulty,Template:A
    2026-03-01T10:30:00Z,"Paris, Texas","Paris, Texas",,unknown,
    2026-03-01T10:30:00Z,"Paris, Texas",Template:A,1,clean,"Paris, Texas"
    2026-03-01T10:30:00Z,"Paris, Texas",Template:B,,unknown,"Paris, Texas"
    2026-03-01T10:30:00Z,"Paris, Texas",Template:C,7,faulty,Template:B

    """
  with_logs(day_of_rival_chains().logs(), () => {
    expect run_command("renderings logs") == CommandResult { stdout: expected }
    expect run_command("renderings logs --page Template:A")
      == refused("renderings.csv has no page called Template:A")
  })
}

test "the report has a new stage when only the chain has changed" with scenarios {
  expected = [
    `{"logs_end":"DAY11:00:00.000Z","rendered_pages":2,"views":4123,`,
    `"affected_views":120,"unknown_views":3,`,
    `"broken_pages":[{"title":"Paris, Texas","affected_views":120,`,
    `"spells":[{"from":"DAY10:00:00.000Z","until":null,"affected_views":120,`,
    `"stages":[{"rendered_at":"DAY10:00:00.000Z","faults":[{FAULT,"Template:A","Template:C"]}]},`,
    `{"rendered_at":"DAY10:30:00.000Z","faults":[{FAULT,"Template:B","Template:C"]}]}]}],`,
    `"refresh":"blocked","blocked_by":[{FAULT,"Template:B","Template:C"]}]}]}`,
    "\n",
  ].join("")
    .replace("DAY", "2026-03-01T")
    .replace("FAULT", `"template":"Template:C","revision":"7","chain":["Paris, Texas"`)
  with_logs(day_of_rival_chains().logs(), () => {
    expect run_command("report logs --json") == CommandResult { stdout: expected }
  })
}

// What `renderings` lists.
import server/scenarios { CommandResult, run_command }
import ../fixtures { example }
import ../main { refused, with_logs }

test "lists the revisions in a page's renderings" with scenarios {
  expected = """
    time,page,template,revision,status,included_by
    2026-03-01T09:00:00Z,Lyon,Lyon,,unknown,
    2026-03-01T09:00:00Z,Lyon,Template:City,,unknown,Lyon
    2026-03-01T09:00:00Z,Lyon,Template:Flag,100,clean,Template:City
    2026-03-01T10:45:00Z,Lyon,Lyon,,unknown,
    2026-03-01T10:45:00Z,Lyon,Template:City,,unknown,Lyon
    2026-03-01T10:45:00Z,Lyon,Template:Flag,101,faulty,Template:City

    """
  with_logs(example(), () => {
    expect run_command("renderings logs --page Lyon") == CommandResult { stdout: expected }
    expect run_command("renderings logs").stdout.starts_with(expected)
    expect run_command("renderings logs --page Ly")
      == refused("renderings.csv has no page called Ly")
    expect run_command("renderings logs --page Template:City")
      == refused("renderings.csv has no page called Template:City")
    expect run_command("renderings logs --page Rome")
      == refused("renderings.csv has no page called Rome")
  })
}

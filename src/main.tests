// These tests run the real main on a simulated machine, which starts with the logs in example/.
import server/scenarios { CommandResult, run_command, write_file }

const example = embed "../example/"

fn with_example(scene: fn()) {
  scenarios.run(main, autostart: false, () => {
    for (name, contents) in example { write_file("logs/{name}", contents) }

    scene()
  })
}

fn refused(message: Str, exit_code: u8 = 1) -> CommandResult {
  CommandResult { exit_code, stderr: "breakage: {message}\n" }
}

const noon = "2026-03-01T12:00:00Z"

test "lists the revisions in a page's renderings" with scenarios {
  expected = """
    time,page,template,revision,status,included_by
    2026-03-01T09:00:00Z,Lyon,Lyon,,unknown,
    2026-03-01T09:00:00Z,Lyon,Template:City,,unknown,Lyon
    2026-03-01T09:00:00Z,Lyon,Template:Flag,100,clean,Template:City
    2026-03-01T10:45:00Z,Lyon,Lyon,,unknown,
    2026-03-01T10:45:00Z,Lyon,Template:City,,unknown,Lyon
    2026-03-01T10:45:00Z,Lyon,Template:Flag,101,faulty,Template:City

    """
  with_example(() => {
    expect run_command("renderings logs --page Lyon") == CommandResult { stdout: expected }
    expect run_command("renderings logs").stdout.starts_with(expected)
    expect run_command("renderings logs --page Rome")
      == refused("renderings.csv has no page called Rome")
  })
}

test "reads CSV as spreadsheets and databases write it" with scenarios {
  with_example(() => {
    write_file(
      "logs/renderings.csv",
      "\u{feff}page,note, time\r\n\r\n\"Paris, Texas\",\"two\r\nlines\", 2026-03-01T13:00:00.5+01:00",
    )
    expect run_command("renderings logs").stdout.lines()[1..]
      == [`2026-03-01T12:00:00.500Z,"Paris, Texas","Paris, Texas",,unknown,`]
  })
}

test "a mistake in a log is refused, with its place" with scenarios {
  bad_time = "time: must be a date and time, such as 2026-01-02T03:04:05Z"
  (name, contents, message) = each(
    ("renderings.csv", "", "the header has no column called time"),
    ("renderings.csv", "{noon},Paris\n", "the header has no column called time"),
    (
      "renderings.csv",
      "time,title\n{noon},Paris\n",
      "line 2: page: there's no column with this name (no field matches 'title')",
    ),
    (
      "renderings.csv",
      "time,page\n{noon},Paris\n2026-02-30T00:00:00Z,Paris\n",
      "line 3: {bad_time}",
    ),
    ("renderings.csv", "time,page\n2026-03-01T12:00:00,Paris\n", "line 2: {bad_time}"),
    ("renderings.csv", "time,page\n{noon}, \n", "line 2: page: can't be blank"),
    (
      "renderings.csv",
      "time,page\n{noon},Paris, Texas\n",
      "line 2: a row has a different number of cells than the header",
    ),
    ("renderings.csv", "time,page\n{noon},\"Paris\n{noon},Lyon\n", "line 2: a quote isn't closed"),
    (
      "inclusions.csv",
      "time,page,change,template\n{noon},A,drop,B\n",
      "line 2: change: must be one of the allowed values (add, remove)",
    ),
    (
      "revisions.csv",
      "time,template,revision,status\n{noon},A,1,\n",
      "line 2: status: is empty, but must be one of the allowed values (clean, faulty)",
    ),
    (
      "revisions.csv",
      "time,template,revision,status\n{noon},A,1,clean\n{noon},A,1,faulty\n",
      "line 3: A revision 1 is both faulty and clean",
    ),
  )
  with_example(() => {
    write_file("logs/{name}", contents)
    expect run_command("renderings logs") == refused("{name}: {message}")
  })
}

test "a log that can't be read, or a wrong command line, exits with 2" with scenarios {
  with_example(() => {
    expect run_command("renderings elsewhere")
      == refused("elsewhere/revisions.csv: no such file or folder", 2)
    expect run_command("renderings").exit_code == 2
  })
}

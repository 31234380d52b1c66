// These tests run the real main on a simulated machine.
import random
import tasks
import server/scenarios { CommandResult, main_host, read_file, run_command, write_file }
import ./fixtures { Day, Log, Logs, example, example_json, example_report, flagged, noon }
import ./histories { Event, History, cell, periods }
import ./model { World, escaped }
import ./report { Views }

// Runs the scene on a machine that has these files in its folder `logs`.
fn with_logs(logs: Logs, scene: fn()) {
  scenarios.run(main, autostart: false, () => write_logs_and(logs, scene))
}

// The same, on a machine where the program has 2 MB of memory.
fn with_logs_in_little_memory(logs: Logs, scene: fn()) {
  scenarios.run(main_in_little_memory, autostart: false, () => write_logs_and(logs, scene))
}

fn main_in_little_memory() -> u8 {
  tasks.isolated(limits: tasks.Limits { memory: 2 << 20 }, () => main()) catch _ { 102 }
}

fn write_logs_and(logs: Logs, scene: fn()) {
  for (name, contents) in logs { write_file("logs/{name}", contents) }

  scene()
}

// Replaces a log partway through a scene.
fn write_log(log: Log, contents: [u8]) { write_file("logs/{log.file()}", contents) }

// Replaces a log with these rows, under its usual header.
fn write_rows(log: Log, rows: [Text]) { write_log(log, log.with_rows(rows)) }

fn refused(message: Str, exit_code: u8 = 1) -> CommandResult {
  CommandResult { exit_code, stderr: "breakage: {message}\n" }
}

test "reports the example" with scenarios {
  with_logs(example(), () => {
    expect run_command("report logs") == CommandResult { stdout: example_report }
    expect run_command("report logs --json") == CommandResult { stdout: example_json }
  })
}

test "reports logs in which nothing happened" with scenarios {
  with_logs(Day { revisions: [] }.logs(), () => {
    expect run_command("report logs") == CommandResult { stdout: "The logs are empty.\n" }

    write_log(:views, "time,page\n")
    expect run_command("report logs") == CommandResult { stdout: "The logs are empty.\n" }
  })
}

test "reports as JSON" with scenarios {
  expected = [
    `{"logs_end":NOON,"rendered_pages":1,"views":1,"affected_views":1,"unknown_views":0,`,
    `"broken_pages":[{"title":"Seine","affected_views":1,`,
    `"spells":[{"from":NOON,"until":null,"affected_views":1,`,
    `"stages":[{"rendered_at":NOON,"faults":[CAUSE]}]}],`,
    `"refresh":"blocked","blocked_by":[CAUSE]}]}`,
    "\n",
  ].join("")
    .replace("NOON", `"2026-03-01T12:00:00.000Z"`)
    .replace("CAUSE", `{"template":"Map","revision":"7","chain":["Seine","Map"]}`)
  with_logs(example(), () => {
    write_rows(:revisions, ["{noon},Map,7,faulty"])
    write_rows(:inclusions, ["{noon},Seine,add,Map"])
    write_rows(:renderings, ["{noon},Seine"])
    write_log(:views, "time,page\n{noon},Seine\n")
    expect run_command("report logs --json") == CommandResult { stdout: expected }
  })
}

test "without a count, each row is one view" with scenarios {
  with_logs(example(), () => {
    write_log(:views, "time,page\n{noon},Lyon\n{noon},Lyon\n{noon},Paris\n")
    expect run_command("report logs").stdout.contains("Views affected:    2 of 3\n")
  })
}

test "a count column in other capitals is refused, and not taken for one view a row"
    with scenarios {
  with_logs(example(), () => {
    write_log(:views, "time,page,Count\n{noon},Lyon,50\n")
    expect run_command("report logs") == refused("views.csv: the column Count must be called count")

    write_log(:views, "time,page,Count,count\n{noon},Lyon,50,7\n")
    expect run_command("report logs").stdout.contains("Views affected:    7 of 7\n")
  })
}

const no_count = "breakage: warning: views.csv has no column called count, so each row is one view."

test "without a count, the user is told which columns were ignored" with scenarios {
  with_logs(example(), () => {
    write_log(:views, "time,views,page,agent\n{noon},900,Lyon,bot\n")
    result = run_command(each("report logs", "report logs --json"))
    expect result.exit_code == 0
    expect result.stderr == "{no_count} Ignored: \"views\", \"agent\"\n"

    write_log(:views, "time,page,\"count\n\"\n{noon},Lyon,900\n")
    expect run_command("report logs").stderr.ends_with(`Ignored: "count\x0a"` + "\n")

    write_log(:views, "time,\tpage \n{noon},Lyon\n")
    expect run_command("report logs").stderr == ""
  })
}

test "whatever their column is called, counts are never dropped without a word" (
  before: Text,
  word: u8,
  after: Text,
) with scenarios {
  column = cell(before + ["count", "Count", "views", ""][Int(word) % 4] + after)
  with_logs(example(), () => {
    write_log(:views, "time,{column},page\n{noon},900,Lyon\n")
    result = run_command("report logs")
    if result.stdout.contains("Views affected:    900 of 900\n") {
      expect result.exit_code == 0 and result.stderr == ""
    } else {
      expect result.stderr.contains("views.csv") and result.stderr.lines().size == 1
    }
  })
}

fn unused(revision: Str, template: Str) -> Text {
  "breakage: warning: no rendering used faulty revision {revision} of {template} "
    + "(check its title, and where the renderings end)\n"
}

test "a title that's spelled differently doesn't give a silent all-clear" with scenarios {
  stdout = """
    Logs end:          2026-03-01T12:00:00Z
    Pages broken:      0 of 4 rendered
    Still broken:      0
    Views affected:    0 of 2,066
    Views not judged:  5, with no earlier rendering logged

    """
  stderr = unused("101", "template:Flag") + unused("205", "template:Map")
  with_logs(example(), () => {
    write_log(:revisions, Log.revisions.example().replace("Template:", "template:"))
    expect run_command("report logs") == CommandResult { stdout, stderr }
    expect run_command("renderings logs").stderr == ""
  })
}

test "renderings that end too soon don't give a silent all-clear" with scenarios {
  stdout = `{"logs_end":"2026-03-01T12:00:00.000Z","rendered_pages":3,"views":2066,`
    + `"affected_views":0,"unknown_views":6,"broken_pages":[]}`
    + "\n"
  stderr = unused("101", "Template:Flag") + unused("205", "Template:Map")
  with_logs(example(), () => {
    write_log(:renderings, Log.renderings.example().lines()[..4].join("\n") + "\n")
    expect run_command("report logs --json") == CommandResult { stdout, stderr }
  })
}

test "an unused faulty revision is named even if another of its template was used" with scenarios {
  more = """
    2026-03-01T11:01:00Z,Template:Flag,7003,faulty
    2026-03-01T11:02:00Z,Template:Flag,102,clean

    """
  with_logs(example(), () => {
    write_log(:revisions, Log.revisions.example() + more)
    expect run_command("report logs")
      == CommandResult { stdout: example_report, stderr: unused("7003", "Template:Flag") }
  })
}

test "a refresh that's only advised doesn't use a revision" with scenarios {
  with_logs(example(), () => {
    write_log(:revisions, Log.revisions.example() + "{noon},Template:Map,206,faulty\n")
    result = run_command("report logs")
    expect result.stdout.ends_with("  Seine > Template:Map, revision 206\n")
    expect result.stderr == unused("206", "Template:Map")
  })
}

test "a warning is one whole line, whatever a name holds" with scenarios {
  (given, written) = each<(Text, Text)>(
    ("\"A\r\n\u{1b}[2JB\"", `A\x0d\x0a\x1b[2JB`),
    ("A\u{85}\u{2028}B", `A\xc2\x85\xe2\x80\xa8B`),
    ("x".repeat(100_000), "x".repeat(100_000)),
  )
  with_logs(example(), () => {
    write_rows(:revisions, ["{noon},{given},{given},faulty"])
    expect run_command("report logs").stderr == unused(written, written)
  })
}

test "no warning is lost or repeated among thousands" with scenarios {
  names = List.filled_by(2000, i => "{i}")
  rows = names.map(name => "{noon},Unused,{name},faulty\n")
  with_logs(example(), () => {
    write_log(:revisions, Log.revisions.example() + rows.join(""))
    expect run_command("report logs").stderr
      == names.sorted().map(name => unused(name, "Unused")).join("")
  })
}

fn cut_off(log: Log) -> Text {
  "breakage: warning: {log.file()} doesn't end with a line break, so it may be cut off\n"
}

fn cut_the_log(log: Log, bytes: Int) {
  whole = log.example()
  write_log(log, whole[..whole.size - bytes])
}

test "a log that's cut off in a row is still read, with a warning" with scenarios {
  stdout = """
    Logs end:          2026-03-01T12:00:00Z
    Pages broken:      2 of 4 rendered
    Still broken:      1
    Views affected:    1,290 of 2,066
    Views not judged:  6, with no earlier rendering logged

    Paris: 1,250 affected views
      Broken from 2026-03-01T10:05:00Z until 2026-03-01T11:20:00Z (1h 15m), 1,250 views
        2026-03-01T10:05:00Z  Paris > Template:Capitals > Template:Flag, revision 101
        2026-03-01T10:30:00Z  Paris > Template:City > Template:Flag, revision 101

    Lyon: 40 affected views
      Broken since 2026-03-01T10:45:00Z (1h 15m so far), 40 views
        2026-03-01T10:45:00Z  Lyon > Template:City > Template:Flag, revision 101

    Refresh now:
      Lyon

    """
  with_logs(example(), () => {
    cut_the_log(:renderings, 3)
    expect run_command("report logs")
      == CommandResult { stdout, stderr: cut_off(:renderings) + unused("205", "Template:Map") }

    // Asking for the lost page isn't a mistake in a log, and the warning says why it's missing.
    expect run_command("renderings logs --page Seine") == CommandResult {
      exit_code: 1,
      stderr: cut_off(:renderings) + "breakage: renderings.csv has no page called Seine\n",
    }
  })
}

test "`renderings` warns of the logs that it reads, and so not of the views" with scenarios {
  stdout = """
    time,page,template,revision,status,included_by
    2026-03-01T11:40:00Z,Seine,Seine,,unknown,
    2026-03-01T11:40:00Z,Seine,Template:Map,205,faulty,Seine

    """
  with_logs(example(), () => {
    cut_the_log(:inclusions, 1)
    cut_the_log(:views, 1)
    expect run_command("renderings logs --page Seine")
      == CommandResult { stdout, stderr: cut_off(:inclusions) }
  })
}

test "warnings come in order, even for lone headers, and never with a mistake" with scenarios {
  with_logs(example(), () => {
    cut_the_log(:revisions, 1)
    write_log(:inclusions, Log.inclusions.header)
    write_log(:renderings, Log.renderings.header)
    write_log(:views, "time,page,hits")
    result = run_command("report logs")
    expect result.exit_code == 0
    expect result.stderr
      == [
        cut_off(:revisions),
        cut_off(:inclusions),
        cut_off(:renderings),
        cut_off(:views),
        "{no_count} Ignored: \"hits\"\n",
        unused("101", "Template:Flag"),
        unused("205", "Template:Map"),
      ].join("")

    write_log(:views, "{Log.views.header}\n{noon},Lyon,")
    expect run_command("report logs")
      == refused("views.csv: line 2: count: is empty, but must be a whole number")
  })
}

test "a title can't control the terminal or forge a line" with scenarios {
  title = "\"A\u{1b}[2J\nB\""
  day = Day { revisions: ["12:00:00Z,{title},1,faulty"], renderings: ["12:00:00Z,{title}"] }
  with_logs(day.logs(), () => {
    expect run_command("report logs").stdout.lines().last() == "  A\u{fffd}[2J\u{fffd}B, revision 1"
  })
}

test "a bad count is refused, and no report is printed" with scenarios {
  (count, message) = each(
    ("", "count: is empty, but must be a whole number"),
    ("-1", "count: must be at least 0"),
    ("{Int.max_value()}", "the views add up to more than 9223372036854775807"),
  )
  with_logs(example(), () => {
    write_rows(:views, ["{noon},Lyon,1", "{noon},Rome,{count}"])
    expect run_command("report logs") == refused("views.csv: line 3: {message}")
  })
}

test "lists the revisions in a page's renderings" with scenarios {
  expected = """
    time,page,template,revision,status,included_by
    2026-03-01T09:00:00Z,Lyon,Lyon,,unknown,
    2026-03-01T09:00:00Z,Lyon,Template:City,,unknown,Lyon
    2026-03-01T09:00:00Z,Lyon,Template:Flag,100,clean,Template:City
    2026-03-01T10:45:00Z,Lyon,Lyon,,unknown,
    2026-03-01T10:45:00Z,Lyon,Template:City,,unknown,Lyon
    2026-03-01T10:45:00Z,Lyon,Template:Flag,101,faulty,Template:City

    """
  with_logs(example(), () => {
    expect run_command("renderings logs --page Lyon") == CommandResult { stdout: expected }
    expect run_command("renderings logs").stdout.starts_with(expected)
    expect run_command("renderings logs --page Ly")
      == refused("renderings.csv has no page called Ly")
    expect run_command("renderings logs --page Template:City")
      == refused("renderings.csv has no page called Template:City")
    expect run_command("renderings logs --page Rome")
      == refused("renderings.csv has no page called Rome")
  })
}

test "reads CSV as spreadsheets and databases write it" with scenarios {
  with_logs(example(), () => {
    write_log(
      :renderings,
      "\u{feff}page,note, time\r\n\r\n\" Paris, Texas \",\"two\r\nlines\", 2026-03-01T13:00:00.5+01:00",
    )
    expect run_command("renderings logs").stdout.lines()[1..]
      == [`2026-03-01T12:00:00.500Z,"Paris, Texas","Paris, Texas",,unknown,`]
  })
}

test "a line break in a title is kept as it was written" with scenarios {
  (crlf, lf) = ("\"A\r\nB\"", "\"A\nB\"")
  with_logs(example(), () => {
    write_rows(:renderings, ["{noon},{crlf}", "{noon},{lf}"])
    expect run_command("renderings logs").stdout.cut('\n').1
      == "{noon},{lf},{lf},,unknown,\n{noon},{crlf},{crlf},,unknown,\n"
  })
}

test "a time is printed as it was given, or else refused" with scenarios {
  (last_good, first_bad) = each(
    ("0000-01-01T00:00:00Z", "0000-01-01T00:59:59.999999+01:00"),
    ("9999-12-31T23:59:59.999999Z", "9999-12-31T23:00:00-01:00"),
  )
  with_logs(example(), () => {
    write_rows(:renderings, ["{last_good},A"])
    expect run_command("renderings logs").stdout.lines()[1..] == ["{last_good},A,A,,unknown,"]

    write_rows(:renderings, ["{first_bad},A"])
    expect run_command("renderings logs")
      == refused("renderings.csv: line 2: time: must be in the years 0 to 9999 in UTC")
  })
}

test "times in the same microsecond are one instant, in which edits come first" with scenarios {
  (rendered, edited) = ("2026-03-01T12:00:00.000000100Z", "2026-03-01T12:00:00.000000900Z")
  with_logs(example(), () => {
    write_rows(:revisions, ["{edited},A,1,faulty"])
    write_rows(:renderings, ["{rendered},A"])
    expect run_command("renderings logs").stdout.lines()[1..] == ["{noon},A,A,1,faulty,"]
  })
}

test "a row can be longer than the reader's buffer" with scenarios {
  title = "x".repeat(300_000)
  with_logs(example(), () => {
    write_log(:renderings, "{Log.renderings.header}\n{noon},{title}\n{noon},y{title}")
    expect run_command("renderings logs").stdout.lines()[1..]
      == ["{noon},{title},{title},,unknown,", "{noon},y{title},y{title},,unknown,"]
  })
}

test "a mistake in a log is refused, with its place" with scenarios {
  bad_time = "time: must be a date and time, such as 2026-01-02T03:04:05Z"
  (log, rows, message) = each<(Log, List<Text>, Text)>(
    (:renderings, ["{noon},Paris", "2026-02-30T00:00:00Z,Paris"], "line 3: {bad_time}"),
    (:renderings, ["2026-03-01T12:00:00,Paris"], "line 2: {bad_time}"),
    (:renderings, ["{noon}, "], "line 2: page: can't be blank"),
    (
      :renderings,
      ["{noon},Paris, Texas"],
      "line 2: a row has a different number of cells than the header",
    ),
    (:renderings, ["{noon},\"Paris", "{noon},Lyon"], "line 2: a quote isn't closed"),
    (:renderings, ["{noon}, \"Paris\""], "line 2: an unquoted cell contains a quote"),
    (
      :inclusions,
      ["{noon},A,drop,B"],
      "line 2: change: must be one of the allowed values (add, remove)",
    ),
    (
      :revisions,
      ["{noon},A,1,"],
      "line 2: status: is empty, but must be one of the allowed values (clean, faulty)",
    ),
    (
      :revisions,
      ["{noon},A,1,clean", "{noon},A,1,faulty"],
      "line 3: A revision 1 is both faulty and clean",
    ),
  )
  with_logs(example(), () => {
    write_rows(log, rows)
    expect run_command("renderings logs") == refused("{log.file()}: {message}")
  })
}

test "a wrong header or line ending is refused" with scenarios {
  (contents, message) = each<(Text, Text)>(
    ("", "the header has no column called time"),
    ("{noon},Paris\n", "the header has no column called time"),
    (
      "time,title\n{noon},Paris\n",
      "line 2: page: there's no column with this name (no field matches 'title')",
    ),
    ("time,page,id,id\n", "line 1: two columns have the same name"),
    ("time,page\r\n{noon},Paris\r", "line 2: a CR isn't followed by an LF"),
  )
  with_logs(example(), () => {
    write_log(:renderings, contents)
    expect run_command("renderings logs") == refused("renderings.csv: {message}")
  })
}

test "a bad row stops the report, wherever in whichever log it is" with scenarios {
  log = each(Log.all)
  text = log.example()
  var lines = text.lines().map(line => copy line)
  index = each(1..lines.size)
  (_, some(other_cells)) = lines[index].cut(',') else panic("a row has several cells")
  (bad_row, reason) = each(
    ("noon,{other_cells}", "time: must be a date and time, such as 2026-01-02T03:04:05Z"),
    (copy noon, "a row has a different number of cells than the header"),
    ("\"{lines[index]}", "a quote isn't closed"),
  )
  lines[index] = bad_row
  with_logs(example(), () => {
    write_log(log, lines.join("\n"))
    expect run_command("report logs") == refused("{log.file()}: line {index + 1}: {reason}")
  })
}

test "a disk that fails never gives a shorter report" with scenarios {
  with_logs(example(), () => {
    var refusals = List<CommandResult>()
    loop {
      // Each run gets one call further before the disk fails, until a run makes no more calls.
      main_host().edit_disk(disk => disk.failing_calls = [refusals.size])
      result = run_command("report logs")
      if main_host().edit_disk(disk => not disk.failing_calls.is_empty()) {
        expect result == CommandResult { stdout: example_report }
        break
      }

      refusals.push(result)
    }

    refusals.dedup()
    expect refusals == ["revisions", "inclusions", "renderings", "views"].map(
      name => refused("logs/{name}.csv: the system reported an error", 2)
    )
  })
}

test "a log that can't be read, or a wrong command line, exits with 2" with scenarios {
  with_logs(example(), () => {
    expect run_command("renderings elsewhere")
      == refused("elsewhere/revisions.csv: no such file or folder", 2)
    expect run_command("renderings").exit_code == 2
  })
}

test "hourly counts give an estimate and its bounds, which can change the pages' order"
    with scenarios {
  day = Day {
    inclusions: flagged(["Paris", "Lyon", "Nice"]),
    renderings: [
      "09:00:00Z,Paris", "10:15:00Z,Paris", "12:30:00Z,Paris", "09:00:00Z,Lyon", "10:05:00Z,Lyon",
      "11:00:00Z,Lyon", "09:00:00Z,Nice", "10:45:00Z,Nice",
    ],
    views: [
      "10:00:00Z,Paris,400", "11:00:00Z,Paris,1000", "12:00:00Z,Paris,200", "13:00:00Z,Paris,50",
      "10:00:00Z,Lyon,2400", "11:00:00Z,Lyon,900", "13:00:00Z,Nice,1",
    ],
  }

  hourly = """
    Logs end:          2026-03-01T14:00:00Z
    Pages broken:      3 of 3 rendered
    Still broken:      1
    Views affected:    about 3,601 (1,001 to 4,001) of 4,951

    Lyon: about 2,200 (0 to 2,400) affected views
      Broken from 2026-03-01T10:05:00Z until 2026-03-01T11:00:00Z (55m), about 2,200 (0 to 2,400) views
        2026-03-01T10:05:00Z  Lyon > Template:Flag, revision 101

    Paris: about 1,400 (1,000 to 1,600) affected views
      Broken from 2026-03-01T10:15:00Z until 2026-03-01T12:30:00Z (2h 15m), about 1,400 (1,000 to 1,600) views
        2026-03-01T10:15:00Z  Paris > Template:Flag, revision 101

    Nice: 1 affected view
      Broken since 2026-03-01T10:45:00Z (3h 15m so far), 1 view
        2026-03-01T10:45:00Z  Nice > Template:Flag, revision 101

    Refresh now:
      Nice

    """
  instant = """
    Logs end:          2026-03-01T13:00:00Z
    Pages broken:      3 of 3 rendered
    Still broken:      1
    Views affected:    1,201 of 4,951

    Paris: 1,200 affected views
      Broken from 2026-03-01T10:15:00Z until 2026-03-01T12:30:00Z (2h 15m), 1,200 views
        2026-03-01T10:15:00Z  Paris > Template:Flag, revision 101

    Nice: 1 affected view
      Broken since 2026-03-01T10:45:00Z (2h 15m so far), 1 view
        2026-03-01T10:45:00Z  Nice > Template:Flag, revision 101

    Lyon: 0 affected views
      Broken from 2026-03-01T10:05:00Z until 2026-03-01T11:00:00Z (55m), 0 views
        2026-03-01T10:05:00Z  Lyon > Template:Flag, revision 101

    Refresh now:
      Nice

    """
  with_logs(day.logs(), () => {
    expect run_command("report logs --period 1h") == CommandResult { stdout: hourly }
    expect run_command("report logs") == CommandResult { stdout: instant }
  })
}

test "a row that touches two spells is in the most of each, but once in the page's" with scenarios {
  day = Day {
    revisions: [
      "10:10:00Z,Template:Flag,101,faulty", "10:20:00Z,Template:Flag,100,clean",
      "10:40:00Z,Template:Flag,101,faulty", "12:00:00Z,Template:Flag,100,clean",
    ],
    inclusions: flagged(["Paris"]),
    renderings: [
      "09:00:00Z,Paris", "10:10:00Z,Paris", "10:20:00Z,Paris", "10:40:00Z,Paris", "12:00:00Z,Paris",
    ],
    views: ["10:00:00Z,Paris,600", "11:00:00Z,Paris,30", "12:00:00Z,Paris,7"],
  }

  expected = [
    `{"logs_end":"DAY13:00:00.000Z","rendered_pages":1,"views":637,`,
    `"affected_views":{"least":30,"estimate":330,"most":630},`,
    `"unknown_views":{"least":0,"estimate":0,"most":0},`,
    `"broken_pages":[{"title":"Paris","affected_views":{"least":30,"estimate":330,"most":630},`,
    `"spells":[{"from":"DAY10:10:00.000Z","until":"DAY10:20:00.000Z",`,
    `"affected_views":{"least":0,"estimate":100,"most":600},`,
    `"stages":[{"rendered_at":"DAY10:10:00.000Z","faults":[CAUSE]}]},`,
    `{"from":"DAY10:40:00.000Z","until":"DAY12:00:00.000Z",`,
    `"affected_views":{"least":30,"estimate":230,"most":630},`,
    `"stages":[{"rendered_at":"DAY10:40:00.000Z","faults":[CAUSE]}]}],`,
    `"refresh":"not_needed","blocked_by":[]}]}`,
    "\n",
  ].join("")
    .replace("DAY", "2026-03-01T")
    .replace(
      "CAUSE",
      `{"template":"Template:Flag","revision":"101","chain":["Paris","Template:Flag"]}`,
    )
  with_logs(day.logs(), () => {
    expect run_command("report logs --period 60m --json") == CommandResult { stdout: expected }
  })
}

test "a period that's off by a microsecond isn't wholly in a spell" with scenarios {
  day = Day {
    inclusions: flagged(["Paris", "Lyon"]),
    renderings: [
      "09:00:00Z,Paris", "10:00:00Z,Paris", "10:30:00Z,Paris", "11:00:00Z,Paris", "09:00:00Z,Lyon",
      "10:00:00Z,Lyon", "11:00:00Z,Lyon",
    ],
    views: [
      "09:00:00Z,Paris,1", "10:00:00Z,Paris,20", "10:00:00Z,Paris,300", "11:00:00Z,Paris,4000",
      "09:00:00.000001Z,Lyon,5", "10:00:00.000001Z,Lyon,60",
    ],
  }

  expected = """
    Logs end:          2026-03-01T12:00:00Z
    Pages broken:      2 of 2 rendered
    Still broken:      0
    Views affected:    about 380 (320 to 385) of 4,386

    Paris: 320 affected views
      Broken from 2026-03-01T10:00:00Z until 2026-03-01T11:00:00Z (1h), 320 views
        2026-03-01T10:00:00Z  Paris > Template:Flag, revision 101

    Lyon: about 60 (0 to 65) affected views
      Broken from 2026-03-01T10:00:00Z until 2026-03-01T11:00:00Z (1h), about 60 (0 to 65) views
        2026-03-01T10:00:00Z  Lyon > Template:Flag, revision 101

    """
  with_logs(day.logs(), () => {
    expect run_command("report logs --period 3600s") == CommandResult { stdout: expected }
  })
}

test "each estimate is rounded by itself, and pages that tie go by title" with scenarios {
  day = Day {
    inclusions: flagged(["Arles", "Brest", "Caen"]),
    renderings: ["10:30:00Z,Arles", "10:20:00Z,Brest", "10:15:00Z,Caen"],
    views: ["10:00:00Z,Caen,1", "10:00:00Z,Brest,1", "10:00:00Z,Arles,1", "10:00:00Z,Dijon,3"],
  }

  expected = """
    Logs end:          2026-03-01T11:00:00Z
    Pages broken:      3 of 3 rendered
    Still broken:      3
    Views affected:    about 2 (0 to 3) of 6
    Views not judged:  about 4 (3 to 6), with no earlier rendering logged

    Arles: about 1 (0 to 1) affected views
      Broken since 2026-03-01T10:30:00Z (30m so far), about 1 (0 to 1) views
        2026-03-01T10:30:00Z  Arles > Template:Flag, revision 101

    Brest: about 1 (0 to 1) affected views
      Broken since 2026-03-01T10:20:00Z (40m so far), about 1 (0 to 1) views
        2026-03-01T10:20:00Z  Brest > Template:Flag, revision 101

    Caen: about 1 (0 to 1) affected views
      Broken since 2026-03-01T10:15:00Z (45m so far), about 1 (0 to 1) views
        2026-03-01T10:15:00Z  Caen > Template:Flag, revision 101

    Refresh now:
      Arles
      Brest
      Caen

    """
  with_logs(day.logs(), () => {
    expect run_command("report logs --period 1h") == CommandResult { stdout: expected }
  })
}

test "an estimate is exact for a huge count" with scenarios {
  day = Day {
    inclusions: flagged(["Paris"]),
    renderings: ["00:00:00Z,Paris", "10:00:00Z,Paris", "18:00:00Z,Paris"],
    views: ["00:00:00Z,Paris,9000000000000000002"],
  }

  expected = """
    Logs end:          2026-03-02T00:00:00Z
    Pages broken:      1 of 1 rendered
    Still broken:      0
    Views affected:    about 3,000,000,000,000,000,001 (0 to 9,000,000,000,000,000,002) of 9,000,000,000,000,000,002

    Paris: about 3,000,000,000,000,000,001 (0 to 9,000,000,000,000,000,002) affected views
      Broken from 2026-03-01T10:00:00Z until 2026-03-01T18:00:00Z (8h), about 3,000,000,000,000,000,001 (0 to 9,000,000,000,000,000,002) views
        2026-03-01T10:00:00Z  Paris > Template:Flag, revision 101

    """
  with_logs(day.logs(), () => {
    expect run_command("report logs --period 1d") == CommandResult { stdout: expected }
  })
}

test "a wrong period is a wrong command line" with scenarios {
  with_logs(example(), () => {
    result = run_command("report logs --period={each("0h", "367d", "1", "1h30m", "")}")
    expect result.exit_code == 2 and result.stdout == ""
    expect result.stderr.contains("--period") and result.stderr.contains("from 1s to 366d")
    expect run_command("report logs --period 0h").exit_code == 2
    expect run_command("report logs --period").exit_code == 2
    expect run_command("renderings logs --period 1h").exit_code == 2
  })
}

test "a period that ends after the year 9999 is refused" with scenarios {
  last_row = each("23:30:00Z,Paris,1", "23:00:00Z,Paris,1", "23:00:00Z,Paris,0")
  with_logs(example(), () => {
    write_rows(:views, ["{noon},Paris,400", "9999-12-31T{last_row}"])
    expect run_command("report logs --period 1h")
      == refused("views.csv: line 3: the row's period ends after the year 9999")

    write_log(:views, "time,page\n9999-12-31T22:59:59.999999Z,Paris\n")
    expect run_command("report logs --period 1h").stdout.lines()[0]
      == "Logs end:          9999-12-31T23:59:59.999999Z"

    write_log(:views, "time,page\n9999-12-31T23:59:59.999999Z,Paris\n")
    expect run_command("report logs").exit_code == 0
  })
}

test "--top shows the worst-hit pages, and sums up the rest if there are any" with scenarios {
  day = Day {
    revisions: [
      "10:00:00Z,Template:Flag,101,faulty", "11:00:00Z,Template:Flag,102,clean",
      "12:00:00Z,Template:Flag,101,faulty", "12:30:00Z,Template:Flag,102,clean",
    ],
    inclusions: flagged(["Paris", "Lyon", "Nice", "Metz", "Rouen"]),
    renderings: [
      "10:15:00Z,Paris", "11:15:00Z,Paris", "10:15:00Z,Lyon", "11:15:00Z,Lyon", "10:15:00Z,Nice",
      "11:15:00Z,Nice", "10:15:00Z,Metz", "11:15:00Z,Metz", "12:10:00Z,Paris", "12:40:00Z,Paris",
      "09:00:00Z,Rouen",
    ],
    views: [
      "10:30:00Z,Metz,45", "10:30:00Z,Nice,1000", "10:30:00Z,Lyon,1500", "10:30:00Z,Paris,900",
      "12:20:00Z,Paris,1100", "11:30:00Z,Nice,70", "10:30:00Z,Rouen,9000",
    ],
  }

  first_two = """
    Logs end:          2026-03-01T12:40:00Z
    Pages broken:      4 of 5 rendered
    Still broken:      0
    Views affected:    4,545 of 13,615

    Paris: 2,000 affected views
      Broken from 2026-03-01T10:15:00Z until 2026-03-01T11:15:00Z (1h), 900 views
        2026-03-01T10:15:00Z  Paris > Template:Flag, revision 101
      Broken from 2026-03-01T12:10:00Z until 2026-03-01T12:40:00Z (30m), 1,100 views
        2026-03-01T12:10:00Z  Paris > Template:Flag, revision 101

    Lyon: 1,500 affected views
      Broken from 2026-03-01T10:15:00Z until 2026-03-01T11:15:00Z (1h), 1,500 views
        2026-03-01T10:15:00Z  Lyon > Template:Flag, revision 101

    """
  last_two = """
    Nice: 1,000 affected views
      Broken from 2026-03-01T10:15:00Z until 2026-03-01T11:15:00Z (1h), 1,000 views
        2026-03-01T10:15:00Z  Nice > Template:Flag, revision 101

    Metz: 45 affected views
      Broken from 2026-03-01T10:15:00Z until 2026-03-01T11:15:00Z (1h), 45 views
        2026-03-01T10:15:00Z  Metz > Template:Flag, revision 101

    """
  with_logs(day.logs(), () => {
    expect run_command("report logs --top {each("2", "002")}") == CommandResult {
      stdout: "{first_two}\nNot shown: 2 more pages, with 1,045 affected views\n",
    }

    expect run_command("report logs --top {each("4", "5", "1000000000")}")
      == CommandResult { stdout: "{first_two}\n{last_two}" }
  })
}

test "a tie at the cut goes by title" with scenarios {
  day = Day {
    inclusions: flagged(["Brest", "Arles"]),
    renderings: ["10:15:00Z,Brest", "11:15:00Z,Brest", "10:15:00Z,Arles", "11:15:00Z,Arles"],
    views: ["10:30:00Z,Brest,1", "10:30:00Z,Arles,1"],
  }

  expected = """
    Logs end:          2026-03-01T11:15:00Z
    Pages broken:      2 of 2 rendered
    Still broken:      0
    Views affected:    2 of 2

    Arles: 1 affected view
      Broken from 2026-03-01T10:15:00Z until 2026-03-01T11:15:00Z (1h), 1 view
        2026-03-01T10:15:00Z  Arles > Template:Flag, revision 101

    Not shown: 1 more page, with 1 affected view

    """
  with_logs(day.logs(), () => {
    expect run_command("report logs --top 1") == CommandResult { stdout: expected }
  })
}

// The pages' own estimates add up to 3, and the total's less Paris's is 1.
test "the estimate for the pages not shown is rounded once" with scenarios {
  day = Day {
    inclusions: flagged(["Paris", "Arles", "Brest", "Caen"]),
    renderings: [
      "09:00:00Z,Paris", "10:15:00Z,Paris", "09:00:00Z,Arles", "10:30:00Z,Arles", "11:00:00Z,Arles",
      "09:00:00Z,Brest", "10:20:00Z,Brest", "11:00:00Z,Brest", "09:00:00Z,Caen", "10:15:00Z,Caen",
      "11:00:00Z,Caen",
    ],
    views: ["10:00:00Z,Paris,402", "10:00:00Z,Caen,1", "10:00:00Z,Brest,1", "10:00:00Z,Arles,1"],
  }

  expected = """
    Logs end:          2026-03-01T11:00:00Z
    Pages broken:      4 of 4 rendered
    Still broken:      1
    Views affected:    about 303 (0 to 405) of 405

    Paris: about 302 (0 to 402) affected views
      Broken since 2026-03-01T10:15:00Z (45m so far), about 302 (0 to 402) views
        2026-03-01T10:15:00Z  Paris > Template:Flag, revision 101

    Not shown: 3 more pages, with about 2 (0 to 3) affected views

    Refresh now:
      Paris

    """
  with_logs(day.logs(), () => {
    expect run_command("report logs --top 1 --period 1h") == CommandResult { stdout: expected }
  })
}

test "pages not shown are counted even if they had no affected views" with scenarios {
  day = Day {
    inclusions: flagged(["Paris", "Lyon", "Nice"]),
    renderings: [
      "10:15:00Z,Paris", "11:15:00Z,Paris", "10:15:00Z,Lyon", "11:15:00Z,Lyon", "10:15:00Z,Nice",
      "11:15:00Z,Nice",
    ],
    views: ["10:30:00Z,Paris,12", "11:15:00Z,Lyon,800"],
  }

  expected = """
    Logs end:          2026-03-01T11:45:00Z
    Pages broken:      3 of 3 rendered
    Still broken:      0
    Views affected:    12 of 812

    Paris: 12 affected views
      Broken from 2026-03-01T10:15:00Z until 2026-03-01T11:15:00Z (1h), 12 views
        2026-03-01T10:15:00Z  Paris > Template:Flag, revision 101

    Not shown: 2 more pages, with 0 affected views

    """
  with_logs(day.logs(), () => {
    expect run_command("report logs --period 30m --top 1") == CommandResult { stdout: expected }
  })
}

test "a page that isn't shown is still listed if it needs a refresh" with scenarios {
  (before_lyon, _) = example_report.cut_text("Lyon: ")
  ending = """
    Not shown: 2 more pages, with 41 affected views

    Refresh now:
      Lyon

    Refresh once these faults are mended:
      Seine > Template:Map, revision 205

    """
  with_logs(example(), () => {
    expect run_command("report logs --top 1") == CommandResult { stdout: before_lyon + ending }
  })
}

// Runs the command with 2 MB of memory, and expects what it prints with no limit.
fn expect_it_takes_little_memory(command: Str, logs: Logs) {
  var expected = CommandResult {}
  with_logs(logs, () => {
    expected = run_command(command)
    expect expected.exit_code == 0
  })

  with_logs_in_little_memory(logs, () => { expect run_command(command) == expected })
}

// Every page includes Nav, which includes the flags. Flag i is faulty from hour 1 + i mod `hours`,
// and all are mended an hour after the last. Each page is rendered in every hour, up to that one.
fn day_of_flags(pages: Int, flags: Int, hours: Int) -> Day {
  var revisions = List<Text>(), inclusions = List<Text>(), renderings = List<Text>()
  for i in 0..flags {
    revisions.push("{(1 + i % hours).zero_pad(2)}:00:00Z,Template:Flag {i},1,faulty")
    revisions.push("{(1 + hours).zero_pad(2)}:00:00Z,Template:Flag {i},2,clean")
    inclusions.push("00:00:00Z,Template:Nav,add,Template:Flag {i}")
  }

  for i in 0..pages {
    inclusions.push("00:00:00Z,Page {i},add,Template:Nav")
    for hour in 1..=hours + 1 { renderings.push("{hour.zero_pad(2)}:30:00Z,Page {i}") }
  }

  Day { revisions, inclusions, renderings }
}

test "--top takes little memory for many pages with many faults" with scenarios {
  expect_it_takes_little_memory(
    "report logs --top 1",
    day_of_flags(pages: 100, flags: 200, hours: 10).logs(),
  )
}

fn at_second(second: Int) -> Text {
  "01:{(second / 60).zero_pad(2)}:{(second % 60).zero_pad(2)}Z"
}

// Only Lead is viewed, and it has one short chain. The other pages, whether there's one or
// hundreds, have 400 renderings whose faults all differ, and whose chains are many or long. They
// may each have one spell or many, and all could be refreshed at the end.
fn day_of_hidden_chains(seed: u64) -> Day {
  var rng = random.new(seed)
  (pages, depth, is_flapping) =
    (1 + rng.below([1, 10, 400][rng.below(3)]), rng.below(60), rng.below(2) == 0)
  (rounds, flags) = (400 / pages, 600 / (depth + 4))
  var revisions: List<Text> = ["00:00:00Z,Lead,1,faulty"]
  var inclusions = List.filled_by(depth, i => "00:00:00Z,Layer {i},add,Layer {i + 1}")
  var renderings: List<Text> = ["00:00:00Z,Lead"]
  for i in 0..flags {
    revisions.push("00:00:00Z,Flag {i},1,faulty")
    inclusions.push("00:00:00Z,Layer {depth},add,Flag {i}")
  }

  for round in 0..rounds {
    revisions.push("{at_second(2 * round)},Flag 0,{round},faulty")
    inclusions.push("{at_second(2 * round)},Nav,add,Layer 0")
    inclusions.push("{at_second(2 * round + 1)},Nav,remove,Layer 0")
  }

  for i in 0..pages {
    inclusions.push("00:00:00Z,Page {i},add,Nav")
    for second in 0..2 * rounds {
      if is_flapping or second % 2 == 0 { renderings.push("{at_second(second)},Page {i}") }
    }
  }

  Day { revisions, inclusions, renderings, views: ["00:00:00Z,Lead,5"] }
}

test "whatever the chains of the pages not shown, they aren't kept" (seed: u64, has_period: Bool)
    with scenarios {
  command = "report logs --top 1{if has_period { " --period 1h" } else { "" }}"
  expect_it_takes_little_memory(command, day_of_hidden_chains(seed).logs())
}

test "the page that --top shows has each of its stages" with scenarios {
  day = Day {
    ..day_of_flags(pages: 3, flags: 3, hours: 3),
    views: [
      "02:00:00Z,Page 0,5",
      "02:00:00Z,Page 1,7",
      "04:29:00Z,Page 2,9",
      "04:30:00Z,Page 1,100",
    ],
  }

  expected = """
    Logs end:          2026-03-01T04:30:00Z
    Pages broken:      3 of 3 rendered
    Still broken:      0
    Views affected:    21 of 121

    Page 2: 9 affected views
      Broken from 2026-03-01T01:30:00Z until 2026-03-01T04:30:00Z (3h), 9 views
        2026-03-01T01:30:00Z  Page 2 > Template:Nav > Template:Flag 0, revision 1
        2026-03-01T02:30:00Z  Page 2 > Template:Nav > Template:Flag 0, revision 1
        2026-03-01T02:30:00Z  Page 2 > Template:Nav > Template:Flag 1, revision 1
        2026-03-01T03:30:00Z  Page 2 > Template:Nav > Template:Flag 0, revision 1
        2026-03-01T03:30:00Z  Page 2 > Template:Nav > Template:Flag 1, revision 1
        2026-03-01T03:30:00Z  Page 2 > Template:Nav > Template:Flag 2, revision 1

    Not shown: 2 more pages, with 12 affected views

    """
  with_logs(day.logs(), () => {
    expect run_command("report logs --top 1") == CommandResult { stdout: expected }
  })
}

fn paris_and_lyon(take views: List<Text>) -> Logs {
  Day {
    inclusions: flagged(["Paris", "Lyon"]),
    renderings: ["10:15:00Z,Paris", "11:15:00Z,Paris", "10:15:00Z,Lyon", "11:15:00Z,Lyon"],
    views,
  }.logs()
}

test "a wrong --top, or one with --json, is a wrong command line" with scenarios {
  (arguments, reason) = each(
    ("report logs --top 0", "from 1 to 1000000000"),
    ("report logs --top -1", "from 1 to 1000000000"),
    ("report logs --top", "needs a value"),
    ("report logs --top 1 --json", "can't be used with --json"),
    ("report logs --json --top 1000000000", "can't be used with --json"),
    ("renderings logs --top 1", "unknown option"),
  )
  with_logs(paris_and_lyon(["10:30:00Z,Paris,400"]), () => {
    result = run_command(arguments)
    expect result.exit_code == 2 and result.stdout == ""
    expect result.stderr.contains("--top") and result.stderr.contains(reason)
  })
}

test "a mistake in a row of a page that wouldn't be shown still stops the command" with scenarios {
  with_logs(paris_and_lyon(["10:30:00Z,Paris,400", "10:30:00Z,Lyon,few"]), () => {
    expect run_command("report logs --top 1")
      == refused("views.csv: line 3: count: must be a whole number")
  })
}

test "a subpage that's swapped out and back is used just while it's included" with scenarios {
  day = Day {
    revisions: ["00:00:00Z,Template:Today/2,1,faulty"],
    inclusions: [
      "00:00:00Z,Main,add,Template:Today", "00:00:00Z,Template:Today,add,Template:Today/1",
      "06:00:00Z,Template:Today,remove,Template:Today/1",
      "06:00:00Z,Template:Today,add,Template:Today/2",
      "12:00:00Z,Template:Today,remove,Template:Today/2",
      "12:00:00Z,Template:Today,add,Template:Today/3",
      "18:00:00Z,Template:Today,remove,Template:Today/3",
      "18:00:00Z,Template:Today,add,Template:Today/2",
    ],
    renderings: [
      "05:59:59Z,Main", "06:00:00Z,Main", "11:59:59Z,Main", "12:00:00Z,Main", "17:59:59Z,Main",
      "18:00:00Z,Main",
    ],
    views: ["05:59:59Z,Main,1", "06:00:00Z,Main,10", "12:00:00Z,Main,100", "19:00:00Z,Main,1000"],
  }

  expected = """
    Logs end:          2026-03-01T19:00:00Z
    Pages broken:      1 of 1 rendered
    Still broken:      1
    Views affected:    1,010 of 1,111

    Main: 1,010 affected views
      Broken from 2026-03-01T06:00:00Z until 2026-03-01T12:00:00Z (6h), 10 views
        2026-03-01T06:00:00Z  Main > Template:Today > Template:Today/2, revision 1
      Broken since 2026-03-01T18:00:00Z (1h so far), 1,000 views
        2026-03-01T18:00:00Z  Main > Template:Today > Template:Today/2, revision 1

    Refresh once these faults are mended:
      Main > Template:Today > Template:Today/2, revision 1

    """
  with_logs(day.logs(), () => {
    expect run_command("report logs") == CommandResult { stdout: expected }
  })
}

const end_of_9999 = Moment.from_seconds(253_402_300_799) + 999_999us

fn ends_too_late(report: Report) -> Bool { report.logs_end is some(end) and end > end_of_9999 }

// The ways to have the program print a history. `renderings` prints the listing.
type Output = text | json | top(Int) | listing

const reports: List<Output> = [:text, :json]
const reports_and_listing: List<Output> = [:text, :json, :listing]

// A history has five pages, so this has every place for the cut.
const tops: List<Output> = [:top(1), :top(2), :top(3), :top(4), :top(5)]

// A period is its LENGTH, and what that means.
fn expect_the_model_agrees(history: History, outputs: [Output], period: (Text, Duration)? = none) {
  world = World.after(history, period.map(((_, length)) => length))
  command = "report logs" + (period.map(((option, _)) => " --period {option}") else "")
  with_logs(
    history.logs(),
    () => for output in outputs {
      (result, stdout) = match output {
        :text => (run_command(command), world.text())
        :json => (run_command("{command} --json"), "{json.encode(world.report())}\n")
        :top(pages) => (run_command("{command} --top {pages}"), world.text(pages))
        :listing => (run_command("renderings logs"), world.listing(history.titles))
      }

      if output is :listing {
        expect result == CommandResult { stdout, stderr: world.listing_warnings() }
      } else if ends_too_late(world.report()) {
        expect result.exit_code == 1 and result.stdout == "" and result == run_command(command)
        expect result.stderr.ends_with(": the row's period ends after the year 9999\n")
      } else {
        expect result == CommandResult { stdout, stderr: world.warnings() }
      }
    },
  )
}

test "matches the model" (events: List<Event>, seed: u64) with scenarios {
  expect_the_model_agrees(History.of(events, seed), reports_and_listing)
}

test "matches the model in a busy wiki" (seed: u64) with scenarios {
  expect_the_model_agrees(History.busy(seed), reports_and_listing)
}

// A quick run tries few seeds, so these are always tried, and are known to fill every part of a
// report.
const steady_seeds = 40

test "matches the model on the steady seeds" with scenarios {
  expect_the_model_agrees(History.busy(u64(each(0..steady_seeds))), reports_and_listing)
}

test "the steady seeds reach the rarer parts of a report" {
  found = List.filled_by(steady_seeds, seed => World.after(History.busy(u64(seed))).report())
  pages =
    found.filter(report => report.broken_pages.size >= 4).flat_map(report => report.broken_pages)
  spells = pages.flat_map(page => page.spells)
  expect pages.any(page => page.refresh == :not_needed)
  expect pages.any(page => page.refresh == :would_mend)
  expect pages.any(page => page.blocked_by.size > 1)
  expect pages.any(page => page.spells.size > 1)
  expect spells.any(spell => spell.stages.size > 2)
  expect spells.any(spell => spell.stages.any(stage => stage.faults.size > 2))
}

// This goes by what the two commands print, and not by the model.
test "each faulty revision is in a listed rendering or in a warning, and never both" (seed: u64)
    with scenarios {
  history = History.busy(seed)
  with_logs(history.logs(), () => {
    listing = run_command("renderings logs").stdout
    warnings = run_command("report logs --top 1").stderr
    for event in history.events {
      :save(number) = event.action else continue
      (title, revision) = (history.title(event.page), event.revision(number))
      is_listed = listing.contains(",{cell(title)},{cell(revision.name)},faulty,")
      is_named = warnings.contains(unused(revision.name, escaped(title)))
      expect Int(is_listed) + Int(is_named) == Int(revision.status == "faulty")
    }
  })
}

test "matches the model with a period" (events: List<Event>, seed: u64, choice: u8) with scenarios {
  expect_the_model_agrees(History.of(events, seed), reports, periods[Int(choice) % periods.size])
}

test "matches the model in a busy wiki with any period" (seed: u64, number: u32) with scenarios {
  seconds = 1 + Int(number) % 31_622_400
  expect_the_model_agrees(History.busy(seed), reports, ("{seconds}s", 1s * seconds))
}

test "matches the model on the steady seeds with periods" with scenarios {
  seed = each(0..2 * steady_seeds)
  expect_the_model_agrees(History.busy(u64(seed)), reports, periods[seed % periods.size])
}

fn most_of(views: Views) -> Int { views.figures().most }

test "the steady seeds reach the rarer figures" {
  found = List
    .filled_by(
      2 * steady_seeds,
      seed => World.after(History.busy(u64(seed)), periods[seed % periods.size].1).report(),
    )
    .filter(report => not ends_too_late(report))
  pages = found.flat_map(report => report.broken_pages)
  expect found.size < 2 * steady_seeds
  expect found.any(
    report => 0 < report.unknown_views.figures().least < most_of(report.unknown_views)
  )
  expect pages.any(page => 0 < page.affected_views.figures().least < most_of(page.affected_views))
  expect pages.any(
    page => page.spells.sum(spell => most_of(spell.affected_views)) > most_of(page.affected_views)
  )
}

test "matches the model with --top" (events: List<Event>, seed: u64) with scenarios {
  expect_the_model_agrees(History.of(events, seed), tops)
}

test "matches the model in a busy wiki with --top and a period" (seed: u64, choice: u8)
    with scenarios {
  expect_the_model_agrees(History.busy(seed), tops, periods[Int(choice) % periods.size])
}

test "matches the model on the steady seeds with --top" with scenarios {
  seed = each(0..steady_seeds)
  expect_the_model_agrees(History.busy(u64(seed)), tops)
  expect_the_model_agrees(History.busy(u64(seed)), tops, periods[seed % periods.size])
}

test "wherever in a row a log is cut off, it's refused or there's a warning" with scenarios {
  log = each(Log.all)
  whole = log.example()
  with_logs(example(), () => {
    for size in 0..=whole.size {
      write_log(log, whole[..size])
      result = run_command("report logs")
      if result.exit_code == 0 {
        expect result.stderr.contains(cut_off(log)) == not whole[..size].ends_with("\n")
      } else {
        expect result.stderr.starts_with("breakage: {log.file()}: ")
          and result.stderr.lines().size == 1
      }
    }
  })
}

fn has_lost_its_count(views: Str) -> Bool {
  views.lines()[0].strip_prefix("time,page,") is some(column) and column != "count"
}

// The warnings for the faulty revisions in a log with no quotes that `renderings` doesn't list.
fn unused_in(revisions: Str) -> Text {
  listing = run_command("renderings logs").stdout
  var faults = List<(Text, Text)>()
  for line in revisions.lines() {
    [_, template, name, "faulty"] =
      line.split(',').map(text => text.trim_chars(" ").trim_chars("\t")) else continue
    if not listing.contains(",{template},{name},faulty,") { faults.push((template, name)) }
  }

  faults.sorted().map(((template, name)) => unused(as_logged(name), as_logged(template))).join("")
}

fn as_logged(name: Str) -> Text { system.unquoted_line(name).unquoted() }

test "a damaged log gives a report or a refusal, and never a crash" (
  file: u8,
  position: u16,
  new_byte: u8?,
) with scenarios {
  log = Log.all[Int(file) % Log.all.size]
  var damaged = log.example().into_bytes()
  index = Int(position) % damaged.size
  if new_byte is some(byte) { damaged[index] = byte } else { damaged.truncate(index) }
  with_logs(example(), () => {
    write_log(log, damaged)
    result = run_command("report logs")
    if result.exit_code == 0 {
      expect result.stdout.starts_with("Logs end:")
      last = unused_in(read_file("logs/revisions.csv") else panic("the test wrote that log"))
      first = if damaged.ends_with("\n") { "" } else { cut_off(log) }
      if log == :views and has_lost_its_count(damaged.utf8_lossy()) {
        expect result.stderr.starts_with(first + no_count)
        expect result.stderr[first.size..].cut('\n').1 == last
      } else {
        expect result.stderr == first + last
      }
    } else {
      expect result.exit_code == 1 and result.stdout == ""
      expect result.stderr.starts_with("breakage: {log.file()}: ")
    }
  })
}

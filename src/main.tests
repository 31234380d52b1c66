// These tests run the real main on a simulated machine, which starts with the logs in example/.
import random
import tasks
import server/scenarios { CommandResult, main_host, read_file, run_command, write_file }
import ./histories { Event, History, cell, periods }
import ./model { World, escaped }
import ./report { Views }

const example = embed "../example/"

fn with_example(scene: fn()) {
  scenarios.run(main, autostart: false, () => {
    for (name, contents) in example { write_file("logs/{name}", contents) }

    scene()
  })
}

fn refused(message: Str, exit_code: u8 = 1) -> CommandResult {
  CommandResult { exit_code, stderr: "breakage: {message}\n" }
}

const noon = "2026-03-01T12:00:00Z"

const example_report: [u8] = embed "../example/report.txt"
const example_json: [u8] = embed "../example/report.json"

test "reports the example" with scenarios {
  with_example(() => {
    expect run_command("report logs") == CommandResult { stdout: example_report.utf8_lossy() }
    expect run_command("report logs --json") == CommandResult { stdout: example_json.utf8_lossy() }
  })
}

fn empty_the_logs() {
  write_file("logs/revisions.csv", "time,template,revision,status\n")
  write_file("logs/inclusions.csv", "time,page,change,template\n")
  write_file("logs/renderings.csv", "time,page\n")
  write_file("logs/views.csv", "time,page\n")
}

test "reports logs in which nothing happened" with scenarios {
  with_example(() => {
    empty_the_logs()
    expect run_command("report logs") == CommandResult { stdout: "The logs are empty.\n" }
  })
}

test "reports as JSON" with scenarios {
  expected = [
    `{"logs_end":NOON,"rendered_pages":1,"views":1,"affected_views":1,"unknown_views":0,`,
    `"broken_pages":[{"title":"Seine","affected_views":1,`,
    `"spells":[{"from":NOON,"until":null,"affected_views":1,`,
    `"stages":[{"rendered_at":NOON,"faults":[CAUSE]}]}],`,
    `"refresh":"blocked","blocked_by":[CAUSE]}]}`,
    "\n",
  ].join("")
    .replace("NOON", `"2026-03-01T12:00:00.000Z"`)
    .replace("CAUSE", `{"template":"Map","revision":"7","chain":["Seine","Map"]}`)
  with_example(() => {
    write_file("logs/revisions.csv", "time,template,revision,status\n{noon},Map,7,faulty\n")
    write_file("logs/inclusions.csv", "time,page,change,template\n{noon},Seine,add,Map\n")
    write_file("logs/renderings.csv", "time,page\n{noon},Seine\n")
    write_file("logs/views.csv", "time,page\n{noon},Seine\n")
    expect run_command("report logs --json") == CommandResult { stdout: expected }
  })
}

test "without a count, each row is one view" with scenarios {
  with_example(() => {
    write_file("logs/views.csv", "time,page\n{noon},Lyon\n{noon},Lyon\n{noon},Paris\n")
    expect run_command("report logs").stdout.contains("Views affected:    2 of 3\n")
  })
}

test "a count column in other capitals is refused, and not taken for one view a row"
    with scenarios {
  with_example(() => {
    write_file("logs/views.csv", "time,page,Count\n{noon},Lyon,50\n")
    expect run_command("report logs") == refused("views.csv: the column Count must be called count")

    write_file("logs/views.csv", "time,page,Count,count\n{noon},Lyon,50,7\n")
    expect run_command("report logs").stdout.contains("Views affected:    7 of 7\n")
  })
}

const no_count = "breakage: warning: views.csv has no column called count, so each row is one view."

test "without a count, the user is told which columns were ignored" with scenarios {
  with_example(() => {
    write_file("logs/views.csv", "time,views,page,agent\n{noon},900,Lyon,bot\n")
    result = run_command(each("report logs", "report logs --json"))
    expect result.exit_code == 0
    expect result.stderr == "{no_count} Ignored: \"views\", \"agent\"\n"

    write_file("logs/views.csv", "time,page,\"count\n\"\n{noon},Lyon,900\n")
    expect run_command("report logs").stderr.ends_with(`Ignored: "count\x0a"` + "\n")

    write_file("logs/views.csv", "time,\tpage \n{noon},Lyon\n")
    expect run_command("report logs").stderr == ""
  })
}

test "whatever their column is called, counts are never dropped without a word" (
  before: Text,
  word: u8,
  after: Text,
) with scenarios {
  column = cell(before + ["count", "Count", "views", ""][Int(word) % 4] + after)
  with_example(() => {
    write_file("logs/views.csv", "time,{column},page\n{noon},900,Lyon\n")
    result = run_command("report logs")
    if result.stdout.contains("Views affected:    900 of 900\n") {
      expect result.exit_code == 0 and result.stderr == ""
    } else {
      expect result.stderr.contains("views.csv") and result.stderr.lines().size == 1
    }
  })
}

fn example_log(name: Str) -> Text {
  (_, contents) = example.first_where(((each, _)) => each == name) else panic("no such example")
  contents.utf8_lossy()
}

fn unused(revision: Str, template: Str) -> Text {
  "breakage: warning: no rendering used faulty revision {revision} of {template} "
    + "(check its title, and where the renderings end)\n"
}

test "a title that's spelled differently doesn't give a silent all-clear" with scenarios {
  stdout = """
    Logs end:          2026-03-01T12:00:00Z
    Pages broken:      0 of 4 rendered
    Still broken:      0
    Views affected:    0 of 2,066
    Views not judged:  5, with no earlier rendering logged

    """
  stderr = unused("101", "template:Flag") + unused("205", "template:Map")
  with_example(() => {
    write_file("logs/revisions.csv", example_log("revisions.csv").replace("Template:", "template:"))
    expect run_command("report logs") == CommandResult { stdout, stderr }
    expect run_command("renderings logs").stderr == ""
  })
}

test "renderings that end too soon don't give a silent all-clear" with scenarios {
  stdout = `{"logs_end":"2026-03-01T12:00:00.000Z","rendered_pages":3,"views":2066,`
    + `"affected_views":0,"unknown_views":6,"broken_pages":[]}`
    + "\n"
  stderr = unused("101", "Template:Flag") + unused("205", "Template:Map")
  with_example(() => {
    write_file("logs/renderings.csv", example_log("renderings.csv").lines()[..4].join("\n") + "\n")
    expect run_command("report logs --json") == CommandResult { stdout, stderr }
  })
}

test "an unused faulty revision is named even if another of its template was used" with scenarios {
  more = """
    2026-03-01T11:01:00Z,Template:Flag,7003,faulty
    2026-03-01T11:02:00Z,Template:Flag,102,clean

    """
  with_example(() => {
    write_file("logs/revisions.csv", example_log("revisions.csv") + more)
    expect run_command("report logs") == CommandResult {
      stdout: example_report.utf8_lossy(),
      stderr: unused("7003", "Template:Flag"),
    }
  })
}

test "a refresh that's only advised doesn't use a revision" with scenarios {
  with_example(() => {
    write_file(
      "logs/revisions.csv",
      example_log("revisions.csv") + "{noon},Template:Map,206,faulty\n",
    )
    result = run_command("report logs")
    expect result.stdout.ends_with("  Seine > Template:Map, revision 206\n")
    expect result.stderr == unused("206", "Template:Map")
  })
}

test "a warning is one whole line, whatever a name holds" with scenarios {
  (given, written) = each<(Text, Text)>(
    ("\"A\r\n\u{1b}[2JB\"", `A\x0d\x0a\x1b[2JB`),
    ("A\u{85}\u{2028}B", `A\xc2\x85\xe2\x80\xa8B`),
    ("x".repeat(100_000), "x".repeat(100_000)),
  )
  with_example(() => {
    write_file(
      "logs/revisions.csv",
      "time,template,revision,status\n{noon},{given},{given},faulty\n",
    )
    expect run_command("report logs").stderr == unused(written, written)
  })
}

test "no warning is lost or repeated among thousands" with scenarios {
  names = List.filled_by(2000, i => "{i}")
  rows = names.map(name => "{noon},Unused,{name},faulty\n")
  with_example(() => {
    write_file("logs/revisions.csv", example_log("revisions.csv") + rows.join(""))
    expect run_command("report logs").stderr
      == names.sorted().map(name => unused(name, "Unused")).join("")
  })
}

fn cut_off(name: Str) -> Text {
  "breakage: warning: {name} doesn't end with a line break, so it may be cut off\n"
}

fn cut_the_log(name: Str, bytes: Int) {
  whole = example_log(name)
  write_file("logs/{name}", whole[..whole.size - bytes])
}

test "a log that's cut off in a row is still read, with a warning" with scenarios {
  stdout = """
    Logs end:          2026-03-01T12:00:00Z
    Pages broken:      2 of 4 rendered
    Still broken:      1
    Views affected:    1,290 of 2,066
    Views not judged:  6, with no earlier rendering logged

    Paris: 1,250 affected views
      Broken from 2026-03-01T10:05:00Z until 2026-03-01T11:20:00Z (1h 15m), 1,250 views
        2026-03-01T10:05:00Z  Paris > Template:Capitals > Template:Flag, revision 101
        2026-03-01T10:30:00Z  Paris > Template:City > Template:Flag, revision 101

    Lyon: 40 affected views
      Broken since 2026-03-01T10:45:00Z (1h 15m so far), 40 views
        2026-03-01T10:45:00Z  Lyon > Template:City > Template:Flag, revision 101

    Refresh now:
      Lyon

    """
  with_example(() => {
    cut_the_log("renderings.csv", 3)
    expect run_command("report logs")
      == CommandResult { stdout, stderr: cut_off("renderings.csv") + unused("205", "Template:Map") }

    // Asking for the lost page isn't a mistake in a log, and the warning says why it's missing.
    expect run_command("renderings logs --page Seine") == CommandResult {
      exit_code: 1,
      stderr: cut_off("renderings.csv") + "breakage: renderings.csv has no page called Seine\n",
    }
  })
}

test "`renderings` warns of the logs that it reads, and so not of the views" with scenarios {
  stdout = """
    time,page,template,revision,status,included_by
    2026-03-01T11:40:00Z,Seine,Seine,,unknown,
    2026-03-01T11:40:00Z,Seine,Template:Map,205,faulty,Seine

    """
  with_example(() => {
    cut_the_log("inclusions.csv", 1)
    cut_the_log("views.csv", 1)
    expect run_command("renderings logs --page Seine")
      == CommandResult { stdout, stderr: cut_off("inclusions.csv") }
  })
}

test "warnings come in order, even for lone headers, and never with a mistake" with scenarios {
  with_example(() => {
    cut_the_log("revisions.csv", 1)
    write_file("logs/inclusions.csv", "time,page,change,template")
    write_file("logs/renderings.csv", "time,page")
    write_file("logs/views.csv", "time,page,hits")
    result = run_command("report logs")
    expect result.exit_code == 0
    expect result.stderr
      == [
        cut_off("revisions.csv"),
        cut_off("inclusions.csv"),
        cut_off("renderings.csv"),
        cut_off("views.csv"),
        "{no_count} Ignored: \"hits\"\n",
        unused("101", "Template:Flag"),
        unused("205", "Template:Map"),
      ].join("")

    write_file("logs/views.csv", "time,page,count\n{noon},Lyon,")
    expect run_command("report logs")
      == refused("views.csv: line 2: count: is empty, but must be a whole number")
  })
}

test "a title can't control the terminal or forge a line" with scenarios {
  title = "\"A\u{1b}[2J\nB\""
  with_example(() => {
    empty_the_logs()
    write_file("logs/revisions.csv", "time,template,revision,status\n{noon},{title},1,faulty\n")
    write_file("logs/renderings.csv", "time,page\n{noon},{title}\n")
    expect run_command("report logs").stdout.lines().last() == "  A\u{fffd}[2J\u{fffd}B, revision 1"
  })
}

test "a bad count is refused, and no report is printed" with scenarios {
  (count, message) = each(
    ("", "count: is empty, but must be a whole number"),
    ("-1", "count: must be at least 0"),
    ("{Int.max_value()}", "the views add up to more than 9223372036854775807"),
  )
  with_example(() => {
    write_file("logs/views.csv", "time,page,count\n{noon},Lyon,1\n{noon},Rome,{count}\n")
    expect run_command("report logs") == refused("views.csv: line 3: {message}")
  })
}

test "lists the revisions in a page's renderings" with scenarios {
  expected = """
    time,page,template,revision,status,included_by
    2026-03-01T09:00:00Z,Lyon,Lyon,,unknown,
    2026-03-01T09:00:00Z,Lyon,Template:City,,unknown,Lyon
    2026-03-01T09:00:00Z,Lyon,Template:Flag,100,clean,Template:City
    2026-03-01T10:45:00Z,Lyon,Lyon,,unknown,
    2026-03-01T10:45:00Z,Lyon,Template:City,,unknown,Lyon
    2026-03-01T10:45:00Z,Lyon,Template:Flag,101,faulty,Template:City

    """
  with_example(() => {
    expect run_command("renderings logs --page Lyon") == CommandResult { stdout: expected }
    expect run_command("renderings logs").stdout.starts_with(expected)
    expect run_command("renderings logs --page Ly")
      == refused("renderings.csv has no page called Ly")
    expect run_command("renderings logs --page Template:City")
      == refused("renderings.csv has no page called Template:City")
    expect run_command("renderings logs --page Rome")
      == refused("renderings.csv has no page called Rome")
  })
}

test "reads CSV as spreadsheets and databases write it" with scenarios {
  with_example(() => {
    write_file(
      "logs/renderings.csv",
      "\u{feff}page,note, time\r\n\r\n\" Paris, Texas \",\"two\r\nlines\", 2026-03-01T13:00:00.5+01:00",
    )
    expect run_command("renderings logs").stdout.lines()[1..]
      == [`2026-03-01T12:00:00.500Z,"Paris, Texas","Paris, Texas",,unknown,`]
  })
}

test "a line break in a title is kept as it was written" with scenarios {
  (crlf, lf) = ("\"A\r\nB\"", "\"A\nB\"")
  with_example(() => {
    write_file("logs/renderings.csv", "time,page\n{noon},{crlf}\n{noon},{lf}\n")
    expect run_command("renderings logs").stdout.cut('\n').1
      == "{noon},{lf},{lf},,unknown,\n{noon},{crlf},{crlf},,unknown,\n"
  })
}

test "a time is printed as it was given, or else refused" with scenarios {
  (last_good, first_bad) = each(
    ("0000-01-01T00:00:00Z", "0000-01-01T00:59:59.999999+01:00"),
    ("9999-12-31T23:59:59.999999Z", "9999-12-31T23:00:00-01:00"),
  )
  with_example(() => {
    write_file("logs/renderings.csv", "time,page\n{last_good},A\n")
    expect run_command("renderings logs").stdout.lines()[1..] == ["{last_good},A,A,,unknown,"]

    write_file("logs/renderings.csv", "time,page\n{first_bad},A\n")
    expect run_command("renderings logs")
      == refused("renderings.csv: line 2: time: must be in the years 0 to 9999 in UTC")
  })
}

test "times in the same microsecond are one instant, in which edits come first" with scenarios {
  (rendered, edited) = ("2026-03-01T12:00:00.000000100Z", "2026-03-01T12:00:00.000000900Z")
  with_example(() => {
    write_file("logs/revisions.csv", "time,template,revision,status\n{edited},A,1,faulty\n")
    write_file("logs/renderings.csv", "time,page\n{rendered},A\n")
    expect run_command("renderings logs").stdout.lines()[1..] == ["{noon},A,A,1,faulty,"]
  })
}

test "a row can be longer than the reader's buffer" with scenarios {
  title = "x".repeat(300_000)
  with_example(() => {
    write_file("logs/renderings.csv", "time,page\n{noon},{title}\n{noon},y{title}")
    expect run_command("renderings logs").stdout.lines()[1..]
      == ["{noon},{title},{title},,unknown,", "{noon},y{title},y{title},,unknown,"]
  })
}

test "a mistake in a log is refused, with its place" with scenarios {
  bad_time = "time: must be a date and time, such as 2026-01-02T03:04:05Z"
  (name, contents, message) = each(
    ("renderings.csv", "", "the header has no column called time"),
    ("renderings.csv", "{noon},Paris\n", "the header has no column called time"),
    (
      "renderings.csv",
      "time,title\n{noon},Paris\n",
      "line 2: page: there's no column with this name (no field matches 'title')",
    ),
    (
      "renderings.csv",
      "time,page\n{noon},Paris\n2026-02-30T00:00:00Z,Paris\n",
      "line 3: {bad_time}",
    ),
    ("renderings.csv", "time,page\n2026-03-01T12:00:00,Paris\n", "line 2: {bad_time}"),
    ("renderings.csv", "time,page\n{noon}, \n", "line 2: page: can't be blank"),
    (
      "renderings.csv",
      "time,page\n{noon},Paris, Texas\n",
      "line 2: a row has a different number of cells than the header",
    ),
    ("renderings.csv", "time,page\n{noon},\"Paris\n{noon},Lyon\n", "line 2: a quote isn't closed"),
    (
      "renderings.csv",
      "time,page\n{noon}, \"Paris\"\n",
      "line 2: an unquoted cell contains a quote",
    ),
    ("renderings.csv", "time,page,id,id\n", "line 1: two columns have the same name"),
    ("renderings.csv", "time,page\r\n{noon},Paris\r", "line 2: a CR isn't followed by an LF"),
    (
      "inclusions.csv",
      "time,page,change,template\n{noon},A,drop,B\n",
      "line 2: change: must be one of the allowed values (add, remove)",
    ),
    (
      "revisions.csv",
      "time,template,revision,status\n{noon},A,1,\n",
      "line 2: status: is empty, but must be one of the allowed values (clean, faulty)",
    ),
    (
      "revisions.csv",
      "time,template,revision,status\n{noon},A,1,clean\n{noon},A,1,faulty\n",
      "line 3: A revision 1 is both faulty and clean",
    ),
  )
  with_example(() => {
    write_file("logs/{name}", contents)
    expect run_command("renderings logs") == refused("{name}: {message}")
  })
}

test "a bad row stops the report, wherever in whichever log it is" with scenarios {
  logs = example.filter(((name, _)) => name.ends_with(".csv"))
  (name, contents) = logs[each(0..logs.size)]
  text = contents.utf8_lossy()
  var lines = text.lines().map(line => copy line)
  index = each(1..lines.size)
  (_, some(other_cells)) = lines[index].cut(',') else panic("a row has several cells")
  (bad_row, reason) = each(
    ("noon,{other_cells}", "time: must be a date and time, such as 2026-01-02T03:04:05Z"),
    (copy noon, "a row has a different number of cells than the header"),
    ("\"{lines[index]}", "a quote isn't closed"),
  )
  lines[index] = bad_row
  with_example(() => {
    write_file("logs/{name}", lines.join("\n"))
    expect run_command("report logs") == refused("{name}: line {index + 1}: {reason}")
  })
}

test "a disk that fails never gives a shorter report" with scenarios {
  with_example(() => {
    var refusals = List<CommandResult>()
    loop {
      // Each run gets one call further before the disk fails, until a run makes no more calls.
      main_host().edit_disk(disk => disk.failing_calls = [refusals.size])
      result = run_command("report logs")
      if main_host().edit_disk(disk => not disk.failing_calls.is_empty()) {
        expect result == CommandResult { stdout: example_report.utf8_lossy() }
        break
      }

      refusals.push(result)
    }

    refusals.dedup()
    expect refusals == ["revisions", "inclusions", "renderings", "views"].map(
      name => refused("logs/{name}.csv: the system reported an error", 2)
    )
  })
}

test "a log that can't be read, or a wrong command line, exits with 2" with scenarios {
  with_example(() => {
    expect run_command("renderings elsewhere")
      == refused("elsewhere/revisions.csv: no such file or folder", 2)
    expect run_command("renderings").exit_code == 2
  })
}

// Logs of one day, whose rows begin with a time of day.
data Logs {
  revisions: List<Text> = [
    "10:00:00Z,Template:Flag,101,faulty",
    "11:00:00Z,Template:Flag,102,clean",
  ],
  flagged: List<Text>,  // The pages that include Template:Flag from 08:00.
  renderings: List<Text>,
  views: List<Text>,
}

fn write_log(name: Str, header: Str, rows: [Text]) {
  write_file("logs/{name}.csv", "{header}\n" + rows.map(row => "2026-03-01T{row}\n").join(""))
}

fn with_logs(logs: Logs, scene: fn()) {
  scenarios.run(main, autostart: false, () => {
    inclusions = logs.flagged.map(page => "08:00:00Z,{page},add,Template:Flag")
    write_log("revisions", "time,template,revision,status", logs.revisions)
    write_log("inclusions", "time,page,change,template", inclusions)
    write_log("renderings", "time,page", logs.renderings)
    write_log("views", "time,page,count", logs.views)
    scene()
  })
}

test "hourly counts give an estimate and its bounds, which can change the pages' order"
    with scenarios {
  logs = Logs {
    flagged: ["Paris", "Lyon", "Nice"],
    renderings: [
      "09:00:00Z,Paris", "10:15:00Z,Paris", "12:30:00Z,Paris", "09:00:00Z,Lyon", "10:05:00Z,Lyon",
      "11:00:00Z,Lyon", "09:00:00Z,Nice", "10:45:00Z,Nice",
    ],
    views: [
      "10:00:00Z,Paris,400", "11:00:00Z,Paris,1000", "12:00:00Z,Paris,200", "13:00:00Z,Paris,50",
      "10:00:00Z,Lyon,2400", "11:00:00Z,Lyon,900", "13:00:00Z,Nice,1",
    ],
  }

  hourly = """
    Logs end:          2026-03-01T14:00:00Z
    Pages broken:      3 of 3 rendered
    Still broken:      1
    Views affected:    about 3,601 (1,001 to 4,001) of 4,951

    Lyon: about 2,200 (0 to 2,400) affected views
      Broken from 2026-03-01T10:05:00Z until 2026-03-01T11:00:00Z (55m), about 2,200 (0 to 2,400) views
        2026-03-01T10:05:00Z  Lyon > Template:Flag, revision 101

    Paris: about 1,400 (1,000 to 1,600) affected views
      Broken from 2026-03-01T10:15:00Z until 2026-03-01T12:30:00Z (2h 15m), about 1,400 (1,000 to 1,600) views
        2026-03-01T10:15:00Z  Paris > Template:Flag, revision 101

    Nice: 1 affected view
      Broken since 2026-03-01T10:45:00Z (3h 15m so far), 1 view
        2026-03-01T10:45:00Z  Nice > Template:Flag, revision 101

    Refresh now:
      Nice

    """
  instant = """
    Logs end:          2026-03-01T13:00:00Z
    Pages broken:      3 of 3 rendered
    Still broken:      1
    Views affected:    1,201 of 4,951

    Paris: 1,200 affected views
      Broken from 2026-03-01T10:15:00Z until 2026-03-01T12:30:00Z (2h 15m), 1,200 views
        2026-03-01T10:15:00Z  Paris > Template:Flag, revision 101

    Nice: 1 affected view
      Broken since 2026-03-01T10:45:00Z (2h 15m so far), 1 view
        2026-03-01T10:45:00Z  Nice > Template:Flag, revision 101

    Lyon: 0 affected views
      Broken from 2026-03-01T10:05:00Z until 2026-03-01T11:00:00Z (55m), 0 views
        2026-03-01T10:05:00Z  Lyon > Template:Flag, revision 101

    Refresh now:
      Nice

    """
  with_logs(logs, () => {
    expect run_command("report logs --period 1h") == CommandResult { stdout: hourly }
    expect run_command("report logs") == CommandResult { stdout: instant }
  })
}

test "a row that touches two spells is in the most of each, but once in the page's" with scenarios {
  logs = Logs {
    revisions: [
      "10:10:00Z,Template:Flag,101,faulty", "10:20:00Z,Template:Flag,100,clean",
      "10:40:00Z,Template:Flag,101,faulty", "12:00:00Z,Template:Flag,100,clean",
    ],
    flagged: ["Paris"],
    renderings: [
      "09:00:00Z,Paris", "10:10:00Z,Paris", "10:20:00Z,Paris", "10:40:00Z,Paris", "12:00:00Z,Paris",
    ],
    views: ["10:00:00Z,Paris,600", "11:00:00Z,Paris,30", "12:00:00Z,Paris,7"],
  }

  expected = [
    `{"logs_end":"DAY13:00:00.000Z","rendered_pages":1,"views":637,`,
    `"affected_views":{"least":30,"estimate":330,"most":630},`,
    `"unknown_views":{"least":0,"estimate":0,"most":0},`,
    `"broken_pages":[{"title":"Paris","affected_views":{"least":30,"estimate":330,"most":630},`,
    `"spells":[{"from":"DAY10:10:00.000Z","until":"DAY10:20:00.000Z",`,
    `"affected_views":{"least":0,"estimate":100,"most":600},`,
    `"stages":[{"rendered_at":"DAY10:10:00.000Z","faults":[CAUSE]}]},`,
    `{"from":"DAY10:40:00.000Z","until":"DAY12:00:00.000Z",`,
    `"affected_views":{"least":30,"estimate":230,"most":630},`,
    `"stages":[{"rendered_at":"DAY10:40:00.000Z","faults":[CAUSE]}]}],`,
    `"refresh":"not_needed","blocked_by":[]}]}`,
    "\n",
  ].join("")
    .replace("DAY", "2026-03-01T")
    .replace(
      "CAUSE",
      `{"template":"Template:Flag","revision":"101","chain":["Paris","Template:Flag"]}`,
    )
  with_logs(logs, () => {
    expect run_command("report logs --period 60m --json") == CommandResult { stdout: expected }
  })
}

test "a period that's off by a microsecond isn't wholly in a spell" with scenarios {
  logs = Logs {
    flagged: ["Paris", "Lyon"],
    renderings: [
      "09:00:00Z,Paris", "10:00:00Z,Paris", "10:30:00Z,Paris", "11:00:00Z,Paris", "09:00:00Z,Lyon",
      "10:00:00Z,Lyon", "11:00:00Z,Lyon",
    ],
    views: [
      "09:00:00Z,Paris,1", "10:00:00Z,Paris,20", "10:00:00Z,Paris,300", "11:00:00Z,Paris,4000",
      "09:00:00.000001Z,Lyon,5", "10:00:00.000001Z,Lyon,60",
    ],
  }

  expected = """
    Logs end:          2026-03-01T12:00:00Z
    Pages broken:      2 of 2 rendered
    Still broken:      0
    Views affected:    about 380 (320 to 385) of 4,386

    Paris: 320 affected views
      Broken from 2026-03-01T10:00:00Z until 2026-03-01T11:00:00Z (1h), 320 views
        2026-03-01T10:00:00Z  Paris > Template:Flag, revision 101

    Lyon: about 60 (0 to 65) affected views
      Broken from 2026-03-01T10:00:00Z until 2026-03-01T11:00:00Z (1h), about 60 (0 to 65) views
        2026-03-01T10:00:00Z  Lyon > Template:Flag, revision 101

    """
  with_logs(logs, () => {
    expect run_command("report logs --period 3600s") == CommandResult { stdout: expected }
  })
}

test "each estimate is rounded by itself, and pages that tie go by title" with scenarios {
  logs = Logs {
    flagged: ["Arles", "Brest", "Caen"],
    renderings: ["10:30:00Z,Arles", "10:20:00Z,Brest", "10:15:00Z,Caen"],
    views: ["10:00:00Z,Caen,1", "10:00:00Z,Brest,1", "10:00:00Z,Arles,1", "10:00:00Z,Dijon,3"],
  }

  expected = """
    Logs end:          2026-03-01T11:00:00Z
    Pages broken:      3 of 3 rendered
    Still broken:      3
    Views affected:    about 2 (0 to 3) of 6
    Views not judged:  about 4 (3 to 6), with no earlier rendering logged

    Arles: about 1 (0 to 1) affected views
      Broken since 2026-03-01T10:30:00Z (30m so far), about 1 (0 to 1) views
        2026-03-01T10:30:00Z  Arles > Template:Flag, revision 101

    Brest: about 1 (0 to 1) affected views
      Broken since 2026-03-01T10:20:00Z (40m so far), about 1 (0 to 1) views
        2026-03-01T10:20:00Z  Brest > Template:Flag, revision 101

    Caen: about 1 (0 to 1) affected views
      Broken since 2026-03-01T10:15:00Z (45m so far), about 1 (0 to 1) views
        2026-03-01T10:15:00Z  Caen > Template:Flag, revision 101

    Refresh now:
      Arles
      Brest
      Caen

    """
  with_logs(logs, () => {
    expect run_command("report logs --period 1h") == CommandResult { stdout: expected }
  })
}

test "an estimate is exact for a huge count" with scenarios {
  logs = Logs {
    flagged: ["Paris"],
    renderings: ["00:00:00Z,Paris", "10:00:00Z,Paris", "18:00:00Z,Paris"],
    views: ["00:00:00Z,Paris,9000000000000000002"],
  }

  expected = """
    Logs end:          2026-03-02T00:00:00Z
    Pages broken:      1 of 1 rendered
    Still broken:      0
    Views affected:    about 3,000,000,000,000,000,001 (0 to 9,000,000,000,000,000,002) of 9,000,000,000,000,000,002

    Paris: about 3,000,000,000,000,000,001 (0 to 9,000,000,000,000,000,002) affected views
      Broken from 2026-03-01T10:00:00Z until 2026-03-01T18:00:00Z (8h), about 3,000,000,000,000,000,001 (0 to 9,000,000,000,000,000,002) views
        2026-03-01T10:00:00Z  Paris > Template:Flag, revision 101

    """
  with_logs(logs, () => {
    expect run_command("report logs --period 1d") == CommandResult { stdout: expected }
  })
}

test "a wrong period is a wrong command line" with scenarios {
  with_example(() => {
    result = run_command("report logs --period={each("0h", "367d", "1", "1h30m", "")}")
    expect result.exit_code == 2 and result.stdout == ""
    expect result.stderr.contains("--period") and result.stderr.contains("from 1s to 366d")
    expect run_command("report logs --period 0h").exit_code == 2
    expect run_command("report logs --period").exit_code == 2
    expect run_command("renderings logs --period 1h").exit_code == 2
  })
}

test "a period that ends after the year 9999 is refused" with scenarios {
  last_row = each("23:30:00Z,Paris,1", "23:00:00Z,Paris,1", "23:00:00Z,Paris,0")
  with_example(() => {
    write_file("logs/views.csv", "time,page,count\n{noon},Paris,400\n9999-12-31T{last_row}\n")
    expect run_command("report logs --period 1h")
      == refused("views.csv: line 3: the row's period ends after the year 9999")

    write_file("logs/views.csv", "time,page\n9999-12-31T22:59:59.999999Z,Paris\n")
    expect run_command("report logs --period 1h").stdout.lines()[0]
      == "Logs end:          9999-12-31T23:59:59.999999Z"

    write_file("logs/views.csv", "time,page\n9999-12-31T23:59:59.999999Z,Paris\n")
    expect run_command("report logs").exit_code == 0
  })
}

test "--top shows the worst-hit pages, and sums up the rest if there are any" with scenarios {
  logs = Logs {
    revisions: [
      "10:00:00Z,Template:Flag,101,faulty", "11:00:00Z,Template:Flag,102,clean",
      "12:00:00Z,Template:Flag,101,faulty", "12:30:00Z,Template:Flag,102,clean",
    ],
    flagged: ["Paris", "Lyon", "Nice", "Metz", "Rouen"],
    renderings: [
      "10:15:00Z,Paris", "11:15:00Z,Paris", "10:15:00Z,Lyon", "11:15:00Z,Lyon", "10:15:00Z,Nice",
      "11:15:00Z,Nice", "10:15:00Z,Metz", "11:15:00Z,Metz", "12:10:00Z,Paris", "12:40:00Z,Paris",
      "09:00:00Z,Rouen",
    ],
    views: [
      "10:30:00Z,Metz,45", "10:30:00Z,Nice,1000", "10:30:00Z,Lyon,1500", "10:30:00Z,Paris,900",
      "12:20:00Z,Paris,1100", "11:30:00Z,Nice,70", "10:30:00Z,Rouen,9000",
    ],
  }

  first_two = """
    Logs end:          2026-03-01T12:40:00Z
    Pages broken:      4 of 5 rendered
    Still broken:      0
    Views affected:    4,545 of 13,615

    Paris: 2,000 affected views
      Broken from 2026-03-01T10:15:00Z until 2026-03-01T11:15:00Z (1h), 900 views
        2026-03-01T10:15:00Z  Paris > Template:Flag, revision 101
      Broken from 2026-03-01T12:10:00Z until 2026-03-01T12:40:00Z (30m), 1,100 views
        2026-03-01T12:10:00Z  Paris > Template:Flag, revision 101

    Lyon: 1,500 affected views
      Broken from 2026-03-01T10:15:00Z until 2026-03-01T11:15:00Z (1h), 1,500 views
        2026-03-01T10:15:00Z  Lyon > Template:Flag, revision 101

    """
  last_two = """
    Nice: 1,000 affected views
      Broken from 2026-03-01T10:15:00Z until 2026-03-01T11:15:00Z (1h), 1,000 views
        2026-03-01T10:15:00Z  Nice > Template:Flag, revision 101

    Metz: 45 affected views
      Broken from 2026-03-01T10:15:00Z until 2026-03-01T11:15:00Z (1h), 45 views
        2026-03-01T10:15:00Z  Metz > Template:Flag, revision 101

    """
  with_logs(logs, () => {
    expect run_command("report logs --top {each("2", "002")}") == CommandResult {
      stdout: "{first_two}\nNot shown: 2 more pages, with 1,045 affected views\n",
    }

    expect run_command("report logs --top {each("4", "5", "1000000000")}")
      == CommandResult { stdout: "{first_two}\n{last_two}" }
  })
}

test "a tie at the cut goes by title" with scenarios {
  logs = Logs {
    flagged: ["Brest", "Arles"],
    renderings: ["10:15:00Z,Brest", "11:15:00Z,Brest", "10:15:00Z,Arles", "11:15:00Z,Arles"],
    views: ["10:30:00Z,Brest,1", "10:30:00Z,Arles,1"],
  }

  expected = """
    Logs end:          2026-03-01T11:15:00Z
    Pages broken:      2 of 2 rendered
    Still broken:      0
    Views affected:    2 of 2

    Arles: 1 affected view
      Broken from 2026-03-01T10:15:00Z until 2026-03-01T11:15:00Z (1h), 1 view
        2026-03-01T10:15:00Z  Arles > Template:Flag, revision 101

    Not shown: 1 more page, with 1 affected view

    """
  with_logs(logs, () => {
    expect run_command("report logs --top 1") == CommandResult { stdout: expected }
  })
}

// The pages' own estimates add up to 3, and the total's less Paris's is 1.
test "the estimate for the pages not shown is rounded once" with scenarios {
  logs = Logs {
    flagged: ["Paris", "Arles", "Brest", "Caen"],
    renderings: [
      "09:00:00Z,Paris", "10:15:00Z,Paris", "09:00:00Z,Arles", "10:30:00Z,Arles", "11:00:00Z,Arles",
      "09:00:00Z,Brest", "10:20:00Z,Brest", "11:00:00Z,Brest", "09:00:00Z,Caen", "10:15:00Z,Caen",
      "11:00:00Z,Caen",
    ],
    views: ["10:00:00Z,Paris,402", "10:00:00Z,Caen,1", "10:00:00Z,Brest,1", "10:00:00Z,Arles,1"],
  }

  expected = """
    Logs end:          2026-03-01T11:00:00Z
    Pages broken:      4 of 4 rendered
    Still broken:      1
    Views affected:    about 303 (0 to 405) of 405

    Paris: about 302 (0 to 402) affected views
      Broken since 2026-03-01T10:15:00Z (45m so far), about 302 (0 to 402) views
        2026-03-01T10:15:00Z  Paris > Template:Flag, revision 101

    Not shown: 3 more pages, with about 2 (0 to 3) affected views

    Refresh now:
      Paris

    """
  with_logs(logs, () => {
    expect run_command("report logs --top 1 --period 1h") == CommandResult { stdout: expected }
  })
}

test "pages not shown are counted even if they had no affected views" with scenarios {
  logs = Logs {
    flagged: ["Paris", "Lyon", "Nice"],
    renderings: [
      "10:15:00Z,Paris", "11:15:00Z,Paris", "10:15:00Z,Lyon", "11:15:00Z,Lyon", "10:15:00Z,Nice",
      "11:15:00Z,Nice",
    ],
    views: ["10:30:00Z,Paris,12", "11:15:00Z,Lyon,800"],
  }

  expected = """
    Logs end:          2026-03-01T11:45:00Z
    Pages broken:      3 of 3 rendered
    Still broken:      0
    Views affected:    12 of 812

    Paris: 12 affected views
      Broken from 2026-03-01T10:15:00Z until 2026-03-01T11:15:00Z (1h), 12 views
        2026-03-01T10:15:00Z  Paris > Template:Flag, revision 101

    Not shown: 2 more pages, with 0 affected views

    """
  with_logs(logs, () => {
    expect run_command("report logs --period 30m --top 1") == CommandResult { stdout: expected }
  })
}

test "a page that isn't shown is still listed if it needs a refresh" with scenarios {
  (before_lyon, _) = example_report.utf8_lossy().cut_text("Lyon: ")
  ending = """
    Not shown: 2 more pages, with 41 affected views

    Refresh now:
      Lyon

    Refresh once these faults are mended:
      Seine > Template:Map, revision 205

    """
  with_example(() => {
    expect run_command("report logs --top 1") == CommandResult { stdout: before_lyon + ending }
  })
}

// Runs the command with 2 MB of memory, and expects what it prints with no limit.
fn expect_it_takes_little_memory(command: Str, write_logs: fn()) {
  var expected = CommandResult {}
  scenarios.run(main, autostart: false, () => {
    write_logs()
    expected = run_command(command)
    expect expected.exit_code == 0
  })

  scenarios.run(main_in_little_memory, autostart: false, () => {
    write_logs()
    expect run_command(command) == expected
  })
}

fn main_in_little_memory() -> u8 {
  tasks.isolated(limits: tasks.Limits { memory: 2 << 20 }, () => main()) catch _ { 102 }
}

// Every page includes Nav, which includes the flags. Flag i is faulty from hour 1 + i mod `hours`,
// and all are mended an hour after the last. Each page is rendered in every hour, up to that one.
fn write_flags(pages: Int, flags: Int, hours: Int) {
  var revisions = List<Text>(), inclusions = List<Text>(), renderings = List<Text>()
  for i in 0..flags {
    revisions.push("{(1 + i % hours).zero_pad(2)}:00:00Z,Template:Flag {i},1,faulty")
    revisions.push("{(1 + hours).zero_pad(2)}:00:00Z,Template:Flag {i},2,clean")
    inclusions.push("00:00:00Z,Template:Nav,add,Template:Flag {i}")
  }

  for i in 0..pages {
    inclusions.push("00:00:00Z,Page {i},add,Template:Nav")
    for hour in 1..=hours + 1 { renderings.push("{hour.zero_pad(2)}:30:00Z,Page {i}") }
  }

  write_log("revisions", "time,template,revision,status", revisions)
  write_log("inclusions", "time,page,change,template", inclusions)
  write_log("renderings", "time,page", renderings)
  write_log("views", "time,page,count", [])
}

test "--top takes little memory for many pages with many faults" with scenarios {
  expect_it_takes_little_memory(
    "report logs --top 1",
    () => write_flags(pages: 100, flags: 200, hours: 10),
  )
}

fn at_second(second: Int) -> Text {
  "01:{(second / 60).zero_pad(2)}:{(second % 60).zero_pad(2)}Z"
}

// Only Lead is viewed, and it has one short chain. The other pages, whether there's one or
// hundreds, have 400 renderings whose faults all differ, and whose chains are many or long. They
// may each have one spell or many, and all could be refreshed at the end.
fn write_hidden_chains(seed: u64) {
  var rng = random.new(seed)
  (pages, depth, is_flapping) =
    (1 + rng.below([1, 10, 400][rng.below(3)]), rng.below(60), rng.below(2) == 0)
  (rounds, flags) = (400 / pages, 600 / (depth + 4))
  var revisions: List<Text> = ["00:00:00Z,Lead,1,faulty"]
  var inclusions = List.filled_by(depth, i => "00:00:00Z,Layer {i},add,Layer {i + 1}")
  var renderings: List<Text> = ["00:00:00Z,Lead"]
  for i in 0..flags {
    revisions.push("00:00:00Z,Flag {i},1,faulty")
    inclusions.push("00:00:00Z,Layer {depth},add,Flag {i}")
  }

  for round in 0..rounds {
    revisions.push("{at_second(2 * round)},Flag 0,{round},faulty")
    inclusions.push("{at_second(2 * round)},Nav,add,Layer 0")
    inclusions.push("{at_second(2 * round + 1)},Nav,remove,Layer 0")
  }

  for i in 0..pages {
    inclusions.push("00:00:00Z,Page {i},add,Nav")
    for second in 0..2 * rounds {
      if is_flapping or second % 2 == 0 { renderings.push("{at_second(second)},Page {i}") }
    }
  }

  write_log("revisions", "time,template,revision,status", revisions)
  write_log("inclusions", "time,page,change,template", inclusions)
  write_log("renderings", "time,page", renderings)
  write_log("views", "time,page,count", ["00:00:00Z,Lead,5"])
}

test "whatever the chains of the pages not shown, they aren't kept" (seed: u64, has_period: Bool)
    with scenarios {
  command = "report logs --top 1{if has_period { " --period 1h" } else { "" }}"
  expect_it_takes_little_memory(command, () => write_hidden_chains(seed))
}

test "the page that --top shows has each of its stages" with scenarios {
  expected = """
    Logs end:          2026-03-01T04:30:00Z
    Pages broken:      3 of 3 rendered
    Still broken:      0
    Views affected:    21 of 121

    Page 2: 9 affected views
      Broken from 2026-03-01T01:30:00Z until 2026-03-01T04:30:00Z (3h), 9 views
        2026-03-01T01:30:00Z  Page 2 > Template:Nav > Template:Flag 0, revision 1
        2026-03-01T02:30:00Z  Page 2 > Template:Nav > Template:Flag 0, revision 1
        2026-03-01T02:30:00Z  Page 2 > Template:Nav > Template:Flag 1, revision 1
        2026-03-01T03:30:00Z  Page 2 > Template:Nav > Template:Flag 0, revision 1
        2026-03-01T03:30:00Z  Page 2 > Template:Nav > Template:Flag 1, revision 1
        2026-03-01T03:30:00Z  Page 2 > Template:Nav > Template:Flag 2, revision 1

    Not shown: 2 more pages, with 12 affected views

    """
  scenarios.run(main, autostart: false, () => {
    write_flags(pages: 3, flags: 3, hours: 3)
    write_log("views", "time,page,count", [
      "02:00:00Z,Page 0,5",
      "02:00:00Z,Page 1,7",
      "04:29:00Z,Page 2,9",
      "04:30:00Z,Page 1,100",
    ])
    expect run_command("report logs --top 1") == CommandResult { stdout: expected }
  })
}

fn paris_and_lyon(take views: List<Text>) -> Logs {
  Logs {
    flagged: ["Paris", "Lyon"],
    renderings: ["10:15:00Z,Paris", "11:15:00Z,Paris", "10:15:00Z,Lyon", "11:15:00Z,Lyon"],
    views,
  }
}

test "a wrong --top, or one with --json, is a wrong command line" with scenarios {
  (arguments, reason) = each(
    ("report logs --top 0", "from 1 to 1000000000"),
    ("report logs --top -1", "from 1 to 1000000000"),
    ("report logs --top", "needs a value"),
    ("report logs --top 1 --json", "can't be used with --json"),
    ("report logs --json --top 1000000000", "can't be used with --json"),
    ("renderings logs --top 1", "unknown option"),
  )
  with_logs(paris_and_lyon(["10:30:00Z,Paris,400"]), () => {
    result = run_command(arguments)
    expect result.exit_code == 2 and result.stdout == ""
    expect result.stderr.contains("--top") and result.stderr.contains(reason)
  })
}

test "a mistake in a row of a page that wouldn't be shown still stops the command" with scenarios {
  with_logs(paris_and_lyon(["10:30:00Z,Paris,400", "10:30:00Z,Lyon,few"]), () => {
    expect run_command("report logs --top 1")
      == refused("views.csv: line 3: count: must be a whole number")
  })
}

test "a subpage that's swapped out and back is used just while it's included" with scenarios {
  logs = Logs {
    revisions: ["00:00:00Z,Template:Today/2,1,faulty"],
    flagged: [],
    renderings: [
      "05:59:59Z,Main", "06:00:00Z,Main", "11:59:59Z,Main", "12:00:00Z,Main", "17:59:59Z,Main",
      "18:00:00Z,Main",
    ],
    views: ["05:59:59Z,Main,1", "06:00:00Z,Main,10", "12:00:00Z,Main,100", "19:00:00Z,Main,1000"],
  }

  inclusions: List<Text> = [
    "00:00:00Z,Main,add,Template:Today", "00:00:00Z,Template:Today,add,Template:Today/1",
    "06:00:00Z,Template:Today,remove,Template:Today/1",
    "06:00:00Z,Template:Today,add,Template:Today/2",
    "12:00:00Z,Template:Today,remove,Template:Today/2",
    "12:00:00Z,Template:Today,add,Template:Today/3",
    "18:00:00Z,Template:Today,remove,Template:Today/3",
    "18:00:00Z,Template:Today,add,Template:Today/2",
  ]
  expected = """
    Logs end:          2026-03-01T19:00:00Z
    Pages broken:      1 of 1 rendered
    Still broken:      1
    Views affected:    1,010 of 1,111

    Main: 1,010 affected views
      Broken from 2026-03-01T06:00:00Z until 2026-03-01T12:00:00Z (6h), 10 views
        2026-03-01T06:00:00Z  Main > Template:Today > Template:Today/2, revision 1
      Broken since 2026-03-01T18:00:00Z (1h so far), 1,000 views
        2026-03-01T18:00:00Z  Main > Template:Today > Template:Today/2, revision 1

    Refresh once these faults are mended:
      Main > Template:Today > Template:Today/2, revision 1

    """
  with_logs(logs, () => {
    write_log("inclusions", "time,page,change,template", inclusions)
    expect run_command("report logs") == CommandResult { stdout: expected }
  })
}

fn expect_the_model_agrees(history: History) {
  world = World.after(history)
  scenarios.run(main, autostart: false, () => {
    for (name, contents) in history.logs() { write_file("logs/{name}", contents) }

    stderr = world.warnings()
    expect run_command("report logs") == CommandResult { stdout: world.text(), stderr }
    expect run_command("report logs --json")
      == CommandResult { stdout: "{json.encode(world.report())}\n", stderr }
    expect run_command("renderings logs")
      == CommandResult { stdout: world.listing(history.titles), stderr: world.listing_warnings() }
  })
}

test "matches the model" (events: List<Event>, seed: u64) with scenarios {
  expect_the_model_agrees(History.of(events, seed))
}

test "matches the model in a busy wiki" (seed: u64) with scenarios {
  expect_the_model_agrees(History.busy(seed))
}

// A quick run tries few seeds, so these are always tried, and are known to fill every part of a
// report.
const steady_seeds = 40

test "matches the model on the steady seeds" with scenarios {
  expect_the_model_agrees(History.busy(u64(each(0..steady_seeds))))
}

test "the steady seeds reach the rarer parts of a report" {
  reports = List.filled_by(steady_seeds, seed => World.after(History.busy(u64(seed))).report())
  pages =
    reports.filter(found => found.broken_pages.size >= 4).flat_map(found => found.broken_pages)
  spells = pages.flat_map(page => page.spells)
  expect pages.any(page => page.refresh == :not_needed)
  expect pages.any(page => page.refresh == :would_mend)
  expect pages.any(page => page.blocked_by.size > 1)
  expect pages.any(page => page.spells.size > 1)
  expect spells.any(spell => spell.stages.size > 2)
  expect spells.any(spell => spell.stages.any(stage => stage.faults.size > 2))
}

// This goes by what the two commands print, and not by the model.
test "each faulty revision is in a listed rendering or in a warning, and never both" (seed: u64)
    with scenarios {
  history = History.busy(seed)
  scenarios.run(main, autostart: false, () => {
    for (name, contents) in history.logs() { write_file("logs/{name}", contents) }

    listing = run_command("renderings logs").stdout
    warnings = run_command("report logs --top 1").stderr
    for event in history.events {
      :save(number) = event.action else continue
      (title, revision) = (history.title(event.page), event.revision(number))
      is_listed = listing.contains(",{cell(title)},{cell(revision.name)},faulty,")
      is_named = warnings.contains(unused(revision.name, escaped(title)))
      expect Int(is_listed) + Int(is_named) == Int(revision.status == "faulty")
    }
  })
}

const end_of_9999 = Moment.from_seconds(253_402_300_799) + 999_999us

fn ends_too_late(found: Report) -> Bool { found.logs_end is some(end) and end > end_of_9999 }

fn expect_the_model_agrees_on_periods(history: History, option: Str, period: Duration) {
  world = World.after(history, period)
  scenarios.run(main, autostart: false, () => {
    for (name, contents) in history.logs() { write_file("logs/{name}", contents) }

    as_text = run_command("report logs --period {option}")
    as_json = run_command("report logs --json --period {option}")
    if ends_too_late(world.report()) {
      expect as_text == as_json and as_text.exit_code == 1 and as_text.stdout == ""
      expect as_text.stderr.ends_with(": the row's period ends after the year 9999\n")
    } else {
      stderr = world.warnings()
      expect as_text == CommandResult { stdout: world.text(), stderr }
      expect as_json == CommandResult { stdout: "{json.encode(world.report())}\n", stderr }
    }
  })
}

test "matches the model with a period" (events: List<Event>, seed: u64, choice: u8) with scenarios {
  (option, period) = periods[Int(choice) % periods.size]
  expect_the_model_agrees_on_periods(History.of(events, seed), option, period)
}

test "matches the model in a busy wiki with any period" (seed: u64, number: u32) with scenarios {
  seconds = 1 + Int(number) % 31_622_400
  expect_the_model_agrees_on_periods(History.busy(seed), "{seconds}s", 1s * seconds)
}

test "matches the model on the steady seeds with periods" with scenarios {
  seed = each(0..2 * steady_seeds)
  (option, period) = periods[seed % periods.size]
  expect_the_model_agrees_on_periods(History.busy(u64(seed)), option, period)
}

fn most_of(views: Views) -> Int { views.figures().most }

test "the steady seeds reach the rarer figures" {
  reports = List
    .filled_by(
      2 * steady_seeds,
      seed => World.after(History.busy(u64(seed)), periods[seed % periods.size].1).report(),
    )
    .filter(found => not ends_too_late(found))
  pages = reports.flat_map(found => found.broken_pages)
  expect reports.size < 2 * steady_seeds
  expect reports.any(
    found => 0 < found.unknown_views.figures().least < most_of(found.unknown_views)
  )
  expect pages.any(page => 0 < page.affected_views.figures().least < most_of(page.affected_views))
  expect pages.any(
    page => page.spells.sum(spell => most_of(spell.affected_views)) > most_of(page.affected_views)
  )
}

// A history has five pages, so this tries every place for the cut.
fn expect_the_model_agrees_on_top(history: History, options: Str = "", period: Duration? = none) {
  world = World.after(history, period)
  scenarios.run(main, autostart: false, () => {
    for (name, contents) in history.logs() { write_file("logs/{name}", contents) }

    for top in 1..=5 {
      result = run_command("report logs --top {top}{options}")
      if ends_too_late(world.report()) {
        expect result.exit_code == 1 and result == run_command("report logs{options}")
      } else {
        expect result == CommandResult { stdout: world.text(top), stderr: world.warnings() }
      }
    }
  })
}

test "matches the model with --top" (events: List<Event>, seed: u64) with scenarios {
  expect_the_model_agrees_on_top(History.of(events, seed))
}

test "matches the model in a busy wiki with --top and a period" (seed: u64, choice: u8)
    with scenarios {
  (option, period) = periods[Int(choice) % periods.size]
  expect_the_model_agrees_on_top(History.busy(seed), " --period {option}", period)
}

test "matches the model on the steady seeds with --top" with scenarios {
  seed = each(0..steady_seeds)
  (option, period) = periods[seed % periods.size]
  expect_the_model_agrees_on_top(History.busy(u64(seed)))
  expect_the_model_agrees_on_top(History.busy(u64(seed)), " --period {option}", period)
}

test "wherever in a row a log is cut off, it's refused or there's a warning" with scenarios {
  name = each("revisions.csv", "inclusions.csv", "renderings.csv", "views.csv")
  whole = example_log(name)
  with_example(() => {
    for size in 0..=whole.size {
      write_file("logs/{name}", whole[..size])
      result = run_command("report logs")
      if result.exit_code == 0 {
        expect result.stderr.contains(cut_off(name)) == not whole[..size].ends_with("\n")
      } else {
        expect result.stderr.starts_with("breakage: {name}: ") and result.stderr.lines().size == 1
      }
    }
  })
}

fn has_lost_its_count(views: Str) -> Bool {
  views.lines()[0].strip_prefix("time,page,") is some(column) and column != "count"
}

// The warnings for the faulty revisions in a log with no quotes that `renderings` doesn't list.
fn unused_in(revisions: Str) -> Text {
  listing = run_command("renderings logs").stdout
  var faults = List<(Text, Text)>()
  for line in revisions.lines() {
    [_, template, name, "faulty"] =
      line.split(',').map(text => text.trim_chars(" ").trim_chars("\t")) else continue
    if not listing.contains(",{template},{name},faulty,") { faults.push((template, name)) }
  }

  faults.sorted().map(((template, name)) => unused(as_logged(name), as_logged(template))).join("")
}

fn as_logged(name: Str) -> Text { system.unquoted_line(name).unquoted() }

test "a damaged log gives a report or a refusal, and never a crash" (
  file: u8,
  position: u16,
  new_byte: u8?,
) with scenarios {
  logs = example.filter(((name, _)) => name.ends_with(".csv"))
  (name, contents) = logs[Int(file) % logs.size]
  var damaged = copy contents
  index = Int(position) % damaged.size
  if new_byte is some(byte) { damaged[index] = byte } else { damaged.truncate(index) }
  with_example(() => {
    write_file("logs/{name}", damaged)
    result = run_command("report logs")
    if result.exit_code == 0 {
      expect result.stdout.starts_with("Logs end:")
      last = unused_in(read_file("logs/revisions.csv") else panic("the test wrote that log"))
      first = if damaged.ends_with("\n") { "" } else { cut_off(name) }
      if name == "views.csv" and has_lost_its_count(damaged.utf8_lossy()) {
        expect result.stderr.starts_with(first + no_count)
        expect result.stderr[first.size..].cut('\n').1 == last
      } else {
        expect result.stderr == first + last
      }
    } else {
      expect result.exit_code == 1 and result.stdout == ""
      expect result.stderr.starts_with("breakage: {name}: ")
    }
  })
}

// These tests run the real main on a simulated machine.
import random
import tasks
import server/scenarios { CommandResult, main_host, read_file, run_command, write_file }
import ./fixtures { Day, Log, Logs, example, example_json, example_report, flagged, noon }
import ./histories { Event, History, cell, periods }
import ./model { World, escaped }
import ./report { Views }

// Runs the scene on a machine that has these files in its folder `logs`.
pub fn with_logs(logs: Logs, scene: fn()) {
  scenarios.run(main, autostart: false, () => write_logs_and(logs, scene))
}

// The same, on a machine where the program has 2 MB of memory.
pub fn with_logs_in_little_memory(logs: Logs, scene: fn()) {
  scenarios.run(main_in_little_memory, autostart: false, () => write_logs_and(logs, scene))
}

fn main_in_little_memory() -> u8 {
  tasks.isolated(limits: tasks.Limits { memory: 2 << 20 }, () => main()) catch _ { 102 }
}

fn write_logs_and(logs: Logs, scene: fn()) {
  for (name, contents) in logs { write_file("logs/{name}", contents) }

  scene()
}

// Replaces a log partway through a scene.
pub fn write_log(log: Log, contents: [u8]) { write_file("logs/{log.file()}", contents) }

// Replaces a log with these rows, under its usual header.
pub fn write_rows(log: Log, rows: [Text]) { write_log(log, log.with_rows(rows)) }

pub fn refused(message: Str, exit_code: u8 = 1) -> CommandResult {
  CommandResult { exit_code, stderr: "breakage: {message}\n" }
}

// The three kinds of warning.
pub fn cut_off(log: Log) -> Text {
  "breakage: warning: {log.file()} doesn't end with a line break, so it may be cut off\n"
}

pub const no_count =
  "breakage: warning: views.csv has no column called count, so each row is one view."

pub fn unused(revision: Str, template: Str) -> Text {
  "breakage: warning: no rendering used faulty revision {revision} of {template} "
    + "(check its title, and where the renderings end)\n"
}

test "reports the example" with scenarios {
  with_logs(example(), () => {
    expect run_command("report logs") == CommandResult { stdout: example_report }
    expect run_command("report logs --json") == CommandResult { stdout: example_json }
  })
}

test "reports logs in which nothing happened" with scenarios {
  with_logs(Day { revisions: [] }.logs(), () => {
    expect run_command("report logs") == CommandResult { stdout: "The logs are empty.\n" }

    write_log(:views, "time,page\n")
    expect run_command("report logs") == CommandResult { stdout: "The logs are empty.\n" }
  })
}

test "reports as JSON" with scenarios {
  expected = [
    `{"logs_end":NOON,"rendered_pages":1,"views":1,"affected_views":1,"unknown_views":0,`,
    `"broken_pages":[{"title":"Seine","affected_views":1,`,
    `"spells":[{"from":NOON,"until":null,"affected_views":1,`,
    `"stages":[{"rendered_at":NOON,"faults":[CAUSE]}]}],`,
    `"refresh":"blocked","blocked_by":[CAUSE]}]}`,
    "\n",
  ].join("")
    .replace("NOON", `"2026-03-01T12:00:00.000Z"`)
    .replace("CAUSE", `{"template":"Map","revision":"7","chain":["Seine","Map"]}`)
  with_logs(example(), () => {
    write_rows(:revisions, ["{noon},Map,7,faulty"])
    write_rows(:inclusions, ["{noon},Seine,add,Map"])
    write_rows(:renderings, ["{noon},Seine"])
    write_log(:views, "time,page\n{noon},Seine\n")
    expect run_command("report logs --json") == CommandResult { stdout: expected }
  })
}

test "a title can't control the terminal or forge a line" with scenarios {
  title = "\"A\u{1b}[2J\nB\""
  day = Day { revisions: ["12:00:00Z,{title},1,faulty"], renderings: ["12:00:00Z,{title}"] }
  with_logs(day.logs(), () => {
    expect run_command("report logs").stdout.lines().last() == "  A\u{fffd}[2J\u{fffd}B, revision 1"
  })
}

test "lists the revisions in a page's renderings" with scenarios {
  expected = """
    time,page,template,revision,status,included_by
    2026-03-01T09:00:00Z,Lyon,Lyon,,unknown,
    2026-03-01T09:00:00Z,Lyon,Template:City,,unknown,Lyon
    2026-03-01T09:00:00Z,Lyon,Template:Flag,100,clean,Template:City
    2026-03-01T10:45:00Z,Lyon,Lyon,,unknown,
    2026-03-01T10:45:00Z,Lyon,Template:City,,unknown,Lyon
    2026-03-01T10:45:00Z,Lyon,Template:Flag,101,faulty,Template:City

    """
  with_logs(example(), () => {
    expect run_command("renderings logs --page Lyon") == CommandResult { stdout: expected }
    expect run_command("renderings logs").stdout.starts_with(expected)
    expect run_command("renderings logs --page Ly")
      == refused("renderings.csv has no page called Ly")
    expect run_command("renderings logs --page Template:City")
      == refused("renderings.csv has no page called Template:City")
    expect run_command("renderings logs --page Rome")
      == refused("renderings.csv has no page called Rome")
  })
}

test "hourly counts give an estimate and its bounds, which can change the pages' order"
    with scenarios {
  day = Day {
    inclusions: flagged(["Paris", "Lyon", "Nice"]),
    renderings: [
      "09:00:00Z,Paris", "10:15:00Z,Paris", "12:30:00Z,Paris", "09:00:00Z,Lyon", "10:05:00Z,Lyon",
      "11:00:00Z,Lyon", "09:00:00Z,Nice", "10:45:00Z,Nice",
    ],
    views: [
      "10:00:00Z,Paris,400", "11:00:00Z,Paris,1000", "12:00:00Z,Paris,200", "13:00:00Z,Paris,50",
      "10:00:00Z,Lyon,2400", "11:00:00Z,Lyon,900", "13:00:00Z,Nice,1",
    ],
  }

  hourly = """
    Logs end:          2026-03-01T14:00:00Z
    Pages broken:      3 of 3 rendered
    Still broken:      1
    Views affected:    about 3,601 (1,001 to 4,001) of 4,951

    Lyon: about 2,200 (0 to 2,400) affected views
      Broken from 2026-03-01T10:05:00Z until 2026-03-01T11:00:00Z (55m), about 2,200 (0 to 2,400) views
        2026-03-01T10:05:00Z  Lyon > Template:Flag, revision 101

    Paris: about 1,400 (1,000 to 1,600) affected views
      Broken from 2026-03-01T10:15:00Z until 2026-03-01T12:30:00Z (2h 15m), about 1,400 (1,000 to 1,600) views
        2026-03-01T10:15:00Z  Paris > Template:Flag, revision 101

    Nice: 1 affected view
      Broken since 2026-03-01T10:45:00Z (3h 15m so far), 1 view
        2026-03-01T10:45:00Z  Nice > Template:Flag, revision 101

    Refresh now:
      Nice

    """
  instant = """
    Logs end:          2026-03-01T13:00:00Z
    Pages broken:      3 of 3 rendered
    Still broken:      1
    Views affected:    1,201 of 4,951

    Paris: 1,200 affected views
      Broken from 2026-03-01T10:15:00Z until 2026-03-01T12:30:00Z (2h 15m), 1,200 views
        2026-03-01T10:15:00Z  Paris > Template:Flag, revision 101

    Nice: 1 affected view
      Broken since 2026-03-01T10:45:00Z (2h 15m so far), 1 view
        2026-03-01T10:45:00Z  Nice > Template:Flag, revision 101

    Lyon: 0 affected views
      Broken from 2026-03-01T10:05:00Z until 2026-03-01T11:00:00Z (55m), 0 views
        2026-03-01T10:05:00Z  Lyon > Template:Flag, revision 101

    Refresh now:
      Nice

    """
  with_logs(day.logs(), () => {
    expect run_command("report logs --period 1h") == CommandResult { stdout: hourly }
    expect run_command("report logs") == CommandResult { stdout: instant }
  })
}

test "a row that touches two spells is in the most of each, but once in the page's" with scenarios {
  day = Day {
    revisions: [
      "10:10:00Z,Template:Flag,101,faulty", "10:20:00Z,Template:Flag,100,clean",
      "10:40:00Z,Template:Flag,101,faulty", "12:00:00Z,Template:Flag,100,clean",
    ],
    inclusions: flagged(["Paris"]),
    renderings: [
      "09:00:00Z,Paris", "10:10:00Z,Paris", "10:20:00Z,Paris", "10:40:00Z,Paris", "12:00:00Z,Paris",
    ],
    views: ["10:00:00Z,Paris,600", "11:00:00Z,Paris,30", "12:00:00Z,Paris,7"],
  }

  expected = [
    `{"logs_end":"DAY13:00:00.000Z","rendered_pages":1,"views":637,`,
    `"affected_views":{"least":30,"estimate":330,"most":630},`,
    `"unknown_views":{"least":0,"estimate":0,"most":0},`,
    `"broken_pages":[{"title":"Paris","affected_views":{"least":30,"estimate":330,"most":630},`,
    `"spells":[{"from":"DAY10:10:00.000Z","until":"DAY10:20:00.000Z",`,
    `"affected_views":{"least":0,"estimate":100,"most":600},`,
    `"stages":[{"rendered_at":"DAY10:10:00.000Z","faults":[CAUSE]}]},`,
    `{"from":"DAY10:40:00.000Z","until":"DAY12:00:00.000Z",`,
    `"affected_views":{"least":30,"estimate":230,"most":630},`,
    `"stages":[{"rendered_at":"DAY10:40:00.000Z","faults":[CAUSE]}]}],`,
    `"refresh":"not_needed","blocked_by":[]}]}`,
    "\n",
  ].join("")
    .replace("DAY", "2026-03-01T")
    .replace(
      "CAUSE",
      `{"template":"Template:Flag","revision":"101","chain":["Paris","Template:Flag"]}`,
    )
  with_logs(day.logs(), () => {
    expect run_command("report logs --period 60m --json") == CommandResult { stdout: expected }
  })
}

test "a period that's off by a microsecond isn't wholly in a spell" with scenarios {
  day = Day {
    inclusions: flagged(["Paris", "Lyon"]),
    renderings: [
      "09:00:00Z,Paris", "10:00:00Z,Paris", "10:30:00Z,Paris", "11:00:00Z,Paris", "09:00:00Z,Lyon",
      "10:00:00Z,Lyon", "11:00:00Z,Lyon",
    ],
    views: [
      "09:00:00Z,Paris,1", "10:00:00Z,Paris,20", "10:00:00Z,Paris,300", "11:00:00Z,Paris,4000",
      "09:00:00.000001Z,Lyon,5", "10:00:00.000001Z,Lyon,60",
    ],
  }

  expected = """
    Logs end:          2026-03-01T12:00:00Z
    Pages broken:      2 of 2 rendered
    Still broken:      0
    Views affected:    about 380 (320 to 385) of 4,386

    Paris: 320 affected views
      Broken from 2026-03-01T10:00:00Z until 2026-03-01T11:00:00Z (1h), 320 views
        2026-03-01T10:00:00Z  Paris > Template:Flag, revision 101

    Lyon: about 60 (0 to 65) affected views
      Broken from 2026-03-01T10:00:00Z until 2026-03-01T11:00:00Z (1h), about 60 (0 to 65) views
        2026-03-01T10:00:00Z  Lyon > Template:Flag, revision 101

    """
  with_logs(day.logs(), () => {
    expect run_command("report logs --period 3600s") == CommandResult { stdout: expected }
  })
}

test "each estimate is rounded by itself, and pages that tie go by title" with scenarios {
  day = Day {
    inclusions: flagged(["Arles", "Brest", "Caen"]),
    renderings: ["10:30:00Z,Arles", "10:20:00Z,Brest", "10:15:00Z,Caen"],
    views: ["10:00:00Z,Caen,1", "10:00:00Z,Brest,1", "10:00:00Z,Arles,1", "10:00:00Z,Dijon,3"],
  }

  expected = """
    Logs end:          2026-03-01T11:00:00Z
    Pages broken:      3 of 3 rendered
    Still broken:      3
    Views affected:    about 2 (0 to 3) of 6
    Views not judged:  about 4 (3 to 6), with no earlier rendering logged

    Arles: about 1 (0 to 1) affected views
      Broken since 2026-03-01T10:30:00Z (30m so far), about 1 (0 to 1) views
        2026-03-01T10:30:00Z  Arles > Template:Flag, revision 101

    Brest: about 1 (0 to 1) affected views
      Broken since 2026-03-01T10:20:00Z (40m so far), about 1 (0 to 1) views
        2026-03-01T10:20:00Z  Brest > Template:Flag, revision 101

    Caen: about 1 (0 to 1) affected views
      Broken since 2026-03-01T10:15:00Z (45m so far), about 1 (0 to 1) views
        2026-03-01T10:15:00Z  Caen > Template:Flag, revision 101

    Refresh now:
      Arles
      Brest
      Caen

    """
  with_logs(day.logs(), () => {
    expect run_command("report logs --period 1h") == CommandResult { stdout: expected }
  })
}

test "an estimate is exact for a huge count" with scenarios {
  day = Day {
    inclusions: flagged(["Paris"]),
    renderings: ["00:00:00Z,Paris", "10:00:00Z,Paris", "18:00:00Z,Paris"],
    views: ["00:00:00Z,Paris,9000000000000000002"],
  }

  expected = """
    Logs end:          2026-03-02T00:00:00Z
    Pages broken:      1 of 1 rendered
    Still broken:      0
    Views affected:    about 3,000,000,000,000,000,001 (0 to 9,000,000,000,000,000,002) of 9,000,000,000,000,000,002

    Paris: about 3,000,000,000,000,000,001 (0 to 9,000,000,000,000,000,002) affected views
      Broken from 2026-03-01T10:00:00Z until 2026-03-01T18:00:00Z (8h), about 3,000,000,000,000,000,001 (0 to 9,000,000,000,000,000,002) views
        2026-03-01T10:00:00Z  Paris > Template:Flag, revision 101

    """
  with_logs(day.logs(), () => {
    expect run_command("report logs --period 1d") == CommandResult { stdout: expected }
  })
}

test "a wrong period is a wrong command line" with scenarios {
  with_logs(example(), () => {
    result = run_command("report logs --period={each("0h", "367d", "1", "1h30m", "")}")
    expect result.exit_code == 2 and result.stdout == ""
    expect result.stderr.contains("--period") and result.stderr.contains("from 1s to 366d")
    expect run_command("report logs --period 0h").exit_code == 2
    expect run_command("report logs --period").exit_code == 2
    expect run_command("renderings logs --period 1h").exit_code == 2
  })
}

test "a period that ends after the year 9999 is refused" with scenarios {
  last_row = each("23:30:00Z,Paris,1", "23:00:00Z,Paris,1", "23:00:00Z,Paris,0")
  with_logs(example(), () => {
    write_rows(:views, ["{noon},Paris,400", "9999-12-31T{last_row}"])
    expect run_command("report logs --period 1h")
      == refused("views.csv: line 3: the row's period ends after the year 9999")

    write_log(:views, "time,page\n9999-12-31T22:59:59.999999Z,Paris\n")
    expect run_command("report logs --period 1h").stdout.lines()[0]
      == "Logs end:          9999-12-31T23:59:59.999999Z"

    write_log(:views, "time,page\n9999-12-31T23:59:59.999999Z,Paris\n")
    expect run_command("report logs").exit_code == 0
  })
}

test "--top shows the worst-hit pages, and sums up the rest if there are any" with scenarios {
  day = Day {
    revisions: [
      "10:00:00Z,Template:Flag,101,faulty", "11:00:00Z,Template:Flag,102,clean",
      "12:00:00Z,Template:Flag,101,faulty", "12:30:00Z,Template:Flag,102,clean",
    ],
    inclusions: flagged(["Paris", "Lyon", "Nice", "Metz", "Rouen"]),
    renderings: [
      "10:15:00Z,Paris", "11:15:00Z,Paris", "10:15:00Z,Lyon", "11:15:00Z,Lyon", "10:15:00Z,Nice",
      "11:15:00Z,Nice", "10:15:00Z,Metz", "11:15:00Z,Metz", "12:10:00Z,Paris", "12:40:00Z,Paris",
      "09:00:00Z,Rouen",
    ],
    views: [
      "10:30:00Z,Metz,45", "10:30:00Z,Nice,1000", "10:30:00Z,Lyon,1500", "10:30:00Z,Paris,900",
      "12:20:00Z,Paris,1100", "11:30:00Z,Nice,70", "10:30:00Z,Rouen,9000",
    ],
  }

  first_two = """
    Logs end:          2026-03-01T12:40:00Z
    Pages broken:      4 of 5 rendered
    Still broken:      0
    Views affected:    4,545 of 13,615

    Paris: 2,000 affected views
      Broken from 2026-03-01T10:15:00Z until 2026-03-01T11:15:00Z (1h), 900 views
        2026-03-01T10:15:00Z  Paris > Template:Flag, revision 101
      Broken from 2026-03-01T12:10:00Z until 2026-03-01T12:40:00Z (30m), 1,100 views
        2026-03-01T12:10:00Z  Paris > Template:Flag, revision 101

    Lyon: 1,500 affected views
      Broken from 2026-03-01T10:15:00Z until 2026-03-01T11:15:00Z (1h), 1,500 views
        2026-03-01T10:15:00Z  Lyon > Template:Flag, revision 101

    """
  last_two = """
    Nice: 1,000 affected views
      Broken from 2026-03-01T10:15:00Z until 2026-03-01T11:15:00Z (1h), 1,000 views
        2026-03-01T10:15:00Z  Nice > Template:Flag, revision 101

    Metz: 45 affected views
      Broken from 2026-03-01T10:15:00Z until 2026-03-01T11:15:00Z (1h), 45 views
        2026-03-01T10:15:00Z  Metz > Template:Flag, revision 101

    """
  with_logs(day.logs(), () => {
    expect run_command("report logs --top {each("2", "002")}") == CommandResult {
      stdout: "{first_two}\nNot shown: 2 more pages, with 1,045 affected views\n",
    }

    expect run_command("report logs --top {each("4", "5", "1000000000")}")
      == CommandResult { stdout: "{first_two}\n{last_two}" }
  })
}

test "a tie at the cut goes by title" with scenarios {
  day = Day {
    inclusions: flagged(["Brest", "Arles"]),
    renderings: ["10:15:00Z,Brest", "11:15:00Z,Brest", "10:15:00Z,Arles", "11:15:00Z,Arles"],
    views: ["10:30:00Z,Brest,1", "10:30:00Z,Arles,1"],
  }

  expected = """
    Logs end:          2026-03-01T11:15:00Z
    Pages broken:      2 of 2 rendered
    Still broken:      0
    Views affected:    2 of 2

    Arles: 1 affected view
      Broken from 2026-03-01T10:15:00Z until 2026-03-01T11:15:00Z (1h), 1 view
        2026-03-01T10:15:00Z  Arles > Template:Flag, revision 101

    Not shown: 1 more page, with 1 affected view

    """
  with_logs(day.logs(), () => {
    expect run_command("report logs --top 1") == CommandResult { stdout: expected }
  })
}

// The pages' own estimates add up to 3, and the total's less Paris's is 1.
test "the estimate for the pages not shown is rounded once" with scenarios {
  day = Day {
    inclusions: flagged(["Paris", "Arles", "Brest", "Caen"]),
    renderings: [
      "09:00:00Z,Paris", "10:15:00Z,Paris", "09:00:00Z,Arles", "10:30:00Z,Arles", "11:00:00Z,Arles",
      "09:00:00Z,Brest", "10:20:00Z,Brest", "11:00:00Z,Brest", "09:00:00Z,Caen", "10:15:00Z,Caen",
      "11:00:00Z,Caen",
    ],
    views: ["10:00:00Z,Paris,402", "10:00:00Z,Caen,1", "10:00:00Z,Brest,1", "10:00:00Z,Arles,1"],
  }

  expected = """
    Logs end:          2026-03-01T11:00:00Z
    Pages broken:      4 of 4 rendered
    Still broken:      1
    Views affected:    about 303 (0 to 405) of 405

    Paris: about 302 (0 to 402) affected views
      Broken since 2026-03-01T10:15:00Z (45m so far), about 302 (0 to 402) views
        2026-03-01T10:15:00Z  Paris > Template:Flag, revision 101

    Not shown: 3 more pages, with about 2 (0 to 3) affected views

    Refresh now:
      Paris

    """
  with_logs(day.logs(), () => {
    expect run_command("report logs --top 1 --period 1h") == CommandResult { stdout: expected }
  })
}

test "pages not shown are counted even if they had no affected views" with scenarios {
  day = Day {
    inclusions: flagged(["Paris", "Lyon", "Nice"]),
    renderings: [
      "10:15:00Z,Paris", "11:15:00Z,Paris", "10:15:00Z,Lyon", "11:15:00Z,Lyon", "10:15:00Z,Nice",
      "11:15:00Z,Nice",
    ],
    views: ["10:30:00Z,Paris,12", "11:15:00Z,Lyon,800"],
  }

  expected = """
    Logs end:          2026-03-01T11:45:00Z
    Pages broken:      3 of 3 rendered
    Still broken:      0
    Views affected:    12 of 812

    Paris: 12 affected views
      Broken from 2026-03-01T10:15:00Z until 2026-03-01T11:15:00Z (1h), 12 views
        2026-03-01T10:15:00Z  Paris > Template:Flag, revision 101

    Not shown: 2 more pages, with 0 affected views

    """
  with_logs(day.logs(), () => {
    expect run_command("report logs --period 30m --top 1") == CommandResult { stdout: expected }
  })
}

test "a page that isn't shown is still listed if it needs a refresh" with scenarios {
  (before_lyon, _) = example_report.cut_text("Lyon: ")
  ending = """
    Not shown: 2 more pages, with 41 affected views

    Refresh now:
      Lyon

    Refresh once these faults are mended:
      Seine > Template:Map, revision 205

    """
  with_logs(example(), () => {
    expect run_command("report logs --top 1") == CommandResult { stdout: before_lyon + ending }
  })
}

// Runs the command with 2 MB of memory, and expects what it prints with no limit.
fn expect_it_takes_little_memory(command: Str, logs: Logs) {
  var expected = CommandResult {}
  with_logs(logs, () => {
    expected = run_command(command)
    expect expected.exit_code == 0
  })

  with_logs_in_little_memory(logs, () => { expect run_command(command) == expected })
}

// Every page includes Nav, which includes the flags. Flag i is faulty from hour 1 + i mod `hours`,
// and all are mended an hour after the last. Each page is rendered in every hour, up to that one.
fn day_of_flags(pages: Int, flags: Int, hours: Int) -> Day {
  var revisions = List<Text>(), inclusions = List<Text>(), renderings = List<Text>()
  for i in 0..flags {
    revisions.push("{(1 + i % hours).zero_pad(2)}:00:00Z,Template:Flag {i},1,faulty")
    revisions.push("{(1 + hours).zero_pad(2)}:00:00Z,Template:Flag {i},2,clean")
    inclusions.push("00:00:00Z,Template:Nav,add,Template:Flag {i}")
  }

  for i in 0..pages {
    inclusions.push("00:00:00Z,Page {i},add,Template:Nav")
    for hour in 1..=hours + 1 { renderings.push("{hour.zero_pad(2)}:30:00Z,Page {i}") }
  }

  Day { revisions, inclusions, renderings }
}

test "--top takes little memory for many pages with many faults" with scenarios {
  expect_it_takes_little_memory(
    "report logs --top 1",
    day_of_flags(pages: 100, flags: 200, hours: 10).logs(),
  )
}

fn at_second(second: Int) -> Text {
  "01:{(second / 60).zero_pad(2)}:{(second % 60).zero_pad(2)}Z"
}

// Only Lead is viewed, and it has one short chain. The other pages, whether there's one or
// hundreds, have 400 renderings whose faults all differ, and whose chains are many or long. They
// may each have one spell or many, and all could be refreshed at the end.
fn day_of_hidden_chains(seed: u64) -> Day {
  var rng = random.new(seed)
  (pages, depth, is_flapping) =
    (1 + rng.below([1, 10, 400][rng.below(3)]), rng.below(60), rng.below(2) == 0)
  (rounds, flags) = (400 / pages, 600 / (depth + 4))
  var revisions: List<Text> = ["00:00:00Z,Lead,1,faulty"]
  var inclusions = List.filled_by(depth, i => "00:00:00Z,Layer {i},add,Layer {i + 1}")
  var renderings: List<Text> = ["00:00:00Z,Lead"]
  for i in 0..flags {
    revisions.push("00:00:00Z,Flag {i},1,faulty")
    inclusions.push("00:00:00Z,Layer {depth},add,Flag {i}")
  }

  for round in 0..rounds {
    revisions.push("{at_second(2 * round)},Flag 0,{round},faulty")
    inclusions.push("{at_second(2 * round)},Nav,add,Layer 0")
    inclusions.push("{at_second(2 * round + 1)},Nav,remove,Layer 0")
  }

  for i in 0..pages {
    inclusions.push("00:00:00Z,Page {i},add,Nav")
    for second in 0..2 * rounds {
      if is_flapping or second % 2 == 0 { renderings.push("{at_second(second)},Page {i}") }
    }
  }

  Day { revisions, inclusions, renderings, views: ["00:00:00Z,Lead,5"] }
}

test "whatever the chains of the pages not shown, they aren't kept" (seed: u64, has_period: Bool)
    with scenarios {
  command = "report logs --top 1{if has_period { " --period 1h" } else { "" }}"
  expect_it_takes_little_memory(command, day_of_hidden_chains(seed).logs())
}

test "the page that --top shows has each of its stages" with scenarios {
  day = Day {
    ..day_of_flags(pages: 3, flags: 3, hours: 3),
    views: [
      "02:00:00Z,Page 0,5",
      "02:00:00Z,Page 1,7",
      "04:29:00Z,Page 2,9",
      "04:30:00Z,Page 1,100",
    ],
  }

  expected = """
    Logs end:          2026-03-01T04:30:00Z
    Pages broken:      3 of 3 rendered
    Still broken:      0
    Views affected:    21 of 121

    Page 2: 9 affected views
      Broken from 2026-03-01T01:30:00Z until 2026-03-01T04:30:00Z (3h), 9 views
        2026-03-01T01:30:00Z  Page 2 > Template:Nav > Template:Flag 0, revision 1
        2026-03-01T02:30:00Z  Page 2 > Template:Nav > Template:Flag 0, revision 1
        2026-03-01T02:30:00Z  Page 2 > Template:Nav > Template:Flag 1, revision 1
        2026-03-01T03:30:00Z  Page 2 > Template:Nav > Template:Flag 0, revision 1
        2026-03-01T03:30:00Z  Page 2 > Template:Nav > Template:Flag 1, revision 1
        2026-03-01T03:30:00Z  Page 2 > Template:Nav > Template:Flag 2, revision 1

    Not shown: 2 more pages, with 12 affected views

    """
  with_logs(day.logs(), () => {
    expect run_command("report logs --top 1") == CommandResult { stdout: expected }
  })
}

fn paris_and_lyon(take views: List<Text>) -> Logs {
  Day {
    inclusions: flagged(["Paris", "Lyon"]),
    renderings: ["10:15:00Z,Paris", "11:15:00Z,Paris", "10:15:00Z,Lyon", "11:15:00Z,Lyon"],
    views,
  }.logs()
}

test "a wrong --top, or one with --json, is a wrong command line" with scenarios {
  (arguments, reason) = each(
    ("report logs --top 0", "from 1 to 1000000000"),
    ("report logs --top -1", "from 1 to 1000000000"),
    ("report logs --top", "needs a value"),
    ("report logs --top 1 --json", "can't be used with --json"),
    ("report logs --json --top 1000000000", "can't be used with --json"),
    ("renderings logs --top 1", "unknown option"),
  )
  with_logs(paris_and_lyon(["10:30:00Z,Paris,400"]), () => {
    result = run_command(arguments)
    expect result.exit_code == 2 and result.stdout == ""
    expect result.stderr.contains("--top") and result.stderr.contains(reason)
  })
}

test "a mistake in a row of a page that wouldn't be shown still stops the command" with scenarios {
  with_logs(paris_and_lyon(["10:30:00Z,Paris,400", "10:30:00Z,Lyon,few"]), () => {
    expect run_command("report logs --top 1")
      == refused("views.csv: line 3: count: must be a whole number")
  })
}

test "a subpage that's swapped out and back is used just while it's included" with scenarios {
  day = Day {
    revisions: ["00:00:00Z,Template:Today/2,1,faulty"],
    inclusions: [
      "00:00:00Z,Main,add,Template:Today", "00:00:00Z,Template:Today,add,Template:Today/1",
      "06:00:00Z,Template:Today,remove,Template:Today/1",
      "06:00:00Z,Template:Today,add,Template:Today/2",
      "12:00:00Z,Template:Today,remove,Template:Today/2",
      "12:00:00Z,Template:Today,add,Template:Today/3",
      "18:00:00Z,Template:Today,remove,Template:Today/3",
      "18:00:00Z,Template:Today,add,Template:Today/2",
    ],
    renderings: [
      "05:59:59Z,Main", "06:00:00Z,Main", "11:59:59Z,Main", "12:00:00Z,Main", "17:59:59Z,Main",
      "18:00:00Z,Main",
    ],
    views: ["05:59:59Z,Main,1", "06:00:00Z,Main,10", "12:00:00Z,Main,100", "19:00:00Z,Main,1000"],
  }

  expected = """
    Logs end:          2026-03-01T19:00:00Z
    Pages broken:      1 of 1 rendered
    Still broken:      1
    Views affected:    1,010 of 1,111

    Main: 1,010 affected views
      Broken from 2026-03-01T06:00:00Z until 2026-03-01T12:00:00Z (6h), 10 views
        2026-03-01T06:00:00Z  Main > Template:Today > Template:Today/2, revision 1
      Broken since 2026-03-01T18:00:00Z (1h so far), 1,000 views
        2026-03-01T18:00:00Z  Main > Template:Today > Template:Today/2, revision 1

    Refresh once these faults are mended:
      Main > Template:Today > Template:Today/2, revision 1

    """
  with_logs(day.logs(), () => {
    expect run_command("report logs") == CommandResult { stdout: expected }
  })
}

const end_of_9999 = Moment.from_seconds(253_402_300_799) + 999_999us

fn ends_too_late(report: Report) -> Bool { report.logs_end is some(end) and end > end_of_9999 }

// The ways to have the program print a history. `renderings` prints the listing.
type Output = text | json | top(Int) | listing

const reports: List<Output> = [:text, :json]
const reports_and_listing: List<Output> = [:text, :json, :listing]

// A history has five pages, so this has every place for the cut.
const tops: List<Output> = [:top(1), :top(2), :top(3), :top(4), :top(5)]

// A period is its LENGTH, and what that means.
fn expect_the_model_agrees(history: History, outputs: [Output], period: (Text, Duration)? = none) {
  world = World.after(history, period.map(((_, length)) => length))
  command = "report logs" + (period.map(((option, _)) => " --period {option}") else "")
  with_logs(
    history.logs(),
    () => for output in outputs {
      (result, stdout) = match output {
        :text => (run_command(command), world.text())
        :json => (run_command("{command} --json"), "{json.encode(world.report())}\n")
        :top(pages) => (run_command("{command} --top {pages}"), world.text(pages))
        :listing => (run_command("renderings logs"), world.listing(history.titles))
      }

      if output is :listing {
        expect result == CommandResult { stdout, stderr: world.listing_warnings() }
      } else if ends_too_late(world.report()) {
        expect result.exit_code == 1 and result.stdout == "" and result == run_command(command)
        expect result.stderr.ends_with(": the row's period ends after the year 9999\n")
      } else {
        expect result == CommandResult { stdout, stderr: world.warnings() }
      }
    },
  )
}

test "matches the model" (events: List<Event>, seed: u64) with scenarios {
  expect_the_model_agrees(History.of(events, seed), reports_and_listing)
}

test "matches the model in a busy wiki" (seed: u64) with scenarios {
  expect_the_model_agrees(History.busy(seed), reports_and_listing)
}

// A quick run tries few seeds, so these are always tried, and are known to fill every part of a
// report.
const steady_seeds = 40

test "matches the model on the steady seeds" with scenarios {
  expect_the_model_agrees(History.busy(u64(each(0..steady_seeds))), reports_and_listing)
}

test "the steady seeds reach the rarer parts of a report" {
  found = List.filled_by(steady_seeds, seed => World.after(History.busy(u64(seed))).report())
  pages =
    found.filter(report => report.broken_pages.size >= 4).flat_map(report => report.broken_pages)
  spells = pages.flat_map(page => page.spells)
  expect pages.any(page => page.refresh == :not_needed)
  expect pages.any(page => page.refresh == :would_mend)
  expect pages.any(page => page.blocked_by.size > 1)
  expect pages.any(page => page.spells.size > 1)
  expect spells.any(spell => spell.stages.size > 2)
  expect spells.any(spell => spell.stages.any(stage => stage.faults.size > 2))
}

test "matches the model with a period" (events: List<Event>, seed: u64, choice: u8) with scenarios {
  expect_the_model_agrees(History.of(events, seed), reports, periods[Int(choice) % periods.size])
}

test "matches the model in a busy wiki with any period" (seed: u64, number: u32) with scenarios {
  seconds = 1 + Int(number) % 31_622_400
  expect_the_model_agrees(History.busy(seed), reports, ("{seconds}s", 1s * seconds))
}

test "matches the model on the steady seeds with periods" with scenarios {
  seed = each(0..2 * steady_seeds)
  expect_the_model_agrees(History.busy(u64(seed)), reports, periods[seed % periods.size])
}

fn most_of(views: Views) -> Int { views.figures().most }

test "the steady seeds reach the rarer figures" {
  found = List
    .filled_by(
      2 * steady_seeds,
      seed => World.after(History.busy(u64(seed)), periods[seed % periods.size].1).report(),
    )
    .filter(report => not ends_too_late(report))
  pages = found.flat_map(report => report.broken_pages)
  expect found.size < 2 * steady_seeds
  expect found.any(
    report => 0 < report.unknown_views.figures().least < most_of(report.unknown_views)
  )
  expect pages.any(page => 0 < page.affected_views.figures().least < most_of(page.affected_views))
  expect pages.any(
    page => page.spells.sum(spell => most_of(spell.affected_views)) > most_of(page.affected_views)
  )
}

test "matches the model with --top" (events: List<Event>, seed: u64) with scenarios {
  expect_the_model_agrees(History.of(events, seed), tops)
}

test "matches the model in a busy wiki with --top and a period" (seed: u64, choice: u8)
    with scenarios {
  expect_the_model_agrees(History.busy(seed), tops, periods[Int(choice) % periods.size])
}

test "matches the model on the steady seeds with --top" with scenarios {
  seed = each(0..steady_seeds)
  expect_the_model_agrees(History.busy(u64(seed)), tops)
  expect_the_model_agrees(History.busy(u64(seed)), tops, periods[seed % periods.size])
}

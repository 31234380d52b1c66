// These tests run the real main on a simulated machine.
import tasks
import server/scenarios { CommandResult, main_host, read_file, run_command, write_file }
import ./fixtures { Day, Log, Logs, example, example_json, example_report, flagged, noon }
import ./histories { Event, History, cell, periods }
import ./model { World, escaped }
import ./report { Views }

// Runs the scene on a machine that has these files in its folder `logs`.
pub fn with_logs(logs: Logs, scene: fn()) {
  scenarios.run(main, autostart: false, () => write_logs_and(logs, scene))
}

// The same, on a machine where the program has 2 MB of memory.
pub fn with_logs_in_little_memory(logs: Logs, scene: fn()) {
  scenarios.run(main_in_little_memory, autostart: false, () => write_logs_and(logs, scene))
}

fn main_in_little_memory() -> u8 {
  tasks.isolated(limits: tasks.Limits { memory: 2 << 20 }, () => main()) catch _ { 102 }
}

fn write_logs_and(logs: Logs, scene: fn()) {
  for (name, contents) in logs { write_file("logs/{name}", contents) }

  scene()
}

// Replaces a log partway through a scene.
pub fn write_log(log: Log, contents: [u8]) { write_file("logs/{log.file()}", contents) }

// Replaces a log with these rows, under its usual header.
pub fn write_rows(log: Log, rows: [Text]) { write_log(log, log.with_rows(rows)) }

pub fn refused(message: Str, exit_code: u8 = 1) -> CommandResult {
  CommandResult { exit_code, stderr: "breakage: {message}\n" }
}

// The three kinds of warning.
pub fn cut_off(log: Log) -> Text {
  "breakage: warning: {log.file()} doesn't end with a line break, so it may be cut off\n"
}

pub const no_count =
  "breakage: warning: views.csv has no column called count, so each row is one view."

pub fn unused(revision: Str, template: Str) -> Text {
  "breakage: warning: no rendering used faulty revision {revision} of {template} "
    + "(check its title, and where the renderings end)\n"
}

test "reports the example" with scenarios {
  with_logs(example(), () => {
    expect run_command("report logs") == CommandResult { stdout: example_report }
    expect run_command("report logs --json") == CommandResult { stdout: example_json }
  })
}

test "reports logs in which nothing happened" with scenarios {
  with_logs(Day { revisions: [] }.logs(), () => {
    expect run_command("report logs") == CommandResult { stdout: "The logs are empty.\n" }

    write_log(:views, "time,page\n")
    expect run_command("report logs") == CommandResult { stdout: "The logs are empty.\n" }
  })
}

test "reports as JSON" with scenarios {
  expected = [
    `{"logs_end":NOON,"rendered_pages":1,"views":1,"affected_views":1,"unknown_views":0,`,
    `"broken_pages":[{"title":"Seine","affected_views":1,`,
    `"spells":[{"from":NOON,"until":null,"affected_views":1,`,
    `"stages":[{"rendered_at":NOON,"faults":[CAUSE]}]}],`,
    `"refresh":"blocked","blocked_by":[CAUSE]}]}`,
    "\n",
  ].join("")
    .replace("NOON", `"2026-03-01T12:00:00.000Z"`)
    .replace("CAUSE", `{"template":"Map","revision":"7","chain":["Seine","Map"]}`)
  with_logs(example(), () => {
    write_rows(:revisions, ["{noon},Map,7,faulty"])
    write_rows(:inclusions, ["{noon},Seine,add,Map"])
    write_rows(:renderings, ["{noon},Seine"])
    write_log(:views, "time,page\n{noon},Seine\n")
    expect run_command("report logs --json") == CommandResult { stdout: expected }
  })
}

test "a title can't control the terminal or forge a line" with scenarios {
  title = "\"A\u{1b}[2J\nB\""
  day = Day { revisions: ["12:00:00Z,{title},1,faulty"], renderings: ["12:00:00Z,{title}"] }
  with_logs(day.logs(), () => {
    expect run_command("report logs").stdout.lines().last() == "  A\u{fffd}[2J\u{fffd}B, revision 1"
  })
}

test "lists the revisions in a page's renderings" with scenarios {
  expected = """
    time,page,template,revision,status,included_by
    2026-03-01T09:00:00Z,Lyon,Lyon,,unknown,
    2026-03-01T09:00:00Z,Lyon,Template:City,,unknown,Lyon
    2026-03-01T09:00:00Z,Lyon,Template:Flag,100,clean,Template:City
    2026-03-01T10:45:00Z,Lyon,Lyon,,unknown,
    2026-03-01T10:45:00Z,Lyon,Template:City,,unknown,Lyon
    2026-03-01T10:45:00Z,Lyon,Template:Flag,101,faulty,Template:City

    """
  with_logs(example(), () => {
    expect run_command("renderings logs --page Lyon") == CommandResult { stdout: expected }
    expect run_command("renderings logs").stdout.starts_with(expected)
    expect run_command("renderings logs --page Ly")
      == refused("renderings.csv has no page called Ly")
    expect run_command("renderings logs --page Template:City")
      == refused("renderings.csv has no page called Template:City")
    expect run_command("renderings logs --page Rome")
      == refused("renderings.csv has no page called Rome")
  })
}

test "a subpage that's swapped out and back is used just while it's included" with scenarios {
  day = Day {
    revisions: ["00:00:00Z,Template:Today/2,1,faulty"],
    inclusions: [
      "00:00:00Z,Main,add,Template:Today", "00:00:00Z,Template:Today,add,Template:Today/1",
      "06:00:00Z,Template:Today,remove,Template:Today/1",
      "06:00:00Z,Template:Today,add,Template:Today/2",
      "12:00:00Z,Template:Today,remove,Template:Today/2",
      "12:00:00Z,Template:Today,add,Template:Today/3",
      "18:00:00Z,Template:Today,remove,Template:Today/3",
      "18:00:00Z,Template:Today,add,Template:Today/2",
    ],
    renderings: [
      "05:59:59Z,Main", "06:00:00Z,Main", "11:59:59Z,Main", "12:00:00Z,Main", "17:59:59Z,Main",
      "18:00:00Z,Main",
    ],
    views: ["05:59:59Z,Main,1", "06:00:00Z,Main,10", "12:00:00Z,Main,100", "19:00:00Z,Main,1000"],
  }

  expected = """
    Logs end:          2026-03-01T19:00:00Z
    Pages broken:      1 of 1 rendered
    Still broken:      1
    Views affected:    1,010 of 1,111

    Main: 1,010 affected views
      Broken from 2026-03-01T06:00:00Z until 2026-03-01T12:00:00Z (6h), 10 views
        2026-03-01T06:00:00Z  Main > Template:Today > Template:Today/2, revision 1
      Broken since 2026-03-01T18:00:00Z (1h so far), 1,000 views
        2026-03-01T18:00:00Z  Main > Template:Today > Template:Today/2, revision 1

    Refresh once these faults are mended:
      Main > Template:Today > Template:Today/2, revision 1

    """
  with_logs(day.logs(), () => {
    expect run_command("report logs") == CommandResult { stdout: expected }
  })
}

const end_of_9999 = Moment.from_seconds(253_402_300_799) + 999_999us

fn ends_too_late(report: Report) -> Bool { report.logs_end is some(end) and end > end_of_9999 }

// The ways to have the program print a history. `renderings` prints the listing.
type Output = text | json | top(Int) | listing

const reports: List<Output> = [:text, :json]
const reports_and_listing: List<Output> = [:text, :json, :listing]

// A history has five pages, so this has every place for the cut.
const tops: List<Output> = [:top(1), :top(2), :top(3), :top(4), :top(5)]

// A period is its LENGTH, and what that means.
fn expect_the_model_agrees(history: History, outputs: [Output], period: (Text, Duration)? = none) {
  world = World.after(history, period.map(((_, length)) => length))
  command = "report logs" + (period.map(((option, _)) => " --period {option}") else "")
  with_logs(
    history.logs(),
    () => for output in outputs {
      (result, stdout) = match output {
        :text => (run_command(command), world.text())
        :json => (run_command("{command} --json"), "{json.encode(world.report())}\n")
        :top(pages) => (run_command("{command} --top {pages}"), world.text(pages))
        :listing => (run_command("renderings logs"), world.listing(history.titles))
      }

      if output is :listing {
        expect result == CommandResult { stdout, stderr: world.listing_warnings() }
      } else if ends_too_late(world.report()) {
        expect result.exit_code == 1 and result.stdout == "" and result == run_command(command)
        expect result.stderr.ends_with(": the row's period ends after the year 9999\n")
      } else {
        expect result == CommandResult { stdout, stderr: world.warnings() }
      }
    },
  )
}

test "matches the model" (events: List<Event>, seed: u64) with scenarios {
  expect_the_model_agrees(History.of(events, seed), reports_and_listing)
}

test "matches the model in a busy wiki" (seed: u64) with scenarios {
  expect_the_model_agrees(History.busy(seed), reports_and_listing)
}

// A quick run tries few seeds, so these are always tried, and are known to fill every part of a
// report.
const steady_seeds = 40

test "matches the model on the steady seeds" with scenarios {
  expect_the_model_agrees(History.busy(u64(each(0..steady_seeds))), reports_and_listing)
}

test "the steady seeds reach the rarer parts of a report" {
  found = List.filled_by(steady_seeds, seed => World.after(History.busy(u64(seed))).report())
  pages =
    found.filter(report => report.broken_pages.size >= 4).flat_map(report => report.broken_pages)
  spells = pages.flat_map(page => page.spells)
  expect pages.any(page => page.refresh == :not_needed)
  expect pages.any(page => page.refresh == :would_mend)
  expect pages.any(page => page.blocked_by.size > 1)
  expect pages.any(page => page.spells.size > 1)
  expect spells.any(spell => spell.stages.size > 2)
  expect spells.any(spell => spell.stages.any(stage => stage.faults.size > 2))
}

test "matches the model with a period" (events: List<Event>, seed: u64, choice: u8) with scenarios {
  expect_the_model_agrees(History.of(events, seed), reports, periods[Int(choice) % periods.size])
}

test "matches the model in a busy wiki with any period" (seed: u64, number: u32) with scenarios {
  seconds = 1 + Int(number) % 31_622_400
  expect_the_model_agrees(History.busy(seed), reports, ("{seconds}s", 1s * seconds))
}

test "matches the model on the steady seeds with periods" with scenarios {
  seed = each(0..2 * steady_seeds)
  expect_the_model_agrees(History.busy(u64(seed)), reports, periods[seed % periods.size])
}

fn most_of(views: Views) -> Int { views.figures().most }

test "the steady seeds reach the rarer figures" {
  found = List
    .filled_by(
      2 * steady_seeds,
      seed => World.after(History.busy(u64(seed)), periods[seed % periods.size].1).report(),
    )
    .filter(report => not ends_too_late(report))
  pages = found.flat_map(report => report.broken_pages)
  expect found.size < 2 * steady_seeds
  expect found.any(
    report => 0 < report.unknown_views.figures().least < most_of(report.unknown_views)
  )
  expect pages.any(page => 0 < page.affected_views.figures().least < most_of(page.affected_views))
  expect pages.any(
    page => page.spells.sum(spell => most_of(spell.affected_views)) > most_of(page.affected_views)
  )
}

test "matches the model with --top" (events: List<Event>, seed: u64) with scenarios {
  expect_the_model_agrees(History.of(events, seed), tops)
}

test "matches the model in a busy wiki with --top and a period" (seed: u64, choice: u8)
    with scenarios {
  expect_the_model_agrees(History.busy(seed), tops, periods[Int(choice) % periods.size])
}

test "matches the model on the steady seeds with --top" with scenarios {
  seed = each(0..steady_seeds)
  expect_the_model_agrees(History.busy(u64(seed)), tops)
  expect_the_model_agrees(History.busy(u64(seed)), tops, periods[seed % periods.size])
}

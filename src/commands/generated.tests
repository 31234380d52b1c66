// Compares all that the program prints with the model, on generated logs.
import json
import server/scenarios { CommandResult, run_command }
import ../figures { Views }
import ../histories { Event, History, periods }
import ../main { with_logs }
import ../model { World, spells_in }
import ../report { Report }

const end_of_9999 = Moment.from_seconds(253_402_300_799) + 999_999us

fn ends_too_late(report: Report) -> Bool { report.logs_end is some(end) and end > end_of_9999 }

// The ways to have the program print a history. `renderings` prints the listing.
type Output = text | json | top(Int) | listing

const reports: List<Output> = [:text, :json]
const reports_and_listing: List<Output> = [:text, :json, :listing]

// A history has five pages, so this has every place for the cut.
const tops: List<Output> = [:top(1), :top(2), :top(3), :top(4), :top(5)]

// A period is its LENGTH, and what that means.
fn expect_the_model_agrees(history: History, outputs: [Output], period: (Text, Duration)? = none) {
  world = World.after(history, period.map(((_, length)) => length))
  command = "report logs" + (period.map(((option, _)) => " --period {option}") else "")
  with_logs(
    history.logs(),
    () => for output in outputs {
      (result, stdout) = match output {
        :text => (run_command(command), world.text())
        :json => (run_command("{command} --json"), "{json.encode(world.report())}\n")
        :top(pages) => (run_command("{command} --top {pages}"), world.text(pages))
        :listing => (run_command("renderings logs"), world.listing(history.titles))
      }

      if output is :listing {
        expect result == CommandResult { stdout, stderr: world.listing_warnings() }
      } else if ends_too_late(world.report()) {
        expect result.exit_code == 1 and result.stdout == "" and result == run_command(command)
        expect result.stderr.ends_with(": the row's period ends after the year 9999\n")
      } else {
        expect result == CommandResult { stdout, stderr: world.warnings() }
      }
    },
  )
}

test "matches the model" (events: List<Event>, seed: u64) with scenarios {
  expect_the_model_agrees(History.of(events, seed), reports_and_listing)
}

test "matches the model in a busy wiki" (seed: u64) with scenarios {
  expect_the_model_agrees(History.busy(seed), reports_and_listing)
}

// A quick run tries few seeds, so these are always tried, and are known to fill every part of a
// report.
const steady_seeds = 40

test "matches the model on the steady seeds" with scenarios {
  expect_the_model_agrees(History.busy(u64(each(0..steady_seeds))), reports_and_listing)
}

test "the steady seeds reach the rarer parts of a report" {
  found = List.filled_by(steady_seeds, seed => World.after(History.busy(u64(seed))).report())
  pages =
    found.filter(report => report.broken_pages.size >= 4).flat_map(report => report.broken_pages)
  spells = pages.flat_map(page => spells_in(page))
  expect pages.any(page => page.refresh == :not_needed)
  expect pages.any(page => page.refresh == :would_mend)
  expect pages.any(page => page.blocked_by.size > 1)
  expect pages.any(page => spells_in(page).size > 1)
  expect spells.any(spell => spell.stages.size > 2)
  expect spells.any(spell => spell.stages.any(stage => stage.faults.size > 2))
}

test "matches the model with a period" (events: List<Event>, seed: u64, choice: u8) with scenarios {
  expect_the_model_agrees(History.of(events, seed), reports, periods[Int(choice) % periods.size])
}

test "matches the model in a busy wiki with any period" (seed: u64, number: u32) with scenarios {
  seconds = 1 + Int(number) % 31_622_400
  expect_the_model_agrees(History.busy(seed), reports, ("{seconds}s", 1s * seconds))
}

test "matches the model on the steady seeds with periods" with scenarios {
  seed = each(0..2 * steady_seeds)
  expect_the_model_agrees(History.busy(u64(seed)), reports, periods[seed % periods.size])
}

fn most_of(views: Views) -> Int { views.figures().most }

test "the steady seeds reach the rarer figures" {
  found = List
    .filled_by(
      2 * steady_seeds,
      seed => World.after(History.busy(u64(seed)), periods[seed % periods.size].1).report(),
    )
    .filter(report => not ends_too_late(report))
  pages = found.flat_map(report => report.broken_pages)
  expect found.size < 2 * steady_seeds
  expect found.any(
    report => 0 < report.unknown_views.figures().least < most_of(report.unknown_views)
  )
  expect pages.any(page => 0 < page.affected_views.figures().least < most_of(page.affected_views))
  expect pages.any(
    page => spells_in(page).sum(spell => most_of(spell.affected_views))
      > most_of(page.affected_views)
  )
}

test "matches the model with --top" (events: List<Event>, seed: u64) with scenarios {
  expect_the_model_agrees(History.of(events, seed), tops)
}

test "matches the model in a busy wiki with --top and a period" (seed: u64, choice: u8)
    with scenarios {
  expect_the_model_agrees(History.busy(seed), tops, periods[Int(choice) % periods.size])
}

test "matches the model on the steady seeds with --top" with scenarios {
  seed = each(0..steady_seeds)
  expect_the_model_agrees(History.busy(u64(seed)), tops)
  expect_the_model_agrees(History.busy(u64(seed)), tops, periods[seed % periods.size])
}

// `report --top`: what it prints, and the memory that it takes.
import random
import server/scenarios { CommandResult, run_command }
import ../fixtures { Day, Logs, example, example_report, flagged }
import ../main { refused, with_logs, with_logs_in_little_memory }

test "--top shows the worst-hit pages, and sums up the rest if there are any" with scenarios {
  day = Day {
    revisions: [
      "10:00:00Z,Template:Flag,101,faulty", "11:00:00Z,Template:Flag,102,clean",
      "12:00:00Z,Template:Flag,101,faulty", "12:30:00Z,Template:Flag,102,clean",
    ],
    inclusions: flagged(["Paris", "Lyon", "Nice", "Metz", "Rouen"]),
    renderings: [
      "10:15:00Z,Paris", "11:15:00Z,Paris", "10:15:00Z,Lyon", "11:15:00Z,Lyon", "10:15:00Z,Nice",
      "11:15:00Z,Nice", "10:15:00Z,Metz", "11:15:00Z,Metz", "12:10:00Z,Paris", "12:40:00Z,Paris",
      "09:00:00Z,Rouen",
    ],
    views: [
      "10:30:00Z,Metz,45", "10:30:00Z,Nice,1000", "10:30:00Z,Lyon,1500", "10:30:00Z,Paris,900",
      "12:20:00Z,Paris,1100", "11:30:00Z,Nice,70", "10:30:00Z,Rouen,9000",
    ],
  }

  first_two = """
    Logs end:          2026-03-01T12:40:00Z
    Pages broken:      4 of 5 rendered
    Still broken:      0
    Views affected:    4,545 of 13,615

    Paris: 2,000 affected views
      Broken from 2026-03-01T10:15:00Z until 2026-03-01T11:15:00Z (1h), 900 views
        2026-03-01T10:15:00Z  Paris > Template:Flag, revision 101
      Broken from 2026-03-01T12:10:00Z until 2026-03-01T12:40:00Z (30m), 1,100 views
        2026-03-01T12:10:00Z  Paris > Template:Flag, revision 101

    Lyon: 1,500 affected views
      Broken from 2026-03-01T10:15:00Z until 2026-03-01T11:15:00Z (1h), 1,500 views
        2026-03-01T10:15:00Z  Lyon > Template:Flag, revision 101

    """
  last_two = """
    Nice: 1,000 affected views
      Broken from 2026-03-01T10:15:00Z until 2026-03-01T11:15:00Z (1h), 1,000 views
        2026-03-01T10:15:00Z  Nice > Template:Flag, revision 101

    Metz: 45 affected views
      Broken from 2026-03-01T10:15:00Z until 2026-03-01T11:15:00Z (1h), 45 views
        2026-03-01T10:15:00Z  Metz > Template:Flag, revision 101

    """
  with_logs(day.logs(), () => {
    expect run_command("report logs --top {each("2", "002")}") == CommandResult {
      stdout: "{first_two}\nNot shown: 2 more pages, with 1,045 affected views\n",
    }

    expect run_command("report logs --top {each("4", "5", "1000000000")}")
      == CommandResult { stdout: "{first_two}\n{last_two}" }
  })
}

test "a tie at the cut goes by title" with scenarios {
  day = Day {
    inclusions: flagged(["Brest", "Arles"]),
    renderings: ["10:15:00Z,Brest", "11:15:00Z,Brest", "10:15:00Z,Arles", "11:15:00Z,Arles"],
    views: ["10:30:00Z,Brest,1", "10:30:00Z,Arles,1"],
  }

  expected = """
    Logs end:          2026-03-01T11:15:00Z
    Pages broken:      2 of 2 rendered
    Still broken:      0
    Views affected:    2 of 2

    Arles: 1 affected view
      Broken from 2026-03-01T10:15:00Z until 2026-03-01T11:15:00Z (1h), 1 view
        2026-03-01T10:15:00Z  Arles > Template:Flag, revision 101

    Not shown: 1 more page, with 1 affected view

    """
  with_logs(day.logs(), () => {
    expect run_command("report logs --top 1") == CommandResult { stdout: expected }
  })
}

// The pages' own estimates add up to 3, and the total's less Paris's is 1.
test "the estimate for the pages not shown is rounded once" with scenarios {
  day = Day {
    inclusions: flagged(["Paris", "Arles", "Brest", "Caen"]),
    renderings: [
      "09:00:00Z,Paris", "10:15:00Z,Paris", "09:00:00Z,Arles", "10:30:00Z,Arles", "11:00:00Z,Arles",
      "09:00:00Z,Brest", "10:20:00Z,Brest", "11:00:00Z,Brest", "09:00:00Z,Caen", "10:15:00Z,Caen",
      "11:00:00Z,Caen",
    ],
    views: ["10:00:00Z,Paris,402", "10:00:00Z,Caen,1", "10:00:00Z,Brest,1", "10:00:00Z,Arles,1"],
  }

  expected = """
    Logs end:          2026-03-01T11:00:00Z
    Pages broken:      4 of 4 rendered
    Still broken:      1
    Views affected:    about 303 (0 to 405) of 405

    Paris: about 302 (0 to 402) affected views
      Broken since 2026-03-01T10:15:00Z (45m so far), about 302 (0 to 402) views
        2026-03-01T10:15:00Z  Paris > Template:Flag, revision 101

    Not shown: 3 more pages, with about 2 (0 to 3) affected views

    Refresh now:
      Paris

    """
  with_logs(day.logs(), () => {
    expect run_command("report logs --top 1 --period 1h") == CommandResult { stdout: expected }
  })
}

test "pages not shown are counted even if they had no affected views" with scenarios {
  day = Day {
    inclusions: flagged(["Paris", "Lyon", "Nice"]),
    renderings: [
      "10:15:00Z,Paris", "11:15:00Z,Paris", "10:15:00Z,Lyon", "11:15:00Z,Lyon", "10:15:00Z,Nice",
      "11:15:00Z,Nice",
    ],
    views: ["10:30:00Z,Paris,12", "11:15:00Z,Lyon,800"],
  }

  expected = """
    Logs end:          2026-03-01T11:45:00Z
    Pages broken:      3 of 3 rendered
    Still broken:      0
    Views affected:    12 of 812

    Paris: 12 affected views
      Broken from 2026-03-01T10:15:00Z until 2026-03-01T11:15:00Z (1h), 12 views
        2026-03-01T10:15:00Z  Paris > Template:Flag, revision 101

    Not shown: 2 more pages, with 0 affected views

    """
  with_logs(day.logs(), () => {
    expect run_command("report logs --period 30m --top 1") == CommandResult { stdout: expected }
  })
}

test "a page that isn't shown is still listed if it needs a refresh" with scenarios {
  (before_lyon, _) = example_report.cut_text("Lyon: ")
  ending = """
    Not shown: 2 more pages, with 41 affected views

    Refresh now:
      Lyon

    Refresh once these faults are mended:
      Seine > Template:Map, revision 205

    """
  with_logs(example(), () => {
    expect run_command("report logs --top 1") == CommandResult { stdout: before_lyon + ending }
  })
}

fn paris_and_lyon(take views: List<Text>) -> Logs {
  Day {
    inclusions: flagged(["Paris", "Lyon"]),
    renderings: ["10:15:00Z,Paris", "11:15:00Z,Paris", "10:15:00Z,Lyon", "11:15:00Z,Lyon"],
    views,
  }.logs()
}

test "a wrong --top, or one with --json, is a wrong command line" with scenarios {
  (arguments, reason) = each(
    ("report logs --top 0", "from 1 to 1000000000"),
    ("report logs --top -1", "from 1 to 1000000000"),
    ("report logs --top", "needs a value"),
    ("report logs --top 1 --json", "can't be used with --json"),
    ("report logs --json --top 1000000000", "can't be used with --json"),
    ("renderings logs --top 1", "unknown option"),
  )
  with_logs(paris_and_lyon(["10:30:00Z,Paris,400"]), () => {
    result = run_command(arguments)
    expect result.exit_code == 2 and result.stdout == ""
    expect result.stderr.contains("--top") and result.stderr.contains(reason)
  })
}

test "a mistake in a row of a page that wouldn't be shown still stops the command" with scenarios {
  with_logs(paris_and_lyon(["10:30:00Z,Paris,400", "10:30:00Z,Lyon,few"]), () => {
    expect run_command("report logs --top 1")
      == refused("views.csv: line 3: count: must be a whole number")
  })
}

// Every page includes Nav, which includes the flags. Flag i is faulty from hour 1 + i mod `hours`,
// and all are mended an hour after the last. Each page is rendered in every hour, up to that one.
fn day_of_flags(pages: Int, flags: Int, hours: Int) -> Day {
  var revisions = List<Text>(), inclusions = List<Text>(), renderings = List<Text>()
  for i in 0..flags {
    revisions.push("{(1 + i % hours).zero_pad(2)}:00:00Z,Template:Flag {i},1,faulty")
    revisions.push("{(1 + hours).zero_pad(2)}:00:00Z,Template:Flag {i},2,clean")
    inclusions.push("00:00:00Z,Template:Nav,add,Template:Flag {i}")
  }

  for i in 0..pages {
    inclusions.push("00:00:00Z,Page {i},add,Template:Nav")
    for hour in 1..=hours + 1 { renderings.push("{hour.zero_pad(2)}:30:00Z,Page {i}") }
  }

  Day { revisions, inclusions, renderings }
}

test "the page that --top shows has each of its stages" with scenarios {
  day = Day {
    ..day_of_flags(pages: 3, flags: 3, hours: 3),
    views: [
      "02:00:00Z,Page 0,5",
      "02:00:00Z,Page 1,7",
      "04:29:00Z,Page 2,9",
      "04:30:00Z,Page 1,100",
    ],
  }

  expected = """
    Logs end:          2026-03-01T04:30:00Z
    Pages broken:      3 of 3 rendered
    Still broken:      0
    Views affected:    21 of 121

    Page 2: 9 affected views
      Broken from 2026-03-01T01:30:00Z until 2026-03-01T04:30:00Z (3h), 9 views
        2026-03-01T01:30:00Z  Page 2 > Template:Nav > Template:Flag 0, revision 1
        2026-03-01T02:30:00Z  Page 2 > Template:Nav > Template:Flag 0, revision 1
        2026-03-01T02:30:00Z  Page 2 > Template:Nav > Template:Flag 1, revision 1
        2026-03-01T03:30:00Z  Page 2 > Template:Nav > Template:Flag 0, revision 1
        2026-03-01T03:30:00Z  Page 2 > Template:Nav > Template:Flag 1, revision 1
        2026-03-01T03:30:00Z  Page 2 > Template:Nav > Template:Flag 2, revision 1

    Not shown: 2 more pages, with 12 affected views

    """
  with_logs(day.logs(), () => {
    expect run_command("report logs --top 1") == CommandResult { stdout: expected }
  })
}

// Runs the command with 2 MB of memory, and expects what it prints with no limit.
fn expect_it_takes_little_memory(command: Str, logs: Logs) {
  var expected = CommandResult {}
  with_logs(logs, () => {
    expected = run_command(command)
    expect expected.exit_code == 0
  })

  with_logs_in_little_memory(logs, () => { expect run_command(command) == expected })
}

test "--top takes little memory for many pages with many faults" with scenarios {
  expect_it_takes_little_memory(
    "report logs --top 1",
    day_of_flags(pages: 100, flags: 200, hours: 10).logs(),
  )
}

fn at_second(second: Int) -> Text {
  "01:{(second / 60).zero_pad(2)}:{(second % 60).zero_pad(2)}Z"
}

// Only Lead is viewed, and it has one short chain. The other pages, whether there's one or
// hundreds, have 400 renderings whose faults all differ, and whose chains are many or long. They
// may each have one spell or many, and all could be refreshed at the end.
fn day_of_hidden_chains(seed: u64) -> Day {
  var rng = random.new(seed)
  (pages, depth, is_flapping) =
    (1 + rng.below([1, 10, 400][rng.below(3)]), rng.below(60), rng.below(2) == 0)
  (rounds, flags) = (400 / pages, 600 / (depth + 4))
  var revisions: List<Text> = ["00:00:00Z,Lead,1,faulty"]
  var inclusions = List.filled_by(depth, i => "00:00:00Z,Layer {i},add,Layer {i + 1}")
  var renderings: List<Text> = ["00:00:00Z,Lead"]
  for i in 0..flags {
    revisions.push("00:00:00Z,Flag {i},1,faulty")
    inclusions.push("00:00:00Z,Layer {depth},add,Flag {i}")
  }

  for round in 0..rounds {
    revisions.push("{at_second(2 * round)},Flag 0,{round},faulty")
    inclusions.push("{at_second(2 * round)},Nav,add,Layer 0")
    inclusions.push("{at_second(2 * round + 1)},Nav,remove,Layer 0")
  }

  for i in 0..pages {
    inclusions.push("00:00:00Z,Page {i},add,Nav")
    for second in 0..2 * rounds {
      if is_flapping or second % 2 == 0 { renderings.push("{at_second(second)},Page {i}") }
    }
  }

  Day { revisions, inclusions, renderings, views: ["00:00:00Z,Lead,5"] }
}

test "whatever the chains of the pages not shown, they aren't kept" (seed: u64, has_period: Bool)
    with scenarios {
  command = "report logs --top 1{if has_period { " --period 1h" } else { "" }}"
  expect_it_takes_little_memory(command, day_of_hidden_chains(seed).logs())
}

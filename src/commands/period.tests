// `report --period`.
import server/scenarios { CommandResult, run_command }
import ../fixtures { Day, example, flagged, noon }
import ../main { refused, with_logs, write_log, write_rows }

test "hourly counts give an estimate and its bounds, which can change the pages' order"
    with scenarios {
  day = Day {
    inclusions: flagged(["Paris", "Lyon", "Nice"]),
    renderings: [
      "09:00:00Z,Paris", "10:15:00Z,Paris", "12:30:00Z,Paris", "09:00:00Z,Lyon", "10:05:00Z,Lyon",
      "11:00:00Z,Lyon", "09:00:00Z,Nice", "10:45:00Z,Nice",
    ],
    views: [
      "10:00:00Z,Paris,400", "11:00:00Z,Paris,1000", "12:00:00Z,Paris,200", "13:00:00Z,Paris,50",
      "10:00:00Z,Lyon,2400", "11:00:00Z,Lyon,900", "13:00:00Z,Nice,1",
    ],
  }

  hourly = """
    Logs end:          2026-03-01T14:00:00Z
    Pages broken:      3 of 3 rendered
    Still broken:      1
    Views affected:    about 3,601 (1,001 to 4,001) of 4,951

    Lyon: about 2,200 (0 to 2,400) affected views
      Broken from 2026-03-01T10:05:00Z until 2026-03-01T11:00:00Z (55m), about 2,200 (0 to 2,400) views
        2026-03-01T10:05:00Z  Lyon > Template:Flag, revision 101

    Paris: about 1,400 (1,000 to 1,600) affected views
      Broken from 2026-03-01T10:15:00Z until 2026-03-01T12:30:00Z (2h 15m), about 1,400 (1,000 to 1,600) views
        2026-03-01T10:15:00Z  Paris > Template:Flag, revision 101

    Nice: 1 affected view
      Broken since 2026-03-01T10:45:00Z (3h 15m so far), 1 view
        2026-03-01T10:45:00Z  Nice > Template:Flag, revision 101

    Refresh now:
      Nice

    """
  instant = """
    Logs end:          2026-03-01T13:00:00Z
    Pages broken:      3 of 3 rendered
    Still broken:      1
    Views affected:    1,201 of 4,951

    Paris: 1,200 affected views
      Broken from 2026-03-01T10:15:00Z until 2026-03-01T12:30:00Z (2h 15m), 1,200 views
        2026-03-01T10:15:00Z  Paris > Template:Flag, revision 101

    Nice: 1 affected view
      Broken since 2026-03-01T10:45:00Z (2h 15m so far), 1 view
        2026-03-01T10:45:00Z  Nice > Template:Flag, revision 101

    Lyon: 0 affected views
      Broken from 2026-03-01T10:05:00Z until 2026-03-01T11:00:00Z (55m), 0 views
        2026-03-01T10:05:00Z  Lyon > Template:Flag, revision 101

    Refresh now:
      Nice

    """
  with_logs(day.logs(), () => {
    expect run_command("report logs --period 1h") == CommandResult { stdout: hourly }
    expect run_command("report logs") == CommandResult { stdout: instant }
  })
}

test "a row that touches two spells is in the most of each, but once in the page's" with scenarios {
  day = Day {
    revisions: [
      "10:10:00Z,Template:Flag,101,faulty", "10:20:00Z,Template:Flag,100,clean",
      "10:40:00Z,Template:Flag,101,faulty", "12:00:00Z,Template:Flag,100,clean",
    ],
    inclusions: flagged(["Paris"]),
    renderings: [
      "09:00:00Z,Paris", "10:10:00Z,Paris", "10:20:00Z,Paris", "10:40:00Z,Paris", "12:00:00Z,Paris",
    ],
    views: ["10:00:00Z,Paris,600", "11:00:00Z,Paris,30", "12:00:00Z,Paris,7"],
  }

  expected = [
    `{"logs_end":"DAY13:00:00.000Z","rendered_pages":1,"views":637,`,
    `"affected_views":{"least":30,"estimate":330,"most":630},`,
    `"unknown_views":{"least":0,"estimate":0,"most":0},`,
    `"broken_pages":[{"title":"Paris","affected_views":{"least":30,"estimate":330,"most":630},`,
    `"spells":[{"from":"DAY10:10:00.000Z","until":"DAY10:20:00.000Z",`,
    `"affected_views":{"least":0,"estimate":100,"most":600},`,
    `"stages":[{"rendered_at":"DAY10:10:00.000Z","faults":[CAUSE]}]},`,
    `{"from":"DAY10:40:00.000Z","until":"DAY12:00:00.000Z",`,
    `"affected_views":{"least":30,"estimate":230,"most":630},`,
    `"stages":[{"rendered_at":"DAY10:40:00.000Z","faults":[CAUSE]}]}],`,
    `"refresh":"not_needed","blocked_by":[]}]}`,
    "\n",
  ].join("")
    .replace("DAY", "2026-03-01T")
    .replace(
      "CAUSE",
      `{"template":"Template:Flag","revision":"101","chain":["Paris","Template:Flag"]}`,
    )
  with_logs(day.logs(), () => {
    expect run_command("report logs --period 60m --json") == CommandResult { stdout: expected }
  })
}

test "a period that's off by a microsecond isn't wholly in a spell" with scenarios {
  day = Day {
    inclusions: flagged(["Paris", "Lyon"]),
    renderings: [
      "09:00:00Z,Paris", "10:00:00Z,Paris", "10:30:00Z,Paris", "11:00:00Z,Paris", "09:00:00Z,Lyon",
      "10:00:00Z,Lyon", "11:00:00Z,Lyon",
    ],
    views: [
      "09:00:00Z,Paris,1", "10:00:00Z,Paris,20", "10:00:00Z,Paris,300", "11:00:00Z,Paris,4000",
      "09:00:00.000001Z,Lyon,5", "10:00:00.000001Z,Lyon,60",
    ],
  }

  expected = """
    Logs end:          2026-03-01T12:00:00Z
    Pages broken:      2 of 2 rendered
    Still broken:      0
    Views affected:    about 380 (320 to 385) of 4,386

    Paris: 320 affected views
      Broken from 2026-03-01T10:00:00Z until 2026-03-01T11:00:00Z (1h), 320 views
        2026-03-01T10:00:00Z  Paris > Template:Flag, revision 101

    Lyon: about 60 (0 to 65) affected views
      Broken from 2026-03-01T10:00:00Z until 2026-03-01T11:00:00Z (1h), about 60 (0 to 65) views
        2026-03-01T10:00:00Z  Lyon > Template:Flag, revision 101

    """
  with_logs(day.logs(), () => {
    expect run_command("report logs --period 3600s") == CommandResult { stdout: expected }
  })
}

test "each estimate is rounded by itself, and pages that tie go by title" with scenarios {
  day = Day {
    inclusions: flagged(["Arles", "Brest", "Caen"]),
    renderings: ["10:30:00Z,Arles", "10:20:00Z,Brest", "10:15:00Z,Caen"],
    views: ["10:00:00Z,Caen,1", "10:00:00Z,Brest,1", "10:00:00Z,Arles,1", "10:00:00Z,Dijon,3"],
  }

  expected = """
    Logs end:          2026-03-01T11:00:00Z
    Pages broken:      3 of 3 rendered
    Still broken:      3
    Views affected:    about 2 (0 to 3) of 6
    Views not judged:  about 4 (3 to 6), with no earlier rendering logged

    Arles: about 1 (0 to 1) affected views
      Broken since 2026-03-01T10:30:00Z (30m so far), about 1 (0 to 1) views
        2026-03-01T10:30:00Z  Arles > Template:Flag, revision 101

    Brest: about 1 (0 to 1) affected views
      Broken since 2026-03-01T10:20:00Z (40m so far), about 1 (0 to 1) views
        2026-03-01T10:20:00Z  Brest > Template:Flag, revision 101

    Caen: about 1 (0 to 1) affected views
      Broken since 2026-03-01T10:15:00Z (45m so far), about 1 (0 to 1) views
        2026-03-01T10:15:00Z  Caen > Template:Flag, revision 101

    Refresh now:
      Arles
      Brest
      Caen

    """
  with_logs(day.logs(), () => {
    expect run_command("report logs --period 1h") == CommandResult { stdout: expected }
  })
}

test "an estimate is exact for a huge count" with scenarios {
  day = Day {
    inclusions: flagged(["Paris"]),
    renderings: ["00:00:00Z,Paris", "10:00:00Z,Paris", "18:00:00Z,Paris"],
    views: ["00:00:00Z,Paris,9000000000000000002"],
  }

  expected = """
    Logs end:          2026-03-02T00:00:00Z
    Pages broken:      1 of 1 rendered
    Still broken:      0
    Views affected:    about 3,000,000,000,000,000,001 (0 to 9,000,000,000,000,000,002) of 9,000,000,000,000,000,002

    Paris: about 3,000,000,000,000,000,001 (0 to 9,000,000,000,000,000,002) affected views
      Broken from 2026-03-01T10:00:00Z until 2026-03-01T18:00:00Z (8h), about 3,000,000,000,000,000,001 (0 to 9,000,000,000,000,000,002) views
        2026-03-01T10:00:00Z  Paris > Template:Flag, revision 101

    """
  with_logs(day.logs(), () => {
    expect run_command("report logs --period 1d") == CommandResult { stdout: expected }
  })
}

test "a wrong period is a wrong command line" with scenarios {
  with_logs(example(), () => {
    result = run_command("report logs --period={each("0h", "367d", "1", "1h30m", "")}")
    expect result.exit_code == 2 and result.stdout == ""
    expect result.stderr.contains("--period") and result.stderr.contains("from 1s to 366d")
    expect run_command("report logs --period 0h").exit_code == 2
    expect run_command("report logs --period").exit_code == 2
    expect run_command("renderings logs --period 1h").exit_code == 2
  })
}

test "a period that ends after the year 9999 is refused" with scenarios {
  last_row = each("23:30:00Z,Paris,1", "23:00:00Z,Paris,1", "23:00:00Z,Paris,0")
  with_logs(example(), () => {
    write_rows(:views, ["{noon},Paris,400", "9999-12-31T{last_row}"])
    expect run_command("report logs --period 1h")
      == refused("views.csv: line 3: the row's period ends after the year 9999")

    write_log(:views, "time,page\n9999-12-31T22:59:59.999999Z,Paris\n")
    expect run_command("report logs --period 1h").stdout.lines()[0]
      == "Logs end:          9999-12-31T23:59:59.999999Z"

    write_log(:views, "time,page\n9999-12-31T23:59:59.999999Z,Paris\n")
    expect run_command("report logs").exit_code == 0
  })
}

// The report with no options, as text and as JSON.
import server/scenarios { CommandResult, run_command }
import ../fixtures { Day, example, example_json, example_report, noon }
import ../main { with_logs, write_log, write_rows }

test "reports the example" with scenarios {
  with_logs(example(), () => {
    expect run_command("report logs") == CommandResult { stdout: example_report }
    expect run_command("report logs --json") == CommandResult { stdout: example_json }
  })
}

test "reports logs in which nothing happened" with scenarios {
  with_logs(Day { revisions: [] }.logs(), () => {
    expect run_command("report logs") == CommandResult { stdout: "The logs are empty.\n" }

    write_log(:views, "time,page\n")
    expect run_command("report logs") == CommandResult { stdout: "The logs are empty.\n" }
  })
}

test "reports as JSON" with scenarios {
  expected = [
    `{"logs_end":NOON,"rendered_pages":1,"views":1,"affected_views":1,"unknown_views":0,`,
    `"broken_pages":[{"title":"Seine","affected_views":1,`,
    `"spells":[{"from":NOON,"until":null,"affected_views":1,`,
    `"stages":[{"rendered_at":NOON,"faults":[CAUSE]}]}],`,
    `"refresh":"blocked","blocked_by":[CAUSE]}]}`,
    "\n",
  ].join("")
    .replace("NOON", `"2026-03-01T12:00:00.000Z"`)
    .replace("CAUSE", `{"template":"Map","revision":"7","chain":["Seine","Map"]}`)
  with_logs(example(), () => {
    write_rows(:revisions, ["{noon},Map,7,faulty"])
    write_rows(:inclusions, ["{noon},Seine,add,Map"])
    write_rows(:renderings, ["{noon},Seine"])
    write_log(:views, "time,page\n{noon},Seine\n")
    expect run_command("report logs --json") == CommandResult { stdout: expected }
  })
}

test "a title can't control the terminal or forge a line" with scenarios {
  title = "\"A\u{1b}[2J\nB\""
  day = Day { revisions: ["12:00:00Z,{title},1,faulty"], renderings: ["12:00:00Z,{title}"] }
  with_logs(day.logs(), () => {
    expect run_command("report logs").stdout.lines().last() == "  A\u{fffd}[2J\u{fffd}B, revision 1"
  })
}

test "a subpage that's swapped out and back is used just while it's included" with scenarios {
  day = Day {
    revisions: ["00:00:00Z,Template:Today/2,1,faulty"],
    inclusions: [
      "00:00:00Z,Main,add,Template:Today", "00:00:00Z,Template:Today,add,Template:Today/1",
      "06:00:00Z,Template:Today,remove,Template:Today/1",
      "06:00:00Z,Template:Today,add,Template:Today/2",
      "12:00:00Z,Template:Today,remove,Template:Today/2",
      "12:00:00Z,Template:Today,add,Template:Today/3",
      "18:00:00Z,Template:Today,remove,Template:Today/3",
      "18:00:00Z,Template:Today,add,Template:Today/2",
    ],
    renderings: [
      "05:59:59Z,Main", "06:00:00Z,Main", "11:59:59Z,Main", "12:00:00Z,Main", "17:59:59Z,Main",
      "18:00:00Z,Main",
    ],
    views: ["05:59:59Z,Main,1", "06:00:00Z,Main,10", "12:00:00Z,Main,100", "19:00:00Z,Main,1000"],
  }

  expected = """
    Logs end:          2026-03-01T19:00:00Z
    Pages broken:      1 of 1 rendered
    Still broken:      1
    Views affected:    1,010 of 1,111

    Main: 1,010 affected views
      Broken from 2026-03-01T06:00:00Z until 2026-03-01T12:00:00Z (6h), 10 views
        2026-03-01T06:00:00Z  Main > Template:Today > Template:Today/2, revision 1
      Broken since 2026-03-01T18:00:00Z (1h so far), 1,000 views
        2026-03-01T18:00:00Z  Main > Template:Today > Template:Today/2, revision 1

    Refresh once these faults are mended:
      Main > Template:Today > Template:Today/2, revision 1

    """
  with_logs(day.logs(), () => {
    expect run_command("report logs") == CommandResult { stdout: expected }
  })
}

test "a spell goes on through overlapping faults, and a template's own page breaks" with scenarios {
  day = Day {
    revisions: [
      "10:00:00Z,Template:Box,2,faulty", "10:20:00Z,Template:Flag,9,faulty",
      "10:40:00Z,Template:Box,3,clean", "11:00:00Z,Template:Flag,10,clean",
    ],
    inclusions: ["08:00:00Z,Lyon,add,Template:Box", "08:00:00Z,Template:Box,add,Template:Flag"],
    renderings: [
      "10:10:00Z,Template:Box", "10:10:00Z,Lyon", "10:15:00Z,Lyon", "10:30:00Z,Lyon",
      "10:50:00Z,Lyon", "11:10:05Z,Lyon",
    ],
    views: [
      "10:45:00Z,Lyon,6", "11:10:04Z,Lyon,1", "11:10:05Z,Lyon,50", "11:30:00Z,Template:Box,2",
    ],
  }

  expected = """
    Logs end:          2026-03-01T11:30:00Z
    Pages broken:      2 of 2 rendered
    Still broken:      1
    Views affected:    9 of 59

    Lyon: 7 affected views
      Broken from 2026-03-01T10:10:00Z until 2026-03-01T11:10:05Z (1h 5s), 7 views
        2026-03-01T10:10:00Z  Lyon > Template:Box, revision 2
        2026-03-01T10:30:00Z  Lyon > Template:Box, revision 2
        2026-03-01T10:30:00Z  Lyon > Template:Box > Template:Flag, revision 9
        2026-03-01T10:50:00Z  Lyon > Template:Box > Template:Flag, revision 9

    Template:Box: 2 affected views
      Broken since 2026-03-01T10:10:00Z (1h 20m so far), 2 views
        2026-03-01T10:10:00Z  Template:Box, revision 2

    Refresh now:
      Template:Box

    """
  with_logs(day.logs(), () => {
    expect run_command("report logs") == CommandResult { stdout: expected }
  })
}

test "sorted newest first, a fault and its revert at one instant are never mended" with scenarios {
  day = Day {
    revisions: [
      "10:00:00Z,Template:Flag,102,clean", "10:00:00Z,Template:Flag,101,faulty",
      "08:00:00Z,Template:Flag,100,clean",
    ],
    inclusions: ["08:00:00Z,Paris,add,Template:Flag"],
    renderings: ["10:05:00Z,Paris", "09:00:00Z,Paris"],
    views: ["10:30:00Z,Paris,8"],
  }

  expected = """
    Logs end:          2026-03-01T10:30:00Z
    Pages broken:      1 of 1 rendered
    Still broken:      1
    Views affected:    8 of 8

    Paris: 8 affected views
      Broken since 2026-03-01T10:05:00Z (25m so far), 8 views
        2026-03-01T10:05:00Z  Paris > Template:Flag, revision 101

    Refresh once these faults are mended:
      Paris > Template:Flag, revision 101

    """
  with_logs(day.logs(), () => {
    expect run_command("report logs") == CommandResult { stdout: expected }
  })
}

// The column `count` of views.csv, and logs that lack it.
import server/scenarios { CommandResult, run_command }
import ../fixtures { Day, example, noon }
import ../histories { cell }
import ../main { no_count, refused, with_logs, write_log, write_rows }

test "without a count, each row is one view" with scenarios {
  with_logs(example(), () => {
    write_log(:views, "time,page\n{noon},Lyon\n{noon},Lyon\n{noon},Paris\n")
    expect run_command("report logs").stdout.contains("Views affected:    2 of 3\n")
  })
}

test "a count column in other capitals is refused, and not taken for one view a row"
    with scenarios {
  with_logs(example(), () => {
    write_log(:views, "time,page,Count\n{noon},Lyon,50\n")
    expect run_command("report logs") == refused("views.csv: the column Count must be called count")

    write_log(:views, "time,page,Count,count\n{noon},Lyon,50,7\n")
    expect run_command("report logs").stdout.contains("Views affected:    7 of 7\n")
  })
}

test "without a count, the user is told which columns were ignored" with scenarios {
  with_logs(example(), () => {
    write_log(:views, "time,views,page,agent\n{noon},900,Lyon,bot\n")
    result = run_command(each("report logs", "report logs --json"))
    expect result.exit_code == 0
    expect result.stderr == "{no_count} Ignored: \"views\", \"agent\"\n"

    write_log(:views, "time,page,\"count\n\"\n{noon},Lyon,900\n")
    expect run_command("report logs").stderr.ends_with(`Ignored: "count\x0a"` + "\n")

    write_log(:views, "time,\tpage \n{noon},Lyon\n")
    expect run_command("report logs").stderr == ""
  })
}

test "whatever their column is called, counts are never dropped without a word" (
  before: Text,
  word: u8,
  after: Text,
) with scenarios {
  column = cell(before + ["count", "Count", "views", ""][Int(word) % 4] + after)
  with_logs(example(), () => {
    write_log(:views, "time,{column},page\n{noon},900,Lyon\n")
    result = run_command("report logs")
    if result.stdout.contains("Views affected:    900 of 900\n") {
      expect result.exit_code == 0 and result.stderr == ""
    } else {
      expect result.stderr.contains("views.csv") and result.stderr.lines().size == 1
    }
  })
}

test "a bad count is refused, and no report is printed" with scenarios {
  (count, message) = each(
    ("", "count: is empty, but must be a whole number"),
    ("-1", "count: must be at least 0"),
    ("{Int.max_value()}", "the views add up to more than 9223372036854775807"),
  )
  with_logs(example(), () => {
    write_rows(:views, ["{noon},Lyon,1", "{noon},Rome,{count}"])
    expect run_command("report logs") == refused("views.csv: line 3: {message}")
  })
}

test "a spreadsheet's rows with no count are one view each, in any time zone" with scenarios {
  day = Day {
    revisions: ["10:00:00Z,Template:Flag,101,faulty", "10:10:00Z,Template:Flag,102,clean"],
    inclusions: ["08:00:00Z,Paris,add,Template:Flag"],
    renderings: ["09:00:00Z,Paris", "10:05:00Z,Paris", "10:20:00Z,Paris"],
  }

  views = "\u{feff}page,hits,time\r\nParis,900,2026-03-01T11:04:59+01:00\r\n"
    + "\"Paris\",70,2026-03-01T05:05:00-05:00\r\n Paris ,5,2026-03-01T10:19:59.5Z\r\n"
  expected = """
    Logs end:          2026-03-01T10:20:00Z
    Pages broken:      1 of 1 rendered
    Still broken:      0
    Views affected:    2 of 3

    Paris: 2 affected views
      Broken from 2026-03-01T10:05:00Z until 2026-03-01T10:20:00Z (15m), 2 views
        2026-03-01T10:05:00Z  Paris > Template:Flag, revision 101

    """
  with_logs(day.logs(), () => {
    write_log(:views, views)
    expect run_command("report logs")
      == CommandResult { stdout: expected, stderr: "{no_count} Ignored: \"hits\"\n" }
  })
}

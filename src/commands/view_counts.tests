// The column `count` of views.csv, and logs that lack it.
import server/scenarios { run_command }
import ../fixtures { example, noon }
import ../histories { cell }
import ../main { no_count, refused, with_logs, write_log, write_rows }

test "without a count, each row is one view" with scenarios {
  with_logs(example(), () => {
    write_log(:views, "time,page\n{noon},Lyon\n{noon},Lyon\n{noon},Paris\n")
    expect run_command("report logs").stdout.contains("Views affected:    2 of 3\n")
  })
}

test "a count column in other capitals is refused, and not taken for one view a row"
    with scenarios {
  with_logs(example(), () => {
    write_log(:views, "time,page,Count\n{noon},Lyon,50\n")
    expect run_command("report logs") == refused("views.csv: the column Count must be called count")

    write_log(:views, "time,page,Count,count\n{noon},Lyon,50,7\n")
    expect run_command("report logs").stdout.contains("Views affected:    7 of 7\n")
  })
}

test "without a count, the user is told which columns were ignored" with scenarios {
  with_logs(example(), () => {
    write_log(:views, "time,views,page,agent\n{noon},900,Lyon,bot\n")
    result = run_command(each("report logs", "report logs --json"))
    expect result.exit_code == 0
    expect result.stderr == "{no_count} Ignored: \"views\", \"agent\"\n"

    write_log(:views, "time,page,\"count\n\"\n{noon},Lyon,900\n")
    expect run_command("report logs").stderr.ends_with(`Ignored: "count\x0a"` + "\n")

    write_log(:views, "time,\tpage \n{noon},Lyon\n")
    expect run_command("report logs").stderr == ""
  })
}

test "whatever their column is called, counts are never dropped without a word" (
  before: Text,
  word: u8,
  after: Text,
) with scenarios {
  column = cell(before + ["count", "Count", "views", ""][Int(word) % 4] + after)
  with_logs(example(), () => {
    write_log(:views, "time,{column},page\n{noon},900,Lyon\n")
    result = run_command("report logs")
    if result.stdout.contains("Views affected:    900 of 900\n") {
      expect result.exit_code == 0 and result.stderr == ""
    } else {
      expect result.stderr.contains("views.csv") and result.stderr.lines().size == 1
    }
  })
}

test "a bad count is refused, and no report is printed" with scenarios {
  (count, message) = each(
    ("", "count: is empty, but must be a whole number"),
    ("-1", "count: must be at least 0"),
    ("{Int.max_value()}", "the views add up to more than 9223372036854775807"),
  )
  with_logs(example(), () => {
    write_rows(:views, ["{noon},Lyon,1", "{noon},Rome,{count}"])
    expect run_command("report logs") == refused("views.csv: line 3: {message}")
  })
}

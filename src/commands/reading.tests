// What the rows of a log mean, however they're written.
import server/scenarios { run_command }
import ../fixtures { Log, example, noon }
import ../main { refused, with_logs, write_log, write_rows }

test "reads CSV as spreadsheets and databases write it" with scenarios {
  with_logs(example(), () => {
    write_log(
      :renderings,
      "\u{feff}page,note, time\r\n\r\n\" Paris, Texas \",\"two\r\nlines\", 2026-03-01T13:00:00.5+01:00",
    )
    expect run_command("renderings logs").stdout.lines()[1..]
      == [`2026-03-01T12:00:00.500Z,"Paris, Texas","Paris, Texas",,unknown,`]
  })
}

test "two stray quotes make one cell of the rows between them, even in an ignored column"
    with scenarios {
  with_logs(example(), () => {
    write_log(
      :renderings,
      "time,page,note\n{noon},A,\"Tidy up\n{noon},B,\n{noon},C,Resize to 12\"\n",
    )
    result = run_command("renderings logs")
    expect result.stdout.lines()[1..] == ["{noon},A,A,,unknown,"] and result.stderr == ""
  })
}

test "a line break in a title is kept as it was written" with scenarios {
  (crlf, lf) = ("\"A\r\nB\"", "\"A\nB\"")
  with_logs(example(), () => {
    write_rows(:renderings, ["{noon},{crlf}", "{noon},{lf}"])
    expect run_command("renderings logs").stdout.cut('\n').1
      == "{noon},{lf},{lf},,unknown,\n{noon},{crlf},{crlf},,unknown,\n"
  })
}

test "a time is printed as it was given, or else refused" with scenarios {
  (last_good, first_bad) = each(
    ("0000-01-01T00:00:00Z", "0000-01-01T00:59:59.999999+01:00"),
    ("9999-12-31T23:59:59.999999Z", "9999-12-31T23:00:00-01:00"),
  )
  with_logs(example(), () => {
    write_rows(:renderings, ["{last_good},A"])
    expect run_command("renderings logs").stdout.lines()[1..] == ["{last_good},A,A,,unknown,"]

    write_rows(:renderings, ["{first_bad},A"])
    expect run_command("renderings logs")
      == refused("renderings.csv: line 2: time: must be in the years 0 to 9999 in UTC")
  })
}

test "times in the same microsecond are one instant, in which edits come first" with scenarios {
  (rendered, edited) = ("2026-03-01T12:00:00.000000100Z", "2026-03-01T12:00:00.000000900Z")
  with_logs(example(), () => {
    write_rows(:revisions, ["{edited},A,1,faulty"])
    write_rows(:renderings, ["{rendered},A"])
    expect run_command("renderings logs").stdout.lines()[1..] == ["{noon},A,A,1,faulty,"]
  })
}

test "a row can be longer than the reader's buffer" with scenarios {
  title = "x".repeat(300_000)
  with_logs(example(), () => {
    write_log(:renderings, "{Log.renderings.header}\n{noon},{title}\n{noon},y{title}")
    expect run_command("renderings logs").stdout.lines()[1..]
      == ["{noon},{title},{title},,unknown,", "{noon},y{title},y{title},,unknown,"]
  })
}

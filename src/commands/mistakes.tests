// Logs that are wrong, damaged or unreadable.
import system
import server/scenarios { CommandResult, main_host, read_file, run_command }
import ../fixtures { Day, Log, example, example_report, flagged, noon }
import ../main { cut_off, no_count, refused, unused, with_logs, write_log, write_rows }

test "a mistake in a log is refused, with its place" with scenarios {
  bad_time = "time: must be a date and time, such as 2026-01-02T03:04:05Z"
  (log, rows, message) = each<(Log, List<Text>, Text)>(
    (:renderings, ["{noon},Paris", "2026-02-30T00:00:00Z,Paris"], "line 3: {bad_time}"),
    (:renderings, ["2026-03-01T12:00:00,Paris"], "line 2: {bad_time}"),
    (:renderings, ["{noon}, "], "line 2: page: can't be blank"),
    (
      :renderings,
      ["{noon},Paris, Texas"],
      "line 2: a row has a different number of cells than the header",
    ),
    (:renderings, ["{noon},\"Paris", "{noon},Lyon"], "line 2: a quote isn't closed"),
    (:renderings, ["{noon}, \"Paris\""], "line 2: an unquoted cell contains a quote"),
    (
      :inclusions,
      ["{noon},A,drop,B"],
      "line 2: change: must be one of the allowed values (add, remove)",
    ),
    (
      :revisions,
      ["{noon},A,1,"],
      "line 2: status: is empty, but must be one of the allowed values (clean, faulty)",
    ),
    (
      :revisions,
      ["{noon},A,1,clean", "{noon},A,1,faulty"],
      "line 3: A revision 1 is both faulty and clean",
    ),
  )
  with_logs(example(), () => {
    write_rows(log, rows)
    expect run_command("renderings logs") == refused("{log.file()}: {message}")
  })
}

test "a revision that's given as faulty and later as clean stops the report" with scenarios {
  day = Day {
    revisions: ["10:00:00Z,Template:Flag,101,faulty", "11:00:00Z,Template:Flag,101,clean"],
    inclusions: flagged(["Paris"]),
    renderings: ["10:05:00Z,Paris"],
  }

  with_logs(day.logs(), () => {
    expect run_command("report logs")
      == refused("revisions.csv: line 3: Template:Flag revision 101 is both faulty and clean")
  })
}

test "a wrong header or line ending is refused" with scenarios {
  (contents, message) = each<(Text, Text)>(
    ("", "the header has no column called time"),
    ("{noon},Paris\n", "the header has no column called time"),
    (
      "time,title\n{noon},Paris\n",
      "line 2: page: there's no column with this name (no field matches 'title')",
    ),
    ("time,page,id,id\n", "line 1: two columns have the same name"),
    ("time,page\r\n{noon},Paris\r", "line 2: a CR isn't followed by an LF"),
  )
  with_logs(example(), () => {
    write_log(:renderings, contents)
    expect run_command("renderings logs") == refused("renderings.csv: {message}")
  })
}

test "a bad row stops the report, wherever in whichever log it is" with scenarios {
  log = each(Log.all)
  text = log.example()
  var lines = text.lines().map(line => copy line)
  index = each(1..lines.size)
  (_, some(other_cells)) = lines[index].cut(',') else panic("a row has several cells")
  (bad_row, reason) = each(
    ("noon,{other_cells}", "time: must be a date and time, such as 2026-01-02T03:04:05Z"),
    (copy noon, "a row has a different number of cells than the header"),
    ("\"{lines[index]}", "a quote isn't closed"),
  )
  lines[index] = bad_row
  with_logs(example(), () => {
    write_log(log, lines.join("\n"))
    expect run_command("report logs") == refused("{log.file()}: line {index + 1}: {reason}")
  })
}

test "a disk that fails never gives a shorter report" with scenarios {
  with_logs(example(), () => {
    var refusals = List<CommandResult>()
    loop {
      // Each run gets one call further before the disk fails, until a run makes no more calls.
      main_host().edit_disk(disk => disk.failing_calls = [refusals.size])
      result = run_command("report logs")
      if main_host().edit_disk(disk => not disk.failing_calls.is_empty()) {
        expect result == CommandResult { stdout: example_report }
        break
      }

      refusals.push(result)
    }

    refusals.dedup()
    expect refusals == ["revisions", "inclusions", "renderings", "views"].map(
      name => refused("logs/{name}.csv: the system reported an error", 2)
    )
  })
}

test "a log that can't be read, or a wrong command line, exits with 2" with scenarios {
  with_logs(example(), () => {
    expect run_command("renderings elsewhere")
      == refused("elsewhere/revisions.csv: no such file or folder", 2)
    expect run_command("renderings").exit_code == 2
  })
}

fn has_lost_its_count(views: Str) -> Bool {
  views.lines()[0].strip_prefix("time,page,") is some(column) and column != "count"
}

// The warnings for the faulty revisions in a log with no quotes that `renderings` doesn't list.
fn unused_in(revisions: Str) -> Text {
  listing = run_command("renderings logs").stdout
  var faults = List<(Text, Text)>()
  for line in revisions.lines() {
    [_, template, name, "faulty"] =
      line.split(',').map(text => text.trim_chars(" ").trim_chars("\t")) else continue
    if not listing.contains(",{template},{name},faulty,") { faults.push((template, name)) }
  }

  faults.sorted().map(((template, name)) => unused(as_logged(name), as_logged(template))).join("")
}

fn as_logged(name: Str) -> Text { system.unquoted_line(name).unquoted() }

test "a damaged log gives a report or a refusal, and never a crash" (
  file: u8,
  position: u16,
  new_byte: u8?,
) with scenarios {
  log = Log.all[Int(file) % Log.all.size]
  var damaged = log.example().into_bytes()
  index = Int(position) % damaged.size
  if new_byte is some(byte) { damaged[index] = byte } else { damaged.truncate(index) }
  with_logs(example(), () => {
    write_log(log, damaged)
    result = run_command("report logs")
    if result.exit_code == 0 {
      expect result.stdout.starts_with("Logs end:")
      last = unused_in(read_file("logs/revisions.csv") else panic("the test wrote that log"))
      first = if damaged.ends_with("\n") { "" } else { cut_off(log) }
      if log == :views and has_lost_its_count(damaged.utf8_lossy()) {
        expect result.stderr.starts_with(first + no_count)
        expect result.stderr[first.size..].cut('\n').1 == last
      } else {
        expect result.stderr == first + last
      }
    } else {
      expect result.exit_code == 1 and result.stdout == ""
      expect result.stderr.starts_with("breakage: {log.file()}: ")
    }
  })
}

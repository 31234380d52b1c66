// Logs that don't end with a line break.
import server/scenarios { CommandResult, run_command }
import ../fixtures { Log, example, noon }
import ../main { cut_off, no_count, refused, unused, with_logs, write_log }

fn cut_the_log(log: Log, bytes: Int) {
  whole = log.example()
  write_log(log, whole[..whole.size - bytes])
}

test "a log that's cut off in a row is still read, with a warning" with scenarios {
  stdout = """
    Logs end:          2026-03-01T12:00:00Z
    Pages broken:      2 of 4 rendered
    Still broken:      1
    Views affected:    1,290 of 2,066
    Views not judged:  6, with no earlier rendering logged

    Paris: 1,250 affected views
      Broken from 2026-03-01T10:05:00Z until 2026-03-01T11:20:00Z (1h 15m), 1,250 views
        2026-03-01T10:05:00Z  Paris > Template:Capitals > Template:Flag, revision 101
        2026-03-01T10:30:00Z  Paris > Template:City > Template:Flag, revision 101

    Lyon: 40 affected views
      Broken since 2026-03-01T10:45:00Z (1h 15m so far), 40 views
        2026-03-01T10:45:00Z  Lyon > Template:City > Template:Flag, revision 101

    Refresh now:
      Lyon

    """
  with_logs(example(), () => {
    cut_the_log(:renderings, 3)
    expect run_command("report logs")
      == CommandResult { stdout, stderr: cut_off(:renderings) + unused("205", "Template:Map") }

    // Asking for the lost page isn't a mistake in a log, and the warning says why it's missing.
    expect run_command("renderings logs --page Seine") == CommandResult {
      exit_code: 1,
      stderr: cut_off(:renderings) + "breakage: renderings.csv has no page called Seine\n",
    }
  })
}

test "`renderings` warns of the logs that it reads, and so not of the views" with scenarios {
  stdout = """
    time,page,template,revision,status,included_by
    2026-03-01T11:40:00Z,Seine,Seine,,unknown,
    2026-03-01T11:40:00Z,Seine,Template:Map,205,faulty,Seine

    """
  with_logs(example(), () => {
    cut_the_log(:inclusions, 1)
    cut_the_log(:views, 1)
    expect run_command("renderings logs --page Seine")
      == CommandResult { stdout, stderr: cut_off(:inclusions) }
  })
}

test "wherever in a row a log is cut off, it's refused or there's a warning" with scenarios {
  log = each(Log.all)
  whole = log.example()
  with_logs(example(), () => {
    for size in 0..=whole.size {
      write_log(log, whole[..size])
      result = run_command("report logs")
      if result.exit_code == 0 {
        expect result.stderr.contains(cut_off(log)) == not whole[..size].ends_with("\n")
      } else {
        expect result.stderr.starts_with("breakage: {log.file()}: ")
          and result.stderr.lines().size == 1
      }
    }
  })
}

test "warnings come in order, even for lone headers, and never with a mistake" with scenarios {
  with_logs(example(), () => {
    cut_the_log(:revisions, 1)
    write_log(:inclusions, Log.inclusions.header)
    write_log(:renderings, Log.renderings.header)
    write_log(:views, "time,page,hits")
    result = run_command("report logs")
    expect result.exit_code == 0
    expect result.stderr
      == [
        cut_off(:revisions),
        cut_off(:inclusions),
        cut_off(:renderings),
        cut_off(:views),
        "{no_count} Ignored: \"hits\"\n",
        unused("101", "Template:Flag"),
        unused("205", "Template:Map"),
      ].join("")

    write_log(:views, "{Log.views.header}\n{noon},Lyon,")
    expect run_command("report logs")
      == refused("views.csv: line 2: count: is empty, but must be a whole number")
  })
}

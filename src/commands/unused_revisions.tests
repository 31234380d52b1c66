// The warnings of faulty revisions that no rendering used.
import server/scenarios { CommandResult, run_command }
import ../fixtures { Log, example, example_report, noon }
import ../histories { History, cell }
import ../main { unused, with_logs, write_log, write_rows }
import ../model { escaped }

test "a title that's spelled differently doesn't give a silent all-clear" with scenarios {
  stdout = """
    Logs end:          2026-03-01T12:00:00Z
    Pages broken:      0 of 4 rendered
    Still broken:      0
    Views affected:    0 of 2,066
    Views not judged:  5, with no earlier rendering logged

    """
  stderr = unused("101", "template:Flag") + unused("205", "template:Map")
  with_logs(example(), () => {
    write_log(:revisions, Log.revisions.example().replace("Template:", "template:"))
    expect run_command("report logs") == CommandResult { stdout, stderr }
    expect run_command("renderings logs").stderr == ""
  })
}

test "renderings that end too soon don't give a silent all-clear" with scenarios {
  stdout = `{"logs_end":"2026-03-01T12:00:00.000Z","rendered_pages":3,"views":2066,`
    + `"affected_views":0,"unknown_views":6,"broken_pages":[]}`
    + "\n"
  stderr = unused("101", "Template:Flag") + unused("205", "Template:Map")
  with_logs(example(), () => {
    write_log(:renderings, Log.renderings.example().lines()[..4].join("\n") + "\n")
    expect run_command("report logs --json") == CommandResult { stdout, stderr }
  })
}

test "an unused faulty revision is named even if another of its template was used" with scenarios {
  more = """
    2026-03-01T11:01:00Z,Template:Flag,7003,faulty
    2026-03-01T11:02:00Z,Template:Flag,102,clean

    """
  with_logs(example(), () => {
    write_log(:revisions, Log.revisions.example() + more)
    expect run_command("report logs")
      == CommandResult { stdout: example_report, stderr: unused("7003", "Template:Flag") }
  })
}

test "a refresh that's only advised doesn't use a revision" with scenarios {
  with_logs(example(), () => {
    write_log(:revisions, Log.revisions.example() + "{noon},Template:Map,206,faulty\n")
    result = run_command("report logs")
    expect result.stdout.ends_with("  Seine > Template:Map, revision 206\n")
    expect result.stderr == unused("206", "Template:Map")
  })
}

test "a warning is one whole line, whatever a name holds" with scenarios {
  (given, written) = each<(Text, Text)>(
    ("\"A\r\n\u{1b}[2JB\"", `A\x0d\x0a\x1b[2JB`),
    ("A\u{85}\u{2028}B", `A\xc2\x85\xe2\x80\xa8B`),
    ("x".repeat(100_000), "x".repeat(100_000)),
  )
  with_logs(example(), () => {
    write_rows(:revisions, ["{noon},{given},{given},faulty"])
    expect run_command("report logs").stderr == unused(written, written)
  })
}

test "no warning is lost or repeated among thousands" with scenarios {
  names = List.filled_by(2000, i => "{i}")
  rows = names.map(name => "{noon},Unused,{name},faulty\n")
  with_logs(example(), () => {
    write_log(:revisions, Log.revisions.example() + rows.join(""))
    expect run_command("report logs").stderr
      == names.sorted().map(name => unused(name, "Unused")).join("")
  })
}

// This goes by what the two commands print, and not by the model.
test "each faulty revision is in a listed rendering or in a warning, and never both" (seed: u64)
    with scenarios {
  history = History.busy(seed)
  with_logs(history.logs(), () => {
    listing = run_command("renderings logs").stdout
    warnings = run_command("report logs --top 1").stderr
    for event in history.events {
      :save(number) = event.action else continue
      (title, revision) = (history.title(event.page), event.revision(number))
      is_listed = listing.contains(",{cell(title)},{cell(revision.name)},faulty,")
      is_named = warnings.contains(unused(revision.name, escaped(title)))
      expect Int(is_listed) + Int(is_named) == Int(revision.status == "faulty")
    }
  })
}

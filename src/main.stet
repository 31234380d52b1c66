// The command line: reads a folder of logs, and prints what they show.
import cli
import io
import json
import system
import ./chains { Marks }
import ./listing
import ./logs { BadLog, Outline }
import ./periods { Period }
import ./prose
import ./report { Report }
import ./top { Top }
import ./unused { Unused, unused_faults }
import ./warnings { each_warning }

// Reconstructs when pages displayed a faulty template. FOLDER holds revisions.csv, inclusions.csv,
// renderings.csv and views.csv.
type Command =
  // report broken spells, affected views and pages to refresh
  | report(folder: cli.File, Reporting)
  | renderings(folder: cli.File, Renderings)  // list the revisions that went into each rendering

data Reporting {
  json: Bool,       // print the report as JSON
  period: Period?,  // take each row of views to last this long, as in 1h or 1d
  top: Top?,        // show only the N pages with the most affected views
} where not json or top is none, "--top can't be used with --json"

data Renderings {
  page: Text?,  // list only this page's renderings
}

Command is cli.Cli
Reporting is cli.Cli { period as "--period LENGTH", top as "--top N" }
Renderings is cli.Cli { page as "--page TITLE" }

data NeverRendered { title: Text }

const batch_bytes = 64 << 10

// Writes a line for each warning. There may be one for each row of a log, so they go out in
// batches. If they can't be written, there's nowhere left to say so.
fn warn(outlines: [Outline], unused: [Unused]) {
  var batch = ""
  each_warning(outlines, unused, warning => {
    // Adding the pieces in turn saves making a text for each line.
    batch.add("breakage: warning: ")
    batch.add(system.unquoted_line(warning).unquoted())
    batch.add("\n")
    if batch.size >= batch_bytes {
      _ = Stderr.write(batch)
      batch.clear()
    }
  })

  if not batch.is_empty() { _ = Stderr.write(batch) }
}

fn print_report(folder: Path, options: Reporting) {
  (incident, outlines) = logs.read_incident(folder, options.period, options.top)
  warn(outlines, unused_faults(incident))

  // The incident isn't used after this, so that its memory is free for the output.
  report = Report.of(incident)
  io.with_stdout(add => if options.json {
    add(json.encode(report))
    add("\n")
  } else {
    prose.write(report, add)
  })
}

fn list_renderings(folder: Path, title: Text?) {
  (wiki, outlines) = logs.read_wiki(folder)
  warn(outlines, unused: [])

  pages = wiki.rendered_pages().filter(page => title is none or title == wiki.pages[page].title)
  if title is some(missing) and pages.is_empty() { fail NeverRendered { title: missing } }

  var marks = Marks.of(wiki)
  io.with_stdout(add => {
    add(listing.header)
    for page in pages {
      for moment in wiki.pages[page].rendered_at {
        add(listing.rows_for(wiki, page, moment, edit marks))
      }
    }
  })
}

fn run(command: Command) {
  match command {
    :report(folder, options) => print_report(folder.path(), options)
    :renderings(folder, options) => list_renderings(folder.path(), options.page)
  }
}

fn report_error(exit_code: u8, message: Str) -> u8 {
  io.report(exit_code, "breakage: {system.unquoted_line(message)}")
}

fn main() -> u8 {
  command = cli.read<Command>("breakage") catch e { return cli.report(e) }
  run(command) catch e {
    return match e {
      BadLog(bad) => report_error(1, bad.message)
      NeverRendered(page) => report_error(1, "renderings.csv has no page called {page.title}")
      io.Error(error) => report_error(2, error.unquoted())
    }
  }

  0
}

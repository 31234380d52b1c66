// Reads the four CSV files that describe an incident, a row at a time.
import csv
import io
import system
import ./incident { Incident }
import ./periods { Count, Period, row_end }
import ./top { Top }
import ./wiki { Builder, Revision, Wiki }

// An offset can push a time out of the years that RFC 3339 can write, and it would be printed
// wrongly.
type Time = Moment where is_printable(it), "must be in the years 0 to 9999 in UTC"
type Name = Text where not it.is_blank(), "can't be blank"
pub type Status = clean | faulty
type Action = add | remove

data RevisionRow { time: Time, template: Name, revision: Name, status: Status }
data InclusionRow { time: Time, page: Name, change: Action, template: Name }
data RenderingRow { time: Time, page: Name }
data ViewRow { time: Time, page: Name, count: Count = 1 }

RevisionRow is csv.Csv
InclusionRow is csv.Csv
RenderingRow is csv.Csv
ViewRow is csv.Csv

const year_0 = Moment.from_seconds(-62_167_219_200)
const year_10_000 = Moment.from_seconds(253_402_300_800)

fn is_printable(moment: Moment) -> Bool { year_0 <= moment < year_10_000 }

const optional_columns: [Str; 1] = ["count"]

// What the decoder drops from around a column's name. `trim` would drop line breaks too.
const padding = ascii_set(" \t")

// What a log was like, apart from its rows.
pub data Outline {
  name: Text,
  missing_columns: List<Text>,  // Those that its rows are read for, and its header lacks.
  ignored_columns: List<Text>,  // Those that its header has besides.
  ends_with_line_break: Bool,
}

// A mistake in a log. The message names the file and the line.
pub data BadLog { message: Text }

// A row that's well formed, but can't be accepted.
data Refusal { reason: Text }

// Whether no open or read has failed, no line was malformed, and no row was refused.
spec fn has_met_no_mistake() -> Bool {
  not csv.LineReader.add_line returned :invalid(_)
    and not csv.LineReader.end returned :invalid(_)
    and csv.LineReader.decode never failed
    and io.reader never failed
    and io.Reader.fill never failed
}

// Reads all but the views. Like `read_incident`, it also outlines each log, in the order read.
pub fn read_wiki(folder: Path) -> (Wiki, List<Outline>) {
  claim if succeeds { read_log never failed and Builder.add_revision never failed }

  // No row is left out, or passed on as something else.
  claim after csv.LineReader.decode<RevisionRow> returned row {
    Builder.add_revision(at: row.time, title: row.template, revision: Revision {
      name: row.revision,
      is_faulty: row.status is :faulty,
    }) called
  }

  claim after csv.LineReader.decode<InclusionRow> returned row {
    Builder.set_inclusion(
      at: row.time,
      title: row.page,
      template: row.template,
      is_included: row.change is :add,
    ) called
  }

  claim after csv.LineReader.decode<RenderingRow> returned row {
    Builder.add_rendering(at: row.time, title: row.page) called
  }

  var builder = Builder.new()
  revisions = read_log<RevisionRow>(folder, "revisions.csv", row => {
    revision = Revision { name: row.revision, is_faulty: row.status == :faulty }
    builder.add_revision(row.time, row.template, revision) catch _ {
      fail Refusal { reason: "{row.template} revision {row.revision} is both faulty and clean" }
    }
  })

  inclusions = read_log<InclusionRow>(folder, "inclusions.csv", row => {
    builder.set_inclusion(row.time, row.page, row.template, row.change == :add)
  })

  renderings = read_log<RenderingRow>(folder, "renderings.csv", row => {
    builder.add_rendering(row.time, row.page)
  })

  (builder.finish(), [revisions, inclusions, renderings])
}

pub fn read_incident(folder: Path, period: Period?, top: Top?) -> (Incident, List<Outline>) {
  claim if succeeds { read_log never failed and Incident.add_views never failed }

  // Each row of views is counted once, as it was given.
  claim if succeeds {
    Incident.add_views.calls.size == csv.LineReader.decode<ViewRow>.calls.size
  }

  claim after csv.LineReader.decode<ViewRow> returned row {
    Incident.add_views(at: row.time, title: row.page, count: row.count) called
  }

  (wiki, outlines) = read_wiki(folder)
  var incident = Incident.of(wiki, period, top)
  views = read_log<ViewRow>(folder, "views.csv", row => {
    incident.add_views(row.time, row.page, row.count) catch _ {
      fail Refusal { reason: "the views add up to more than {Int.max_value()}" }
    }

    if not is_printable(row_end(row.time, period)) {
      fail Refusal { reason: "the row's period ends after the year 9999" }
    }
  })

  (incident, outlines + [views])
}

fn bad_line(name: Str, line: Int, reason: Str) -> BadLog {
  BadLog { message: "{name}: line {line}: {reason}" }
}

fn describe(error: csv.RecordError) -> Text {
  hint = if error.hint.is_empty() { "" } else { " ({error.hint})" }
  "{error.column}: {error.message}{hint}"
}

// Passes on each line with its ending. `Reader.each_line` drops that, which would turn a CR LF
// inside a quoted title into an LF. Returns whether the last line had one.
fn each_whole_line<E>(path: Path, handle: fn([u8]) fails E) -> Bool {
  var input = io.reader(path), searched = 0
  while input.fill(searched + 1) > searched {
    if input.buffered()[searched..].find('\n') is some(at) {
      size = searched + at + 1
      handle(input.buffered()[..size])
      input.skip(size)
      searched = 0
    } else {
      searched = input.buffered().size
    }
  }

  if searched > 0 { handle(input.buffered()) }
  searched == 0
}

// Passes each row to `accept`, and refuses a log whose header lacks a column.
fn read_log<T: csv.Csv + Owned>(folder: Path, name: Str, accept: fn(T) fails Refusal) -> Outline {
  claim if succeeds { read_rows never failed and check_header never failed }

  outline = read_rows<T>(folder, name, accept)
  check_header(outline)
  outline
}

fn read_rows<T: csv.Csv + Owned>(folder: Path, name: Str, accept: fn(T) fails Refusal) -> Outline {
  claim if succeeds { has_met_no_mistake() }

  // A quote that's never closed would swallow the rest of the log, and only `end` notices that.
  claim if succeeds { csv.LineReader.end called }
  claim after csv.LineReader.add_line returned :row { csv.LineReader.decode called }

  options = csv.RecordOptions { trim_cells: true, allow_missing: optional_columns }
  var rows = csv.named_line_reader(',')
  rows.max_row_bytes = system.no_limit
  ends_with_line_break = each_whole_line("{folder}/{name}", line => match rows.add_line(line) {
    :need_input => {}
    :invalid(kind) => fail bad_line(name, rows.error_line(), "{kind.message()}")
    :row => {
      row = rows.decode<T>(options) catch e { fail bad_line(name, rows.line, describe(e)) }
      accept(row) catch e { fail bad_line(name, rows.line, e.reason) }
    }
  })

  if rows.end() is :invalid(kind) { fail bad_line(name, rows.error_line(), "{kind.message()}") }

  header = rows.names.map(given => copy given.trim_chars(padding))
  columns = csv.column_names<T>()
  Outline {
    name,
    missing_columns: columns.filter(column => not header.has(column)),
    ignored_columns: header.filter(given => not columns.has(given)),
    ends_with_line_break,
  }
}

fn check_header(log: Outline) {
  for column in log.missing_columns {
    // Decoding checks the header only if a row follows it. Without this, an empty file or a lone
    // row with no header would pass for a log in which nothing happened.
    if not optional_columns.has(column) {
      fail BadLog { message: "{log.name}: the header has no column called {column}" }
    }

    // If "Count" were ignored like any other column, each row would pass for one view.
    if log.ignored_columns.first_where(given => given.equals_no_case_ascii(column)) is some(given) {
      fail BadLog { message: "{log.name}: the column {given} must be called {column}" }
    }
  }
}

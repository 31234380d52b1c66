// Reads the four CSV files that describe an incident, a row at a time.
import csv
import io
import system
import ./incident { Count, Incident }
import ./periods { Period, row_end }
import ./wiki { Builder, Revision, Wiki }

// An offset can push a time out of the years that RFC 3339 can write, and it would be printed
// wrongly.
type Time = Moment where is_printable(it), "must be in the years 0 to 9999 in UTC"
type Name = Text where not it.is_blank(), "can't be blank"
pub type Status = clean | faulty
type Action = add | remove

data RevisionRow { time: Time, template: Name, revision: Name, status: Status }
data InclusionRow { time: Time, page: Name, change: Action, template: Name }
data RenderingRow { time: Time, page: Name }
data ViewRow { time: Time, page: Name, count: Count = 1 }

RevisionRow is csv.Csv
InclusionRow is csv.Csv
RenderingRow is csv.Csv
ViewRow is csv.Csv

const year_0 = Moment.from_seconds(-62_167_219_200)
const year_10_000 = Moment.from_seconds(253_402_300_800)

fn is_printable(moment: Moment) -> Bool { year_0 <= moment < year_10_000 }

const optional_columns: [Str; 1] = ["count"]

// What the decoder drops from around a column's name. `trim` would drop line breaks too.
const padding = ascii_set(" \t")

// A mistake in a log. The message names the file and the line.
pub data BadLog { message: Text }

// A row that's well formed, but can't be accepted.
data Refusal { reason: Text }

// Whether no open or read has failed, no line was malformed, and no row or header was refused.
spec fn has_met_no_mistake() -> Bool {
  not csv.LineReader.add_line returned :invalid(_)
    and not csv.LineReader.end returned :invalid(_)
    and csv.LineReader.decode never failed
    and check_header never failed
    and io.reader never failed
    and io.Reader.fill never failed
}

// The warnings are about logs that were accepted, but may not mean what they were taken to.
pub fn read_wiki(folder: Path, edit warnings: List<Text>) -> Wiki {
  claim if succeeds { each_row never failed and Builder.add_revision never failed }

  // No row is left out, or passed on as something else.
  claim after csv.LineReader.decode<RevisionRow> returned row {
    Builder.add_revision(at: row.time, title: row.template, revision: Revision {
      name: row.revision,
      is_faulty: row.status is :faulty,
    }) called
  }

  claim after csv.LineReader.decode<InclusionRow> returned row {
    Builder.set_inclusion(
      at: row.time,
      title: row.page,
      template: row.template,
      is_included: row.change is :add,
    ) called
  }

  claim after csv.LineReader.decode<RenderingRow> returned row {
    Builder.add_rendering(at: row.time, title: row.page) called
  }

  var builder = Builder.new()
  _ = each_row<RevisionRow>(folder, "revisions.csv", edit warnings, row => {
    revision = Revision { name: row.revision, is_faulty: row.status == :faulty }
    builder.add_revision(row.time, row.template, revision) catch _ {
      fail Refusal { reason: "{row.template} revision {row.revision} is both faulty and clean" }
    }
  })

  _ = each_row<InclusionRow>(folder, "inclusions.csv", edit warnings, row => {
    builder.set_inclusion(row.time, row.page, row.template, row.change == :add)
  })

  _ = each_row<RenderingRow>(
    folder,
    "renderings.csv",
    edit warnings,
    row => builder.add_rendering(row.time, row.page),
  )
  builder.finish()
}

pub fn read_incident(
  folder: Path,
  period: Period?,
  pages_shown: Int?,
  edit warnings: List<Text>,
) -> Incident {
  claim if succeeds { each_row never failed and Incident.add_views never failed }

  // Each row of views is counted once, as it was given.
  claim if succeeds {
    Incident.add_views.calls.size == csv.LineReader.decode<ViewRow>.calls.size
  }

  claim after csv.LineReader.decode<ViewRow> returned row {
    Incident.add_views(at: row.time, title: row.page, count: row.count) called
  }

  var incident = Incident.of(read_wiki(folder, edit warnings), period, pages_shown)
  header = each_row<ViewRow>(folder, "views.csv", edit warnings, row => {
    incident.add_views(row.time, row.page, row.count) catch _ {
      fail Refusal { reason: "the views add up to more than {Int.max_value()}" }
    }

    if not is_printable(row_end(row.time, period)) {
      fail Refusal { reason: "the row's period ends after the year 9999" }
    }
  })

  if warning_about_counts(header) is some(warning) { warnings.push(warning) }
  incident
}

// Without a count, any column that's ignored may be the counts under another name.
fn warning_about_counts(header: [Text]) -> Text? {
  ignored = header.filter(given => not csv.column_names<ViewRow>().has(given))
  if header.has("count") or ignored.is_empty() { return none }
  names = ignored.map(name => "\"{name}\"").join(", ")
  "views.csv has no column called count, so each row is one view. Ignored: {names}"
}

fn bad_line(name: Str, line: Int, reason: Str) -> BadLog {
  BadLog { message: "{name}: line {line}: {reason}" }
}

fn describe(error: csv.RecordError) -> Text {
  hint = if error.hint.is_empty() { "" } else { " ({error.hint})" }
  "{error.column}: {error.message}{hint}"
}

// Passes on each line with its ending. `Reader.each_line` drops that, which would turn a CR LF
// inside a quoted title into an LF. Returns whether the last line had one.
fn each_whole_line<E>(path: Path, handle: fn([u8]) fails E) -> Bool {
  var input = io.reader(path), searched = 0
  while input.fill(searched + 1) > searched {
    if input.buffered()[searched..].find('\n') is some(at) {
      size = searched + at + 1
      handle(input.buffered()[..size])
      input.skip(size)
      searched = 0
    } else {
      searched = input.buffered().size
    }
  }

  if searched > 0 { handle(input.buffered()) }
  searched == 0
}

// Returns the names of the log's columns.
fn each_row<T: csv.Csv + Owned>(
  folder: Path,
  name: Str,
  edit warnings: List<Text>,
  accept: fn(T) fails Refusal,
) -> List<Text> {
  claim if succeeds { has_met_no_mistake() }

  // A quote that's never closed would swallow the rest of the log, and only `end` notices that.
  claim if succeeds { csv.LineReader.end called }
  claim after csv.LineReader.add_line returned :row { csv.LineReader.decode called }

  options = csv.RecordOptions { trim_cells: true, allow_missing: optional_columns }
  var rows = csv.named_line_reader(',')
  rows.max_row_bytes = system.no_limit
  ends_whole = each_whole_line("{folder}/{name}", line => match rows.add_line(line) {
    :need_input => {}
    :invalid(kind) => fail bad_line(name, rows.error_line(), "{kind.message()}")
    :row => {
      row = rows.decode<T>(options) catch e { fail bad_line(name, rows.line, describe(e)) }
      accept(row) catch e { fail bad_line(name, rows.line, e.reason) }
    }
  })

  if rows.end() is :invalid(kind) { fail bad_line(name, rows.error_line(), "{kind.message()}") }

  header = rows.names.map(given => copy given.trim_chars(padding))
  for column in csv.column_names<T>() { check_header(name, header, column) }

  if not ends_whole {
    warnings.push("{name} doesn't end with a line break, so it may be cut off")
  }

  header
}

fn check_header(name: Str, header: [Text], column: Str) {
  if header.has(column) { return }

  // Decoding checks the header only if a row follows it. Without this, an empty file or a lone row
  // with no header would pass for a log in which nothing happened.
  if not optional_columns.has(column) {
    fail BadLog { message: "{name}: the header has no column called {column}" }
  }

  // If "Count" were ignored like any other column, each row would pass for one view.
  if header.first_where(given => given.equals_no_case_ascii(column)) is some(given) {
    fail BadLog { message: "{name}: the column {given} must be called {column}" }
  }
}

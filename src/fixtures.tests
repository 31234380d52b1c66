// The moments and the logs that tests are given.

pub fn second(n: Int) -> Moment { Moment.from_seconds(n) }

pub const noon = "2026-03-01T12:00:00Z"

pub table Log | header: Str {
  revisions   | "time,template,revision,status"
  inclusions  | "time,page,change,template"
  renderings  | "time,page"
  views       | "time,page,count"
}

pub fn Log.file(self) -> Text { "{@name}.csv" }

pub fn Log.with_rows(self, rows: [Text]) -> Text {
  "{@header}\n" + rows.map(row => "{row}\n").join("")
}

// The name and the contents of each file in a folder of logs. They come from `example`, a `Day` or
// a generated `History`.
pub type Logs = List<(Text, Text)>

const example_files = embed "../example/"

pub const example_report: Str = embed "../example/report.txt"
pub const example_json: Str = embed "../example/report.json"

pub fn example() -> Logs {
  example_files.map(((name, contents)) => (copy name, contents.utf8_lossy()))
}

pub fn Log.example(self) -> Text {
  (_, contents) =
    example_files.first_where(((name, _)) => name == @file()) else panic("the example has each log")
  contents.utf8_lossy()
}

// The logs of 1 March 2026, whose rows begin with a time of day.
pub data Day {
  revisions: List<Text> = [
    "10:00:00Z,Template:Flag,101,faulty",
    "11:00:00Z,Template:Flag,102,clean",
  ],
  inclusions: List<Text> = [],
  renderings: List<Text> = [],
  views: List<Text> = [],
}

pub fn Day.logs(self) -> Logs {
  [
    dated(:revisions, @revisions),
    dated(:inclusions, @inclusions),
    dated(:renderings, @renderings),
    dated(:views, @views),
  ]
}

fn dated(log: Log, rows: [Text]) -> (Text, Text) {
  (log.file(), log.with_rows(rows.map(row => "2026-03-01T{row}")))
}

// The rows by which these pages include Template:Flag from 08:00.
pub fn flagged(pages: [Str]) -> List<Text> {
  pages.map(page => "08:00:00Z,{page},add,Template:Flag")
}

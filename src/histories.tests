// Generated histories, and the logs that tell them. A history is small, so that ties, cycles and
// rival chains are common, but its titles and times are awkward ones.
import random
import time
import ./fixtures { Log, Logs }

pub type Slot = a | b | c | d | e       // Stands for one of a history's five titles.
pub type Tick = Int where 0 <= it <= 9  // Stands for one of its ten instants.

pub type Action = save(revision: u8) | include(Slot) | exclude(Slot) | render | view(count: u16)

pub data Event { tick: Tick, page: Slot, action: Action }

// The order of their bytes differs from that of numbers, of a dictionary and of UTF-16. Some differ
// only in ways that a looser match would ignore, and some need quoting or escaping.
const titles: List<Text> = [
  "10",
  "9",
  "New",
  "New York",
  "New_York",
  "Zebra",
  "new york",
  "e\u{301}",
  "\u{e9}",
  "\u{ff21}",
  "\u{1f600}",
  "=1+1",
  "Paris, Texas",
  `"Heroes" \ B`,
  "two\nlines",
  "two\r\nlines",
]

// Each has its microseconds since 1970, how it's printed, and how it's written in another zone.
const instants: List<(Int, Text, Text)> = [
  (-500_000, "1969-12-31T23:59:59.500Z", "1970-01-01T00:59:59.500000+01:00"),
  (0, "1970-01-01T00:00:00Z", "1969-12-31T19:00:00-05:00"),
  (1_709_166_600_000_000, "2024-02-29T00:30:00Z", "2024-02-28T23:30:00-01:00"),
  (1_767_225_599_000_000, "2025-12-31T23:59:59Z", "2026-01-01T05:44:59+05:45"),
  (1_767_225_599_999_999, "2025-12-31T23:59:59.999999Z", "2025-12-31T14:29:59.999999-09:30"),
  (1_767_225_600_000_000, "2026-01-01T00:00:00Z", "2026-01-01T14:00:00+14:00"),
  (1_767_225_600_000_001, "2026-01-01T00:00:00.000001Z", "2026-01-01T01:00:00.000001+01:00"),
  (1_767_225_600_250_000, "2026-01-01T00:00:00.250Z", "2025-12-31T19:00:00.250000-05:00"),
  (1_767_225_601_000_000, "2026-01-01T00:00:01Z", "2025-12-31T23:00:01-01:00"),
  (1_767_225_660_000_000, "2026-01-01T00:01:00Z", "2026-01-01T05:46:00+05:45"),
  (1_767_229_200_000_000, "2026-01-01T01:00:00Z", "2025-12-31T15:30:00-09:30"),
  (1_767_312_000_000_000, "2026-01-02T00:00:00Z", "2026-01-02T14:00:00+14:00"),
  (1_767_315_661_001_000, "2026-01-02T01:01:01.001Z", "2026-01-02T02:01:01.001000+01:00"),
  (253_402_171_200_000_000, "9999-12-30T12:00:00Z", "9999-12-30T07:00:00-05:00"),
]

// Any other time is the end of a row's period.
pub fn printed(moment: Moment) -> Text {
  (_, text, _) = instants.first_where(((micros, _, _)) => micros == moment.micros())
    else return time.format(moment).replace(".000Z", "Z")
  text
}

// Most of these lead from one instant exactly to another, or to a microsecond beside one.
pub const periods: List<(Text, Duration)> = [
  ("1s", 1s),
  ("2s", 2s),
  ("59s", 59s),
  ("1m", 1m),
  ("7m", 7m),
  ("1h", 1h),
  ("1d", 24h),
  ("26h", 26h),
  ("366d", 8784h),
]

pub data Revision { name: Text, status: Text }

// One name is faulty for some templates, and clean for others.
pub fn Event.revision(self, number: u8) -> Revision {
  Revision {
    name: if number % 3 == 2 { "{number}, \"draft\"" } else { "{number}" },
    status: if (Int(number) + Int(@page)) % 2 == 1 { "faulty" } else { "clean" },
  }
}

pub type History {
  pub readonly events: List<Event>,
  pub readonly titles: List<Text>,
  instants: List<(Int, Text, Text)>,
  seed: u64,
}

// The seed chooses the titles, the instants, and how each row is written.
pub fn History.of(take events: List<Event>, seed: u64) -> History {
  var rng = random.new(seed), some_titles = copy titles, some_instants = copy instants
  rng.shuffle(edit some_titles)
  rng.shuffle(edit some_instants)
  History { events, titles: some_titles[..5], instants: some_instants[..10].sorted(), seed }
}

// A generated list is seldom long enough for a page to break, recover and break again.
pub fn History.busy(seed: u64) -> History {
  var rng = random.new(seed), events = List<Event>()
  for _ in 0..120 {
    other = Slot.all[rng.below(5)]
    action: Action = match rng.below(8) {
      0 => :save(u8(rng.below(3)))
      1 | 2 => :include(other)
      3 => :exclude(other)
      4 | 5 => :render
      else => :view(u16(rng.below([2, 100, 5000][rng.below(3)])))
    }

    events.push(Event { tick: rng.below(10), page: Slot.all[rng.below(5)], action })
  }

  History.of(events, seed)
}

pub fn History.title(self, slot: Slot) -> Text { @titles[Int(slot)] }

pub fn History.moment(self, tick: Tick) -> Moment {
  Moment.checked_from_micros(@instants[tick].0) else panic("the instants are in range")
}

fn quoted(text: Str) -> Text { "\"{text.replace("\"", "\"\"")}\"" }

// Writes a cell of CSV, with quotes only if it needs them.
pub fn cell(text: Str) -> Text {
  if text.bytes.any(byte => byte is ',' | '"' | '\n' | '\r') { quoted(text) } else { text }
}

// Writes a row in one of the ways that mean the same.
fn row(cells: [Text], edit rng: random.Rng) -> Text {
  var written = List<Text>()
  for text in cells {
    written.push(match rng.below(4) {
      0 => quoted(text)
      1 => cell(" {text} ")
      else => cell(text)
    })
  }

  written.join(",") + if rng.below(2) == 0 { "\n" } else { "\r\n" }
}

// Writes a log with its columns in any order, and perhaps one more, which is to be ignored.
fn file_of(log: Log, rows: [List<Text>], edit rng: random.Rng) -> (Text, Text) {
  header: List<Text> = log.header.split(',').map(name => copy name)
  var order = List.filled_by(header.size + rng.below(2), column => column)
  rng.shuffle(edit order)
  var text = if rng.below(4) == 0 { "\u{feff}" } else { "" }
  for cells in [header] + rows {
    with_extra = cells + [titles[rng.below(titles.size)]]
    text.add(row(order.map(column => with_extra[column]), edit rng))
  }

  (log.file(), if rng.below(4) == 0 { text.trim_suffix("\n").trim_suffix("\r") } else { text })
}

pub fn History.logs(self) -> Logs {
  var revisions = List<List<Text>>(), inclusions = List<List<Text>>()
  var renderings = List<List<Text>>(), views = List<List<Text>>()
  var rng = random.new(@seed)
  for event in @events {
    (_, in_utc, elsewhere) = @instants[event.tick]
    start: List<Text> = [if rng.below(2) == 0 { in_utc } else { elsewhere }, @title(event.page)]
    match event.action {
      :save(number) => {
        revision = event.revision(number)
        revisions.push(start + [revision.name, revision.status])
      }
      :include(template) => inclusions.push(start + ["add", @title(template)])
      :exclude(template) => inclusions.push(start + ["remove", @title(template)])
      :render => renderings.push(start)
      :view(count) => views.push(start + ["{count}"])
    }
  }

  [
    file_of(:revisions, revisions, edit rng),
    file_of(:inclusions, inclusions, edit rng),
    file_of(:renderings, renderings, edit rng),
    file_of(:views, views, edit rng),
  ]
}

// How times and amounts are written in the output.
import time

// Writes a time in UTC, with a fraction only if it isn't a whole second.
pub fn timestamp(moment: Moment) -> Text { time.format(moment).replace(".000Z", "Z") }

expect timestamp(Moment.epoch() + 90s) == "1970-01-01T00:01:30Z"
expect timestamp(Moment.epoch() + 1us) == "1970-01-01T00:00:00.000001Z"

const units: [(Duration, Str); 4] = [(24h, "d"), (1h, "h"), (1m, "m"), (1s, "s")]

// Writes a length of time to the second, rounded down.
pub fn duration(length: Duration) -> Text {
  require length >= 0s

  if 0s < length < 1s { return "under 1s" }
  var parts = List<Text>(), rest = length
  for (unit, symbol) in units {
    count = rest / unit
    if count > 0 { parts.push("{count}{symbol}") }
    rest -= unit * count
  }

  if parts.is_empty() { "0s" } else { parts.join(" ") }
}

expect duration(0s) == "0s" and duration(1us) == "under 1s" and duration(59.9s) == "59s"
expect duration(75m) == "1h 15m" and duration(48h + 5s) == "2d 5s"

pub fn counted(count: Int, noun: Str) -> Text {
  "{count.with_commas()} {noun}{if count == 1 { "" } else { "s" }}"
}

expect counted(1, "view") == "1 view" and counted(1200, "view") == "1,200 views"

// Counts views that are only known to have fallen somewhere in a period.

pub type Count = Int where it >= 0

// A row of views.csv.
pub data View { at: Moment, title: Text, count: Count }

// How long each row of views lasts.
pub data Period { length: Duration } where 1s <= length <= 24h * 366

const units: [(Str, Duration); 4] = [("s", 1s), ("m", 1m), ("h", 1h), ("d", 24h)]

pub Period is Shown, FromText {
  misfit = "must be digits and then s, m, h or d, from 1s to 366d"

  fn text(self) -> Text { "{@length}" }

  fn read(text: Str) -> Period? {
    (symbol, unit) = try units.first_where(((letter, _)) => text.ends_with(letter))
    length = unit * try text.trim_suffix(symbol).parse_digits(10)
    if 1s <= length <= 24h * 366 { Period { length } } else { none }
  }
}

// Without a period, a row's views all fell in the microsecond of its time.
pub fn row_length(period: Period?) -> Duration { period?.length else 1us }

// The end of a row's period, or else its time.
pub fn row_end(at: Moment, period: Period?) -> Moment { at + (period?.length else 0s) }

// A Moment is at most this many microseconds from 1970, which is about 18,000 years. Adding to one
// stops at that limit, so a proof about a sum has to know that it stays within it.
pub const max_moment_micros = 1 << 59

// Whether a period has a moment, and ends within the range of a Moment.
pub spec fn is_period(at: Moment, length: Duration) -> Bool {
  length > 0s and at.micros() + length.micros() <= max_moment_micros
}

// What's known of the views that fell in some time, such as a spell.
pub data Tally {
  least: Int = 0,
  most: Int = 0,
  // The estimate times a row's length in microseconds, which is a whole number.
  weight: i128 = 0,
}

// A tally for claims, whose numbers have no limit.
pub spec data Counts { least: Int, most: Int, weight: Int }

pub spec fn Tally.counts(self) -> Counts { Counts { least: @least, most: @most, weight: @weight } }

// With one more row, of which so many microseconds were `inside`.
pub spec fn Counts.plus(self, count: Int, inside: Int, length: Duration) -> Counts {
  Counts {
    least: @least + if inside == length.micros() { count } else { 0 },
    most: @most + if inside > 0 { count } else { 0 },
    weight: @weight + count * inside,
  }
}

pub spec fn Counts.plus_all(self, other: Counts) -> Counts {
  Counts { least: @least + other.least, most: @most + other.most, weight: @weight + other.weight }
}

// Whether this is the whole number nearest to the exact estimate, with halves rounded up.
pub spec fn Counts.rounds_to(self, estimate: Int, length: Duration) -> Bool {
  (2 * estimate - 1) * length.micros() <= 2 * @weight < (2 * estimate + 1) * length.micros()
}

// Counts a row of this length, of which so much was `inside` the time in question.
pub fn Tally.add(edit self, count: Int, inside: Duration, length: Duration) {
  claim @counts() == (old self).counts().plus(count, inside.micros(), length)

  if inside == length { @least += count }
  if inside > 0s { @most += count }
  @weight += i128(count) * inside.micros()
}

// Counts another tally's rows too, which mustn't be among this one's.
pub fn Tally.add_all(edit self, other: Tally) {
  claim @counts() == (old self).counts().plus_all(other.counts())

  @least += other.least
  @most += other.most
  @weight += other.weight
}

pub fn Tally.estimate(self, length: Duration) -> Int {
  require length > 0s
  claim if @weight >= 0 { @counts().rounds_to(result, length) }

  Int(@weight.div_round(length.micros(), :half_up) else never)
}

// How times are written in the output.
import time

// Writes a time in UTC, with a fraction only if it isn't a whole second.
pub fn timestamp(moment: Moment) -> Text { time.format(moment).replace(".000Z", "Z") }

expect timestamp(Moment.epoch() + 90s) == "1970-01-01T00:01:30Z"
expect timestamp(Moment.epoch() + 1us) == "1970-01-01T00:00:00.000001Z"

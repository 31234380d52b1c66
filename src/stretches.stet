// A stretch of time, such as that for which a page included a template, or was broken.

// It has the moment `from`, but not the moment `until`, which is none if it hasn't ended.
pub data Stretch { from: Moment, until: Moment? }

pub fn Stretch.covers(self, moment: Moment) -> Bool {
  @from <= moment and not @has_ended_by(moment)
}

pub fn Stretch.has_ended_by(self, moment: Moment) -> Bool {
  @until is some(until) and until <= moment
}

// How long it had lasted by this moment.
pub fn Stretch.lasted(self, moment: Moment) -> Duration {
  max(min(moment, @until else moment) - @from, 0s)
}

// A stretch of real time, such as a day, a window or a booking.

// The time from `start` up to, but not including, `end`.
pub data Period { start: Moment, end: Moment }

pub fn Period.minutes(self) -> Int {
  claim if @start <= @end { result == (@end.micros() - @start.micros()) / 60_000_000 }

  (@end - @start).seconds() / 60
}

pub fn Period.is_empty(self) -> Bool { @start >= @end }

pub fn Period.overlaps(self, other: Period) -> Bool {
  max(@start, other.start) < min(@end, other.end)
}

pub spec fn Period.covers(self, inner: Period) -> Bool {
  @start <= inner.start and inner.end <= @end
}

// Whether it's one or more of the other period's minutes.
pub spec fn Period.is_part_of(self, whole: Period) -> Bool {
  whole.covers(self)
    and @start < @end
    and (@start.micros() - whole.start.micros()) % 60_000_000 == 0
    and (@end.micros() - whole.start.micros()) % 60_000_000 == 0
}

pub spec fn are_in_order(periods: [Period]) -> Bool {
  every i in 0..periods.size {
    periods[i].start < periods[i].end and every j in 0..i { periods[j].end <= periods[i].start }
  }
}

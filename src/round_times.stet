// The times at which a scene may start.
import zone as zones { Zone }
import ./track { Period }

// The minutes from one round time to the next.
pub type Interval = Int
  where it is 1 | 5 | 10 | 15 | 20 | 30 | 60, "must be 1, 5, 10, 15, 20, 30 or 60"

// The times in a day at which a site's clocks show a multiple of the interval past the hour.
pub data RoundTimes { zone: read Zone, day: Period, interval: Interval }

// Takes the start of a minute. Returns the first round time from then on, if the day has one left.
pub fn RoundTimes.first_from(self, moment: Moment) -> Moment? {
  var at = moment
  while at < @day.end {
    // The search for an order calls this millions of times, so the default reads no clock.
    past = if @interval == 1 { 0 } else { @zone.to_local(at).time.minute % @interval }
    if past == 0 { return at }

    // The clocks may change first, and not always by a whole hour.
    at = min(at + 1m * (@interval - past), @zone.next_change(at) else @day.end)
  }

  none
}

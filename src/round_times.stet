// The times at which a scene may start.
import zone as zones { Zone }
import ./period { Period }

// The minutes from one round time to the next.
pub type Interval = Int
  where it is 1 | 5 | 10 | 15 | 20 | 30 | 60, "must be 1, 5, 10, 15, 20, 30 or 60"

// The times in a day at which a site's clocks show a multiple of the interval past the hour.
pub data RoundTimes { zone: read Zone, day: Period, interval: Interval }

// Takes the start of a minute. Returns the first round time from then on, if the day has one left.
pub fn RoundTimes.first_from(self, moment: Moment) -> Moment? {
  claim if result is some(found) { found >= moment and @has(found) }

  // Without --round, no start is put off.
  claim if @interval == 1 and moment < @day.end { result == moment }

  var at = moment
  while at < @day.end {
    // The search for an order calls this millions of times, so the default reads no clock.
    past = if @interval == 1 { 0 } else { @zone.to_local(at).time.minute % @interval }
    if past == 0 { return at }

    // The clocks may change first, and not always by a whole hour.
    at = min(at + 1m * (@interval - past), @zone.next_change(at) else @day.end)
  }

  none
}

pub spec fn RoundTimes.has(self, moment: Moment) -> Bool { is_round(@zone, @interval, moment) }

// Whether the zone's clocks show a multiple of the interval past the hour.
pub spec fn is_round(zone: Zone, interval: Int, moment: Moment) -> Bool {
  interval > 0 and zone.to_local(moment).time.minute % interval == 0
}

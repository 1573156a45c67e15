// The words and times that the cards and the terminal share.
import time { Date }
import zone as zones { Zone }
import ./period { Period }
import ./plan { Offer }

pub fn date(day: Date) -> Text { zones.format("%a %-d %b %Y", day.start_of_day()) }

pub fn length(minutes: Int) -> Text {
  match (minutes / 60, minutes % 60) {
    (0, rest) => "{rest} min"
    (hours, 0) => "{hours} h"
    (hours, rest) => "{hours} h {rest} min"
  }
}

// Returns a period's times, for listing under a day. An end that's on another day has its date.
pub fn times(zone: Zone, day: Period, period: Period) -> Text {
  suffix = zone_suffix(zone, min(day.start, period.start), max(day.end, period.end))
  "{clock(zone, day, period.start, suffix)}–{clock(zone, day, period.end, suffix)}"
}

// Returns one time in a day, as `times` writes it.
pub fn time_in(zone: Zone, day: Period, moment: Moment) -> Text {
  clock(zone, day, moment, zone_suffix(zone, day.start, day.end))
}

// An hour happens twice when the clocks go back, so around a change each time names its zone.
fn zone_suffix(zone: Zone, start: Moment, end: Moment) -> Text {
  if zone.next_change(start - 1m) is some(change) and change <= end { " %Z" } else { "" }
}

fn clock(zone: Zone, day: Period, moment: Moment, suffix: Str) -> Text {
  // Clocks can jump across midnight, so a day needn't end at 24:00, or keep one date throughout.
  if moment == day.end and zone.format("%H:%M", moment - 1m) == "23:59" {
    return zone.format("24:00{suffix}", moment - 1m)
  }

  prefix = if zone.to_local(moment).date == zone.to_local(day.start).date { "" } else { "%-d %b " }
  zone.format("{prefix}%H:%M{suffix}", moment)
}

// Says how many windows there are, or why there's none.
pub fn verdict(offer: Offer) -> Text {
  if not offer.windows.is_empty() {
    return "{offer.windows.size.with_noun("window", "windows")}, up to {length(offer.longest)}"
  }

  if offer.longest > 0 {
    return "no window: the light is certain for only {length(offer.longest)}"
  }

  if offer.unknown > 0 {
    return "no window: the skyline isn't measured where it matters"
  }

  if offer.uncertain > 0 {
    return "no window: the sun is too close to the skyline to call"
  }

  "no window: this light never comes on these dates"
}

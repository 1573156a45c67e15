import tzdata
import ./samples { at }

fn day_of(zone: Zone, shown: Date) -> Period {
  next = shown.plus_days(1) else panic("that's long before the year 9999")
  Period { start: zone.start_of_day(shown), end: zone.start_of_day(next) }
}

test "a time is what the clocks show, even if they jump across midnight" {
  (name, start, end, expected) = each(
    // These go from 23:00 to 00:00.
    (
      "America/Nuuk",
      "2027-03-27T22:00:00-02:00",
      "2027-03-28T00:00:00-01:00",
      "22:00 -02–28 Mar 00:00 -01",
    ),
    // These went from 00:01 back to 23:01.
    (
      "America/St_Johns",
      "2006-10-29T00:00:00-02:30",
      "2006-10-28T23:30:00-03:30",
      "00:00 NDT–28 Oct 23:30 NST",
    ),
  )
  zone = tzdata.load(name) else panic("that's a zone")
  day = day_of(zone, zone.to_local(at(start)).date)
  expect times(zone, day, Period { start: at(start), end: at(end) }) == expected
}

// Reads a time such as "09:30", "24:00 GMT" or "2 Nov 00:00 GMT" as if it were UTC, and returns it
// with its zone's abbreviation, if it has one.
fn read_back(text: Str, heading: Date) -> (Moment, Text?) {
  words = text.words().list()
  is_dated = not words[0].has(':')
  midnight = [-24h, 0h, 24h, 48h]
      .map(shift => heading.start_of_day() + shift)
      .first_where(start => {
        if is_dated {
          zones.format("%-d %b", start) == "{words[0]} {words[1]}"
        } else {
          start == heading.start_of_day()
        }
      })
    else panic("that date isn't near the heading's")

  rest = words[if is_dated { 2 } else { 0 }..]
  [hour, minute] = rest[0].split(':').filter_map(part => part.to_int()) else panic("that's a time")
  (midnight + 1h * hour + 1m * minute, rest.get(1).map(name => Text(name)))
}

test "around every clock change in every zone, a printed time reads back as its own moment" {
  for name in tzdata.names() {
    zone = tzdata.load(name) else panic("that's a zone")
    var last = at("2000-01-01T00:00:00Z")
    while zone.next_change(last) is some(change) and time.date(change).year < 2100 {
      heading = zone.to_local(change - 1m).date
      day = day_of(zone, heading)
      for moment in [change - 1m, change, change + 30m, day.end] {
        printed = times(zone, day, Period { start: day.start, end: moment }).cut_text("–").1 else ""
        (shown, abbreviation) = read_back(printed, heading)

        // A time at which the clocks change can be given by the old ones or the new.
        expect [zone.offset_at(moment - 1s), zone.offset_at(moment)].any(offset => {
          abbreviation == offset.name and shown - 1s * offset.seconds == moment
        })
      }

      last = change
    }
  }
}

import tzdata

fn at(timestamp: Str) -> Moment { time.parse(timestamp) else panic("that's a timestamp") }

fn day_of(zone: Zone, shown: Date) -> Period {
  next = shown.plus_days(1) else panic("that's long before the year 9999")
  Period { start: zone.start_of_day(shown), end: zone.start_of_day(next) }
}

test "a time is what the clocks show, even if they jump across midnight" {
  (name, start, end, expected) = each(
    // These go from 23:00 to 00:00.
    (
      "America/Nuuk",
      "2027-03-27T22:00:00-02:00",
      "2027-03-28T00:00:00-01:00",
      "22:00 -02–28 Mar 00:00 -01",
    ),
    // These went from 00:01 back to 23:01.
    (
      "America/St_Johns",
      "2006-10-29T00:00:00-02:30",
      "2006-10-28T23:30:00-03:30",
      "00:00 NDT–28 Oct 23:30 NST",
    ),
  )
  zone = tzdata.load(name) else panic("that's a zone")
  day = day_of(zone, zone.to_local(at(start)).date)
  expect times(zone, day, Period { start: at(start), end: at(end) }) == expected
}

import time
import tzdata
import ./samples { at }

const intervals: [Interval; 7] = [1, 5, 10, 15, 20, 30, 60]

fn zone_called(name: Str) -> Zone { tzdata.load(name) else panic("that's a zone") }

test "a time goes up to the next round one by the site's clocks, unless it's round already" {
  (name, interval, moment, expected) = each(
    ("Europe/London", 15, "2027-06-14T14:47:00+01:00", "15:00 BST"),
    ("Europe/London", 15, "2027-06-14T14:45:00+01:00", "14:45 BST"),
    ("Europe/London", 1, "2027-06-14T14:47:00+01:00", "14:47 BST"),
    ("Asia/Kathmandu", 60, "2027-03-10T07:01:00+05:45", "08:00 +0545"),
    ("Europe/London", 30, "2027-03-28T00:31:00+00:00", "02:00 BST"),
    ("Europe/London", 30, "2027-10-31T01:31:00+01:00", "01:00 GMT"),
    // These go from 02:00 to 02:30, and from 02:00 back to 01:30.
    ("Australia/Lord_Howe", 20, "2027-10-03T01:41:00+10:30", "02:40 +11"),
    ("Australia/Lord_Howe", 60, "2027-10-03T01:01:00+10:30", "03:00 +11"),
    ("Australia/Lord_Howe", 60, "2027-04-04T01:01:00+11:00", "02:00 +1030"),
  )
  zone = zone_called(name)
  day = Period { start: at(moment), end: at(moment) + 3h }
  found = RoundTimes { zone, day, interval }.first_from(at(moment))
  expect found.map(start => zone.format("%H:%M %Z", start)) == expected
}

test "there's no round time once the day is over, however long after" {
  zone = zone_called("Europe/London")
  day = Period { start: at("2027-01-09T00:00:00Z"), end: at("2027-01-10T00:00:00Z") }
  times = RoundTimes { zone, day, interval: each(intervals) }
  expect times.first_from(day.end + 1m * each(0, 1, Int.max_value())) is none
  expect (times.first_from(day.end - 1m) is none) == (times.interval > 1)
}

test "around every clock change in every zone, no round time is passed over" {
  for name in tzdata.names() {
    zone = zone_called(name)
    var last = at("2000-01-01T00:00:00Z")
    while zone.next_change(last) is some(change) and time.date(change).year < 2100 {
      day = Period { start: change - 61m, end: change + 61m }
      minutes = List.filled_by(day.minutes(), i => day.start + 1m * i)
      shown = minutes.map(minute => zone.to_local(minute).time.minute)
      for interval in intervals {
        times = RoundTimes { zone, day, interval }
        for first in [0, 2, 47, 60, 61, 62] {
          wait = shown[first..].find_where(minute => minute % interval == 0)
          expect times.first_from(minutes[first]) == wait.map(count => minutes[first + count])
        }
      }

      last = change
    }
  }
}

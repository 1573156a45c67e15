// Times of day, for the crew's hours and the sites' permits.
import time { Date, TimeOfDay }
import zone { LocalTime }

// What a clock shows, in minutes since 00:00.
pub type ClockTime = Int where 0 <= it <= 24 * 60

// The times from `start` up to, but not including, `end`.
pub data Hours { start: ClockTime, end: ClockTime } where start < end

// It gives the same hours on each date, including the first and the last.
pub data Permit { first: Date, last: Date, hours: Hours } where first <= last

pub Hours is Shown {
  fn text(self) -> Text { "{time_label(@start)}-{time_label(@end)}" }
}

pub Hours is FromText {
  misfit = "must be two times in order, up to 24:00, such as 07:00-19:00"

  fn read(text: Str) -> Hours? {
    (before, after) = text.cut('-')
    start = try read_time(before)
    end = try read_time(try after)
    if start < end { Hours { start, end } } else { none }
  }
}

pub fn Hours.has(self, shown: TimeOfDay) -> Bool { @start <= 60 * shown.hour + shown.minute < @end }

pub fn Permit.has(self, shown: LocalTime) -> Bool {
  @first <= shown.date <= @last and @hours.has(shown.time)
}

fn time_label(shown: ClockTime) -> Text { "{(shown / 60).zero_pad(2)}:{(shown % 60).zero_pad(2)}" }

fn read_time(text: Str) -> ClockTime? {
  (hour, some(minute)) = text.cut(':') else return none
  if hour.size != 2 or minute.size != 2 { return none }

  minutes = try minute.parse_digits(10)
  if minutes < 60 { ClockTime.of(60 * (try hour.parse_digits(10)) + minutes) } else { none }
}

test "hours are read as they're written" (hours: Hours) {
  expect Hours.read("{hours}") == hours
  expect Hours.read("06:30-24:00") == Hours { start: 390, end: 1440 }
}

test "what isn't two times in order is refused" {
  expect Hours.read(each("", "07:00", "07:00-", "7:00-19:00", "07-19", "07:00-12:00-19:00")) is none
  expect Hours.read(each("07:60-19:00", "+7:00-19:00", "07:00-19:00:00", "07:00-24:01")) is none
  expect Hours.read(each("19:00-07:00", "07:00-07:00", "24:00-24:00", "22:00-00:00")) is none
}

test "hours have their first minute, and not the one at their end" {
  (hour, minute, expected) = each((6, 59, false), (7, 0, true), (18, 59, true), (19, 0, false))
  shown = TimeOfDay.of(hour, minute, 0) else panic("that's a time")
  expect Hours { start: 7 * 60, end: 19 * 60 }.has(shown) == expected
}

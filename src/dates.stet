// The possible shooting dates.
import time { Date }

// The sun's formulas are centered on 2000, and lose accuracy over the centuries.
pub type ShootingDate = Date where 2000 <= it.year <= 2099

// Dates that follow one another, including both ends.
pub data Run { first: ShootingDate, last: ShootingDate } where first <= last

// The runs are in order, with at least one date between each and the next. So a window that passes
// midnight is always inside one run.
pub type Dates { pub readonly runs: List<Run> }
  claim are_apart(@runs)

pub spec fn are_apart(runs: [Run]) -> Bool {
  every i in 0..runs.size {
    every j in 0..i { runs[j].last.day_number() + 1 < runs[i].first.day_number() }
  }
}

pub spec fn is_among(date: Date, runs: [Run]) -> Bool {
  any run in runs { run.first <= date <= run.last }
}

pub Dates is Shown {
  fn text(self) -> Text { @runs.map(run => run.label()).join(",") }
}

pub Dates is FromText {
  misfit = "must be dates in 2000 to 2099, such as 2027-06-14..2027-06-18,2027-06-21"

  fn read(text: Str) -> Dates? {
    var runs = List<Run>()
    for part in text.split(',') { runs.push(try read_run(part)) }
    Dates { runs: merged(runs) }
  }
}

pub fn Dates.earliest(self) -> Date {
  claim is_among(result, @runs)
  claim every run in @runs { result <= run.first }

  @runs[0].first
}

pub fn Run.dates(self) -> List<Date> {
  claim every date: Date { result.has(date) == (@first <= date <= @last) }
  claim every i, date in result { date.day_number() == @first.day_number() + i }

  @first.through(@last)
}

pub fn Run.label(self) -> Text {
  if @first == @last { "{@first}" } else { "{@first}..{@last}" }
}

pub fn day_after(date: Date) -> Date {
  date.plus_days(1) else panic("shooting dates end long before the year 9999")
}

// Returns the first and last of one date, or of a range such as 2027-06-14..2027-06-18.
pub fn read_range(text: Str) -> (Date, Date)? {
  (before, after) = text.cut_text("..")
  first = try Date.parse(before.trim())
  last = try Date.parse((after else before).trim())
  if first <= last { (first, last) } else { none }
}

fn read_run(text: Str) -> Run? {
  (first, last) = try read_range(text)
  Run { first: try ShootingDate.of(first), last: try ShootingDate.of(last) }
}

fn merged(runs: [Run]) -> List<Run> {
  claim are_apart(result)

  // No date is added or lost.
  claim every date: Date { is_among(date, result) == is_among(date, runs) }

  var joined = List<Run>()
  sorted = runs.sorted_by(run => run.first)
  for at, run in sorted {
    invariant are_apart(joined)
    invariant every earlier in joined {
      every later in sorted[at..] { earlier.first <= later.first }
    }

    invariant every date: Date { is_among(date, joined) == is_among(date, sorted[..at]) }

    if edit joined.last() is some(previous) and run.first <= day_after(previous.last) {
      if run.last > previous.last { previous.last = run.last }
    } else {
      joined.push(run)
    }
  }

  joined
}

fn tidied(text: Str) -> Text? { Dates.read(text).map(dates => "{dates}") }

test "dates are sorted, and joined where they touch or overlap" {
  expect tidied("2099-12-31,2000-01-01") == "2000-01-01,2099-12-31"
  expect tidied("2027-06-21") == "2027-06-21"
  expect tidied("2027-06-21, 2027-06-14..2027-06-19") == "2027-06-14..2027-06-19,2027-06-21"
  expect tidied("2028-01-01,2027-12-31,2027-12-31") == "2027-12-31..2028-01-01"
  expect tidied("2027-06-01..2027-06-30,2027-06-10..2027-06-12") == "2027-06-01..2027-06-30"
}

test "what isn't a list of dates is refused" {
  text = each("", "2027-02-29", "2027-06-02..2027-06-01", "2027-06-01..", "2027-06-01,", "21/6/27")
  expect Dates.read(text) is none
  expect Dates.read(each("1999-12-31", "2099-12-31..2100-01-01")) is none
}

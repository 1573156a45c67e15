import random
import zone { Zone }
import ./round_times { Interval, RoundTimes }
import ./samples
import ./slots { Slot }

fn minute(count: Int) -> Moment { samples.hours(0, 24).start + 1m * count }

fn whole_day() -> Day {
  Day { date: samples.first_date, period: samples.hours(0, 24), spells: [] }
}

// A scene, with its times in minutes from midnight. Each slot has its own camera.
data Sketch { site: Int, minutes: Int, prep: Int = 0, slots: List<(Int, Int)> }

// Returns the row, camera, call, start and end of each booking, or none if they don't all fit.
fn booked(sketches: [Sketch], move: Int, round: Interval = 1) -> List<(Int, Int, Int, Int, Int)>? {
  list = sketches.map(sketch => Scene {
    name: "",
    site: "{sketch.site}",
    cameras: [],
    light: :side,
    minutes: sketch.minutes,
    prep: sketch.prep,
  })

  utc = Zone.new_utc()
  round_times = RoundTimes { zone: utc, day: whole_day().period, interval: round }
  var candidates = List<Candidate>()
  for row, sketch in sketches {
    found = List.filled_by(sketch.slots.size, i => Slot {
      camera: Camera { name: "", facing: i },
      period: Period {
        start: minute(sketch.slots[i].0.round_up(round)),
        end: minute(sketch.slots[i].1),
      },
    })

    candidates.push(Candidate { row, scene: list[row], slots: found, round_times })
  }

  if not can_book(candidates, whole_day(), move) { return none }
  book(candidates, whole_day(), move).map(booking => {
    [call, start, end] = [booking.call, booking.period.start, booking.period.end].map(
      moment => (moment - minute(0)) / 1m
    ) else panic("there are three")
    (Int(booking.row), Int(booking.camera.facing), call, start, end)
  })
}

fn rows_of(sketches: [Sketch], move: Int) -> List<Int>? {
  booked(sketches, move).map(bookings => bookings.map(booking => booking.0))
}

fn ten_minutes(site: Int, start: Int, end: Int) -> Sketch {
  Sketch { site, minutes: 10, slots: [(start, end)] }
}

test "a move and then the prep come between two sites, and only the prep within one" {
  first = ten_minutes(0, 0, 10)
  (site, call) = each((0, 10), (1, 55))
  second = Sketch { site, minutes: 30, prep: 20, slots: [(20, 105)] }
  expect booked([first, second], 45) == [(0, 0, 0, 0, 10), (1, 0, call, call + 20, call + 50)]
  expect (booked([first, second], each(46, Int.max_value())) is none) == (site == 1)
}

test "fewer moves come before an earlier finish, even if a move takes no time" {
  sketches = [ten_minutes(0, 0, 10), ten_minutes(1, 0, 200), ten_minutes(0, 100, 110)]
  expect rows_of(sketches, each(0, 30)) == [0, 2, 1]
}

test "an earlier finish comes before the list's order" {
  expect rows_of([ten_minutes(0, 5, 99), ten_minutes(0, 0, 99)], 0) == [1, 0]
}

test "the list's order wins if the finish is the same, though the scenes before it end later" {
  sketches = [ten_minutes(0, 5, 99), ten_minutes(0, 0, 99), ten_minutes(0, 80, 99)]
  expect rows_of(sketches, 0) == [0, 1, 2]
}

test "a scene starts as early as any camera allows, and has the first that serves then" {
  sketch = Sketch { site: 0, minutes: 10, slots: [(30, 99), (0, 29), (20, 99), (10, 99)] }
  expect booked([ten_minutes(0, 10, 20), Sketch { ..sketch, prep: 1 }], 0)
    == [(0, 0, 10, 10, 20), (1, 2, 20, 21, 31)]
}

test "a start is rounded after the move and the prep, and the call and the end follow it" {
  second = Sketch { site: 1, minutes: 31, prep: 7, slots: [(0, 91)] }
  expect booked([ten_minutes(0, 0, 10), second], each(29, 43), round: 15)
    == [(0, 0, 0, 0, 10), (1, 0, 53, 60, 91)]
  expect booked([ten_minutes(0, 0, 10), second], each(44, Int.max_value()), round: 15) is none
}

test "the camera is the first that serves at the rounded start" {
  sketch = Sketch { site: 0, minutes: 10, slots: [(0, 24), (15, 99), (0, 99)] }
  expect booked([ten_minutes(0, 0, 10), sketch], 0, round: 15)
    == [(0, 0, 0, 0, 10), (1, 1, 15, 15, 25)]
}

test "the earlier finish is the one after rounding" {
  sketches = [ten_minutes(0, 0, 99), Sketch { site: 0, minutes: 15, slots: [(0, 99)] }]
  expect booked(sketches, 0, round: 15) == [(1, 0, 0, 0, 15), (0, 0, 15, 15, 25)]
}

test "a date holds ten scenes, even if only one order of them fits, and not eleven" {
  sketches = List.filled_by(11, i => ten_minutes(i % 3, 0, 10 + 15 * (10 - i)))
  expect rows_of(sketches[1..], 5) == [9, 8, 7, 6, 5, 4, 3, 2, 1, 0]
  expect rows_of(sketches, 0) is none
}

fn every_order(rows: [Int]) -> List<List<Int>> {
  if rows.is_empty() { return [[]] }
  rows.flat_map(first => every_order(rows.filter(row => row != first)).map(rest => [first] + rest))
}

// Tries each minute in turn for each scene of one order, and each camera at that minute.
fn plain_times(
  sketches: [Sketch],
  order: [Int],
  move: Int,
  round: Int,
) -> List<(Int, Int, Int, Int, Int)>? {
  var bookings = List<(Int, Int, Int, Int, Int)>()
  for row in order {
    sketch = sketches[row]
    var call = 0
    if bookings.last() is some((before, _, _, _, end)) {
      call = if sketches[before].site == sketch.site { end } else { end + move }
    }

    loop {
      (start, end) = (call + sketch.prep, call + sketch.prep + sketch.minutes)
      if end > 100 { return none }
      if start % round == 0
          and sketch.slots.find_where(slot => slot.0 <= start and end <= slot.1) is some(camera) {
        bookings.push((row, camera, call, start, end))
        break
      }

      call += 1
    }
  }

  bookings
}

type Few = Int where 0 <= it <= 2
type Offset = Int where 0 <= it <= 50
type Spans = List<(Offset, Offset)> where 1 <= it.size <= 3
type Drawn = List<(Few, Few, Few, Spans)> where 1 <= it.size <= 6

fn check_is_best(drawn: Drawn, move: Few, round: Interval) {
  sketches = drawn.map(((site, length, prep, spans)) => Sketch {
    site,
    minutes: 1 + 3 * length,
    prep,
    slots: spans.map(((start, spare)) => (start, min(100, start + 1 + 3 * length + spare))),
  })

  orders = every_order(List.filled_by(sketches.size, row => Int(row)))
  best = orders
    .filter_map(order => plain_times(sketches, order, 4 * move, round))
    .min_by(bookings => {
      rows = bookings.map(booking => booking.0)
      (rows.chunks_by(row => sketches[row].site).size, bookings[bookings.size - 1].4, rows)
    })

  expect booked(sketches, 4 * move, round) == best
}

test "a date's bookings are the best of all its orders" (drawn: Drawn, move: Few) {
  check_is_best(drawn, move, round: each(1, 5, 15))
}

// Generated values lean toward 0, and then most orders end at the same time.
test "a busy date's bookings are the best too, with slots that are spread out" {
  round: Interval = each(1, 5, 10)
  var rng = random.new(1)
  for _ in 0..300 {
    drawn = List.filled_by(6, _ => {
      spans: Spans = List.filled_by(2, _ => (rng.below(51), rng.below(51)))
      scene: (Few, Few, Few, Spans) = (rng.below(3), rng.below(3), rng.below(3), spans)
      scene
    })

    check_is_best(drawn, rng.below(3), round)
  }
}

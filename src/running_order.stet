// Gives each scene a date, and makes the crew's running order.
part proofs/running_order

import ./day_order { Booking }
import ./hours { Hours }
import ./plan { Day, Plan }
import ./round_times { Interval }
import ./scenes { Minutes, Scene }
import ./slots { Candidate, WorkDay }

// When the crew works, how long it needs between two sites, and which times it starts scenes on.
pub data Crew { hours: Hours, move: Minutes, round: Interval }

pub table Reason | label: Str {
  no_window      | "no window"
  closed         | "outside the hours or permits"
  no_round_start | "no round start"
  no_room        | "no room"
}

pub data LeftOut { row: Size, scene: Scene, reason: Reason }

// Only `make` makes one. The bookings are in time order, and the rest are in the list's order.
pub type RunningOrder { pub readonly bookings: List<Booking>, pub readonly left_out: List<LeftOut> }

// Takes a plan for each scene's site. Those sites have to have the same clocks, since the first
// scene's days are used for all.
pub fn make(plans: [Plan], scenes: [Scene], crew: Crew) -> RunningOrder {
  // Every booked minute has the scene's light, and it and its prep are inside the hours and
  // permits.
  claim every booking in result.bookings { is_sound(booking, plans, scenes, crew.hours) }

  // Every booking starts on a round time by its site's clocks.
  claim every booking in result.bookings { starts_on_round_time(booking, plans, crew.round) }

  // The crew is never booked twice at once, and on each date it has its time to move.
  claim day_order.are_apart(result.bookings, crew.move)

  // Every scene is booked once, or else listed once as left out.
  claim every row in 0..scenes.size {
    result.bookings.count(booking => booking.row == row)
        + result.left_out.count(left => left.row == row)
      == 1
  }

  claim every left in result.left_out { left.row < scenes.size and left.scene == scenes[left.row] }

  if scenes.is_empty() { return RunningOrder { bookings: [], left_out: [] } }

  days = plan.find(plans, scenes[0].site).days
  work_days = days.map(day => slots.work_day(plans, crew.hours, day))
  candidates = work_days.map(work => work.candidates(plans, scenes, crew.round))
  chosen = choose_days(days, candidates, scenes.size, crew.move)

  var bookings = List<Booking>()
  for at, day in days {
    // The bookings so far are inside earlier days, so none can overlap this day's.
    invariant every booking in bookings {
      any earlier in days[..at] { is_on(booking, earlier) }
    }

    invariant every row in 0..scenes.size {
      bookings.count(booking => booking.row == row)
        == if chosen[row] is some(its_day) and its_day < at { 1 } else { 0 }
    }

    there = candidates[at].filter(candidate => chosen[candidate.row] == at)
    proof chosen_rows_are_there(candidates[at], chosen, at)
    booked = day_order.book(there, day, crew.move)
    proof day_is_sound(plans, scenes, crew.hours, day, candidates[at], booked)
    proof day_is_rounded(plans, crew.round, day, candidates[at], booked)

    // Days follow one another, so bookings that are apart within each day are apart overall.
    proof days_are_apart(days, at, bookings, booked, crew.move)
    bookings.append(booked)
  }

  var left_out = List<LeftOut>()
  for row, scene in scenes {
    invariant every other in 0..scenes.size {
      left_out.count(left => left.row == other)
        == if other < row and chosen[other] is none { 1 } else { 0 }
    }

    if chosen[row] is none {
      left_out.push(LeftOut { row, scene, reason: reason_for(plans, scene, work_days, crew.round) })
    }
  }

  RunningOrder { bookings, left_out }
}

// Takes each day's candidates. Returns the position of each scene's day, or none if it's left out.
fn choose_days(
  days: [Day],
  candidates: [List<Candidate>],
  scene_count: Size,
  move: Minutes,
) -> List<Size?> {
  claim result.size == scene_count
  claim every choice in result {
    if choice is some(at) { at < days.size }
  }

  // The scenes that fit alone on the fewest dates go first.
  date_counts: List<Size> = List.filled_by(scene_count, row => {
    candidates.count(on_day => not on_day[row].slots.is_empty())
  })

  var chosen = List<Size?>.filled(scene_count, none)
  var taken = days.map(_ => List<Candidate>())
  for row in positions(scene_count).sorted_by(row => date_counts[row]) {
    open = positions(days.size).filter(at => not candidates[at][row].slots.is_empty())
    for at in open.sorted_by(at => preference(taken[at], candidates[at][row].scene)) {
      taken[at].push(candidates[at][row])
      if day_order.can_book(taken[at], days[at], move) {
        chosen[row] = at
        break
      }

      _ = taken[at].pop()
    }
  }

  chosen
}

fn positions(count: Size) -> List<Size> { List.filled_by(count, at => at) }

// A date with a lower number is tried first.
fn preference(there: [Candidate], scene: Scene) -> Int {
  if there.any(other => other.scene.site == scene.site) { return 0 }
  if there.is_empty() { 1 } else { 2 }
}

// Takes a scene that no date could take, and returns the first reason that applies.
fn reason_for(plans: [Plan], scene: Scene, work_days: [WorkDay], round: Interval) -> Reason {
  site_plan = plan.find(plans, scene.site)
  if scene.cameras.all(camera => site_plan.offer_for(scene.request(camera)).windows.is_empty()) {
    return :no_window
  }

  if not slots.fits_alone(plans, scene, work_days, round: 1) { return :closed }
  if slots.fits_alone(plans, scene, work_days, round) { :no_room } else { :no_round_start }
}

// Whether it's a row of the list, for exactly its minutes, at a time that's allowed on a shooting
// date.
pub spec fn is_sound(booking: Booking, plans: [Plan], scenes: [Scene], hours: Hours) -> Bool {
  booking.row < scenes.size
    and booking.scene == scenes[booking.row]
    and booking.has_its_minutes()
    and slots.is_allowed(plans, hours, booking.day, booking.scene, booking.camera, booking.period)
    and any plan in plans {
      plan.site.name == scenes[0].site
        and any day in plan.days { day.date == booking.date and day.period == booking.day }
    }
}

// Whether its site's clocks show a multiple of `round` minutes past the hour as the scene starts.
pub spec fn starts_on_round_time(booking: Booking, plans: [Plan], round: Interval) -> Bool {
  any plan in plans {
    plan.site.name == booking.scene.site
      and plan.site.zone.to_local(booking.period.start).time.minute % round == 0
  }
}

// Why the running order stays right as each day's bookings are added to it.
part of running_order

proof fn chosen_rows_are_there(candidates: [Candidate], chosen: [Size?], at: Size) {
  require candidates.size <= chosen.size
  require every row, candidate in candidates { candidate.row == row }

  spec there = candidates.filter(candidate => chosen[candidate.row] == at)
  claim every row: Size {
    there.count(candidate => candidate.row == row)
      == if row < candidates.size and chosen[row] == at { 1 } else { 0 }
  }

  if candidates.size > 0 {
    chosen_rows_are_there(candidates[..candidates.size - 1], chosen, at)
  }
}

spec fn is_on(booking: Booking, day: Day) -> Bool {
  booking.date == day.date
    and day.period.start <= booking.call
    and booking.period.end <= day.period.end
}

proof fn day_is_sound(
  plans: [Plan],
  scenes: [Scene],
  hours: Hours,
  day: Day,
  candidates: [Candidate],
  booked: [Booking],
) {
  require candidates.size == scenes.size and scenes.size > 0
  require any plan in plans { plan.site.name == scenes[0].site and plan.days.has(day) }
  require every row, candidate in candidates {
    candidate.row == row and candidate.scene == scenes[row] and candidate.is_true(plans, hours, day)
  }

  require every booking in booked {
    any candidate in candidates { booking.is_made_from(candidate, day) }
  }

  claim every booking in booked {
    is_sound(booking, plans, scenes, hours) and is_on(booking, day)
  }
}

proof fn day_is_rounded(
  plans: [Plan],
  round: Interval,
  day: Day,
  candidates: [Candidate],
  booked: [Booking],
) {
  require every candidate in candidates { candidate.is_rounded(plans, round) }
  require every booking in booked {
    any candidate in candidates { booking.is_made_from(candidate, day) }
  }

  claim every booking in booked { starts_on_round_time(booking, plans, round) }
}

proof fn days_are_apart(
  days: [Day],
  at: Size,
  before: [Booking],
  booked: [Booking],
  move: Minutes,
) {
  require at < days.size and plan.follow_one_another(days)
  require day_order.are_apart(before, move) and day_order.are_apart(booked, move)
  require every booking in before {
    any earlier in days[..at] { is_on(booking, earlier) }
  }

  require every booking in booked { is_on(booking, days[at]) }

  claim day_order.are_apart(before + booked, move)
}

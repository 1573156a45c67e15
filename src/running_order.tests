import random
import time
import ./samples { Shoot, pole, ringed_site, shoot_of, yard }
import ./site { Site }
import ./windows

fn crew_of(hours_text: Str, move: Int, round: Interval = 1) -> Crew {
  Crew { hours: Hours.read(hours_text) else panic("those are hours"), move, round }
}

// Returns the day of the month for each scene, or the reason that it has none.
fn outcomes(survey_text: Str, rows: Str, round: Interval = 1) -> List<Text> {
  shoot = shoot_of(survey_text, "2027-12-01..2027-12-03", rows)
  order = make(shoot.plans, shoot.scenes, crew_of("08:00-12:00", 30, round))
  var found = order.bookings.map(booking => (booking.row, Text("{booking.date.day}")))
  for left in order.left_out { found.push((left.row, left.reason.label)) }
  found.sorted().map(((_, outcome)) => outcome)
}

test "a scene prefers a date that has its site, then an empty one, then the earliest other" {
  sites = pole("A") + pole("B") + pole("C") + pole("D")
  rows = ["A", "B", "B", "C", "D", "D"].map(site => "1,{site},,shade,90,\n").join("")
  expect outcomes(sites, rows) == ["1", "2", "2", "3", "1", "3"]
}

test "the scenes that fit on the fewest dates go first, and then the list decides" {
  sites = pole("A") + pole("B") + "permit: 2027-12-01, 00:00-24:00\n"
  rows = ["A", "A", "A", "B", "B"].map(site => "1,{site},,shade,240,\n").join("")
  expect outcomes(sites, rows) == ["2", "3", "no room", "1", "no room"]
}

test "a scene that's left out has the first reason that applies" {
  rows = "1,A,,behind,500,\n2,A,,shade,241,\n3,A,,shade,240,1\n4,A,,shade,9999,"
  expect outcomes(pole("A"), rows)
    == ["no window", "outside the hours or permits", "outside the hours or permits", "no window"]
  expect outcomes(pole("A"), "").is_empty()
}

test "a scene that can't start on a round time takes another date, or is left out" {
  rows = "1,A,,shade,130,\n2,A,,shade,100,\n3,A,,shade,230,10"
  expect outcomes(pole("A"), rows) == ["1", "1", "2"]
  expect outcomes(pole("A"), rows, round: 60) == ["1", "2", "no round start"]
}

// The rest is a slow model of README.md's rules. It looks at each minute, and tries each order.

// A scene's row, its camera, and its call, start and end.
data Plain { row: Int, camera: Text, call: Moment, start: Moment, end: Moment }

fn is_open(site: Site, crew: Crew, date: time.Date, moment: Moment) -> Bool {
  shown = site.zone.to_local(moment)
  minute = 60 * shown.time.hour + shown.time.minute
  shown.date == date
    and crew.hours.start <= minute < crew.hours.end
    and (site.permits.is_empty() or site.permits.any(permit => {
      permit.first <= date <= permit.last and permit.hours.start <= minute < permit.hours.end
    }))
}

// Returns every way to book a scene alone on a date, by time and then by camera.
fn plain_choices(shoot: Shoot, crew: Crew, row: Int, date: time.Date) -> List<Plain> {
  scene = shoot.scenes[row]
  own = shoot.plans.first_where(plan => plan.site.name == scene.site) else panic("it has a plan")
  var choices = List<Plain>(), open_for = 0
  for count in -24 * 60..48 * 60 {
    end = date.start_of_day() + 1m * count
    open_for = if is_open(own.site, crew, date, end - 1m) { open_for + 1 } else { 0 }
    if open_for < scene.prep + scene.minutes { continue }

    start = end - 1m * scene.minutes
    if own.site.zone.to_local(start).time.minute % crew.round != 0 { continue }

    for offer in own.offers.filter(offer => offer.shot.scene == scene.name) {
      if offer.windows.any(window => window.start <= start and end <= window.end) {
        call = start - 1m * scene.prep
        choices.push(Plain { row, camera: offer.shot.camera, call, start, end })
      }
    }
  }

  choices
}

// Returns every order in which these rows can follow the ones that are done.
fn plain_orders(
  shoot: Shoot,
  crew: Crew,
  choices: [List<Plain>],
  done: [Plain],
  rows: [Int],
) -> List<List<Plain>> {
  if rows.is_empty() { return [copy done] }

  rows.flat_map(row => {
    next = choices[row].first_where(choice => done.all(before => {
      is_elsewhere = shoot.scenes[before.row].site != shoot.scenes[row].site
      choice.call >= before.end + 1m * if is_elsewhere { crew.move } else { 0 }
    })) else return []

    plain_orders(shoot, crew, choices, done + [next], rows.filter(other => other != row))
  })
}

fn plain_order(shoot: Shoot, crew: Crew) -> (List<Plain>, List<(Int, Text)>) {
  rows = List.filled_by(shoot.scenes.size, row => Int(row))
  dates = shoot.plans[0].days.map(day => day.date)
  choices = dates.map(date => rows.map(row => plain_choices(shoot, crew, row, date)))
  counts = rows.map(row => choices.count(on_date => not on_date[row].is_empty()))

  var taken = dates.map(_ => List<Int>()), left_out = List<(Int, Text)>()
  for row in rows.sorted_by(row => (counts[row], row)) {
    scene = shoot.scenes[row]
    possible = List.filled_by(dates.size, at => at).filter(at => {
      not plain_orders(shoot, crew, choices[at], [], taken[at] + [row]).is_empty()
    })

    best = possible.first_where(
      at => taken[at].any(other => shoot.scenes[other].site == scene.site)
    )
      else possible.first_where(at => taken[at].is_empty())
      else possible.first()
    has_window = shoot.plans.any(plan => {
      plan.offers.any(offer => offer.shot.scene == scene.name and not offer.windows.is_empty())
    })

    unrounded = Crew { ..crew, round: 1 }
    match best {
      some(at) => taken[at].push(row)
      none if not has_window => left_out.push((row, "no window"))
      none if counts[row] > 0 => left_out.push((row, "no room"))
      none if dates.any(date => not plain_choices(shoot, unrounded, row, date).is_empty()) => {
        left_out.push((row, "no round start"))
      }
      none => left_out.push((row, "outside the hours or permits"))
    }
  }

  var bookings = List<Plain>()
  for at, there in taken {
    best = plain_orders(shoot, crew, choices[at], [], there).min_by(
      order => (
        order.chunks_by(booking => shoot.scenes[booking.row].site).size,
        order.last()?.end else Moment.epoch(),
        order.map(booking => booking.row),
      )
    )
    bookings.append(best else panic("they were all found to fit"))
  }

  (bookings, left_out.sorted_by(((row, _)) => row))
}

// Each has three dates, around something awkward.
table Setting   | position: Str | zone: Str             | dates: [Str; 3] {
  summer        | "51.5, -0.1"  | "Europe/London"       | ["2027-06-14", "2027-06-15", "2027-06-21"]
  midnight_sun  | "78.2, 15.6"  | "Arctic/Longyearbyen" | ["2027-06-14", "2027-06-15", "2027-06-16"]
  repeated_hour | "-89, 0"      | "Europe/London"       | ["2027-10-30", "2027-10-31", "2027-11-01"]
  short_day     | "-85, 0"      | "America/Santiago"    | ["2027-09-04", "2027-09-05", "2027-11-06"]
  half_hour     | "-89, 0"      | "Australia/Lord_Howe" | ["2027-10-03", "2027-10-04", "2027-12-01"]
  odd_offset    | "27.7, 85.3"  | "Asia/Kathmandu"      | ["2027-03-10", "2027-03-11", "2027-03-13"]
}

type Few = Int where 0 <= it <= 2
type Step = Int where 0 <= it <= 7
type Permits = List<(Few, Few, Step, Step)> where it.size <= 3
type Rows = List<(Few, Few, windows.Light, Step, Few)> where it.size <= 7

// Hours that start on a multiple of an hour and a half, and last from three hours to all day.
fn hours_of(start: Step, shorter: Step) -> Hours {
  Hours { start: 90 * start, end: min(24 * 60, 90 * start + 180 * (8 - shorter)) }
}

fn check_with_model(
  setting: Setting,
  permits: Permits,
  rows: Rows,
  shift: (Step, Step),
  move: Step,
  round: Interval,
) {
  var survey_text = "", list = ""
  for site in 0..3 {
    survey_text.add(ringed_site("S{site}", setting.position, setting.zone, 2 + 12 * site))
    for (_, last, start, shorter) in permits.filter(permit => permit.0 == site) {
      dates = "{setting.dates[last / 2]}..{setting.dates[last]}"
      survey_text.add("permit: {dates}, {hours_of(start, shorter)}\n")
    }
  }

  for row, (site, camera, light, length, prep) in rows {
    name = ["", "East", "West"][camera]
    list.add("{row},S{site},{name},{light.name},{20 + 40 * length},{15 * prep}\n")
  }

  shoot = shoot_of(survey_text, setting.dates[..1 + rows.size % 3].join(","), list)
  crew = Crew { hours: hours_of(shift.0, shift.1), move: 30 * move, round }
  order = make(shoot.plans, shoot.scenes, crew)
  bookings = order.bookings.map(booking => Plain {
    row: booking.row,
    camera: booking.camera.name,
    call: booking.call,
    start: booking.period.start,
    end: booking.period.end,
  })

  expect (bookings, order.left_out.map(left => (Int(left.row), Text(left.reason.label))))
    == plain_order(shoot, crew)
}

test "a running order agrees with a plain model of the rules" (
  setting: Setting,
  permits: Permits,
  rows: Rows,
  shift: (Step, Step),
  move: Step,
  round: Interval,
) {
  check_with_model(setting, permits, rows, shift, move, each(1, round))
}

// Generated lists are mostly short, and their scenes seldom compete for a date.
test "a busy running order agrees with the model too" {
  rounds: List<Interval> = each([1], [5, 10, 15, 20, 30, 60])
  var rng = random.new(1)
  for turn in 0..180 {
    permits: Permits =
      List.filled_by(2, _ => (rng.below(3), rng.below(3), rng.below(8), rng.below(8)))
    rows: Rows = List.filled_by(5 + turn / Setting.all.size % 3, _ => {
      (rng.below(3), rng.below(3), windows.Light.all[rng.below(3)], rng.below(8), rng.below(3))
    })

    check_with_model(
      Setting.all[turn % Setting.all.size],
      permits,
      rows,
      (rng.below(8), rng.below(6)),
      rng.below(8),
      rounds[rng.below(rounds.size)],
    )
  }
}

type Crowd = List<(Few, Few, Step)> where 5 <= it.size <= 9

test "a scene is left out only if no date can take it beside the scenes that it ends up with" (
  crowd: Crowd,
  move: Step,
) {
  sites =
    [0, 1, 2].map(site => ringed_site("S{site}", "51.5, -0.1", "Europe/London", 5 + 10 * site))
  var list = ""
  for row, (site, camera, length) in crowd {
    list.add("{row},S{site},{["", "East", "West"][camera]},behind,{100 + 15 * length},10\n")
  }

  shoot = shoot_of(sites.join(""), "2027-06-14..2027-06-15", list)
  crew = crew_of("07:00-18:00", 20 * move, round: each(1, 30))
  order = make(shoot.plans, shoot.scenes, crew)
  for day in shoot.plans[0].days {
    choices = List.filled_by(crowd.size, row => plain_choices(shoot, crew, row, day.date))
    there =
      order.bookings.filter(booking => booking.date == day.date).map(booking => Int(booking.row))
    for left in order.left_out {
      expect plain_orders(shoot, crew, choices, [], there + [left.row]).is_empty()
    }
  }
}

type Slack = Int where -2 <= it <= 60
type TightRows = List<(Few, Slack, Few)> where 1 <= it.size <= 5

// The model's scenes seldom need all but a few minutes of a window.
test "a scene that's left out is booked once what its reason blames is taken away, and not before" (
  rows: TightRows,
  shift: (Step, Step),
  permit: (Step, Step),
  round: Interval,
) {
  var list = ""
  for row, (camera, slack, prep) in rows {
    // Each camera's window is 228 minutes.
    list.add("{row},Yard,{["", "East", "West"][camera]},behind,{228 - slack},{7 * prep}\n")
  }

  dates = "2027-06-14..2027-06-15"
  open = shoot_of(yard(), dates, list)
  shoot = shoot_of(yard("permit: {dates}, {hours_of(permit.0, permit.1)}"), dates, list)
  crew = Crew { hours: hours_of(shift.0, shift.1), move: 0, round }
  for left in make(shoot.plans, shoot.scenes, crew).left_out {
    remedies = [
      ("no room", shoot.plans, crew),
      ("no round start", shoot.plans, Crew { ..crew, round: 1 }),
      ("outside the hours or permits", open.plans, crew_of("00:00-24:00", 0)),
    ]
    first = remedies.first_where(((_, plans, other)) => {
      make(plans, [left.scene], other).left_out.is_empty()
    })

    expect left.reason.label == (first.map(remedy => remedy.0) else "no window")
  }
}

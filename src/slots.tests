import ./samples { Shoot, pole, shoot_of, yard }
import ./wording

// Lists the first scene's slots on each date.
fn listed(shoot: Shoot, hours_text: Str, round: Interval = 1) -> List<Text> {
  hours = Hours.read(hours_text) else panic("those are hours")
  zone = shoot.plans[0].site.zone
  shoot.plans[0].days.map(day => {
    found = work_day(shoot.plans, hours, day).candidates(shoot.plans, shoot.scenes, round)[0].slots
    times = found.map(slot => "{slot.camera.name} {wording.times(zone, day.period, slot.period)}")
    times.join(", ")
  })
}

test "a slot is the part of a window that leaves the scene and its prep inside the hours" {
  (prep, hours, expected) = each(
    (0, "00:00-24:00", "East 07:27–11:15, West 14:47–18:35"),
    (30, "06:00-16:00", "East 07:27–11:15, West 14:47–16:00"),
    (30, "07:00-15:47", "East 07:30–11:15, West 14:47–15:47"),
    (30, "09:45-15:46", "East 10:15–11:15"),
    (31, "09:45-15:46", ""),
    (Int.max_value(), "00:00-24:00", ""),
  )
  shoot = shoot_of(yard(), "2027-06-14", "1,Yard,,behind,60,{prep}")
  expect listed(shoot, hours) == [expected]
}

test "a slot starts on a round time, and is lost if that leaves the scene too little" {
  (minutes, prep, hours, expected) = each(
    (225, 0, "00:00-24:00", "East 07:30–11:15"),
    (226, 0, "00:00-24:00", ""),
    (60, 20, "07:10-16:00", "East 07:30–11:15, West 15:00–16:00"),
    (60, 21, "07:10-15:59", "East 07:45–11:15"),
  )
  shoot = shoot_of(yard(), "2027-06-14", "1,Yard,,behind,{minutes},{prep}")
  expect listed(shoot, hours, round: 15) == [expected]
}

test "permits add together, and a site that has any is closed at other times" {
  permits = "permit: 2027-06-14, 09:00-09:30\npermit: 2027-06-10..2027-06-15, 08:00-09:00\n"
    + "permit: 2027-06-14, 09:31-10:15\npermit: 2027-06-14, 10:00-10:45\n"
  shoot = shoot_of(yard(permits), "2027-06-14..2027-06-16", "1,Yard,East,behind,30,10")
  expect listed(shoot, "07:00-10:30")
    == ["East 08:10–09:30, East 09:41–10:30", "East 08:10–09:00", ""]
  expect shoot.plans[0].offers
    == shoot_of(yard(), "2027-06-14..2027-06-16", "1,Yard,East,behind,30,").plans[0].offers
}

test "neither a scene nor its prep crosses midnight" {
  shoot = shoot_of(pole(), "2027-12-20..2027-12-21", "1,Pole,East,shade,60,20")
  expect listed(shoot, "00:00-24:00") == ["East 00:20–24:00", "East 00:20–24:00"]
}

test "hours go by the clocks, which may show a time twice or skip it" {
  (zone, date, hours, expected) = each(
    ("Europe/London", "2027-10-31", "01:00-02:00", "East 01:00 BST–02:00 GMT"),
    (
      "Europe/London",
      "2027-10-31",
      "01:30-03:00",
      "East 01:30 BST–01:00 GMT, East 01:30 GMT–03:00 GMT",
    ),
    ("Australia/Sydney", "2027-10-03", "02:00-03:00", ""),
    ("Australia/Sydney", "2027-10-03", "02:30-04:00", "East 03:00 AEDT–04:00 AEDT"),
    ("Pacific/Apia", "2011-12-30", "00:00-24:00", ""),
  )
  expect listed(shoot_of(pole(zone: zone), date, "1,Pole,East,shade,5,"), hours) == [expected]
}

test "a permit goes by the date that the clocks show, even once they've gone back to it" {
  survey = pole(zone: "America/St_Johns") + "permit: 2006-10-28, 23:15-23:45"
  expect listed(shoot_of(survey, "2006-10-29", "1,Pole,East,shade,5,"), "00:00-24:00")
    == ["East 28 Oct 23:15 NST–28 Oct 23:45 NST"]
}

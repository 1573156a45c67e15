import html
import ./hours as clock { Hours }
import ./samples { between, equinox, hours, plan_of, ringed_site, shoot_of, wall }
import ./track { Spell }

// Returns the words that a reader sees outside the drawings, with a | where a line or a cell ends.
fn words(source: Str) -> Text {
  var seen = "", is_drawing = false
  for piece in source.split('<') {
    (tag, text) = piece.cut('>')
    if tag.starts_with("svg") or tag == "/svg" { is_drawing = tag != "/svg" }
    if tag is "/div" | "/p" | "/h3" | "/th" | "/td" | "/li" { seen.push('|') }
    if not is_drawing { seen.add(html.unescape(text else "")) }
  }

  seen.split('|').map(part => part.words().list().join(" ")).filter(part => part != "").join(" | ")
}

// Returns what a finished card says under a heading.
fn under(heading: Str, plan: Plan, order: read RunningOrder? = none) -> Text {
  rest = page(plan, order).text().cut_text("<h2>{heading}</h2>").1 else panic("no such heading")
  words(rest.cut_text("<h2>").0.cut_text("<footer>").0)
}

test "a day lists each time under its own sunlight, and under no other" {
  spells = [
    (0, 5, Sunlight.down),
    (5, 7, :blocked),
    (7, 8, :uncertain),
    (8, 11, :direct),
    (11, 12, :unknown),
    (12, 14, :blocked),
    (14, 15, :uncertain),
    (15, 17, :direct),
    (17, 20, :unknown),
    (20, 24, :down),
  ].map(((start, end, sunlight)) => Spell { period: hours(start, end), sunlight })

  plan = plan_of(wall)
  expect words(day_row(plan.site.zone, Day { ..plan.days[0], spells }).text())
    == [
      "Sat 20 Mar 2027",
      "direct sun 08:00–11:00, 15:00–17:00",
      "shade 05:00–07:00, 12:00–14:00",
      "too close to call 07:00–08:00, 14:00–15:00",
      "unknown 11:00–12:00, 17:00–20:00",
    ].join(" | ")
}

test "a card's direct sun starts only once the sun has cleared the wall" {
  expect under("The sun, day by day", plan_of(wall))
    == "Sat 20 Mar 2027 | direct sun 08:16–12:00"
      + " | shade 06:08–08:05 | too close to call 08:05–08:16 | unknown 12:00–18:07"
}

test "a card has a row for each date, even in the polar night" {
  plan = plan_of("position: 89, 0\ntime zone: UTC", "2027-12-21,2027-06-20..2027-06-21")
  expect under("The sun, day by day", plan)
    == "Sun 20 Jun 2027 | unknown 00:00–24:00"
      + " | Mon 21 Jun 2027 | unknown 00:00–24:00"
      + " | Tue 21 Dec 2027 | the sun doesn't clear the horizon"
}

test "a date that the clocks skipped has no window, and says why" {
  lines = "position: -89, 0\ntime zone: Pacific/Apia\ncamera: C, 0\nmax gap: 120\n"
    + "skyline: 0, 60\nskyline: 120, 60\nskyline: 240, 60"
  plan = plan_of(lines, "2011-12-29..2011-12-31", "1,S,C,shade,5")
  expect under("Usable windows", plan).contains("Fri 30 Dec 2011 | no window |")
  expect under("The sun, day by day", plan)
    .contains("Fri 30 Dec 2011 | the clocks skip this date |")
  expect not page(plan).text().contains("NaN")
}

test "a card names every gap that wasn't measured, and nothing that was" {
  (bearings, max_gap, expected) = each<(List<Int>, Int, Str)>(
    ([], 45, "There are too few, so every direction is unknown."),
    ([90], 179, "There are too few, so every direction is unknown."),
    ([0, 120, 240], 120, "They go all the way around."),
    ([70, 110], 45, "It's unknown clockwise from 110° to 70°."),
    ([0, 180], 179, "It's unknown clockwise from 0° to 180°, and from 180° to 0°."),
    (
      [10, 55, 101, 120, 200, 245, 290],
      45,
      "It's unknown clockwise from 55° to 101°, and from 120° to 200°, and from 290° to 10°.",
    ),
  )
  readings = bearings.map(bearing => "skyline: {bearing}, 10\n").join("")
  card = page(plan_of("position: 0, 0\ntime zone: UTC\nmax gap: {max_gap}\n{readings}")).text()
  expect between(card, "Each small dot is a reading. ", "</p>").map(html.unescape) == [expected]
  expect card.contains("readings up to\n{max_gap}° apart")
}

test "each scene has its own request, windows and doubts" {
  plan = plan_of(
    wall + "camera: East, 90\ncamera: West, 270",
    "{equinox},2027-06-21",
    "1,S,East,behind,30\n2,S,West,shade,60\n3,S,West,behind,30",
  )

  // In June the sun passes north of the wall, so all 12 hours of it are unknown.
  expect under("Usable windows", plan)
    == [
      "1 — East | Needs light from behind for 30 min. The camera faces 90°.",
      "Sat 20 Mar 2027 | 08:16–10:06 (1 h 50 min) | Mon 21 Jun 2027 | no window",
      "Left out over all dates: 4 h 14 min with the sun in a direction that wasn't measured.",
      "Left out over all dates: 11 min with the sun too close to the skyline to call.",
      "2 — West | Needs open shade for 1 h. The camera faces 270°.",
      "Sat 20 Mar 2027 | 06:08–08:05 (1 h 57 min) | Mon 21 Jun 2027 | no window",
      "Left out over all dates: 18 h 7 min with the sun in a direction that wasn't measured.",
      "Left out over all dates: 11 min with the sun too close to the skyline to call.",
      "3 — West | Needs light from behind for 30 min. The camera faces 270°.",
      "There's no window: the skyline isn't measured where it matters.",
      "Left out over all dates: 8 h 11 min with the sun in a direction that wasn't measured.",
    ].join(" | ")
}

test "a card says where its site is, and which way each camera truly faces" {
  lines = "position: -33.87, 151.21\ntime zone: Australia/Sydney\ndeclination: 12.5\n"
    + "camera: Quay, 350\ncamera: Steps, 100"
  plan = plan_of(lines, "2027-01-08,2027-03-20,2027-06-21")
  expect words(facts(plan.site).text())
    == "33.87° S, 151.21° E. Times are local (Australia/Sydney). Bearings are from true north."
      + " The scout's were corrected for a declination of 12.5° E."
  expect words(diagrams(plan).text()).starts_with(
    "Cameras | Quay, facing 2.5° | Steps, facing 112.5° | Sun"
      + " | Its path is drawn for Mon 21 Jun 2027, and dashed for Fri 8 Jan 2027."
  )
  expect under("Usable windows", plan) == "No scene is set here."
  expect facts(plan_of(wall + "declination: -3").site).text().contains("declination of 3° W.")
}

test "a card says which date the hours on its diagrams are for" {
  // The two paths lie on each other, and the clocks change between them.
  plan = plan_of("position: 51.5, 0\ntime zone: Europe/London", "2027-03-27..2027-03-28")
  expect words(diagrams(plan).text()).contains(
    "The numbers are hours, in filled circles for Sun 28 Mar 2027, and open ones for Sat 27 Mar 2027."
  )
}

test "a card's footer gives the angles that its windows were found by" {
  expect words(page(plan_of(wall)).text()).contains(
    "Light from behind is direct sun within 45° of where the camera faces, and light from the side"
      + " is 45° to 135° from it. Both need a sun below 60°."
  )
}

test "a card's footer gives the rule for the sun between two readings" {
  expect words(page(plan_of(wall)).text()).contains(
    "the sun is direct only above their top, which is the greatest height at which a straight edge"
      + " from one to the other appears. It's blocked below the lower reading"
  )
}

test "a card lists its own site's bookings with their calls, and its scenes that are left out" {
  sites = ["Yard", "Lot", "Pier"].map(name => ringed_site(name, "51.5, -0.1", "Europe/London", 20))
  rows =
    "1,Yard,West,behind,60,30\n2,Lot,,shade,999,\n3,Yard,,behind,60,15\n<4>,Yard,,behind,60,999"
  shoot = shoot_of(sites.join(""), "2027-06-14", rows)
  crew = running_order.Crew { hours: Hours { start: 7 * 60, end: 19 * 60 }, move: 60, round: 1 }
  order = running_order.make(shoot.plans, shoot.scenes, crew)

  expect shoot.plans.map(plan => under("Running order", plan, order)) == [
    "Mon 14 Jun 2027 | 3 — East | call 07:12, shoot 07:27–08:27"
      + " | Mon 14 Jun 2027 | 1 — West | call 14:17, shoot 14:47–15:47"
      + " | Left out | <4>: outside the hours or permits",
    "Nothing is booked here. | Left out | 2: no window",
    "Nothing is booked here.",
  ]

  // It comes just above the windows, and the rest of the card is as it is without it.
  card = page(shoot.plans[0], order).text()
  section = "<h2>Running order</h2>" + between(card, "<h2>Running order</h2>", "<h2>Usable")[0]
  expect card.replace(section, "") == page(shoot.plans[0]).text()
  expect section.count("<h2>") == 1
}

import ./scenes
import ./survey
import ./wording

// Plans one scene for a camera, at a site whose skyline is level all around.
fn plan_for(place: Str, zone: Str, height: Int, facing: Int, scene: Str, dates: Str) -> Plan {
  var text = "site: S\nposition: {place}\ntime zone: {zone}\ncamera: C, {facing}\n"
  for bearing in 0..360 by 45 { text.add("skyline: {bearing}, {height}\n") }
  site = survey.read(text)[0].1
  shots = scenes.read("scene,site,camera,light,minutes\n1,S,C,{scene}", [site])
  for_site(site, shots, Dates.read(dates) else panic("those are dates"))
}

// Lists the windows under each day.
fn listed(plan: Plan) -> List<Text> {
  plan.days.map(day => {
    found = plan.offers[0].windows_in(day)
    found.map(window => wording.times(plan.site.zone, day.period, window)).join(", ")
  })
}

test "a window under the midnight sun carries on into the next shooting date" {
  plan = plan_for("78.2, 15.6", "UTC", 2, 0, "behind, 300", "2027-06-20..2027-06-21")

  // The sun is within 45° of north from about 19:49 until 02:09, so only the night between the two
  // dates is long enough.
  expect plan.offers[0].windows.size == 1
  expect listed(plan) == ["19:49–21 Jun 02:09", "20 Jun 19:49–02:09"]
}

test "a window never reaches into a date that wasn't given" {
  plan = plan_for("78.2, 15.6", "UTC", 60, 0, "shade, 60", "2027-06-20,2027-06-22")
  expect listed(plan) == ["00:00–24:00", "00:00–24:00"]
  expect plan.offers[0].longest == 24 * 60
}

test "times are the site's own, even across the date line from UTC" {
  // At Kiritimati, the clocks are 14 hours ahead, and the sun is up from about 06:35 to 18:35.
  plan = plan_for("1.87, -157.4", "Pacific/Kiritimati", 90, 0, "shade, 600", "2027-01-08")
  expect plan.days[0].period.start == time.parse("2027-01-07T10:00:00Z")
  expect plan.days[0].spells.map(spell => spell.sunlight) == [:down, :blocked, :down]
  expect listed(plan) == ["06:39–18:33"]
}

test "a day on which the clocks change has its real length, and names its zones" {
  plan = plan_for("-89, 0", "Europe/London", 60, 0, "shade, 60", "2027-10-31")
  expect plan.offers[0].longest == 25 * 60
  expect listed(plan) == ["00:00 BST–24:00 GMT"]

  day = plan.days[0].period
  repeated = Period { start: day.start + 90m, end: day.start + 150m }
  expect wording.times(plan.site.zone, day, repeated) == "01:30 BST–01:30 GMT"

  spring = plan_for("51.5, 0", "Europe/London", 5, 0, "shade, 60", "2027-03-28")
  expect spring.days[0].period.minutes() == 23 * 60
}

test "a date that the clocks skipped is empty" {
  plan = plan_for("-13.8, -171.8", "Pacific/Apia", 5, 90, "behind, 5", "2011-12-30")
  expect plan.days[0].spells.is_empty() and plan.offers[0].windows.is_empty()
}

test "the verdict says why there's no window" {
  (place, scene, expected) = each(
    ("-89, 0", "shade, 1440", "1 window, up to 24 h"),
    ("-89, 0", "shade, 1441", "no window: the light is certain for only 24 h"),
    ("89, 0", "shade, 1", "no window: this light never comes on these dates"),
    ("-90, 0", "side, 1", "no window: this light never comes on these dates"),
  )
  expect wording.verdict(plan_for(place, "UTC", 60, 0, scene, "2027-12-21").offers[0]) == expected

  grazing = plan_for("-90, 0", "UTC", 23, 0, "side, 1", "2027-12-21").offers[0]
  expect wording.verdict(grazing) == "no window: the sun is too close to the skyline to call"
}

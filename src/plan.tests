import tzdata
import ./samples
import ./skyline { Sunlight }
import ./sun
import ./wording
import ./angles

// Plans one scene for a camera, at a site whose skyline is level all around.
fn plan_for(place: Str, zone: Str, height: Int, facing: Int, scene: Str, dates: Str) -> Plan {
  survey_text = samples.ringed_site("S", place, zone, height, "camera: C, {facing}\n")
  samples.shoot_from(survey_text, dates, "{samples.header}1,S,C,{scene}").plans[0]
}

// Lists the windows under each day.
fn listed(plan: Plan) -> List<Text> {
  plan.days.map(day => {
    found = plan.offers[0].windows_in(day)
    found.map(window => wording.times(plan.site.zone, day.period, window)).join(", ")
  })
}

test "a window under the midnight sun carries on into the next shooting date" {
  plan = plan_for("78.2, 15.6", "UTC", 2, 0, "behind, 300", "2027-06-20..2027-06-21")

  // The sun is within 45° of north from about 19:49 until 02:09, so only the night between the two
  // dates is long enough.
  expect plan.offers[0].windows.size == 1
  expect listed(plan) == ["19:49–21 Jun 02:09", "20 Jun 19:49–02:09"]
}

test "a window never reaches into a date that wasn't given" {
  plan = plan_for("78.2, 15.6", "UTC", 60, 0, "shade, 60", "2027-06-20,2027-06-22")
  expect listed(plan) == ["00:00–24:00", "00:00–24:00"]
  expect plan.offers[0].longest == 24 * 60
}

test "times are the site's own, even across the date line from UTC" {
  // At Kiritimati, the clocks are 14 hours ahead, and the sun is up from about 06:35 to 18:35.
  plan = plan_for("1.87, -157.4", "Pacific/Kiritimati", 90, 0, "shade, 600", "2027-01-08")
  expect plan.days[0].period.start == time.parse("2027-01-07T10:00:00Z")
  expect plan.days[0].spells.map(spell => spell.sunlight) == [:down, :blocked, :down]
  expect listed(plan) == ["06:39–18:33"]
}

test "a day on which the clocks change has its real length, and names its zones" {
  plan = plan_for("-89, 0", "Europe/London", 60, 0, "shade, 60", "2027-10-31")
  expect plan.offers[0].longest == 25 * 60
  expect listed(plan) == ["00:00 BST–24:00 GMT"]

  day = plan.days[0].period
  repeated = Period { start: day.start + 90m, end: day.start + 150m }
  expect wording.times(plan.site.zone, day, repeated) == "01:30 BST–01:30 GMT"

  spring = plan_for("51.5, 0", "Europe/London", 5, 0, "shade, 60", "2027-03-28")
  expect spring.days[0].period.minutes() == 23 * 60
}

test "a date that the clocks skipped is empty" {
  plan = plan_for("-13.8, -171.8", "Pacific/Apia", 5, 90, "behind, 5", "2011-12-30")
  expect plan.days[0].spells.is_empty() and plan.offers[0].windows.is_empty()
}

test "the verdict says why there's no window" {
  (place, scene, expected) = each(
    ("-89, 0", "shade, 1440", "1 window, up to 24 h"),
    ("-89, 0", "shade, 1441", "no window: the light is certain for only 24 h"),
    ("89, 0", "shade, 1", "no window: this light never comes on these dates"),
    ("-90, 0", "side, 1", "no window: this light never comes on these dates"),
  )
  expect wording.verdict(plan_for(place, "UTC", 60, 0, scene, "2027-12-21").offers[0]) == expected

  grazing = plan_for("-90, 0", "UTC", 23, 0, "side, 1", "2027-12-21").offers[0]
  expect wording.verdict(grazing) == "no window: the sun is too close to the skyline to call"
}

// The proofs count minutes from the start of a run, and take a date to be one piece of time.
test "in every zone, clocks change by whole minutes, and since 2010 never back to yesterday" {
  for name in tzdata.names() {
    zone = tzdata.load(name) else panic("that's a zone")
    var at = time.parse("1999-12-30T00:00:00Z") else panic("that's a time")
    expect zone.offset_at(at).seconds % 60 == 0
    while zone.next_change(at) is some(change) and time.date(change).year < 2100 {
      expect change.seconds() % 60 == 0 and zone.offset_at(change).seconds % 60 == 0
      date = zone.to_local(change).date
      expect date >= zone.to_local(change - 1s).date or date.year <= 2010
      at = change
    }
  }
}

// Each place has five dates around something awkward.
table Setting      | lines: Str                                       | first_date: Str {
  midnight_sun     | "position: 78.2, 15.6\ntime zone: Arctic/Longyearbyen" | "2027-06-19"
  repeated_hour    | "position: -89, 0\ntime zone: Europe/London"     | "2027-10-29"
  skipped_midnight | "position: -33.4, -70.7\ntime zone: America/Santiago" | "2027-09-03"
  half_hour_change | "position: -31.6, 159.1\ntime zone: Australia/Lord_Howe" | "2027-04-02"
  last_new_year    | "position: -23, 172\ntime zone: Pacific/Chatham" | "2098-12-30"
}

type Step = Int where 0 <= it < 5
type Steps = List<Step> where 1 <= it.size <= 4
type Level = Int where 0 <= it <= 4

// Looks at every minute for a week, and keeps those that the site's clocks put on these dates.
fn plain_minutes(site: Site, first: Date, chosen: [Date]) -> List<(Moment, windows.Minute)> {
  moments = List.filled_by(7 * 24 * 60, i => first.start_of_day() - 24h + 1m * i)
  moments.filter(moment => chosen.has(site.zone.to_local(moment).date)).map(moment => {
    patch = sun.position(site.place, moment + 30s).patch()
    (moment, windows.Minute { sun: patch, sunlight: site.skyline.sunlight(patch) })
  })
}

fn plain_runs(minutes: [(Moment, windows.Minute)], request: Request) -> List<Period> {
  var runs = List<Period>()
  for (start, minute) in minutes {
    if not request.is_met_by(minute) { continue }
    if edit runs.last() is some(run) and run.end == start {
      run.end = start + 1m
    } else {
      runs.push(Period { start, end: start + 1m })
    }
  }

  runs
}

test "a plan agrees with a plain walk through the site's clock" (
  setting: Setting,
  steps: Steps,
  levels: [Level?; 8],
  facing: angles.Bearing,
  length: u8,
) {
  first = Date.parse(setting.first_date) else panic("that's a date")
  chosen = steps.map(step => Date.from_day_number(first.day_number() + step))
  var lines = "{setting.lines}\nmax gap: 90\ncamera: C, {angles.to_degrees(facing)}\n"
  for index, level in levels {
    if level is some(known) { lines.add("skyline: {45 * index}, {15 * known}\n") }
  }

  rows = windows.Light.all.map(light => "1,S,C,{light.name},{Int(length) + 1}\n").join("")
  plan = samples.plan_of(lines, chosen.map(date => "{date}").join(","), rows)
  minutes = plain_minutes(plan.site, first, chosen)

  // Each minute is in one spell, under the date that the clocks show.
  var spelled = List<(Date, Moment, Sunlight)>()
  for day in plan.days {
    expect day.spells.chunks_by(spell => spell.sunlight).size == day.spells.size
    for spell in day.spells {
      for i in 0..spell.period.minutes() {
        spelled.push((day.date, spell.period.start + 1m * i, spell.sunlight))
      }
    }
  }

  expect spelled
    == minutes.map(((at, minute)) => (plan.site.zone.to_local(at).date, at, minute.sunlight))

  expect plan.offers.size == 3
  for offer in plan.offers {
    request = offer.shot.request
    runs = plain_runs(minutes, request)
    expect offer.windows == runs.filter(run => run.minutes() > Int(length))
    expect offer.longest == (runs.map(run => run.minutes()).max() else 0)

    placed = minutes.map(((_, minute)) => minute).filter(minute => request.suits(minute.sun))
    expect offer.unknown == placed.count(minute => minute.sunlight == :unknown)
    expect offer.uncertain == placed.count(minute => minute.sunlight == :uncertain)
  }
}

test "a window of several days has its dates under each, and names the zones around a change" {
  plan = plan_for("-89, 0", "Europe/London", 60, 0, "shade, 60", "2027-10-30..2027-11-01")
  expect listed(plan) == [
    "00:00 BST–2 Nov 00:00 GMT",
    "30 Oct 00:00 BST–2 Nov 00:00 GMT",
    "30 Oct 00:00 BST–24:00 GMT",
  ]
}

// README.md gives this as a limit, since the clocks show 01:42 again two hours later.
test "a window that ends before the clocks change names its zone only under the later date" {
  lines = "position: -80, 0\ntime zone: Antarctica/Troll\ncamera: C, 0\n"
    + "skyline: 180, 80\nskyline: 200, 80\nskyline: 230, 80\nskyline: 260, 80\n"
  rows = listed(samples.plan_of(lines, "2027-10-30..2027-10-31", "1,S,C,shade,30"))
  expect rows[0].ends_with(", 20:17–31 Oct 01:42")
  expect rows[1].starts_with("30 Oct 20:17 +02–01:42 +02, ")
}

test "a day whose clocks change at midnight names its zones too" {
  plan = plan_for("-89, 0", "America/Santiago", 60, 0, "shade, 60", "2027-09-04..2027-09-06")
  expect plan.days.map(day => wording.times(plan.site.zone, day.period, day.period))
    == ["00:00 -04–24:00 -04", "01:00 -03–24:00 -03", "00:00–24:00"]
}

test "the verdict blames the unmeasured sky before the skyline's doubtful edge" {
  plan = samples.plan_of(
    "position: -90, 0\ntime zone: UTC\ncamera: C, 0\nskyline: 70, 23\nskyline: 110, 23",
    "2027-12-21",
    "1,S,C,side,1",
  )
  expect plan.offers[0].uncertain > 0
  expect wording.verdict(plan.offers[0]) == "no window: the skyline isn't measured where it matters"
}

test "even one minute of the right light is mentioned" {
  lines = "position: 0, 0\ntime zone: UTC\ncamera: C, 0\nskyline: 70, 1.2\nskyline: 110, 1.2"
  plan = samples.plan_of(lines, rows: "1,S,C,shade,5")
  expect wording.verdict(plan.offers[0]) == "no window: the light is certain for only 1 min"
}

test "two sites have the same clocks unless they differ at some time in the shooting dates" {
  (first, second, text, expected) = each(
    ("Europe/London", "Europe/Lisbon", "2027-01-01..2027-12-31", true),
    ("Europe/London", "Europe/Paris", "2027-06-14", false),
    ("Europe/London", "UTC", "2027-03-27,2027-11-01", true),
    ("Europe/London", "UTC", "2027-03-27..2027-11-01", false),
    ("Europe/London", "UTC", "2027-01-01,2027-03-28", false),
    ("Europe/London", "UTC", "2027-10-31", false),

    // Santiago skips this date's first hour, which is the only time that they differ.
    ("America/Santiago", "America/Sao_Paulo", "2027-09-05", false),
    ("America/Santiago", "America/La_Paz", "2027-09-04", true),
  )
  shooting = Dates.read(text) else panic("those are dates")
  a = samples.plan_of("position: -89, 0\ntime zone: {first}").site
  b = samples.plan_of("position: -89, 0\ntime zone: {second}").site
  expect have_same_clocks(a, b, shooting) == expected
  expect have_same_clocks(b, a, shooting) == expected
}

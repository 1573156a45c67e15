import ./dates { Dates }
import ./plan as plans
import ./survey

fn plan_with(lines: Str, dates: Str = "2027-06-21") -> Plan {
  site = survey.read("site: S\nposition: 51.5, 0\ntime zone: UTC\n{lines}")[0].1
  plans.for_site(site, [], Dates.read(dates) else panic("those are dates"))
}

test "the overhead view is a map, with east on the right" {
  expect points_text([View.overhead.point(0, 0)]) == "240.0,42.0"
  expect points_text([View.overhead.point(90_00, 0)]) == "438.0,240.0"
  expect points_text([View.overhead.point(123_00, 90_00)]) == "240.0,240.0"
}

test "a stretch that crosses the panorama's edge is drawn at both ends" {
  pieces = View.panorama(0).band(Arc { start: 350_00, width: 30_00 }, 0, 10_00, "red")
  expect pieces.size == 2
  expect pieces[0].text().contains("910.0,285.0 935.0,285.0 935.0,255.0 910.0,255.0")
  expect pieces[1].text().contains("35.0,285.0 85.0,285.0 85.0,255.0 35.0,255.0")
}

test "only what wasn't measured is drawn as unknown" {
  (last_bearing, has_unknown) = each((-45, true), (0, true), (270, true), (315, false))
  var lines = ""
  for bearing in 0..=last_bearing by 45 { lines.add("skyline: {bearing}, 10\n") }

  plan = plan_with(lines)
  for diagram in [panorama(plan), overhead(plan)] {
    expect diagram.text().contains(color(:unknown)) == has_unknown
    expect diagram.text().contains(">unknown<") == has_unknown
    expect diagram.text().contains(color(:blocked)) == (last_bearing > 0)
  }
}

test "the paths that are drawn are the outermost ones" {
  year = plan_with("", "2027-01-01..2027-12-31")
  expect outermost_days(year).map(day => "{day.date}") == ["2027-06-21", "2027-12-22"]
  expect outermost_days(plan_with("")).size == 1
}

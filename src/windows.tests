fn minute_at(bearing: Int, height: Int = 20, sunlight: Sunlight = :direct) -> Minute {
  arc = Arc { start: angles.bearing_of(bearing * 100 - 50), width: 100 }
  Minute { sun: Patch { arc, bottom: height * 100 - 50, top: height * 100 + 50 }, sunlight }
}

fn lights_met(facing: Int, minute: Minute) -> List<Light> {
  Light.all.filter(light => Request { light, facing: facing * 100, minutes: 1 }.is_met_by(minute))
}

test "the sun is behind the subject when the camera faces it" {
  facing = each(0, 20, 180, 350)
  hand = each(-1, 1)
  expect lights_met(facing, minute_at(facing + hand * each(0, 44))) == [:behind]
  expect lights_met(facing, minute_at(facing + hand * each(46, 90, 134))) == [:side]

  // A sun that's on a boundary is neither, and nor is one that's behind the camera.
  expect lights_met(facing, minute_at(facing + hand * each(45, 135, 180))) == []
}

test "a high sun is top light" {
  expect lights_met(180, minute_at(180, height: 59)) == [:behind]
  expect lights_met(each(90, 180), minute_at(180, height: 60)) == []
}

test "a blocked sun gives shade, and a doubtful or absent one gives nothing" {
  facing = each(0, 90, 180)
  expect lights_met(facing, minute_at(180, height: each(5, 70), sunlight: :blocked)) == [:shade]
  expect lights_met(facing, minute_at(180, sunlight: each(:uncertain, :unknown, :down))) == []
}

// Takes a # for each minute of shade.
fn shade_spans(pattern: Str, minutes: Length) -> List<(Int, Int)> {
  day = pattern.bytes.map(c => minute_at(0, sunlight: if c == '#' { :blocked } else { :direct }))
  find_spans(day, Request { light: :shade, facing: 0, minutes }).map(span => (span.start, span.end))
}

test "a window is a whole run that's long enough" {
  expect shade_spans("###.##.####", 3) == [(0, 3), (7, 11)]
  expect shade_spans("###.###", 4) == []
  expect shade_spans(".#.", 1) == [(1, 2)]
  expect shade_spans("", 1) == []
  expect shade_spans("###", Int.max_value()) == []
}

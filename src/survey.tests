import ./samples { LineEnd, first_date }

const yard = "site: Yard\nposition: 51.5, -0.12\ntime zone: Europe/London\n"

fn yard_with(lines: Str) -> Site { read(yard + lines, first_date)[0].1 }

test "a survey can hold several sites, in a scout's own spelling" {
  sites = read(
    "\u{feff}# Tuesday\r\n\r\n{yard}Camera : Gate: wide, 250°\r\n  skyline: 90.5 ,12.25\n"
      + "SITE: Pier #2\ntime zone: Australia/Sydney\nposition: -33.87°, +151.21\n",
    first_date,
  )
  expect sites.map(((line, site)) => "{line} {site.name}") == ["3 Yard", "8 Pier #2"]
  expect sites[0].1.cameras == [Camera { name: "Gate: wide", facing: 250_00 }]
  expect sites[0].1.skyline.readings == [Reading { bearing: 90_50, height: 12_25 }]
  expect sites[0].1.skyline.max_gap == 45_00
  expect sites[1].1.place == Place { latitude: -33.87, longitude: 151.21 }
  expect sites[1].1.zone.name() == "Australia/Sydney"
  expect sites[1].1.skyline.readings.is_empty()
}

test "the declination corrects every bearing of its site, wherever it's written" {
  site = yard_with("camera: A, 5\nskyline: 0, 3\ndeclination: -12.5\nskyline: 100, -2\n")
  expect site.cameras[0].facing == 352_50
  expect site.skyline.readings
    == [Reading { bearing: 87_50, height: -2_00 }, Reading { bearing: 347_50, height: 3_00 }]
}

test "a sweep may end where it began, and may set its own gap" {
  skyline = yard_with("skyline: 0, 3\nskyline: 360, 3\nmax gap: 10").skyline
  expect skyline.readings == [Reading { bearing: 0, height: 3_00 }]
  expect skyline.max_gap == 10_00
}

test "a site has each of its permits, for a date or a range in any year" {
  site = yard_with("permit: 2027-06-14, 09:00-17:00\nPermit: 1999-01-01..2100-01-01 ,00:00-24:00")
  expect site.permits.map(permit => "{permit.first} {permit.last} {permit.hours}")
    == ["2027-06-14 2027-06-14 09:00-17:00", "1999-01-01 2100-01-01 00:00-24:00"]
  expect yard_with("").permits.is_empty()
}

fn complaint(text: Str) -> Text {
  _ = read(text, first_date) catch e { return "{e.line}: {e.message}" }
  "accepted"
}

test "a mistake is reported with its line" {
  (text, expected) = each<(Text, Str)>(
    ("", "1: this survey has no `site:` line"),
    ("\ncamera: A, 5", "2: a `site:` line has to come first"),
    ("site:", "1: the site needs a name"),
    ("site: Yard\ntime zone: UTC", "1: Yard has no `position:` line"),
    ("site: Yard\nposition: 0, 0", "1: Yard has no `time zone:` line"),
    ("site: Yard\nposition: 0, 0\ntime zone: London", "3: `London` isn't a time zone"),
    (yard + "site: Pier\ntime zone: Asia/Tokyo\nposition: 35, -139", "5: Asia/Tokyo is more than"),
    ("site: Yard\nposition: 90.1, 0", "2: the latitude has to be a number of degrees from -90"),
    ("site: Yard\nposition: 0, 12 W", "2: the longitude has to be"),
    (yard + "position: 1, 1", "4: line 2 already gives the position"),
    (yard + "90, 12", "4: expected a line such as"),
    (yard + "skylin: 90, 12", "4: `skylin` isn't one of these fields: site, position"),
    (yard + "skyline: 90", "4: expected `skyline: BEARING, HEIGHT`"),
    (yard + "skyline: 90, 12,5", "4: expected `skyline: BEARING, HEIGHT`"),
    (yard + "skyline: 90,", "4: a height has to be"),
    (yard + "skyline: 90, 91", "4: a height has to be"),
    (yard + "skyline: 90, NaN", "4: a height has to be"),
    (yard + "skyline: 361, 5", "4: a bearing has to be"),
    (yard + "skyline: 0, 5\nskyline: 360, 6", "5: bearing 360 already has another height"),
    (yard + "skyline: -1, 5", "4: a bearing has to be"),
    (yard + "skyline: 90, -91", "4: a height has to be"),
    (yard + "max gap: -1", "4: the max gap has to be"),
    (yard + "declination: 181", "4: the declination has to be"),
    (yard + "declination: -181", "4: the declination has to be"),
    ("site: Yard\nposition: 0, 181", "2: the longitude has to be"),
    ("site: Yard\nposition: 0, -181", "2: the longitude has to be"),
    (yard + "camera: , 5", "4: expected `camera: NAME, BEARING`"),
    (yard + "camera: A, 5\ncamera: a, 6", "5: this site already has a camera called a"),
    (yard + "permit: 2027-06-14", "4: expected `permit: DATES, HH:MM-HH:MM`"),
    (yard + "permit: 2027-06-14, 2027-06-16, 09:00-17:00", "4: expected `permit: DATES, "),
    (yard + "permit: 2027-02-29, 09:00-17:00", "4: a permit has to have one date or range"),
    (yard + "permit: 2027-06-15..2027-06-14, 09:00-17:00", "4: a permit has to have one date"),
    (yard + "permit: 2027-06-14, 17:00-09:00", "4: a permit has to have two times in order"),
    (yard + "permit: 2027-06-14,", "4: a permit has to have two times in order"),
    (yard + "max gap: 180", "4: the max gap has to be"),
    (yard + "declination: 1e999", "4: the declination has to be"),
  )
  expect complaint(text).first_bytes(expected.size) == expected
}

test "a damaged survey is read or refused, and never crashes" (position: u8, damage: Text) {
  whole = yard
    + "declination: 2\nmax gap: 30\ncamera: A, 5\nskyline: 90, 12\nskyline: 100, 8\n"
    + "permit: 2027-06-14..2027-06-18, 09:00-17:00\n"
  at = Int(position) % whole.size
  _ = complaint("{whole[..at]}{damage}{whole[at + 1..]}")
}

type Written = blank | comment | reading | camera
type Lines = List<(Written, LineEnd)> where it.size <= 6

test "however its lines end, a survey keeps all that it shows, or a joined line is refused" (
  lines: Lines,
) {
  var text = Text(yard), number = 4, is_taken = false, joined: Int? = none
  for index, (written, end) in lines {
    text.add(match written {
      :blank => " "
      :comment => "# A note"
      :reading => "skyline: {index}, 5"
      :camera => "camera: C{index}, 5"
    })

    text.add(end.chars)
    if written != :blank {
      if is_taken and joined is none { joined = number }
      is_taken = true
    }

    if end.is_usual {
      number += 1
      is_taken = false
    }
  }

  if joined is some(line) {
    expect complaint(text).starts_with("{line}: this line has an unusual line break")
  } else {
    site = read(text, first_date)[0].1
    expect site.skyline.readings.size == lines.count(line => line.0 == :reading)
    expect site.cameras.size == lines.count(line => line.0 == :camera)
  }
}

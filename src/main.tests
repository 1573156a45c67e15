// Runs the real main on a simulated machine. This file has the ordinary runs that write cards, and
// the helpers that main_order.tests, main_refusals.tests and main_saving.tests share.
import server/scenarios { CommandResult, read_file, run_command, write_file }
import ./samples { header, prep_header, ringed_site, yard }

pub const london: Str = embed "../example/london.txt"
pub const scene_list: Str = embed "../example/scenes.csv"
pub const options = "--scenes scenes.csv --dates 2027-06-14..2027-06-18,2027-06-21 --out cards"

// Runs a test on a machine that has the example's two files.
pub fn with_tool(scene: fn()) {
  files = [("london.txt", london), ("scenes.csv", scene_list)]
  scenarios.run(main, autostart: false, files: files.map(x => (x.0, x.1.bytes)), scene)
}

// Runs the command on one survey and a scene list.
pub fn run_on(survey_text: Str, list: Str, dates_and_more: Str) -> CommandResult {
  write_file("survey.txt", survey_text)
  write_file("scenes.csv", list)
  run_command("survey.txt --scenes scenes.csv --out cards --dates {dates_and_more}")
}

pub fn refusal(exit_code: u8, message: Str) -> CommandResult {
  CommandResult { exit_code, stderr: "sunlight-cards: {message}\n" }
}

pub fn card_called(name: Str) -> Text { read_file("cards/{name}.html") else panic("no such card") }

// Returns the rows of the saved running order, after its header.
pub fn saved_order() -> Text {
  text = read_file("cards/running-order.csv") else panic("it wasn't saved")
  text.strip_prefix("date,call,start,end,scene,site,camera,light,note\n") else panic("no header")
}

pub fn park(permits: Str = "") -> Text {
  ringed_site("Park", "51.5, -0.1", "Europe/London", 5, "{permits}camera: South, 180\n")
}

pub fn site_at(name: Str, position: Str, zone: Str) -> Text {
  "site: {name}\nposition: {position}\ntime zone: {zone}\ncamera: Wide, 180\n"
}

pub const unmeasured_side =
  "  1  Wide  side for 1 h  no window: the skyline isn't measured where it matters\n"

// Takes the line break that comes before the tower's reading.
pub fn tower(line_break: Str) -> Text {
  "site: S\nposition: 51.5, -0.1\ntime zone: Europe/London\ncamera: c, 270\n"
    + "skyline: 230, 2\nskyline: 270, 2\nskyline: 310, 2\n# The tower{line_break}skyline: 260, 80\n"
}

test "the example in the README" with scenarios {
  summary = """
    Mill Yard (mill-yard.html)
      4 Mara arrives  Gate          behind for 1 h 30 min  6 windows, up to 5 h 19 min
      7 The handover  Gate          side for 1 h           no window: the light is certain for only 39 min
      7 The handover  Loading door  side for 1 h           12 windows, up to 5 h 17 min
      9 Close-ups     Loading door  shade for 2 h          6 windows, up to 4 h 4 min

    Heath Ridge (heath-ridge.html)
      12 The letter    Bench  behind for 45 min  6 windows, up to 3 h 49 min
      13 Picnic        Bench  shade for 2 h      no window: the light is certain for only 18 min
      15 Walking home  Path   behind for 30 min  no window: the skyline isn't measured where it matters

    """
  with_tool(() => {
    expect run_command("london.txt {options}") == CommandResult { stdout: summary }
  })
}

test "a card has its own site's windows, and says why a scene has none" with scenarios {
  with_tool(() => {
    expect run_command("london.txt {options}").exit_code == 0

    yard = card_called("mill-yard")
    expect yard.contains("51.5033° N, 0.0755° W. Times are local (Europe/London).")
    expect yard.contains("<h3>4 Mara arrives — Gate</h3>") and yard.contains("faces 271°")
    expect yard.count("<b>") == 6 + 12 + 6
    expect yard.contains("Mon 21 Jun 2027") and not yard.contains("19 Jun")
    expect not yard.contains("Picnic") and not yard.contains("<small>unknown</small>")

    ridge = card_called("heath-ridge")
    expect ridge.contains("no window: the light is certain for only 18 min")
    expect ridge.contains("<small>unknown</small>")
    expect ridge.contains("unknown clockwise from 210° to 20°.")
  })
}

test "two surveys and a spreadsheet's export are read in their authors' own spelling"
    with scenarios {
  var quay = "Site: Quay\nposition: -33.87°, 151.21°\ntime zone: Australia/Sydney\n"
    + "declination: 12.5\nmax gap: 60\ncamera: Steps, 60\ncamera: Ferry, 170\n"
  for bearing in 0..360 by 60 { quay.add("skyline: {bearing}, 10\n") }

  list = "\u{feff}Minutes;Scene;Cast;Light; Site ;Camera\r\n;;;;;\r\n"
    + "30;\"4; the row\";Ann;Backlight; quay ;STEPS\r\n20;5;;back;Quay;Ferry\r\n"
    + "45;6;Ann, Bo;Open Shade;YARD;west\r\n60;7;;sidelight;Quay;Steps\r\n"
  stdout = """
    Yard (yard.html)
      6  West  shade for 45 min  4 windows, up to 2 h 8 min

    Quay (quay.html)
      4; the row  Steps  behind for 30 min  2 windows, up to 3 h 48 min
      5           Ferry  behind for 20 min  no window: this light never comes on these dates
      7           Steps  side for 1 h       2 windows, up to 4 h 24 min

    """
  with_tool(() => {
    write_file("quay.txt", quay)
    expect run_on(yard(), list, "2027-09-16,2027-09-19 quay.txt") == CommandResult { stdout }
  })
}

const depot = "site: Depot\nposition: 51.5, -0.1\ntime zone: Europe/London\ncamera: Wide, 180\n"

test "a flat roof gives no sun until it's cleared in the middle, and no more shade" with scenarios {
  roof = "skyline: 114, 30\nskyline: 158, 30\nskyline: 202, 30\nskyline: 246, 30\n"
  with_tool(() => {
    (date, light, verdict) = each(
      ("2027-03-02", "behind", "no window: the sun is too close to the skyline to call"),
      ("2027-03-08", "behind", "1 window, up to 1 h 51 min"),
      ("2027-03-02", "shade", "2 windows, up to 3 h 11 min"),
    )
    expect run_on(depot + roof, header + "1,Depot,Wide,{light},60\n", date)
      == CommandResult { stdout: "Depot (depot.html)\n  1  Wide  {light} for 1 h  {verdict}\n" }
  })
}

test "a site with two cameras that face the same way gets its card" with scenarios {
  with_tool(() => {
    lines = depot + "camera: Close, 180\nskyline: 158, 10\nskyline: 200, 30\n"
    stdout = "Depot (depot.html)\n  1  Wide  behind for 1 h  1 window, up to 1 h 33 min\n"
    expect run_on(lines, header + "1,Depot,Wide,behind,60\n", "2027-03-02")
      == CommandResult { stdout }
  })
}

test "a wide zone, one across the date line and an Antarctic camp's are accepted" with scenarios {
  with_tool(() => {
    sites = site_at("Lot", "34.05, -118.24", "America/Los_Angeles")
      + site_at("Kashgar", "39.47, 75.99", "Asia/Shanghai")
      + site_at("Atoll", "1.87, -157.43", "Pacific/Kiritimati")
      + site_at("Camp", "-79.47, -112.09", "Pacific/Auckland")
    stdout = "Lot (lot.html)\n{unmeasured_side}\nKashgar (kashgar.html)\n  no scenes\n"
      + "\nAtoll (atoll.html)\n  no scenes\n\nCamp (camp.html)\n  no scenes\n"
    expect run_on(sites, header + "1,Lot,Wide,side,60\n", "2027-06-14") == CommandResult { stdout }
  })
}

test "a site with gaps and no scenes gets a card with its signs" with scenarios {
  lines = "site: S\nposition: 51.5, -0.1\ntime zone: Europe/London\n"
    + "skyline: 120, 5\nskyline: 150, 5\nskyline: 210, 5\nskyline: 240, 5\n"
  with_tool(() => {
    expect run_on(lines, "scene,site,camera,light,minutes,prep (min)\n", "2027-04-15")
      == CommandResult { stdout: "S (s.html)\n  no scenes\n" }
    expect card_called("s").count(">unknown</text>") == 4
  })
}

test "a note of several lines, or one with a quote in it, is just a note" with scenarios {
  list = "scene,site,camera,light,minutes,prep,prep notes\n"
    + "1,S,c,behind,60,45,\"Wet the street,\nthen lay track\"\n2,S,c,behind,60,45,\"12\"\" track\"\n"
  stdout = """
    S (s.html)
      1  c  behind for 1 h  1 window, up to 3 h 8 min
      2  c  behind for 1 h  1 window, up to 3 h 8 min

    Running order (running-order.csv)
      2027-06-14  17:44–18:44  1  S  c
      2027-06-14  19:29–20:29  2  S  c

    """
  with_tool(() => {
    expect run_on(tower("\n").replace("\n", "\r\n"), list, "2027-06-14 --hours 07:00-21:00")
      == CommandResult { stdout }
  })
}

test "without --hours, permits and prep change nothing, and no order is saved" with scenarios {
  with_tool(() => {
    plain = run_on(park(), header + "1,Park,South,side,60\n", "2027-06-14")
    plain_card = card_called("park")
    permitted = park("permit: 2027-01-01, 09:00-10:00\n")
    expect run_on(permitted, prep_header + "1,Park,South,side,60,dolly", "2027-06-14") == plain
    expect card_called("park") == plain_card and read_file("cards/running-order.csv") is none
  })
}

// These tests run the real main on a simulated machine.
import csv
import server/scenarios { CommandResult, check_all_or_nothing, read_file, run_command, write_file }
import ./samples { header, prep_header, ringed_site, yard }

const london: Str = embed "../example/london.txt"
const scene_list: Str = embed "../example/scenes.csv"
const options = "--scenes scenes.csv --dates 2027-06-14..2027-06-18,2027-06-21 --out cards"

fn with_tool(scene: fn()) {
  files = [("london.txt", london), ("scenes.csv", scene_list)]
  scenarios.run(main, autostart: false, files: files.map(x => (x.0, x.1.bytes)), scene)
}

// Runs the command on one survey and a scene list.
fn run_on(survey_text: Str, list: Str, dates_and_more: Str) -> CommandResult {
  write_file("survey.txt", survey_text)
  write_file("scenes.csv", list)
  run_command("survey.txt --scenes scenes.csv --out cards --dates {dates_and_more}")
}

test "the example in the README" with scenarios {
  summary = """
    Mill Yard (mill-yard.html)
      4 Mara arrives  Gate          behind for 1 h 30 min  6 windows, up to 5 h 19 min
      7 The handover  Gate          side for 1 h           no window: the light is certain for only 39 min
      7 The handover  Loading door  side for 1 h           12 windows, up to 5 h 17 min
      9 Close-ups     Loading door  shade for 2 h          6 windows, up to 4 h 4 min

    Heath Ridge (heath-ridge.html)
      12 The letter    Bench  behind for 45 min  6 windows, up to 3 h 49 min
      13 Picnic        Bench  shade for 2 h      no window: the light is certain for only 18 min
      15 Walking home  Path   behind for 30 min  no window: the skyline isn't measured where it matters

    """
  with_tool(() => {
    expect run_command("london.txt {options}") == CommandResult { stdout: summary }
  })
}

fn refusal(exit_code: u8, message: Str) -> CommandResult {
  CommandResult { exit_code, stderr: "sunlight-cards: {message}\n" }
}

test "a mistake is reported with its file and line" with scenarios {
  with_tool(() => {
    write_file("more.txt", "\nsite: MILL YARD\nposition: 0, 0\ntime zone: UTC")
    expect run_command("london.txt more.txt {options}") == refusal(
      1,
      "more.txt:2: MILL YARD needs another name, since an earlier site's card is mill-yard.html too",
    )
    expect run_command("more.txt {options}")
      == refusal(1, "scenes.csv:2: MILL YARD has no cameras in its survey")

    write_file("more.txt", "site: Pier")
    expect run_command("london.txt more.txt {options}")
      == refusal(1, "more.txt:1: Pier has no `position:` line")
    expect read_file("cards/mill-yard.html") is none
  })
}

test "a wrong command line, or a file that can't be read, exits with 2" with scenarios {
  with_tool(() => {
    expect run_command("x {options}") == refusal(2, "\"x\": no such file or folder")
    expect run_command(options).exit_code == 2
    expect run_command("london.txt --scenes scenes.csv --dates June --out cards").exit_code == 2

    // The second list would otherwise replace the first.
    expect run_command("london.txt {options} --dates 2027-07-01").exit_code == 2
  })
}

fn card_called(name: Str) -> Text { read_file("cards/{name}.html") else panic("no such card") }

test "a card has its own site's windows, and says why a scene has none" with scenarios {
  with_tool(() => {
    expect run_command("london.txt {options}").exit_code == 0

    yard = card_called("mill-yard")
    expect yard.contains("51.5033° N, 0.0755° W. Times are local (Europe/London).")
    expect yard.contains("<h3>4 Mara arrives — Gate</h3>") and yard.contains("faces 271°")
    expect yard.count("<b>") == 6 + 12 + 6
    expect yard.contains("Mon 21 Jun 2027") and not yard.contains("19 Jun")
    expect not yard.contains("Picnic") and not yard.contains("<small>unknown</small>")

    ridge = card_called("heath-ridge")
    expect ridge.contains("no window: the light is certain for only 18 min")
    expect ridge.contains("<small>unknown</small>")
    expect ridge.contains("unknown clockwise from 210° to 20°.")
  })
}

test "a mistake on the last line of any file leaves the old cards as they were" with scenarios {
  with_tool(() => {
    write_file("cards/mill-yard.html", "the old card")
    (file, text, place) = each<(Str, Text, Str)>(
      ("london.txt", london + "skyline: 5\n", "london.txt:48: "),
      ("scenes.csv", scene_list + "16,Heath Ridge,Path,front,30\n", "scenes.csv:8: "),
    )
    write_file(file, text)

    ran = run_command("london.txt {options}")
    expect ran.exit_code == 1 and ran.stdout == "" and ran.stderr.contains(place)
    expect card_called("mill-yard") == "the old card"
    expect read_file("cards/heath-ridge.html") is none
  })
}

test "a run replaces the card of each site, even one with no scenes, and no other" with scenarios {
  with_tool(() => {
    for name in ["pier", "other"] { write_file("cards/{name}.html", "the old card") }
    write_file("pier.txt", "site: Pier\nposition: 0, 0\ntime zone: UTC")

    ran = run_command("london.txt pier.txt {options}")
    expect ran.exit_code == 0 and ran.stdout.ends_with("\nPier (pier.html)\n  no scenes\n")
    expect card_called("pier").contains("<h1>Pier</h1>")
    expect card_called("other") == "the old card"
  })
}

test "a survey that has its card's name isn't replaced by the card" with scenarios {
  with_tool(() => {
    write_file("cards/mill-yard.html", london)
    ran = run_command("cards/mill-yard.html {options}")
    expect read_file("cards/mill-yard.html") == london
    expect ran
      == refusal(2, "the card for Mill Yard would replace cards/mill-yard.html, which is an input")
  })
}

test "any input, under any card's name and by any path, stops the run untouched" with scenarios {
  with_tool(() => {
    var inputs: List<(Text, Text)> = [
      ("london.txt", london),
      ("pier.txt", "site: Pier\nposition: 0, 0\ntime zone: UTC"),
      ("scenes.csv", scene_list),
    ]
    cards = ["mill-yard", "heath-ridge", "pier"]
    taken = each(cards)
    moved = each(0..inputs.size)
    inputs[moved].0 = "cards/{taken}.html"
    for (path, text) in inputs { write_file(path, text) }

    files = "{inputs[0].0} {inputs[1].0} --scenes {inputs[2].0}"
    ran = run_command("{files} --dates 2027-06-14 --out {each("cards", "./cards/")}")
    for (path, text) in inputs { expect read_file(path) == text }
    expect ran.exit_code == 2 and ran.stdout == ""
    for name in cards {
      expect name == taken or read_file("cards/{name}.html") is none
    }
  })
}

test "names can't add markup to a card, or move it out of its folder" with scenarios {
  with_tool(() => {
    write_file("odd.txt", "site: ../<script>\nposition: 0, 0\ntime zone: UTC\ncamera: <script>, 0")
    write_file("scenes.csv", "scene,site,camera,light,minutes\n<script>,../<script>,,shade,1")
    expect run_command("odd.txt {options}").exit_code == 0
    expect not card_called("script").contains("<script>")
  })
}

test "a card that can't be written exits with 3" with scenarios {
  with_tool(() => {
    write_file("cards", "a file")
    ran = run_command("london.txt {options}")
    expect ran.exit_code == 3 and ran.stdout == "" and ran.stderr.contains("cards")
  })
}

test "whatever fails, a card is the old one or the new one" with scenarios {
  with_tool(() => {
    write_file("pier.txt", "site: Pier\nposition: 0, 0\ntime zone: UTC")
    write_file("scenes.csv", "scene,site,camera,light,minutes")
    command = "pier.txt --scenes scenes.csv --out cards --dates"
    expect run_command("{command} 2027-01-01").exit_code == 0
    check_all_or_nothing("{command} 2027-01-02")
  })
}

test "names can't send control codes to the terminal" with scenarios {
  with_tool(() => {
    write_file("odd.txt", "site: A\u{1b}[2J\nposition: 0, 0\ntime zone: UTC\ncamera: B\u{1b}[2J, 0")
    write_file("scenes.csv", "scene,site,camera,light,minutes\nC\u{1b}[2J,A\u{1b}[2J,,shade,1")
    ran = run_command("odd.txt {options}")
    expect ran.exit_code == 0 and ran.stdout.count("[2J") == 3 and not ran.stdout.contains("\u{1b}")
  })
}

const depot = "site: Depot\nposition: 51.5, -0.1\ntime zone: Europe/London\ncamera: Wide, 180\n"

test "a flat roof gives no sun until it's cleared in the middle, and no more shade" with scenarios {
  roof = "skyline: 114, 30\nskyline: 158, 30\nskyline: 202, 30\nskyline: 246, 30\n"
  with_tool(() => {
    (date, light, verdict) = each(
      ("2027-03-02", "behind", "no window: the sun is too close to the skyline to call"),
      ("2027-03-08", "behind", "1 window, up to 1 h 51 min"),
      ("2027-03-02", "shade", "2 windows, up to 3 h 11 min"),
    )
    expect run_on(depot + roof, header + "1,Depot,Wide,{light},60\n", date)
      == CommandResult { stdout: "Depot (depot.html)\n  1  Wide  {light} for 1 h  {verdict}\n" }
  })
}

test "a site with two cameras that face the same way gets its card" with scenarios {
  with_tool(() => {
    lines = depot + "camera: Close, 180\nskyline: 158, 10\nskyline: 200, 30\n"
    stdout = "Depot (depot.html)\n  1  Wide  behind for 1 h  1 window, up to 1 h 33 min\n"
    expect run_on(lines, header + "1,Depot,Wide,behind,60\n", "2027-03-02")
      == CommandResult { stdout }
  })
}

fn site_at(name: Str, position: Str, zone: Str) -> Text {
  "site: {name}\nposition: {position}\ntime zone: {zone}\ncamera: Wide, 180\n"
}

const unmeasured_side =
  "  1  Wide  side for 1 h  no window: the skyline isn't measured where it matters\n"

test "a longitude that lost its minus sign is a mistake, and no card is written" with scenarios {
  with_tool(() => {
    lot = site_at("Lot", "34.05, 118.24", "America/Los_Angeles")
    expect run_on(lot, header + "1,Lot,Wide,side,60\n", "2027-06-14") == refusal(
      1,
      "survey.txt:3: America/Los_Angeles is more than 4 hours from the sun's time at longitude"
        + " 118.24 (west is negative)",
    )
    expect read_file("cards/lot.html") is none
  })
}

test "one site's unfitting zone stops every card, even if it has no scenes" with scenarios {
  with_tool(() => {
    write_file("cards/mill-yard.html", "the old card")
    write_file("lot.txt", site_at("Lot", "34.05, 118.24", "America/Los_Angeles"))
    ran = run_command("london.txt lot.txt {options}")
    expect ran.exit_code == 1 and ran.stdout == "" and ran.stderr.contains("lot.txt:3: ")
    expect card_called("mill-yard") == "the old card"
    expect read_file("cards/heath-ridge.html") is none
  })
}

test "a wide zone, one across the date line and an Antarctic camp's are accepted" with scenarios {
  with_tool(() => {
    sites = site_at("Lot", "34.05, -118.24", "America/Los_Angeles")
      + site_at("Kashgar", "39.47, 75.99", "Asia/Shanghai")
      + site_at("Atoll", "1.87, -157.43", "Pacific/Kiritimati")
      + site_at("Camp", "-79.47, -112.09", "Pacific/Auckland")
    stdout = "Lot (lot.html)\n{unmeasured_side}\nKashgar (kashgar.html)\n  no scenes\n"
      + "\nAtoll (atoll.html)\n  no scenes\n\nCamp (camp.html)\n  no scenes\n"
    expect run_on(sites, header + "1,Lot,Wide,side,60\n", "2027-06-14") == CommandResult { stdout }
  })
}

test "a zone is judged on the earliest date, and may be exactly 4 hours out" with scenarios {
  with_tool(() => {
    ship = site_at("Ship", "40, -60", "Europe/London")
    summer = run_on(ship, header + "1,Ship,Wide,side,60\n", "2027-06-14")
    expect summer.exit_code == 1 and summer.stdout == "" and summer.stderr.contains("survey.txt:3:")
    expect run_on(ship, header + "1,Ship,Wide,side,60\n", "2027-06-14,2027-01-14")
      == CommandResult { stdout: "Ship (ship.html)\n{unmeasured_side}" }
  })
}

// Returns the rows of the saved running order, after its header.
fn saved_order() -> Text {
  text = read_file("cards/running-order.csv") else panic("it wasn't saved")
  text.strip_prefix("date,call,start,end,scene,site,camera,light,note\n") else panic("no header")
}

fn park(permits: Str = "") -> Text {
  ringed_site("Park", "51.5, -0.1", "Europe/London", 5, "{permits}camera: South, 180\n")
}

const yard_scenes = """
  1 Arrival,Yard,,behind,120,30
  2 Letter,Yard,East,behind,120,15
  3 Chase,Yard,East,behind,90,
  4 Close-ups,Yard,West,shade,30,10
  5 Picnic,Yard,West,shade,240,
  6 Vigil,Yard,East,shade,100,
  7 Fight,Yard,East,behind,60,
  """

test "a running order is printed and saved, with each reason for leaving a scene out"
    with scenarios {
  stdout = """
    Yard (yard.html)
      1 Arrival    East  behind for 2 h         1 window, up to 3 h 48 min
      1 Arrival    West  behind for 2 h         1 window, up to 3 h 48 min
      2 Letter     East  behind for 2 h         1 window, up to 3 h 48 min
      3 Chase      East  behind for 1 h 30 min  1 window, up to 3 h 48 min
      4 Close-ups  West  shade for 30 min       2 windows, up to 2 h 21 min
      5 Picnic     West  shade for 4 h          no window: the light is certain for only 2 h 21 min
      6 Vigil      East  shade for 1 h 40 min   2 windows, up to 2 h 21 min
      7 Fight      East  behind for 1 h         1 window, up to 3 h 48 min

    Running order (running-order.csv)
      2027-06-14  06:40–07:10  4 Close-ups  Yard  West
      2027-06-14  07:27–09:27  2 Letter     Yard  East
      2027-06-14  09:27–10:57  3 Chase      Yard  East
      2027-06-14  14:47–16:47  1 Arrival    Yard  West

    Left out
      5 Picnic  no window
      6 Vigil   outside the hours or permits
      7 Fight   no room

    """
  with_tool(() => {
    expect run_on(yard(), prep_header + yard_scenes, "2027-06-14 --hours 06:30-19:00")
      == CommandResult { stdout }
    expect saved_order() == """
      2027-06-14,06:30,06:40,07:10,4 Close-ups,Yard,West,shade,
      2027-06-14,07:12,07:27,09:27,2 Letter,Yard,East,behind,
      2027-06-14,09:27,09:27,10:57,3 Chase,Yard,East,behind,
      2027-06-14,14:17,14:47,16:47,1 Arrival,Yard,West,behind,
      ,,,,5 Picnic,Yard,,shade,no window
      ,,,,6 Vigil,Yard,,shade,outside the hours or permits
      ,,,,7 Fight,Yard,,behind,no room

      """
    expect card_called("yard").contains("call 06:30, shoot <b>06:40–07:10</b>")
    expect card_called("yard").contains("7 Fight: no room")
  })
}

test "the crew moves once, and has an hour for it unless it's given another time" with scenarios {
  rows = "1,Yard,East,behind,60,\n2,Park,South,side,60,20\n3,Yard,West,behind,60,\n"
  stdout = """
    Yard (yard.html)
      1  East  behind for 1 h  1 window, up to 3 h 48 min
      3  West  behind for 1 h  1 window, up to 3 h 48 min

    Park (park.html)
      2  South  side for 1 h  2 windows, up to 5 h 40 min

    Running order (running-order.csv)
      2027-06-14  07:20–08:20  2  Park  South
      2027-06-14  09:05–10:05  1  Yard  East
      2027-06-14  14:47–15:47  3  Yard  West

    """
  with_tool(() => {
    expect run_on(yard() + park(), prep_header + rows, "2027-06-14 --hours 07:00-19:00 --move 45")
      == CommandResult { stdout }
    expect run_on(yard() + park(), prep_header + rows, "2027-06-14 --hours 07:00-19:00")
      == CommandResult { stdout: stdout.replace("09:05–10:05", "09:20–10:20") }
    expect run_on(yard() + park(), prep_header + rows, "2027-06-14 --hours 07:00-19:00 --move 0")
      == CommandResult { stdout: stdout.replace("09:05–10:05", "08:20–09:20") }
  })
}

test "a site with permits is booked first, and only inside them" with scenarios {
  permits = "permit: 2027-06-14, 09:00-12:00\npermit: 2027-06-10..2027-06-14, 12:00-13:00\n"
  rows = "1,Yard,East,behind,120,\n2,Park,South,behind,30,\n3,Yard,East,behind,120,\n"
    + "4,Park,South,side,60,30\n5,Yard,West,behind,60,\n6,Park,South,side,180,\n"
  stdout = """
    Yard (yard.html)
      1  East  behind for 2 h  3 windows, up to 3 h 48 min
      3  East  behind for 2 h  3 windows, up to 3 h 48 min
      5  West  behind for 1 h  3 windows, up to 3 h 48 min

    Park (park.html)
      2  South  behind for 30 min  6 windows, up to 41 min
      4  South  side for 1 h       6 windows, up to 5 h 40 min
      6  South  side for 3 h       6 windows, up to 5 h 40 min

    Running order (running-order.csv)
      2027-06-14  09:30–10:30  4  Park  South
      2027-06-14  11:20–11:50  2  Park  South
      2027-06-15  07:27–09:27  1  Yard  East
      2027-06-15  14:47–15:47  5  Yard  West
      2027-06-16  07:27–09:27  3  Yard  East

    Left out
      6  outside the hours or permits

    """
  with_tool(() => {
    expect run_on(
      yard() + park(permits),
      prep_header + rows,
      "2027-06-14..2027-06-16 --hours 07:00-19:00",
    ) == CommandResult { stdout }
  })
}

test "a date holds ten scenes, and its times name their zone if the clocks change" with scenarios {
  rows = List.filled_by(11, row => "{row + 1},Park,South,behind,10,5\n").join("")
  stdout = """
    Park (park.html)
      1   South  behind for 10 min  2 windows, up to 4 h 48 min
      2   South  behind for 10 min  2 windows, up to 4 h 48 min
      3   South  behind for 10 min  2 windows, up to 4 h 48 min
      4   South  behind for 10 min  2 windows, up to 4 h 48 min
      5   South  behind for 10 min  2 windows, up to 4 h 48 min
      6   South  behind for 10 min  2 windows, up to 4 h 48 min
      7   South  behind for 10 min  2 windows, up to 4 h 48 min
      8   South  behind for 10 min  2 windows, up to 4 h 48 min
      9   South  behind for 10 min  2 windows, up to 4 h 48 min
      10  South  behind for 10 min  2 windows, up to 4 h 48 min
      11  South  behind for 10 min  2 windows, up to 4 h 48 min

    Running order (running-order.csv)
      2027-03-28  12:05 BST–12:15 BST  1   Park  South
      2027-03-28  12:20 BST–12:30 BST  2   Park  South
      2027-03-28  12:35 BST–12:45 BST  3   Park  South
      2027-03-28  12:50 BST–13:00 BST  4   Park  South
      2027-03-28  13:05 BST–13:15 BST  5   Park  South
      2027-03-28  13:20 BST–13:30 BST  6   Park  South
      2027-03-28  13:35 BST–13:45 BST  7   Park  South
      2027-03-28  13:50 BST–14:00 BST  8   Park  South
      2027-03-28  14:05 BST–14:15 BST  9   Park  South
      2027-03-28  14:20 BST–14:30 BST  10  Park  South
      2027-03-29  12:05–12:15          11  Park  South

    """
  with_tool(() => {
    expect run_on(park(), prep_header + rows, "2027-03-28..2027-03-29 --hours 12:00-19:00")
      == CommandResult { stdout }
    expect saved_order()
      .starts_with("2027-03-28,12:00 BST,12:05 BST,12:15 BST,1,Park,South,behind,\n")
  })
}

test "under the midnight sun, a booking can end at 24:00 but not pass it" with scenarios {
  lines = "permit: 2027-06-14, 22:00-23:00\npermit: 2027-06-14, 23:00-24:00\n"
    + "permit: 2027-06-15, 00:00-01:30\ncamera: North, 0\n"
  fjord = ringed_site("Fjord", "78.2, 15.6", "Arctic/Longyearbyen", 2, lines)
  rows = "1,Fjord,North,behind,150,\n2,Fjord,North,behind,90,30\n3,Fjord,North,behind,60,20\n"
  stdout = """
    Fjord (fjord.html)
      1  North  behind for 2 h 30 min  2 windows, up to 6 h 20 min
      2  North  behind for 1 h 30 min  3 windows, up to 6 h 20 min
      3  North  behind for 1 h         3 windows, up to 6 h 20 min

    Running order (running-order.csv)
      2027-06-14  22:30–24:00  2  Fjord  North
      2027-06-15  00:20–01:20  3  Fjord  North

    Left out
      1  outside the hours or permits

    """
  with_tool(() => {
    expect run_on(fjord, prep_header + rows, "2027-06-14..2027-06-15 --hours 00:00-24:00")
      == CommandResult { stdout }
    expect saved_order().starts_with("2027-06-14,22:00,22:30,24:00,2,Fjord,North,behind,\n")
  })
}

test "the running order has its heading and its file even with no bookings" with scenarios {
  with_tool(() => {
    (rows, printed, saved) = each(
      ("", "", ""),
      ("1,Park,,side,999,", "\nLeft out\n  1  no window\n", ",,,,1,Park,,side,no window\n"),
    )
    ran = run_on(park(), prep_header + rows, "2027-06-14 --hours 07:00-19:00")
    expect ran.exit_code == 0 and saved_order() == saved
    expect ran.stdout.ends_with("\n\nRunning order (running-order.csv)\n{printed}")
  })
}

test "--round moves the bookings everywhere, and --round 1 changes nothing" with scenarios {
  rows = "1 Close-ups,Yard,West,shade,15,\n2 Letter,Yard,East,behind,50,10\n"
    + "3 Arrival,Yard,West,behind,120,20\n"
  stdout = """
    Yard (yard.html)
      1 Close-ups  West  shade for 15 min   2 windows, up to 2 h 21 min
      2 Letter     East  behind for 50 min  1 window, up to 3 h 48 min
      3 Arrival    West  behind for 2 h     1 window, up to 3 h 48 min

    Running order (running-order.csv)
      2027-06-14  06:30–06:45  1 Close-ups  Yard  West
      2027-06-14  07:27–08:17  2 Letter     Yard  East
      2027-06-14  14:47–16:47  3 Arrival    Yard  West

    """
  command = "2027-06-14 --hours 06:30-17:30"
  with_tool(() => {
    expect run_on(yard(), prep_header + rows, command) == CommandResult { stdout }
    (plain_card, plain_order) = (card_called("yard"), saved_order())
    expect run_on(yard(), prep_header + rows, "{command} --round 1") == CommandResult { stdout }
    expect card_called("yard") == plain_card and saved_order() == plain_order

    rounded = stdout.replace("07:27–08:17", "07:30–08:20").replace("14:47–16:47", "15:00–17:00")
    expect run_on(yard(), prep_header + rows, "{command} --round 15")
      == CommandResult { stdout: rounded }
    expect saved_order() == """
      2027-06-14,06:30,06:30,06:45,1 Close-ups,Yard,West,shade,
      2027-06-14,07:20,07:30,08:20,2 Letter,Yard,East,behind,
      2027-06-14,14:40,15:00,17:00,3 Arrival,Yard,West,behind,

      """

    // The card's windows and sun times stay to the minute.
    expect card_called("yard")
      == plain_card
        .replace("call 07:17, shoot <b>07:27–08:17", "call 07:20, shoot <b>07:30–08:20")
        .replace("call 14:27, shoot <b>14:47–16:47", "call 14:40, shoot <b>15:00–17:00")
    expect card_called("yard") != plain_card
  })
}

test "only the start is rounded, and not the call or the end" with scenarios {
  rows = "1,Yard,West,behind,47,\n2,Park,South,side,60,12\n"
  stdout = """
    Yard (yard.html)
      1  West  behind for 47 min  1 window, up to 3 h 48 min

    Park (park.html)
      2  South  side for 1 h  2 windows, up to 5 h 40 min

    Running order (running-order.csv)
      2027-06-14  07:15–08:15  2  Park  South
      2027-06-14  14:50–15:37  1  Yard  West

    """
  with_tool(() => {
    expect run_on(
      yard() + park(),
      prep_header + rows,
      "2027-06-14 --hours 07:00-19:00 --move 45 --round 5",
    ) == CommandResult { stdout }
    expect saved_order().starts_with("2027-06-14,07:03,07:15,08:15,2,")
  })
}

test "a time is round by the site's clocks, and not by UTC" with scenarios {
  cameras = "camera: East, 100\ncamera: West, 260\n"
  square = ringed_site("Square", "27.7, 85.3", "Asia/Kathmandu", 15, cameras)
  rows = "1 Market,Square,East,behind,45,15\n2 Farewell,Square,West,behind,30,\n"
  stdout = """
    Square (square.html)
      1 Market    East  behind for 45 min  1 window, up to 3 h 11 min
      2 Farewell  West  behind for 30 min  1 window, up to 3 h 11 min

    Running order (running-order.csv)
      2027-03-10  08:00–08:45  1 Market    Square  East
      2027-03-10  14:00–14:30  2 Farewell  Square  West

    """
  with_tool(() => {
    expect run_on(square, prep_header + rows, "2027-03-10 --hours 06:00-19:00 --round 30")
      == CommandResult { stdout }
  })
}

test "--round works with permits, blank cameras and scenes that are left out" with scenarios {
  sites = yard() + park("permit: 2027-06-15, 13:10-18:00\n")
  rows = "1,Yard,,behind,90,30\n2,Park,South,side,60,\n3,Yard,West,shade,240,\n"
  stdout = """
    Yard (yard.html)
      1  East  behind for 1 h 30 min  2 windows, up to 3 h 48 min
      1  West  behind for 1 h 30 min  2 windows, up to 3 h 48 min
      3  West  shade for 4 h          no window: the light is certain for only 2 h 21 min

    Park (park.html)
      2  South  side for 1 h  4 windows, up to 5 h 40 min

    Running order (running-order.csv)
      2027-06-14  08:00–09:30  1  Yard  East
      2027-06-15  15:00–16:00  2  Park  South

    Left out
      3  no window

    """
  with_tool(() => {
    expect run_on(
      sites,
      prep_header + rows,
      "2027-06-14..2027-06-15 --hours 07:00-19:00 --round 60",
    ) == CommandResult { stdout }
  })
}

test "a scene is left out if a round start would take it past its light" with scenarios {
  (round, expected) = each(
    (1, "2027-06-14,07:27,07:27,11:15,1,Yard,East,behind,\n"),
    (5, ",,,,1,Yard,,behind,no round start\n"),
  )
  command = "2027-06-14 --hours 00:00-24:00 --round {round}"
  with_tool(() => {
    expect run_on(yard(), prep_header + "1,Yard,East,behind,228,", command).exit_code == 0
    expect saved_order() == expected
  })
}

test "a scene that only --round keeps out says so everywhere, and the rest keep their reasons"
    with scenarios {
  list = """
    scene,site,camera,light,minutes
    1 Letter,Yard,East,behind,226
    2 Chase,Yard,West,behind,200
    3 Arrival,Yard,West,behind,160
    4 Breakfast,Yard,East,behind,200
    5 Quarrel,Yard,East,behind,100
    6 Picnic,Yard,West,shade,240
    """
  stdout = """
    Yard (yard.html)
      1 Letter     East  behind for 3 h 46 min  1 window, up to 3 h 48 min
      2 Chase      West  behind for 3 h 20 min  1 window, up to 3 h 48 min
      3 Arrival    West  behind for 2 h 40 min  1 window, up to 3 h 48 min
      4 Breakfast  East  behind for 3 h 20 min  1 window, up to 3 h 48 min
      5 Quarrel    East  behind for 1 h 40 min  1 window, up to 3 h 48 min
      6 Picnic     West  shade for 4 h          no window: the light is certain for only 2 h 21 min

    Running order (running-order.csv)
      2027-06-14  07:30–10:50  4 Breakfast  Yard  East

    Left out
      1 Letter   no round start
      2 Chase    outside the hours or permits
      3 Arrival  no round start
      5 Quarrel  no room
      6 Picnic   no window

    """
  with_tool(() => {
    expect run_on(yard(), list, "2027-06-14 --hours 06:30-17:30 --round 15")
      == CommandResult { stdout }
    expect saved_order().contains("\n,,,,1 Letter,Yard,,behind,no round start\n")
    expect card_called("yard").contains("1 Letter: no round start")
  })
}

test "--round takes only its seven values, and needs --hours" with scenarios {
  with_tool(() => {
    (more, message) = each(
      ("--hours 06:30-17:30 --round {each(0, -15, 2, 45, 120)}", "1, 5, 10, 15, 20, 30 or 60"),
      ("--hours 06:30-17:30 --round {each("7.5", "15m", "")}", "--round"),
      ("--round {each(1, 15)}", "--round needs --hours"),
    )
    ran = run_on(yard(), prep_header + "1,Yard,West,shade,15,", "2027-06-14 {more}")
    expect ran.exit_code == 2 and ran.stdout == ""
    expect ran.stderr.contains("--round") and ran.stderr.contains(message)
    expect read_file("cards/yard.html") is none and read_file("cards/running-order.csv") is none
  })
}

test "bad hours, moves, permits and prep are refused, and nothing is written" with scenarios {
  with_tool(() => {
    (permit, prep, more, exit_code, message) = each(
      ("", "", "--hours 19:00-07:00", 2, "--hours"),
      ("", "", "--move 60", 2, "--move needs --hours"),
      ("", "", "--hours 07:00-19:00 --move -1", 2, "--move"),
      ("", "", "--hours 07:00-19:00 --move 1.5", 2, "--move"),
      ("permit: 2027-06-14, 17:00-09:00\n", "", "--hours 07:00-19:00", 1, "survey.txt:4:"),
      ("permit: 2027-06-14, 17:00-09:00\n", "", "", 1, "survey.txt:4:"),
      ("", "-5", "--hours 07:00-19:00", 1, "scenes.csv:2:"),
    )
    ran = run_on(park(permit), prep_header + "1,Park,South,side,60,{prep}", "2027-06-14 {more}")
    expect ran.exit_code == exit_code and ran.stdout == "" and ran.stderr.contains(message)
    expect read_file("cards/park.html") is none and read_file("cards/running-order.csv") is none
  })
}

test "without --hours, permits and prep change nothing, and no order is saved" with scenarios {
  with_tool(() => {
    plain = run_on(park(), header + "1,Park,South,side,60\n", "2027-06-14")
    plain_card = card_called("park")
    permitted = park("permit: 2027-01-01, 09:00-10:00\n")
    expect run_on(permitted, prep_header + "1,Park,South,side,60,dolly", "2027-06-14") == plain
    expect card_called("park") == plain_card and read_file("cards/running-order.csv") is none
  })
}

test "--hours is refused if two sites have different clocks, and both have scenes" with scenarios {
  sites =
    yard() + park() + ringed_site("Quay", "48.85, 2.35", "Europe/Paris", 5, "camera: South, 180\n")
  rows = "1,Park,South,side,60,\n2,Quay,South,side,60,\n"
  with_tool(() => {
    expect run_on(sites, prep_header + rows, "2027-06-14 --hours 07:00-19:00") == refusal(
      2,
      "--hours needs one clock, but Park and Quay have different clocks during the shooting dates",
    )
    expect read_file("cards/yard.html") is none
    expect run_on(sites, prep_header + rows, "2027-06-14").exit_code == 0

    expect run_on(
      sites,
      prep_header + "2,Quay,South,side,60,",
      "2027-06-14 --hours 08:00-19:00",
    ).exit_code == 0
    expect saved_order() == "2027-06-14,08:00,08:00,09:00,2,Quay,South,side,\n"
  })
}

test "an input isn't replaced by the running order, and is in nobody's way without one"
    with scenarios {
  with_tool(() => {
    (text, files) = each(
      (scene_list, "london.txt --scenes cards/running-order.csv"),
      (london, "cards/running-order.csv --scenes scenes.csv"),
    )
    write_file("cards/running-order.csv", text)
    command = "{files} --dates 2027-06-14 --out {each("cards", "./cards/")}"
    expect run_command("{command} --hours 07:00-19:00")
      == refusal(2, "the running order would replace cards/running-order.csv, which is an input")
    expect read_file("cards/mill-yard.html") is none
    expect run_command(command).exit_code == 0
    expect read_file("cards/running-order.csv") == text
  })
}

test "a running order that can't be saved exits with 3" with scenarios {
  with_tool(() => {
    write_file("cards/running-order.csv/file", "it's a folder")
    ran = run_command("london.txt {options} --hours 07:00-19:00")
    expect ran.exit_code == 3 and ran.stdout == "" and ran.stderr.contains("running-order.csv")
  })
}

test "whatever fails, the running order is the old one or the new one" with scenarios {
  with_tool(() => {
    // After this run the card stays the same, so the running order is the only file that changes.
    expect run_on(
      park(),
      prep_header + "1,Park,South,side,60,",
      "2027-06-14 --hours 07:00-19:00",
    ).exit_code == 0
    write_file("cards/running-order.csv", "the old order")
    check_all_or_nothing(
      "survey.txt --scenes scenes.csv --out cards --dates 2027-06-14 --hours 07:00-19:00"
    )
  })
}

test "names can't add cells or formulas to the running order, or control codes" with scenarios {
  rows =
    "\"4, \"\"the row\"\"\",Park,,side,60,\n=1+1\u{1b}[2J,Park,,side,60,\n@\u{1b},Park,,side,999,"
  with_tool(() => {
    ran = run_on(park(), prep_header + rows, "2027-06-14 --hours 07:00-19:00")
    expect ran.exit_code == 0 and not ran.stdout.contains("\u{1b}")
    expect csv.rows(saved_order(), ',').map(row => (row.size, row[4]))
      == [(9, "4, \"the row\""), (9, "'=1+1\u{1b}[2J"), (9, "'@\u{1b}")]
  })
}

// Takes the line break that comes before the tower's reading.
fn tower(line_break: Str) -> Text {
  "site: S\nposition: 51.5, -0.1\ntime zone: Europe/London\ncamera: c, 270\n"
    + "skyline: 230, 2\nskyline: 270, 2\nskyline: 310, 2\n# The tower{line_break}skyline: 260, 80\n"
}

const unusual_break = "this line has an unusual line break (type it again, with plain new lines)"

test "a comment with an unusual line break doesn't swallow the next reading" with scenarios {
  with_tool(() => {
    expect run_on(tower(each("\u{2028}", "\r")), header + "a,S,c,behind,180\n", "2027-06-14")
      == refusal(1, "survey.txt:8: {unusual_break}")
    expect read_file("cards/s.html") is none
  })
}

test "a header with an unusual line break doesn't swallow the scenes" with scenarios {
  with_tool(() => {
    list = "scene,site,camera,light,minutes,notes\u{2028}a,S,c,behind,180,wet\u{2028}"
    expect run_on(tower("\n"), list, "2027-06-14") == refusal(1, "scenes.csv:1: {unusual_break}")
    expect read_file("cards/s.html") is none
  })
}

const ditto_mark = "a cell has a ditto mark (write the words out)"

test "ditto marks are a mistake, and don't lose a scene or change one" with scenarios {
  (list, more) = each(
    (
      "scene,site,camera,light,minutes,notes\n1,Yard,West,behind,60,wet street\n"
        + "2,Yard,West,behind,30,\"\n3,Yard,West,behind,30,\"\n4,Yard,West,behind,30,dry\n",
      "--hours 07:00-19:00",
    ),
    (
      "scene;notes;site;camera;light;minutes\n1;wet street;Yard;West;behind;60\n"
        + "2;\";Yard;West;behind;30\n3;\";Yard;West;shade;20\n",
      "",
    ),
  )
  with_tool(() => {
    expect run_on(yard(), list, "2027-06-14 {more}") == refusal(1, "scenes.csv:3: {ditto_mark}")
    expect read_file("cards/yard.html") is none and read_file("cards/running-order.csv") is none
  })
}

test "a note of several lines, or one with a quote in it, is just a note" with scenarios {
  list = "scene,site,camera,light,minutes,prep,prep notes\n"
    + "1,S,c,behind,60,45,\"Wet the street,\nthen lay track\"\n2,S,c,behind,60,45,\"12\"\" track\"\n"
  stdout = """
    S (s.html)
      1  c  behind for 1 h  1 window, up to 3 h 8 min
      2  c  behind for 1 h  1 window, up to 3 h 8 min

    Running order (running-order.csv)
      2027-06-14  17:44–18:44  1  S  c
      2027-06-14  19:29–20:29  2  S  c

    """
  with_tool(() => {
    expect run_on(tower("\n").replace("\n", "\r\n"), list, "2027-06-14 --hours 07:00-21:00")
      == CommandResult { stdout }
  })
}

test "a site with gaps and no scenes gets a card with its signs" with scenarios {
  lines = "site: S\nposition: 51.5, -0.1\ntime zone: Europe/London\n"
    + "skyline: 120, 5\nskyline: 150, 5\nskyline: 210, 5\nskyline: 240, 5\n"
  with_tool(() => {
    expect run_on(lines, "scene,site,camera,light,minutes,prep (min)\n", "2027-04-15")
      == CommandResult { stdout: "S (s.html)\n  no scenes\n" }
    expect card_called("s").count(">unknown</text>") == 4
  })
}

test "a prep column with a longer name is a mistake, and no scene loses its prep" with scenarios {
  list = "scene,site,camera,light,minutes,Prep (min)\n"
    + "1,Yard,West,behind,60,45\n2,Yard,West,behind,60,45\n"
  with_tool(() => {
    expect run_on(yard(), list, "2027-06-14 --hours 07:00-19:00") == refusal(
      1,
      "scenes.csv:1: the column `Prep (min)` isn't read as prep (call it `prep`, or add a `prep`"
        + " column)",
    )
    expect read_file("cards/yard.html") is none and read_file("cards/running-order.csv") is none
    expect run_on(yard(), list, "2027-06-14").exit_code == 0
  })
}

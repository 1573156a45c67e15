// These tests run the real main on a simulated machine.
import server/scenarios { CommandResult, check_all_or_nothing, read_file, run_command, write_file }

const london: Str = embed "../example/london.txt"
const scene_list: Str = embed "../example/scenes.csv"
const options = "--scenes scenes.csv --dates 2027-06-14..2027-06-18,2027-06-21 --out cards"

fn with_tool(scene: fn()) {
  files = [("london.txt", london), ("scenes.csv", scene_list)]
  scenarios.run(main, autostart: false, files: files.map(x => (x.0, x.1.bytes)), scene)
}

test "the example in the README" with scenarios {
  summary = """
    Mill Yard (mill-yard.html)
      4 Mara arrives  Gate          behind for 1 h 30 min  6 windows, up to 5 h 19 min
      7 The handover  Gate          side for 1 h           no window: the light is certain for only 39 min
      7 The handover  Loading door  side for 1 h           12 windows, up to 5 h 17 min
      9 Close-ups     Loading door  shade for 2 h          6 windows, up to 4 h 4 min

    Heath Ridge (heath-ridge.html)
      12 The letter    Bench  behind for 45 min  6 windows, up to 3 h 49 min
      13 Picnic        Bench  shade for 2 h      no window: the light is certain for only 18 min
      15 Walking home  Path   behind for 30 min  no window: the skyline isn't measured where it matters

    """
  with_tool(() => {
    expect run_command("london.txt {options}") == CommandResult { stdout: summary }
  })
}

fn refusal(exit_code: u8, message: Str) -> CommandResult {
  CommandResult { exit_code, stderr: "sunlight-cards: {message}\n" }
}

test "a mistake is reported with its file and line" with scenarios {
  with_tool(() => {
    write_file("more.txt", "\nsite: MILL YARD\nposition: 0, 0\ntime zone: UTC")
    expect run_command("london.txt more.txt {options}") == refusal(
      1,
      "more.txt:2: MILL YARD needs another name, since an earlier site's card is mill-yard.html too",
    )
    expect run_command("more.txt {options}")
      == refusal(1, "scenes.csv:2: MILL YARD has no cameras in its survey")

    write_file("more.txt", "site: Pier")
    expect run_command("london.txt more.txt {options}")
      == refusal(1, "more.txt:1: Pier has no `position:` line")
    expect read_file("cards/mill-yard.html") is none
  })
}

test "a wrong command line, or a file that can't be read, exits with 2" with scenarios {
  with_tool(() => {
    expect run_command("x {options}") == refusal(2, "\"x\": no such file or folder")
    expect run_command(options).exit_code == 2
    expect run_command("london.txt --scenes scenes.csv --dates June --out cards").exit_code == 2

    // The second list would otherwise replace the first.
    expect run_command("london.txt {options} --dates 2027-07-01").exit_code == 2
  })
}

fn card_called(name: Str) -> Text { read_file("cards/{name}.html") else panic("no such card") }

test "a card has its own site's windows, and says why a scene has none" with scenarios {
  with_tool(() => {
    expect run_command("london.txt {options}").exit_code == 0

    yard = card_called("mill-yard")
    expect yard.contains("51.5033° N, 0.0755° W. Times are local (Europe/London).")
    expect yard.contains("<h3>4 Mara arrives — Gate</h3>") and yard.contains("faces 271°")
    expect yard.count("<b>") == 6 + 12 + 6
    expect yard.contains("Mon 21 Jun 2027") and not yard.contains("19 Jun")
    expect not yard.contains("Picnic") and not yard.contains("<small>unknown</small>")

    ridge = card_called("heath-ridge")
    expect ridge.contains("no window: the light is certain for only 18 min")
    expect ridge.contains("<small>unknown</small>")
    expect ridge.contains("unknown clockwise from 210° to 20°.")
  })
}

test "a mistake on the last line of any file leaves the old cards as they were" with scenarios {
  with_tool(() => {
    write_file("cards/mill-yard.html", "the old card")
    (file, text, place) = each<(Str, Text, Str)>(
      ("london.txt", london + "skyline: 5\n", "london.txt:48: "),
      ("scenes.csv", scene_list + "16,Heath Ridge,Path,front,30\n", "scenes.csv:8: "),
    )
    write_file(file, text)

    ran = run_command("london.txt {options}")
    expect ran.exit_code == 1 and ran.stdout == "" and ran.stderr.contains(place)
    expect card_called("mill-yard") == "the old card"
    expect read_file("cards/heath-ridge.html") is none
  })
}

test "a run replaces the card of each site, even one with no scenes, and no other" with scenarios {
  with_tool(() => {
    for name in ["pier", "other"] { write_file("cards/{name}.html", "the old card") }
    write_file("pier.txt", "site: Pier\nposition: 0, 0\ntime zone: UTC")

    ran = run_command("london.txt pier.txt {options}")
    expect ran.exit_code == 0 and ran.stdout.ends_with("\nPier (pier.html)\n  no scenes\n")
    expect card_called("pier").contains("<h1>Pier</h1>")
    expect card_called("other") == "the old card"
  })
}

test "a survey that has its card's name isn't replaced by the card" with scenarios {
  with_tool(() => {
    write_file("cards/mill-yard.html", london)
    ran = run_command("cards/mill-yard.html {options}")
    expect read_file("cards/mill-yard.html") == london
    expect ran
      == refusal(2, "the card for Mill Yard would replace cards/mill-yard.html, which is an input")
  })
}

test "any input, under any card's name and by any path, stops the run untouched" with scenarios {
  with_tool(() => {
    var inputs: List<(Text, Text)> = [
      ("london.txt", london),
      ("pier.txt", "site: Pier\nposition: 0, 0\ntime zone: UTC"),
      ("scenes.csv", scene_list),
    ]
    cards = ["mill-yard", "heath-ridge", "pier"]
    taken = each(cards)
    moved = each(0..inputs.size)
    inputs[moved].0 = "cards/{taken}.html"
    for (path, text) in inputs { write_file(path, text) }

    files = "{inputs[0].0} {inputs[1].0} --scenes {inputs[2].0}"
    ran = run_command("{files} --dates 2027-06-14 --out {each("cards", "./cards/")}")
    for (path, text) in inputs { expect read_file(path) == text }
    expect ran.exit_code == 2 and ran.stdout == ""
    for name in cards {
      expect name == taken or read_file("cards/{name}.html") is none
    }
  })
}

test "names can't add markup to a card, or move it out of its folder" with scenarios {
  with_tool(() => {
    write_file("odd.txt", "site: ../<script>\nposition: 0, 0\ntime zone: UTC\ncamera: <script>, 0")
    write_file("scenes.csv", "scene,site,camera,light,minutes\n<script>,../<script>,,shade,1")
    expect run_command("odd.txt {options}").exit_code == 0
    expect not card_called("script").contains("<script>")
  })
}

test "a card that can't be written exits with 3" with scenarios {
  with_tool(() => {
    write_file("cards", "a file")
    ran = run_command("london.txt {options}")
    expect ran.exit_code == 3 and ran.stdout == "" and ran.stderr.contains("cards")
  })
}

test "whatever fails, a card is the old one or the new one" with scenarios {
  with_tool(() => {
    write_file("pier.txt", "site: Pier\nposition: 0, 0\ntime zone: UTC")
    write_file("scenes.csv", "scene,site,camera,light,minutes")
    command = "pier.txt --scenes scenes.csv --out cards --dates"
    expect run_command("{command} 2027-01-01").exit_code == 0
    check_all_or_nothing("{command} 2027-01-02")
  })
}

test "names can't send control codes to the terminal" with scenarios {
  with_tool(() => {
    write_file("odd.txt", "site: A\u{1b}[2J\nposition: 0, 0\ntime zone: UTC\ncamera: B\u{1b}[2J, 0")
    write_file("scenes.csv", "scene,site,camera,light,minutes\nC\u{1b}[2J,A\u{1b}[2J,,shade,1")
    ran = run_command("odd.txt {options}")
    expect ran.exit_code == 0 and ran.stdout.count("[2J") == 3 and not ran.stdout.contains("\u{1b}")
  })
}

// Runs the command on one survey, and a scene list with one row.
fn run_on(survey_text: Str, row: Str, dates: Str) -> CommandResult {
  write_file("survey.txt", survey_text)
  write_file("scenes.csv", "scene,site,camera,light,minutes\n{row}\n")
  run_command("survey.txt --scenes scenes.csv --dates {dates} --out cards")
}

const depot = "site: Depot\nposition: 51.5, -0.1\ntime zone: Europe/London\ncamera: Wide, 180\n"

test "a flat roof gives no sun until it's cleared in the middle, and no more shade" with scenarios {
  roof = "skyline: 114, 30\nskyline: 158, 30\nskyline: 202, 30\nskyline: 246, 30\n"
  with_tool(() => {
    (date, light, verdict) = each(
      ("2027-03-02", "behind", "no window: the sun is too close to the skyline to call"),
      ("2027-03-08", "behind", "1 window, up to 1 h 51 min"),
      ("2027-03-02", "shade", "2 windows, up to 3 h 11 min"),
    )
    expect run_on(depot + roof, "1,Depot,Wide,{light},60", date)
      == CommandResult { stdout: "Depot (depot.html)\n  1  Wide  {light} for 1 h  {verdict}\n" }
  })
}

test "a site with two cameras that face the same way gets its card" with scenarios {
  with_tool(() => {
    lines = depot + "camera: Close, 180\nskyline: 158, 10\nskyline: 200, 30\n"
    stdout = "Depot (depot.html)\n  1  Wide  behind for 1 h  1 window, up to 1 h 33 min\n"
    expect run_on(lines, "1,Depot,Wide,behind,60", "2027-03-02") == CommandResult { stdout }
  })
}

fn site_at(name: Str, position: Str, zone: Str) -> Text {
  "site: {name}\nposition: {position}\ntime zone: {zone}\ncamera: Wide, 180\n"
}

const unmeasured_side =
  "  1  Wide  side for 1 h  no window: the skyline isn't measured where it matters\n"

test "a longitude that lost its minus sign is a mistake, and no card is written" with scenarios {
  with_tool(() => {
    lot = site_at("Lot", "34.05, 118.24", "America/Los_Angeles")
    expect run_on(lot, "1,Lot,Wide,side,60", "2027-06-14") == refusal(
      1,
      "survey.txt:3: America/Los_Angeles is more than 4 hours from the sun's time at longitude"
        + " 118.24 (west is negative)",
    )
    expect read_file("cards/lot.html") is none
  })
}

test "one site's unfitting zone stops every card, even if it has no scenes" with scenarios {
  with_tool(() => {
    write_file("cards/mill-yard.html", "the old card")
    write_file("lot.txt", site_at("Lot", "34.05, 118.24", "America/Los_Angeles"))
    ran = run_command("london.txt lot.txt {options}")
    expect ran.exit_code == 1 and ran.stdout == "" and ran.stderr.contains("lot.txt:3: ")
    expect card_called("mill-yard") == "the old card"
    expect read_file("cards/heath-ridge.html") is none
  })
}

test "a wide zone, one across the date line and an Antarctic camp's are accepted" with scenarios {
  with_tool(() => {
    sites = site_at("Lot", "34.05, -118.24", "America/Los_Angeles")
      + site_at("Kashgar", "39.47, 75.99", "Asia/Shanghai")
      + site_at("Atoll", "1.87, -157.43", "Pacific/Kiritimati")
      + site_at("Camp", "-79.47, -112.09", "Pacific/Auckland")
    stdout = "Lot (lot.html)\n{unmeasured_side}\nKashgar (kashgar.html)\n  no scenes\n"
      + "\nAtoll (atoll.html)\n  no scenes\n\nCamp (camp.html)\n  no scenes\n"
    expect run_on(sites, "1,Lot,Wide,side,60", "2027-06-14") == CommandResult { stdout }
  })
}

test "a zone is judged on the earliest date, and may be exactly 4 hours out" with scenarios {
  with_tool(() => {
    ship = site_at("Ship", "40, -60", "Europe/London")
    summer = run_on(ship, "1,Ship,Wide,side,60", "2027-06-14")
    expect summer.exit_code == 1 and summer.stdout == "" and summer.stderr.contains("survey.txt:3:")
    expect run_on(ship, "1,Ship,Wide,side,60", "2027-06-14,2027-01-14")
      == CommandResult { stdout: "Ship (ship.html)\n{unmeasured_side}" }
  })
}

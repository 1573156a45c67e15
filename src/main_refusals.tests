// Runs the command on options and files that it has to refuse.
import server/scenarios { CommandResult, read_file, run_command, write_file }
import ./main {
  card_called, london, options, park, refusal, run_on, saved_order, scene_list, site_at, tower,
  unmeasured_side, with_tool,
}
import ./samples { header, prep_header, ringed_site, yard }

// Wrong options.

test "a wrong command line, or a file that can't be read, exits with 2" with scenarios {
  with_tool(() => {
    expect run_command("x {options}") == refusal(2, "\"x\": no such file or folder")
    expect run_command(options).exit_code == 2
    expect run_command("london.txt --scenes scenes.csv --dates June --out cards").exit_code == 2

    // The second list would otherwise replace the first.
    expect run_command("london.txt {options} --dates 2027-07-01").exit_code == 2
  })
}

test "--round takes only its seven values, and needs --hours" with scenarios {
  with_tool(() => {
    (more, message) = each(
      ("--hours 06:30-17:30 --round {each(0, -15, 2, 45, 120)}", "1, 5, 10, 15, 20, 30 or 60"),
      ("--hours 06:30-17:30 --round {each("7.5", "15m", "")}", "--round"),
      ("--round {each(1, 15)}", "--round needs --hours"),
    )
    ran = run_on(yard(), prep_header + "1,Yard,West,shade,15,", "2027-06-14 {more}")
    expect ran.exit_code == 2 and ran.stdout == ""
    expect ran.stderr.contains("--round") and ran.stderr.contains(message)
    expect read_file("cards/yard.html") is none and read_file("cards/running-order.csv") is none
  })
}

test "bad hours, moves, permits and prep are refused, and nothing is written" with scenarios {
  with_tool(() => {
    (permit, prep, more, exit_code, message) = each(
      ("", "", "--hours 19:00-07:00", 2, "--hours"),
      ("", "", "--move 60", 2, "--move needs --hours"),
      ("", "", "--hours 07:00-19:00 --move -1", 2, "--move"),
      ("", "", "--hours 07:00-19:00 --move 1.5", 2, "--move"),
      ("permit: 2027-06-14, 17:00-09:00\n", "", "--hours 07:00-19:00", 1, "survey.txt:4:"),
      ("permit: 2027-06-14, 17:00-09:00\n", "", "", 1, "survey.txt:4:"),
      ("", "-5", "--hours 07:00-19:00", 1, "scenes.csv:2:"),
    )
    ran = run_on(park(permit), prep_header + "1,Park,South,side,60,{prep}", "2027-06-14 {more}")
    expect ran.exit_code == exit_code and ran.stdout == "" and ran.stderr.contains(message)
    expect read_file("cards/park.html") is none and read_file("cards/running-order.csv") is none
  })
}

test "--hours is refused if two sites have different clocks, and both have scenes" with scenarios {
  sites =
    yard() + park() + ringed_site("Quay", "48.85, 2.35", "Europe/Paris", 5, "camera: South, 180\n")
  rows = "1,Park,South,side,60,\n2,Quay,South,side,60,\n"
  with_tool(() => {
    expect run_on(sites, prep_header + rows, "2027-06-14 --hours 07:00-19:00") == refusal(
      2,
      "--hours needs one clock, but Park and Quay have different clocks during the shooting dates",
    )
    expect read_file("cards/yard.html") is none
    expect run_on(sites, prep_header + rows, "2027-06-14").exit_code == 0

    expect run_on(
      sites,
      prep_header + "2,Quay,South,side,60,",
      "2027-06-14 --hours 08:00-19:00",
    ).exit_code == 0
    expect saved_order() == "2027-06-14,08:00,08:00,09:00,2,Quay,South,side,\n"
  })
}

// Mistakes in any file.

test "a mistake is reported with its file and line" with scenarios {
  with_tool(() => {
    write_file("more.txt", "\nsite: MILL YARD\nposition: 0, 0\ntime zone: UTC")
    expect run_command("london.txt more.txt {options}") == refusal(
      1,
      "more.txt:2: MILL YARD needs another name, since an earlier site's card is mill-yard.html too",
    )
    expect run_command("more.txt {options}")
      == refusal(1, "scenes.csv:2: MILL YARD has no cameras in its survey")

    write_file("more.txt", "site: Pier")
    expect run_command("london.txt more.txt {options}")
      == refusal(1, "more.txt:1: Pier has no `position:` line")
    expect read_file("cards/mill-yard.html") is none
  })
}

test "a name that differs only in its punctuation would share a card, and is a mistake"
    with scenarios {
  with_tool(() => {
    write_file(
      "more.txt",
      "# A second visit\nsite: YARD!\nposition: 51.5, -0.1\ntime zone: Europe/London\n",
    )
    expect run_on(yard(), header, "2027-06-14 more.txt") == refusal(
      1,
      "more.txt:2: YARD! needs another name, since an earlier site's card is yard.html too",
    )
    expect read_file("cards/yard.html") is none
  })
}

test "a mistake on the last line of any file leaves the old cards as they were" with scenarios {
  with_tool(() => {
    write_file("cards/mill-yard.html", "the old card")
    (file, text, place) = each<(Str, Text, Str)>(
      ("london.txt", london + "skyline: 5\n", "london.txt:48: "),
      ("scenes.csv", scene_list + "16,Heath Ridge,Path,front,30\n", "scenes.csv:8: "),
    )
    write_file(file, text)

    ran = run_command("london.txt {options}")
    expect ran.exit_code == 1 and ran.stdout == "" and ran.stderr.contains(place)
    expect card_called("mill-yard") == "the old card"
    expect read_file("cards/heath-ridge.html") is none
  })
}

// Zones that don't fit their sites.

test "a longitude that lost its minus sign is a mistake, and no card is written" with scenarios {
  with_tool(() => {
    lot = site_at("Lot", "34.05, 118.24", "America/Los_Angeles")
    expect run_on(lot, header + "1,Lot,Wide,side,60\n", "2027-06-14") == refusal(
      1,
      "survey.txt:3: America/Los_Angeles is more than 4 hours from the sun's time at longitude"
        + " 118.24 (west is negative)",
    )
    expect read_file("cards/lot.html") is none
  })
}

test "one site's unfitting zone stops every card, even if it has no scenes" with scenarios {
  with_tool(() => {
    write_file("cards/mill-yard.html", "the old card")
    write_file("lot.txt", site_at("Lot", "34.05, 118.24", "America/Los_Angeles"))
    ran = run_command("london.txt lot.txt {options}")
    expect ran.exit_code == 1 and ran.stdout == "" and ran.stderr.contains("lot.txt:3: ")
    expect card_called("mill-yard") == "the old card"
    expect read_file("cards/heath-ridge.html") is none
  })
}

test "a zone is judged on the earliest date, and may be exactly 4 hours out" with scenarios {
  with_tool(() => {
    ship = site_at("Ship", "40, -60", "Europe/London")
    summer = run_on(ship, header + "1,Ship,Wide,side,60\n", "2027-06-14")
    expect summer.exit_code == 1 and summer.stdout == "" and summer.stderr.contains("survey.txt:3:")
    expect run_on(ship, header + "1,Ship,Wide,side,60\n", "2027-06-14,2027-01-14")
      == CommandResult { stdout: "Ship (ship.html)\n{unmeasured_side}" }
  })
}

// Slips that would lose a reading, a scene or its prep.

const unusual_break = "this line has an unusual line break (type it again, with plain new lines)"

test "a comment with an unusual line break doesn't swallow the next reading" with scenarios {
  with_tool(() => {
    expect run_on(tower(each("\u{2028}", "\r")), header + "a,S,c,behind,180\n", "2027-06-14")
      == refusal(1, "survey.txt:8: {unusual_break}")
    expect read_file("cards/s.html") is none
  })
}

test "a header with an unusual line break doesn't swallow the scenes" with scenarios {
  with_tool(() => {
    (survey_text, row) =
      each((tower("\n"), "a,S,c,behind,180,wet"), (yard(), "1,Yard,West,behind,30,wet"))
    list = "scene,site,camera,light,minutes,notes\u{2028}{row}\u{2028}"
    expect run_on(survey_text, list, "2027-06-14") == refusal(1, "scenes.csv:1: {unusual_break}")
    expect read_file("cards/s.html") is none and read_file("cards/yard.html") is none
  })
}

const ditto_mark = "a cell has a ditto mark (write the words out)"

test "ditto marks are a mistake, and don't lose a scene or change one" with scenarios {
  (list, more) = each(
    (
      "scene,site,camera,light,minutes,notes\n1,Yard,West,behind,60,wet street\n"
        + "2,Yard,West,behind,30,\"\n3,Yard,West,behind,30,\"\n4,Yard,West,behind,30,dry\n",
      "--hours 07:00-19:00",
    ),
    (
      "scene;notes;site;camera;light;minutes\n1;wet street;Yard;West;behind;60\n"
        + "2;\";Yard;West;behind;30\n3;\";Yard;West;shade;20\n",
      "",
    ),
  )
  with_tool(() => {
    expect run_on(yard(), list, "2027-06-14 {more}") == refusal(1, "scenes.csv:3: {ditto_mark}")
    expect read_file("cards/yard.html") is none and read_file("cards/running-order.csv") is none
  })
}

test "a mistake above a ditto mark comes first, and a ditto mark can open the header"
    with scenarios {
  (list, message) = each<(Text, Text)>(
    (
      header + "1,Yrad,West,behind,30\n2,\",West,behind,30\n3,\",West,behind,30\n",
      "scenes.csv:2: no survey has a site called `Yrad`",
    ),
    (
      "\";scene;site;camera;light;minutes\nwet;1;Yard;West;behind;30\n",
      "scenes.csv:1: {ditto_mark}",
    ),
  )
  with_tool(() => {
    expect run_on(yard(), list, "2027-06-14") == refusal(1, message)
    expect read_file("cards/yard.html") is none
  })
}

test "a prep column with a longer name is a mistake, and no scene loses its prep" with scenarios {
  list = "scene,site,camera,light,minutes,Prep (min)\n"
    + "1,Yard,West,behind,60,45\n2,Yard,West,behind,60,45\n"
  with_tool(() => {
    expect run_on(yard(), list, "2027-06-14 --hours 07:00-19:00") == refusal(
      1,
      "scenes.csv:1: the column `Prep (min)` isn't read as prep (call it `prep`, or add a `prep`"
        + " column)",
    )
    expect read_file("cards/yard.html") is none and read_file("cards/running-order.csv") is none
    expect run_on(yard(), list, "2027-06-14").exit_code == 0
  })
}

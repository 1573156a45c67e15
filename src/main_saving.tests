// Runs the command where what it writes could do harm, or can't be written.
import csv
import server/scenarios { check_all_or_nothing, read_file, run_command, write_file }
import ./main {
  card_called, london, options, park, refusal, run_on, saved_order, scene_list, with_tool,
}
import ./samples { header, prep_header, yard }

// Which files are replaced.

test "a run replaces the card of each site, even one with no scenes, and no other" with scenarios {
  with_tool(() => {
    for name in ["pier", "other"] { write_file("cards/{name}.html", "the old card") }
    write_file("pier.txt", "site: Pier\nposition: 0, 0\ntime zone: UTC")

    ran = run_command("london.txt pier.txt {options}")
    expect ran.exit_code == 0 and ran.stdout.ends_with("\nPier (pier.html)\n  no scenes\n")
    expect card_called("pier").contains("<h1>Pier</h1>")
    expect card_called("other") == "the old card"
  })
}

test "a survey that has its card's name isn't replaced by the card" with scenarios {
  with_tool(() => {
    write_file("cards/mill-yard.html", london)
    ran = run_command("cards/mill-yard.html {options}")
    expect read_file("cards/mill-yard.html") == london
    expect ran
      == refusal(2, "the card for Mill Yard would replace cards/mill-yard.html, which is an input")
  })
}

test "a survey is spared even if its card is the only one to be written" with scenarios {
  with_tool(() => {
    write_file("cards/yard.html", yard())
    write_file("scenes.csv", header + "1,Yard,West,behind,30\n")
    expect run_command("cards/yard.html --scenes scenes.csv --dates 2027-06-14 --out cards")
      == refusal(2, "the card for Yard would replace cards/yard.html, which is an input")
    expect read_file("cards/yard.html") == yard()
  })
}

test "any input, under any card's name and by any path, stops the run untouched" with scenarios {
  with_tool(() => {
    var inputs: List<(Text, Text)> = [
      ("london.txt", london),
      ("pier.txt", "site: Pier\nposition: 0, 0\ntime zone: UTC"),
      ("scenes.csv", scene_list),
    ]
    cards = ["mill-yard", "heath-ridge", "pier"]
    taken = each(cards)
    moved = each(0..inputs.size)
    inputs[moved].0 = "cards/{taken}.html"
    for (path, text) in inputs { write_file(path, text) }

    files = "{inputs[0].0} {inputs[1].0} --scenes {inputs[2].0}"
    ran = run_command("{files} --dates 2027-06-14 --out {each("cards", "./cards/")}")
    for (path, text) in inputs { expect read_file(path) == text }
    expect ran.exit_code == 2 and ran.stdout == ""
    for name in cards {
      expect name == taken or read_file("cards/{name}.html") is none
    }
  })
}

test "an input isn't replaced by the running order, and is in nobody's way without one"
    with scenarios {
  with_tool(() => {
    (text, files) = each(
      (scene_list, "london.txt --scenes cards/running-order.csv"),
      (london, "cards/running-order.csv --scenes scenes.csv"),
    )
    write_file("cards/running-order.csv", text)
    command = "{files} --dates 2027-06-14 --out {each("cards", "./cards/")}"
    expect run_command("{command} --hours 07:00-19:00")
      == refusal(2, "the running order would replace cards/running-order.csv, which is an input")
    expect read_file("cards/mill-yard.html") is none
    expect run_command(command).exit_code == 0
    expect read_file("cards/running-order.csv") == text
  })
}

// Writes that fail.

test "a card that can't be written exits with 3" with scenarios {
  with_tool(() => {
    write_file("cards", "a file")
    ran = run_command("london.txt {options}")
    expect ran.exit_code == 3 and ran.stdout == "" and ran.stderr.contains("cards")
  })
}

test "a running order that can't be saved exits with 3" with scenarios {
  with_tool(() => {
    write_file("cards/running-order.csv/file", "it's a folder")
    ran = run_command("london.txt {options} --hours 07:00-19:00")
    expect ran.exit_code == 3 and ran.stdout == "" and ran.stderr.contains("running-order.csv")
  })
}

test "whatever fails, a card is the old one or the new one" with scenarios {
  with_tool(() => {
    write_file("pier.txt", "site: Pier\nposition: 0, 0\ntime zone: UTC")
    write_file("scenes.csv", "scene,site,camera,light,minutes")
    command = "pier.txt --scenes scenes.csv --out cards --dates"
    expect run_command("{command} 2027-01-01").exit_code == 0
    check_all_or_nothing("{command} 2027-01-02")
  })
}

test "whatever fails, the running order is the old one or the new one" with scenarios {
  with_tool(() => {
    // After this run the card stays the same, so the running order is the only file that changes.
    expect run_on(
      park(),
      prep_header + "1,Park,South,side,60,",
      "2027-06-14 --hours 07:00-19:00",
    ).exit_code == 0
    write_file("cards/running-order.csv", "the old order")
    check_all_or_nothing(
      "survey.txt --scenes scenes.csv --out cards --dates 2027-06-14 --hours 07:00-19:00"
    )
  })
}

// Names that aren't safe to write as they are.

test "names can't add markup to a card, or move it out of its folder" with scenarios {
  with_tool(() => {
    write_file("odd.txt", "site: ../<script>\nposition: 0, 0\ntime zone: UTC\ncamera: <script>, 0")
    write_file("scenes.csv", "scene,site,camera,light,minutes\n<script>,../<script>,,shade,1")
    expect run_command("odd.txt {options}").exit_code == 0
    expect not card_called("script").contains("<script>")
  })
}

test "names can't send control codes to the terminal" with scenarios {
  with_tool(() => {
    write_file("odd.txt", "site: A\u{1b}[2J\nposition: 0, 0\ntime zone: UTC\ncamera: B\u{1b}[2J, 0")
    write_file("scenes.csv", "scene,site,camera,light,minutes\nC\u{1b}[2J,A\u{1b}[2J,,shade,1")
    ran = run_command("odd.txt {options}")
    expect ran.exit_code == 0 and ran.stdout.count("[2J") == 3 and not ran.stdout.contains("\u{1b}")
  })
}

test "names can't add cells or formulas to the running order, or control codes" with scenarios {
  rows =
    "\"4, \"\"the row\"\"\",Park,,side,60,\n=1+1\u{1b}[2J,Park,,side,60,\n@\u{1b},Park,,side,999,"
  with_tool(() => {
    ran = run_on(park(), prep_header + rows, "2027-06-14 --hours 07:00-19:00")
    expect ran.exit_code == 0 and not ran.stdout.contains("\u{1b}")
    expect csv.rows(saved_order(), ',').map(row => (row.size, row[4]))
      == [(9, "4, \"the row\""), (9, "'=1+1\u{1b}[2J"), (9, "'@\u{1b}")]
  })
}

// Runs the command with --hours, and reads the running order that it prints and saves.
import server/scenarios { CommandResult }
import ./main { card_called, park, run_on, saved_order, with_tool }
import ./samples { pole, prep_header, ringed_site, yard }

const yard_scenes = """
  1 Arrival,Yard,,behind,120,30
  2 Letter,Yard,East,behind,120,15
  3 Chase,Yard,East,behind,90,
  4 Close-ups,Yard,West,shade,30,10
  5 Picnic,Yard,West,shade,240,
  6 Vigil,Yard,East,shade,100,
  7 Fight,Yard,East,behind,60,
  """

test "a running order is printed and saved, with each reason for leaving a scene out"
    with scenarios {
  stdout = """
    Yard (yard.html)
      1 Arrival    East  behind for 2 h         1 window, up to 3 h 48 min
      1 Arrival    West  behind for 2 h         1 window, up to 3 h 48 min
      2 Letter     East  behind for 2 h         1 window, up to 3 h 48 min
      3 Chase      East  behind for 1 h 30 min  1 window, up to 3 h 48 min
      4 Close-ups  West  shade for 30 min       2 windows, up to 2 h 21 min
      5 Picnic     West  shade for 4 h          no window: the light is certain for only 2 h 21 min
      6 Vigil      East  shade for 1 h 40 min   2 windows, up to 2 h 21 min
      7 Fight      East  behind for 1 h         1 window, up to 3 h 48 min

    Running order (running-order.csv)
      2027-06-14  06:40–07:10  4 Close-ups  Yard  West
      2027-06-14  07:27–09:27  2 Letter     Yard  East
      2027-06-14  09:27–10:57  3 Chase      Yard  East
      2027-06-14  14:47–16:47  1 Arrival    Yard  West

    Left out
      5 Picnic  no window
      6 Vigil   outside the hours or permits
      7 Fight   no room

    """
  with_tool(() => {
    expect run_on(yard(), prep_header + yard_scenes, "2027-06-14 --hours 06:30-19:00")
      == CommandResult { stdout }
    expect saved_order() == """
      2027-06-14,06:30,06:40,07:10,4 Close-ups,Yard,West,shade,
      2027-06-14,07:12,07:27,09:27,2 Letter,Yard,East,behind,
      2027-06-14,09:27,09:27,10:57,3 Chase,Yard,East,behind,
      2027-06-14,14:17,14:47,16:47,1 Arrival,Yard,West,behind,
      ,,,,5 Picnic,Yard,,shade,no window
      ,,,,6 Vigil,Yard,,shade,outside the hours or permits
      ,,,,7 Fight,Yard,,behind,no room

      """
    expect card_called("yard").contains("call 06:30, shoot <b>06:40–07:10</b>")
    expect card_called("yard").contains("7 Fight: no room")
  })
}

test "the crew moves once, and has an hour for it unless it's given another time" with scenarios {
  rows = "1,Yard,East,behind,60,\n2,Park,South,side,60,20\n3,Yard,West,behind,60,\n"
  stdout = """
    Yard (yard.html)
      1  East  behind for 1 h  1 window, up to 3 h 48 min
      3  West  behind for 1 h  1 window, up to 3 h 48 min

    Park (park.html)
      2  South  side for 1 h  2 windows, up to 5 h 40 min

    Running order (running-order.csv)
      2027-06-14  07:20–08:20  2  Park  South
      2027-06-14  09:05–10:05  1  Yard  East
      2027-06-14  14:47–15:47  3  Yard  West

    """
  with_tool(() => {
    expect run_on(yard() + park(), prep_header + rows, "2027-06-14 --hours 07:00-19:00 --move 45")
      == CommandResult { stdout }
    expect run_on(yard() + park(), prep_header + rows, "2027-06-14 --hours 07:00-19:00")
      == CommandResult { stdout: stdout.replace("09:05–10:05", "09:20–10:20") }
    expect run_on(yard() + park(), prep_header + rows, "2027-06-14 --hours 07:00-19:00 --move 0")
      == CommandResult { stdout: stdout.replace("09:05–10:05", "08:20–09:20") }
  })
}

test "a site with permits is booked first, and only inside them" with scenarios {
  permits = "permit: 2027-06-14, 09:00-12:00\npermit: 2027-06-10..2027-06-14, 12:00-13:00\n"
  rows = "1,Yard,East,behind,120,\n2,Park,South,behind,30,\n3,Yard,East,behind,120,\n"
    + "4,Park,South,side,60,30\n5,Yard,West,behind,60,\n6,Park,South,side,180,\n"
  stdout = """
    Yard (yard.html)
      1  East  behind for 2 h  3 windows, up to 3 h 48 min
      3  East  behind for 2 h  3 windows, up to 3 h 48 min
      5  West  behind for 1 h  3 windows, up to 3 h 48 min

    Park (park.html)
      2  South  behind for 30 min  6 windows, up to 41 min
      4  South  side for 1 h       6 windows, up to 5 h 40 min
      6  South  side for 3 h       6 windows, up to 5 h 40 min

    Running order (running-order.csv)
      2027-06-14  09:30–10:30  4  Park  South
      2027-06-14  11:20–11:50  2  Park  South
      2027-06-15  07:27–09:27  1  Yard  East
      2027-06-15  14:47–15:47  5  Yard  West
      2027-06-16  07:27–09:27  3  Yard  East

    Left out
      6  outside the hours or permits

    """
  with_tool(() => {
    expect run_on(
      yard() + park(permits),
      prep_header + rows,
      "2027-06-14..2027-06-16 --hours 07:00-19:00",
    ) == CommandResult { stdout }
  })
}

test "a date holds ten scenes, and its times name their zone if the clocks change" with scenarios {
  rows = List.filled_by(11, row => "{row + 1},Park,South,behind,10,5\n").join("")
  stdout = """
    Park (park.html)
      1   South  behind for 10 min  2 windows, up to 4 h 48 min
      2   South  behind for 10 min  2 windows, up to 4 h 48 min
      3   South  behind for 10 min  2 windows, up to 4 h 48 min
      4   South  behind for 10 min  2 windows, up to 4 h 48 min
      5   South  behind for 10 min  2 windows, up to 4 h 48 min
      6   South  behind for 10 min  2 windows, up to 4 h 48 min
      7   South  behind for 10 min  2 windows, up to 4 h 48 min
      8   South  behind for 10 min  2 windows, up to 4 h 48 min
      9   South  behind for 10 min  2 windows, up to 4 h 48 min
      10  South  behind for 10 min  2 windows, up to 4 h 48 min
      11  South  behind for 10 min  2 windows, up to 4 h 48 min

    Running order (running-order.csv)
      2027-03-28  12:05 BST–12:15 BST  1   Park  South
      2027-03-28  12:20 BST–12:30 BST  2   Park  South
      2027-03-28  12:35 BST–12:45 BST  3   Park  South
      2027-03-28  12:50 BST–13:00 BST  4   Park  South
      2027-03-28  13:05 BST–13:15 BST  5   Park  South
      2027-03-28  13:20 BST–13:30 BST  6   Park  South
      2027-03-28  13:35 BST–13:45 BST  7   Park  South
      2027-03-28  13:50 BST–14:00 BST  8   Park  South
      2027-03-28  14:05 BST–14:15 BST  9   Park  South
      2027-03-28  14:20 BST–14:30 BST  10  Park  South
      2027-03-29  12:05–12:15          11  Park  South

    """
  with_tool(() => {
    expect run_on(park(), prep_header + rows, "2027-03-28..2027-03-29 --hours 12:00-19:00")
      == CommandResult { stdout }
    expect saved_order()
      .starts_with("2027-03-28,12:00 BST,12:05 BST,12:15 BST,1,Park,South,behind,\n")
  })
}

test "a booking's times name its own site's zone, though the sites share their clocks"
    with scenarios {
  sites = pole("A", "Europe/London") + pole("B", "Europe/Lisbon")
  rows = "1,A,East,shade,30,\n2,B,East,shade,30,\n"
  with_tool(() => {
    ran = run_on(sites, prep_header + rows, "2027-10-31 --hours 09:00-12:00")
    expect ran.stdout.contains("09:00 GMT–09:30 GMT  1  A")
    expect ran.stdout.contains("10:30 WET–11:00 WET  2  B")
    expect saved_order().ends_with("\n2027-10-31,10:30 WET,10:30 WET,11:00 WET,2,B,East,shade,\n")
    expect card_called("b").contains("call 10:30 WET, shoot <b>10:30 WET–11:00 WET</b>")
  })
}

test "under the midnight sun, a booking can end at 24:00 but not pass it" with scenarios {
  lines = "permit: 2027-06-14, 22:00-23:00\npermit: 2027-06-14, 23:00-24:00\n"
    + "permit: 2027-06-15, 00:00-01:30\ncamera: North, 0\n"
  fjord = ringed_site("Fjord", "78.2, 15.6", "Arctic/Longyearbyen", 2, lines)
  rows = "1,Fjord,North,behind,150,\n2,Fjord,North,behind,90,30\n3,Fjord,North,behind,60,20\n"
  stdout = """
    Fjord (fjord.html)
      1  North  behind for 2 h 30 min  2 windows, up to 6 h 20 min
      2  North  behind for 1 h 30 min  3 windows, up to 6 h 20 min
      3  North  behind for 1 h         3 windows, up to 6 h 20 min

    Running order (running-order.csv)
      2027-06-14  22:30–24:00  2  Fjord  North
      2027-06-15  00:20–01:20  3  Fjord  North

    Left out
      1  outside the hours or permits

    """
  with_tool(() => {
    expect run_on(fjord, prep_header + rows, "2027-06-14..2027-06-15 --hours 00:00-24:00")
      == CommandResult { stdout }
    expect saved_order().starts_with("2027-06-14,22:00,22:30,24:00,2,Fjord,North,behind,\n")
  })
}

test "prep that would cross midnight is outside the hours, and a repeated row is another scene"
    with scenarios {
  rows = "1,Yard,East,behind,228,448\n2,Yard,West,behind,60,10\n2,Yard,West,behind,60,10\n"
  stdout = """
    Yard (yard.html)
      1  East  behind for 3 h 48 min  1 window, up to 3 h 48 min
      2  West  behind for 1 h         1 window, up to 3 h 48 min
      2  West  behind for 1 h         1 window, up to 3 h 48 min

    Running order (running-order.csv)
      2027-06-14  14:47–15:47  2  Yard  West
      2027-06-14  15:57–16:57  2  Yard  West

    Left out
      1  outside the hours or permits

    """
  with_tool(() => {
    expect run_on(yard(), prep_header + rows, "2027-06-14 --hours 00:00-24:00")
      == CommandResult { stdout }
  })
}

test "the running order has its heading and its file even with no bookings" with scenarios {
  with_tool(() => {
    (rows, printed, saved) = each(
      ("", "", ""),
      ("1,Park,,side,999,", "\nLeft out\n  1  no window\n", ",,,,1,Park,,side,no window\n"),
    )
    ran = run_on(park(), prep_header + rows, "2027-06-14 --hours 07:00-19:00")
    expect ran.exit_code == 0 and saved_order() == saved
    expect ran.stdout.ends_with("\n\nRunning order (running-order.csv)\n{printed}")
  })
}

test "--round moves the bookings everywhere, and --round 1 changes nothing" with scenarios {
  rows = "1 Close-ups,Yard,West,shade,15,\n2 Letter,Yard,East,behind,50,10\n"
    + "3 Arrival,Yard,West,behind,120,20\n"
  stdout = """
    Yard (yard.html)
      1 Close-ups  West  shade for 15 min   2 windows, up to 2 h 21 min
      2 Letter     East  behind for 50 min  1 window, up to 3 h 48 min
      3 Arrival    West  behind for 2 h     1 window, up to 3 h 48 min

    Running order (running-order.csv)
      2027-06-14  06:30–06:45  1 Close-ups  Yard  West
      2027-06-14  07:27–08:17  2 Letter     Yard  East
      2027-06-14  14:47–16:47  3 Arrival    Yard  West

    """
  command = "2027-06-14 --hours 06:30-17:30"
  with_tool(() => {
    expect run_on(yard(), prep_header + rows, command) == CommandResult { stdout }
    (plain_card, plain_order) = (card_called("yard"), saved_order())
    expect run_on(yard(), prep_header + rows, "{command} --round 1") == CommandResult { stdout }
    expect card_called("yard") == plain_card and saved_order() == plain_order

    rounded = stdout.replace("07:27–08:17", "07:30–08:20").replace("14:47–16:47", "15:00–17:00")
    expect run_on(yard(), prep_header + rows, "{command} --round 15")
      == CommandResult { stdout: rounded }
    expect saved_order() == """
      2027-06-14,06:30,06:30,06:45,1 Close-ups,Yard,West,shade,
      2027-06-14,07:20,07:30,08:20,2 Letter,Yard,East,behind,
      2027-06-14,14:40,15:00,17:00,3 Arrival,Yard,West,behind,

      """

    // The card's windows and sun times stay to the minute.
    expect card_called("yard")
      == plain_card
        .replace("call 07:17, shoot <b>07:27–08:17", "call 07:20, shoot <b>07:30–08:20")
        .replace("call 14:27, shoot <b>14:47–16:47", "call 14:40, shoot <b>15:00–17:00")
    expect card_called("yard") != plain_card
  })
}

test "only the start is rounded, and not the call or the end" with scenarios {
  rows = "1,Yard,West,behind,47,\n2,Park,South,side,60,12\n"
  stdout = """
    Yard (yard.html)
      1  West  behind for 47 min  1 window, up to 3 h 48 min

    Park (park.html)
      2  South  side for 1 h  2 windows, up to 5 h 40 min

    Running order (running-order.csv)
      2027-06-14  07:15–08:15  2  Park  South
      2027-06-14  14:50–15:37  1  Yard  West

    """
  with_tool(() => {
    expect run_on(
      yard() + park(),
      prep_header + rows,
      "2027-06-14 --hours 07:00-19:00 --move 45 --round 5",
    ) == CommandResult { stdout }
    expect saved_order().starts_with("2027-06-14,07:03,07:15,08:15,2,")
  })
}

test "a time is round by the site's clocks, and not by UTC" with scenarios {
  cameras = "camera: East, 100\ncamera: West, 260\n"
  square = ringed_site("Square", "27.7, 85.3", "Asia/Kathmandu", 15, cameras)
  rows = "1 Market,Square,East,behind,45,15\n2 Farewell,Square,West,behind,30,\n"
  stdout = """
    Square (square.html)
      1 Market    East  behind for 45 min  1 window, up to 3 h 11 min
      2 Farewell  West  behind for 30 min  1 window, up to 3 h 11 min

    Running order (running-order.csv)
      2027-03-10  08:00–08:45  1 Market    Square  East
      2027-03-10  14:00–14:30  2 Farewell  Square  West

    """
  with_tool(() => {
    expect run_on(square, prep_header + rows, "2027-03-10 --hours 06:00-19:00 --round 30")
      == CommandResult { stdout }
  })
}

test "an hour that the clocks show twice is inside the hours, and round, both times"
    with scenarios {
  hut = ringed_site("Pole", "-89, 0", "Europe/London", 60, "camera: Hut, 0\n")
  rows = "1,Pole,Hut,shade,40,10\n2,Pole,Hut,shade,40,10\n3,Pole,Hut,shade,40,10\n"
  stdout = """
    Pole (pole.html)
      1  Hut  shade for 40 min  1 window, up to 25 h
      2  Hut  shade for 40 min  1 window, up to 25 h
      3  Hut  shade for 40 min  1 window, up to 25 h

    Running order (running-order.csv)
      2027-10-31  01:15 BST–01:55 BST  1  Pole  Hut
      2027-10-31  01:15 GMT–01:55 GMT  2  Pole  Hut

    Left out
      3  no room

    """
  with_tool(() => {
    expect run_on(hut, prep_header + rows, "2027-10-31 --hours 01:00-02:00 --round 15")
      == CommandResult { stdout }
  })
}

test "--round works with permits, blank cameras and scenes that are left out" with scenarios {
  sites = yard() + park("permit: 2027-06-15, 13:10-18:00\n")
  rows = "1,Yard,,behind,90,30\n2,Park,South,side,60,\n3,Yard,West,shade,240,\n"
  stdout = """
    Yard (yard.html)
      1  East  behind for 1 h 30 min  2 windows, up to 3 h 48 min
      1  West  behind for 1 h 30 min  2 windows, up to 3 h 48 min
      3  West  shade for 4 h          no window: the light is certain for only 2 h 21 min

    Park (park.html)
      2  South  side for 1 h  4 windows, up to 5 h 40 min

    Running order (running-order.csv)
      2027-06-14  08:00–09:30  1  Yard  East
      2027-06-15  15:00–16:00  2  Park  South

    Left out
      3  no window

    """
  with_tool(() => {
    expect run_on(
      sites,
      prep_header + rows,
      "2027-06-14..2027-06-15 --hours 07:00-19:00 --round 60",
    ) == CommandResult { stdout }
  })
}

test "a scene is left out if a round start would take it past its light" with scenarios {
  (round, expected) = each(
    (1, "2027-06-14,07:27,07:27,11:15,1,Yard,East,behind,\n"),
    (5, ",,,,1,Yard,,behind,no round start\n"),
  )
  command = "2027-06-14 --hours 00:00-24:00 --round {round}"
  with_tool(() => {
    expect run_on(yard(), prep_header + "1,Yard,East,behind,228,", command).exit_code == 0
    expect saved_order() == expected
  })
}

test "a scene that only --round keeps out says so everywhere, and the rest keep their reasons"
    with scenarios {
  list = """
    scene,site,camera,light,minutes
    1 Letter,Yard,East,behind,226
    2 Chase,Yard,West,behind,200
    3 Arrival,Yard,West,behind,160
    4 Breakfast,Yard,East,behind,200
    5 Quarrel,Yard,East,behind,100
    6 Picnic,Yard,West,shade,240
    """
  stdout = """
    Yard (yard.html)
      1 Letter     East  behind for 3 h 46 min  1 window, up to 3 h 48 min
      2 Chase      West  behind for 3 h 20 min  1 window, up to 3 h 48 min
      3 Arrival    West  behind for 2 h 40 min  1 window, up to 3 h 48 min
      4 Breakfast  East  behind for 3 h 20 min  1 window, up to 3 h 48 min
      5 Quarrel    East  behind for 1 h 40 min  1 window, up to 3 h 48 min
      6 Picnic     West  shade for 4 h          no window: the light is certain for only 2 h 21 min

    Running order (running-order.csv)
      2027-06-14  07:30–10:50  4 Breakfast  Yard  East

    Left out
      1 Letter   no round start
      2 Chase    outside the hours or permits
      3 Arrival  no round start
      5 Quarrel  no room
      6 Picnic   no window

    """
  with_tool(() => {
    expect run_on(yard(), list, "2027-06-14 --hours 06:30-17:30 --round 15")
      == CommandResult { stdout }
    expect saved_order().contains("\n,,,,1 Letter,Yard,,behind,no round start\n")
    expect card_called("yard").contains("1 Letter: no round start")
  })
}

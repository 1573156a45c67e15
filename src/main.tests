// These tests run the real main on a simulated machine.
import server/scenarios { CommandResult, run_command, write_file }

const london: Str = embed "../example/london.txt"
const scene_list: Str = embed "../example/scenes.csv"
const options = "--scenes scenes.csv --dates 2027-06-14..2027-06-18,2027-06-21"

fn with_tool(scene: fn()) {
  files = [("london.txt", london), ("scenes.csv", scene_list)]
  scenarios.run(main, autostart: false, files: files.map(x => (x.0, x.1.bytes)), scene)
}

test "the example in the README" with scenarios {
  summary = """
    Mill Yard
      4 Mara arrives  Gate          behind for 1 h 30 min  6 windows, up to 5 h 19 min
      7 The handover  Gate          side for 1 h           no window: the light lasts 39 min at most
      7 The handover  Loading door  side for 1 h           12 windows, up to 5 h 17 min
      9 Close-ups     Loading door  shade for 2 h          6 windows, up to 4 h 4 min

    Heath Ridge
      12 The letter    Bench  behind for 45 min  6 windows, up to 3 h 49 min
      13 Picnic        Bench  shade for 2 h      no window: the light lasts 18 min at most
      15 Walking home  Path   behind for 30 min  no window: the skyline isn't measured where it matters

    """
  with_tool(() => {
    expect run_command("london.txt {options}") == CommandResult { stdout: summary }
  })
}

fn refusal(exit_code: u8, message: Str) -> CommandResult {
  CommandResult { exit_code, stderr: "sunlight-cards: {message}\n" }
}

test "a mistake is reported with its file and line" with scenarios {
  with_tool(() => {
    write_file("more.txt", "\nsite: MILL YARD\nposition: 0, 0\ntime zone: UTC")
    expect run_command("london.txt more.txt {options}")
      == refusal(1, "more.txt:2: MILL YARD was already surveyed")
    expect run_command("more.txt {options}")
      == refusal(1, "scenes.csv:2: MILL YARD has no cameras in its survey")

    write_file("more.txt", "site: Pier")
    expect run_command("london.txt more.txt {options}")
      == refusal(1, "more.txt:1: Pier has no `position:` line")
  })
}

test "a wrong command line, or a file that can't be read, exits with 2" with scenarios {
  with_tool(() => {
    expect run_command("x {options}") == refusal(2, "\"x\": no such file or folder")
    expect run_command(options).exit_code == 2
    expect run_command("london.txt --scenes scenes.csv --dates June").exit_code == 2

    // The second list would otherwise replace the first.
    expect run_command("london.txt {options} --dates 2027-07-01").exit_code == 2
  })
}

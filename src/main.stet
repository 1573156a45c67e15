// The command. It's the only module that uses files, and it reads all of its input before it
// writes.
import cli
import io
import system
import time { Date }
import ./card
import ./dates { Dates }
import ./hours { Hours }
import ./mistake { Mistake }
import ./order_file
import ./plan { Plan }
import ./round_times { Interval }
import ./running_order { Crew, RunningOrder }
import ./scenes { Minutes, Scene }
import ./site { Site }
import ./summary
import ./survey

// Writes a card for each site in the surveys, showing when each scene will have its light.
data Options {
  surveys: Surveys,  // the scouts' surveys
  scenes: cli.File,  // the scene list, as CSV
  dates: Dates,      // the possible shooting dates, as in 2027-06-14..2027-06-18,2027-06-21
  out: cli.File,     // the folder for the cards, which is made if it's missing
  hours: Hours?,     // also make a running order for one crew, within hours such as 07:00-19:00
  move: Minutes?,    // the minutes that the crew needs between sites, 60 by default
  // start scenes on a multiple of 1 (the default), 5, 10, 15, 20, 30 or 60 minutes past the hour
  round: Interval?,
}
  where move is none or hours is not none, "--move needs --hours",
    round is none or hours is not none, "--round needs --hours"

const default_move = 60
const default_round = 1

type Surveys = List<cli.File> where it.size > 0

Options is cli.Cli {
  surveys as "SURVEY",
  scenes as "--scenes FILE",
  dates as "--dates DATES",
  hours as "--hours HH:MM-HH:MM",
  move as "--move MINUTES",
  round as "--round MINUTES"
}

// Returns none if no running order is wanted.
fn Options.crew(self) -> Crew? {
  Crew { hours: try @hours, move: @move else default_move, round: @round else default_round }
}

// Each case holds the message for the user.
type Failure = bad_input(Text) | bad_option(Text) | read_failed(Text) | write_failed(Text)

// No file is written unless the surveys and the scene list were accepted and are out of its way,
// and nothing is ever removed, renamed or written in any other way.
claim before io.save(_, _, _) {
  read_sites returned _ and read_scenes returned _ and check_inputs_are_spared returned _
}

claim before running_order.make(_, _, _) { check_clocks_agree returned _ }

claim never uses files except [io.read_text, io.is_same_file, io.make_folders, io.save]

fn read_text(file: cli.File) -> Text {
  io.read_text(file.path()) catch e { fail Failure.read_failed("{e}") }
}

fn mistake_in(file: cli.File, mistake: Mistake) -> Failure {
  :bad_input("{file.text()}:{mistake.line}: {mistake.message}")
}

fn read_sites(surveys: [cli.File], first_date: Date) -> List<Site> {
  claim if succeeds { io.read_text never failed and survey.read never failed }
  claim if succeeds {
    every site in result { site.has_fitting_zone(first_date) }
  }

  var sites = List<Site>(), file_names = Set<Text>()
  for file in surveys {
    text = read_text(file)
    found = survey.read(text, first_date) catch e { fail mistake_in(file, e) }
    for (line, site) in found {
      name = card.file_name(site.name)
      if not file_names.add(name) {
        message = "{site.name} needs another name, since an earlier site's card is {name} too"
        fail mistake_in(file, Mistake { line, message })
      }

      sites.push(site)
    }
  }

  sites
}

fn read_scenes(file: cli.File, sites: [Site], wants_prep: Bool) -> List<Scene> {
  claim if succeeds { io.read_text never failed and scenes.read returned _ }

  text = read_text(file)
  scenes.read(text, sites, wants_prep) catch e { fail mistake_in(file, e) }
}

// One crew's hours can only be read from one clock.
fn check_clocks_agree(sites: [Site], list: [Scene], dates: Dates) {
  used = sites.filter(site => list.any(scene => scene.site == site.name))
  for site in used {
    if not plan.have_same_clocks(used[0], site, dates) {
      fail Failure.bad_option(
        "--hours needs one clock, but {used[0].name} and {site.name} have different clocks during"
          + " the shooting dates"
      )
    }
  }
}

fn order_path(folder: Path) -> Path { "{folder}/{order_file.name}" }

fn card_path(folder: Path, site: Site) -> Path { "{folder}/{card.file_name(site.name)}" }

fn check_inputs_are_spared(options: Options, sites: [Site]) {
  folder = options.out.path()
  for input in options.surveys + [options.scenes] {
    for site in sites {
      check_is_spared(input, card_path(folder, site), "the card for {site.name}")
    }

    if options.hours is not none {
      check_is_spared(input, order_path(folder), "the running order")
    }
  }
}

fn check_is_spared(input: cli.File, output: Path, what: Str) {
  is_in_the_way = io.is_same_file(input.path(), output) catch e { fail Failure.write_failed("{e}") }
  if is_in_the_way {
    fail Failure.bad_option("{what} would replace {input.text()}, which is an input")
  }
}

// Writes the cards, and the running order if there's a crew. Returns a summary of each file.
fn write_files(
  folder: Path,
  sites: [Site],
  list: [Scene],
  dates: Dates,
  crew: Crew?,
) -> List<Text> {
  // If any site's zone doesn't fit its longitude, no card is written.
  proved require every site in sites { site.has_fitting_zone(dates.earliest()) }

  io.make_folders(folder)
  match crew {
    some(one_crew) => write_cards_and_order(folder, sites, list, dates, one_crew)
    none => write_cards(folder, sites, list, dates)
  }
}

// Each plan is dropped once its card is written, so only one is in memory at a time.
fn write_cards(folder: Path, sites: [Site], list: [Scene], dates: Dates) -> List<Text> {
  shots = scenes.shots_of(list)
  sites.map(site => write_card(folder, plan.for_site(site, shots, dates)))
}

// Each card lists its bookings, so all of the plans are needed before any card is written.
fn write_cards_and_order(
  folder: Path,
  sites: [Site],
  list: [Scene],
  dates: Dates,
  crew: Crew,
) -> List<Text> {
  shots = scenes.shots_of(list)
  plans = sites.map(site => plan.for_site(site, shots, dates))
  order = running_order.make(plans, list, crew)
  summaries = plans.map(site_plan => write_card(folder, site_plan, order))
  io.save(order_path(folder), order_file.text(order))
  summaries + [summary.of_order(order, order_file.name)]
}

fn write_card(folder: Path, site_plan: Plan, order: read RunningOrder? = none) -> Text {
  io.save(card_path(folder, site_plan.site), card.page(site_plan, order).text())
  summary.of(site_plan, card.file_name(site_plan.site.name))
}

fn run(options: Options) {
  sites = read_sites(options.surveys, options.dates.earliest())
  crew = options.crew()
  list = read_scenes(options.scenes, sites, wants_prep: crew is not none)
  if crew is not none { check_clocks_agree(sites, list, options.dates) }
  check_inputs_are_spared(options, sites)
  summaries = write_files(options.out.path(), sites, list, options.dates, crew) catch e {
    fail Failure.write_failed("{e}")
  }

  // This comes last, so that a closed pipe can't leave a card unwritten.
  io.with_stdout(add => add(summaries.join("\n"))) catch e { fail Failure.write_failed("{e}") }
}

fn report(exit_code: u8, message: Str) -> u8 {
  io.report(exit_code, "sunlight-cards: {system.unquoted_line(message)}")
}

fn main() -> u8 {
  options = cli.read<Options>("sunlight-cards", reject_repeats: true) catch e {
    return cli.report(e)
  }

  run(options) catch failure {
    return match failure {
      :bad_input(message) => report(1, message)
      :bad_option(message) | :read_failed(message) => report(2, message)
      :write_failed(message) => report(3, message)
    }
  }

  0
}

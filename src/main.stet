// The command. It's the only module that uses files, and it reads all of its input before it
// writes.
import cli
import io
import system
import time { Date }
import ./card
import ./dates { Dates }
import ./mistake { Mistake }
import ./plan
import ./scenes { Scene, Shot }
import ./site { Site }
import ./summary
import ./survey

// Writes a card for each site in the surveys, showing when each scene will have its light.
data Options {
  surveys: Surveys,  // the scouts' surveys
  scenes: cli.File,  // the scene list, as CSV
  dates: Dates,      // the possible shooting dates, as in 2027-06-14..2027-06-18,2027-06-21
  out: cli.File,     // the folder for the cards, which is made if it's missing
}

type Surveys = List<cli.File> where it.size > 0

Options is cli.Cli {
  surveys as "SURVEY", scenes as "--scenes FILE", dates as "--dates DATES"
}

// Each case holds the message for the user.
type Failure = bad_input(Text) | bad_option(Text) | read_failed(Text) | write_failed(Text)

// No card is written unless the surveys and the scene list were accepted and are out of its way,
// and nothing is ever removed, renamed or written in any other way.
claim before io.save(_, _, _) {
  read_sites returned _ and read_scenes returned _ and check_inputs_are_spared returned _
}

claim never uses files except [io.read_text, io.is_same_file, io.make_folders, io.save]

fn read_text(file: cli.File) -> Text {
  io.read_text(file.path()) catch e { fail Failure.read_failed("{e}") }
}

fn mistake_in(file: cli.File, mistake: Mistake) -> Failure {
  :bad_input("{file.text()}:{mistake.line}: {mistake.message}")
}

fn read_sites(surveys: [cli.File], first_date: Date) -> List<Site> {
  claim if succeeds { io.read_text never failed and survey.read never failed }
  claim if succeeds {
    every site in result { site.has_fitting_zone(first_date) }
  }

  var sites = List<Site>(), file_names = Set<Text>()
  for file in surveys {
    text = read_text(file)
    found = survey.read(text, first_date) catch e { fail mistake_in(file, e) }
    for (line, site) in found {
      name = card.file_name(site.name)
      if not file_names.add(name) {
        message = "{site.name} needs another name, since an earlier site's card is {name} too"
        fail mistake_in(file, Mistake { line, message })
      }

      sites.push(site)
    }
  }

  sites
}

fn read_scenes(file: cli.File, sites: [Site]) -> List<Scene> {
  claim if succeeds { io.read_text never failed and scenes.read returned _ }

  text = read_text(file)
  scenes.read(text, sites) catch e { fail mistake_in(file, e) }
}

fn card_path(folder: Path, site: Site) -> Path { "{folder}/{card.file_name(site.name)}" }

fn check_inputs_are_spared(options: Options, sites: [Site]) {
  for input in options.surveys + [options.scenes] {
    for site in sites {
      is_in_the_way = io.is_same_file(input.path(), card_path(options.out.path(), site)) catch e {
        fail Failure.write_failed("{e}")
      }

      if is_in_the_way {
        fail Failure.bad_option(
          "the card for {site.name} would replace {input.text()}, which is an input"
        )
      }
    }
  }
}

// Returns a summary of each card.
fn write_cards(folder: Path, sites: [Site], shots: [Shot], dates: Dates) -> List<Text> {
  // If any site's zone doesn't fit its longitude, no card is written.
  proved require every site in sites { site.has_fitting_zone(dates.earliest()) }

  io.make_folders(folder)
  var summaries = List<Text>()
  for site in sites {
    site_plan = plan.for_site(site, shots, dates)
    io.save(card_path(folder, site), card.page(site_plan).text())
    summaries.push(summary.of(site_plan, card.file_name(site.name)))
  }

  summaries
}

fn run(options: Options) {
  sites = read_sites(options.surveys, options.dates.earliest())
  shots = scenes.shots_of(read_scenes(options.scenes, sites))
  check_inputs_are_spared(options, sites)
  summaries = write_cards(options.out.path(), sites, shots, options.dates) catch e {
    fail Failure.write_failed("{e}")
  }

  // This comes last, so that a closed pipe can't leave a card unwritten.
  io.with_stdout(add => add(summaries.join("\n"))) catch e { fail Failure.write_failed("{e}") }
}

fn report(exit_code: u8, message: Str) -> u8 {
  io.report(exit_code, "sunlight-cards: {system.unquoted_line(message)}")
}

fn main() -> u8 {
  options = cli.read<Options>("sunlight-cards", reject_repeats: true) catch e {
    return cli.report(e)
  }

  run(options) catch failure {
    return match failure {
      :bad_input(message) => report(1, message)
      :bad_option(message) | :read_failed(message) => report(2, message)
      :write_failed(message) => report(3, message)
    }
  }

  0
}

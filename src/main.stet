// crop-calendar TIPS FARMERS [--today DATE] [--json] [--follow-up]
//
// Prints a new schedule string for each farmer, and explains the advice that's left out of it.
import cli
import io
import json
import system
import time { Date }
import ./catalog { BadTips, Catalog, Name }
import ./farmers { Farmer }
import ./follow_up { Visit }

// Fits advice for several crops into each farmer's weekly calls.
data Options {
  tips: cli.File,     // a JSON file of tips, with their windows and order
  farmers: cli.File,  // a JSON file of farmers, with their planting dates and schedules
  today: Date?,       // calls before this day are left alone (default: today in Nigeria)
  json: Bool,         // print a line of JSON for each farmer, or for each tip with --follow-up
  follow_up: Bool,    // print only the high tips that are left out and whose windows haven't ended
}

Options is cli.Cli {
  tips as "TIPS", farmers as "FARMERS", today as "--today DATE"
}

// Nigeria keeps this time all year.
const west_africa_offset = 1h

type Failure = bad_input(Text) | lost_output(Text)

fn read_file(file: cli.File) -> List<u8> {
  io.read(file.path()) catch e { fail Failure.bad_input(e.unquoted()) }
}

fn read_catalog(file: cli.File) -> Catalog {
  source = read_file(file)
  Catalog.parse(source) catch e {
    fail Failure.bad_input(match e {
      json.Error(error) => "{file}: {error.public_message()}"
      BadTips(problem) => "{file}: {problem.message}"
    })
  }
}

fn read_farmers(file: cli.File) -> Map<Name, Farmer> {
  source = read_file(file)
  farmers.parse(source) catch e { fail Failure.bad_input("{file}: {e.public_message()}") }
}

fn run(options: Options) -> u8 {
  tips = read_catalog(options.tips)
  everyone = read_farmers(options.farmers)
  today = options.today else time.date(Clock.now() + west_africa_offset)

  for crop, ids in farmers.unplanted_crops(everyone, tips) {
    warn("no farmer has planted \"{crop}\", so nobody gets {ids.join(", ")}")
  }

  var exit_code: u8 = 0
  io.with_stdout(print => {
    var visits = List<Visit>()
    for name, farmer in everyone {
      report = farmer.advise(tips, today) catch refusal {
        exit_code = report_error(1, "{name}: {refusal.why}")
        continue
      }

      if options.follow_up {
        visits.append(follow_up.visits_for(name, report, today))
      } else {
        print(if options.json { report.for_programs(name) } else { report.for_people(name) })
      }
    }

    for visit in follow_up.soonest_first(visits) {
      print(if options.json { visit.for_programs() } else { visit.for_people() })
    }
  }) catch e {
    fail Failure.lost_output("the output is incomplete: {e.text()}")
  }

  exit_code
}

// Prints the message on standard error, with any control characters escaped.
fn warn(message: Str) { Log.line("crop-calendar: {system.unquoted_line(message)}") }

fn report_error(exit_code: u8, message: Str) -> u8 {
  warn(message)
  exit_code
}

fn main() -> u8 {
  options = cli.read<Options>("crop-calendar") catch e { return cli.report(e) }
  run(options) catch failure {
    match failure {
      :bad_input(message) => report_error(2, message)
      :lost_output(message) => report_error(3, message)
    }
  }
}

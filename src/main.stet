// licensecount TERMS INVENTORY [--on DATE]
import cli
import io
import json
import system
import time
import ./allocation { can_all_be_licensed }
import ./catalog { Mistake }
import ./choosing { choose_ways }
import ./inventory { Inventory }
import ./license { License }
import ./report { Report, needs_of }
import ./terms { Terms }

// Counts the licenses that installed software needs, and reports shortages, spare licenses and
// unrecognized products. Exits with 0 if nothing is short, 1 for a shortage, 2 if there's no
// report, and 3 if some evidence couldn't be read.
data Options {
  terms: cli.File,      // a JSON file of products and licenses
  inventory: cli.File,  // a folder with a folder of tags and property lists for each computer
  on: time.Date?,       // judge expiry on this day, such as 2027-07-01, and not today
}

Options is cli.Cli {
  terms as "TERMS", inventory as "INVENTORY", on as "--on DATE"
}

type Failure { message: Text }

fn read_terms(file: cli.File) -> Terms {
  Terms.read(io.read(file.path())) catch e {
    fail match e {
      io.Error(failure) => Failure { message: failure.unquoted() }
      json.Error(failure) => Failure { message: "{file.text()}: {failure}" }
      Mistake(mistake) => Failure { message: "{file.text()}: {mistake.message}" }
    }
  }
}

fn run(options: Options) -> u8 {
  claim if succeeds { last print_report returned code and code == result }

  entered = read_terms(options.terms)
  may_gather = entered.allows_gathering()
  var found = Inventory.read(options.inventory.path(), entered.catalog, may_gather) catch e {
    fail Failure { message: e.unquoted() }
  }

  day = options.on else time.date(Clock.now())
  choose_ways(edit found.computers, entered, day)
  print_report(found, entered.licenses, day)
}

// Returns the exit code.
fn print_report(found: Inventory, licenses: [License], day: time.Date) -> u8 {
  claim if succeeds { io.printed() == Report(found, licenses, day).text.bytes }
  claim if succeeds {
    if found.unread.size > 0 { result == 3 } else { result <= 1 }
  }

  // All is well just when there's a way to license every paid installation.
  claim if succeeds and found.unread.is_empty() {
    (result == 0) == can_all_be_licensed(needs_of(found), licenses, day)
  }

  counted = Report(found, licenses, day)
  io.with_stdout(add => add(counted.text)) catch e {
    fail Failure { message: "the report is incomplete: {e.unquoted()}" }
  }

  if found.unread.size > 0 { 3 } else if counted.shortage > 0 { 1 } else { 0 }
}

fn main() -> u8 {
  options = cli.read<Options>("licensecount") catch e { return cli.report(e) }
  run(options) catch failure {
    io.report(2, "licensecount: {system.unquoted_line(failure.message)}")
  }
}

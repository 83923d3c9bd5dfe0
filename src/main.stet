// The command line. It exits with 1 for a mistake in the events, with 2 for a wrong option or a
// file that can't be read, and with 3 if output was lost.
import cli
import csv
import io
import system
import time
import ./events
import ./links { Ledger }
import ./listings
import ./matching { ShiftDays, ShiftLimits }
import ./sheet { Sheet }
import ./stays
import ./summary

const default_window = 72h
const default_shift_window = 1h

// Tells real hotel cancellations from rebookings. FILE is a CSV of events, or - for standard input.
data Options {
  window: Duration?,  // how far from a cancellation its replacement may be booked (3d by default)
  shift: ShiftDays?,  // follow a canceled trip to other dates, up to this many days away
  shift_window: Duration?,  // how far from its cancellation that may be booked (1h by default)
  command: Command,
}
  where shift is not none or shift_window is none, "--shift-window needs --shift",
    shift is not none or command is not :shifts(_, _), "the shifts report needs --shift"

type Command =
  | summary(file: cli.FileOrDash)  // true cancellations, lost revenue and the build-up of demand
  | stays(file: cli.FileOrDash, Listing)  // each intended stay, and how it ended
  | bookings(file: cli.FileOrDash, Listing)  // each booking, and what replaced it
  | shifts(file: cli.FileOrDash, Listing)  // each booking that was shifted to other dates
  | nights(file: cli.FileOrDash, Listing)  // rooms added, removed, held and lost for each night
  | pace(file: cli.FileOrDash, Listing)  // how the rooms for each night built up, day by day

data Listing {
  hotel: Text?,       // list only this hotel
  night: time.Date?,  // list only what covers this night
  csv: Bool,          // write CSV
}

Options is cli.Cli {
  window as "--window TIME",
  shift as "--shift DAYS",
  shift_window as "--shift-window TIME",
  command as "COMMAND"
}

Listing is cli.Cli { hotel as "--hotel CODE", night as "--night DATE" }

fn Options.shift_limits(self) -> ShiftLimits? {
  ShiftLimits { days: try @shift, window: @shift_window else default_shift_window }
}

fn Listing.filter(self) -> listings.Filter {
  listings.Filter { hotel: @hotel, night: @night?.day_number() }
}

fn Listing.format(self, take sheet: Sheet) -> Text {
  if @csv { sheet.as_csv() } else { sheet.as_table() }
}

data NotText {}

fn load(file: cli.FileOrDash, window: Duration, shift_limits: ShiftLimits?) -> Ledger {
  text = io.reader_or_stdin(file.path()).read_all().into_text() else fail NotText {}
  matching.link_replacements(events.read_lots(text), window, shift_limits)
}

fn run(options: Options) -> Text {
  window = options.window else default_window
  shift_limits = options.shift_limits()
  match options.command {
    :summary(file) => {
      ledger = load(file, window, shift_limits)
      summary.report(ledger, stays.join(ledger, window), shows_shifts: shift_limits is not none)
    }
    :stays(file, listing) => {
      ledger = load(file, window, shift_limits)
      listing.format(listings.list_stays(ledger, stays.join(ledger, window), listing.filter()))
    }
    :bookings(file, listing) => {
      ledger = load(file, window, shift_limits)
      listing.format(listings.list_bookings(ledger, stays.join(ledger, window), listing.filter()))
    }
    :shifts(file, listing) => {
      ledger = load(file, window, shift_limits)
      listing.format(listings.list_shifts(ledger, stays.join(ledger, window), listing.filter()))
    }
    :pace(file, listing) =>
      listing.format(listings.list_pace(load(file, window, shift_limits), listing.filter()))
    :nights(file, listing) =>
      listing.format(listings.list_nights(load(file, window, shift_limits), listing.filter()))
  }
}

fn report_error(exit_code: u8, message: Str) -> u8 {
  io.report(exit_code, "rebooked: {system.unquoted_line(message)}")
}

fn main() -> u8 {
  options = cli.read<Options>("rebooked") catch e { return cli.report(e) }
  output = run(options) catch failure {
    return match failure {
      io.Error(e) => report_error(2, "{e}")
      NotText(_) => report_error(1, "the events aren't UTF-8 text")
      csv.ParseError(e) => report_error(1, "{e}")
      csv.RecordError(e) => report_error(1, "{e}")
      events.BadInput(e) => report_error(1, "line {e.line}: {e.message}")
    }
  }

  io.with_stdout(add => add(output)) catch e { return report_error(3, "output was lost: {e}") }
  0
}

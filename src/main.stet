// termweeks VISITS CALENDAR
//
// This is the only module that reads or writes files.
import cli
import io
import system
import time { Date }
import ./analysis
import ./calendar
import ./picture/picture
import ./ranges { DateRange }
import ./sheet { InputError }
import ./spreadsheet
import ./summary
import ./visits

type Format = svg | csv | text

// Aligns a website's daily visits to the academic calendar, and splits them into trend, term
// rhythm, weekday rhythm, holidays and surprises.
data Options {
  visits_file: cli.File,  // a CSV file with the columns date and visits
  calendar_file: cli.File,  // a CSV file with the columns year, kind, name, start and end
  out: cli.File?,  // save to this file in place of printing
  format: Format = :svg,  // what to make
  title: Text = "Web traffic by academic week",  // the picture's heading
  keep_zeros: Bool,  // take 0 as a real count, and not as broken tracking
  from: Date?,  // the first day to report on, written like 2025-09-22
  to: Date?,  // the last day to report on
} where if from is some(first) and to is some(last) { first <= last }, "--from is later than --to"

Options is cli.Cli {
  visits_file as "VISITS",
  calendar_file as "CALENDAR",
  out as "-o --out",
  format as "-f --format",
  from as "--from DATE",
  to as "--to DATE"
}

fn in_file(file: cli.File, problem: InputError) -> InputError {
  InputError { message: "{file.text()}: {problem.message}" }
}

fn make_output(options: Options) -> Text {
  visits_text = io.read_text(options.visits_file.path())
  calendar_text = io.read_text(options.calendar_file.path())
  log = visits.parse(visits_text) catch e { fail in_file(options.visits_file, e) }
  dates = calendar.parse(calendar_text) catch e { fail in_file(options.calendar_file, e) }

  history = analysis.analyze(log, dates, options.keep_zeros)
  range = DateRange { from: options.from, to: options.to }
  range.refuse_if_untracked(history.days)

  lists_holidays = not dates.holidays.is_empty()
  match options.format {
    :svg => picture.render(history, options.title, lists_holidays, range)
    :csv => spreadsheet.render(range.select(history.days), lists_holidays)
    :text => summary.render(history, range)
  }
}

fn refuse_to_overwrite_input(options: Options) {
  out = options.out else return
  for input in [options.visits_file, options.calendar_file] {
    if io.is_same_file(input.path(), out.path()) {
      fail InputError { message: "--out would overwrite {input.text()}" }
    }
  }
}

fn run(options: Options) {
  refuse_to_overwrite_input(options)
  output = make_output(options)
  io.save_or_print(options.out?.path(), add => add(output))
}

fn main() -> u8 {
  options = cli.read<Options>("termweeks") catch e { return cli.report(e) }
  run(options) catch failure {
    return match failure {
      InputError(e) => io.report(1, "termweeks: {system.unquoted_line(e.message)}")
      io.Error(e) => io.report(2, "termweeks: {e}")
    }
  }

  0
}

// The command line, the files and the exit codes. No other module reaches outside the program.
import cli
import io
import printf
import system
import ./play_log
import ./report
import ./rulings
import ./scorebook
import ./source { InputError }

// The spec asks for "up to a few". With muddled lineups, a fifth slip can take minutes to try.
type SlipLimit = Int where 0 <= it <= 4
type FoulLimit = Int where it >= 1

// The volunteers' records, and so the official result, are only ever read.
claim never uses files except [files.read]

// Reconciles a basketball scorebook with a play log. Exits with 1 if there's a dispute to rule on.
data Options {
  scorebook: cli.File,        // each player's points and fouls by quarter
  log: cli.File,              // the baskets, fouls and substitutions in order
  rulings: cli.File?,         // what the commissioner has established about each quarter
  max_slips: SlipLimit = 3,   // the most slips to try in each quarter
  foul_limit: FoulLimit = 5,  // the fouls that put a player out of the game
}

Options is cli.Cli {
  scorebook as "SCOREBOOK", log as "LOG", rulings as "--rulings FILE"
}

// The ways that a run can fail. Each one holds the message for the user.
type Failure = bad_input(Text) | write_failed(Text)

fn read_record<T: Owned>(file: cli.File, parse: fn(Str) -> T fails InputError) -> T {
  text = io.read_text(file.path()) catch e { fail Failure.bad_input("{e.unquoted()}") }
  parse(text) catch e {
    name: Str = file.text()
    place = if e.line is some(line) { "{name}, line {line}" } else { "{name}" }
    fail Failure.bad_input("{place}: {e.message}")
  }
}

// The report quotes names from the files, which mustn't be able to control the terminal.
fn print_report(lines: [Text]) {
  text = lines.map(line => printf.replace_control_chars(line) + "\n").join("")
  io.with_stdout(add => add(text)) catch e {
    fail Failure.write_failed("the report is incomplete: {e.text()}")
  }
}

fn run(options: Options) -> u8 {
  book = read_record(options.scorebook, text => scorebook.parse(text))
  var records = read_record(options.log, text => play_log.parse(text, book))
  if options.rulings is some(file) {
    records = read_record(file, text => rulings.parse(text, records))
  }

  written = report.write(records, options.max_slips, options.foul_limit)
  print_report(written.lines)
  if written.needs_ruling { 1 } else { 0 }
}

fn report_error(exit_code: u8, message: Str) -> u8 {
  io.report(exit_code, "reconcile: {system.unquoted_line(message)}")
}

fn main() -> u8 {
  options = cli.read<Options>("reconcile", reject_repeats: true) catch e { return cli.report(e) }
  run(options) catch failure {
    match failure {
      :bad_input(message) => report_error(2, message)
      :write_failed(message) => report_error(3, message)
    }
  }
}

// wheels FILE [--weekly] [--exact]
//
// Reads a cellar file, compares its schedules and prints a report.
import cli
import io
import system
import ./cellar_file { Mistake }
import ./choices { TooManyChoices }
import ./comparison
import ./memory { TooLarge }
import ./report

// Compares schedules for bringing in cheeses, by their exact odds of shortages and overripe wheels.
data Options {
  file: cli.FileOrDash,  // the cellar file, or - for standard input
  weekly: Bool,          // also show each plan's running totals, week by week
  exact: Bool,           // also show each plan's figures as exact fractions
}

Options is cli.Cli { file as "FILE" }

const exit_limit_missed: u8 = 1
const exit_bad_input: u8 = 2
const exit_output_lost: u8 = 3
const exit_too_large: u8 = 4

// Prints the message on standard error, with any control characters escaped, and returns the code.
fn report_error(exit_code: u8, message: Str) -> u8 {
  io.report(exit_code, "wheels: {system.unquoted_line(message)}")
}

fn report_mistake(mistake: Mistake) -> u8 {
  place = if mistake.line is some(line) { "line {line}: " } else { "" }
  report_error(exit_bad_input, place + mistake.reason)
}

fn report_too_large(refusal: TooLarge) -> u8 {
  report_error(
    exit_too_large,
    "the cellar is too large to follow in 4 GB of memory: schedule \"{refusal.schedule_name}\" reached "
      + "week {refusal.week}. Try fewer wheels, fewer ripening ages or a shorter window, or else "
      + "fewer schedules or a shorter season",
  )
}

fn report_too_many(refusal: TooManyChoices) -> u8 {
  report_error(
    exit_too_large,
    "schedule \"{refusal.schedule_name}\" has too many choices: a search can have up to "
      + "{choices.most.with_commas()}. Try fewer ranges, or narrower ones",
  )
}

fn main() -> u8 {
  options = cli.read<Options>("wheels") catch e { return cli.report(e) }
  bytes = io.reader_or_stdin(options.file.path()).read_all() catch e {
    return report_error(exit_bad_input, "{e}")
  }

  text = bytes.utf8() else return report_error(exit_bad_input, "the cellar file isn't UTF-8 text")
  compared = comparison.compare(cellar_file.parse(text)) catch e {
    return match e {
      Mistake(mistake) => report_mistake(mistake)
      TooLarge(refusal) => report_too_large(refusal)
      TooManyChoices(refusal) => report_too_many(refusal)
    }
  }

  output = report.write(compared, weekly: options.weekly, exact: options.exact)
  io.with_stdout(print => print(output)) catch e {
    return report_error(exit_output_lost, "the output is incomplete: {e.text()}")
  }

  if compared.recommended is none { exit_limit_missed } else { 0 }
}

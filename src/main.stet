import cli
import io
import system
import ./compiler
import ./progress
import ./report
import ./results
import ./source { Message }
import ./syntax

// Expands a tournament format into fixtures, and fills them in from the results so far.
data Options {
  format: cli.File,    // the teams and the stages
  results: cli.File?,  // lines such as "7: Lions 2-1 Tigers"
}

Options is cli.Cli { format as "FORMAT", results as "RESULTS" }

type Failure = mistake(Text) | read_failed(Text) | write_failed(Text)

fn read_text(file: cli.File) -> Text {
  io.read_text(file.path()) catch e { fail Failure.read_failed("{e}") }
}

fn located(file: cli.File, message: Message) -> Text { "{file}:{message.line}: {message.text}" }

fn print_notes(file: cli.File, notes: [Message]) {
  for note in notes { io.print_error("fixtures: note: {located(file, note)}") }
}

// The notes on comments come first, since what a comment hides may be the cause of a mistake.
fn read_tournament(file: cli.File) -> compiler.Tournament {
  text = read_text(file)
  {
    lines = syntax.lines_of(text)
    print_notes(file, syntax.comment_notes(lines))
    compiler.compile(syntax.parse(lines))
  } catch e {
    fail Failure.mistake(located(file, e))
  }
}

fn read_progress(tournament: compiler.Tournament, named: cli.File?) -> progress.Progress {
  file = named else return progress.Progress.before_kickoff(tournament)
  text = read_text(file)
  print_notes(file, results.comment_notes(text))
  progress.apply(tournament, results.parse(text)) catch e { fail Failure.mistake(located(file, e)) }
}

fn run(options: Options) {
  tournament = read_tournament(options.format)
  print_notes(options.format, tournament.notes)

  page = report.page(tournament, read_progress(tournament, options.results))
  io.with_stdout(add => add(page)) catch e {
    fail Failure.write_failed("the output is incomplete: {e.text()}")
  }
}

fn report_error(exit_code: u8, message: Str) -> u8 {
  io.report(exit_code, "fixtures: {system.unquoted_line(message)}")
}

fn main() -> u8 {
  options = cli.read<Options>("fixtures") catch e { return cli.report(e) }
  run(options) catch failure {
    return match failure {
      :mistake(message) => report_error(1, message)
      :read_failed(message) => report_error(2, message)
      :write_failed(message) => report_error(3, message)
    }
  }

  0
}

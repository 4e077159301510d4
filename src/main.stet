// hand-odds FILE
//
// Reads a deck file, and prints the odds of a playable opening hand.
import cli
import io
import system
import ./deck_file
import ./linking
import ./odds
import ./report

// Prints the exact chance of a playable opening hand, at each attempt and overall.
data Options {
  file: cli.FileOrDash,  // the deck file, or - for standard input
}

Options is cli.Cli { file as "FILE" }

fn print_odds(file: cli.FileOrDash) {
  // A file that's refused gets no odds.
  claim before io.write_stdout(_) { deck_file.parse returned _ }

  // What's printed is the report for the deck that was read, and `write` takes only its exact odds.
  claim before report.write(described, _) { deck_file.parse returned described }
  claim before io.write_stdout(text) {
    any report.write returned written { text == written.bytes }
  }

  claim if succeeds { io.write_stdout returned _ }
  claim never uses Console except [io.write_stdout]

  deck = deck_file.parse(io.reader_or_stdin(file.path()).read_all())
  io.write_stdout(report.write(deck, odds.of_deck(deck)))
}

// Prints the message on standard error, with any control characters escaped, and returns the code.
fn report_error(exit_code: u8, message: Str) -> u8 {
  io.report(exit_code, "hand-odds: {system.unquoted_line(message)}")
}

fn main() -> u8 {
  options = cli.read<Options>("hand-odds") catch e { return cli.report(e) }
  print_odds(options.file) catch e {
    return match e {
      deck_file.Mistake(mistake) => report_error(1, mistake.description())
      linking.TooManyLinkedNeeds(linked) => report_error(1, linked.description())
      io.Error(failure) => report_error(2, "{failure}")
    }
  }

  0
}

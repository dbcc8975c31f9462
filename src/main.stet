// courtside [FILE]
//
// Reads a game from the named file or from standard input, and prints the full account of it.
import cli
import io
import system
import ./box_report
import ./explicit
import ./game { Game }
import ./game_file
import ./narrative
import ./points_report

// Expands a basketball analyst's short codes into a full account of the game.
data Options {
  file: cli.FileOrDash?,  // the rosters and codes (default: standard input)
  only: Section?,         // print just this part of the account
}

type Section = plays | codes | points | box

Options is cli.Cli { file as "FILE", only as "--only" }

fn read_input(options: Options) -> List<u8> {
  reader = io.reader_or_stdin(if options.file is some(file) { file.path() } else { none })
  reader.read_all()
}

fn section_text(account: Game, section: Section) -> Text {
  match section {
    :plays => narrative.report(account)
    :codes => explicit.report(account)
    :points => points_report.report(account)
    :box => box_report.report(account)
  }
}

fn account_text(account: Game, only: Section?) -> Text {
  if only is some(section) { return section_text(account, section) }
  Section.all.map(section => "== {section.name} ==\n{section_text(account, section)}").join("\n")
}

// Prints the message on standard error, with any control characters escaped, and returns the code.
fn report_error(exit_code: u8, message: Str) -> u8 {
  io.report(exit_code, "courtside: {system.unquoted_line(message)}")
}

fn main() -> u8 {
  options = cli.read<Options>("courtside") catch e { return cli.report(e) }
  input = read_input(options) catch e { return report_error(2, "{e}") }
  text = input.utf8() else return report_error(1, "the input isn't UTF-8 text")
  account = game_file.read(text) catch mistake { return report_error(1, mistake.message()) }
  io.with_stdout(print => print(account_text(account, options.only))) catch e {
    return report_error(3, "the output is incomplete: {e.text()}")
  }

  0
}

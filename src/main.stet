// modeplan FILE
//
// Reads a controller's tasks and modes, and lists its mode changes.
import cli
import io
import system
import ./description

// Lists a controller's mode changes.
data Options {
  file: cli.File,  // the controller's tasks and modes
}

Options is cli.Cli { file as "FILE" }

const exit_bad_input: u8 = 2

fn report_bad_input(message: Str) -> u8 {
  io.report(exit_bad_input, "modeplan: {system.unquoted_line(message)}")
}

fn main() -> u8 {
  options = cli.read<Options>("modeplan") catch e { return cli.report(e) }
  text = io.read_text(options.file.path()) catch e { return report_bad_input("{e}") }
  changes = description.parse(text) catch mistake { return report_bad_input("{mistake}") }

  for change in changes { Console.print("{change}") }
  0
}

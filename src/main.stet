// The command: reads the files that it's given, and prints the report.
import cli
import io
import system
import ./input
import ./layout

// Turns orchard machines' position logs into the harvest history of each row.
data Options {
  rows: cli.File,  // the row layout
}

Options is cli.Cli { rows as "ROWS" }

data BadInput { message: Text }

fn read_file<T: Owned>(file: cli.File, parse: fn(Str) -> T fails input.Mistake) -> T {
  text = io.read_text(file.path()) catch e { fail BadInput { message: e.unquoted() } }
  parse(text) catch e {
    fail BadInput { message: "{file.text()}, line {e.line}: {e.message}" }
  }
}

fn run(options: Options) -> Text {
  ranch = read_file(options.rows, layout.read)
  ranch.rows.map(row => "{row.name} {row.length}\n").join("")
}

fn main() -> u8 {
  options = cli.read<Options>("almonds") catch e { return cli.report(e) }
  output = run(options) catch e {
    return io.report(2, "almonds: {system.unquoted_line(e.message)}")
  }

  io.with_stdout(add => add(output)) catch e {
    return io.report(3, "almonds: the output is incomplete: {e}")
  }

  0
}

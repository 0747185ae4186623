// The command: reads the files that it's given, and prints the report.
import cli
import io
import system
import zone
import ./input
import ./layout
import ./logs { Logs }

// Turns orchard machines' position logs into the harvest history of each row.
data Options {
  rows: cli.File,  // the row layout
  logs: LogFiles,  // the machines' position logs
}

type LogFiles = List<cli.File> where it.size > 0

Options is cli.Cli { rows as "ROWS", logs as "LOG" }

data BadInput { message: Text }

fn read_file<T: Owned>(file: cli.File, parse: fn(Str) -> T fails input.Mistake) -> T {
  text = io.read_text(file.path()) catch e { fail BadInput { message: e.unquoted() } }
  parse(text) catch e {
    fail BadInput { message: "{file.text()}, line {e.line}: {e.message}" }
  }
}

fn run(options: Options) -> Text {
  local = zone.local(system.time_zone()) catch e { fail BadInput { message: "{e}" } }
  ranch = read_file(options.rows, layout.read)
  var logs = Logs.new()
  for file in options.logs { read_file(file, text => logs.read(text, ranch.plane, local)) }

  logs.in_order().map(log => "{log.machine.name} {log.fixes.size}\n").join("")
}

fn main() -> u8 {
  options = cli.read<Options>("almonds") catch e { return cli.report(e) }
  output = run(options) catch e {
    return io.report(2, "almonds: {system.unquoted_line(e.message)}")
  }

  io.with_stdout(add => add(output)) catch e {
    return io.report(3, "almonds: the output is incomplete: {e}")
  }

  0
}

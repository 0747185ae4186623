// The command: reads the files that it's given, and prints the report.
import cli
import io
import system
import zone
import ./harvest { Harvest }
import ./input
import ./layout
import ./logs { Logs }
import ./plan
import ./rain { RainLog }
import ./report { Report, Section }

// Turns orchard machines' position logs into the harvest history of each row.
data Options {
  rows: cli.File,        // the row layout
  logs: LogFiles,        // the machines' position logs
  rain: cli.File?,       // the rain log
  plan: cli.File?,       // the days of drying that each variety needs
  as_of: Text?,          // report on the harvest as it stood at this time
  min_skip: Metres = 5,  // list only the skips and jobs that are at least this long
  show: List<Section>,   // print this table in place of the summary
  csv: Bool,             // print the table as CSV
}
  where not csv or show.size == 1, "--csv needs exactly one --show",
    plan is not none or not show.any(section => section is :ready | :early),
    "--show ready or --show early needs --plan"

type Metres = Int where it >= 1
type LogFiles = List<cli.File> where it.size > 0

Options is cli.Cli {
  rows as "ROWS",
  logs as "LOG",
  as_of as "--as-of TIME",
  min_skip as "--min-skip METRES",
  show as "--show"
}

data BadInput { message: Text }

fn read_file<T: Owned>(file: cli.File, parse: fn(Str) -> T fails input.Mistake) -> T {
  text = io.read_text(file.path()) catch e { fail BadInput { message: e.unquoted() } }
  parse(text) catch e {
    fail BadInput { message: "{file.text()}, line {e.line}: {e.message}" }
  }
}

fn run(options: Options) -> Text {
  local = zone.local(system.time_zone()) catch e { fail BadInput { message: "{e}" } }
  ranch = read_file(options.rows, layout.read)
  drying_plan = options.plan.map(file => read_file(file, text => plan.read(text, ranch)))
  var logs = Logs.new()
  for file in options.logs { read_file(file, text => logs.read(text, ranch.plane, local)) }

  rain_log = if options.rain is some(file) {
    read_file(file, text => rain.read(text, local))
  } else {
    RainLog.dry()
  }

  as_of = if options.as_of is some(text) {
    input.parse_time(text, local) catch e { fail BadInput { message: "--as-of {e.message}" } }
  } else {
    // Rain stops the machines, so the rain that matters most often comes after the last fix.
    last_fix = logs.last_believable_time() else fail BadInput { message: "the logs have no fixes" }
    max(last_fix, rain_log.spells.last()?.end else last_fix)
  }

  findings = Report {
    harvest: Harvest.of(ranch, logs.in_order(as_of), rain_log, as_of),
    plan: drying_plan,
    local,
    has_rain_log: options.rain is not none,
    shortest_listed: options.min_skip,
  }

  if options.csv { return findings.table(options.show[0]).csv() }
  sections = if options.show.is_empty() { findings.summary() } else { options.show }
  sections.map(section => findings.table(section).text()).join("\n")
}

fn main() -> u8 {
  options = cli.read<Options>("almonds", reject_repeats: true) catch e { return cli.report(e) }
  output = run(options) catch e {
    return io.report(2, "almonds: {system.unquoted_line(e.message)}")
  }

  io.with_stdout(add => add(output)) catch e {
    return io.report(3, "almonds: the output is incomplete: {e}")
  }

  0
}

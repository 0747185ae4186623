// Helpers for the tests that run the real main on a simulated machine.
import server/scenarios { CommandResult, run_command, write_file }
import /src/logs { Step }
import /src/main
import /src/orchard { Drive, block_csv, hours, log_header, planted }

// Drives up row 1 and back down row 2.
fn round_trip(hour: Int) -> Drive {
  Drive.from(0.0, -10.0, hours(hour), 10s)
    .work_to(0.0, 110.0)
    .work_to(7.0, 110.0)
    .work_to(7.0, -10.0)
}

// The shaker and the sweeper do rows 1 and 2. The pickup machine is off for 30 m of row 1, and
// stops there.
pub fn with_tool(scene: fn()) {
  rows = block_csv(3)
  shaker = round_trip(8).csv("S1", :shake)
  sweeper = round_trip(8 + 7 * 24).csv("W1", :sweep)
  pickup = Drive.from(0.0, -10.0, hours(20 + 9 * 24), 10s)
    .work_to(0.0, 40.0)
    .coast_to(0.0, 60.0)
    .work_to(0.0, 110.0)
    .csv("P1", :pickup)
  files: List<(Str, [u8])> = [
    ("rows.csv", rows),
    ("shaker.csv", shaker),
    ("sweeper.csv", sweeper),
    ("pickup.csv", pickup),
    ("plan.csv", "variety,sweep_days,pickup_days,rain_days\nall,2,3,1\n"),
  ]
  scenarios.run(main.main, autostart: false, files: files, scene)
}

pub const everything = "rows.csv shaker.csv sweeper.csv pickup.csv"

// Checks that the command succeeds, and returns what it prints.
pub fn printed(arguments: Str) -> Text {
  result = run_command(arguments)
  expect (result.exit_code, result.stderr) == (0, "")
  result.stdout
}

pub fn refusal(message: Str) -> CommandResult {
  CommandResult { exit_code: 2, stderr: "almonds: {message}\n" }
}

pub fn skipped(arguments: Str) -> List<Text> {
  printed("{arguments} --show skipped --csv").lines()[1..].map(line => copy line)
}

// The first word of each table's title.
pub fn titles(arguments: Str) -> Text {
  printed(arguments).split_text("\n\n").filter_map(table => table.words().first()).join(" ")
}

pub const nuts_left = "--rain rain.csv --show rows --show skipped --show rain"

// Writes a block of rows of 120 m, all of them shaken and swept, and rain that falls on August 10.
pub fn write_swept_block(rows: [Int]) {
  write_file("rows.csv", block_csv(rows.size, 120.0))
  write_file("shaker.csv", Drive.through(rows, hours(7), 120.0).csv("S1", :shake))
  write_file("sweeper.csv", Drive.through(rows, hours(127), 120.0).csv("W1", :sweep))
  write_file("rain.csv", "start,end,mm\n2026-08-10 02:00,2026-08-10 03:00,6\n")
}

// Rows of 40 m, in which two varieties alternate.
pub fn two_varieties(count: Size) -> Text {
  planted(block_csv(count, 40.0), ["Nonpareil", "Monterey"])
}

// Writes log.csv. Each step has one machine, which works these rows of 40 m from this hour on.
pub fn write_log(outings: [(Step, List<Int>, Int)]) {
  lines = outings.map(((step, rows, hour)) => {
    copy Drive.through(rows, hours(hour), 40.0).at_speed(2).csv("M", step).trim_prefix(log_header)
  })

  write_file("log.csv", log_header + lines.join(""))
}

pub fn write_plan(lines: Str) {
  write_file("plan.csv", "variety,sweep_days,pickup_days,rain_days\n{lines}\n")
}

// Goes up a row at 1.2 m/s, with a fix every 5 s. It's off at the first fix and the last.
pub fn up_row(x: F64, hour: Int, length: Int = 40) -> Drive {
  end = F64((length + 20).round_up(6) - 10)
  var drive = Drive.from(x, -10.0, hours(hour), 6s).work_to(x, end - 6.0).coast_to(x, end)
  for at, edit fix in drive.fixes { fix.time = hours(hour) + 5s * at }
  drive.fixes[0].is_working = false
  drive
}

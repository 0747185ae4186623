// These tests run the real main on a simulated machine.
import random
import server/scenarios { CommandResult, run_command, write_file }
import ./logs { Fix, Step }
import ./orchard { Drive, block_csv, hours, log_header, planted, rows_csv }

// Drives up row 1 and back down row 2.
fn round_trip(hour: Int) -> Drive {
  Drive.from(0.0, -10.0, hours(hour), 10s)
    .work_to(0.0, 110.0)
    .work_to(7.0, 110.0)
    .work_to(7.0, -10.0)
}

// The shaker and the sweeper do rows 1 and 2. The pickup machine is off for 30 m of row 1, and
// stops there.
fn with_tool(scene: fn()) {
  rows = block_csv(3)
  shaker = round_trip(8).csv("S1", :shake)
  sweeper = round_trip(8 + 7 * 24).csv("W1", :sweep)
  pickup = Drive.from(0.0, -10.0, hours(20 + 9 * 24), 10s)
    .work_to(0.0, 40.0)
    .coast_to(0.0, 60.0)
    .work_to(0.0, 110.0)
    .csv("P1", :pickup)
  files: List<(Str, [u8])> = [
    ("rows.csv", rows),
    ("shaker.csv", shaker),
    ("sweeper.csv", sweeper),
    ("pickup.csv", pickup),
    ("plan.csv", "variety,sweep_days,pickup_days,rain_days\nall,2,3,1\n"),
  ]
  scenarios.run(main, autostart: false, files: files, scene)
}

const everything = "rows.csv shaker.csv sweeper.csv pickup.csv"

// Checks that the command succeeds, and returns what it prints.
fn printed(arguments: Str) -> Text {
  result = run_command(arguments)
  expect (result.exit_code, result.stderr) == (0, "")
  result.stdout
}

fn refusal(message: Str) -> CommandResult {
  CommandResult { exit_code: 2, stderr: "almonds: {message}\n" }
}

test "each row's length is shared out" with scenarios {
  with_tool(() => {
    expect printed("{everything} --show rows") == """
      Rows, as of 2026-08-10 20:02
      row  length_m  finished_m  partly_m  untouched_m
      1         100          70        30            0
      2         100           0       100            0
      3         100           0         0          100
      In all: 70 m finished, 130 m partly harvested, 100 m untouched.

      """
  })
}

test "drying runs to the pickup, or to the last fix" with scenarios {
  with_tool(() => {
    expect printed("{everything} --show drying --csv") == """
      row,from_m,to_m,shaken,swept,picked_up,least_days,most_days,note
      1,0,40,2026-08-01 08:00,2026-08-08 08:00,2026-08-10 20:00,9.5,9.5,
      1,40,70,2026-08-01 08:00,2026-08-08 08:01,,9.5,9.5,
      1,70,100,2026-08-01 08:01,2026-08-08 08:01,2026-08-10 20:01,9.5,9.5,
      2,0,100,2026-08-01 08:02,2026-08-08 08:03,,9.5,9.5,

      """
  })
}

test "skips are listed, and those that are too short are added up" with scenarios {
  with_tool(() => {
    expect printed("{everything} --show skipped --min-skip 30") == """
      Skipped stretches
      row  from_m  to_m  length_m  missed  sign                       note
      1        40    70        30  pickup  done elsewhere in the row
      3         0   100       100  shake   the step has moved on

      """
    expect printed("{everything} --show skipped --min-skip 31") == """
      Skipped stretches
      row  from_m  to_m  length_m  missed  sign                   note
      3         0   100       100  shake   the step has moved on
      Not listed: 30 m in skips of under 31 m. --min-skip 1 lists them.

      """
    expect printed("{everything} --show skipped --min-skip 101")
      == "Skipped stretches\nNone.\nNot listed: 130 m in skips of under 101 m. --min-skip 1 lists them.\n"
  })
}

fn skipped(arguments: Str) -> List<Text> {
  printed("{arguments} --show skipped --csv").lines()[1..].map(line => copy line)
}

test "a missed edge row is listed" with scenarios {
  with_tool(() => {
    write_file("rows.csv", block_csv(4, 40.0))
    write_file("x.csv", Drive.through([2, 3, 4], length: 40.0).csv("S1", :shake))
    expect printed("rows.csv x.csv --show skipped") == """
      Skipped stretches
      row  from_m  to_m  length_m  missed  sign                   note
      1         0    40        40  shake   the step has moved on

      """
    expect printed("rows.csv x.csv --show skipped --min-skip 41").contains("Not listed: 40 m")
  })
}

test "so are two missed rows side by side, though they point opposite ways" with scenarios {
  with_tool(() => {
    write_file("rows.csv", rows_csv([
      (0.0, 0.0, 0.0, 40.0),
      (7.0, 0.0, 7.0, 40.0),
      (14.0, 40.0, 14.0, 0.0),
      (21.0, 0.0, 21.0, 40.0),
      (28.0, 0.0, 28.0, 40.0),
    ]))
    write_file("shaker.csv", Drive.through([1, 2, 3, 4, 5], hours(0), 40.0).csv("S1", :shake))
    write_file("sweeper.csv", Drive.through([1, 2, 3, 4, 5], hours(192), 40.0).csv("W1", :sweep))
    write_file("pickup.csv", Drive.through([1, 4, 5], hours(240), 40.0).csv("P1", :pickup))
    expect skipped(everything)
      == ["2,0,40,40,pickup,the step has moved on,", "3,0,40,40,pickup,the step has moved on,"]
  })
}

test "the last three rows are listed once the work beside them is a day old" with scenarios {
  with_tool(() => {
    write_file("rows.csv", block_csv(5, 40.0))
    write_file("x.csv", Drive.through([1, 2], hours(7), 40.0).csv("S1", :shake))
    expect skipped("rows.csv x.csv --as-of 2026-08-02T06:00").is_empty()
    expect skipped("rows.csv x.csv --as-of 2026-08-02T08:00")
      == [3, 4, 5].map(row => "{row},0,40,40,shake,the step has moved on,")
  })
}

test "a gap of four rows is still just waiting" with scenarios {
  with_tool(() => {
    write_file("rows.csv", block_csv(7, 40.0))
    write_file("x.csv", Drive.through([1, 6, 7], hours(7), 40.0).csv("S1", :shake))
    expect skipped("rows.csv x.csv --as-of 2026-08-09T08:00").is_empty()
  })
}

test "the ground ahead of a machine is listed once its logger has been dead for a day"
    with scenarios {
  with_tool(() => {
    write_file("rows.csv", block_csv(1))
    write_file("x.csv", Drive.from(0.0, -10.0, hours(7), 5s).work_to(0.0, 40.0).csv("S1", :shake))
    expect skipped("rows.csv x.csv --as-of 2026-08-02T07:00:50").is_empty()
    expect skipped("rows.csv x.csv --as-of 2026-08-02T07:00:51")
      == ["1,40,100,60,shake,done elsewhere in the row,"]
  })
}

test "rain wets what lies out, even after the last fix" with scenarios {
  with_tool(() => {
    write_file("rain.csv", "start,end,mm\n2026-08-12 01:00,2026-08-12 04:00,6\n")
    expect printed("{everything} --rain rain.csv --show rain") == """
      Nuts that lay out in rain
      row  from_m  to_m  first_rain        rain_hours  rain_mm  picked_up  note
      1        40    70  2026-08-12 01:00         3.0      6.0
      2         0   100  2026-08-12 01:00         3.0      6.0

      """
    expect printed("{everything} --rain rain.csv --as-of 2026-08-11T00:00 --show rain")
      == "Nuts that lay out in rain\nNone.\n"
    expect printed("{everything} --show rain").contains("No rain log was given")
  })
}

test "the report runs to the end of the last spell, however light" with scenarios {
  with_tool(() => {
    write_file(
      "rain.csv",
      "start,end,mm\n2026-08-12 01:00,2026-08-12 04:00,0.1\n2026-07-01 01:00,2026-07-01 04:00,6\n",
    )
    expect printed("{everything} --rain rain.csv --show rain --csv").lines()[1..]
      == ["1,40,70,2026-08-12 01:00,3.0,0.1,,", "2,0,100,2026-08-12 01:00,3.0,0.1,,"]
  })
}

test "rain that starts during a pass wets only the ground ahead of it" with scenarios {
  with_tool(() => {
    write_file("rain.csv", "start,end,mm\n2026-08-10 20:01:30,2026-08-10 21:00,6\n")
    lines = printed("{everything} --rain rain.csv --show rain --csv").lines()
    expect lines[1..].map(line => line.split(',').list()[..3].join(","))
      == ["1,40,70", "1,80,100", "2,0,100"]
  })
}

test "--as-of leaves out what came later" with scenarios {
  with_tool(() => {
    expect printed("{everything} --as-of 2026-08-04T08:00 --show drying --csv").lines()[1..]
      == ["1,0,100,2026-08-01 08:00,,,3.0,3.0,", "2,0,100,2026-08-01 08:02,,,3.0,3.0,"]
    expect run_command("{everything} --as-of soon").stderr
      .starts_with("almonds: --as-of must be a date")
  })
}

test "one fix that's dated 20 years ahead doesn't become the report's time" with scenarios {
  with_tool(() => {
    write_file("x.csv", "{log_header}S1,shake,2046-08-01 07:00:00,0.0002,0,1\n")
    expect printed("{everything} x.csv --show rows").starts_with("Rows, as of 2026-08-10 20:02\n")
    expect printed("{everything} x.csv") == printed(everything)

    write_file("rain.csv", "start,end,mm\n2026-08-12 01:00,2026-08-12 04:00,6\n")
    expect printed("{everything} x.csv --rain rain.csv")
      .starts_with("Rows, as of 2026-08-12 04:00\n")
  })
}

test "the history has every metre, and each visit to it" with scenarios {
  with_tool(() => {
    expect printed("rows.csv shaker.csv sweeper.csv --show history --csv") == """
      row,from_m,to_m,progress,step,machine,time,note
      1,0,100,partly,shake,S1,2026-08-01 08:00,
      1,0,100,partly,sweep,W1,2026-08-08 08:00,
      2,0,100,partly,shake,S1,2026-08-01 08:03,
      2,0,100,partly,sweep,W1,2026-08-08 08:03,
      3,0,100,untouched,,,,

      """
  })
}

test "the order of the logs makes no difference" with scenarios {
  with_tool(() => {
    expect printed("rows.csv pickup.csv shaker.csv sweeper.csv") == printed(everything)
  })
}

test "passes are listed in local time" with scenarios {
  with_tool(() => {
    expect printed("TZ=PST8PDT,M3.2.0,M11.1.0 rows.csv shaker.csv --show passes") == """
      Passes
      machine  step   start             end               row  direction  worked_m  settled_by  other_row
      S1       shake  2026-08-01 01:00  2026-08-01 01:01  1    forward         100  position
      S1       shake  2026-08-01 01:02  2026-08-01 01:04  2    back            100  position

      """
  })
}

test "a doubtful pass is listed with the other row that it might be in" with scenarios {
  with_tool(() => {
    write_file("x.csv", Drive.from(10.0, -5.0).work_to(10.0, 105.0).csv("W1", :sweep))
    expect printed("rows.csv shaker.csv x.csv --show doubts --csv").lines()[1..]
      == ["W1,sweep,2026-08-01 00:00,2026-08-01 00:01,2,forward,100,doubtful,3"]
    expect printed("rows.csv shaker.csv x.csv --show drying --csv")
        .lines()[1..]
        .map(line => line.ends_with(",doubtful"))
      == [false, true]
  })
}

test "a machine that crosses into the next row doesn't finish the rest of the first"
    with scenarios {
  with_tool(() => {
    pickup = Drive.from(0.0, -10.0, hours(300), 5s).work_to(0.0, 50.0).reappear(5s, 7.0, 55.0)
    write_file("x.csv", pickup.work_to(7.0, 110.0).csv("P1", :pickup))
    files = "rows.csv shaker.csv sweeper.csv x.csv"
    expect printed("{files} --show rows --csv").lines()[1..3] == ["1,100,50,50,0", "2,100,45,55,0"]
    expect printed("{files} --show history --csv")
      .lines()[1..4]
      .all(line => line.ends_with(",doubtful"))
  })
}

test "a log that's given twice counts once" with scenarios {
  with_tool(() => {
    expect printed("rows.csv shaker.csv shaker.csv") == printed("rows.csv shaker.csv")
    expect printed("rows.csv shaker.csv --show machines --csv").lines()[1..]
      == ["S1,shake,26,0,0,2,0"]
  })
}

test "bad input is refused, with its file and line" with scenarios {
  with_tool(() => {
    expect run_command("rows.csv x.csv") == refusal("x.csv: no such file or folder")
    expect run_command("shaker.csv rows.csv")
      == refusal("shaker.csv, line 1: there's no column named row")
    write_file("x.csv", log_header)
    expect run_command("rows.csv x.csv") == refusal("the logs have no fixes")
    write_file("x.csv", block_csv(1) + "2,0,0,0,0\n")
    expect run_command("x.csv shaker.csv") == refusal("x.csv, line 3: row 2 has no length")
  })
}

test "a log whose times have no seconds is refused" with scenarios {
  with_tool(() => {
    write_file(
      "x.csv",
      log_header + """
        S1,shake,2026-08-01 07:00:55,0.0000,0,1
        S1,shake,2026-08-01 07:01,0.0001,0,1
        S1,shake,2026-08-01 07:01,0.0002,0,1
        """,
    )
    expect run_command("rows.csv shaker.csv x.csv") == refusal(
      "x.csv, line 3: time must be a date and a time, and needs seconds, as in 2026-08-20 14:30:05"
    )
  })
}

test "a lost line that's off is no work, even if there's a fix at its time" with scenarios {
  with_tool(() => {
    write_file("x.csv", "{log_header}S1,shake,2026-08-01 08:00:55,,,0\n")
    expect skipped("rows.csv shaker.csv x.csv")[0] == "1,40,50,10,shake,done elsewhere in the row,"
    write_file("x.csv", "{log_header}S1,shake,2026-08-01 08:00:50,,,0\n")
    expect skipped("rows.csv shaker.csv x.csv")[0] == "1,30,50,20,shake,done elsewhere in the row,"
    write_file("x.csv", "{log_header}S1,sweep,2026-08-01 08:00:50,,,0\n")
    expect skipped("rows.csv shaker.csv x.csv") == skipped("rows.csv shaker.csv")
  })
}

test "in judging skips, a log ends at its last position" with scenarios {
  with_tool(() => {
    write_file("rows.csv", block_csv(1))
    write_file("x.csv", Drive.from(0.0, -10.0, hours(7), 5s).work_to(0.0, 40.0).csv("S1", :shake))
    signal = each(0, 1)
    write_file("y.csv", "{log_header}S1,shake,2026-08-02 07:00:50,,,{signal}\n")
    expect skipped("rows.csv x.csv y.csv").is_empty()
    write_file("y.csv", "{log_header}S1,shake,2026-08-02 07:00:51,,,{signal}\n")
    expect skipped("rows.csv x.csv y.csv") == ["1,40,100,60,shake,done elsewhere in the row,"]
  })
}

// Goes up a row at 1.2 m/s, with a fix every 5 s. It's off at the first fix and the last.
fn up_row(x: F64, hour: Int, length: Int = 40) -> Drive {
  end = F64((length + 20).round_up(6) - 10)
  var drive = Drive.from(x, -10.0, hours(hour), 6s).work_to(x, end - 6.0).coast_to(x, end)
  for at, edit fix in drive.fixes { fix.time = hours(hour) + 5s * at }
  drive.fixes[0].is_working = false
  drive
}

// Goes up row 1 in that way, and starts back down row 2 so long after it began.
fn up_and_down(hour: Int, back_after: Duration, length: Int = 40) -> Drive {
  var drive = up_row(0.0, hour, length)
  for at, fix in up_row(7.0, hour, length).fixes.reversed() {
    drive.fixes.push(Fix { ..fix, time: hours(hour) + back_after + 5s * at })
  }

  drive
}

const machines_header =
  "Machines\nmachine  step   fixes  strays  gaps  passes  minutes_on_outside_passes"

test "a few lost lines cost no work, and are counted below the machines" with scenarios {
  with_tool(() => {
    write_file("rows.csv", block_csv(2, 40.0))
    shaker = up_and_down(7, 60s).losing(20s, 25s).losing(85s, 85s)
    write_file("shaker.csv", shaker.csv("S1", :shake))
    write_file("sweeper.csv", up_and_down(175, 60s).losing(25s, 25s).csv("W1", :sweep))
    write_file("pickup.csv", up_and_down(247, 60s).csv("P1", :pickup))
    expect printed("{everything} --show rows --show skipped --show machines") == """
      Rows, as of 2026-08-11 07:01
      row  length_m  finished_m  partly_m  untouched_m
      1          40          40         0            0
      2          40          40         0            0
      In all: 80 m finished, 0 m partly harvested, 0 m untouched.

      Skipped stretches
      None.

      Machines
      machine  step    fixes  strays  gaps  passes  minutes_on_outside_passes
      S1       shake      19       0     0       2                          0
      W1       sweep      21       0     0       2                          0
      P1       pickup     22       0     0       2                          0
      No position: 3 lines from S1 (shake).
      No position: 1 line from W1 (sweep).

      """
  })
}

test "over a minute with no position is a gap, however many lost lines lie in it" with scenarios {
  with_tool(() => {
    write_file("rows.csv", block_csv(2, 200.0))
    drive = up_and_down(7, 200s, 200).losing(55s, 105s).losing(260s, 315s)
    write_file("x.csv", drive.csv("S1", :shake))
    expect skipped("rows.csv x.csv") == ["2,68,146,78,shake,done elsewhere in the row,"]
    expect printed("rows.csv x.csv --show machines") == """
      {machines_header}
      S1       shake     53       0     1       3                          0
      No position: 23 lines from S1 (shake).

      """
  })
}

// Works a row of 120 m. It has no good position from `last_good` until 95 s, but one wild fix.
fn write_long_loss(last_good: Duration) {
  write_file("rows.csv", block_csv(1, 120.0))
  drive = Drive.from(0.0, -5.0, hours(7), 5s).work_to(0.0, 125.0).with_stray(12, 900.0, 845.0)
  write_file("x.csv", drive.losing(last_good + 5s, 55s).losing(65s, 90s).csv("S1", :shake))
}

test "one wild fix doesn't hide a long loss" with scenarios {
  with_tool(() => {
    write_long_loss(25s)
    expect printed("rows.csv x.csv --show rows --show skipped --show machines") == """
      Rows, as of 2026-08-01 07:02
      row  length_m  finished_m  partly_m  untouched_m
      1         120           0        50           70
      In all: 0 m finished, 50 m partly harvested, 70 m untouched.

      Skipped stretches
      row  from_m  to_m  length_m  missed  sign                       note
      1        20    90        70  shake   done elsewhere in the row

      {machines_header}
      S1       shake     15       1     1       2                          0
      No position: 12 lines from S1 (shake).

      """
  })
}

test "at exactly a minute, the pass carries on" with scenarios {
  with_tool(() => {
    write_long_loss(35s)
    expect printed("rows.csv x.csv --show rows --csv").lines()[1..] == ["1,120,0,120,0"]
  })
}

test "a lost time counts once, unless it has a position or is after the report's time"
    with scenarios {
  with_tool(() => {
    write_file("rows.csv", block_csv(2, 40.0))
    write_file("x.csv", up_row(0.0, 7).losing(20s, 20s).losing(30s, 30s).csv("S1", :shake))
    write_file("y.csv", up_row(7.0, 55).losing(20s, 20s).csv("S1", :shake))
    write_file(
      "more.csv",
      log_header + """
        S1,shake,2026-08-01 07:00:25,,,1
        S0,shake,2026-08-01 08:00:00,,,1
        S0,shake,2026-08-01 08:00:05,,,1
        W1,sweep,2026-08-04 07:00:00,,,1
        """,
    )
    files = "rows.csv x.csv y.csv more.csv x.csv"
    expect printed("{files} --as-of 2026-08-02T00:00 --show machines") == """
      {machines_header}
      S0       shake      0       0     0       0                          0
      S1       shake      9       0     0       1                          0
      W1       sweep      0       0     0       0                          0
      No position: 2 lines from S0 (shake).
      No position: 2 lines from S1 (shake).

      """
    expect printed("{files} --show machines --csv").lines()[1..]
      == ["S0,shake,0,0,0,0,0", "S1,shake,19,0,1,2,0", "W1,sweep,0,0,0,0,0"]
  })
}

test "lost lines after the last position set the report's time, but make no gap" with scenarios {
  with_tool(() => {
    write_file("rows.csv", block_csv(1, 200.0))
    var drive = up_row(0.0, 7, 200)
    drive.fixes.truncate(18)
    late = "S1,shake,2026-08-02 09:00:00,,,1\n"
    write_file("x.csv", drive.losing(80s, 85s).csv("S1", :shake) + late)
    expect printed("rows.csv x.csv").starts_with("Rows, as of 2026-08-02 09:00\n")
    expect skipped("rows.csv x.csv") == ["1,80,200,120,shake,done elsewhere in the row,"]
    expect printed("rows.csv x.csv --show machines").lines()[2..] == [
      "S1       shake     16       0     0       1                          0",
      "No position: 3 lines from S1 (shake).",
    ]
  })
}

test "logs that have only lost lines get a report" with scenarios {
  with_tool(() => {
    write_file("rows.csv", block_csv(1, 40.0))
    drive = Drive.from(0.0, 0.0, hours(7), 60s).stand(60s).losing(0s, 60s)
    write_file("x.csv", drive.csv("S1", :shake))
    expect printed("rows.csv x.csv --show rows --show machines") == """
      Rows, as of 2026-08-01 07:01
      row  length_m  finished_m  partly_m  untouched_m
      1          40           0         0           40
      In all: 0 m finished, 0 m partly harvested, 40 m untouched.

      {machines_header}
      S1       shake      0       0     0       0                          0
      No position: 2 lines from S1 (shake).

      """
  })
}

// Writes a block of rows of 120 m, all of them shaken and swept, and rain that falls on August 10.
fn write_swept_block(rows: [Int]) {
  write_file("rows.csv", block_csv(rows.size, 120.0))
  write_file("shaker.csv", Drive.through(rows, hours(7), 120.0).csv("S1", :shake))
  write_file("sweeper.csv", Drive.through(rows, hours(127), 120.0).csv("W1", :sweep))
  write_file("rain.csv", "start,end,mm\n2026-08-10 02:00,2026-08-10 03:00,6\n")
}

const nuts_left = "--rain rain.csv --show rows --show skipped --show rain"

test "three bad fixes don't finish ground that was driven switched off" with scenarios {
  with_tool(() => {
    write_swept_block([1])
    pickup = Drive.from(0.0, -5.0, hours(175), 5s).work_to(0.0, 50.0).coast_to(0.0, 125.0)
    write_file("pickup.csv", pickup.with_burst(6, 3, 0.0, 70.0).csv("P1", :pickup))
    expect printed("{everything} {nuts_left}") == """
      Rows, as of 2026-08-10 03:00
      row  length_m  finished_m  partly_m  untouched_m
      1         120          50        70            0
      In all: 50 m finished, 70 m partly harvested, 0 m untouched.

      Skipped stretches
      row  from_m  to_m  length_m  missed  sign                       note
      1        50   120        70  pickup  done elsewhere in the row

      Nuts that lay out in rain
      row  from_m  to_m  first_rain        rain_hours  rain_mm  picked_up  note
      1        50   120  2026-08-10 02:00         1.0      6.0

      """
  })
}

test "the ground under a burst is worked, unless one of its fixes is off" with scenarios {
  with_tool(() => {
    write_file("rows.csv", block_csv(1, 120.0))
    var drive = Drive.from(0.0, -5.0, hours(7), 5s).work_to(0.0, 125.0)
    drive.fixes[19].is_working = false
    drive = drive.with_burst(6, 4, 0.0, -300.0).with_burst(18, 3, 0.0, -300.0)
    write_file("x.csv", drive.csv("S1", :shake))
    expect printed("rows.csv x.csv --show rows --csv").lines()[1..] == ["1,120,0,100,20"]
    expect skipped("rows.csv x.csv") == ["1,80,100,20,shake,done elsewhere in the row,"]
  })
}

test "a loss across a turn makes up no pass, even if its lines are weeded out" with scenarios {
  with_tool(() => {
    write_swept_block([1, 2, 3])
    write_file("rows.csv", rows_csv([0.0, 6.7, 13.4].map(x => (x, 0.0, x, 120.0))))
    var pickup = Drive.from(0.0, 122.0, hours(175), 20s)
      .work_to(0.0, 82.0)
      .reappear(20s, 1.6, 62.0)
      .stand(80s)
      .reappear(20s, 13.4, 4.0)
      .reappear(20s, 13.4, 3.0)
      .coast_to(13.4, 43.0)
      .work_to(13.4, 123.0)
      .at_speed(2)
      .losing(40s, 70s)
    if each(false, true) { pickup.lost.clear() }
    write_file("pickup.csv", pickup.csv("P1", :pickup))
    expect printed("{everything} {nuts_left}") == """
      Rows, as of 2026-08-10 03:00
      row  length_m  finished_m  partly_m  untouched_m
      1         120          58        62            0
      2         120           0       120            0
      3         120          57        63            0
      In all: 115 m finished, 245 m partly harvested, 0 m untouched.

      Skipped stretches
      row  from_m  to_m  length_m  missed  sign                            note
      1         0    62        62  pickup  done elsewhere in the row
      2         0   120       120  pickup  done in the rows on both sides
      3         0    63        63  pickup  done elsewhere in the row

      Nuts that lay out in rain
      row  from_m  to_m  first_rain        rain_hours  rain_mm  picked_up  note
      1         0    62  2026-08-10 02:00         1.0      6.0
      2         0   120  2026-08-10 02:00         1.0      6.0
      3         0    63  2026-08-10 02:00         1.0      6.0

      """
  })
}

// Rows 1 and 2 are 200 m long, and the third alley is cut into rows 3 and 4.
fn write_cut_block() {
  write_file("rows.csv", rows_csv([
    (0.0, 0.0, 0.0, 200.0),
    (6.7, 0.0, 6.7, 200.0),
    (13.4, 0.0, 13.4, 90.0),
    (13.4, 110.0, 13.4, 200.0),
  ]))
}

// Works rows 1 and 2, and turns into the third alley. Its fixes drift until only the turn shows
// that.
fn into_cut_alley(start: F64) -> Drive {
  end = 200.0 - start
  Drive.from(0.0, start, hours(7), 5s)
    .work_to(0.0, end)
    .work_to(4.9, end)
    .work_to(4.9, start)
    .work_to(9.9, start)
}

test "a pass that a turn settles counts in both parts of a cut alley" with scenarios {
  with_tool(() => {
    write_cut_block()
    write_file("x.csv", into_cut_alley(205.0).work_to(9.9, -5.0).csv("S1", :shake))
    write_file("rain.csv", "start,end,mm\n2026-08-10 02:00,2026-08-10 03:00,6\n")
    expect printed("rows.csv x.csv {nuts_left}") == """
      Rows, as of 2026-08-10 03:00
      row  length_m  finished_m  partly_m  untouched_m
      1         200           0       200            0
      2         200           0       200            0
      3          90           0        90            0
      4          90           0        90            0
      In all: 0 m finished, 580 m partly harvested, 0 m untouched.

      Skipped stretches
      None.

      Nuts that lay out in rain
      row  from_m  to_m  first_rain        rain_hours  rain_mm  picked_up  note
      1         0   200  2026-08-10 02:00         1.0      6.0
      2         0   200  2026-08-10 02:00         1.0      6.0
      3         0    90  2026-08-10 02:00         1.0      6.0
      4         0    90  2026-08-10 02:00         1.0      6.0

      """
  })
}

test "but only as far as the machinery was on" with scenarios {
  with_tool(() => {
    write_cut_block()
    drive = into_cut_alley(-5.0).work_to(9.9, 150.0).coast_to(9.9, 205.0)
    write_file("x.csv", drive.csv("S1", :shake))
    expect printed("rows.csv x.csv --show rows --csv").lines()[1..]
      == ["1,200,0,200,0", "2,200,0,200,0", "3,90,0,90,0", "4,90,0,40,50"]
  })
}

test "a doubtful pass beside a cut alley marks the skips in both of its parts" with scenarios {
  with_tool(() => {
    write_cut_block()
    write_file("x.csv", Drive.from(9.9, -5.0).work_to(9.9, 205.0).csv("S1", :shake))
    expect skipped("rows.csv x.csv --as-of 2026-08-03T00:00")[1..]
      == [3, 4].map(row => "{row},0,90,90,shake,the step has moved on,doubtful")
  })
}

test "a wrong command line is refused" with scenarios {
  with_tool(() => {
    expect run_command("rows.csv").exit_code == 2
    result = run_command("rows.csv shaker.csv --csv")
    expect result.exit_code == 2 and result.stderr.contains("--csv needs exactly one --show")
  })
}

test "an option that takes one value is refused if it's given twice" with scenarios {
  with_tool(() => {
    write_file("rain.csv", "start,end,mm\n2026-08-10 02:00,2026-08-10 03:00,6\n")
    write_file("july.csv", "start,end,mm\n2026-07-20 02:00,2026-07-20 03:00,1\n")
    (option, first, second) = each(
      ("--rain", "rain.csv", "july.csv"),
      ("--rain", "rain.csv", "rain.csv"),
      ("--plan", "plan.csv", "plan.csv"),
      ("--as-of", "2026-08-04T08:00", "2026-08-04T08:00"),
      ("--min-skip", "5", "5"),
    )
    result = run_command(
      "{option}{each(" ", "=")}{first} {everything} {option}{each(" ", "=")}{second} --show rain"
    )
    expect (result.exit_code, result.stdout) == (2, "") and result.stderr.contains(option)
  })
}

test "--show and --csv may be repeated" with scenarios {
  with_tool(() => {
    rows = printed("{everything} --show rows")
    expect printed("{everything} --show rows --show=rows") == "{rows}\n{rows}"
    expect printed("{everything} --csv --show rows --csv")
      == printed("{everything} --show rows --csv")
  })
}

// Rows of 40 m, in which two varieties alternate.
fn two_varieties(count: Size) -> Text { planted(block_csv(count, 40.0), ["Nonpareil", "Monterey"]) }

// Writes log.csv. Each step has one machine, which works these rows of 40 m from this hour on.
fn write_log(outings: [(Step, List<Int>, Int)]) {
  lines = outings.map(((step, rows, hour)) => {
    copy Drive.through(rows, hours(hour), 40.0).at_speed(2).csv("M", step).trim_prefix(log_header)
  })

  write_file("log.csv", log_header + lines.join(""))
}

test "each variety's lengths are totalled, in the layout's order" with scenarios {
  with_tool(() => {
    write_file("rows.csv", two_varieties(6))
    write_log([(:shake, [1, 3, 5], 7), (:sweep, [1, 3, 5], 177), (:pickup, [1, 3, 5], 250)])
    expect printed("rows.csv log.csv --as-of 2026-08-20T07:00 --show varieties") == """
      Varieties
      variety    rows  length_m  finished_m  partly_m  untouched_m
      Nonpareil     3       120         120         0            0
      Monterey      3       120           0         0          120

      """
    expect printed("rows.csv log.csv --as-of 2026-08-02T07:00 --show varieties --csv").lines()[1..]
      == ["Nonpareil,3,120,0,120,0", "Monterey,3,120,0,0,120"]
  })
}

test "varieties' names match exactly, and a spreadsheet can't take one for a date" with scenarios {
  with_tool(() => {
    expect printed("{everything} --show varieties --csv").lines()[1..] == ["all,3,300,70,130,100"]
    write_file("rows.csv", planted(block_csv(3), ["Fritz", "fritz", "2-19"]))
    expect printed("{everything} --show varieties --csv").lines()[1..]
      == ["Fritz,1,100,70,30,0", "fritz,1,100,0,100,0", `"'2-19","1","100","0","0","100"`]
  })
}

// The first word of each table's title.
fn titles(arguments: Str) -> Text {
  printed(arguments).split_text("\n\n").filter_map(table => table.words().first()).join(" ")
}

test "the usual report has the varieties if the layout names any" with scenarios {
  with_tool(() => {
    expect titles(everything) == "Rows, Drying Skipped Nuts Doubtful Machines"
    write_file("rows.csv", planted(block_csv(3), ["all"]))
    expect titles(everything) == "Rows, Varieties Drying Skipped Nuts Doubtful Machines"
  })
}

fn write_plan(lines: Str) {
  write_file("plan.csv", "variety,sweep_days,pickup_days,rain_days\n{lines}\n")
}

test "a plan is refused if it has a bad line, or lacks a variety" with scenarios {
  with_tool(() => {
    write_file("rows.csv", two_varieties(2))
    write_plan("Nonpareil,7,10,3")
    expect run_command("{everything} --plan plan.csv")
      == refusal("plan.csv, line 1: the layout's variety Monterey is missing")
    write_plan("Nonpareil,7,10,3\nMonterey,7,366,3")
    expect run_command("{everything} --plan plan.csv")
      == refusal("plan.csv, line 3: pickup_days must be a number from 0 to 365")
  })
}

const planned = "rows.csv log.csv --plan plan.csv"

fn work_to_do(options: Str) -> List<Text> {
  printed("{planned} {options} --show ready --csv").lines()[1..].map(line => copy line)
}

test "work is listed as it becomes ready, by each variety's days" with scenarios {
  with_tool(() => {
    write_file("rows.csv", two_varieties(4))
    write_log([(:shake, [1, 3], 7), (:sweep, [1], 177), (:shake, [2, 4], 223)])
    write_plan("Monterey,8.5,12,4\nCarmel,9,13,4\nNonpareil,7,10,3")
    expect printed("{planned} --as-of 2026-08-11T12:00 --show ready") == """
      Work to do
      row  variety    step    length_m  ready_at          status  note
      3    Nonpareil  sweep         40  2026-08-08 07:02  ready
      1    Nonpareil  pickup        40  2026-08-11 07:01  ready
      2    Monterey   sweep         40  2026-08-18 19:01  drying
      4    Monterey   sweep         40  2026-08-18 19:02  drying
      No rain log was given. --rain FILE reads one.

      """
    expect skipped("{planned} --as-of 2026-08-11T12:00")
      == ["3,0,40,40,sweep,the step has moved on,"]
    expect titles(planned) == "Rows, Varieties Work Picked Drying Skipped Nuts Doubtful Machines"
  })
}

test "nuts wait after their last shake, and after rain that fell on them" with scenarios {
  with_tool(() => {
    write_file("rows.csv", block_csv(3, 40.0))
    write_log([(:shake, [1, 3], 7), (:shake, [2], 127), (:shake, [3], 175)])
    write_plan("all,3,6,5")
    write_file(
      "rain.csv",
      """
        start,end,mm
        2026-08-05 02:00,2026-08-05 06:00,4
        2026-08-08 20:00,2026-08-08 22:00,0
        2026-08-12 02:00,2026-08-12 06:00,9
        """,
    )
    expect work_to_do("--rain rain.csv --as-of 2026-08-09T12:00") == [
      "2,all,sweep,40,2026-08-09 07:01,ready,",
      "1,all,sweep,40,2026-08-10 06:00,drying,",
      "3,all,sweep,40,2026-08-11 07:01,drying,",
    ]

    // A spell counts to its logged end as soon as it has begun.
    expect work_to_do("--rain rain.csv --as-of 2026-08-12T02:00")
        .count(line => line.ends_with(",ready,"))
      == 3
    expect work_to_do("--rain rain.csv --as-of 2026-08-12T02:01")
      == [1, 2, 3].map(row => "{row},all,sweep,40,2026-08-17 06:00,drying,")
  })
}

test "a job's metres needn't touch, and short jobs are added up" with scenarios {
  with_tool(() => {
    write_file("rows.csv", block_csv(3, 40.0))
    write_log([(:shake, [1, 2], 7)])
    write_file("x.csv", Drive.from(11.0, -6.0, hours(31)).work_to(11.0, 46.0).csv("S2", :shake))
    sweeper = Drive.from(0.0, -6.0, hours(151))
      .work_to(0.0, 14.0)
      .coast_to(0.0, 24.0)
      .work_to(0.0, 46.0)
      .coast_to(7.0, 46.0)
      .work_to(7.0, 2.0)
      .coast_to(7.0, -6.0)
    write_file("y.csv", sweeper.csv("W1", :sweep))
    write_plan("all,7,7,2")
    expect printed("{planned} x.csv y.csv --as-of 2026-08-08T07:01 --show ready") == """
      Work to do
      row  variety  step    length_m  ready_at          status  note
      1    all      sweep         12  2026-08-08 07:01  ready
      1    all      pickup        28  2026-08-08 07:01  ready
      2    all      pickup        38  2026-08-08 07:01  ready
      3    all      sweep         40  2026-08-09 07:01  drying  doubtful
      Not listed: 2 m in jobs of under 5 m. --min-skip 1 lists them.
      No rain log was given. --rain FILE reads one.

      """
    expect work_to_do("x.csv y.csv --as-of 2026-08-08T07:00:59 --min-skip 2")[..3] == [
      "1,all,sweep,12,2026-08-08 07:01,drying,",
      "1,all,pickup,28,2026-08-08 07:01,drying,",
      "2,all,sweep,2,2026-08-08 07:01,drying,",
    ]
  })
}

test "a pickup is too soon by the days since the shake, or since the end of the rain"
    with scenarios {
  with_tool(() => {
    write_file("rows.csv", planted(block_csv(4, 40.0), ["Nonpareil"]))
    write_log([
      (:shake, [1, 2, 3, 4], 7),
      (:sweep, [1, 2, 3, 4], 177),
      (:pickup, [1], 225),
      (:pickup, [2], 249),
      (:pickup, [3], 297),
    ])
    write_plan("Nonpareil,7,10,3")
    write_file("rain.csv", "start,end,mm\n2026-08-13 09:00,2026-08-13 15:00,6\n")
    options = "--rain rain.csv --as-of 2026-08-13T12:00"
    expect printed("{planned} {options} --show early") == """
      Picked up too soon
      row  variety    length_m  hours_early  note
      1    Nonpareil        40           22
      3    Nonpareil        40           78

      """
    expect work_to_do(options) == ["4,Nonpareil,pickup,40,2026-08-16 15:00,drying,"]
    expect printed("{planned} --as-of 2026-08-10T08:00 --show early")
      == "Picked up too soon\nNone.\nNo rain log was given. --rain FILE reads one.\n"
  })
}

test "each metre is judged by its own times, and marked by its own passes" with scenarios {
  with_tool(() => {
    // Three days after the shake, the pickup goes the other way, and is early for just two metres.
    write_file("rows.csv", block_csv(2, 40.0))
    write_log([(:shake, [1], 7), (:sweep, [1], 31)])
    pickup = Drive.from(0.0, 50.0, hours(79) + 18s).work_to(0.0, -10.0).at_speed(2)
    write_file("x.csv", pickup.csv("P1", :pickup))
    for (reach, mark) in [(20.0, ""), (46.0, "doubtful")] {
      astride = Drive.from(3.0, -6.0, hours(32)).work_to(3.0, reach).coast_to(3.0, 50.0)
      write_file("y.csv", astride.csv("W2", :sweep))
      expect printed("{planned} x.csv y.csv --show early --csv").lines()[1..]
        == ["1,all,2,1,{mark}"]
    }
  })
}

test "a table that needs a plan is refused without one" with scenarios {
  with_tool(() => {
    result = run_command("{everything} --show rows --show {each("ready", "early")}")
    expect (result.exit_code, result.stdout) == (2, "") and result.stderr.contains("needs --plan")
  })
}

// The rest compares the printed tables with a plain model, for generated harvests.
type Day = Int where 0 <= it < 5
type Tens = Int where 0 <= it <= 10
type RowIndex = Int where 0 <= it < 2

// A machine drives a whole row at 8 in the morning. It's off from `off` to `on` tens of metres.
data Job { step: Step, row: RowIndex, day: Day, off: Tens, on: Tens }
type Jobs = List<Job> where it.size <= 12

// Row 1 also gets the three steps in turn, so that most harvests finish something.
fn with_usual(jobs: [Job]) -> List<Job> {
  usual = Step.all.map(step => Job { step, row: 0, day: Int(step) + 1, off: 0, on: 0 })
  jobs + usual
}

fn Job.log_lines(self, machine: Str) -> List<Text> {
  var drive =
    Drive.from(7.0 * F64(@row), -10.0, hours(@day * 24 + 8), 5s).work_to(7.0 * F64(@row), 110.0)
  for at, edit fix in drive.fixes { fix.is_working = not @off * 10 < at * 5 - 10 < @on * 10 }
  drive.csv(machine, @step).lines()[1..].map(line => "{line}\n")
}

// Nuts that lay together, by the days of their shakes and their pickup. It rains in the evening.
data Pile {
  first: Int,
  last: Int,
  is_swept: Bool = false,
  picked_up: Int = 6,
  wet_days: List<Int> = [],
}

data Ground { progress: Text, piles: List<Pile> }

// Goes through the days one by one, until the morning of day 6.
fn model(jobs: [Job], rainy: [Day], row: Int, metre: Int) -> Ground {
  var piles = List<Pile>(), lying: Pile? = none, is_touched = false
  for day in 0..6 {
    for step in Step.all {
      is_done = jobs.any(
        job => (job.step, Int(job.row), Int(job.day)) == (step, row, day)
          and not job.off * 10 <= metre < job.on * 10
      )
      if not is_done { continue }
      is_touched = true
      match (step, lying) {
        (:shake, none) => lying = Pile { first: day, last: day }
        (:shake, some(pile)) => lying = Pile { ..pile, last: day, is_swept: false }
        (:sweep, some(pile)) => lying = Pile { ..pile, is_swept: true }
        (:pickup, some(pile)) if pile.is_swept => {
          piles.push(Pile { ..pile, picked_up: day })
          lying = none
        }
        else => {}
      }
    }

    if edit lying is some(pile) and rainy.any(wet => wet == day) { pile.wet_days.push(day) }
  }

  progress = if not is_touched {
    "untouched"
  } else if lying is none and piles.size > 0 {
    "finished"
  } else {
    "partly"
  }

  if lying is some(pile) { piles.push(pile) }
  Ground { progress, piles }
}

fn log_lines(jobs: [Job]) -> List<Text> {
  List.filled_by(jobs.size, at => jobs[at].log_lines("M{at}")).flatten()
}

fn rain_lines(rainy: [Day]) -> List<Text> {
  Set.of(rainy).map(day => "{hours(day * 24 + 20)},{hours(day * 24 + 21)},2\n")
}

const harvest_options = "--rain rain.csv --plan plan.csv --as-of 2026-08-07T08:00Z --min-skip 1"

fn cells_of(table: Str) -> List<List<Text>> {
  printed("rows.csv log.csv {harvest_options} --csv --show {table}")
    .lines()[1..]
    .map(line => line.split(',').map(cell => copy cell))
}

// The lines of a table of stretches that take in this metre.
fn lines_at(lines: [List<Text>], row: Int, metre: Int) -> List<List<Text>> {
  lines.filter(
    line => line[0] == "{row + 1}"
      and (line[1].to_int() else panic("a number"))
        <= metre
        < (line[2].to_int() else panic("a number"))
  )
}

test "the printed tables agree with a plain model of each metre" (drawn: Jobs, rainy: List<Day>)
    with scenarios {
  jobs = with_usual(drawn)
  with_tool(() => {
    write_file("log.csv", log_header + log_lines(jobs).join(""))
    write_file("rain.csv", "start,end,mm\n" + rain_lines(rainy).join(""))
    (totals, history, drying) = (cells_of("rows"), cells_of("history"), cells_of("drying"))
    (rained_on, skipped) = (cells_of("rain"), cells_of("skipped"))
    for row in 0..3 {
      metres = List.filled_by(100, metre => model(jobs, rainy, row, metre))
      expect totals[row][2..] == ["finished", "partly", "untouched"].map(
        progress => "{metres.count(ground => ground.progress == progress)}"
      )
      for metre, ground in metres {
        expect Set.of(lines_at(history, row, metre).map(line => line[3])).keys()
          == [ground.progress]
        expect lines_at(drying, row, metre).map(line => (line[6], line[7])) == ground.piles.map(
          pile => ("{pile.picked_up - pile.last}.0", "{pile.picked_up - pile.first}.0")
        )
        expect lines_at(rained_on, row, metre).map(line => line[5])
          == ground.piles
            .filter(pile => pile.wet_days.size > 0)
            .map(pile => "{pile.wet_days.size * 2}.0")
        if ground.progress == "finished" { expect lines_at(skipped, row, metre).is_empty() }
      }
    }
  })
}

// A plan's waits, in quarters of a day.
type Quarters = Int where 0 <= it <= 20
data Wanted { sweep: Quarters, pickup: Quarters, rain: Quarters }

fn Wanted.line(self, variety: Str) -> Text {
  "{variety},{F64(@sweep) / 4.0},{F64(@pickup) / 4.0},{F64(@rain) / 4.0}"
}

// When a job of that day passes the middle of the metre.
fn passing(day: Int, metre: Int) -> Moment { hours(day * 24 + 8) + 10.5s + 1s * metre }

// Every time that the pile has to wait for.
fn Pile.waits_until(self, step: Step, wanted: Wanted, metre: Int) -> List<Moment> {
  quarters = if step == :sweep { wanted.sweep } else { wanted.pickup }
  @wet_days.map(day => hours(day * 24 + 21) + 6h * wanted.rain)
    + [passing(@last, metre) + 6h * quarters]
}

// The cells of a line of the work to do, from its step on.
fn model_job(metres: [Ground], step: Step, wanted: Wanted) -> List<Text>? {
  var times = List<Moment>(), length = 0
  for metre, ground in metres {
    pile = ground.piles.first_where(other => other.picked_up == 6) else continue
    if pile.is_swept != (step == :pickup) { continue }
    times += pile.waits_until(step, wanted, metre)
    length += 1
  }

  ready_at = (try times.max()).round_up(1m)
  status = if ready_at <= hours(6 * 24 + 8) { "ready" } else { "drying" }
  [step.name, "{length}", "{ready_at}"[..16].replace("T", " "), status, ""]
}

// The cells of a line of the early pickups, from its length on.
fn model_early(metres: [Ground], wanted: Wanted) -> List<Text>? {
  var early = Set<Int>(), hours_early = 0
  for metre, ground in metres {
    for pile in ground.piles.filter(other => other.picked_up < 6) {
      for time in pile.waits_until(:pickup, wanted, metre) {
        if passing(pile.picked_up, metre) < time { early.add(metre) }
        while passing(pile.picked_up, metre) + 1h * hours_early < time { hours_early += 1 }
      }
    }
  }

  if early.is_empty() { return none }
  ["{early.size}", "{hours_early}", ""]
}

test "so do the work to do and the early pickups" (
  drawn: Jobs,
  rainy: List<Day>,
  wanted: [Wanted; 2],
) with scenarios {
  jobs = with_usual(drawn)
  varieties: List<Text> = ["A", "B"]
  var ready = List<List<Text>>(), early = List<List<Text>>()
  for row in 0..2 {
    metres = List.filled_by(100, metre => model(jobs, rainy, row, metre))
    place: List<Text> = ["{row + 1}", varieties[row]]
    for step in [Step.sweep, :pickup] {
      if model_job(metres, step, wanted[row]) is some(cells) { ready.push(place + cells) }
    }

    if model_early(metres, wanted[row]) is some(cells) { early.push(place + cells) }
  }

  with_tool(() => {
    write_file("rows.csv", planted(block_csv(3), varieties))
    write_file("log.csv", log_header + log_lines(jobs).join(""))
    write_file("rain.csv", "start,end,mm\n" + rain_lines(rainy).join(""))
    write_plan("{wanted[1].line("B")}\n{wanted[0].line("A")}")
    expect cells_of("ready") == ready.sorted_by(line => line[4][..])
    expect cells_of("early") == early
  })
}

test "varieties change only the skips, and a plan changes no other table" (
  drawn: Jobs,
  rainy: List<Day>,
) with scenarios {
  files = "rows.csv log.csv --rain rain.csv"
  shown = "--show rows --show drying --show rain --show doubts --show machines --show passes --show history"
  with_tool(() => {
    write_file("log.csv", log_header + log_lines(with_usual(drawn)).join(""))
    write_file("rain.csv", "start,end,mm\n" + rain_lines(rainy).join(""))
    plain = printed("{files} {shown}")

    write_file("rows.csv", planted(block_csv(3), ["A", "B"]))
    write_plan("A,2,3,1\nB,0,9,4")
    expect printed("{files} {shown}") == plain
    expect printed("{files} {shown} --show skipped --plan plan.csv")
      == printed("{files} {shown} --show skipped")
  })
}

test "no shuffling of the lines among the files changes a table" (
  drawn: Jobs,
  rainy: List<Day>,
  seed: Int,
) with scenarios {
  // Jobs of one step share a machine, so some of its fixes have the same time and disagree.
  var lines = with_usual(drawn).flat_map(job => job.log_lines("M")), rain = rain_lines(rainy)
  var rng = random.new(seed)
  tenths_lost = rng.below(3)
  for edit line in lines {
    if rng.below(10) < tenths_lost { line = as_lost(line) }
  }

  options = harvest_options + Section.all.map(section => " --show {section.name}").join("")
  with_tool(() => {
    write_file("log.csv", log_header + lines.join(""))
    write_file("rain.csv", "start,end,mm\n" + rain.join(""))
    in_order = printed("rows.csv log.csv {options}")

    rng.shuffle(edit lines)
    rng.shuffle(edit rain)
    write_file("a.csv", log_header + lines[..lines.size / 2].join(""))
    write_file("b.csv", log_header + lines[lines.size / 2..].join(""))
    write_file("rain.csv", "start,end,mm\n" + rain.join(""))
    expect printed("rows.csv b.csv a.csv {options}") == in_order
  })
}

// The same line, with no position.
fn as_lost(line: Str) -> Text {
  cells = line.split(',').list()
  "{cells[..3].join(",")},,,{cells[5]}"
}

test "lost lines that are on leave the harvest as weeding them out would" (drawn: Jobs, seed: Int)
    with scenarios {
  var rng = random.new(seed), weeded = log_header + "", lost = log_header + ""
  tenths = 1 + rng.below(9)
  for line in log_lines(with_usual(drawn)) {
    if line.ends_with(",1\n") and rng.below(10) < tenths {
      lost.add(as_lost(line))
    } else {
      weeded.add(line)
    }
  }

  options = harvest_options
    + Section.all
      .filter(section => section != :machines)
      .map(section => " --show {section.name}")
      .join("")
  with_tool(() => {
    write_file("log.csv", weeded)
    write_file("lost.csv", lost)
    write_file("rain.csv", "start,end,mm\n")
    expect printed("rows.csv log.csv lost.csv {options}") == printed("rows.csv log.csv {options}")
  })
}

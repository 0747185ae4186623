// These tests run the real main on a simulated machine.
import server/scenarios { CommandResult, run_command, write_file }
import ./orchard { Drive, block_csv, hours }

// Drives up row 1 and back down row 2.
fn round_trip(hour: Int) -> Drive {
  Drive.from(0.0, -10.0, hours(hour), 10s)
    .work_to(0.0, 110.0)
    .work_to(7.0, 110.0)
    .work_to(7.0, -10.0)
}

// The shaker and the sweeper do rows 1 and 2. The pickup machine is off for 30 m of row 1, and
// stops there.
fn with_tool(scene: fn()) {
  rows = block_csv(3)
  shaker = round_trip(8).csv("S1", :shake)
  sweeper = round_trip(8 + 7 * 24).csv("W1", :sweep)
  pickup = Drive.from(0.0, -10.0, hours(20 + 9 * 24), 10s)
    .work_to(0.0, 40.0)
    .coast_to(0.0, 60.0)
    .work_to(0.0, 110.0)
    .csv("P1", :pickup)
  files: List<(Str, [u8])> = [
    ("rows.csv", rows),
    ("shaker.csv", shaker),
    ("sweeper.csv", sweeper),
    ("pickup.csv", pickup),
  ]
  scenarios.run(main, autostart: false, files: files, scene)
}

const everything = "rows.csv shaker.csv sweeper.csv pickup.csv"

// Checks that the command succeeds, and returns what it prints.
fn printed(arguments: Str) -> Text {
  result = run_command(arguments)
  expect (result.exit_code, result.stderr) == (0, "")
  result.stdout
}

fn refusal(message: Str) -> CommandResult {
  CommandResult { exit_code: 2, stderr: "almonds: {message}\n" }
}

test "each row's length is shared out" with scenarios {
  with_tool(() => {
    expect printed("{everything} --show rows") == """
      Rows, as of 2026-08-10 20:02
      row  length_m  finished_m  partly_m  untouched_m
      1         100          70        30            0
      2         100           0       100            0
      3         100           0         0          100
      In all: 70 m finished, 130 m partly harvested, 100 m untouched.

      """
  })
}

test "drying runs to the pickup, or to the last fix" with scenarios {
  with_tool(() => {
    expect printed("{everything} --show drying --csv") == """
      row,from_m,to_m,shaken,swept,picked_up,least_days,most_days,note
      1,0,40,2026-08-01 08:00,2026-08-08 08:00,2026-08-10 20:00,9.5,9.5,
      1,40,70,2026-08-01 08:00,2026-08-08 08:01,,9.5,9.5,
      1,70,100,2026-08-01 08:01,2026-08-08 08:01,2026-08-10 20:01,9.5,9.5,
      2,0,100,2026-08-01 08:02,2026-08-08 08:03,,9.5,9.5,

      """
  })
}

test "skips are listed, and those that are too short are added up" with scenarios {
  with_tool(() => {
    expect printed("{everything} --show skipped --min-skip 30") == """
      Skipped stretches
      row  from_m  to_m  length_m  missed  sign                       note
      1        40    70        30  pickup  done elsewhere in the row

      """
    expect printed("{everything} --show skipped --min-skip 31")
      == "Skipped stretches\nNone.\nNot listed: 30 m in skips of under 31 m. --min-skip 1 lists them.\n"
  })
}

test "rain wets what lies out, even after the last fix" with scenarios {
  with_tool(() => {
    write_file("rain.csv", "start,end,mm\n2026-08-12 01:00,2026-08-12 04:00,6\n")
    expect printed("{everything} --rain rain.csv --show rain") == """
      Nuts that lay out in rain
      row  from_m  to_m  first_rain        rain_hours  rain_mm  picked_up  note
      1        40    70  2026-08-12 01:00         3.0      6.0
      2         0   100  2026-08-12 01:00         3.0      6.0

      """
    expect printed("{everything} --rain rain.csv --as-of 2026-08-11T00:00 --show rain")
      == "Nuts that lay out in rain\nNone.\n"
    expect printed("{everything} --show rain").contains("No rain log was given")
  })
}

test "rain that starts during a pass wets only the ground ahead of it" with scenarios {
  with_tool(() => {
    write_file("rain.csv", "start,end,mm\n2026-08-10 20:01:30,2026-08-10 21:00,6\n")
    lines = printed("{everything} --rain rain.csv --show rain --csv").lines()
    expect lines[1..].map(line => line.split(',').list()[..3].join(","))
      == ["1,40,70", "1,80,100", "2,0,100"]
  })
}

test "--as-of leaves out what came later" with scenarios {
  with_tool(() => {
    expect printed("{everything} --as-of 2026-08-04T08:00 --show drying --csv").lines()[1..]
      == ["1,0,100,2026-08-01 08:00,,,3.0,3.0,", "2,0,100,2026-08-01 08:02,,,3.0,3.0,"]
    expect run_command("{everything} --as-of soon").stderr
      .starts_with("almonds: --as-of must be a date")
  })
}

test "the history has every metre, and each visit to it" with scenarios {
  with_tool(() => {
    expect printed("rows.csv shaker.csv sweeper.csv --show history --csv") == """
      row,from_m,to_m,progress,step,machine,time,note
      1,0,100,partly,shake,S1,2026-08-01 08:00,
      1,0,100,partly,sweep,W1,2026-08-08 08:00,
      2,0,100,partly,shake,S1,2026-08-01 08:03,
      2,0,100,partly,sweep,W1,2026-08-08 08:03,
      3,0,100,untouched,,,,

      """
  })
}

test "the order of the logs makes no difference" with scenarios {
  with_tool(() => {
    expect printed("rows.csv pickup.csv shaker.csv sweeper.csv") == printed(everything)
  })
}

test "passes are listed in local time" with scenarios {
  with_tool(() => {
    expect printed("TZ=PST8PDT,M3.2.0,M11.1.0 rows.csv shaker.csv --show passes") == """
      Passes
      machine  step   start             end               row  direction  worked_m  settled_by  other_row
      S1       shake  2026-08-01 01:00  2026-08-01 01:01  1    forward         100  position
      S1       shake  2026-08-01 01:02  2026-08-01 01:04  2    back            100  position

      """
  })
}

test "a doubtful pass is listed with the other row that it might be in" with scenarios {
  with_tool(() => {
    write_file("x.csv", Drive.from(10.0, -5.0).work_to(10.0, 105.0).csv("W1", :sweep))
    expect printed("rows.csv shaker.csv x.csv --show doubts --csv").lines()[1..]
      == ["W1,sweep,2026-08-01 00:00,2026-08-01 00:01,2,forward,100,doubtful,3"]
    expect printed("rows.csv shaker.csv x.csv --show drying --csv")
        .lines()[1..]
        .map(line => line.ends_with(",doubtful"))
      == [false, true]
  })
}

test "a log that's given twice counts once" with scenarios {
  with_tool(() => {
    expect printed("rows.csv shaker.csv shaker.csv") == printed("rows.csv shaker.csv")
    expect printed("rows.csv shaker.csv --show machines --csv").lines()[1..]
      == ["S1,shake,26,0,0,2,0"]
  })
}

test "bad input is refused, with its file and line" with scenarios {
  with_tool(() => {
    expect run_command("rows.csv x.csv") == refusal("x.csv: no such file or folder")
    expect run_command("shaker.csv rows.csv")
      == refusal("shaker.csv, line 1: there's no column named row")
    write_file("x.csv", "machine,step,time,lat,lon,working\n")
    expect run_command("rows.csv x.csv") == refusal("the logs have no fixes")
    write_file("x.csv", block_csv(1) + "2,0,0,0,0\n")
    expect run_command("x.csv shaker.csv") == refusal("x.csv, line 3: row 2 has no length")
  })
}

test "a wrong command line is refused" with scenarios {
  with_tool(() => {
    expect run_command("rows.csv").exit_code == 2
    result = run_command("rows.csv shaker.csv --csv")
    expect result.exit_code == 2 and result.stderr.contains("--csv needs exactly one --show")
  })
}

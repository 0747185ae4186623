// The tables of lengths, drying, rain, history and passes, and the report's time.
import server/scenarios { run_command, write_file }
import /src/orchard { Drive, block_csv, hours, log_header }
import ./scene { everything, printed, up_row, with_tool }

with scenarios

test "each row's length is shared out as finished, partly harvested and untouched" {
  with_tool(() => {
    expect printed("{everything} --show rows") == """
      Rows, as of 2026-08-10 20:02
      row  length_m  finished_m  partly_m  untouched_m
      1         100          70        30            0
      2         100           0       100            0
      3         100           0         0          100
      In all: 70 m finished, 130 m partly harvested, 100 m untouched.

      """
  })
}

test "drying runs to the pickup, or to the last fix" {
  with_tool(() => {
    expect printed("{everything} --show drying --csv") == """
      row,from_m,to_m,shaken,swept,picked_up,least_days,most_days,note
      1,0,40,2026-08-01 08:00,2026-08-08 08:00,2026-08-10 20:00,9.5,9.5,
      1,40,70,2026-08-01 08:00,2026-08-08 08:01,,9.5,9.5,
      1,70,100,2026-08-01 08:01,2026-08-08 08:01,2026-08-10 20:01,9.5,9.5,
      2,0,100,2026-08-01 08:02,2026-08-08 08:03,,9.5,9.5,

      """
  })
}

test "rain wets what lies out, even after the last fix" {
  with_tool(() => {
    write_file("rain.csv", "start,end,mm\n2026-08-12 01:00,2026-08-12 04:00,6\n")
    expect printed("{everything} --rain rain.csv --show rain") == """
      Nuts that lay out in rain
      row  from_m  to_m  first_rain        rain_hours  rain_mm  picked_up  note
      1        40    70  2026-08-12 01:00         3.0      6.0
      2         0   100  2026-08-12 01:00         3.0      6.0

      """
    expect printed("{everything} --rain rain.csv --as-of 2026-08-11T00:00 --show rain")
      == "Nuts that lay out in rain\nNone.\n"
    expect printed("{everything} --show rain").contains("No rain log was given")
  })
}

test "the report runs to the end of the last spell, however light" {
  with_tool(() => {
    write_file(
      "rain.csv",
      "start,end,mm\n2026-08-12 01:00,2026-08-12 04:00,0.1\n2026-07-01 01:00,2026-07-01 04:00,6\n",
    )
    expect printed("{everything} --rain rain.csv --show rain --csv").lines()[1..]
      == ["1,40,70,2026-08-12 01:00,3.0,0.1,,", "2,0,100,2026-08-12 01:00,3.0,0.1,,"]
  })
}

test "rain that starts during a pass wets only the ground ahead of it" {
  with_tool(() => {
    write_file("rain.csv", "start,end,mm\n2026-08-10 20:01:30,2026-08-10 21:00,6\n")
    lines = printed("{everything} --rain rain.csv --show rain --csv").lines()
    expect lines[1..].map(line => line.split(',').list()[..3].join(","))
      == ["1,40,70", "1,80,100", "2,0,100"]
  })
}

test "--as-of leaves out what came later" {
  with_tool(() => {
    expect printed("{everything} --as-of 2026-08-04T08:00 --show drying --csv").lines()[1..]
      == ["1,0,100,2026-08-01 08:00,,,3.0,3.0,", "2,0,100,2026-08-01 08:02,,,3.0,3.0,"]
    expect run_command("{everything} --as-of soon").stderr
      .starts_with("almonds: --as-of must be a date")
  })
}

test "one fix that's dated 20 years ahead doesn't become the report's time" {
  with_tool(() => {
    write_file("x.csv", "{log_header}S1,shake,2046-08-01 07:00:00,0.0002,0,1\n")
    expect printed("{everything} x.csv --show rows").starts_with("Rows, as of 2026-08-10 20:02\n")
    expect printed("{everything} x.csv") == printed(everything)

    write_file("rain.csv", "start,end,mm\n2026-08-12 01:00,2026-08-12 04:00,6\n")
    expect printed("{everything} x.csv --rain rain.csv")
      .starts_with("Rows, as of 2026-08-12 04:00\n")
  })
}

test "the history has every metre, and each visit to it" {
  with_tool(() => {
    expect printed("rows.csv shaker.csv sweeper.csv --show history --csv") == """
      row,from_m,to_m,progress,step,machine,time,note
      1,0,100,partly,shake,S1,2026-08-01 08:00,
      1,0,100,partly,sweep,W1,2026-08-08 08:00,
      2,0,100,partly,shake,S1,2026-08-01 08:03,
      2,0,100,partly,sweep,W1,2026-08-08 08:03,
      3,0,100,untouched,,,,

      """
  })
}

test "the order of the logs makes no difference" {
  with_tool(() => {
    expect printed("rows.csv pickup.csv shaker.csv sweeper.csv") == printed(everything)
  })
}

test "passes are listed in local time" {
  with_tool(() => {
    expect printed("TZ=PST8PDT,M3.2.0,M11.1.0 rows.csv shaker.csv --show passes") == """
      Passes
      machine  step   start             end               row  direction  worked_m  settled_by  other_row
      S1       shake  2026-08-01 01:00  2026-08-01 01:01  1    forward         100  position
      S1       shake  2026-08-01 01:02  2026-08-01 01:04  2    back            100  position

      """
  })
}

test "a doubtful pass is listed with the other row that it might be in" {
  with_tool(() => {
    write_file("x.csv", Drive.from(10.0, -5.0).work_to(10.0, 105.0).csv("W1", :sweep))
    expect printed("rows.csv shaker.csv x.csv --show doubts --csv").lines()[1..]
      == ["W1,sweep,2026-08-01 00:00,2026-08-01 00:01,2,forward,100,doubtful,3"]
    expect printed("rows.csv shaker.csv x.csv --show drying --csv")
        .lines()[1..]
        .map(line => line.ends_with(",doubtful"))
      == [false, true]
  })
}

test "a machine that crosses into the next row doesn't finish the rest of the first" {
  with_tool(() => {
    pickup = Drive.from(0.0, -10.0, hours(300), 5s).work_to(0.0, 50.0).reappear(5s, 7.0, 55.0)
    write_file("x.csv", pickup.work_to(7.0, 110.0).csv("P1", :pickup))
    files = "rows.csv shaker.csv sweeper.csv x.csv"
    expect printed("{files} --show rows --csv").lines()[1..3] == ["1,100,50,50,0", "2,100,45,55,0"]
    expect printed("{files} --show history --csv")
      .lines()[1..4]
      .all(line => line.ends_with(",doubtful"))
  })
}

test "a log that's given twice counts once" {
  with_tool(() => {
    expect printed("rows.csv shaker.csv shaker.csv") == printed("rows.csv shaker.csv")
    expect printed("rows.csv shaker.csv --show machines --csv").lines()[1..]
      == ["S1,shake,26,0,0,2,0"]
  })
}

test "a pass that a turn settled names its other row, but only a doubtful one marks a skip" {
  with_tool(() => {
    write_file("rows.csv", block_csv(4))
    write_file(
      "x.csv",
      Drive.up_and_down([1.6, 10.7], time: hours(7), every: 10s).csv("S1", :shake),
    )
    write_file("y.csv", Drive.up_and_down([17.0], time: hours(175), every: 10s).csv("W1", :sweep))
    expect printed("rows.csv x.csv y.csv --show passes --show doubts --show skipped") == """
      Passes
      machine  step   start             end               row  direction  worked_m  settled_by  other_row
      S1       shake  2026-08-01 07:00  2026-08-01 07:01  1    forward         100  position
      S1       shake  2026-08-01 07:02  2026-08-01 07:03  2    back            100  turn        3
      W1       sweep  2026-08-08 07:00  2026-08-08 07:01  3    forward         100  doubtful    4

      Doubtful passes, counted in the likelier row
      machine  step   start             end               row  direction  worked_m  settled_by  other_row
      W1       sweep  2026-08-08 07:00  2026-08-08 07:01  3    forward         100  doubtful    4

      Skipped stretches
      row  from_m  to_m  length_m  missed  sign                     note
      3         0   100       100  shake   a later step went ahead  doubtful
      4         0   100       100  shake   the step has moved on

      """
  })
}

test "a crossing is listed as a doubtful pass in each row, and its skips are marked" {
  with_tool(() => {
    write_file("rows.csv", block_csv(2, 200.0))
    drive = Drive.from(0.0, -5.0, hours(7), 10s).work_to(0.0, 95.0).reappear(10s, 7.0, 105.0)
    write_file("x.csv", drive.work_to(7.0, 205.0).csv("S1", :shake))
    expect printed("rows.csv x.csv --show passes --show skipped") == """
      Passes
      machine  step   start             end               row  direction  worked_m  settled_by  other_row
      S1       shake  2026-08-01 07:00  2026-08-01 07:01  1    forward          95  doubtful    2
      S1       shake  2026-08-01 07:01  2026-08-01 07:03  2    forward          95  doubtful    1

      Skipped stretches
      row  from_m  to_m  length_m  missed  sign                       note
      1        95   200       105  shake   done elsewhere in the row  doubtful
      2         0   105       105  shake   done elsewhere in the row  doubtful

      """
  })
}

test "drying gives a lot's first sweep, and a later shake starts a lot with its own rain" {
  with_tool(() => {
    write_file("rows.csv", block_csv(1, 40.0))
    write_file("shaker.csv", up_row(0.0, 7).csv("S1", :shake))
    write_file("sweeper.csv", up_row(0.0, 127).csv("W1", :sweep))
    write_file("x.csv", up_row(0.0, 199).csv("W1", :sweep))
    write_file("pickup.csv", up_row(0.0, 223).csv("P1", :pickup))
    write_file("y.csv", up_row(0.0, 271).csv("S1", :shake))
    write_file("rain.csv", "start,end,mm\n2026-08-12 05:00,2026-08-12 09:00,8\n")
    shown = "--show history --show drying --show rain"
    expect printed("{everything} x.csv y.csv --rain rain.csv {shown}") == """
      History of each stretch
      row  from_m  to_m  progress  step    machine  time              note
      1         0    40  partly    shake   S1       2026-08-01 07:00
      1         0    40  partly    sweep   W1       2026-08-06 07:00
      1         0    40  partly    sweep   W1       2026-08-09 07:00
      1         0    40  partly    pickup  P1       2026-08-10 07:00
      1         0    40  partly    shake   S1       2026-08-12 07:00

      Drying times, from shake to pickup or so far
      row  from_m  to_m  shaken            swept             picked_up         least_days  most_days  note
      1         0    40  2026-08-01 07:00  2026-08-06 07:00  2026-08-10 07:00         9.0        9.0
      1         0    40  2026-08-12 07:00                                             0.1        0.1

      Nuts that lay out in rain
      row  from_m  to_m  first_rain        rain_hours  rain_mm  picked_up  note
      1         0    40  2026-08-12 07:00         2.0      4.0

      """
  })
}

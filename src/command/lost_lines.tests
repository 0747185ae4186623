// Logs that lose their position.
import server/scenarios { write_file }
import /src/logs { Fix }
import /src/orchard { Drive, block_csv, hours, log_header, rows_csv }
import ./scene { everything, nuts_left, printed, skipped, up_row, with_tool, write_swept_block }

with scenarios

// Goes up row 1 as up_row does, and starts back down row 2 so long after it began.
fn up_and_back(hour: Int, back_after: Duration, length: Int = 40) -> Drive {
  var drive = up_row(0.0, hour, length)
  for at, fix in up_row(7.0, hour, length).fixes.reversed() {
    drive.fixes.push(Fix { ..fix, time: hours(hour) + back_after + 5s * at })
  }

  drive
}

const machines_header =
  "Machines\nmachine  step   fixes  strays  gaps  passes  minutes_on_outside_passes"

// Works a row of 120 m. It has no good position from `last_good` until 95 s, but one wild fix.
fn write_long_loss(last_good: Duration) {
  write_file("rows.csv", block_csv(1, 120.0))
  drive = Drive.from(0.0, -5.0, hours(7), 5s).work_to(0.0, 125.0).with_stray(12, 900.0, 845.0)
  write_file("x.csv", drive.losing(last_good + 5s, 55s).losing(65s, 90s).csv("S1", :shake))
}

test "a lost line that's off is no work, even if there's a fix at its time" {
  with_tool(() => {
    write_file("x.csv", "{log_header}S1,shake,2026-08-01 08:00:55,,,0\n")
    expect skipped("rows.csv shaker.csv x.csv")[0] == "1,40,50,10,shake,done elsewhere in the row,"
    write_file("x.csv", "{log_header}S1,shake,2026-08-01 08:00:50,,,0\n")
    expect skipped("rows.csv shaker.csv x.csv")[0] == "1,30,50,20,shake,done elsewhere in the row,"
    write_file("x.csv", "{log_header}S1,sweep,2026-08-01 08:00:50,,,0\n")
    expect skipped("rows.csv shaker.csv x.csv") == skipped("rows.csv shaker.csv")
  })
}

test "in judging skips, a log ends at its last position" {
  with_tool(() => {
    write_file("rows.csv", block_csv(1))
    write_file("x.csv", Drive.from(0.0, -10.0, hours(7), 5s).work_to(0.0, 40.0).csv("S1", :shake))
    signal = each(0, 1)
    write_file("y.csv", "{log_header}S1,shake,2026-08-02 07:00:50,,,{signal}\n")
    expect skipped("rows.csv x.csv y.csv").is_empty()
    write_file("y.csv", "{log_header}S1,shake,2026-08-02 07:00:51,,,{signal}\n")
    expect skipped("rows.csv x.csv y.csv") == ["1,40,100,60,shake,done elsewhere in the row,"]
  })
}

test "a few lost lines cost no work, and are counted below the machines" {
  with_tool(() => {
    write_file("rows.csv", block_csv(2, 40.0))
    shaker = up_and_back(7, 60s).losing(20s, 25s).losing(85s, 85s)
    write_file("shaker.csv", shaker.csv("S1", :shake))
    write_file("sweeper.csv", up_and_back(175, 60s).losing(25s, 25s).csv("W1", :sweep))
    write_file("pickup.csv", up_and_back(247, 60s).csv("P1", :pickup))
    expect printed("{everything} --show rows --show skipped --show machines") == """
      Rows, as of 2026-08-11 07:01
      row  length_m  finished_m  partly_m  untouched_m
      1          40          40         0            0
      2          40          40         0            0
      In all: 80 m finished, 0 m partly harvested, 0 m untouched.

      Skipped stretches
      None.

      Machines
      machine  step    fixes  strays  gaps  passes  minutes_on_outside_passes
      S1       shake      19       0     0       2                          0
      W1       sweep      21       0     0       2                          0
      P1       pickup     22       0     0       2                          0
      No position: 3 lines from S1 (shake).
      No position: 1 line from W1 (sweep).

      """
  })
}

test "over a minute with no position is a gap, however many lost lines lie in it" {
  with_tool(() => {
    write_file("rows.csv", block_csv(2, 200.0))
    drive = up_and_back(7, 200s, 200).losing(55s, 105s).losing(260s, 315s)
    write_file("x.csv", drive.csv("S1", :shake))
    expect skipped("rows.csv x.csv") == ["2,68,146,78,shake,done elsewhere in the row,"]
    expect printed("rows.csv x.csv --show machines") == """
      {machines_header}
      S1       shake     53       0     1       3                          0
      No position: 23 lines from S1 (shake).

      """
  })
}

test "one wild fix doesn't hide a long loss" {
  with_tool(() => {
    write_long_loss(25s)
    expect printed("rows.csv x.csv --show rows --show skipped --show machines") == """
      Rows, as of 2026-08-01 07:02
      row  length_m  finished_m  partly_m  untouched_m
      1         120           0        50           70
      In all: 0 m finished, 50 m partly harvested, 70 m untouched.

      Skipped stretches
      row  from_m  to_m  length_m  missed  sign                       note
      1        20    90        70  shake   done elsewhere in the row

      {machines_header}
      S1       shake     15       1     1       2                          0
      No position: 12 lines from S1 (shake).

      """
  })
}

test "a pass carries on across a loss of exactly a minute, with a wild fix in it" {
  with_tool(() => {
    write_long_loss(35s)
    expect printed("rows.csv x.csv --show rows --csv").lines()[1..] == ["1,120,0,120,0"]
  })
}

test "a lost time counts once, unless it has a position or is after the report's time" {
  with_tool(() => {
    write_file("rows.csv", block_csv(2, 40.0))
    write_file("x.csv", up_row(0.0, 7).losing(20s, 20s).losing(30s, 30s).csv("S1", :shake))
    write_file("y.csv", up_row(7.0, 55).losing(20s, 20s).csv("S1", :shake))
    write_file(
      "more.csv",
      log_header + """
        S1,shake,2026-08-01 07:00:25,,,1
        S0,shake,2026-08-01 08:00:00,,,1
        S0,shake,2026-08-01 08:00:05,,,1
        W1,sweep,2026-08-04 07:00:00,,,1
        """,
    )
    files = "rows.csv x.csv y.csv more.csv x.csv"
    expect printed("{files} --as-of 2026-08-02T00:00 --show machines") == """
      {machines_header}
      S0       shake      0       0     0       0                          0
      S1       shake      9       0     0       1                          0
      W1       sweep      0       0     0       0                          0
      No position: 2 lines from S0 (shake).
      No position: 2 lines from S1 (shake).

      """
    expect printed("{files} --show machines --csv").lines()[1..]
      == ["S0,shake,0,0,0,0,0", "S1,shake,19,0,1,2,0", "W1,sweep,0,0,0,0,0"]
  })
}

test "lost lines after the last position set the report's time, but make no gap" {
  with_tool(() => {
    write_file("rows.csv", block_csv(1, 200.0))
    var drive = up_row(0.0, 7, 200)
    drive.fixes.truncate(18)
    late = "S1,shake,2026-08-02 09:00:00,,,1\n"
    write_file("x.csv", drive.losing(80s, 85s).csv("S1", :shake) + late)
    expect printed("rows.csv x.csv").starts_with("Rows, as of 2026-08-02 09:00\n")
    expect skipped("rows.csv x.csv") == ["1,80,200,120,shake,done elsewhere in the row,"]
    expect printed("rows.csv x.csv --show machines").lines()[2..] == [
      "S1       shake     16       0     0       1                          0",
      "No position: 3 lines from S1 (shake).",
    ]
  })
}

test "logs that have only lost lines get a report" {
  with_tool(() => {
    write_file("rows.csv", block_csv(1, 40.0))
    drive = Drive.from(0.0, 0.0, hours(7), 60s).stand(60s).losing(0s, 60s)
    write_file("x.csv", drive.csv("S1", :shake))
    expect printed("rows.csv x.csv --show rows --show machines") == """
      Rows, as of 2026-08-01 07:01
      row  length_m  finished_m  partly_m  untouched_m
      1          40           0         0           40
      In all: 0 m finished, 0 m partly harvested, 40 m untouched.

      {machines_header}
      S1       shake      0       0     0       0                          0
      No position: 2 lines from S1 (shake).

      """
  })
}

test "a loss across a turn makes up no pass, even if its lines are weeded out" {
  with_tool(() => {
    write_swept_block([1, 2, 3])
    write_file("rows.csv", rows_csv([0.0, 6.7, 13.4].map(x => (x, 0.0, x, 120.0))))
    var pickup = Drive.from(0.0, 122.0, hours(175), 20s)
      .work_to(0.0, 82.0)
      .reappear(20s, 1.6, 62.0)
      .stand(80s)
      .reappear(20s, 13.4, 4.0)
      .reappear(20s, 13.4, 3.0)
      .coast_to(13.4, 43.0)
      .work_to(13.4, 123.0)
      .at_speed(2)
      .losing(40s, 70s)
    if each(false, true) { pickup.lost.clear() }
    write_file("pickup.csv", pickup.csv("P1", :pickup))
    expect printed("{everything} {nuts_left}") == """
      Rows, as of 2026-08-10 03:00
      row  length_m  finished_m  partly_m  untouched_m
      1         120          58        62            0
      2         120           0       120            0
      3         120          57        63            0
      In all: 115 m finished, 245 m partly harvested, 0 m untouched.

      Skipped stretches
      row  from_m  to_m  length_m  missed  sign                            note
      1         0    62        62  pickup  done elsewhere in the row
      2         0   120       120  pickup  done in the rows on both sides
      3         0    63        63  pickup  done elsewhere in the row

      Nuts that lay out in rain
      row  from_m  to_m  first_rain        rain_hours  rain_mm  picked_up  note
      1         0    62  2026-08-10 02:00         1.0      6.0
      2         0   120  2026-08-10 02:00         1.0      6.0
      3         0    63  2026-08-10 02:00         1.0      6.0

      """
  })
}

test "a loss that ends in the next row's headland leaves the rest of its own row worked" {
  with_tool(() => {
    write_file("rows.csv", block_csv(2, 120.0))
    drive = Drive.up_and_down([0.0, 7.0], time: hours(7), every: 10s, length: 120.0)
    write_file("x.csv", drive.losing(100s, 130s).csv("S1", :shake))
    expect printed("rows.csv x.csv --show rows --show machines") == """
      Rows, as of 2026-08-01 07:04
      row  length_m  finished_m  partly_m  untouched_m
      1         120           0       120            0
      2         120           0       120            0
      In all: 0 m finished, 240 m partly harvested, 0 m untouched.

      Machines
      machine  step   fixes  strays  gaps  passes  minutes_on_outside_passes
      S1       shake     24       0     0       2                          0
      No position: 4 lines from S1 (shake).

      """
  })
}

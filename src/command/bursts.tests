// Logs with bursts of bad fixes.
import server/scenarios { write_file }
import /src/orchard { Drive, block_csv, hours }
import ./scene { everything, nuts_left, printed, skipped, with_tool, write_swept_block }

with scenarios

test "three bad fixes don't finish ground that was driven switched off" {
  with_tool(() => {
    write_swept_block([1])
    pickup = Drive.from(0.0, -5.0, hours(175), 5s).work_to(0.0, 50.0).coast_to(0.0, 125.0)
    write_file("pickup.csv", pickup.with_burst(6, 3, 0.0, 70.0).csv("P1", :pickup))
    expect printed("{everything} {nuts_left}") == """
      Rows, as of 2026-08-10 03:00
      row  length_m  finished_m  partly_m  untouched_m
      1         120          50        70            0
      In all: 50 m finished, 70 m partly harvested, 0 m untouched.

      Skipped stretches
      row  from_m  to_m  length_m  missed  sign                       note
      1        50   120        70  pickup  done elsewhere in the row

      Nuts that lay out in rain
      row  from_m  to_m  first_rain        rain_hours  rain_mm  picked_up  note
      1        50   120  2026-08-10 02:00         1.0      6.0

      """
  })
}

test "the ground under a burst is worked, unless one of its fixes is off" {
  with_tool(() => {
    write_file("rows.csv", block_csv(1, 120.0))
    var drive = Drive.from(0.0, -5.0, hours(7), 5s).work_to(0.0, 125.0)
    drive.fixes[19].is_working = false
    drive = drive.with_burst(6, 4, 0.0, -300.0).with_burst(18, 3, 0.0, -300.0)
    write_file("x.csv", drive.csv("S1", :shake))
    expect printed("rows.csv x.csv --show rows --csv").lines()[1..] == ["1,120,0,100,20"]
    expect skipped("rows.csv x.csv") == ["1,80,100,20,shake,done elsewhere in the row,"]
  })
}

test "at a fix every 5 s, eleven bad fixes are a burst and twelve aren't" {
  with_tool(() => {
    write_file("rows.csv", block_csv(2, 160.0))
    first = Drive.from(0.0, -3.0, hours(7), 5s).work_to(0.0, 162.0)
    second = Drive.from(7.0, -3.0, hours(8), 5s).work_to(7.0, 162.0)
    write_file("x.csv", first.shifted(11, 11, 500.0, 0.0).csv("S1", :shake))
    write_file("y.csv", second.shifted(11, 12, 500.0, 0.0).csv("S2", :shake))
    expect printed("rows.csv x.csv y.csv --show skipped --show machines") == """
      Skipped stretches
      row  from_m  to_m  length_m  missed  sign                       note
      2        47   112        65  shake   done elsewhere in the row

      Machines
      machine  step   fixes  strays  gaps  passes  minutes_on_outside_passes
      S1       shake     34      11     0       1                          0
      S2       shake     34       0     0       2                          1

      """
  })
}

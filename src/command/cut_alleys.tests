// Alleys that are entered as several rows.
import server/scenarios { write_file }
import /src/orchard { Drive, hours, rows_csv }
import ./scene { nuts_left, printed, skipped, with_tool }

with scenarios

// Rows 1 and 2 are 200 m long, and the third alley is cut into rows 3 and 4.
fn write_cut_block() {
  write_file("rows.csv", rows_csv([
    (0.0, 0.0, 0.0, 200.0),
    (6.7, 0.0, 6.7, 200.0),
    (13.4, 0.0, 13.4, 90.0),
    (13.4, 110.0, 13.4, 200.0),
  ]))
}

// Works rows 1 and 2, and turns into the third alley. Its fixes drift until only the turn shows
// that.
fn into_cut_alley(start: F64) -> Drive {
  end = 200.0 - start
  Drive.from(0.0, start, hours(7), 5s)
    .work_to(0.0, end)
    .work_to(4.9, end)
    .work_to(4.9, start)
    .work_to(9.9, start)
}

test "a pass that a turn settles counts in both parts of a cut alley" {
  with_tool(() => {
    write_cut_block()
    write_file("x.csv", into_cut_alley(205.0).work_to(9.9, -5.0).csv("S1", :shake))
    write_file("rain.csv", "start,end,mm\n2026-08-10 02:00,2026-08-10 03:00,6\n")
    expect printed("rows.csv x.csv {nuts_left}") == """
      Rows, as of 2026-08-10 03:00
      row  length_m  finished_m  partly_m  untouched_m
      1         200           0       200            0
      2         200           0       200            0
      3          90           0        90            0
      4          90           0        90            0
      In all: 0 m finished, 580 m partly harvested, 0 m untouched.

      Skipped stretches
      None.

      Nuts that lay out in rain
      row  from_m  to_m  first_rain        rain_hours  rain_mm  picked_up  note
      1         0   200  2026-08-10 02:00         1.0      6.0
      2         0   200  2026-08-10 02:00         1.0      6.0
      3         0    90  2026-08-10 02:00         1.0      6.0
      4         0    90  2026-08-10 02:00         1.0      6.0

      """
  })
}

test "a pass along a cut alley counts only as far as the machinery was on" {
  with_tool(() => {
    write_cut_block()
    drive = into_cut_alley(-5.0).work_to(9.9, 150.0).coast_to(9.9, 205.0)
    write_file("x.csv", drive.csv("S1", :shake))
    expect printed("rows.csv x.csv --show rows --csv").lines()[1..]
      == ["1,200,0,200,0", "2,200,0,200,0", "3,90,0,90,0", "4,90,0,40,50"]
  })
}

test "a doubtful pass beside a cut alley marks the skips in both of its parts" {
  with_tool(() => {
    write_cut_block()
    write_file("x.csv", Drive.from(9.9, -5.0).work_to(9.9, 205.0).csv("S1", :shake))
    expect skipped("rows.csv x.csv --as-of 2026-08-03T00:00")[1..]
      == [3, 4].map(row => "{row},0,90,90,shake,the step has moved on,doubtful")
  })
}

test "each part of a cut alley reports a pass's direction and its skips from its own start" {
  with_tool(() => {
    rows = rows_csv([(0.0, 0.0, 0.0, 200.0), (7.0, 0.0, 7.0, 90.0), (7.0, 200.0, 7.0, 110.0)])
    write_file("rows.csv", rows.replace("\n2,", "\n2a,").replace("\n3,", "\n2b,"))
    drive = Drive.from(4.0, -5.0, hours(7), 10s).work_to(4.0, 145.0).coast_to(4.0, 205.0)
    write_file("x.csv", drive.csv("S1", :shake))
    expect printed("rows.csv x.csv --as-of 2026-08-03T07:00 --show passes --show skipped") == """
      Passes
      machine  step   start             end               row  direction  worked_m  settled_by  other_row
      S1       shake  2026-08-01 07:00  2026-08-01 07:01  2a   forward          90  doubtful    1
      S1       shake  2026-08-01 07:02  2026-08-01 07:03  2b   back             35  doubtful    1

      Skipped stretches
      row  from_m  to_m  length_m  missed  sign                       note
      1         0   200       200  shake   the step has moved on      doubtful
      2b        0    55        55  shake   done elsewhere in the row  doubtful

      """
  })
}

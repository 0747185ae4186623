// The table of skipped stretches.
import server/scenarios { write_file }
import /src/orchard { Drive, block_csv, hours, rows_csv }
import ./scene { everything, printed, skipped, with_tool }

with scenarios

test "skips are listed, and those that are too short are added up" {
  with_tool(() => {
    expect printed("{everything} --show skipped --min-skip 30") == """
      Skipped stretches
      row  from_m  to_m  length_m  missed  sign                       note
      1        40    70        30  pickup  done elsewhere in the row
      3         0   100       100  shake   the step has moved on

      """
    expect printed("{everything} --show skipped --min-skip 31") == """
      Skipped stretches
      row  from_m  to_m  length_m  missed  sign                   note
      3         0   100       100  shake   the step has moved on
      Not listed: 30 m in skips of under 31 m. --min-skip 1 lists them.

      """
    expect printed("{everything} --show skipped --min-skip 101")
      == "Skipped stretches\nNone.\nNot listed: 130 m in skips of under 101 m. --min-skip 1 lists them.\n"
  })
}

test "a missed edge row is listed" {
  with_tool(() => {
    write_file("rows.csv", block_csv(4, 40.0))
    write_file("x.csv", Drive.through([2, 3, 4], length: 40.0).csv("S1", :shake))
    expect printed("rows.csv x.csv --show skipped") == """
      Skipped stretches
      row  from_m  to_m  length_m  missed  sign                   note
      1         0    40        40  shake   the step has moved on

      """
    expect printed("rows.csv x.csv --show skipped --min-skip 41").contains("Not listed: 40 m")
  })
}

test "two missed rows side by side are listed, though they point opposite ways" {
  with_tool(() => {
    write_file("rows.csv", rows_csv([
      (0.0, 0.0, 0.0, 40.0),
      (7.0, 0.0, 7.0, 40.0),
      (14.0, 40.0, 14.0, 0.0),
      (21.0, 0.0, 21.0, 40.0),
      (28.0, 0.0, 28.0, 40.0),
    ]))
    write_file("shaker.csv", Drive.through([1, 2, 3, 4, 5], hours(0), 40.0).csv("S1", :shake))
    write_file("sweeper.csv", Drive.through([1, 2, 3, 4, 5], hours(192), 40.0).csv("W1", :sweep))
    write_file("pickup.csv", Drive.through([1, 4, 5], hours(240), 40.0).csv("P1", :pickup))
    expect skipped(everything)
      == ["2,0,40,40,pickup,the step has moved on,", "3,0,40,40,pickup,the step has moved on,"]
  })
}

test "the last three rows are listed once the work beside them is a day old" {
  with_tool(() => {
    write_file("rows.csv", block_csv(5, 40.0))
    write_file("x.csv", Drive.through([1, 2], hours(7), 40.0).csv("S1", :shake))
    expect skipped("rows.csv x.csv --as-of 2026-08-02T06:00").is_empty()
    expect skipped("rows.csv x.csv --as-of 2026-08-02T08:00")
      == [3, 4, 5].map(row => "{row},0,40,40,shake,the step has moved on,")
  })
}

test "four undone rows side by side are still just waiting" {
  with_tool(() => {
    write_file("rows.csv", block_csv(7, 40.0))
    write_file("x.csv", Drive.through([1, 6, 7], hours(7), 40.0).csv("S1", :shake))
    expect skipped("rows.csv x.csv --as-of 2026-08-09T08:00").is_empty()
  })
}

test "the ground ahead of a machine is listed once its logger has been dead for a day" {
  with_tool(() => {
    write_file("rows.csv", block_csv(1))
    write_file("x.csv", Drive.from(0.0, -10.0, hours(7), 5s).work_to(0.0, 40.0).csv("S1", :shake))
    expect skipped("rows.csv x.csv --as-of 2026-08-02T07:00:50").is_empty()
    expect skipped("rows.csv x.csv --as-of 2026-08-02T07:00:51")
      == ["1,40,100,60,shake,done elsewhere in the row,"]
  })
}

// The plan, the work to do and the early pickups.
import server/scenarios { run_command, write_file }
import /src/orchard { Drive, block_csv, hours, planted }
import ./scene {
  everything, printed, refusal, skipped, titles, two_varieties, with_tool, write_log, write_plan,
}

with scenarios

const planned = "rows.csv log.csv --plan plan.csv"

fn work_to_do(options: Str) -> List<Text> {
  printed("{planned} {options} --show ready --csv").lines()[1..].map(line => copy line)
}

test "a plan is refused if it has a bad line, or lacks a variety" {
  with_tool(() => {
    write_file("rows.csv", two_varieties(2))
    write_plan("Nonpareil,7,10,3")
    expect run_command("{everything} --plan plan.csv")
      == refusal("plan.csv, line 1: the layout's variety Monterey is missing")
    write_plan("Nonpareil,7,10,3\nMonterey,7,366,3")
    expect run_command("{everything} --plan plan.csv")
      == refusal("plan.csv, line 3: pickup_days must be a number from 0 to 365")
  })
}

test "work is listed as it becomes ready, by each variety's days" {
  with_tool(() => {
    write_file("rows.csv", two_varieties(4))
    write_log([(:shake, [1, 3], 7), (:sweep, [1], 177), (:shake, [2, 4], 223)])
    write_plan("Monterey,8.5,12,4\nCarmel,9,13,4\nNonpareil,7,10,3")
    expect printed("{planned} --as-of 2026-08-11T12:00 --show ready") == """
      Work to do
      row  variety    step    length_m  ready_at          status  note
      3    Nonpareil  sweep         40  2026-08-08 07:02  ready
      1    Nonpareil  pickup        40  2026-08-11 07:01  ready
      2    Monterey   sweep         40  2026-08-18 19:01  drying
      4    Monterey   sweep         40  2026-08-18 19:02  drying
      No rain log was given. --rain FILE reads one.

      """
    expect skipped("{planned} --as-of 2026-08-11T12:00")
      == ["3,0,40,40,sweep,the step has moved on,"]
    expect titles(planned) == "Rows, Varieties Work Picked Drying Skipped Nuts Doubtful Machines"
  })
}

test "nuts wait after their last shake, and after rain that fell on them" {
  with_tool(() => {
    write_file("rows.csv", block_csv(3, 40.0))
    write_log([(:shake, [1, 3], 7), (:shake, [2], 127), (:shake, [3], 175)])
    write_plan("all,3,6,5")
    write_file(
      "rain.csv",
      """
        start,end,mm
        2026-08-05 02:00,2026-08-05 06:00,4
        2026-08-08 20:00,2026-08-08 22:00,0
        2026-08-12 02:00,2026-08-12 06:00,9
        """,
    )
    expect work_to_do("--rain rain.csv --as-of 2026-08-09T12:00") == [
      "2,all,sweep,40,2026-08-09 07:01,ready,",
      "1,all,sweep,40,2026-08-10 06:00,drying,",
      "3,all,sweep,40,2026-08-11 07:01,drying,",
    ]

    // A spell counts to its logged end as soon as it has begun.
    expect work_to_do("--rain rain.csv --as-of 2026-08-12T02:00")
        .count(line => line.ends_with(",ready,"))
      == 3
    expect work_to_do("--rain rain.csv --as-of 2026-08-12T02:01")
      == [1, 2, 3].map(row => "{row},all,sweep,40,2026-08-17 06:00,drying,")
  })
}

test "a job's metres needn't touch, and short jobs are added up" {
  with_tool(() => {
    write_file("rows.csv", block_csv(3, 40.0))
    write_log([(:shake, [1, 2], 7)])
    write_file("x.csv", Drive.from(11.0, -6.0, hours(31)).work_to(11.0, 46.0).csv("S2", :shake))
    sweeper = Drive.from(0.0, -6.0, hours(151))
      .work_to(0.0, 14.0)
      .coast_to(0.0, 24.0)
      .work_to(0.0, 46.0)
      .coast_to(7.0, 46.0)
      .work_to(7.0, 2.0)
      .coast_to(7.0, -6.0)
    write_file("y.csv", sweeper.csv("W1", :sweep))
    write_plan("all,7,7,2")
    expect printed("{planned} x.csv y.csv --as-of 2026-08-08T07:01 --show ready") == """
      Work to do
      row  variety  step    length_m  ready_at          status  note
      1    all      sweep         12  2026-08-08 07:01  ready
      1    all      pickup        28  2026-08-08 07:01  ready
      2    all      pickup        38  2026-08-08 07:01  ready
      3    all      sweep         40  2026-08-09 07:01  drying  doubtful
      Not listed: 2 m in jobs of under 5 m. --min-skip 1 lists them.
      No rain log was given. --rain FILE reads one.

      """
    expect work_to_do("x.csv y.csv --as-of 2026-08-08T07:00:59 --min-skip 2")[..3] == [
      "1,all,sweep,12,2026-08-08 07:01,drying,",
      "1,all,pickup,28,2026-08-08 07:01,drying,",
      "2,all,sweep,2,2026-08-08 07:01,drying,",
    ]
  })
}

test "a pickup is too soon by the days since the shake, or since the end of the rain" {
  with_tool(() => {
    write_file("rows.csv", planted(block_csv(4, 40.0), ["Nonpareil"]))
    write_log([
      (:shake, [1, 2, 3, 4], 7),
      (:sweep, [1, 2, 3, 4], 177),
      (:pickup, [1], 225),
      (:pickup, [2], 249),
      (:pickup, [3], 297),
    ])
    write_plan("Nonpareil,7,10,3")
    write_file("rain.csv", "start,end,mm\n2026-08-13 09:00,2026-08-13 15:00,6\n")
    options = "--rain rain.csv --as-of 2026-08-13T12:00"
    expect printed("{planned} {options} --show early") == """
      Picked up too soon
      row  variety    length_m  hours_early  note
      1    Nonpareil        40           22
      3    Nonpareil        40           78

      """
    expect work_to_do(options) == ["4,Nonpareil,pickup,40,2026-08-16 15:00,drying,"]
    expect printed("{planned} --as-of 2026-08-10T08:00 --show early")
      == "Picked up too soon\nNone.\nNo rain log was given. --rain FILE reads one.\n"
  })
}

test "an early pickup is judged by each metre's own times, and marked by its own passes" {
  with_tool(() => {
    // Three days after the shake, the pickup goes the other way, and is early for just two metres.
    write_file("rows.csv", block_csv(2, 40.0))
    write_log([(:shake, [1], 7), (:sweep, [1], 31)])
    pickup = Drive.from(0.0, 50.0, hours(79) + 18s).work_to(0.0, -10.0).at_speed(2)
    write_file("x.csv", pickup.csv("P1", :pickup))
    for (reach, mark) in [(20.0, ""), (46.0, "doubtful")] {
      astride = Drive.from(3.0, -6.0, hours(32)).work_to(3.0, reach).coast_to(3.0, 50.0)
      write_file("y.csv", astride.csv("W2", :sweep))
      expect printed("{planned} x.csv y.csv --show early --csv").lines()[1..]
        == ["1,all,2,1,{mark}"]
    }
  })
}

test "--min-skip hides both a short job and a short skip, and each table says so" {
  with_tool(() => {
    write_file("rows.csv", block_csv(1))
    write_file("log.csv", Drive.up_and_down([0.0], time: hours(7), every: 10s).csv("S1", :shake))
    var sweeper = Drive.up_and_down([0.0], time: hours(199), every: 10s)
    sweeper.fixes[5].is_working = false
    write_file("x.csv", sweeper.csv("W1", :sweep))
    write_plan("all,7,10,2")
    expect printed("{planned} x.csv --min-skip 21 --show ready --show skipped") == """
      Work to do
      row  variety  step    length_m  ready_at          status  note
      1    all      pickup        80  2026-08-11 07:02  drying
      Not listed: 20 m in jobs of under 21 m. --min-skip 1 lists them.
      No rain log was given. --rain FILE reads one.

      Skipped stretches
      None.
      Not listed: 20 m in skips of under 21 m. --min-skip 1 lists them.

      """
  })
}

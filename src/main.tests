// The command line, and input that's refused. The other tests of the whole command are in command/.
import server/scenarios { run_command, write_file }
import ./command/scene { everything, printed, refusal, with_tool }
import ./orchard { block_csv, log_header }

with scenarios

test "bad input is refused, with its file and line" {
  with_tool(() => {
    expect run_command("rows.csv x.csv") == refusal("x.csv: no such file or folder")
    expect run_command("shaker.csv rows.csv")
      == refusal("shaker.csv, line 1: there's no column named row")
    write_file("x.csv", log_header)
    expect run_command("rows.csv x.csv") == refusal("the logs have no fixes")
    write_file("x.csv", block_csv(1) + "2,0,0,0,0\n")
    expect run_command("x.csv shaker.csv") == refusal("x.csv, line 3: row 2 has no length")
  })
}

test "a log whose times have no seconds is refused" {
  with_tool(() => {
    write_file(
      "x.csv",
      log_header + """
        S1,shake,2026-08-01 07:00:55,0.0000,0,1
        S1,shake,2026-08-01 07:01,0.0001,0,1
        S1,shake,2026-08-01 07:01,0.0002,0,1
        """,
    )
    expect run_command("rows.csv shaker.csv x.csv") == refusal(
      "x.csv, line 3: time must be a date and a time, and needs seconds, as in 2026-08-20 14:30:05"
    )
  })
}

test "a rain log whose spells overlap is refused" {
  with_tool(() => {
    write_file(
      "rain.csv",
      "start,end,mm\n2026-08-03 02:00,2026-08-03 06:00,4\n2026-08-03 05:00,2026-08-03 08:00,2\n",
    )
    expect run_command("rows.csv shaker.csv --rain rain.csv")
      == refusal("rain.csv, line 3: this rain overlaps the rain on line 2")
  })
}

test "a wrong command line is refused" {
  with_tool(() => {
    expect run_command("rows.csv").exit_code == 2
    result = run_command("rows.csv shaker.csv --csv")
    expect result.exit_code == 2 and result.stderr.contains("--csv needs exactly one --show")
  })
}

test "an option that takes one value is refused if it's given twice" {
  with_tool(() => {
    write_file("rain.csv", "start,end,mm\n2026-08-10 02:00,2026-08-10 03:00,6\n")
    write_file("july.csv", "start,end,mm\n2026-07-20 02:00,2026-07-20 03:00,1\n")
    (option, first, second) = each(
      ("--rain", "rain.csv", "july.csv"),
      ("--rain", "rain.csv", "rain.csv"),
      ("--plan", "plan.csv", "plan.csv"),
      ("--as-of", "2026-08-04T08:00", "2026-08-04T08:00"),
      ("--min-skip", "5", "5"),
    )
    result = run_command(
      "{option}{each(" ", "=")}{first} {everything} {option}{each(" ", "=")}{second} --show rain"
    )
    expect (result.exit_code, result.stdout) == (2, "") and result.stderr.contains(option)
  })
}

test "--show and --csv may be repeated" {
  with_tool(() => {
    rows = printed("{everything} --show rows")
    expect printed("{everything} --show rows --show=rows") == "{rows}\n{rows}"
    expect printed("{everything} --csv --show rows --csv")
      == printed("{everything} --show rows --csv")
  })
}

test "a table that needs a plan is refused without one" {
  with_tool(() => {
    result = run_command("{everything} --show rows --show {each("ready", "early")}")
    expect (result.exit_code, result.stdout) == (2, "") and result.stderr.contains("needs --plan")
  })
}

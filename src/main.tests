// These tests run the real main on a simulated machine.
import server/scenarios { CommandResult, run_command, write_file }

const rows = "row,start_lat,start_lon,end_lat,end_lon\n1,45,7,45.001,7\n"
const log = "machine,step,time,lat,lon,working\nA,shake,2026-08-10 08:00,45,7,1\n"

fn with_tool(scene: fn()) {
  scenarios.run(main, autostart: false, files: [("rows.csv", rows), ("log.csv", log)], scene)
}

fn refusal(message: Str) -> CommandResult {
  CommandResult { exit_code: 2, stderr: "almonds: {message}\n" }
}

test "the machines are listed" with scenarios {
  with_tool(() => {
    expect run_command("rows.csv log.csv") == CommandResult { stdout: "A 1\n" }
  })
}

test "bad input is refused, with its file and line" with scenarios {
  with_tool(() => {
    expect run_command("rows.csv x.csv") == refusal("x.csv: no such file or folder")
    write_file("x.csv", rows + "2,45,7,45,7\n")
    expect run_command("x.csv log.csv") == refusal("x.csv, line 3: row 2 has no length")
  })
}

import ./orchard { hours, log_header }

fn read_all(files: [Str]) -> List<MachineLog> {
  pacific = zone.parse_posix("PST8PDT,M3.2.0,M11.1.0") else panic("that's a zone")
  var logs = Logs.new()
  for lines in files {
    logs.read(log_header + lines, Plane.touching(Place { latitude: 45.0, longitude: 7.0 }), pacific)
  }

  logs.in_order(logs.last_believable_time() else return [])
}

fn mistake_in(line: Str) -> Text {
  _ = read_all([line]) catch e { return "{e.line}: {e.message}" }
  "none"
}

test "files are merged by machine and time, and a time with no offset is local" {
  logs = read_all([
    "A,pickup,2026-08-20T15:00:00Z,45,7,1\nB,Shake,2026-08-10T15:00:09Z,45,7,OFF",
    "B,shake,2026-08-10 08:00:05,45,7,on",
  ])
  expect logs.map(log => log.machine.name) == ["B", "A"]
  expect logs[0].fixes.map(fix => "{fix.time} {fix.is_working}")
    == ["2026-08-10T15:00:05.000Z true", "2026-08-10T15:00:09.000Z false"]
}

test "where two fixes share a time, the one that's switched off is kept" {
  on = "A,shake,2026-08-10 08:00:00,45,7,1"
  off = "A,shake,2026-08-10 08:00:00,45.0001,7,0"
  expect read_all([on, off, on])[0].fixes.map(fix => fix.is_working) == [false]
}

test "a line is lost if both lat and lon are blank, and its other cells are checked" {
  blank = each(",", " , ", "\"\",\"  \"")
  [log] = read_all(["A,shake,2026-08-01T00:00:00Z,{blank},1"]) else panic("one machine")
  expect log.fixes.is_empty() and log.lost.signals == [Signal { time: hours(0), is_working: true }]

  expect mistake_in("A,shake,2026-08-10 08:00:00,45, ,1") == "2: lon is blank"
  expect mistake_in("A,shake,2026-08-10 08:00:00,,7,1") == "2: lat is blank"
  expect mistake_in(",shake,2026-08-10 08:00:00,{blank},1") == "2: machine is blank"
  expect mistake_in("A,mow,2026-08-10 08:00:00,{blank},1").starts_with("2: step must be")
  expect mistake_in("A,shake,2026-08-10 08:00,{blank},1").contains("needs seconds")
  expect mistake_in("A,shake,2026-08-10 08:00:00,{blank},") == "2: working is blank"
  expect mistake_in("A,shake,2026-08-10 08:00:00,{blank},maybe") == "2: working must be 1 or 0"
}

test "one line is kept for each time, with a position if any has one, and off if any is off" (
  drawn: List<(Few, Bool, Bool)>,
) {
  lines = drawn.map(((hour, is_lost, is_working)) => {
    "A,shake,{hours(hour)},{if is_lost { "," } else { "45,7" }},{is_working}"
  })

  var fixes = List<Signal>(), lost = List<Signal>()
  for hour in 0..=2 {
    same = drawn.filter(line => line.0 == hour)
    if same.is_empty() { continue }
    edit kept = if same.all(line => line.1) { lost } else { fixes }
    kept.push(Signal { time: hours(hour), is_working: same.all(line => line.2) })
  }

  logs = read_all([lines.join("\n")])
  expect logs.flat_map(log => log.fixes.map(fix => fix.signal())) == fixes
  expect logs.flat_map(log => log.lost.signals) == lost
}

test "each word for the signal is read" {
  (word, is_on) = each(
    ("1", true),
    ("On", true),
    ("true", true),
    ("YES", true),
    ("0", false),
    ("off", false),
    ("False", false),
    ("no", false),
  )
  expect read_all(["A,shake,2026-08-10 08:00:00,45,7,{word}"])[0].fixes[0].is_working == is_on
}

type Few = Int where 0 <= it <= 2

test "the order of a log's lines makes no difference" (drawn: List<(Few, Few, Few, Bool)>) {
  lines = drawn.map(
    ((
      machine,
      minute,
      north,
      is_working,
    )) => "M{machine},sweep,2026-08-10 08:0{minute}:00,45.000{north},7,{is_working}"
  )
  expect read_all([lines.join("\n")]) == read_all([lines.reversed().join("\n")])
}

test "a mistake in a log is reported with its line" {
  expect mistake_in("A,mow,2026-08-10 08:00:00,45,7,1") == "2: step must be shake, sweep or pickup"
  expect mistake_in("A,shake,2026-08-10 08:00:00,45,7,2") == "2: working must be 1 or 0"
  expect mistake_in("A,shake,2026-08-10 08:00:00,45,181,1")
    == "2: lon must be a number from -180 to 180"
  expect mistake_in("A,shake,{each("2026-08-10", "8 am", "2026-02-30 08:00:00")},45,7,1")
    .starts_with("2: time must be a date and a time")
  expect mistake_in("A,shake,{each("2026-11-01 01:30:00", "2026-03-08 02:30:00")},45,7,1")
    == "2: time falls where the clocks change, so it needs its offset from UTC"
}

test "a log's time is read if and only if it has seconds, however it's written" {
  (date, colon) = each(
    ("2026-08-10 ", ":"),
    ("2026-08-10T", ":"),
    ("2026-W33-1T", ":"),
    ("2026-222T", ":"),
    ("20260810T", ""),
  )
  offset = each("", "Z", "+02", "-0700", "-07:00", "+01:00[Europe/Tirane]")
  (clock, has_seconds) = each(
    ("08", false),
    ("08:30", false),
    ("08:30:00", true),
    ("08:30:05", true),
    ("08:30:05.25", true),
  )
  mistake = mistake_in("A,shake,{date}{clock.replace(":", colon)}{offset},45,7,1")
  expect if has_seconds { mistake == "none" } else { mistake.contains("needs seconds") }
}

test "the message for a log's bad time asks for seconds, whatever else is wrong with it" {
  time = each("2026-08-10", "2026-08-10 08:30 -07:00", "2026-11-01 01:30", "8/10/2026 08:30:05")
  expect mistake_in("A,shake,{time},45,7,1").contains("needs seconds")
}

// Each fix is from a machine of its own, so many hours into the season.
fn last_believable(fix_hours: [Int], lost_at: [Int] = []) -> Moment? {
  fix = Fix { time: hours(0), point: Point { x: 0.0, y: 0.0 }, is_working: true }
  var logs = Logs.new()
  for at, hour in fix_hours {
    logs.by_machine[Machine { name: "M{at}", step: :shake }] = if lost_at.has(at) {
      Lines { lost: [Signal { time: hours(hour), is_working: true }] }
    } else {
      Lines { fixes: [Fix { ..fix, time: hours(hour) }] }
    }
  }

  logs.last_believable_time()
}

test "a fix can't set the report's time unless there's an earlier one in the 30 days before it" {
  expect last_believable([721, 0, 1]) == hours(721)
  expect last_believable([722, 0, 1]) == hours(1)
  expect last_believable([0, 1, 9000, 9000, 5000]) == hours(1)
  expect last_believable([0, 1, 9000, 9001]) == hours(9001)
}

test "the last fix sets the report's time if none has another in the 30 days before it" {
  expect last_believable([9000, 0]) == hours(9000)
  expect last_believable([5]) == hours(5)
  expect last_believable([]) is none
}

test "lost lines count as fixes do in choosing the report's time" {
  lost_at: List<Int> = each([0], [1], [2], [0, 1, 2])
  expect last_believable([721, 0, 1], lost_at) == hours(721)
  expect last_believable([722, 0, 1], lost_at) == hours(1)
  expect last_believable([9000, 0], lost_at) == hours(9000)
}

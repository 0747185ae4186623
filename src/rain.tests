import ./orchard { hours }

fn spells_in(lines: Str) -> RainLog { read("start,end,mm\n{lines}", Zone.new_utc()) }

fn mistake_in(lines: Str) -> Text {
  _ = spells_in(lines) catch e { return "{e.line}: {e.message}" }
  "none"
}

const showers = """
  2026-08-01 10:00,2026-08-01 14:00,8
  2026-08-01 00:00,2026-08-01 23:00,0
  2026-08-01 02:00,2026-08-01 03:00,1.5
  """

test "rain that only touches the shake or the pickup wets nothing" {
  expect not spells_in(showers).fell_between(hours(3), hours(10))
  expect spells_in(showers).fell_between(hours(3), hours(10) + 1s)
  expect spells_in(showers).soaking(hours(3), hours(10)) is none
}

test "a spell counts for the part of it that the nuts were out in" {
  expect spells_in(showers).soaking(hours(0), hours(11))
    == Soaking { start: hours(2), duration: 2h, millimetres: 3.5 }
}

test "a mistake in the rain log is reported with its line" {
  expect mistake_in("2026-08-01 10:00,2026-08-01 10:00,1") == "2: end must be after start"
  expect mistake_in("2026-08-01 10:00,2026-08-01 11:00,-1")
    == "2: mm must be a number from 0 to 100000"
  expect mistake_in("{showers}\n2026-08-01 13:00,2026-08-01 15:00,1")
    == "5: this rain overlaps the rain on line 2"
  expect mistake_in("{showers}\n2026-08-01 14:00,2026-08-01 15:00,1") == "none"
}

import ./orchard { block_csv, planted }

fn plan_in(lines: Str) -> Plan {
  ranch = layout.read(planted(block_csv(3), ["Nonpareil", "Monterey"]))
  read("variety,sweep_days,pickup_days,rain_days\n{lines}", ranch)
}

fn mistake_in(lines: Str) -> Text {
  _ = plan_in(lines) catch e { return "{e.line}: {e.message}" }
  "none"
}

test "each row gets its variety's days, and extra varieties are allowed" {
  nonpareil = Waits { sweep: 0s, pickup: 24h * 365, rain: 26h + 24m }
  monterey = Waits { sweep: 204h, pickup: 288h, rain: 96h }
  expect plan_in("Monterey,8.5,12,4\nCarmel,9,13,4\nNonpareil,0,365,1.1").rows
    == [nonpareil, monterey, nonpareil]
}

test "a mistake in the plan is reported with its line, even in an extra variety" {
  bad = each("-0.1", "365.1", "NaN", "inf", "week")
  expect mistake_in("Carmel,{bad},1,1") == "2: sweep_days must be a number from 0 to 365"
  expect mistake_in("Carmel,1,{bad},1") == "2: pickup_days must be a number from 0 to 365"
  expect mistake_in("Carmel,1,1,{bad}") == "2: rain_days must be a number from 0 to 365"
  expect mistake_in("Carmel,1,,1") == "2: pickup_days is blank"
  expect mistake_in("Carmel,1,1,1\nFritz,1,1,1\nCarmel,1,1,1")
    == "4: variety Carmel is listed twice"
}

test "each of the layout's varieties has to be in the plan, by its exact name" {
  expect mistake_in("Nonpareil,7,10,3\nmonterey,7,10,3")
    == "1: the layout's variety Monterey is missing"
}

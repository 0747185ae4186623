import ./orchard { Drive }

fn up_and_back(every: Duration) -> Drive {
  Drive.from(0.0, 0.0, every: every).work_to(0.0, 90.0).work_to(7.0, 90.0).work_to(7.0, 0.0)
}

test "turns, stops and ordinary wander make no strays" {
  drive = up_and_back(each(1s, 5s, 30s)).stand(5m).work_to(7.0, 90.0)
  expect drive.jittered(1.0, each(0..3)).bad_fixes().is_empty()
}

test "a stray is found wherever it is, and its neighbors are kept" {
  drive = up_and_back(5s)
  at = each(0..drive.fixes.size)
  (east, north) = each((40.0, 0.0), (0.0, -40.0), (9e6, 9e6))
  expect drive.with_stray(at, east, north).bad_fixes() == [at]
}

test "two strays together are found" {
  expect up_and_back(2s).with_stray(9, 60.0, 0.0).with_stray(10, 60.0, 0.0).bad_fixes() == [9, 10]
}

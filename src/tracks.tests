import ./orchard { Drive }

fn strays(drive: Drive) -> List<Int> {
  [track] = split(drive.fixes, LostLines.empty()) else panic("the drive has no gap")
  List
    .filled_by(track.fixes.size, at => Int(at))
    .filter(at => not track.trusted.any(kept => kept == at))
}

fn up_and_back(every: Duration) -> Drive {
  Drive.from(0.0, 0.0, every: every).work_to(0.0, 90.0).work_to(7.0, 90.0).work_to(7.0, 0.0)
}

test "a silence of over a minute splits a log" {
  drive = Drive.from(0.0, 0.0).reappear(60s, 0.0, 60.0).reappear(61s, 0.0, 121.0)
  expect split(drive.fixes, LostLines.empty()).map(track => Int(track.fixes.size)) == [2, 1]
  expect split([], LostLines.empty()).is_empty()
}

test "turns, stops and ordinary wander make no strays" {
  drive = up_and_back(each(1s, 5s, 30s)).stand(5m).work_to(7.0, 90.0)
  expect strays(drive.jittered(1.0, each(0..3))).is_empty()
}

test "a stray is found wherever it is, and its neighbors are kept" {
  drive = up_and_back(5s)
  at = each(0..drive.fixes.size)
  (east, north) = each((40.0, 0.0), (0.0, -40.0), (9e6, 9e6))
  expect strays(drive.with_stray(at, east, north)) == [at]
}

test "two strays together are found" {
  expect strays(up_and_back(2s).with_stray(9, 60.0, 0.0).with_stray(10, 60.0, 0.0)) == [9, 10]
}

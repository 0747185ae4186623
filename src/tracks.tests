import ./orchard { Drive }

test "a silence of over a minute splits a log" {
  drive = Drive.from(0.0, 0.0).reappear(60s, 0.0, 60.0).reappear(61s, 0.0, 121.0)
  expect split(drive.fixes, LostLines.empty()).map(track => Int(track.fixes.size)) == [2, 1]
  expect split([], LostLines.empty()).is_empty()
}

import ./layout { Layout }
import ./orchard { Drive, block, block_csv, hours, planted, rows_csv }
import ./rain { RainLog }

// Each drive is made by a machine of its own. The report's time is `later` than the last fix.
fn skips_after(
  drives: [(Step, Drive)],
  later: Duration = 0s,
  ranch: Layout = block(4),
) -> List<Text> {
  logs = List.filled_by(drives.size, at => drives[at].1.log("M{at}", drives[at].0))
  last_fix = drives.map(((_, drive)) => drive.end()).max() else panic("there's a drive")
  find(Harvest.of(ranch, logs, RainLog.dry(), last_fix + later)).map(skip => {
    mark = if skip.is_doubtful { "?" } else { "" }
    "{skip.row + 1}: {skip.from}-{skip.to} {skip.step.name} {skip.sign.name}{mark}"
  })
}

fn whole_row(x: F64, hour: Int) -> Drive { Drive.from(x, -6.0, hours(hour)).work_to(x, 106.0) }

fn with_hole(hour: Int) -> Drive {
  Drive.from(0.0, -6.0, hours(hour)).work_to(0.0, 40.0).coast_to(0.0, 58.0).work_to(0.0, 106.0)
}

test "ground that's waiting its turn isn't skipped" {
  expect skips_after([
    (:shake, whole_row(0.0, 0)),
    (:shake, whole_row(7.0, 1)),
    (:sweep, whole_row(0.0, 2)),
  ]).is_empty()
}

test "a hole in a pass is a skip, until it's mended" {
  expect skips_after([(:shake, with_hole(0))]) == ["1: 40-60 shake rest_of_row"]
  expect skips_after([(:shake, with_hole(0)), (:shake, whole_row(0.0, 1))]).is_empty()
  expect skips_after([
    (:shake, whole_row(0.0, 0)),
    (:sweep, whole_row(0.0, 1)),
    (:pickup, with_hole(2)),
  ]) == ["1: 40-60 pickup rest_of_row"]
}

test "a later step shows that an earlier one was missed" {
  expect skips_after([(:sweep, whole_row(0.0, 1))]) == ["1: 0-100 shake overtaken"]
  expect skips_after([(:shake, whole_row(0.0, 0)), (:pickup, with_hole(2))])
    == ["1: 0-40 sweep overtaken", "1: 60-100 sweep overtaken"]
}

test "a sweep before the shake neither counts nor misses anything" {
  expect skips_after([(:sweep, with_hole(0)), (:shake, whole_row(0.0, 1))]).is_empty()
}

test "touching stretches make one skip, with the surest sign" {
  expect skips_after([
    (:shake, whole_row(7.0, 0)),
    (:shake, Drive.from(0.0, -6.0).work_to(0.0, 30.0).coast_to(0.0, 106.0)),
    (:sweep, with_hole(1)),
  ]) == ["1: 30-100 shake overtaken"]
}

test "a skip has the surest of its stretches' signs, even if that isn't the first" {
  expect skips_after([
    (:shake, Drive.from(0.0, -6.0).work_to(0.0, 40.0).coast_to(0.0, 106.0)),
    (:sweep, with_hole(1)),
  ]) == ["1: 40-100 shake overtaken"]
}

test "a row that was jumped is skipped" {
  expect skips_after([(:shake, whole_row(0.0, 0)), (:shake, whole_row(14.0, 1))])
    == ["2: 0-100 shake both_sides"]
}

test "a skip that a doubtful pass may have covered is doubtful" {
  expect skips_after([(:shake, whole_row(0.0, 0)), (:shake, whole_row(11.0, 1))])
    == ["2: 0-100 shake both_sides?"]
}

test "a hole in a doubtful pass is a doubtful skip" {
  drive = Drive.from(3.0, -6.0).work_to(3.0, 40.0).coast_to(3.0, 58.0).work_to(3.0, 106.0)
  expect skips_after([(:shake, drive)]) == ["1: 40-60 shake rest_of_row?"]
}

test "a skip is doubtful if only a doubtful pass shows it, along any part of it" {
  half = Drive.from(3.0, -6.0, hours(1)).work_to(3.0, 50.0).coast_to(3.0, 106.0)
  expect skips_after([(:sweep, half), (:pickup, whole_row(0.0, 2))])
    == ["1: 0-100 shake overtaken?"]
}

test "a pass that was left unfinished is a skip, though the machine is at work elsewhere" {
  drive = Drive.from(0.0, -6.0).work_to(0.0, 60.0).reappear(1h, 21.0, -6.0).work_to(21.0, 60.0)
  expect skips_after([(:shake, drive)]) == ["1: 60-100 shake rest_of_row"]
}

test "the ground ahead of a machine that's still working isn't skipped" {
  up = Drive.from(0.0, 20.0).work_to(0.0, 60.0)
  expect skips_after([(:shake, up)]) == ["1: 0-20 shake rest_of_row"]
  expect skips_after([(:shake, Drive.from(0.0, 106.0).work_to(0.0, 60.0))]).is_empty()
  expect skips_after([(:shake, up.coast_to(0.0, 106.0))])
    == ["1: 0-20 shake rest_of_row", "1: 60-100 shake rest_of_row"]
}

test "the ground ahead of a machine isn't skipped if it's standing, or its log had a gap in the row" {
  up = Drive.from(0.0, -6.0).work_to(0.0, 40.0)
  drive = each(up.stand(90s), up.reappear(15m, 0.0, 40.0).work_to(0.0, 70.0))
  expect skips_after([(:shake, drive)]).is_empty()
}

test "a hole behind a working machine is skipped, even if the log ends just after the row" {
  drive = Drive.from(0.0, -6.0).work_to(0.0, 40.0).coast_to(0.0, 106.0).work_to(7.0, 106.0)
  expect skips_after([(:shake, drive)]) == ["1: 40-100 shake rest_of_row"]
}

test "whenever a log ends at work, the skips are just the holes that the machine has left behind" {
  first_hole =
    Drive.from(0.0, -6.0).work_to(0.0, 20.0).stand(3m).coast_to(0.0, 38.0).work_to(0.0, 40.0)
  second_hole =
    first_hole.work_to(0.0, 60.0).reappear(5m, 0.0, 60.0).work_to(0.0, 80.0).coast_to(0.0, 106.0)
  drive = second_hole.work_to(7.0, 106.0).work_to(7.0, 50.0).stand(3m).work_to(7.0, -6.0)
  for size in 1..=drive.fixes.size {
    if not drive.fixes[size - 1].is_working { continue }
    var expected = List<Text>()
    if size > first_hole.fixes.size { expected.push("1: 20-40 shake rest_of_row") }
    if size > second_hole.fixes.size { expected.push("1: 80-100 shake rest_of_row") }
    expect skips_after([(:shake, Drive { ..drive, fixes: drive.fixes[..size] })]) == expected
  }
}

test "wherever a log ends, a day later all that's left of the row is skipped, and not before" {
  (from, to) = each((-6.0, 106.0), (106.0, -6.0))
  drive =
    Drive.from(0.0, from).work_to(0.0, 50.0).stand(3m).reappear(5m, 0.0, 50.0).work_to(0.0, to)
  for size in 1..=drive.fixes.size {
    so_far = Drive { ..drive, fixes: drive.fixes[..size] }
    expect skips_after([(:shake, so_far)], 24h, block(1)).is_empty()

    // It's judged as if the machine had been switched off there.
    var switched_off = so_far.stand(2s)
    switched_off.fixes[size].is_working = false
    expect skips_after([(:shake, so_far)], 24h + 1ms, block(1))
      == skips_after([(:shake, switched_off)], 0s, block(1))
  }
}

test "another machine's later fixes don't keep a dead logger's ground waiting" {
  dead = Drive.from(0.0, -6.0).work_to(0.0, 40.0)
  alive = Drive.from(7.0, -6.0, hours(25)).work_to(7.0, 40.0)
  expect skips_after([(:shake, dead), (:shake, alive)], 0s, block(2))
    == ["1: 40-100 shake rest_of_row"]
}

test "a machine that's on its way doesn't hide the hole that another one left" {
  coming = Drive.from(0.0, -6.0, hours(1)).work_to(0.0, 20.0)
  expect skips_after([(:shake, with_hole(0)), (:shake, coming)]) == ["1: 40-60 shake rest_of_row"]
}

test "a stray last fix doesn't change how far the machine has come" {
  up = Drive.from(0.0, -6.0).work_to(0.0, 60.0)
  expect skips_after([(:shake, up.with_stray(up.fixes.size - 1, 0.0, 3000.0))]).is_empty()
}

test "an undone row is skipped only once the work beside it is more than 24 hours old" {
  // The pass ends at its last fix beside the row, 8 s before the log does.
  drive = Drive.from(0.0, -5.0).work_to(0.0, 107.0)
  expect skips_after([(:shake, drive)], 24h - 8s, block(2)).is_empty()
  expect skips_after([(:shake, drive)], 24h - 7s, block(2)) == ["2: 0-100 shake moved_on"]
}

test "if two machines end together beside undone rows, both have to move on" {
  (west, east) = (each(false, true), each(false, true))
  drives: List<(Step, Drive)> = [
    (:shake, Drive.through(if west { [2, 1] } else { [2] })),
    (:shake, Drive.through(if east { [5, 6] } else { [5] })),
  ]
  expect skips_after(drives, 0s, block(6)).has("3: 0-100 shake moved_on") == (west and east)
}

test "a missed edge row is doubtful if a doubtful pass may have covered it" {
  drive = Drive.from(4.0, -6.0).work_to(4.0, 106.0)
  expect skips_after([(:shake, drive)], 25h, block(3))
    == ["1: 0-100 shake moved_on?", "3: 0-100 shake moved_on"]
}

// Wherever the drive's log ends, nothing may be listed.
fn check_rows_ahead(drive: Drive, ranch: Layout) {
  for size in 1..=drive.fixes.size {
    expect skips_after([(:shake, Drive { ..drive, fixes: drive.fixes[..size] })], 0s, ranch)
      .is_empty()
  }
}

test "the rows ahead of a lone machine that's working across a block are never skipped" {
  route: List<Int> = each([1, 2, 3, 4, 5], [5, 4, 3, 2, 1], [1, 1, 2, 2, 3, 3, 4, 4, 5, 5])
  check_rows_ahead(Drive.through(route, length: 40.0).jittered(each(0.0, 0.5), 1), block(5, 40.0))
}

// Five alleys of 100 m. A pond cuts each of those in `cut` into two rows.
fn block_with_pond(cut: [Int]) -> Layout {
  var ends = List<(F64, F64, F64, F64)>()
  for alley in 1..=5 {
    x = 7.0 * F64(alley - 1)
    if cut.has(alley) {
      ends.extend([(x, 0.0, x, 40.0), (x, 60.0, x, 100.0)])
    } else {
      ends.push((x, 0.0, x, 100.0))
    }
  }

  layout.read(rows_csv(ends))
}

test "the rows ahead of a machine aren't skipped when it goes on into a cut alley's second part" {
  expect skips_after([(:shake, Drive.through([1, 2]))], 0s, block_with_pond([2])).is_empty()
}

test "the rows ahead of a machine aren't skipped, whichever alleys are cut, if one is whole" {
  route: List<Int> = each([1, 2, 3, 4, 5], [5, 4, 3, 2, 1])
  for chosen in 0..31 {
    cut = route.filter(alley => ((chosen >> (alley - 1)) & 1) == 1)
    check_rows_ahead(Drive.through(route).thinned(2, 0), block_with_pond(cut))
  }
}

test "a machine that drives straight on into another block has moved on" {
  drive = Drive.from(0.0, -10.0).work_to(0.0, 110.0)
  ranch =
    layout.read(rows_csv([(0.0, 0.0, 0.0, 40.0), (7.0, 0.0, 7.0, 40.0), (0.0, 60.0, 0.0, 100.0)]))
  expect skips_after([(:shake, drive)], 0s, ranch) == ["2: 0-40 shake moved_on"]
}

fn alternating(count: Size) -> Layout { layout.read(planted(block_csv(count), ["A", "B"])) }

test "finishing one of two varieties skips none of the other's rows" {
  drive = Drive.through(List.filled_by(20, at => 2 * at + 1))
  expect skips_after([(:shake, drive)], each(0s, 500h), alternating(40)).is_empty()
}

test "undone rows and their borders are found past other varieties' rows, whichever way they point" {
  var ends = List.filled_by(9, at => (7.0 * F64(at), 0.0, 7.0 * F64(at), 100.0))
  ends[3] = (21.0, 100.0, 21.0, 0.0)
  ranch = layout.read(planted(rows_csv(ends), ["A", "B"]))
  expect skips_after([(:shake, Drive.through([1, 5, 7]))], 48h, ranch)
    == ["3: 0-100 shake both_sides", "9: 0-100 shake moved_on"]
}

test "work in another variety isn't moving on, but a day's wait still is" {
  drive = Drive.through([1, 2, 3, 4])
  expect skips_after([(:shake, drive)], 0s, alternating(5)).is_empty()
  expect skips_after([(:shake, drive)], 24h - 1m, alternating(5)) == ["5: 0-100 shake moved_on"]
}

type RowIndex = Int where 0 <= it < 8

test "a variety that no machine has worked in a block has no skips there" (
  is_pollinizer: [Bool; 8],
  jobs: List<(Step, RowIndex)>,
) {
  // Two blocks of four rows lie side by side, with a road between them.
  xs = [0.0, 7.0, 14.0, 21.0, 42.0, 49.0, 56.0, 63.0]
  varieties = is_pollinizer.map(choice => "{choice}")
  ranch = layout.read(planted(rows_csv(xs.map(x => (x, 0.0, x, 100.0))), varieties))
  drives = List.filled_by(jobs.size, at => (jobs[at].0, whole_row(xs[jobs[at].1], at)))
  if drives.is_empty() { return }

  found = skips_after(drives, 25h, ranch)
  for row in 0..8 {
    if jobs.any(((_, worked)) => worked / 4 == row / 4 and varieties[worked] == varieties[row]) {
      continue
    }

    expect not found.any(skip => skip.starts_with("{row + 1}:"))
  }
}

test "the rows ahead of a steady machine aren't skipped, however two varieties are planted" {
  planting = each(1..16)
  varieties = List.filled_by(5, row => "{(planting >> row) & 1}")
  ranch = layout.read(planted(block_csv(5, 40.0), varieties))
  route: List<Int> = each([1, 2, 3, 4, 5], [5, 4, 3, 2, 1])
  for rows in [route, route.filter(row => varieties[row - 1] == "0")] {
    check_rows_ahead(Drive.through(rows, length: 40.0).thinned(2, 0), ranch)
  }
}

test "the rows ahead of a machine aren't skipped if an alley's parts are of different varieties" {
  rows = rows_csv([
    (0.0, 0.0, 0.0, 100.0),
    (7.0, 0.0, 7.0, 40.0),
    (7.0, 60.0, 7.0, 100.0),
    (14.0, 0.0, 14.0, 100.0),
  ])
  varieties: List<Text> = each(["A", "A", "B", "A"], ["A", "B", "A", "A"])
  check_rows_ahead(Drive.through([1, 2, 3]), layout.read(planted(rows, varieties)))
}

// A block whose two edge rows are of one variety, and all the rest of another.
fn edged(count: Size) -> Layout {
  varieties = List.filled_by(count - 1, row => "{row == 0}")
  layout.read(planted(block_csv(count), varieties))
}

// Starts one of these rows every `pace` hours.
fn slowly_through(rows: [Int], pace: Int) -> Drive {
  drives = List.filled_by(rows.size, at => whole_row(7.0 * F64(rows[at] - 1), at * pace))
  Drive { fixes: drives.flat_map(drive => drive.fixes), every: 2s }
}

test "the rows ahead of a machine aren't skipped if it takes over a day to cross another variety" {
  route = List.filled_by(9, at => at + 1)
  check_rows_ahead(slowly_through(each(route, route.reversed()), 5).thinned(3, 0), edged(9))
}

test "a day's wait counts if a machine in another variety stops, dawdles, jumps a row or turns back" {
  cases: List<(List<Int>, Int, Duration)> = [
    ([1, 2, 3, 4, 5, 6, 7, 8], 1, 24h),
    ([1, 2, 3, 4, 5, 6, 7, 8], 9, 0s),
    ([1, 2, 4, 5, 6, 7, 8], 5, 0s),
    ([1, 8, 7, 6, 5, 4, 3, 2], 5, 0s),
  ]
  for (route, pace, later) in cases {
    expect skips_after([(:shake, slowly_through(route, pace))], later, edged(9))
      .has("9: 0-100 shake moved_on")
  }
}

test "a day's wait counts if the machine comes back for another variety more than a day later" {
  fixes = whole_row(0.0, 0).fixes + Drive.through([2, 3, 4, 5, 6, 7, 8], hours(25)).fixes
  expect skips_after([(:shake, Drive { fixes, every: 2s })], 0s, edged(9))
    == ["9: 0-100 shake moved_on"]
}

import ./layout
import ./orchard { Drive, block, rows_csv }
import ./runs
import ./tracks

fn decisions_of(drive: Drive, ranch: layout.Layout) -> List<Decision> {
  log = drive.log()
  tracks.split(log.fixes, log.lost).flat_map(track => decide(runs.find(track, ranch), ranch))
}

// Each pass as its row's name and its basis.
fn passes_of(drive: Drive, ranch: layout.Layout = block(5)) -> Text {
  decisions_of(drive, ranch)
    .map(pass => "{ranch.rows[pass.portion.part.row].name} {pass.basis.name}")
    .join(", ")
}

fn rows_of(drive: Drive, ranch: layout.Layout) -> Text {
  decisions_of(drive, ranch).map(pass => ranch.rows[pass.portion.part.row].name).join(", ")
}

test "a pass in the middle of a row goes to that row" {
  expect passes_of(Drive.up_and_down([1.0, 15.0, 8.0])) == "1 position, 3 position, 2 position"
}

test "a pass that's near the trees is doubtful" {
  expect passes_of(Drive.up_and_down([10.0])) == "2 doubtful"
  expect passes_of(Drive.up_and_down([11.0])) == "3 doubtful"
}

test "turns settle passes that drifted nearer to the wrong row, before or after a clear one" {
  expect passes_of(Drive.up_and_down([0.0, 7.0, 14.0, 21.0], [0.0, 2.0, 4.0, 4.5, 4.0]))
    == "1 position, 2 turn, 3 turn, 4 turn"
  expect passes_of(Drive.up_and_down([7.0, 14.0, 21.0], [-4.0, -4.0, -2.0, 0.0]))
    == "2 turn, 3 turn, 4 position"
}

test "turns tell a row that was driven twice from one that was jumped" {
  drifts = [0.0, 3.0, 4.0, 4.0]
  expect passes_of(Drive.up_and_down([0.0, 7.0, 7.0], drifts)) == "1 position, 2 turn, 2 turn"
  expect passes_of(Drive.up_and_down([0.0, 7.0, 21.0], drifts)) == "1 position, 2 turn, 4 turn"
}

test "with no clear pass, the guesses agree with each other and stay doubtful" {
  expect passes_of(Drive.up_and_down([3.4, 10.6, 17.0])) == "1 doubtful, 2 doubtful, 3 doubtful"
}

test "a long wait at the end of a row is no turn" {
  drive =
    Drive.from(0.0, -5.0).work_to(3.0, 105.0).stand(10m).work_to(11.0, 105.0).work_to(11.0, -5.0)
  expect passes_of(drive) == "1 position, 3 doubtful"
}

test "turns that disagree leave doubt, but don't move a clear pass" {
  // The drift grows to a whole row, so that the last pass looks clear in the wrong one.
  expect passes_of(Drive.up_and_down([0.0, 7.0, 14.0, 21.0], [0.0, 1.0, 3.5, 5.0, 7.0]))
    == "1 doubtful, 2 doubtful, 3 doubtful, 5 doubtful"
}

test "no stray fix, of any size and anywhere, moves a pass or splits it" {
  drive = Drive.up_and_down([8.5, 15.5, 22.5], every: each(2s, 10s, 20s))
  for at in 0..drive.fixes.size {
    for metres in [4.0, 7.0, 14.0, 25.0, 60.0, 5000.0] {
      for (east, north) in [(1.0, 0.0), (-1.0, 0.0), (0.0, 1.0), (0.0, -1.0), (0.7, 0.7)] {
        expect passes_of(drive.with_stray(at, east * metres, north * metres))
          == "2 position, 3 position, 4 position"
      }
    }
  }
}

// Drives rows 2, 3 and 4, with a fix at every metre.
fn three_rows(length: F64) -> Drive {
  Drive.from(7.0, -30.0, every: 1s)
    .work_to(7.0, length + 6.0)
    .work_to(14.0, length + 6.0)
    .work_to(14.0, -6.0)
    .work_to(21.0, -6.0)
    .work_to(21.0, length + 30.0)
}

const diagonals: [(F64, F64); 4] = [(0.7, 0.7), (0.7, -0.7), (-0.7, 0.7), (-0.7, -0.7)]
const axes: [(F64, F64); 4] = [(1.0, 0.0), (-1.0, 0.0), (0.0, 1.0), (0.0, -1.0)]

test "with few fixes to a row, no stray removes a pass, moves it or makes one up" {
  (length, apart) = each((30.0, 12), (60.0, 18), (60.0, 10))
  ranch = block(5, length)
  drive = three_rows(length).thinned(apart, each(0..apart))
  expect rows_of(drive, ranch) == "2, 3, 4"
  for at in 0..drive.fixes.size {
    for metres in [7.0, 14.0, 25.0, 3000.0] {
      for (east, north) in axes[..] + diagonals[..] {
        expect rows_of(drive.with_stray(at, east * metres, north * metres), ranch) == "2, 3, 4"
      }
    }
  }
}

test "a pass with under three fixes beside its row is doubtful" {
  drive = Drive.from(7.0, -9.0, every: 12s).work_to(7.0, 39.0)
  expect passes_of(drive, block(3, 30.0)) == "2 position"
  expect passes_of(drive.with_stray(2, 3000.0, 0.0), block(3, 30.0)) == "2 doubtful"
}

test "a pass whose few fixes are all in different rows is doubtful" {
  expect passes_of(Drive.from(0.0, 40.0, every: 12s).work_to(14.0, 58.0)) == "2 doubtful"
}

test "no stray fix moves a pass that a turn settled" {
  drive = Drive.up_and_down([0.0, 7.0, 14.0], [0.0, 2.5, 4.0, 4.0])
  (east, north) = each((4.0, 0.0), (-6.0, 0.0), (7.0, 7.0), (0.0, -7.0), (-20.0, 0.0), (0.0, 40.0))
  for at in 0..drive.fixes.size {
    expect passes_of(drive.with_stray(at, east, north)) == "1 position, 2 turn, 3 turn"
  }
}

// No way of choosing can keep one fix from tipping a dead heat. See rule 1 in NOTES.md.
test "a pass in a dead heat is doubtful and names both rows, whichever way a stray tips it" {
  ranch = layout.read(rows_csv([(0.0, 0.0, 0.0, 300.0), (6.7, 0.0, 6.7, 300.0)]))
  var drive = Drive.from(3.4, -5.0, every: 10s)
  for at in 1..32 {
    drive = drive.reappear(10s, if at % 2 == 0 { 3.4 } else { 3.3 }, F64(at) * 10.0 - 5.0)
  }

  [pass] = decisions_of(drive.with_stray(each(0..32), each(0.0, 3000.0, -4.0), 0.0), ranch)
    else panic("one pass")
  expect pass.basis == :doubtful and pass.rival_row == 1 - pass.portion.part.row
}

// Drives rows 2, 3 and 4, with the fixes in each off by its drift, and by 15 cm to each side in
// turn.
fn wavering(drifts: [F64; 3]) -> Drive {
  var drive = Drive.up_and_down([7.0 + drifts[0], 14.0 + drifts[1], 21.0 + drifts[2]], every: 10s)
  for at in 0..drive.fixes.size {
    drive = drive.shifted(at, 1, if at % 2 == 0 { 0.15 } else { -0.15 }, 0.0)
  }

  drive
}

test "a turn that only just overrules a pass's position leaves it doubtful" {
  expect passes_of(wavering([1.6, 3.7, 3.7])) == "2 position, 3 turn, 4 turn"
  expect passes_of(wavering([1.6, 4.2, 4.0])) == "2 position, 3 doubtful, 4 doubtful"
}

// Each sweep takes one pass's drift through a limit: that of a guess, of a turn that supports a
// choice, of an anchor that's clear, and of a rival that's clear.
test "a pass that a stray moves is doubtful, and names the row that it was moved from" {
  ranch = block(6)
  sweep = each(0..4)
  var moved = 0
  for step in -8..=8 {
    shift = F64(step) * 0.04
    drive = wavering(
      [
        [3.5 + shift, 3.5 + shift, 3.5 + shift],
        [1.6, 4.05 + shift, 4.1],
        [2.1 + shift, 4.0, 4.6],
        [1.5, 3.5, 4.9 + shift],
      ][sweep]
    )
    clean = decisions_of(drive, ranch)
    for at in 0..drive.fixes.size {
      for east in [3000.0, 4.0, -4.0] {
        passes = decisions_of(drive.with_stray(at, east, 0.0), ranch)
        expect passes.size == 3
        for pass_at, pass in passes {
          row = clean[pass_at].portion.part.row
          if pass.portion.part.row == row { continue }
          moved += 1
          expect pass.basis == :doubtful and pass.rival_row == row
        }
      }
    }
  }

  expect moved > 0
}

test "a turn from a pass that another turn contradicts is doubtful" {
  expect passes_of(Drive.up_and_down([8.5, 17.0])) == "2 position, 3 turn"

  // The first pass ends 3 m to one side, and the second starts 1.5 m to the other.
  drive = Drive.from(1.0, 105.0).work_to(-4.0, -5.0).work_to(8.5, -5.0).work_to(8.5, 105.0)
  expect passes_of(drive.work_to(17.0, 105.0).work_to(17.0, -5.0))
    == "1 doubtful, 2 doubtful, 3 doubtful"
}

test "a drive straight on into another block is a pass in each" {
  ranch = layout.read(rows_csv([
    (0.0, 0.0, 0.0, 100.0),
    (0.0, 210.0, 0.0, 110.0),
    (9.0, 215.0, 109.0, 215.0),
  ]))
  drive = Drive.from(0.0, -5.0).work_to(0.0, 215.0).work_to(115.0, 215.0)
  expect passes_of(drive, ranch) == "1 position, 2 position, 3 position"
}

test "a row in two parts gets a pass in each, and the whole row beside it gets one" {
  ranch =
    layout.read(rows_csv([(0.0, 0.0, 0.0, 100.0), (7.0, 0.0, 7.0, 40.0), (7.0, 60.0, 7.0, 100.0)]))
  expect passes_of(Drive.up_and_down([5.1]), ranch) == "2 position, 3 position"
  expect passes_of(Drive.up_and_down([1.9]), ranch) == "1 position"
}

test "a pass isn't counted twice, even if a turn prefers it to both parts of the row beside it" {
  ranch = layout.read(rows_csv([
    (0.0, 0.0, 0.0, 100.0),
    (7.0, 0.0, 7.0, 100.0),
    (14.0, 0.0, 14.0, 40.0),
    (14.0, 60.0, 14.0, 100.0),
  ]))
  expect rows_of(Drive.up_and_down([2.0, 10.7]), ranch) == "1, 2"
}

test "a pass isn't counted in two staggered rows, even with a long stop at each end" {
  ranch = layout.read(rows_csv([(0.0, 0.0, 0.0, 100.0), (7.0, 6.0, 7.0, 106.0)]))
  drive = Drive.from(2.0, -5.0).work_to(2.0, 1.0).stand(10m).work_to(2.0, 103.0).stand(10m)
  expect passes_of(drive.work_to(2.0, 111.0), ranch) == "1 position"
}

test "a turn into a block that points another way settles nothing" {
  ranch = layout.read(rows_csv([
    (0.0, 0.0, 0.0, 100.0),
    (9.0, 110.0, 109.0, 110.0),
    (9.0, 117.0, 109.0, 117.0),
  ]))
  drive = Drive.from(0.0, -5.0).work_to(0.0, 112.3).work_to(115.0, 112.3)
  expect passes_of(drive, ranch) == "1 position, 2 doubtful"
}

// Each row lies `stagger` metres further north than the one before it.
fn slanted_block(stagger: F64) -> layout.Layout {
  layout.read(
    rows_csv(
      List.filled_by(
        4,
        at => (7.0 * F64(at), stagger * F64(at), 7.0 * F64(at), stagger * F64(at) + 100.0),
      )
    )
  )
}

// Drives up row 1 and down row 3, with the fixes too far off for either to be clear. In between,
// it keeps so close to the rows' ends that it cuts their corners.
fn round_the_slant(stagger: F64, seed: Int) -> Drive {
  Drive.from(2.4, -2.0)
    .work_to(2.4, 102.0)
    .work_to(16.4, 102.0 + 2.0 * stagger)
    .work_to(16.4, -2.0 + 2.0 * stagger)
    .jittered(0.7, seed)
}

test "a few metres of a slanted headland make no pass" {
  expect rows_of(round_the_slant(12.0, 37), slanted_block(12.0)) == "1, 3"
}

fn travel_of(pass: Decision) -> F64 {
  stations = pass.portion.stations
  (stations[stations.size - 1].position.along - stations[0].position.along).abs()
}

test "round a slanted headland, every pass has 15 m of travel, and the long ones keep their rows" {
  stagger = each(7.0, 9.0, 12.0)
  ranch = slanted_block(stagger)
  for seed in 0..200 {
    passes = decisions_of(round_the_slant(stagger, seed), ranch)
    expect passes.filter(pass => travel_of(pass) <= 15.0).map(pass => travel_of(pass)).is_empty()
    expect passes.filter(pass => travel_of(pass) > 50.0).map(pass => Int(pass.portion.part.row))
      == [0, 2]
  }
}

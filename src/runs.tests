import ./orchard { Drive, block }
import ./tracks

fn runs_in_block(drive: Drive, ranch: Layout) -> List<Run> {
  log = drive.log()
  tracks.split(log.fixes, log.lost).flat_map(track => find(track, ranch))
}

// Each run as its row's name, where it enters and leaves, and its offset.
fn runs_of(drive: Drive) -> List<Text> {
  ranch = block(3)
  runs_in_block(drive, ranch)
    .sorted_by(run => (run.entry.time, run.portions[0].part.row))
    .map(
      run => "{ranch.rows[run.portions[0].part.row].name}: {run.entry.along.to_fixed(0)} to {run.exit.along.to_fixed(0)} at {run.offset_cm}"
    )
}

test "a turn ends one run and starts the next, even if it's made inside the rows" {
  expect runs_of(Drive.from(0.0, -5.0).work_to(0.0, 105.0).work_to(7.0, 105.0).work_to(7.0, -5.0))
      .map(run => run[..1].to_int())
    == [1, 2]
  expect runs_of(
    Drive.from(0.0, 3.0, every: 3s).work_to(0.0, 93.0).work_to(7.0, 93.0).work_to(7.0, 3.0)
  ).map(run => run[..1].to_int()) == [1, 2]
}

test "a drive between two rows runs along both" {
  expect runs_of(Drive.from(3.0, 95.0, every: 5s).work_to(3.0, 5.0))
    == ["1: 95 to 5 at -300", "2: 95 to 5 at 400"]
}

test "a run lies within three quarters of the row spacing" {
  expect runs_of(Drive.from(-5.2, 5.0, every: 5s).work_to(-5.2, 95.0)) == ["1: 5 to 95 at 520"]
  expect runs_of(Drive.from(-5.3, 5.0, every: 5s).work_to(-5.3, 95.0)).is_empty()
}

test "a long stop off to one side doesn't outvote the drive" {
  drive = Drive.from(0.0, 5.0, every: 5s).work_to(0.0, 50.0).work_to(5.0, 50.0).stand(1h)
  expect runs_of(drive.work_to(0.0, 50.0).work_to(0.0, 95.0)) == ["1: 5 to 95 at 0"]
}

test "a burst of bad fixes doesn't end a run" {
  var drive = Drive.from(0.0, 5.0, every: 5s).work_to(0.0, 95.0)
  for at in 6..12 { drive = drive.with_stray(at, -50.0, 0.0) }
  expect runs_of(drive) == ["1: 5 to 95 at 0"]
}

test "the headland, the road outside, a crossing and a parked machine make no runs" {
  expect runs_of(Drive.from(-30.0, 1.0).work_to(50.0, 1.0)).is_empty()
  expect runs_of(Drive.from(-7.0, 0.0).work_to(-7.0, 100.0)).is_empty()
  expect runs_of(Drive.from(-30.0, 10.0).work_to(50.0, 90.0)).is_empty()
  expect runs_of(Drive.from(7.0, 50.0).stand(1h).jittered(1.5, 1)).is_empty()
}

test "a quick trip down a distant row makes no run in the row that the machine comes back to" {
  up = Drive.from(0.0, -6.0, every: 5s).work_to(0.0, 36.0)
  drive = up.work_to(14.0, 36.0).work_to(14.0, -6.0).work_to(0.0, -6.0).work_to(0.0, 36.0)
  found = runs_in_block(drive, block(3, 30.0))
  expect found.sorted_by(run => run.entry.time).map(run => Int(run.portions[0].part.row))
    == [0, 2, 0]
}

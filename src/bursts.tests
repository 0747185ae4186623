import ./orchard { Drive }

fn indexes(first: Int, count: Int) -> List<Int> { List.filled_by(count, at => first + at) }

// It has 61 fixes, 5 s and 5 m apart.
fn steady() -> Drive { Drive.from(0.0, 0.0, every: 5s).work_to(0.0, 300.0) }

test "a burst lasts a minute at most, from one good fix to the next" {
  expect steady().with_burst(20, 11, 0.0, 70.0).bad_fixes() == indexes(20, 11)
  expect steady().shifted(20, 12, 0.0, 70.0).bad_fixes().is_empty()
}

test "a burst needs just one good fix on each side, but fixes that never come back are no burst" {
  expect steady().with_burst(1, 5, 0.0, 70.0).bad_fixes() == indexes(1, 5)
  expect steady().with_burst(55, 5, 0.0, 70.0).bad_fixes() == indexes(55, 5)
  expect steady().shifted(each(0, 56), 5, 0.0, 70.0).bad_fixes().is_empty()
  expect steady().shifted(20, 41, 0.0, 70.0).shifted(24, 37, 0.0, 70.0).bad_fixes().is_empty()
}

test "the good fixes between two bursts are kept" {
  (first, good, second) = (each(1, 3, 8), each(2, 3, 6), each(1, 3, 8))
  (start, north) = (each(3, 20), each(70.0, -70.0, 3000.0))
  resumes = start + first + good
  drive = steady().with_burst(start, first, 0.0, north).with_burst(resumes, second, 0.0, north)
  expect drive.bad_fixes() == indexes(start, first) + indexes(resumes, second)
}

test "the good fixes between two strays are kept, even round a turn" {
  drive = Drive.from(0.0, 0.0).work_to(0.0, 100.0).work_to(7.0, 100.0).work_to(7.0, 0.0)
  (first, second) = (each(0.0, 9.0, -9.0, 40.0), each(0.0, 9.0, -9.0, 40.0))
  expect drive
    .with_stray(40, 5.0, first)
    .with_stray(64, 5.0, second)
    .bad_fixes()
    .all(at => at is 40 | 64)
}

test "the good fixes are kept between a burst and a bad start, or a bad spell of over a minute" {
  (start, count) = each((0, 4), (5, 14))
  drive = steady().shifted(start, count, 500.0, 0.0).with_burst(start + count + 5, 3, 500.0, 0.0)
  expect drive.bad_fixes() == indexes(start + count + 5, 3)
}

test "the good fixes between two long spells on the far side of the earth are kept" {
  expect steady().shifted(0, 28, 9e6, 0.0).shifted(33, 28, 9e6, 0.0).bad_fixes().is_empty()
}

test "a burst that leaps again on its way is one burst" {
  drive = steady().with_burst(20, 9, 0.0, 30.0)
  expect drive.with_burst(20 + each(0..7), each(1, 3), 0.0, 300.0).bad_fixes() == indexes(20, 9)
}

test "a burst is found though the machine stops at every tree" {
  var drive = Drive.from(0.0, 0.0, every: 1s)
  for tree in 1..=40 { drive = drive.stand(9s).reappear(1s, 0.0, 6.0 * F64(tree)) }
  stride = each(1, 2, 5)
  logged = drive.stand(9s).thinned(stride, 0)
  expect logged.bad_fixes().is_empty()

  first = 100 / stride + each(0..5)
  expect logged.with_burst(first, 8, 0.0, each(70.0, -70.0)).bad_fixes() == indexes(first, 8)
}

test "a real dash is no burst, even from a standstill and back to one" {
  parked = Drive.from(0.0, 0.0, every: each(3s, 15s, 30s)).stand(15m)
  trip = parked.work_to(0.0, 60.0).work_to(7.0, 60.0).work_to(each(0.0, 7.0), 0.0).stand(15m)
  expect trip.at_speed(3).bad_fixes().is_empty()
}

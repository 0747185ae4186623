import random
import ./orchard { Drive, block, hours }

// Each pass as its row's name, and the ranges of metres that it worked.
fn work_of(drive: Drive, length: F64 = 100.0) -> List<Text> {
  drive.journey(block(3, length)).passes.map(pass => {
    var text = "{pass.row + 1}:", at = 0
    for chunk in pass.worked.chunks_by(time => time is none) {
      if chunk[0] is not none { text.add(" {at}-{at + chunk.size}") }
      at += chunk.size
    }

    text
  })
}

test "work reaches both ends of a row, even between sparse fixes" {
  drive = Drive.from(0.0, -6.0, every: each(1s, 7s, 25s)).work_to(0.0, 106.0)
  expect work_of(drive.work_to(14.0, 106.0).work_to(14.0, -6.0)) == ["1: 0-100", "3: 0-100"]
}

test "a move is work only if the machinery is on at both of its ends" {
  drive = Drive.from(0.0, -6.0).work_to(0.0, 40.0).coast_to(0.0, 60.0).work_to(0.0, 106.0)
  expect work_of(drive) == ["1: 0-40 62-100"]
  expect work_of(drive.coast_to(7.0, 106.0).coast_to(7.0, -6.0)) == ["1: 0-40 62-100", "2:"]
}

test "no stray fix turns travel with the machinery off into work" {
  drive = Drive.from(0.0, -6.0).work_to(0.0, 40.0).coast_to(0.0, 60.0).work_to(0.0, 106.0)
  (east, north) = each((0.0, 20.0), (0.0, -20.0), (30.0, 0.0))
  [pass] = drive.with_stray(each(0..drive.fixes.size), east, north).journey(block(3)).passes
    else panic("one pass")
  expect pass.worked[40..62].all(time => time is none)
  expect pass.metres_worked() >= 76  // A stray at the switch costs the move beside it.
}

test "a stray fix still says that the machinery was off" {
  drive = Drive.from(0.0, -6.0).work_to(0.0, 40.0).coast_to(0.0, 42.0).work_to(0.0, 106.0)
  expect work_of(drive.with_stray(24, 50.0, 0.0)) == ["1: 0-40 44-100"]
}

test "neither a gap in the log nor a move that's too fast for any machine is work" {
  start = Drive.from(0.0, -6.0).work_to(0.0, 24.0)
  expect work_of(start.reappear(61s, 0.0, 74.0).work_to(0.0, 106.0)) == ["1: 0-24", "1: 74-100"]
  expect work_of(start.reappear(1s, 0.0, 74.0).work_to(0.0, 106.0)) == ["1: 0-24 74-100"]
}

test "a pass carries on across lost lines, if the positions around them are within a minute" {
  drive = Drive.from(0.0, -6.0, every: 1s).work_to(0.0, 106.0)
  expect work_of(drive.losing(31s, 89s)) == ["1: 0-100"]
  expect work_of(drive.losing(31s, 90s)) == ["1: 0-24", "1: 85-100"]
  expect [89s, 90s].map(to => drive.losing(31s, to).journey(block(3)).gaps) == [0, 1]
}

test "one lost line that's off leaves all the ground between the positions around it unworked" {
  var drive = Drive.from(0.0, -6.0).work_to(0.0, 106.0).losing(48s, 64s)
  drive.lost[each(0..drive.lost.size)].is_working = false
  expect work_of(drive) == ["1: 0-40 60-100"]
  expect work_of(drive.with_stray(23, 50.0, 0.0)) == ["1: 0-38 60-100"]
  expect work_of(drive.with_stray(24, 50.0, 0.0)) == ["1: 0-40 62-100"]
}

// A spell of lost lines, in seconds, and the one of them that's off, if it has that many.
type Second = Int where 0 <= it <= 80
data Outage { after: Second, length: Second, off_at: Second }
type Outages = List<Outage> where it.size <= 4

test "ground is worked just where its two positions are within a minute, and no line is off" (
  outages: Outages,
) {
  // The machine passes y at y + 6 seconds, and has 20 m in view on each side of each outage.
  var drive = Drive.from(0.0, -6.0, every: 1s).work_to(0.0, 806.0)
  var expected = List.filled(800, true), seen = 0
  for outage in outages {
    before = seen + 20 + outage.after
    seen = before + outage.length + 1
    first_lost = drive.lost.size
    drive = drive.losing(1s * (before + 7), 1s * (seen + 5))
    is_off = outage.off_at < outage.length
    if is_off { drive.lost[first_lost + outage.off_at].is_working = false }
    for metre in before..seen { expected[metre] = seen - before <= 60 and not is_off }
  }

  passes = drive.journey(block(3, 800.0)).passes
  expect List.filled_by(800, metre => passes.any(pass => pass.worked[metre] is not none))
    == expected
}

// How far east of its row a machine's fixes are. Any of these is in the row's middle.
type Decimetres = Int where -20 <= it <= 20

// A machine is seen in a row, so many metres past 60, and heading north or south.
data Sighting { along: Second, drift: Decimetres, is_northward: Bool }

fn Sighting.x(self, row: Int) -> F64 { 7.0 * F64(row - 1) + F64(@drift) / 10.0 }

fn Sighting.y(self) -> F64 { F64(60 + @along) }

// The metres of a row of 200 m that lie to the north of the sighting, or to the south.
fn Sighting.side(self, is_north: Bool) -> List<Bool> {
  List.filled_by(200, metre => (F64(metre) >= @y()) == is_north)
}

test "if a loss ends in another alley, each row has just the ground where the machine was seen" (
  last_seen: Sighting,
  found: Sighting,
  pauses: Bool,
  is_weeded: Bool,
) {
  (row, every) = (each(2, 3), each(1s, 5s, 10s))
  (start, end) = (
    if last_seen.is_northward { -6.0 } else { 206.0 },
    if found.is_northward { 206.0 } else { -6.0 },
  )
  var drive = Drive.from(last_seen.x(1), start, every: every).work_to(last_seen.x(1), last_seen.y())
  lost_at = drive.end() - hours(0)
  drive = drive.stand(50s).reappear(10s, found.x(row), found.y())
  if pauses { drive = drive.stand(20s) }
  drive = drive.work_to(found.x(row), end).losing(lost_at + 1s, lost_at + 59s)
  if is_weeded { drive.lost.clear() }

  journey = drive.journey(block(3, 200.0))
  expect journey.passes.map(pass => pass.row + 1) == [1, row]
  expect journey.worked_in(1, 200) == last_seen.side(not last_seen.is_northward)
  expect journey.worked_in(row, 200) == found.side(found.is_northward)
}

test "a loss within one alley costs nothing, beside a stray or with the fixes near the trees" {
  drive = Drive.from(0.0, -5.0, every: 5s).work_to(0.0, 105.0)
  expect work_of(drive.with_stray(each(6, 14), each(7.0, -7.0), 0.0).losing(35s, 65s))
    == ["1: 0-100"]
  expect work_of(drive.shifted(0, 23, 3.0, 0.0).shifted(17, 6, 1.0, 0.0).losing(50s, 80s))
    == ["1: 0-100"]
}

test "many short losses among scattered fixes cost no work" {
  var drive = Drive.from(7.0, -10.0, every: 1s).work_to(7.0, 110.0).jittered(1.5, each(0..20))
  for second in 1..120 by 3 { drive = drive.losing(1s * second, 1s * second) }
  expect work_of(drive) == ["2: 0-100"]
}

test "a logger that's a few seconds uneven has no losses" {
  var drive = Drive.from(7.0, -10.0, every: 1s).work_to(7.0, 390.0).jittered(2.0, each(0..20))
  drive.fixes.retain(fix => (fix.time - hours(0)).seconds() % 15 is 0 | 3 | 9 | 13)
  expect work_of(drive, 380.0) == ["2: 0-380"]
}

test "a loss that ends in the headland can finish a pass, but can't make one" {
  up = Drive.from(0.0, -5.0, every: 5s).work_to(0.0, 105.0)
  drive = up.work_to(7.0, 105.0).work_to(7.0, -5.0)
  expect work_of(drive.losing(80s, 115s)) == ["1: 0-100", "2: 0-100"]

  paused = Drive.from(0.0, 105.0, every: 5s).coast_to(0.0, 55.0).work_to(0.0, 50.0)
  turned = paused.work_to(0.0, 51.0).work_to(0.0, 52.0).reappear(55s, 7.0, 103.0)
  expect work_of(turned.work_to(7.0, -5.0)) == ["1:", "2: 0-100"]
}

test "the way between two alleys is no work if a burst hides it" {
  drive = Drive.from(0.0, -5.0, every: 5s).work_to(0.0, 90.0).work_to(7.0, 90.0).work_to(7.0, -5.0)
  expect work_of(drive.with_burst(16, 7, 0.0, 300.0)) == ["1: 0-70", "2: 0-80"]
}

// Whether any pass worked each metre of a row, whose name is `row`.
fn Journey.worked_in(self, row: Int, length: Size) -> List<Bool> {
  in_row = @passes.filter(pass => pass.row == row - 1)
  List.filled_by(length, metre => in_row.any(pass => pass.worked[metre] is not none))
}

// Bad fixes may all be off alike, all give one place, or each be somewhere else.
type Fault = shifted | stuck | scattered

// `reach` is from 80 m to 8,000 km, in powers of ten.
data Burst { fault: Fault, bearing: Degrees, reach: Power, seed: Int }
type Degrees = Int where 0 <= it < 360
type Power = Int where 0 <= it <= 5

fn Burst.spoil(self, edit fixes: [Fix]) {
  var rng = random.new(@seed)
  angle = F64(@bearing).to_radians()
  error = Point { x: angle.sin(), y: angle.cos() } * (80.0 * F64(10.pow(@reach)))
  start = fixes[0].point
  for edit fix in fixes {
    fix.point = match @fault {
      :shifted => fix.point + error
      :stuck => start + error
      :scattered => fix.point + error * (1.0 + rng.float()) * F64(rng.below(2) * 2 - 1)
    }
  }
}

test "wherever a burst is thrown, ground is worked just if it's on from one good fix to the next" (
  burst: Burst,
  begins: Second,
  lasts: Second,
  off_from: Second,
  off_for: Second,
) {
  // The fix at `at` is at y = (at - 1) * every.
  every = each(1, 2, 5, 10)
  var drive = Drive.from(0.0, -F64(every), every: 1s * every).work_to(0.0, 210.0)
  for edit fix in drive.fixes[off_from * 2 / every..].first_items(off_for / every) {
    fix.is_working = false
  }

  before = 1 + begins / every
  after = before + 2 + lasts % (60 / every - 1)
  burst.spoil(edit drive.fixes[before + 1..after])

  expected = List.filled_by(200, metre => {
    at = 1 + metre / every
    lines = if before <= at < after {
      drive.fixes[before..=after]
    } else {
      drive.fixes[at..=at + 1]
    }

    lines.all(fix => fix.is_working)
  })

  journey = drive.journey(block(3, 200.0))
  expect journey.worked_in(1, 200) == expected
  expect journey.passes.map(pass => (Int(pass.row), pass.basis)) == [(0, Basis.position)]
  expect journey.strays == after - before - 1
}

test "scattered fixes that happen to bunch up aren't taken for the machine's return" {
  var drive = Drive.from(0.0, -2.0).work_to(0.0, 210.0)
  drive.fixes[1].is_working = false
  Burst { fault: :scattered, bearing: 146, reach: 0, seed: 150 }.spoil(edit drive.fixes[2..30])
  expect work_of(drive, 200.0) == ["1: 58-200"]
}

test "a burst may leave a short row with just two good fixes" {
  drive = Drive.from(0.0, -9.0, every: 5s).work_to(0.0, 51.0)
  expect work_of(drive.with_burst(3, 6, 0.0, 300.0), 40.0) == ["1: 0-40"]
}

// Some seconds with no good position. The lines in them are lost, or have bad fixes.
data Spell { is_lost: Bool, length: Brief }
type Brief = Int where 1 <= it <= 45
type Spells = List<Spell> where it.size <= 5

test "over a minute between good positions is one gap, whatever lies among its lost lines" (
  burst: Burst,
  spells: Spells,
) {
  every = each(1, 2, 5)

  // The machine passes y at y + 10 seconds. It's last seen at 40 m, and its next line is lost.
  var drive = Drive.from(0.0, -10.0, every: 1s * every).work_to(0.0, 350.0)
  before = 50 / every
  var after = before + 2, bad = 0
  var lost: List<(Int, Int)> = [(before + 1, before + 1)]
  for spell in spells {
    count = spell.length.ceil_div(every)
    if spell.is_lost or (bad + count + 2) * every > 60 {
      lost.push((after, after + count - 1))
    } else {
      // Any nearer, and the machine could have driven there while it was lost.
      Burst { ..burst, reach: max(burst.reach, 1) }.spoil(edit drive.fixes[after..after + count])
      bad += count
    }

    after += count
  }

  for (first, last) in lost {
    drive = drive.losing(1s * (first * every), 1s * (last * every))
  }

  (from, to) = (before * every - 10, after * every - 10)
  is_gap = to - from > 60
  journey = drive.journey(block(3, 340.0))
  expect journey.worked_in(1, 340) == List.filled_by(340, at => not (is_gap and from <= at < to))
  expect (journey.gaps, journey.strays) == (Int(is_gap), bad)
}

test "a fix that's too far aside to be in the pass doesn't hide a loss of over a minute" {
  drive = Drive.from(0.0, -5.0, every: 5s).work_to(0.0, 105.0).with_stray(12, -14.0, 0.0)
  expect work_of(drive.losing(30s, 55s).losing(65s, 90s)) == ["1: 0-20 90-100"]
}

test "with no lost line between them, a pass carries on across a stray, however long that takes" {
  drive = Drive.from(0.0, -20.0, every: 40s).work_to(0.0, 420.0).with_stray(5, 900.0, 900.0)
  expect work_of(drive, 400.0) == ["1: 0-400"]
  expect drive.journey(block(3, 400.0)).gaps == 0
}

// Drives up row 1 of 380 m, but crosses to row 2 between `from` and `to`.
fn crossing(from: F64, to: F64, every: Duration = 2s) -> Drive {
  Drive.from(0.0, -6.0, every: every).work_to(0.0, from).work_to(7.0, to).work_to(7.0, 386.0)
}

// Each pass as its row, its basis and its other row.
fn doubts_of(drive: Drive) -> List<Text> {
  drive.journey(block(3, 380.0)).passes
    .map(pass => "{pass.row + 1} {pass.basis.name} {pass.rival_row.map(row => row + 1) else 0}")
}

test "a machine that crosses to the next row works a part of each, and both are doubtful" {
  // The move across, from 189 m to 194 m, counts in neither.
  expect work_of(crossing(189.0, 194.0, 10s), 380.0) == ["1: 0-189", "2: 194-380"]
  expect doubts_of(crossing(189.0, 194.0, 10s)) == ["1 doubtful 2", "2 doubtful 1"]
}

test "wherever a machine crosses, neither row gets ground that was driven in the other" {
  from = each(44.0, 77.0, 185.0, 260.0, 325.0)
  to = from + each(0.0, 8.0, 20.0)
  drive = crossing(from, to, each(1s, 4s, 10s)).jittered(each(0.0, 0.7), 1)
  expect doubts_of(drive) == ["1 doubtful 2", "2 doubtful 1"]

  // Ground within 12 m of the crossing may count in neither row, and within 2 m in either.
  passes = drive.journey(block(3, 380.0)).passes
  for metre in 0..380 {
    (in_first, in_second) =
      (passes[0].worked[metre] is not none, passes[1].worked[metre] is not none)
    if F64(metre) < from - 2.0 {
      expect not in_second and (in_first or F64(metre) > from - 12.0)
    }

    if F64(metre) > to + 2.0 {
      expect not in_first and (in_second or F64(metre) < to + 12.0)
    }
  }
}

test "a crossing during a loss is doubtful" {
  expect doubts_of(crossing(190.0, 198.0).losing(180s, 220s)) == ["1 doubtful 2", "2 doubtful 1"]
}

test "no stray hides a crossing" {
  drive = crossing(190.0, 198.0, 10s)
  (east, north) = each((7.0, 0.0), (-7.0, 0.0), (0.0, 14.0), (3000.0, 0.0))
  expect doubts_of(drive.with_stray(each(0..drive.fixes.size), east, north))
    == ["1 doubtful 2", "2 doubtful 1"]
}

fn detour(x: F64, length: F64) -> Drive {
  Drive.from(0.0, -6.0, every: 5s)
    .work_to(0.0, 100.0)
    .reappear(5s, x, 105.0)
    .work_to(x, 100.0 + length)
    .reappear(5s, 0.0, 105.0 + length)
    .work_to(0.0, 386.0)
}

test "a detour leaves a hole in the row, unless it's as short as a burst of bad fixes" {
  expect work_of(detour(7.0, 60.0), 380.0) == ["1: 0-100", "2: 105-160", "1: 165-380"]
  expect work_of(detour(-7.0, 60.0), 380.0) == ["1: 0-100", "1: 165-380"]
  expect work_of(detour(7.0, 10.0), 380.0) == ["1: 0-380"]
}

test "a detour of 24 m cuts a pass into three doubtful ones" {
  drive = Drive.from(0.0, -6.0).work_to(0.0, 104.0).work_to(7.0, 104.0).work_to(7.0, 128.0)
  expect doubts_of(drive.work_to(0.0, 128.0).work_to(0.0, 386.0))
    == ["1 doubtful 2", "2 doubtful 1", "1 doubtful 2"]
}

test "a detour that's two rows away leaves a hole in the row, however soon the machine is back" {
  drive = Drive.from(0.0, -6.0).work_to(0.0, 100.0).work_to(14.0, 100.0).work_to(14.0, 180.0)
  expect work_of(drive.work_to(0.0, 180.0).work_to(0.0, 386.0).at_speed(2), 380.0)
    == ["1: 0-100", "3: 100-180", "1: 180-380"]
}

test "wherever a detour of 20 m or more begins, its ground counts only where it was driven" {
  (x, length, every) = (each(7.0, 14.0, -7.0), each(20, 24, 28, 36, 60), each(1s, 2s, 5s))
  for from in 100..130 {
    to = from + length
    drive = Drive.from(0.0, -6.0, every: every)
      .work_to(0.0, F64(from))
      .work_to(x, F64(from))
      .work_to(x, F64(to))
      .work_to(0.0, F64(to))
      .work_to(0.0, 386.0)
    passes = drive.journey(block(3, 380.0)).passes

    // Ground within one fix of the move across may count in either row, or in neither.
    for metre in 0..380 {
      if (metre - from).abs() <= 5 or (metre - to).abs() <= 5 { continue }
      driven: List<F64> = if not from < metre < to { [0.0] } else if x > 0.0 { [x] } else { [] }
      expect passes.filter(pass => pass.worked[metre] is not none).map(pass => 7.0 * F64(pass.row))
        == driven
    }
  }
}

test "fixes that drift slowly into the next row leave the pass whole, but doubtful" {
  expect work_of(crossing(220.0, 360.0, 5s), 380.0) == ["1: 0-380"]
  expect doubts_of(crossing(220.0, 360.0, 5s)) == ["1 doubtful 2"]
}

test "fixes that drift into the next row during a stop leave the pass whole, but doubtful" {
  stop = each(100.0, 300.0)
  drive =
    Drive.from(0.0, -6.0).work_to(0.0, stop).stand(10m).reappear(2s, 7.0, stop).work_to(7.0, 386.0)
  expect doubts_of(drive) == if stop == 100.0 { ["2 doubtful 1"] } else { ["1 doubtful 2"] }
}

test "widely scattered fixes are no crossing" {
  drive = Drive.from(7.0, -6.0, every: each(2s, 10s)).work_to(7.0, 386.0)
  expect work_of(drive.jittered(2.0, each(0..50)), 380.0) == ["2: 0-380"]
}

test "each metre has the time that the machine passed it" {
  drive = Drive.from(0.0, 110.0, every: 10s).work_to(0.0, 50.0).stand(2h).work_to(0.0, -10.0)
  [pass] = drive.journey(block(3)).passes else panic("one pass")
  expect [99, 50, 49].map(metre => pass.worked[metre].map(time => (time - hours(0)).seconds()))
    == [10, 59, 7260]
  expect not pass.is_forward
}

test "strays, gaps and work outside the rows are counted" {
  drive = Drive.from(0.0, -6.0).work_to(0.0, 106.0).with_stray(9, 50.0, 0.0)
  journey =
    drive.reappear(1h, 500.0, 0.0).work_to(500.0, 120.0).coast_to(500.0, 200.0).journey(block(3))
  expect (journey.passes.size, journey.strays, journey.gaps) == (1, 1, 1)
  expect 120s <= journey.time_astray <= 132s  // and at most the 12 m of headland
}

test "work outside the rows goes by lost lines' signals, but only between positions with no gap" {
  drive = Drive.from(500.0, 0.0).work_to(500.0, 40.0).coast_to(500.0, 50.0).work_to(500.0, 200.0)
  expect drive.journey(block(3)).time_astray == 188s
  expect drive.losing(20s, 70s).journey(block(3)).time_astray == 188s
  expect drive.losing(100s, 160s).journey(block(3)).time_astray == 124s
  expect drive.losing(180s, 200s).losing(0s, 10s).journey(block(3)).time_astray == 154s
}

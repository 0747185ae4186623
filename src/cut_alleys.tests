// Drives through blocks whose alleys are cut into several rows, and through the same blocks uncut.
import ./choice { Basis }
import ./layout
import ./orchard { Drive, block, rows_csv }

// A row of the alley at x = 7 * `alley`, which lies from y = `south` to `north`.
data PlacedRow { alley: Int, south: Int, north: Int, points_south: Bool = false }

fn PlacedRow.ends(self) -> (F64, F64, F64, F64) {
  (x, south, north) = (7.0 * F64(@alley), F64(@south), F64(@north))
  if @points_south { (x, north, x, south) } else { (x, south, x, north) }
}

fn layout_of(parts: [PlacedRow]) -> layout.Layout {
  layout.read(rows_csv(parts.map(part => part.ends())))
}

// An alley of 300 m may be cut at 100 m, at 200 m, or at both. Each cut takes out `width` metres.
data Cuts { first: Bool, second: Bool, width: Width, points_south: [Bool; 3] }
type Width = Int where 0 <= it <= 70

fn Cuts.parts(self, alley: Int) -> List<PlacedRow> {
  var parts = List<PlacedRow>(), south = 0
  for (is_cut, north) in [(@first, 100), (@second, 200), (true, 300)] {
    if not is_cut { continue }
    parts.push(PlacedRow { alley, south, north, points_south: @points_south[parts.size] })
    south = north + @width
  }

  parts
}

// A machine drives all of an alley, with its fixes so many steps of 0.3 m to the east.
data Lane { alley: AlleyIndex, drift: Drift }
type AlleyIndex = Int where 0 <= it <= 3
type Drift = Int where -16 <= it <= 16
type Lanes = List<Lane> where 1 <= it.size <= 4

test "a drive along cut alleys is settled as along whole ones, and counts in every part" (
  cuts: [Cuts; 3],
  lanes: Lanes,
) {
  var parts: List<PlacedRow> = [PlacedRow { alley: 0, south: 0, north: 300 }]
  for at, cut in cuts { parts += cut.parts(at + 1) }

  // No two passes are equally far off, so no tie decides which is settled first.
  xs = List.filled_by(lanes.size, at => {
    7.0 * F64(lanes[at].alley) + 0.3 * F64(lanes[at].drift) + 0.02 * F64(at + 1)
  })

  drive = Drive.up_and_down(xs, every: each(2s, 5s), length: 300.0)
  var expected = List<(PlacedRow, Bool, Basis, Int?, Int)>()
  for pass in drive.journey(block(4, 300.0)).passes {
    driven = parts.filter(part => part.alley == pass.row)
    for part in if pass.is_forward { driven } else { driven.reversed() } {
      rival = pass.rival_row.map(row => Int(row))
      is_forward = pass.is_forward != part.points_south
      expected.push((part, is_forward, pass.basis, rival, part.north - part.south))
    }
  }

  expect expected == drive.journey(layout_of(parts)).passes.map(pass => {
    rival = pass.rival_row.map(row => parts[row].alley)
    (parts[pass.row], pass.is_forward, pass.basis, rival, pass.metres_worked())
  })
}

// Rows 1 and 2 are 200 m long. The third alley is cut from 80 m to 120 m, into rows 3 and 4.
fn pond_rows() -> List<(F64, F64, F64, F64)> {
  [
    (0.0, 0.0, 0.0, 200.0),
    (7.0, 0.0, 7.0, 200.0),
    (14.0, 0.0, 14.0, 80.0),
    (14.0, 120.0, 14.0, 200.0),
  ]
}

// Each pass as its row's name, its basis and the metres that it worked.
fn passes_of(drive: Drive, rows: [(F64, F64, F64, F64)] = pond_rows()) -> List<Text> {
  drive.journey(layout.read(rows_csv(rows))).passes
    .map(pass => "{pass.row + 1} {pass.basis.name} {pass.metres_worked()}")
}

// Works row 2, and turns into the third alley with its fixes nearer to row 2.
fn settled_by_turn(every: Duration = 1s) -> Drive {
  Drive.from(5.2, 205.0, every: every).work_to(5.2, -5.0).work_to(10.3, -5.0)
}

test "each part of a cut alley needs a pass's least travel" {
  expect passes_of(settled_by_turn().work_to(10.3, 130.0))[1..] == ["3 turn 80"]
  expect passes_of(settled_by_turn().work_to(10.3, 140.0))[1..] == ["3 turn 80", "4 turn 20"]
}

test "an alley's part gets its pass though it's short, out of line, or has no fix beside it" {
  var rows = pond_rows()
  rows[3] = (14.3, 121.0, 14.0, 129.0)
  rows.push((13.6, 170.0, 14.0, 200.0))
  drive = settled_by_turn(each(1s, 15s)).work_to(10.3, 205.0)
  expect passes_of(drive, rows)[1..] == ["3 turn 80", "4 turn 8", "5 turn 30"]
}

test "an alley's part gets its pass though its own fixes have drifted out of its reach" {
  drive = settled_by_turn().work_to(8.0, 205.0)
  expect passes_of(drive)[1..] == ["3 turn 80", "4 turn 80"]
}

test "going round an alley's cut casts no doubt, and work in the next alley counts there" {
  x = each(7.0, 0.0, 21.0, 40.0)
  drive = Drive.from(14.0, -5.0).work_to(14.0, 83.0).work_to(x, 83.0).work_to(x, 117.0)
  passes = passes_of(drive.work_to(14.0, 117.0).work_to(14.0, 205.0))
  expect (passes.first(), passes.last()) == (some("3 position 80"), some("4 position 80"))
  expect passes[1..passes.size - 1].map(pass => pass[..1].to_int())
    == if x == 7.0 { [2] } else if x == 0.0 { [1] } else { [] }
}

test "a pass carries on across a loss from one part of a cut alley to the other" {
  var drive = Drive.from(14.0, -5.0).work_to(14.0, 205.0).losing(77s, 133s)
  expect passes_of(drive) == ["3 position 80", "4 position 80"]

  // The loss runs from 71 m to 129 m, and none of it is work if one of its lines is off.
  drive.lost[10].is_working = false
  expect passes_of(drive) == ["3 position 71", "4 position 71"]
}

test "both parts count if the way round a narrow cut leaves their reach, but not the next row's" {
  var rows = pond_rows()
  rows[3] = (14.0, 88.0, 14.0, 200.0)
  drive = settled_by_turn().work_to(10.3, 81.0).work_to(-3.0, 81.0).work_to(-3.0, 87.0)
  expect passes_of(drive.work_to(10.3, 87.0).work_to(10.3, 205.0), rows)[1..]
    == ["3 turn 80", "4 turn 112"]
}

// Drives through blocks whose alleys are cut into several rows, and through the same blocks uncut.
import ./choice { Basis }
import ./layout
import ./logs { Machine, MachineLog }
import ./orchard { Drive, block, rows_csv }
import ./passes { Journey, Pass }

// A row of the alley at x = 7 * `alley`, which lies from y = `south` to `north`.
data Part { alley: Int, south: Int, north: Int, points_south: Bool = false }

fn Part.ends(self) -> (F64, F64, F64, F64) {
  (x, south, north) = (7.0 * F64(@alley), F64(@south), F64(@north))
  if @points_south { (x, north, x, south) } else { (x, south, x, north) }
}

fn passes_in(ranch: layout.Layout, drive: Drive) -> List<Pass> {
  log = MachineLog { machine: Machine { name: "A", step: :shake }, fixes: drive.fixes }
  Journey.of(log, ranch).passes
}

fn layout_of(parts: [Part]) -> layout.Layout {
  layout.read(rows_csv(parts.map(part => part.ends())))
}

// An alley of 300 m may be cut at 100 m, at 200 m, or at both. Each cut takes out `width` metres.
data Cuts { first: Bool, second: Bool, width: Width, points_south: [Bool; 3] }
type Width = Int where 0 <= it <= 70

fn Cuts.parts(self, alley: Int) -> List<Part> {
  var parts = List<Part>(), south = 0
  for (is_cut, north) in [(@first, 100), (@second, 200), (true, 300)] {
    if not is_cut { continue }
    parts.push(Part { alley, south, north, points_south: @points_south[parts.size] })
    south = north + @width
  }

  parts
}

// A machine drives all of an alley, with its fixes so many steps of 0.3 m to the east.
data Leg { alley: Alley, drift: Drift }
type Alley = Int where 0 <= it <= 3
type Drift = Int where -16 <= it <= 16
type Legs = List<Leg> where 1 <= it.size <= 4

test "a drive along cut alleys is settled as along whole ones, and counts in every part" (
  cuts: [Cuts; 3],
  legs: Legs,
) {
  var parts: List<Part> = [Part { alley: 0, south: 0, north: 300 }]
  for at, cut in cuts { parts += cut.parts(at + 1) }

  // No two passes are equally far off, so no tie decides which is settled first.
  xs = List.filled_by(legs.size, at => {
    7.0 * F64(legs[at].alley) + 0.3 * F64(legs[at].drift) + 0.02 * F64(at + 1)
  })

  var drive = Drive.from(xs[0], -5.0, every: each(2s, 5s))
  for at, x in xs {
    (from, to) = if at % 2 == 0 { (-5.0, 305.0) } else { (305.0, -5.0) }
    drive = drive.work_to(x, from).work_to(x, to)
  }

  var expected = List<(Part, Bool, Basis, Int?, Int)>()
  for pass in passes_in(block(4, 300.0), drive) {
    driven = parts.filter(part => part.alley == pass.row)
    for part in if pass.is_forward { driven } else { driven.reversed() } {
      rival = pass.rival_row.map(row => Int(row))
      is_forward = pass.is_forward != part.points_south
      expected.push((part, is_forward, pass.basis, rival, part.north - part.south))
    }
  }

  expect expected == passes_in(layout_of(parts), drive).map(pass => {
    rival = pass.rival_row.map(row => parts[row].alley)
    (parts[pass.row], pass.is_forward, pass.basis, rival, pass.metres_worked())
  })
}

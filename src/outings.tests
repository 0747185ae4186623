// Drives every short route through a block, and checks that the passes are those that were driven.
import ./layout
import ./orchard { Drive, rows_csv }

const rows = 5

// A machine drives the rows of `route`, up one and down the next. Lengths are in metres.
data Outing {
  route: List<Int>,
  length: Int,
  stagger: Int,   // how much further north each row lies than the one before it
  headland: Int,  // how far past the rows' ends it turns
  speed: Int = 1,
  drift: F64 = 0.0,       // how far east of the machine all of its fixes are
  stops: List<Int> = [],  // how far along each row it stands for five minutes, from south to north
}

fn routes(size: Int) -> List<List<Int>> {
  if size == 0 { return [[]] }
  routes(size - 1).flat_map(route => List.filled_by(rows, row => route + [Int(row)]))
}

// Where a row starts and ends.
fn Outing.place(self, row: Int) -> (F64, F64, F64, F64) {
  (7.0 * F64(row), F64(row * @stagger), 7.0 * F64(row), F64(row * @stagger + @length))
}

fn Outing.drive(self) -> Drive {
  margin = F64(@headland)
  (first_x, first_y, _, _) = @place(@route[0])
  var drive = Drive.from(first_x + @drift, first_y - margin)
  for at, row in @route {
    (x, south, _, north) = @place(row)
    (from, to, ahead) = if at % 2 == 0 { (south, north, 1.0) } else { (north, south, -1.0) }
    drive = drive.work_to(x + @drift, from - ahead * margin)
    for stop in if ahead > 0.0 { @stops } else { @stops.reversed() } {
      drive = drive.work_to(x + @drift, south + F64(stop)).stand(5m * @speed)
    }

    drive = drive.work_to(x + @drift, to + ahead * margin)
  }

  drive.at_speed(@speed)
}

// Each row that's driven has to get one whole pass, and no other row may get any.
fn Outing.check(self) {
  ranch = layout.read(rows_csv(List.filled_by(rows, row => @place(row))))
  expect @drive().journey(ranch).passes.map(pass => (Int(pass.row), pass.metres_worked()))
    == @route.map(row => (row, @length))
}

test "the passes are those that were driven, however soon the machine comes back to a row" {
  (length, stagger, headland, speed) = (each(30, 60), each(0, 3, 5), each(2, 6), each(1, 3))
  for route in routes(4) { Outing { route, length, stagger, headland, speed }.check() }
}

test "the passes are those that were driven, wherever a machine with drifting fixes stops" {
  (stagger, drift) = (each(0, 3, 5), each(2.0, -2.0))
  stops: List<Int> = [each(-4, 1, 4, 7, 20), 60 - each(-4, 1, 4, 7, 30)]
  for route in routes(2) {
    Outing { route, length: 60, stagger, headland: 6, drift, stops }.check()
  }
}

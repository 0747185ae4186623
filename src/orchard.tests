// Helpers for tests, which lay out rows and drive machines in metres.
import random
import ./layout { Layout }
import ./logs { Fix, Machine, MachineLog, Step }
import ./lost_lines { LostLines, Signal }
import ./passes { Journey }
import ./plane { Point }
import ./tracks

// 2026-08-01
pub fn hours(count: Int) -> Moment { Moment.from_seconds(1_785_542_400) + 1h * count }

// The orchard lies at latitude and longitude 0, where a degree of each is this many metres.
fn degrees(x: F64, y: F64) -> Text {
  "{(y / 110_574.276).to_fixed(9)},{(x / 111_319.491).to_fixed(9)}"
}

// Rows named 1, 2, 3 and so on, each from one (x, y) to another. The first has to start at (0, 0).
pub fn rows_csv(ends: [(F64, F64, F64, F64)]) -> Text {
  var text = "row,start_lat,start_lon,end_lat,end_lon\n"
  for at, (x, y, to_x, to_y) in ends {
    text.add("{at + 1},{degrees(x, y)},{degrees(to_x, to_y)}\n")
  }

  text
}

// Rows that run north, at x = 0, 7, 14 and so on.
pub fn block_csv(count: Size, length: F64 = 100.0) -> Text {
  rows_csv(List.filled_by(count, at => (7.0 * F64(at), 0.0, 7.0 * F64(at), length)))
}

// Adds a column of varieties to a layout. The rows take the names in turn.
pub fn planted(layout_csv: Str, varieties: [Text]) -> Text {
  lines = layout_csv.lines()
  var text = "{lines[0]},variety\n"
  for at, line in lines[1..] { text.add("{line},{varieties[at % varieties.size]}\n") }
  text
}

pub fn block(count: Size, length: F64 = 100.0) -> Layout { layout.read(block_csv(count, length)) }

// A machine that drives at 1 m/s, and logs exactly where it is.
pub data Drive { fixes: List<Fix>, every: Duration, lost: List<Signal> = [] }

pub fn Drive.from(x: F64, y: F64, time: Moment = hours(0), every: Duration = 2s) -> Drive {
  Drive { fixes: [Fix { time, point: Point { x, y }, is_working: true }], every }
}

fn Drive.last(self) -> Fix { @fixes[@fixes.size - 1] }

pub fn Drive.end(self) -> Moment { @last().time }

fn Drive.go(take self, to: Point, is_working: Bool) -> Drive {
  from = @last()
  steps =
    ((to - from.point).length() / @every.float_seconds()).ceil().to_int() else panic("too far")
  for step in 1..=steps {
    point = from.point.mix(to, F64(step) / F64(steps))
    @fixes.push(Fix { time: from.time + @every * step, point, is_working })
  }

  self
}

pub fn Drive.work_to(take self, x: F64, y: F64) -> Drive { @go(Point { x, y }, true) }

pub fn Drive.coast_to(take self, x: F64, y: F64) -> Drive { @go(Point { x, y }, false) }

// Works up and down a block, with one pass at each of `xs`, and turns `headland` metres past the
// rows' ends. `drifts` has the receiver's error in x at the start and at the end of each pass, and
// it changes steadily in between.
pub fn Drive.up_and_down(
  xs: [F64],
  drifts: List<F64> = [],
  time: Moment = hours(0),
  every: Duration = 2s,
  length: F64 = 100.0,
  headland: F64 = 5.0,
  is_on_in_turns: Bool = true,
) -> Drive {
  errors = if drifts.is_empty() { List.filled(xs.size + 1, 0.0) } else { drifts }
  (south, north) = (-headland, length + headland)
  var drive = Drive.from(xs[0] + errors[0], south, time, every)
  for at, x in xs {
    (from, to) = if at % 2 == 0 { (south, north) } else { (north, south) }
    drive = drive.go(Point { x: x + errors[at], y: from }, is_on_in_turns)
    drive = drive.work_to(x + errors[at + 1], to)
  }

  drive
}

// Works the rows of a block that have these names, and is off in the turns.
pub fn Drive.through(rows: [Int], time: Moment = hours(0), length: F64 = 100.0) -> Drive {
  xs = rows.map(row => 7.0 * F64(row - 1))
  Drive.up_and_down(xs, time: time, length: length, headland: 10.0, is_on_in_turns: false)
}

pub fn Drive.stand(take self, span: Duration) -> Drive {
  from = @last()
  for step in 1..=span / @every { @fixes.push(Fix { ..from, time: from.time + @every * step }) }
  self
}

// The log falls silent for `span`, and takes up again at (x, y).
pub fn Drive.reappear(take self, span: Duration, x: F64, y: F64) -> Drive {
  @fixes.push(Fix { ..@last(), time: @last().time + span, point: Point { x, y } })
  self
}

// Keeps one fix in `stride`, from the one at `first` on, so that none need fall on a corner.
pub fn Drive.thinned(self, stride: Int, first: Int) -> Drive {
  fixes = List.filled_by((@fixes.size - first).ceil_div(stride), at => @fixes[first + at * stride])
  Drive { fixes, every: @every * stride }
}

// The same fixes, at `speed` metres a second.
pub fn Drive.at_speed(take self, speed: Int) -> Drive {
  start = @fixes[0].time
  for edit fix in @fixes { fix.time = start + (fix.time - start) / speed }
  Drive { fixes: @fixes, every: @every / speed }
}

// Moves each fix by a random error, whose standard deviation on each axis is `metres`.
pub fn Drive.jittered(take self, metres: F64, seed: Int) -> Drive {
  var rng = random.new(seed)
  for edit fix in @fixes {
    fix.point += Point { x: rng.normal(), y: rng.normal() } * metres
  }

  self
}

// Moves `count` fixes alike, from the one at `first` on, as drift or a lasting fault would.
pub fn Drive.shifted(take self, first: Int, count: Int, east: F64, north: F64) -> Drive {
  for edit fix in @fixes[first..first + count] { fix.point += Point { x: east, y: north } }
  self
}

pub fn Drive.with_stray(take self, at: Int, east: F64, north: F64) -> Drive {
  @shifted(at, 1, east, north)
}

// Some fixes leap away, and the rest of the log comes back.
pub fn Drive.with_burst(take self, first: Int, count: Int, east: F64, north: F64) -> Drive {
  require first > 0, first + count < @fixes.size

  @shifted(first, count, east, north)
}

// The fixes from `from` to `to` after the first one become lost lines. Call this last.
pub fn Drive.losing(take self, from: Duration, to: Duration) -> Drive {
  start = @fixes[0].time
  @lost += @fixes.filter(fix => from <= fix.time - start <= to).map(fix => fix.signal())
  @fixes.retain(fix => not from <= fix.time - start <= to)
  self
}

// The drive as the program has it once it's read, lost lines and all.
pub fn Drive.log(self, machine: Str = "A", step: Step = :shake) -> MachineLog {
  lost = LostLines.of(Map.of(@lost, signal => (signal.time, signal.is_working)))
  MachineLog { machine: Machine { name: machine, step }, fixes: @fixes, lost }
}

pub fn Drive.journey(self, ranch: Layout) -> Journey { Journey.of(@log(), ranch) }

// The indexes of the fixes whose positions aren't used.
pub fn Drive.bad_fixes(self) -> List<Int> {
  log = @log()
  [track] = tracks.split(log.fixes, log.lost) else panic("the drive has no gap")
  List.filled_by(@fixes.size, at => Int(at)).filter(at => not track.is_good(at))
}

pub const log_header = "machine,step,time,lat,lon,working\n"

pub fn Drive.csv(self, machine: Str, step: Step) -> Text {
  var text: Text = log_header
  for fix in @fixes {
    place = degrees(fix.point.x, fix.point.y)
    text.add("{machine},{step.name},{fix.time},{place},{Int(fix.is_working)}\n")
  }

  for signal in @lost {
    text.add("{machine},{step.name},{signal.time},,,{Int(signal.is_working)}\n")
  }

  text
}

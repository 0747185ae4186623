// Finds where a track runs along a row. A machine that seems to drive between two rows makes a run
// along each of them, and the module choice decides which is real.
import ./course { Course }
import ./layout { Layout, Position, Row, Side, reach }
import ./losses { Arrival }
import ./lost { LostLines }
import ./median { all_but_one_within, leeway, median }
import ./plane { Point, whole }
import ./tracks { Track }

// A trusted fix, as seen from one row. `fix` is its index in the track's fixes, and `arrival` is
// from the station before it.
pub data Station { fix: Size, position: Position, arrival: Arrival }

// A drive along one row in one direction. Its offsets are in centimetres to the row's left.
pub type Run {
  pub readonly row: Size,
  pub readonly spacing: Size,            // the row's, in centimetres
  pub readonly stations: List<Station>,  // from one turn to the next, so some may be past the ends
  pub readonly entry: End,
  pub readonly exit: End,
  pub readonly halfway: Moment,  // by distance, however long it stopped on either side
  // sampled by distance, so that a long stop doesn't outvote the rest
  pub readonly offsets: List<Int>,
  pub readonly offset: Int,
  pub readonly veer: Side?,  // where the fixes went, if they left this line between the turns
}
  // One stray fix can't drag the run away from where all of its other fixes are.
  claim every low: Int, high: Int {
    if all_but_one_within(@offsets, low, high) { low <= @offset <= high }
  }

// Where a run begins or ends. `drift` is how far off the fixes were there, if it's the right row.
// One fix could change that by `leeway` centimetres.
pub data End { time: Moment, along: F64, drift: Point, leeway: Int }

// These are in metres.
const shortest_run = 15.0  // well over the wander of a machine that's standing still
const sample_gap = 2.0
const end_zone = 30.0
const piece_length = 30.0  // twice the shortest run, so that a shorter dodge is outvoted

// A leg of up to this many fixes has no long stop in it, and no fix to spare.
const short_leg = 8

// Fixes that are no more than this many centimetres apart sideways bear each other out.
const agreement = 150

// After a longer time than this, the receiver's drift may have changed.
pub const drift_lasts = 3m

// Fixes may leave a row's side for this long, as in a turn, without ending a visit.
const longest_absence = 60s

// It takes more fixes in a row than this, out of a row's reach, to show that the machine left.
const most_out_of_reach = 2

pub fn find(track: Track, lost: LostLines, layout: Layout) -> List<Run> {
  var runs = List<Run>()
  for visit in visits(track, layout) {
    row = layout.rows[visit.row]
    for stations in stations_of(visit, track, lost, layout) {
      for (first, last) in legs(stations, least_travel(row)) {
        runs.append(runs_in(stations[first..=last], track, row, visit.row))
      }
    }
  }

  runs
}

fn least_travel(row: Row) -> F64 { min(shortest_run, F64(row.length) / 2.0) }

pub fn Run.is_forward(self) -> Bool { @exit.along > @entry.along }

// Whether too few fixes bear out the run's offset to outvote a stray.
pub fn Run.is_thin(self) -> Bool { @offsets.size < 3 or count_agreeing(@offsets, @offset) < 2 }

fn count_agreeing(offsets: [Int], offset: Int) -> Int {
  offsets.count(other => (other - offset).abs() <= agreement)
}

// A spell that a track spends beside a row. `first` and `last` are indexes in `trusted`.
data Visit { row: Size, first: Size, last: Size }

fn visits(track: Track, layout: Layout) -> List<Visit> {
  var found = List<Visit>(), latest = Map<Size, Size>()
  for at, fix_at in track.trusted {
    fix = track.fixes[fix_at]
    for row in layout.rows_beside(fix.point) {
      if latest.get(row) is some(visit_at) {
        edit visit = found[visit_at]
        absence = fix.time - track.trusted_fix(visit.last).time
        if at - visit.last <= 2 or absence <= longest_absence {
          visit.last = at
          continue
        }
      }

      latest[row] = found.size
      found.push(Visit { row, first: at, last: at })
    }
  }

  found
}

// Takes in two fixes on each side of the visit, so that work can be followed right to the row's
// ends, even if one is a stray. The reach widens past the ends, where a machine may already be
// turning away. Starts a new list wherever the machine went out of reach and came back.
fn stations_of(visit: Visit, track: Track, lost: LostLines, layout: Layout) -> List<List<Station>> {
  row = layout.rows[visit.row]
  var lists = List<List<Station>>(), latest: Size = 0, arrival = Arrival.followed
  for at in max(visit.first - 2, 0)..min(visit.last + 3, track.trusted.size) {
    here = Arrival.of(at, track, lost, row, layout)
    if Int(here) > Int(arrival) { arrival = here }

    position = row.locate(track.trusted_fix(at).point)
    past_end = max(max(-position.along, position.along - F64(row.length)), 0.0)
    if position.offset.abs() > reach + past_end { continue }
    if lists.is_empty() or at - latest > most_out_of_reach + 1 { lists.push([]) }
    lists[lists.size - 1].push(Station { fix: track.trusted[at], position, arrival })
    latest = at
    arrival = :followed
  }

  lists
}

// Splits the stations wherever the machine doubles back by more than `slack` metres. Returns the
// first and last index of each leg.
fn legs(stations: [Station], slack: F64) -> List<(Size, Size)> {
  var turns = List<Size>(), is_forward: Bool? = none, lowest: Size = 0, highest: Size = 0
  for at, station in stations {
    along = station.position.along
    if along > stations[highest].position.along { highest = at }
    if along < stations[lowest].position.along { lowest = at }

    if is_forward != false and stations[highest].position.along - along > slack {
      turns.push(highest)
      is_forward = false
      lowest = at
    } else if is_forward != true and along - stations[lowest].position.along > slack {
      turns.push(lowest)
      is_forward = true
      highest = at
    }
  }

  ends_forward = is_forward else return []
  turns.push(if ends_forward { highest } else { lowest })
  List.filled_by(turns.size - 1, at => (turns[at], turns[at + 1]))
}

// Cuts a leg wherever it crosses to another row, seen or unseen. The move across belongs to neither
// part.
fn runs_in(leg: [Station], track: Track, row: Row, row_at: Size) -> List<Run> {
  var runs = List<Run>(), first: Size = 0, came_from: Side? = none
  while first < leg.size {
    rest = in_one_alley(leg[first..])
    samples = sample(rest, row)
    (size, veer): (Int, Side?) = match course_of(samples, track, row) {
      :steady => (rest.size, unseen_crossing(rest, leg[first + rest.size..], row))
      :wanders(side) => (rest.size, some(side))
      :crosses(at, toward) => (rest.count(station => station.fix < samples[at].fix), some(toward))
    }

    if Run.of(rest[..size], veer else came_from, track, row, row_at) is some(run) { runs.push(run) }
    first += size
    came_from = veer?.opposite()
  }

  runs
}

// The first of these stations, up to any loss that ends in another alley.
fn in_one_alley(stations: [Station]) -> [Station] {
  next =
    stations[1..].find_where(station => station.arrival == :from_other_alley) else return stations
  stations[..=next]
}

// A machine that carries on the same way in another alley after a loss has crossed, and not turned.
fn unseen_crossing(before: [Station], after: [Station], row: Row) -> Side? {
  found = try after.first()
  travel = min(followed_travel(before), followed_travel(in_one_alley(after)))
  if travel <= least_travel(row) { return none }
  Side.of(found.offset() - before[before.size - 1].offset())
}

// A loss that takes a machine aside can finish a run at a row's end, but can't make one.
fn followed_travel(leg: [Station]) -> F64 {
  var travel = (leg[leg.size - 1].position.along - leg[0].position.along).abs()
  for at in 1..leg.size {
    if leg[at].arrival != :followed {
      travel -= (leg[at].position.along - leg[at - 1].position.along).abs()
    }
  }

  travel
}

// A step that comes with a long stop may be just the drift that built up meanwhile, so it's no cut.
fn course_of(samples: [Station], track: Track, row: Row) -> Course {
  [first, .., last] = samples else return :steady
  length = max((last.position.along - first.position.along).abs(), piece_length)
  piece_size = whole(F64(samples.size) * piece_length / length)
  match Course.of(offsets_of(samples), spacing_of(row), piece_size) {
    :crosses(at, toward) if has_long_stop(samples[at - 3..at + 3], track) =>
      :wanders(if at * 2 >= samples.size { toward } else { toward.opposite() })
    other => other
  }
}

fn has_long_stop(samples: [Station], track: Track) -> Bool {
  times = samples.map(station => track.fixes[station.fix].time)
  List.filled_by(times.size - 1, at => times[at + 1] - times[at]).any(wait => wait > drift_lasts)
}

fn spacing_of(row: Row) -> Size { whole(row.spacing() * 100.0) }

// Returns none for a leg that's too short, too far from the row, or that cuts across it.
fn Run.of(leg: [Station], veer: Side?, track: Track, row: Row, row_at: Size) -> Run? {
  if followed_travel(leg) <= least_travel(row) { return none }

  var samples = sample(leg, row)
  if samples.size < 3 { samples = try sparse_samples(leg, samples, track, row) }

  offsets = offsets_of(samples)
  offset = median(offsets)
  spacing = spacing_of(row)
  if offset.abs() > spacing * 3 / 4 { return none }

  // One or two samples say little about when the run began and ended.
  bounds = if samples.size < 3 { leg } else { samples[..] }
  entry = End.of(bounds[0], samples, track, row)
  exit = End.of(bounds[bounds.size - 1], samples.reversed(), track, row)

  // A stray beside a fix from the turn can pull one end aside, so the other samples can overrule.
  is_slanted = (exit.drift - entry.drift).length() > 1.5 + (exit.along - entry.along).abs() / 10.0
  if is_slanted and count_agreeing(offsets, offset) * 2 <= offsets.size { return none }
  halfway = time_halfway(bounds, track)
  Run { row: row_at, spacing, stations: leg, entry, exit, halfway, offsets, offset, veer }
}

// A time between the two middle stations.
fn time_halfway(stations: [Station], track: Track) -> Moment {
  middle = stations.size / 2
  (before, after) = (track.fixes[stations[middle - 1].fix], track.fixes[stations[middle].fix])
  before.time + (after.time - before.time) / 2
}

// A short row may have just one or two fixes beside it, and all the more so if one was a stray. The
// leg then counts if the fixes past the ends show that the machine drove through. Returns those of
// `beside` that can be believed.
fn sparse_samples(leg: [Station], beside: [Station], track: Track, row: Row) -> List<Station>? {
  (first, last) = (leg[0], leg[leg.size - 1])
  length = F64(row.length)
  travel = last.position.along.clamp(0.0, length) - first.position.along.clamp(0.0, length)
  missing = track.is_in_burst[first.fix..=last.fix].count(is_bad => not is_bad) - leg.size
  if leg.size < 3 or missing > 1 or travel.abs() <= least_travel(row) { return none }

  if offsets_of(beside) is [one, other] and (one - other).abs() <= agreement { return beside }

  // A stray alone mustn't make a pass, so one fix will do only if the leg runs from end to end.
  if travel.abs() < length { return none }
  [try beside.max_by(station => count_agreeing(offsets_of(leg), station.offset()))]
}

// Keeps a station each time that the machine has made some headway beside the row, or on a short
// leg all that are beside it.
fn sample(leg: [Station], row: Row) -> List<Station> {
  if leg.size <= short_leg {
    return leg.filter(station => row.is_beside(station.position))
  }

  sign = if leg[leg.size - 1].position.along > leg[0].position.along { 1.0 } else { -1.0 }
  var samples = List<Station>(), reached = -F64.infinity()
  for station in leg {
    headway = sign * station.position.along
    if row.is_beside(station.position) and headway >= reached + sample_gap {
      samples.push(station)
      reached = headway
    }
  }

  samples
}

fn Station.offset(self) -> Int { whole(@position.offset * 100.0 + 0.5) }

fn offsets_of(samples: [Station]) -> List<Int> { samples.map(station => station.offset()) }

// `samples` start at this end. At least three are used if there are that many, so that one can't
// decide the drift.
fn End.of(bound: Station, samples: [Station], track: Track, row: Row) -> End {
  along = bound.position.along
  near = samples.count(station => (station.position.along - along).abs() <= end_zone)
  offsets = offsets_of(samples.first_items(max(3, min(near, samples.size / 2))))
  drift = row.direction.perpendicular() * (F64(median(offsets)) / 100.0)
  End { time: track.fixes[bound.fix].time, along, drift, leeway: leeway(offsets) }
}

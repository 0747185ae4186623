// Finds where a track runs along an alley. A machine that seems to drive between two alleys makes a
// run along each of them, and the module choice decides which is real.
import ./alleys { Alley, Part }
import ./axes { Side, Span }
import ./course { Course }
import ./layout { Layout }
import ./median { all_but_one_within, leeway, median }
import ./plane { Point, whole }
import ./stations { Station, agree, count_agreeing, margin, offsets_of }
import ./stays
import ./tracks { Track }

// A drive along one alley in one direction. Its offsets are to the alley's left.
pub type Run {
  pub readonly alley: Size,
  pub readonly spacing_cm: Size,         // the alley's
  pub readonly portions: List<Portion>,  // one for each row, in the order that they were driven
  pub readonly entry: End,
  pub readonly exit: End,
  pub readonly halfway: Moment,  // by distance, however long it stopped on either side
  // sampled by distance, so that a long stop doesn't outvote the rest
  pub readonly offsets_cm: List<Int>,
  pub readonly offset_cm: Int,
  pub readonly veer: Side?,  // where the fixes went, if they left this line between the turns
}
  // One stray fix can't drag the run away from where all of its other fixes are.
  claim every low: Int, high: Int {
    if all_but_one_within(@offsets_cm, low, high) { low <= @offset_cm <= high }
  }

// As much of a run as lies along one row.
pub data Portion {
  part: Part,
  stations: List<Station>,  // some may be past the row's ends
  start: Moment,
  end: Moment,
  is_forward: Bool,  // from the row's start toward its end
}

// Where a run begins or ends. `drift` is how far off the fixes were there, if it's the right row.
// One fix could change that by `leeway_cm`.
pub data End { time: Moment, along: F64, drift: Point, leeway_cm: Int }

// These are in metres.
const shortest_run = 15.0  // well over the wander of a machine that's standing still
const sample_gap = 2.0
const end_zone = 30.0
const piece_length = 30.0  // twice the shortest run, so that a shorter dodge is outvoted

// A leg of up to this many fixes has no long stop in it, and no fix to spare.
const short_leg = 8

// After a longer time than this, the receiver's drift may have changed.
pub const drift_lasts = 3m

pub fn find(track: Track, layout: Layout) -> List<Run> {
  var runs = List<Run>()
  for stay in stays.find(track, layout) {
    for stations in stay.stations(track, layout) {
      for (first, last) in legs(stations, least_travel(extent_of(stations, stay.alley))) {
        runs.append(runs_in(stations[first..=last], stay.alley))
      }
    }
  }

  runs
}

fn least_travel(span: Span) -> F64 { min(shortest_run, span.length() / 2.0) }

// The parts of the alley that the stations come to, and the cuts between them, count as one row.
fn extent_of(stations: [Station], alley: Alley) -> Span {
  if alley.parts is [only] { return only.span }

  var reached = Span { from: F64.infinity(), to: -F64.infinity() }
  for station in stations {
    along = station.position.along
    reached = Span { from: min(reached.from, along), to: max(reached.to, along) }
  }

  found = alley.parts_in(reached)
  parts = if found.is_empty() { alley.parts[..1] } else { found }
  Span { from: parts[0].span.from, to: parts[parts.size - 1].span.to }
}

// Whether too few fixes bear out the run's offset to outvote a stray.
pub fn Run.is_thin(self) -> Bool {
  @offsets_cm.size < 3 or count_agreeing(@offsets_cm, @offset_cm) < 2
}

// Splits the stations wherever the machine doubles back by more than `slack` metres. Returns the
// first and last index of each leg.
fn legs(stations: [Station], slack: F64) -> List<(Size, Size)> {
  var turns = List<Size>(), is_forward: Bool? = none, lowest: Size = 0, highest: Size = 0
  for at, station in stations {
    along = station.position.along
    if along > stations[highest].position.along { highest = at }
    if along < stations[lowest].position.along { lowest = at }

    if is_forward != false and stations[highest].position.along - along > slack {
      turns.push(highest)
      is_forward = false
      lowest = at
    } else if is_forward != true and along - stations[lowest].position.along > slack {
      turns.push(lowest)
      is_forward = true
      highest = at
    }
  }

  ends_forward = is_forward else return []
  turns.push(if ends_forward { highest } else { lowest })
  List.filled_by(turns.size - 1, at => (turns[at], turns[at + 1]))
}

// Cuts a leg wherever it crosses to another row, seen or unseen. The move across belongs to neither
// part.
fn runs_in(leg: [Station], alley: Alley) -> List<Run> {
  var runs = List<Run>(), first: Size = 0, came_from: Side? = none
  while first < leg.size {
    rest = in_one_alley(leg[first..])
    span = extent_of(rest, alley)
    samples = sample(rest, span)
    (size, veer): (Int, Side?) = match course_of(samples, alley) {
      :steady => (rest.size, unseen_crossing(rest, leg[first + rest.size..], span))
      :wanders(side) => (rest.size, some(side))
      :crosses(at, toward) => {
        // There are no trees in a cut, so a swerve there casts no doubt.
        is_in_cut = samples[at - 1..=at].any(station => alley.past_ends(station.position) > 0.0)
        size_before = rest.count(station => station.fix < samples[at].fix)
        (size_before, if is_in_cut { none } else { some(toward) })
      }
    }

    found = Run.of(rest[..size], veer else came_from, alley)
    if found is some(run) { runs.push(run) }
    first += size
    came_from = veer?.opposite()
  }

  runs
}

// The first of these stations, up to any loss that ends in another alley.
fn in_one_alley(stations: [Station]) -> [Station] {
  next =
    stations[1..].find_where(station => station.arrival == :from_other_alley) else return stations
  stations[..=next]
}

// A machine that carries on the same way in another alley after a loss has crossed, and not turned.
fn unseen_crossing(before: [Station], after: [Station], span: Span) -> Side? {
  found = try after.first()
  travel = min(followed_travel(before), followed_travel(in_one_alley(after)))
  if travel <= least_travel(span) { return none }
  Side.of(found.offset_cm() - before[before.size - 1].offset_cm())
}

// A loss that takes a machine aside can finish a run at a row's end, but can't make one.
fn followed_travel(leg: [Station]) -> F64 {
  var travel = (leg[leg.size - 1].position.along - leg[0].position.along).abs()
  for at in 1..leg.size {
    if leg[at].arrival != :followed {
      travel -= (leg[at].position.along - leg[at - 1].position.along).abs()
    }
  }

  travel
}

// A step that comes with a long stop may be just the drift that built up meanwhile, so it's no cut.
fn course_of(samples: [Station], alley: Alley) -> Course {
  [first, .., last] = samples else return :steady
  length = max((last.position.along - first.position.along).abs(), piece_length)
  piece_size = whole(F64(samples.size) * piece_length / length)
  match Course.of(offsets_of(samples), alley.spacing_cm(), piece_size) {
    :crosses(at, toward) if has_long_stop(samples[at - 3..at + 3]) =>
      :wanders(if at * 2 >= samples.size { toward } else { toward.opposite() })
    other => other
  }
}

fn has_long_stop(samples: [Station]) -> Bool {
  times = samples.map(station => station.time)
  List.filled_by(times.size - 1, at => times[at + 1] - times[at]).any(wait => wait > drift_lasts)
}

// Returns none for a leg that's too short, too far from the alley, or that cuts across it.
fn Run.of(leg: [Station], veer: Side?, alley: Alley) -> Run? {
  span = extent_of(leg, alley)
  if followed_travel(leg) <= least_travel(span) { return none }

  var samples = sample(leg, span)
  if samples.size < 3 { samples = try sparse_samples(leg, samples, span) }

  offsets = offsets_of(samples)
  offset = median(offsets)
  spacing = alley.spacing_cm()
  if offset.abs() > spacing * 3 / 4 { return none }

  // One or two samples say little about when the run began and ended.
  bounds = if samples.size < 3 { leg } else { samples[..] }
  entry = End.of(bounds[0], samples, alley)
  exit = End.of(bounds[bounds.size - 1], samples.reversed(), alley)

  // A stray beside a fix from the turn can pull one end aside, so the other samples can overrule.
  is_slanted = (exit.drift - entry.drift).length() > 1.5 + (exit.along - entry.along).abs() / 10.0
  if is_slanted and count_agreeing(offsets, offset) * 2 <= offsets.size { return none }

  portions = portions_of(leg, alley.parts_in(span))
  if portions.is_empty() { return none }

  halfway = time_halfway(bounds)
  Run {
    alley: alley.index,
    spacing_cm: spacing,
    portions,
    entry,
    exit,
    halfway,
    offsets_cm: offsets,
    offset_cm: offset,
    veer,
  }
}

// Shares a leg out among the parts that it comes to. Each takes in a margin past any cut.
fn portions_of(leg: [Station], parts: [Part]) -> List<Portion> {
  is_ascending = leg[leg.size - 1].position.along > leg[0].position.along
  var portions = List<Portion>()
  for at, part in if is_ascending { copy parts } else { parts.reversed() } {
    (low, high) = (part.span.from, part.span.to)
    entered = leg.find_where(station => if is_ascending {
      station.position.along >= low
    } else {
      station.position.along <= high
    }) else continue

    left = leg.find_last_where(station => if is_ascending {
      station.position.along <= high
    } else {
      station.position.along >= low
    }) else continue

    from = if at == 0 { 0 } else { max(entered - margin, 0) }
    to = if at == parts.size - 1 { leg.size } else { min(left + 1 + margin, leg.size) }
    found = Portion.of(leg[from..to], part, is_ascending != part.is_reversed)
    if found is some(portion) { portions.push(portion) }
  }

  portions
}

// Returns none if the row has too little of the run for a pass.
fn Portion.of(stations: [Station], part: Part, is_forward: Bool) -> Portion? {
  samples = sample(stations, part.span)
  is_sparse = samples.size < 3
  travel = if is_sparse { travel_within(stations, part.span) } else { followed_travel(stations) }
  if travel <= least_travel(part.span) { return none }

  bounds = if is_sparse { stations } else { samples[..] }
  (start, end) = (bounds[0].time, bounds[bounds.size - 1].time)
  Portion { part, stations, start, end, is_forward }
}

fn travel_within(leg: [Station], span: Span) -> F64 {
  (first, last) = (leg[0].position.along, leg[leg.size - 1].position.along)
  (last.clamp(span.from, span.to) - first.clamp(span.from, span.to)).abs()
}

// A time between the two middle stations.
fn time_halfway(stations: [Station]) -> Moment {
  middle = stations.size / 2
  (before, after) = (stations[middle - 1], stations[middle])
  before.time + (after.time - before.time) / 2
}

// A short row may have just one or two fixes beside it, and all the more so if one was a stray. The
// leg then counts if the fixes past the ends show that the machine drove through. Returns those of
// `beside` that can be believed.
fn sparse_samples(leg: [Station], beside: [Station], span: Span) -> List<Station>? {
  travel = travel_within(leg, span)
  missing = leg[1..].sum(station => Int(station.passed_over))
  if leg.size < 3 or missing > 1 or travel <= least_travel(span) { return none }

  if offsets_of(beside) is [one, other] and agree(one, other) { return beside }

  // A stray alone mustn't make a pass, so one fix will do only if the leg runs from end to end.
  if travel < span.length() { return none }
  [try beside.max_by(station => count_agreeing(offsets_of(leg), station.offset_cm()))]
}

// Keeps a station each time that the machine has made some headway beside the row, or on a short
// leg all that are beside it.
fn sample(leg: [Station], span: Span) -> List<Station> {
  if leg.size <= short_leg {
    return leg.filter(station => span.is_beside(station.position))
  }

  sign = if leg[leg.size - 1].position.along > leg[0].position.along { 1.0 } else { -1.0 }
  var samples = List<Station>(), reached = -F64.infinity()
  for station in leg {
    headway = sign * station.position.along
    if span.is_beside(station.position) and headway >= reached + sample_gap {
      samples.push(station)
      reached = headway
    }
  }

  samples
}

// `samples` start at this end. At least three are used if there are that many, so that one can't
// decide the drift.
fn End.of(bound: Station, samples: [Station], alley: Alley) -> End {
  along = bound.position.along
  near = samples.count(station => (station.position.along - along).abs() <= end_zone)
  offsets = offsets_of(samples.first_items(max(3, min(near, samples.size / 2))))
  drift = alley.direction.perpendicular() * (F64(median(offsets)) / 100.0)
  End { time: bound.time, along, drift, leeway_cm: leeway(offsets) }
}

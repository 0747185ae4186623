// Finds where a track runs along an alley. A machine that seems to drive between two alleys makes a
// run along each of them, and the module choice decides which is real.
import ./alleys { Alley, Part }
import ./axes { Side, Span }
import ./course { Course }
import ./layout { Layout }
import ./legs { Leg, least_travel }
import ./median { all_but_one_within, leeway, median }
import ./plane { Point, whole }
import ./samples { Samples, quorum }
import ./stations { Station, count_agreeing, margin, offsets_of }
import ./stays
import ./tracks { Track }

// A drive along one alley in one direction. Its offsets are to the alley's left.
pub type Run {
  pub readonly alley: Size,
  pub readonly spacing_cm: Size,         // the alley's
  pub readonly portions: List<Portion>,  // one for each row, in the order that they were driven
  pub readonly entry: End,
  pub readonly exit: End,
  pub readonly halfway: Moment,  // by distance, however long it stopped on either side
  pub readonly offsets_cm: List<Int>,  // of its samples
  pub readonly offset_cm: Int,  // their median
  pub readonly veer: Side?,  // where the fixes went, if they left this line between the turns
}
  // One stray fix can't drag the run away from where all of its other fixes are.
  claim every low: Int, high: Int {
    if all_but_one_within(@offsets_cm, low, high) { low <= @offset_cm <= high }
  }

// As much of a run as lies along one row.
pub data Portion {
  part: Part,
  stations: List<Station>,  // some may be past the row's ends
  start: Moment,
  end: Moment,
  is_forward: Bool,  // from the row's start toward its end
}

// Where a run begins or ends. `drift` is how far off the fixes were there, if it's the right row.
// One fix could change that by `leeway_cm`.
pub data End { time: Moment, along: F64, drift: Point, leeway_cm: Int }

// These are in metres.
const end_zone = 30.0    // the samples this near to an end give its drift
const end_scatter = 1.5  // the two ends' drifts may differ by this much, however short the run
const travel_per_metre_of_drift = 10.0
const piece_length = 30.0  // twice the shortest pass, so that a shorter dodge is outvoted

// After a longer time than this, the receiver's drift may have changed.
pub const drift_lasts = 3m

pub fn find(track: Track, layout: Layout) -> List<Run> {
  var runs = List<Run>()
  for stay in stays.find(track, layout) {
    for stations in stay.stations(track, layout) {
      for leg in legs.between_turns(stations, stay.alley) { runs.append(runs_in(leg)) }
    }
  }

  runs
}

// Whether too few fixes bear out the run's offset to outvote a stray.
pub fn Run.is_thin(self) -> Bool {
  @offsets_cm.size < quorum or count_agreeing(@offsets_cm, @offset_cm) < 2
}

// Cuts a leg wherever it crosses to another row, seen or unseen. The move across belongs to neither
// part.
fn runs_in(leg: Leg) -> List<Run> {
  var runs = List<Run>(), rest = leg, came_from: Side? = none
  while rest.size() > 0 {
    (size, veer) = first_crossing(rest)
    if Run.of(rest.slice(0, size), veer else came_from) is some(run) { runs.push(run) }
    rest = rest.slice(size, rest.size())
    came_from = veer?.opposite()
  }

  runs
}

// How many stations come before the leg's first crossing, or its end, and the side that they
// leave for.
fn first_crossing(leg: Leg) -> (Size, Side?) {
  seen = in_one_alley(leg)
  span = seen.extent()
  samples = Samples.of(seen, span).stations
  match course_of(samples, leg.alley) {
    :steady => (seen.size(), unseen_crossing(seen, leg.slice(seen.size(), leg.size()), span))
    :wanders(side) => (seen.size(), some(side))
    :crosses(at, toward) => {
      // There are no trees in an alley's cut, so a swerve there casts no doubt.
      is_in_cut = samples[at - 1..=at].any(station => leg.alley.past_ends(station.position) > 0.0)
      size = seen.stations.count(station => station.fix < samples[at].fix)
      (size, if is_in_cut { none } else { some(toward) })
    }
  }
}

// The start of the leg, up to any loss that ends in another alley.
fn in_one_alley(leg: Leg) -> Leg {
  next =
    leg.stations[1..].find_where(station => station.arrival == :from_other_alley) else return leg
  leg.slice(0, next + 1)
}

// A machine that carries on the same way in another alley after a loss has crossed, and not turned.
fn unseen_crossing(before: Leg, after: Leg, span: Span) -> Side? {
  if after.size() == 0 { return none }
  travel = min(before.followed_travel(), in_one_alley(after).followed_travel())
  if travel <= least_travel(span) { return none }
  Side.of(after.first().offset_cm() - before.last().offset_cm())
}

// A step that comes with a long stop may be just the drift that built up meanwhile, so it's no cut.
fn course_of(samples: [Station], alley: Alley) -> Course {
  [first, .., last] = samples else return :steady
  length = max((last.position.along - first.position.along).abs(), piece_length)
  piece_size = whole(F64(samples.size) * piece_length / length)
  match Course.of(offsets_of(samples), alley.spacing_cm(), piece_size) {
    :crosses(at, toward) if has_long_stop(samples[at - 3..at + 3]) =>
      :wanders(if at * 2 >= samples.size { toward } else { toward.opposite() })
    other => other
  }
}

fn has_long_stop(samples: [Station]) -> Bool {
  times = samples.map(station => station.time)
  List.filled_by(times.size - 1, at => times[at + 1] - times[at]).any(wait => wait > drift_lasts)
}

// Returns none for a leg that's too short, too far from the alley, or that cuts across it.
fn Run.of(leg: Leg, veer: Side?) -> Run? {
  (alley, span) = (leg.alley, leg.extent())
  if leg.followed_travel() <= least_travel(span) { return none }

  samples = Samples.of(leg, span)
  if not samples.have_travel_for_pass() { return none }

  believed = try samples.believed()
  offsets_cm = offsets_of(believed)
  offset_cm = median(offsets_cm)
  spacing_cm = alley.spacing_cm()
  if offset_cm.abs() > spacing_cm * 3 / 4 { return none }

  timeline = samples.timeline()
  entry = End.of(timeline[0], believed, alley)
  exit = End.of(timeline[timeline.size - 1], believed.reversed(), alley)

  // A stray beside a fix from the turn can pull one end aside, so the other samples can overrule.
  most_agree = count_agreeing(offsets_cm, offset_cm) * 2 > offsets_cm.size
  if is_slanted(entry, exit) and not most_agree { return none }

  portions = portions_of(leg, alley.parts_in(span))
  if portions.is_empty() { return none }

  halfway = time_halfway(timeline)
  Run {
    alley: alley.index,
    spacing_cm,
    portions,
    entry,
    exit,
    halfway,
    offsets_cm,
    offset_cm,
    veer,
  }
}

// Whether the ends are further apart sideways than scatter and drift account for.
fn is_slanted(entry: End, exit: End) -> Bool {
  (exit.drift - entry.drift).length()
    > end_scatter + (exit.along - entry.along).abs() / travel_per_metre_of_drift
}

// Shares a leg out among the parts that it comes to. Each takes in a margin past any cut.
fn portions_of(leg: Leg, parts: [Part]) -> List<Portion> {
  is_ascending = leg.heading() > 0.0
  var portions = List<Portion>()
  for at, part in if is_ascending { copy parts } else { parts.reversed() } {
    (low, high) = (part.span.from, part.span.to)
    entered = leg.stations.find_where(station => if is_ascending {
      station.position.along >= low
    } else {
      station.position.along <= high
    }) else continue

    left = leg.stations.find_last_where(station => if is_ascending {
      station.position.along <= high
    } else {
      station.position.along >= low
    }) else continue

    from = if at == 0 { 0 } else { max(entered - margin, 0) }
    to = if at == parts.size - 1 { leg.size() } else { min(left + 1 + margin, leg.size()) }
    found = Portion.of(leg.slice(from, to), part, is_ascending != part.is_reversed)
    if found is some(portion) { portions.push(portion) }
  }

  portions
}

// Returns none if the row has too little of the run for a pass.
fn Portion.of(leg: Leg, part: Part, is_forward: Bool) -> Portion? {
  samples = Samples.of(leg, part.span)
  if not samples.have_travel_for_pass() { return none }

  timeline = samples.timeline()
  (start, end) = (timeline[0].time, timeline[timeline.size - 1].time)
  Portion { part, stations: leg.stations, start, end, is_forward }
}

// A time between the two middle stations.
fn time_halfway(stations: [Station]) -> Moment {
  middle = stations.size / 2
  (before, after) = (stations[middle - 1], stations[middle])
  before.time + (after.time - before.time) / 2
}

// `samples` start at this end. At least a quorum is used if there are that many, so that one can't
// decide the drift.
fn End.of(bound: Station, samples: [Station], alley: Alley) -> End {
  along = bound.position.along
  near = samples.count(station => (station.position.along - along).abs() <= end_zone)
  offsets = offsets_of(samples.first_items(max(quorum, min(near, samples.size / 2))))
  drift = alley.direction.perpendicular() * (F64(median(offsets)) / 100.0)
  End { time: bound.time, along, drift, leeway_cm: leeway(offsets) }
}

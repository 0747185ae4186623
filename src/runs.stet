// Finds where a track runs along an alley. A machine that seems to drive between two alleys makes a
// run along each of them, and the module choice decides which is real.
import ./alleys { Alley }
import ./axes { Side }
import ./crossings
import ./layout { Layout }
import ./legs { Leg, least_travel }
import ./median { all_but_one_within, leeway, median }
import ./plane { Point }
import ./portions { Portion, portions_of }
import ./samples { Samples, quorum }
import ./stations { Station, count_agreeing, offsets_of }
import ./stays
import ./tracks { Track }

// A drive along one alley in one direction. Its offsets are to the alley's left.
pub type Run {
  pub readonly alley: Size,
  pub readonly spacing_cm: Size,         // the alley's
  pub readonly portions: List<Portion>,  // one for each row, in the order that they were driven
  pub readonly entry: End,
  pub readonly exit: End,
  pub readonly halfway: Moment,  // by distance, however long it stopped on either side
  pub readonly offsets_cm: List<Int>,  // of its samples
  pub readonly offset_cm: Int,  // their median
  pub readonly veer: Side?,  // where the fixes went, if they left this line between the turns
}
  // One stray fix can't drag the run away from where all of its other fixes are.
  claim every low: Int, high: Int {
    if all_but_one_within(@offsets_cm, low, high) { low <= @offset_cm <= high }
  }

// Where a run begins or ends. `drift` is how far off the fixes were there, if it's the right row.
// One fix could change that by `leeway_cm`.
pub data End { time: Moment, along: F64, drift: Point, leeway_cm: Int }

// These are in metres.
const end_zone = 30.0    // the samples this near to an end give its drift
const end_scatter = 1.5  // the two ends' drifts may differ by this much, however short the run
const travel_per_metre_of_drift = 10.0

pub fn find(track: Track, layout: Layout) -> List<Run> {
  var runs = List<Run>()
  for stay in stays.find(track, layout) {
    for stations in stay.stations(track, layout) {
      for leg in legs.between_turns(stations, stay.alley) {
        for (uncrossed, veer) in crossings.split(leg) {
          if Run.of(uncrossed, veer) is some(run) { runs.push(run) }
        }
      }
    }
  }

  runs
}

// Whether too few fixes bear out the run's offset to outvote a stray.
pub fn Run.is_thin(self) -> Bool {
  @offsets_cm.size < quorum or count_agreeing(@offsets_cm, @offset_cm) < 2
}

// Returns none for a leg that's too short, too far from the alley, or that cuts across it.
fn Run.of(leg: Leg, veer: Side?) -> Run? {
  (alley, span) = (leg.alley, leg.extent())
  if leg.followed_travel() <= least_travel(span) { return none }

  samples = Samples.of(leg, span)
  if not samples.have_travel_for_pass() { return none }

  believed = try samples.believed()
  offsets_cm = offsets_of(believed)
  offset_cm = median(offsets_cm)
  spacing_cm = alley.spacing_cm()
  if offset_cm.abs() > spacing_cm * 3 / 4 { return none }

  timeline = samples.timeline()
  entry = End.of(timeline[0], believed, alley)
  exit = End.of(timeline[timeline.size - 1], believed.reversed(), alley)

  // A stray beside a fix from the turn can pull one end aside, so the other samples can overrule.
  most_agree = count_agreeing(offsets_cm, offset_cm) * 2 > offsets_cm.size
  if is_slanted(entry, exit) and not most_agree { return none }

  portions = portions_of(leg, alley.parts_in(span))
  if portions.is_empty() { return none }

  halfway = time_halfway(timeline)
  Run {
    alley: alley.index,
    spacing_cm,
    portions,
    entry,
    exit,
    halfway,
    offsets_cm,
    offset_cm,
    veer,
  }
}

// Whether the ends are further apart sideways than scatter and drift account for.
fn is_slanted(entry: End, exit: End) -> Bool {
  (exit.drift - entry.drift).length()
    > end_scatter + (exit.along - entry.along).abs() / travel_per_metre_of_drift
}

// A time between the two middle stations.
fn time_halfway(stations: [Station]) -> Moment {
  middle = stations.size / 2
  (before, after) = (stations[middle - 1], stations[middle])
  before.time + (after.time - before.time) / 2
}

// `samples` start at this end. At least a quorum is used if there are that many, so that one can't
// decide the drift.
fn End.of(bound: Station, samples: [Station], alley: Alley) -> End {
  along = bound.position.along
  near = samples.count(station => (station.position.along - along).abs() <= end_zone)
  offsets = offsets_of(samples.first_items(max(quorum, min(near, samples.size / 2))))
  drift = alley.direction.perpendicular() * (F64(median(offsets)) / 100.0)
  End { time: bound.time, along, drift, leeway_cm: leeway(offsets) }
}

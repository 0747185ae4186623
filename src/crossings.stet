// Splits a leg wherever it crosses to another row, whether that's seen or happens during a loss.
import ./alleys { Alley }
import ./axes { Side, Span }
import ./course { Course }
import ./legs { Leg, least_travel }
import ./motion { drift_lasts }
import ./plane { whole }
import ./samples { Samples }
import ./stations { Station, offsets_of }

// In metres. It's twice the shortest pass, so that a shorter dodge is outvoted.
const piece_length = 30.0

// Returns the shorter legs, each with the side that it left for or came from, if that casts doubt
// on it. The move across belongs to neither leg.
pub fn split(leg: Leg) -> List<(Leg, Side?)> {
  var found = List<(Leg, Side?)>(), rest = leg, came_from: Side? = none
  while rest.size() > 0 {
    (size, veer) = first_crossing(rest)
    found.push((rest.slice(0, size), veer else came_from))
    rest = rest.slice(size, rest.size())
    came_from = veer?.opposite()
  }

  found
}

// How many stations come before the leg's first crossing, or its end, and the side that they
// leave for.
fn first_crossing(leg: Leg) -> (Size, Side?) {
  seen = in_one_alley(leg)
  span = seen.extent()
  samples = Samples.of(seen, span).stations
  match course_of(samples, leg.alley) {
    :steady => (seen.size(), unseen_crossing(seen, leg.slice(seen.size(), leg.size()), span))
    :wanders(side) => (seen.size(), some(side))
    :crosses(at, toward) => {
      // There are no trees in an alley's cut, so a swerve there casts no doubt.
      is_in_cut = samples[at - 1..=at].any(station => leg.alley.past_ends(station.position) > 0.0)
      size = seen.stations.count(station => station.fix < samples[at].fix)
      (size, if is_in_cut { none } else { some(toward) })
    }
  }
}

// The start of the leg, up to any loss that ends in another alley.
fn in_one_alley(leg: Leg) -> Leg {
  next =
    leg.stations[1..].find_where(station => station.arrival == :from_other_alley) else return leg
  leg.slice(0, next + 1)
}

// A machine that carries on the same way in another alley after a loss has crossed, and not turned.
fn unseen_crossing(before: Leg, after: Leg, span: Span) -> Side? {
  if after.size() == 0 { return none }
  travel = min(before.followed_travel(), in_one_alley(after).followed_travel())
  if travel <= least_travel(span) { return none }
  Side.of(after.first().offset_cm() - before.last().offset_cm())
}

// A step that comes with a long stop may be just the drift that built up meanwhile, so it's no cut.
fn course_of(samples: [Station], alley: Alley) -> Course {
  [first, .., last] = samples else return :steady
  length = max((last.position.along - first.position.along).abs(), piece_length)
  piece_size = whole(F64(samples.size) * piece_length / length)
  match Course.of(offsets_of(samples), alley.spacing_cm(), piece_size) {
    :crosses(at, toward) if has_long_stop(samples[at - 3..at + 3]) =>
      :wanders(if at * 2 >= samples.size { toward } else { toward.opposite() })
    other => other
  }
}

fn has_long_stop(samples: [Station]) -> Bool {
  times = samples.map(station => station.time)
  List.filled_by(times.size - 1, at => times[at + 1] - times[at]).any(wait => wait > drift_lasts)
}

// Shares a leg out among the rows that its alley is cut into.
import ./alleys { Part }
import ./legs { Leg }
import ./samples { Samples }
import ./stations { Station, margin }

// As much of a run as lies along one row.
pub data Portion {
  part: Part,
  stations: List<Station>,  // some may be past the row's ends
  start: Moment,
  end: Moment,
  is_forward: Bool,  // from the row's start toward its end
}

// `parts` are those that the leg comes to. Each takes in a margin of stations past any cut, and the
// first and the last take in the leg's ends.
pub fn portions_of(leg: Leg, parts: [Part]) -> List<Portion> {
  heading = leg.heading()
  var portions = List<Portion>()
  for at, part in if heading > 0.0 { copy parts } else { parts.reversed() } {
    // These are headways, so that one test does for both directions.
    (one_end, other_end) = (heading * part.span.from, heading * part.span.to)
    (near, far) = (min(one_end, other_end), max(one_end, other_end))
    entered = leg.stations.find_where(station => station.headway(heading) >= near) else continue
    left = leg.stations.find_last_where(station => station.headway(heading) <= far) else continue

    from = if at == 0 { 0 } else { max(entered - margin, 0) }
    to = if at == parts.size - 1 { leg.size() } else { min(left + 1 + margin, leg.size()) }
    is_forward = (heading > 0.0) != part.is_reversed
    if Portion.of(leg.slice(from, to), part, is_forward) is some(portion) { portions.push(portion) }
  }

  portions
}

// Returns none if the row has too little of the run for a pass.
fn Portion.of(leg: Leg, part: Part, is_forward: Bool) -> Portion? {
  samples = Samples.of(leg, part.span)
  if not samples.have_travel_for_pass() { return none }

  timeline = samples.timeline()
  (start, end) = (timeline[0].time, timeline[timeline.size - 1].time)
  Portion { part, stations: leg.stations, start, end, is_forward }
}

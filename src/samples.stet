// Picks the stations that speak for a leg. They're picked by distance, so that a long stop doesn't
// outvote the rest.
//
// A short row may have just one or two fixes beside it, and all the more so if one was a stray.
// Its samples are then sparse, and the stations past its ends have to make up for them.
import ./axes { Span }
import ./legs { Leg, least_travel }
import ./stations { Station, agree, count_agreeing, offsets_of }

// `stations` are those of the leg that were picked, and all are beside the span.
pub data Samples { leg: Leg, span: Span, stations: List<Station> }

const sample_gap = 2.0  // metres

// A leg of up to this many fixes has no long stop in it, and no fix to spare.
const short_leg = 8

// It takes this many samples to outvote a stray.
pub const quorum = 3

// Keeps a station each time that the machine has made some headway, or on a short leg every one.
pub fn Samples.of(leg: Leg, span: Span) -> Samples {
  (heading, is_short) = (leg.heading(), leg.size() <= short_leg)
  var stations = List<Station>(), reached = -F64.infinity()
  stations.reserve(leg.size())
  for station in leg.stations {
    headway = station.headway(heading)
    if span.is_beside(station.position) and (is_short or headway >= reached + sample_gap) {
      stations.push(station)
      reached = headway
    }
  }

  Samples { leg, span, stations }
}

fn Samples.are_sparse(self) -> Bool { @stations.size < quorum }

// Sparse samples can't show that the travel was beside the span, so only what's within it counts.
pub fn Samples.have_travel_for_pass(self) -> Bool {
  travel = if @are_sparse() { @leg.travel_within(@span) } else { @leg.followed_travel() }
  travel > least_travel(@span)
}

// The stations that say when the drive began and ended. Sparse samples say little about that.
pub fn Samples.timeline(self) -> [Station] {
  if @are_sparse() { @leg.stations } else { @stations[..] }
}

// Those that can be believed about how far aside the drive was. Sparse ones can be only if the rest
// of the leg shows that the machine drove through.
pub fn Samples.believed(self) -> [Station]? {
  if not @are_sparse() { return @stations[..] }

  passed_over = @leg.stations[1..].sum(station => Int(station.passed_over))
  if @leg.size() < quorum or passed_over > 1 { return none }
  if offsets_of(@stations) is [one, other] and agree(one, other) { return @stations[..] }

  // A stray alone mustn't make a pass, so one fix will do only if the leg runs from end to end.
  if @leg.travel_within(@span) < @span.length() { return none }
  offsets = offsets_of(@leg.stations)
  best = try @stations.find_max_by(station => count_agreeing(offsets, station.offset_cm()))
  @stations[best..=best]
}

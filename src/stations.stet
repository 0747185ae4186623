// A station is a good fix, as seen from one alley.
import ./arrivals { Arrival }
import ./axes { Position }
import ./plane { whole }

pub data Station {
  fix: Size,  // its index in the track
  time: Moment,
  position: Position,
  arrival: Arrival,   // from the station before it
  passed_over: Size,  // how many fixes since that one were strays or out of reach
}

// How many stations are taken in past each end of a row, so that work can be followed right to the
// end, even if one is a stray that wasn't found.
pub const margin = 2

// Fixes that are no more than this many centimetres apart sideways bear each other out.
const agreement = 150

pub fn Station.offset_cm(self) -> Int { whole(@position.offset * 100.0 + 0.5) }

// How far along the alley it is, counted in the direction that a leg's heading gives.
pub fn Station.headway(self, heading: F64) -> F64 { heading * @position.along }

pub fn offsets_of(stations: [Station]) -> List<Int> { stations.map(station => station.offset_cm()) }

pub fn agree(a_cm: Int, b_cm: Int) -> Bool { (a_cm - b_cm).abs() <= agreement }

pub fn count_agreeing(offsets_cm: [Int], offset_cm: Int) -> Int {
  offsets_cm.count(other => agree(other, offset_cm))
}

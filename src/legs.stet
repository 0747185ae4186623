// A leg is the stations of a drive along one alley, in one direction.
import ./alleys { Alley }
import ./axes { Span }
import ./stations { Station }

pub data Leg { alley: read Alley, stations: [Station] }

// In metres. It's well over the wander of a machine that's standing still.
const shortest_pass = 15.0

// A pass along this span needs more travel than this.
pub fn least_travel(span: Span) -> F64 { min(shortest_pass, span.length() / 2.0) }

// Splits the stations wherever the machine doubles back by more than a pass's least travel.
pub fn between_turns(stations: [Station], alley: Alley) -> List<Leg> {
  turns = turns_in(stations, least_travel(Leg { alley, stations }.extent()))
  var legs = List<Leg>()
  for at in 1..turns.size {
    legs.push(Leg { alley, stations: stations[turns[at - 1]..=turns[at]] })
  }

  legs
}

// The indexes at which the legs begin and end. There are none if the machine stays within `slack`
// metres.
fn turns_in(stations: [Station], slack: F64) -> List<Size> {
  var turns = List<Size>(), is_forward: Bool? = none, lowest: Size = 0, highest: Size = 0
  for at, station in stations {
    along = station.position.along
    if along > stations[highest].position.along { highest = at }
    if along < stations[lowest].position.along { lowest = at }

    if is_forward != false and stations[highest].position.along - along > slack {
      turns.push(highest)
      is_forward = false
      lowest = at
    } else if is_forward != true and along - stations[lowest].position.along > slack {
      turns.push(lowest)
      is_forward = true
      highest = at
    }
  }

  ends_forward = is_forward else return []
  turns.push(if ends_forward { highest } else { lowest })
  turns
}

pub fn Leg.size(self) -> Size { @stations.size }

pub fn Leg.first(self) -> Station { @stations[0] }

pub fn Leg.last(self) -> Station { @stations[@stations.size - 1] }

pub fn Leg.slice(self, from: Size, to: Size) -> Leg {
  Leg { alley: @alley, stations: @stations[from..to] }
}

// It's 1 along the alley's direction, and -1 against it.
pub fn Leg.heading(self) -> F64 {
  if @last().position.along > @first().position.along { 1.0 } else { -1.0 }
}

// The parts of the alley that the leg comes to, and the cuts between them, count as one row.
pub fn Leg.extent(self) -> Span {
  if @alley.parts is [only] { return only.span }

  var reached = Span { from: F64.infinity(), to: -F64.infinity() }
  for station in @stations {
    along = station.position.along
    reached = Span { from: min(reached.from, along), to: max(reached.to, along) }
  }

  found = @alley.parts_in(reached)
  parts = if found.is_empty() { @alley.parts[..1] } else { found }
  Span { from: parts[0].span.from, to: parts[parts.size - 1].span.to }
}

// A loss that takes a machine aside can finish a run at a row's end, but can't make one.
pub fn Leg.followed_travel(self) -> F64 {
  var travel = (@last().position.along - @first().position.along).abs()
  for at in 1..@stations.size {
    if @stations[at].arrival != :followed {
      travel -= (@stations[at].position.along - @stations[at - 1].position.along).abs()
    }
  }

  travel
}

pub fn Leg.travel_within(self, span: Span) -> F64 {
  (first, last) = (@first().position.along, @last().position.along)
  (last.clamp(span.from, span.to) - first.clamp(span.from, span.to)).abs()
}

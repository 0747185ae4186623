// Works out which metres of its row a pass worked, and when.
import ./layout { Length }
import ./logs { Fix }
import ./plane { whole }
import ./runs { Station }

// The travel from one trusted fix to the next. `first` and `last` are indexes in the track's fixes,
// and may have strays between them. `from` and `to` are in centimetres along the row.
pub data Move { first: Size, last: Size, from: Int, to: Int } where first < last

// No harvester moves faster than this, in metres a second. A leap is the receiver's doing.
const top_speed = 15.0
const leap_allowance = 10.0  // metres of wander, which matter if fixes come quickly

pub fn moves_between(stations: [Station], fixes: [Fix]) -> List<Move> {
  var moves = List<Move>()
  for at in 1..stations.size {
    (a, b) = (stations[at - 1], stations[at])
    (from, to) = (a.position.along, b.position.along)
    seconds = (fixes[b.fix].time - fixes[a.fix].time).float_seconds()
    if (to - from).abs() > leap_allowance + top_speed * seconds { continue }
    moves.push(Move { first: a.fix, last: b.fix, from: whole(from * 100.0), to: whole(to * 100.0) })
  }

  moves
}

// The move passes the middle of this metre, and the machinery is on at every one of its fixes.
spec fn works(move: Move, metre: Int, fixes: [Fix]) -> Bool {
  min(move.from, move.to) <= metre * 100 + 50 < max(move.from, move.to)
    and move.last < fixes.size
    and every at in move.first..=move.last { fixes[at].is_working }
}

// Returns when each metre of the row was first worked, if it was.
pub fn times(moves: [Move], fixes: [Fix], length: Length) -> List<Moment?> {
  require moves.all(move => move.last < fixes.size)
  claim result.size == length

  // Travel with the machinery off is no work, and all travel with it on is.
  claim every metre in 0..length {
    (result[metre] is not none) == any move in moves { works(move, metre, fixes) }
  }

  var worked = List<Moment?>.filled(length, none)
  for move in moves { mark(edit worked, move, fixes) }

  worked
}

fn mark(edit worked: [Moment?], move: Move, fixes: [Fix]) {
  require move.last < fixes.size
  claim every metre in 0..worked.size {
    (worked[metre] is not none) == ((old worked)[metre] is not none or works(move, metre, fixes))
  }

  if not fixes[move.first..=move.last].all(fix => fix.is_working) { return }

  first = max((min(move.from, move.to) - 50).ceil_div(100), 0)
  end = min((max(move.from, move.to) - 50).ceil_div(100), worked.size)
  for metre in first..end {
    if worked[metre] is none { worked[metre] = move.time_at(metre * 100 + 50, fixes) }
  }
}

fn Move.time_at(self, along: Int, fixes: [Fix]) -> Moment {
  start = fixes[@first].time
  elapsed = (fixes[@last].time - start).micros()
      .mul_div((along - @from).abs(), (@to - @from).abs(), :down)
    else panic("the place is within the move")
  start + 1us * elapsed
}

// Works out which metres of its row a pass worked, and when.
import ./gaps { has_no_gap, is_long_loss }
import ./layout { Length, Row }
import ./logs { Fix }
import ./lost_lines { LostLines }
import ./motion { is_too_fast }
import ./plane { whole }
import ./stations { Station }
import ./tracks { is_part_of }

// The travel from one good fix to the next. `first` and `last` are indexes in the track's fixes,
// and may have strays between them. `from` and `to` are in centimetres along the row.
data Move { first: Size, last: Size, from: Int, to: Int } where first < last

// How many centimetres along the row a fix is.
pub fn place_of(fix: Fix, row: Row) -> Int { whole(row.axis.locate(fix.point).along * 100.0) }

// From the fix at `first` to the one at `last`, the machine passed the middle of this metre of the
// row, with the machinery on all the way, at lost lines too, and no gap in the log.
// `time` is between the two.
pub spec fn works_between(
  fixes: [Fix],
  lost: LostLines,
  first: Int,
  last: Int,
  row: Row,
  metre: Int,
  time: Moment,
) -> Bool {
  0 <= first < last < fixes.size
    and has_no_gap(fixes, first, last)
    and (every at in first..=last { fixes[at].is_working })
    and lost.is_on_between(fixes[first].time, fixes[last].time)
    and has_no_long_loss(lost, fixes[first].time, fixes[last].time)
    and is_between(fixes[first].time, fixes[last].time, time)
    and min(place_of(fixes[first], row), place_of(fixes[last], row)) <= metre * 100 + 50
    and metre * 100 + 50 < max(place_of(fixes[first], row), place_of(fixes[last], row))
}

// Whatever other fixes lie between these times, they don't start the minute again.
spec fn has_no_long_loss(lost: LostLines, from: Moment, to: Moment) -> Bool {
  to - from <= 60s or not lost.has_any_between(from, to)
}

spec fn is_between(a: Moment, b: Moment, time: Moment) -> Bool { min(a, b) <= time <= max(a, b) }

// The fixes bear out all of the work in `worked`.
pub spec fn is_real_work(worked: [Moment?], fixes: [Fix], lost: LostLines, row: Row) -> Bool {
  every metre in 0..worked.size {
    if worked[metre] is some(time) {
      any first in 0..fixes.size {
        any last in 0..fixes.size { works_between(fixes, lost, first, last, row, metre, time) }
      }
    }
  }
}

// Work that a part of a log bears out is borne out by the whole log.
pub proof fn is_real_in_whole(
  worked: [Moment?],
  part: [Fix],
  fixes: [Fix],
  from: Int,
  lost: LostLines,
  row: Row,
) {
  claim if is_part_of(part, fixes, from) and is_real_work(worked, part, lost, row) {
    is_real_work(worked, fixes, lost, row)
  }
}

// Returns when a drive through `stations` first worked each metre of the row, if it did.
pub fn along(stations: [Station], fixes: [Fix], lost: LostLines, row: Row) -> List<Moment?> {
  proved require has_no_gap(fixes, 0, fixes.size - 1)
  claim result.size == row.length and is_real_work(result, fixes, lost, row)

  times(moves_between(stations, fixes, lost, row), fixes, row.length)
}

// Leaves out moves that are too fast, those during which a lost line says that the machinery was
// off, and long losses. A track may still have a long loss, around a fix that's out of this row's
// reach.
fn moves_between(stations: [Station], fixes: [Fix], lost: LostLines, row: Row) -> List<Move> {
  claim every move in result {
    move.last < fixes.size
      and move.from == place_of(fixes[move.first], row)
      and move.to == place_of(fixes[move.last], row)
      and lost.is_on_between(fixes[move.first].time, fixes[move.last].time)
      and has_no_long_loss(lost, fixes[move.first].time, fixes[move.last].time)
  }

  var moves = List<Move>()
  for at in 1..stations.size {
    (first, last) = (stations[at - 1].fix, stations[at].fix)
    (from, to) = (place_of(fixes[first], row), place_of(fixes[last], row))
    metres = F64((to - from).abs()) / 100.0
    if is_too_fast(metres, fixes[last].time - fixes[first].time) { continue }
    if is_long_loss(fixes[first].time, fixes[last].time, lost) { continue }
    if lost.between(fixes[first].time, fixes[last].time).any(signal => not signal.is_working) {
      continue
    }

    moves.push(Move { first, last, from, to })
  }

  moves
}

// The move passes the middle of this metre, and the machinery is on at every one of its fixes.
spec fn works(move: Move, metre: Int, fixes: [Fix]) -> Bool {
  min(move.from, move.to) <= metre * 100 + 50 < max(move.from, move.to)
    and move.last < fixes.size
    and every at in move.first..=move.last { fixes[at].is_working }
}

spec fn works_at(move: Move, metre: Int, fixes: [Fix], time: Moment) -> Bool {
  works(move, metre, fixes) and is_between(fixes[move.first].time, fixes[move.last].time, time)
}

// Returns when each metre of the row was first worked, if it was.
fn times(moves: [Move], fixes: [Fix], length: Length) -> List<Moment?> {
  require moves.all(move => move.last < fixes.size)
  claim result.size == length

  // Travel with the machinery off is no work, and all travel with it on is.
  claim every metre in 0..length {
    (result[metre] is not none) == any move in moves { works(move, metre, fixes) }
  }

  claim every metre in 0..length {
    if result[metre] is some(time) {
      any move in moves { works_at(move, metre, fixes, time) }
    }
  }

  var worked = List<Moment?>.filled(length, none)
  for move in moves { mark(edit worked, move, fixes) }

  worked
}

fn mark(edit worked: [Moment?], move: Move, fixes: [Fix]) {
  require move.last < fixes.size
  claim every metre in 0..worked.size {
    (worked[metre] is not none) == ((old worked)[metre] is not none or works(move, metre, fixes))
  }

  claim every metre in 0..worked.size {
    worked[metre] == (old worked)[metre]
      or (worked[metre] is some(time) and works_at(move, metre, fixes, time))
  }

  if not fixes[move.first..=move.last].all(fix => fix.is_working) { return }

  first = max((min(move.from, move.to) - 50).ceil_div(100), 0)
  end = min((max(move.from, move.to) - 50).ceil_div(100), worked.size)
  for metre in first..end {
    if worked[metre] is none { worked[metre] = move.time_at(metre * 100 + 50, fixes) }
  }
}

fn Move.time_at(self, along: Int, fixes: [Fix]) -> Moment {
  require min(@from, @to) <= along <= max(@from, @to)
  claim is_between(fixes[@first].time, fixes[@last].time, result)

  start = fixes[@first].time
  start
    + 1us * share((fixes[@last].time - start).micros(), (along - @from).abs(), (@to - @from).abs())
}

fn share(total: Int, part: Int, all: Int) -> Int {
  require 0 <= part <= all
  claim min(total, 0) <= result <= max(total, 0)

  total.mul_div(part, all, :down) else panic("a move that works a metre has some length")
}

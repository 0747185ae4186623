// Tells the ground that a step missed from the ground that it hasn't reached yet.
import ./axes { Side }
import ./harvest { Harvest }
import ./history { History }
import ./logs { Step }
import ./passes { Pass, longest_break }
import ./stretches { Stretch }

// Why a stretch counts as skipped, from the surest sign to the weakest.
pub table Sign | text: Str {
  overtaken    | "a later step went ahead"
  rest_of_row  | "done elsewhere in the row"
  both_sides   | "done in the rows on both sides"
  moved_on     | "the step has moved on"
}

pub data Skip { row: Size, from: Int, to: Int, step: Step, sign: Sign, is_doubtful: Bool }

// The step that some ground is waiting for. Work that was done before `since` didn't pass it by.
data Pending { step: Step, since: Moment? }

// Rows of one variety that a step hasn't done, and that variety's done rows that border them. They
// lie side by side, but for other varieties' rows.
data UndoneRows { rows: List<Size>, borders: List<Border> }

// `approach` has the rows of any variety that lead from the border to the waiting ground, in order.
data Border { row: Size, approach: List<Size> }

// More undone rows than this, side by side, look like work that's still to come.
const most_undone_rows = 3

// Stretches that touch, and that missed the same step, make one skip.
pub fn find(harvest: Harvest) -> List<Skip> {
  unsure = unsure_steps(harvest)
  var skips = List<Skip>()
  for row, state in harvest.rows {
    for stretch in state.stretches {
      pending = Pending.of(stretch.history) else continue
      sign = sign_of_skip(harvest, row, stretch, pending) else continue
      is_doubtful = unsure.has((row, pending.step)) or state.is_doubtful(stretch.history)
      if edit skips.last() is some(last)
          and (last.row, last.to, last.step) == (row, stretch.from, pending.step) {
        last.to = stretch.to
        last.sign = if Int(sign) < Int(last.sign) { sign } else { last.sign }
        last.is_doubtful = last.is_doubtful or is_doubtful
      } else {
        skips.push(Skip {
          row,
          from: stretch.from,
          to: stretch.to,
          step: pending.step,
          sign,
          is_doubtful,
        })
      }
    }
  }

  skips
}

// The rows where a step would look different if a doubtful pass had gone the other way.
fn unsure_steps(harvest: Harvest) -> Set<(Size, Step)> {
  var unsure = Set<(Size, Step)>()
  for row in harvest.rows {
    for pass in row.passes {
      if pass.basis != :doubtful { continue }
      unsure.add((pass.row, pass.machine.step))
      rival = pass.rival_row else continue
      for part in harvest.layout.alleys[harvest.layout.alley_of[rival]].parts {
        unsure.add((part.row, pass.machine.step))
      }
    }
  }

  unsure
}

fn Pending.of(history: History) -> Pending? {
  if history.progress == :finished { return none }
  lot = history.lying else return Pending { step: :shake, since: none }
  if lot.swept is some(time) {
    Pending { step: :pickup, since: time }
  } else {
    Pending { step: :sweep, since: lot.last_shake }
  }
}

fn Pending.had_begun(self, time: Moment) -> Bool { time >= (@since else time) }

fn Pending.could_end_with(self, pass: Pass) -> Bool {
  pass.machine.step == @step and @had_begun(pass.end)
}

fn sign_of_skip(harvest: Harvest, row: Size, stretch: Stretch, pending: Pending) -> Sign? {
  if stretch.history.visits.any(
    visit => Int(visit.step) > Int(pending.step) and pending.had_begun(visit.time)
  ) {
    return :overtaken
  }

  // A machine that's on its way hasn't passed the stretch by, however many passes it has made here.
  coming = harvest.journeys.filter_map(
    journey => if journey.has_yet_to_reach(row, stretch.from, stretch.to, harvest.as_of) {
      journey.machine
    } else {
      none
    }
  )
  in_row = harvest.rows[row].passes.filter(pass => pending.could_end_with(pass))
  if in_row.any(pass => not coming.has(pass.machine)) { return :rest_of_row }
  if not in_row.is_empty() { return none }

  undone = try UndoneRows.around(harvest, row, pending)
  if undone.rows.size == 1 and undone.borders.size == 2 { return :both_sides }
  if has_moved_on(harvest, undone, pending) { :moved_on } else { none }
}

// Returns none if there are too many of them.
fn UndoneRows.around(harvest: Harvest, row: Size, pending: Pending) -> UndoneRows? {
  var undone = UndoneRows { rows: [row], borders: [] }
  for side in Side.all {
    onward = harvest.layout.rows_toward(row, side, most_undone_rows)
    for at, other in onward {
      if not harvest.layout.is_same_variety(row, other) { continue }
      if harvest.rows[other].passes.any(pass => pending.could_end_with(pass)) {
        undone.borders.push(Border { row: other, approach: onward[..at].reversed() })
        break
      }

      undone.rows.push(other)
    }
  }

  if undone.rows.size <= most_undone_rows { undone } else { none }
}

fn has_moved_on(harvest: Harvest, undone: UndoneRows, pending: Pending) -> Bool {
  beside = undone.borders.flat_map(
    border => harvest.rows[border.row].passes.filter(pass => pending.could_end_with(pass))
  )
  last_end = beside.map(pass => pass.end).max() else return false

  // If passes tie for last, any of their machines may be about to turn into the undone rows.
  has_waited = harvest.as_of - last_end > longest_break
    and not beside.any(pass => pass.end == last_end and is_still_crossing(harvest, pass, undone))
  has_waited
    or beside.all(pass => pass.end < last_end or has_since_worked_elsewhere(harvest, pass, undone))
}

// Other varieties' rows can take over a day to cross. The pass's machine is still at it if it has
// gone on toward the undone rows one row at a time, and in the last day has done more rows than
// could count as skipped.
fn is_still_crossing(harvest: Harvest, pass: Pass, undone: UndoneRows) -> Bool {
  border = undone.borders.first_where(other => other.row == pass.row)
    else panic("the pass is in one of the borders")
  var reached = pass.end, recent_rows = 0
  for row in border.approach {
    next = harvest.rows[row].passes.first_where(
      later => later.machine == pass.machine and reached < later.end <= reached + longest_break
    ) else break
    reached = next.end
    if harvest.as_of - reached <= longest_break { recent_rows += 1 }
  }

  recent_rows > most_undone_rows
}

// A machine that's in another part of the pass's alley, an undone one or one between them, is
// still on its way across. This goes by the rows' lines and not by `alley_of`, so a part that's out
// of line can count as elsewhere. That's the known exception to rule 8 in NOTES.md.
fn has_since_worked_elsewhere(harvest: Harvest, pass: Pass, undone: UndoneRows) -> Bool {
  here = undone.rows + [pass.row] + undone.borders.flat_map(border => border.approach)
  journey = harvest.journeys.first_where(other => other.machine == pass.machine)
    else panic("each pass comes from a journey")
  journey.passes.any(
    later => later.end > pass.end
      and harvest.layout.is_same_variety(pass.row, later.row)
      and later.metres_worked() > 0
      and not here.any(row => harvest.layout.starts_on_line_of(later.row, row))
  )
}

// Decides which row each pass was on. A pass goes to one alley as a whole, and so to each of its
// rows that it ran along.
//
// A receiver's error drifts slowly, so it's much the same before and after a turn. The width of the
// turn therefore tells how many rows the machine moved over, even where its position doesn't.
import ./layout { Layout }
import ./median { all_but_one_within, leeway }
import ./motion { drift_lasts }
import ./portions { Portion }
import ./runs { Run }

// What a choice rests on.
pub type Basis =
  | position  // the fixes keep to the middle of the row
  | turn      // turns lead to it from a pass that was clear
  | doubtful  // it's the best guess

pub data Decision { portion: Portion, basis: Basis, rival_row: Size? }

// The runs that one pass may have been, nearest first.
data Candidates { runs: List<Run> } where runs.size > 0

data Choice {
  run: Size,  // an index in the pass's candidates
  basis: Basis,
  anchor: Size? = none,  // the pass that turns led to this one from
}

// How the fixes are read. The last two allow for what one stray could have done to each median.
type Reading =
  | plain
  | wary  // as if it had made passes look clearer, and turns look better, than they are
  | bold  // as if it had made them look worse

fn Reading.allowance(self, leeway: Int) -> Int {
  match self {
    :plain => 0
    :wary => -leeway
    :bold => leeway
  }
}

// How far the drift may seem to jump in a turn, as shares of the row spacing. Up to the first, the
// turn supports a choice. Past the second, it contradicts one.
const supporting_jump = 0.35
const contradicting_jump = 0.6

// Takes the runs of one track, and returns its passes in time order.
pub fn decide(take runs: List<Run>, layout: Layout) -> List<Decision> {
  passes = group(runs)
  choices = choose(passes, layout)
  var decisions = List<Decision>()
  for (at, run) in driven_runs(passes, choices) {
    for portion in run.portions {
      rival_row = other_row(portion, run, passes[at], layout)
      decisions.push(Decision { portion, basis: choices[at].basis, rival_row })
    }
  }

  decisions
}

// The runs that were really driven, in time order, each with the index of its pass.
//
// A swerve, as round a cut, can make two runs in one alley and just one in the next. If both of the
// two are candidates for one pass, both count. If the one is a candidate for two, it counts once.
fn driven_runs(passes: [Candidates], choices: [Choice]) -> List<(Size, read Run)> {
  var driven = List<(Size, read Run)>()
  for at, pass in passes {
    for index in pass.with_rest_of(choices[at].run) {
      if driven.last() is some((_, before)) and is_same_drive(before, pass.runs[index]) { continue }
      driven.push((at, pass.runs[index]))
    }
  }

  driven
}

// The indexes of the chosen run, and of any that carry it on in its alley, in time order.
fn Candidates.with_rest_of(self, chosen: Size) -> List<Size> {
  alley = @runs[chosen].alley
  List
    .filled_by(@runs.size, index => Size(index))
    .filter(index => index == chosen or (@runs[index].alley == alley and @runs[index].veer is none))
    .sorted_by(index => @runs[index].entry.time)
}

// The row that a portion of the run might have been in instead. That's the one that its fixes left
// for, or else the one in the pass's nearest other alley.
fn other_row(portion: Portion, run: Run, pass: Candidates, layout: Layout) -> Size? {
  if run.veer is some(side) {
    toward = if portion.part.is_reversed { side.opposite() } else { side }
    return layout.rows[portion.part.row].neighbor(toward)?.row
  }

  row_beside(portion, try pass.runs.first_where(other => other.alley != run.alley))
}

// The row that the machine was in when it began this portion, or came to next, if `rival` is real.
fn row_beside(portion: Portion, rival: Run) -> Size {
  at = rival.portions.find_where(other => other.end > portion.start) else rival.portions.size - 1
  rival.portions[at].part.row
}

fn group(take runs: List<Run>) -> List<Candidates> {
  runs.sort_by(run => run.offset_cm.abs())
  var passes = List<Candidates>()
  for run in take runs {
    var is_new = true
    for edit pass in passes {
      if is_same_drive(pass.runs[0], run) {
        pass.runs.push(run)
        is_new = false
      }
    }

    if is_new { passes.push(Candidates { runs: [run] }) }
  }

  passes.sort_by(pass => pass.runs[0].entry.time)
  passes
}

// Whether either run is half done during the other.
fn is_same_drive(a: Run, b: Run) -> Bool {
  a.entry.time < b.halfway < a.exit.time or b.entry.time < a.halfway < b.exit.time
}

// The middle of a row reaches this many centimetres to each side. The trees are at half the
// spacing.
fn middle_of(run: Run) -> Int { run.spacing_cm / 10 * 3 }

fn is_clear(run: Run, reading: Reading) -> Bool {
  run.offset_cm.abs() <= middle_of(run) + reading.allowance(leeway(run.offsets_cm))
}

// All of the pass's sampled fixes, or all but one, are within three tenths of the spacing of the
// row at `kept`, and the pass as a whole is further than that from any other.
spec fn keeps_to_row(pass: Candidates, kept: Int) -> Bool {
  0 <= kept < pass.runs.size
    and all_but_one_within(
      pass.runs[kept].offsets_cm,
      -(pass.runs[kept].spacing_cm / 10 * 3),
      pass.runs[kept].spacing_cm / 10 * 3,
    )
    and every other, run in pass.runs {
      other == kept or run.offset_cm.abs() * 10 > run.spacing_cm * 3
    }
}

fn choose(passes: [Candidates], layout: Layout) -> List<Choice> {
  claim result.size == passes.size

  // If a pass keeps to one row but for a stray fix, it goes to that row, whatever the turns
  // suggest.
  claim every at in 0..passes.size {
    every kept: Int {
      if keeps_to_row(passes[at], kept) { result[at].run == kept }
    }
  }

  choices = follow_turns(passes, layout, :plain)
  is_close = close_calls(passes, choices, layout)
  is_contradicted = contradictions(passes, choices, layout)
  is_suspect = List.filled_by(passes.size, at => is_close[at] or is_contradicted[at])
  List.filled_by(passes.size, at => {
    // A turn is no surer than the pass that it leads from.
    choice = choices[at]
    is_doubtful = is_suspect[at] or is_suspect[choice.anchor else at]
    Choice { ..choice, basis: if is_doubtful { :doubtful } else { choice.basis } }
  })
}

// Wherever the line between two rows is drawn, one fix can tip a pass that lies right on it. So a
// pass is a close call if allowing for a stray changes its row, or leaves a guess between two rows
// where it had been clear.
fn close_calls(passes: [Candidates], choices: [Choice], layout: Layout) -> List<Bool> {
  (wary, bold) = (follow_turns(passes, layout, :wary), follow_turns(passes, layout, :bold))
  List.filled_by(passes.size, at => {
    choice = choices[at]
    is_barely_clear =
      choice.basis == :position and wary[at].basis == :doubtful and passes[at].runs.size > 1
    is_barely_clear or wary[at].run != choice.run or bold[at].run != choice.run
  })
}

fn by_position(pass: Candidates, reading: Reading) -> Choice? {
  claim every kept: Int {
    if reading == :plain and keeps_to_row(pass, kept) {
      result is some(choice) and choice.run == kept
    }
  }

  Choice.of(pass, try pass.runs.find_where(run => is_clear(run, reading)), :position)
}

// Whatever points to a run, it's doubtful if its own fixes can't be relied on.
fn Choice.of(pass: Candidates, run: Size, basis: Basis) -> Choice {
  is_reliable = not pass.runs[run].is_thin() and pass.runs[run].veer is none
  Choice { run, basis: if is_reliable { basis } else { :doubtful } }
}

// Settles the clear passes, and works outward from each through the turns, from the clearest on.
// Where that leaves some open, it starts again from the best guess among them.
fn follow_turns(passes: [Candidates], layout: Layout, reading: Reading) -> List<Choice> {
  claim result.size == passes.size
  claim every at in 0..passes.size {
    if by_position(passes[at], reading) is some(clear) { result[at] == clear }
  }

  var choices = passes.map(pass => by_position(pass, reading))
  starts = List
    .filled_by(passes.size, at => at)
    .sorted_by(at => (choices[at] is none, passes[at].runs[0].offset_cm.abs()))
  for start in starts {
    invariant every at in 0..passes.size {
      if by_position(passes[at], reading) is some(clear) { choices[at] == clear }
    }

    if choices[start] is none { choices[start] = Choice { run: 0, basis: :doubtful } }
    spread(edit choices, passes, start, 1, layout, reading)
    spread(edit choices, passes, start, -1, layout, reading)
  }

  choices.map(choice => choice else panic("every pass was a start"))
}

// Settles one open pass after another, for as long as the turns support a choice.
fn spread(
  edit choices: [Choice?],
  passes: [Candidates],
  start: Int,
  step: Int,
  layout: Layout,
  reading: Reading,
) {
  claim every at in 0..choices.size {
    (old choices)[at] is none or choices[at] == (old choices)[at]
  }

  var at = start
  while choices[at] is some(known)
      and 0 <= at + step < choices.size
      and choices[at + step] is none {
    run = by_turn(passes[at].runs[known.run], passes[at + step], layout, reading) else return
    anchor = known.anchor else at
    at += step
    basis: Basis = if known.basis == :doubtful { :doubtful } else { :turn }
    choices[at] = Choice { ..Choice.of(passes[at], run, basis), anchor }
  }
}

fn by_turn(known: Run, pass: Candidates, layout: Layout, reading: Reading) -> Size? {
  pass.runs.find_where(
    run => drift_jump(known, run, layout, reading) is some(jump) and jump <= supporting_jump
  )
}

// How far the drift has to jump for both runs to be real, as a share of the row spacing. It's none
// unless a turn leads from one to the other.
fn drift_jump(a: Run, b: Run, layout: Layout, reading: Reading) -> F64? {
  (end, start) = if a.entry.time < b.entry.time { (a.exit, b.entry) } else { (b.exit, a.entry) }
  if start.time - end.time > drift_lasts { return none }
  (row_a, row_b) = (a.portions[0].part.row, b.portions[0].part.row)
  if not layout.rows[row_a].axis.is_parallel_to(layout.rows[row_b].axis) { return none }
  allowance = reading.allowance(max(start.leeway_cm, end.leeway_cm))
  ((start.drift - end.drift).length() * 100.0 - F64(allowance))
    / F64(min(a.spacing_cm, b.spacing_cm))
}

// A turn that contradicts the choices casts doubt on both sides of it, as far as the pass that each
// side was settled from, since either of those may be the wrong one.
fn contradictions(passes: [Candidates], choices: [Choice], layout: Layout) -> List<Bool> {
  var is_contradicted = List.filled(passes.size, false)
  for after in 1..passes.size {
    earlier = passes[after - 1].runs[choices[after - 1].run]
    later = passes[after].runs[choices[after].run]
    jump = drift_jump(earlier, later, layout, :plain) else continue
    if jump <= contradicting_jump { continue }
    for (first, step) in [(Int(after) - 1, -1), (Int(after), 1)] {
      var at = first
      is_contradicted[at] = true
      while choices[at].basis == :turn and 0 <= at + step < choices.size {
        at += step
        is_contradicted[at] = true
      }
    }
  }

  is_contradicted
}

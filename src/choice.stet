// Decides which row each pass was on. A pass goes to one row as a whole.
import ./runs { Run }

// What a choice rests on.
pub type Basis =
  | position  // the fixes keep to the middle of the row
  | doubtful  // it's the best guess

pub data Decision { run: Run, basis: Basis, rival_row: Size? }

// The runs that one pass may have been, nearest first.
data Candidates { runs: List<Run> } where runs.size > 0

// `run` is an index in the pass's candidates.
data Choice { run: Size, basis: Basis }

// Takes the runs of one track, and returns its passes in time order.
pub fn decide(runs: [Run]) -> List<Decision> {
  passes = group(runs)
  var decisions = List<Decision>()
  for at, choice in choose(passes) {
    candidates = passes[at].runs
    run = candidates[choice.run]

    // A run can be a candidate for two passes, where the row beside it is in two parts.
    if decisions.last() is some(previous) and is_same_drive(previous.run, run) { continue }
    rival_row = candidates.first_where(other => other.row != run.row)?.row
    decisions.push(Decision { run, basis: choice.basis, rival_row })
  }

  decisions
}

fn group(runs: [Run]) -> List<Candidates> {
  var passes = List<Candidates>()
  for run in runs.sorted_by(run => run.offset.abs()) {
    var is_new = true
    for edit pass in passes {
      if is_same_drive(pass.runs[0], run) {
        pass.runs.push(run)
        is_new = false
      }
    }

    if is_new { passes.push(Candidates { runs: [run] }) }
  }

  passes.sort_by(pass => pass.runs[0].entry.time)
  passes
}

// Whether two runs share more than half of the shorter one's time.
fn is_same_drive(a: Run, b: Run) -> Bool {
  shared = min(a.exit.time, b.exit.time) - max(a.entry.time, b.entry.time)
  shared * 2 > min(a.exit.time - a.entry.time, b.exit.time - b.entry.time)
}

// The middle of a row reaches this many centimetres to each side. The trees are at half the
// spacing.
fn middle_of(run: Run) -> Int { run.spacing / 10 * 3 }

fn is_clear(run: Run) -> Bool { -middle_of(run) <= run.offset <= middle_of(run) }

fn choose(passes: [Candidates]) -> List<Choice> {
  passes.map(pass => by_position(pass) else Choice { run: 0, basis: :doubtful })
}

fn by_position(pass: Candidates) -> Choice? {
  Choice { run: try pass.runs.find_where(is_clear), basis: :position }
}

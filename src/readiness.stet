// Judges by the plan when nuts are dry enough to sweep or pick up.
import ./harvest { Harvest, RowHarvest }
import ./history { Lot }
import ./logs { Step }
import ./plan { Plan, Waits }
import ./rain { RainLog }

// All the metres of a row whose nuts need this step next.
pub data Job { row: Size, step: Step, length: Int, ready_at: Moment, is_doubtful: Bool }

pub fn Job.is_ready(self, as_of: Moment) -> Bool { @ready_at <= as_of }

// The jobs that are ready soonest come first. Ties go by row, and then by step.
pub fn jobs(harvest: Harvest, plan: Plan) -> List<Job> {
  var found = List<Job>()
  for row in 0..harvest.rows.size {
    for step in [Step.sweep, :pickup] {
      if Job.of(harvest, row, step, plan.rows[row]) is some(job) { found.push(job) }
    }
  }

  found.sort_by(job => job.ready_at)
  found
}

fn Job.of(harvest: Harvest, row: Size, step: Step, waits: Waits) -> Job? {
  state = harvest.rows[row]
  var length = 0, latest: Moment? = none, is_doubtful = false
  for metre in 0..state.length {
    ground = state.history_at(metre)
    lot = ground.lying else continue
    if next_step(lot) != step { continue }

    ready = ready_time(lot, step, waits, harvest.rain_log, harvest.as_of)
    length += 1
    latest = max(ready, latest else ready)
    is_doubtful = is_doubtful or state.is_doubtful(ground)
  }

  Job { row, step, length, ready_at: (try latest).round_up(1m), is_doubtful }
}

fn next_step(lot: Lot) -> Step {
  if lot.swept is none { :sweep } else { :pickup }
}

fn ready_time(lot: Lot, step: Step, waits: Waits, rain_log: RainLog, as_of: Moment) -> Moment {
  dried = lot.last_shake + if step == :sweep { waits.sweep } else { waits.pickup }
  spell = rain_log.last_between(lot.first_shake, lot.picked_up else as_of) else return dried
  max(dried, spell.end + waits.rain)
}

// Judges by the plan when nuts are dry enough to sweep or pick up.
import ./harvest { Harvest, RowHarvest }
import ./history { Lot }
import ./logs { Step }
import ./plan { Plan, Waits }
import ./rain { RainLog }

// All the metres of a row whose nuts need this step next.
pub data Job { row: Size, step: Step, length: Int, ready_at: Moment, is_doubtful: Bool }

pub fn Job.is_ready(self, as_of: Moment) -> Bool { @ready_at <= as_of }

// The jobs that are ready soonest come first. Ties go by row, and then by step.
pub fn jobs(harvest: Harvest, plan: Plan) -> List<Job> {
  var found = List<Job>()
  for row in 0..harvest.rows.size {
    for step in [Step.sweep, :pickup] {
      if Job.of(harvest, row, step, plan.rows[row]) is some(job) { found.push(job) }
    }
  }

  found.sort_by(job => job.ready_at)
  found
}

fn Job.of(harvest: Harvest, row: Size, step: Step, waits: Waits) -> Job? {
  state = harvest.rows[row]
  var length = 0, latest: Moment? = none, is_doubtful = false
  for metre in 0..state.length {
    ground = state.history_at(metre)
    lot = ground.lying else continue
    if next_step(lot) != step { continue }

    ready = ready_time(lot, step, waits, harvest.rain_log, harvest.as_of)
    length += 1
    latest = max(ready, latest else ready)
    is_doubtful = is_doubtful or state.is_doubtful(ground)
  }

  Job { row, step, length, ready_at: (try latest).round_up(1m), is_doubtful }
}

fn next_step(lot: Lot) -> Step {
  if lot.swept is none { :sweep } else { :pickup }
}

// All the metres of a row where some lot was picked up before it was ready.
pub data EarlyPickup { length: Int, worst_shortfall: Duration, is_doubtful: Bool }

pub fn EarlyPickup.of(harvest: Harvest, row: Size, waits: Waits) -> EarlyPickup? {
  state = harvest.rows[row]
  var length = 0, worst_shortfall = 0s, is_doubtful = false
  for metre in 0..state.length {
    ground = state.history_at(metre)
    worst = ground.gathered.map(lot => shortfall(lot, waits, harvest)).max() else continue
    if worst <= 0s { continue }

    length += 1
    worst_shortfall = max(worst_shortfall, worst)
    is_doubtful = is_doubtful or state.is_doubtful(ground)
  }

  if length > 0 { EarlyPickup { length, worst_shortfall, is_doubtful } } else { none }
}

// How much longer a gathered lot should have lain. It's negative if it had time to spare.
fn shortfall(lot: Lot, waits: Waits, harvest: Harvest) -> Duration {
  picked_up = lot.picked_up else panic("a gathered lot was picked up")
  ready_time(lot, :pickup, waits, harvest.rain_log, harvest.as_of) - picked_up
}

fn ready_time(lot: Lot, step: Step, waits: Waits, rain_log: RainLog, as_of: Moment) -> Moment {
  dried = lot.last_shake + if step == :sweep { waits.sweep } else { waits.pickup }
  spell = rain_log.last_between(lot.first_shake, lot.picked_up else as_of) else return dried
  max(dried, spell.end + waits.rain)
}

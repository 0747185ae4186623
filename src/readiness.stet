// Judges by the plan when nuts are dry enough to sweep or pick up.
import ./harvest { Harvest, needs, still_lie }
import ./history { Lot }
import ./logs { Step }
import ./passes { Pass }
import ./plan { Plan, Waits }
import ./rain { falls_between }

// All the metres of a row whose nuts need this step next.
pub data Job { row: Size, step: Step, length: Int, ready_at: Moment, is_doubtful: Bool }

pub fn Job.is_ready(self, as_of: Moment) -> Bool { @ready_at <= as_of }

// By `time`, nuts that lay out from `shaken` to `until` have had their days since any rain on them.
spec fn is_dry_from_rain(
  harvest: Harvest,
  waits: Waits,
  shaken: Moment,
  until: Moment,
  time: Moment,
) -> Bool {
  every spell in harvest.rain_log.spells {
    if falls_between(spell, shaken, until) { spell.end + waits.rain <= time }
  }
}

spec fn days_for(step: Step, waits: Waits) -> Duration {
  match step {
    :sweep => waits.sweep
    :shake | :pickup => waits.pickup
  }
}

// By `time`, all the nuts on the metre have had their days, since their shake and since rain.
spec fn is_dry(
  harvest: Harvest,
  passes: [Pass],
  metre: Int,
  step: Step,
  waits: Waits,
  time: Moment,
) -> Bool {
  every shaken: Moment {
    if still_lie(passes, metre, shaken) {
      shaken + days_for(step, waits) <= time
        and is_dry_from_rain(harvest, waits, shaken, harvest.as_of, time)
    }
  }
}

spec fn Job.has_had_its_days(self, harvest: Harvest, waits: Waits, time: Moment) -> Bool {
  state = harvest.rows.get(@row) else return false
  every metre in 0..state.length {
    if needs(state.passes, metre, @step) {
      is_dry(harvest, state.passes, metre, @step, waits, time)
    }
  }
}

spec fn metres_needing(harvest: Harvest, row: Int, step: Step) -> Int {
  state = harvest.rows.get(row) else return 0
  range_list(0, state.length).count(metre => needs(state.passes, metre, step))
}

// There's a job for each step that some of the row's nuts need next.
spec fn cover(listed: [Job], harvest: Harvest, row: Int) -> Bool {
  every step in [Step.sweep, :pickup] {
    if metres_needing(harvest, row, step) > 0 {
      any job in listed { job.row == row and job.step == step }
    }
  }
}

// The jobs that are ready soonest come first. Ties go by row, and then by step.
pub fn jobs(harvest: Harvest, plan: Plan) -> List<Job> {
  // No nuts are called ready, now or for later, before they've had their days.
  claim every job in result {
    job.row < plan.rows.size and every time: Moment {
      if job.is_ready(time) { job.has_had_its_days(harvest, plan.rows[job.row], time) }
    }
  }

  // A job counts just the metres that need it, and no such metres are left without a job.
  claim every job in result {
    job.length > 0 and job.length == metres_needing(harvest, job.row, job.step)
  }

  claim every row in 0..harvest.rows.size { cover(result, harvest, row) }

  var found = List<Job>()
  for row in 0..harvest.rows.size {
    if Job.of(harvest, row, :sweep, plan.rows[row]) is some(job) { found.push(job) }
    if Job.of(harvest, row, :pickup, plan.rows[row]) is some(job) { found.push(job) }
  }

  found.sort_by(job => job.ready_at)
  found
}

fn Job.of(harvest: Harvest, row: Size, step: Step, waits: Waits) -> Job? {
  claim (result is not none) == (metres_needing(harvest, row, step) > 0)
  claim if result is some(job) {
    (job.row, job.step) == (row, step) and job.length == metres_needing(harvest, row, step)
  }

  claim if result is some(job) { job.has_had_its_days(harvest, waits, job.ready_at) }

  state = harvest.rows[row]
  var length = 0, latest: Moment? = none, is_doubtful = false
  for metre in 0..state.length {
    invariant every earlier in 0..metre {
      if needs(state.passes, earlier, step) {
        latest is some(time) and is_dry(harvest, state.passes, earlier, step, waits, time)
      }
    }

    ground = state.history_at(metre)
    lot = ground.lying else continue
    if lot.next_step() != step { continue }

    ready = ready_time(lot, step, waits, harvest)
    length += 1
    latest = max(ready, latest else ready)
    is_doubtful = is_doubtful or state.is_doubtful(ground)
  }

  Job { row, step, length, ready_at: (try latest).round_up(1m), is_doubtful }
}

// All the metres of a row where some lot was picked up before it was ready.
pub data EarlyPickup { length: Int, worst_shortfall: Duration, is_doubtful: Bool }

pub fn EarlyPickup.of(harvest: Harvest, row: Size, waits: Waits) -> EarlyPickup? {
  state = harvest.rows[row]
  var length = 0, worst_shortfall = 0s, is_doubtful = false
  for metre in 0..state.length {
    ground = state.history_at(metre)
    worst = ground.gathered.map(lot => shortfall(lot, waits, harvest)).max() else continue
    if worst <= 0s { continue }

    length += 1
    worst_shortfall = max(worst_shortfall, worst)
    is_doubtful = is_doubtful or state.is_doubtful(ground)
  }

  if length > 0 { EarlyPickup { length, worst_shortfall, is_doubtful } } else { none }
}

// How much longer a gathered lot should have lain. It's negative if it had time to spare.
fn shortfall(lot: Lot, waits: Waits, harvest: Harvest) -> Duration {
  picked_up = lot.picked_up else panic("a gathered lot was picked up")
  ready_time(lot, :pickup, waits, harvest) - picked_up
}

fn ready_time(lot: Lot, step: Step, waits: Waits, harvest: Harvest) -> Moment {
  spec until = lot.picked_up else harvest.as_of

  // It's the first moment when the lot has had its days, both since its last shake and since rain.
  claim every time: Moment {
    (result <= time)
      == (lot.last_shake + days_for(step, waits) <= time
        and is_dry_from_rain(harvest, waits, lot.first_shake, until, time))
  }

  dried = lot.last_shake + if step == :sweep { waits.sweep } else { waits.pickup }
  spell = harvest.rain_log.last_between(lot.first_shake, lot.picked_up else harvest.as_of)
    else return dried
  max(dried, spell.end + waits.rain)
}

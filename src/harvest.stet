// Puts together all that's known about the harvest.
import ./history { History, Lengths, Visit, has_visit, is_in_order }
import ./layout { Layout, Length }
import ./logs { MachineLog, Step }
import ./passes { Journey, Pass, is_from }
import ./rain { RainLog }
import ./stretches { Stretch, rains_before, tile }

pub data Harvest {
  layout: Layout,
  rain_log: RainLog,
  as_of: Moment,
  journeys: List<Journey>,
  rows: List<RowHarvest>,  // one for each of the layout's rows
}

pub type RowHarvest {
  pub readonly length: Length,
  pub readonly lengths: Lengths,
  pub readonly passes: List<Pass>,  // those that did some work
  pub readonly stretches: List<Stretch>,
}
  // The finished, partly harvested and untouched lengths add up to the row's full length.
  claim @lengths.finished + @lengths.partly + @lengths.untouched == @length

  // Those lengths are what the passes left.
  claim @lengths.finished == range_list(0, @length).count(metre => is_finished(@passes, metre))
  claim @lengths.untouched == range_list(0, @length).count(metre => is_untouched(@passes, metre))

  // Each metre is in one stretch, whose progress is its own.
  claim tile(@stretches, @length)
  claim every stretch in @stretches {
    every metre in stretch.from..stretch.to {
      (stretch.history.progress == :finished) == is_finished(@passes, metre)
        and (stretch.history.progress == :untouched) == is_untouched(@passes, metre)
    }
  }

// One of the passes did this step on this metre, at this time.
spec fn did(passes: [Pass], metre: Int, step: Step, time: Moment) -> Bool {
  any pass in passes {
    pass.machine.step == step and 0 <= metre < pass.worked.size and pass.worked[metre] == time
  }
}

// Nuts that were shaken at `shaken` were swept, and then picked up at `picked_up`.
spec fn gathered(passes: [Pass], metre: Int, shaken: Moment, picked_up: Moment) -> Bool {
  did(passes, metre, :pickup, picked_up) and any swept: Moment {
    did(passes, metre, :sweep, swept) and shaken <= swept <= picked_up
  }
}

spec fn is_finished(passes: [Pass], metre: Int) -> Bool {
  (any shaken: Moment { did(passes, metre, :shake, shaken) }) and every shaken: Moment {
    if did(passes, metre, :shake, shaken) {
      any picked_up: Moment { gathered(passes, metre, shaken, picked_up) }
    }
  }
}

spec fn is_untouched(passes: [Pass], metre: Int) -> Bool {
  every pass in passes {
    not 0 <= metre < pass.worked.size or pass.worked[metre] is none
  }
}

// Some nuts had been shaken onto the metre by this time, and not yet swept and picked up.
spec fn has_nuts_out(passes: [Pass], metre: Int, time: Moment) -> Bool {
  any shaken: Moment {
    did(passes, metre, :shake, shaken) and shaken <= time and every picked_up: Moment {
      if gathered(passes, metre, shaken, picked_up) { picked_up > time }
    }
  }
}

// Nuts were shaken onto the metre at this time, and haven't been swept and picked up.
pub spec fn still_lie(passes: [Pass], metre: Int, shaken: Moment) -> Bool {
  did(passes, metre, :shake, shaken)
    and every picked_up: Moment { not gathered(passes, metre, shaken, picked_up) }
}

spec fn is_swept(passes: [Pass], metre: Int) -> Bool {
  every shaken: Moment {
    if did(passes, metre, :shake, shaken) {
      any swept: Moment { did(passes, metre, :sweep, swept) and shaken <= swept }
    }
  }
}

// Nuts are lying on the metre, and need this step next.
pub spec fn needs(passes: [Pass], metre: Int, step: Step) -> Bool {
  (any shaken: Moment { still_lie(passes, metre, shaken) })
    and step == if is_swept(passes, metre) { Step.pickup } else { :sweep }
}

// Each metre of a wet stretch had nuts out while it rained, and no metre of a dry one did.
spec fn tells_wet_from_dry(row: RowHarvest, rain_log: RainLog, as_of: Moment) -> Bool {
  every stretch in row.stretches {
    every metre in stretch.from..stretch.to {
      stretch.is_wet() == any time: Moment {
        rains_before(rain_log, time, as_of) and has_nuts_out(row.passes, metre, time)
      }
    }
  }
}

spec fn work_in(passes: [Pass], row: Int) -> [Pass] {
  passes.filter(pass => pass.row == row and pass.worked.any(time => time is not none))
}

// No fix in `logs` is later than `as_of`.
pub fn Harvest.of(
  take layout: Layout,
  logs: [MachineLog],
  rain_log: RainLog,
  as_of: Moment,
) -> Harvest {
  claim result.rows.size == result.layout.rows.size
  claim every at, row in result.rows { row.length == result.layout.rows[at].length }

  // Every machine's work counts in the row that its pass was given, and in no other.
  claim result.journeys.size == logs.size
  claim every at, journey in result.journeys {
    every pass in journey.passes { is_from(pass, logs[at], result.layout) }
  }

  claim every at, row in result.rows {
    row.passes == work_in(result.journeys.flat_map(journey => journey.passes), at)
  }

  // Nuts that lay out in logged rain are in a wet stretch, and no others are.
  claim every row in result.rows { tells_wet_from_dry(row, rain_log, as_of) }

  journeys = logs.map(log => Journey.of(log, layout))
  by_row = passes_by_row(journeys.flat_map(journey => journey.passes), layout.rows.size)
  rows = List.filled_by(
    layout.rows.size,
    at => RowHarvest.of(layout.rows[at].length, by_row[at], rain_log, as_of),
  )
  Harvest { layout, rain_log, as_of, journeys, rows }
}

fn passes_by_row(take passes: List<Pass>, rows: Size) -> List<List<Pass>> {
  claim result.size == rows
  claim every row in 0..rows { result[row] == work_in(old passes, row) }

  var by_row = List.filled(rows, List<Pass>())
  for at, pass in take passes {
    invariant every row in 0..rows { by_row[row] == work_in((old passes)[..at], row) }

    if pass.metres_worked() > 0 { by_row[pass.row].push(pass) }
  }

  by_row
}

fn RowHarvest.of(length: Length, passes: [Pass], rain_log: RainLog, as_of: Moment) -> RowHarvest {
  claim result.length == length and result.passes == passes
  claim tells_wet_from_dry(result, rain_log, as_of)

  metres = List.filled_by(length, metre => history_of(metre, passes))
  RowHarvest {
    length,
    lengths: Lengths.of(metres),
    passes,
    stretches: stretches.join(metres, rain_log, as_of),
  }
}

fn history_of(metre: Size, passes: [Pass]) -> History {
  claim (result.progress == :finished) == is_finished(passes, metre)
  claim (result.progress == :untouched) == is_untouched(passes, metre)
  claim every time: Moment {
    result.has_lot_out_at(time) == has_nuts_out(passes, metre, time)
  }

  claim every step: Step {
    (result.lying?.next_step() == step) == needs(passes, metre, step)
  }

  claim every shaken: Moment {
    if still_lie(passes, metre, shaken) {
      result.lying is some(lot)
        and lot.picked_up is none
        and lot.first_shake <= shaken <= lot.last_shake
    }
  }

  History.of(visits_to(metre, passes))
}

// Steps that share a time are taken in their proper order.
fn visits_to(metre: Size, passes: [Pass]) -> List<Visit> {
  claim is_in_order(result)
  claim result.is_empty() == is_untouched(passes, metre)
  claim every step: Step, time: Moment {
    has_visit(result, step, time) == did(passes, metre, step, time)
  }

  var visits = List<Visit>()
  for at, pass in passes {
    if pass.worked[metre] is some(time) {
      visits.push(Visit { pass: at, step: pass.machine.step, time })
    }
  }

  visits.sort_by(visit => (visit.time, Int(visit.step)))
  visits
}

// A stretch keeps the times of just its first metre. This works out any metre's own.
pub fn RowHarvest.history_at(self, metre: Size) -> History { history_of(metre, @passes) }

// Whether any of the work on this ground may really have been done in another row.
pub fn RowHarvest.is_doubtful(self, ground: History) -> Bool {
  ground.visits.any(visit => @passes[visit.pass].basis == :doubtful)
}

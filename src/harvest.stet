// Puts together all that's known about the harvest.
import ./history { History, Lengths, Visit }
import ./layout { Layout, Length }
import ./logs { MachineLog }
import ./passes { Journey, Pass }
import ./rain { Spell }
import ./stretches { Stretch }

pub data Harvest {
  layout: Layout,
  spells: List<Spell>,
  as_of: Moment,
  journeys: List<Journey>,
  rows: List<RowHarvest>,  // one for each of the layout's rows
}

pub type RowHarvest {
  pub readonly length: Length,
  pub readonly lengths: Lengths,
  pub readonly passes: List<Pass>,  // those that did some work
  pub readonly stretches: List<Stretch>,
}
  // The finished, partly harvested and untouched lengths add up to the row's full length.
  claim @lengths.finished + @lengths.partly + @lengths.untouched == @length
  claim @stretches.sum(stretch => stretch.to - stretch.from) == @length

// No fix in `logs` is later than `as_of`.
pub fn Harvest.of(
  take layout: Layout,
  logs: [MachineLog],
  spells: [Spell],
  as_of: Moment,
) -> Harvest {
  claim result.rows.size == result.layout.rows.size
  claim every at, row in result.rows { row.length == result.layout.rows[at].length }

  journeys = logs.map(log => Journey.of(log, layout))
  var by_row = List.filled(layout.rows.size, List<Pass>())
  for journey in journeys {
    for pass in journey.passes {
      if pass.metres_worked() > 0 { by_row[pass.row].push(pass) }
    }
  }

  rows = List.filled_by(
    layout.rows.size,
    at => RowHarvest.of(layout.rows[at].length, by_row[at], spells, as_of),
  )
  Harvest { layout, spells, as_of, journeys, rows }
}

fn RowHarvest.of(length: Length, passes: [Pass], spells: [Spell], as_of: Moment) -> RowHarvest {
  claim result.length == length

  metres = List.filled_by(length, metre => History.of(visits_to(metre, passes)))
  RowHarvest {
    length,
    lengths: Lengths.of(metres),
    passes,
    stretches: stretches.join(metres, spells, as_of),
  }
}

// Steps that share a time are taken in their proper order.
fn visits_to(metre: Size, passes: [Pass]) -> List<Visit> {
  var visits = List<Visit>()
  for at, pass in passes {
    if pass.worked[metre] is some(time) {
      visits.push(Visit { pass: at, step: pass.machine.step, time })
    }
  }

  visits.sort_by(visit => (visit.time, Int(visit.step)))
  visits
}

// Whether any of the stretch's work may really have been done in another row.
pub fn RowHarvest.is_doubtful(self, stretch: Stretch) -> Bool {
  stretch.history.visits.any(visit => @passes[visit.pass].basis == :doubtful)
}

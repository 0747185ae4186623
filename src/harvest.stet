// Puts together all that's known about the harvest.
import ./layout { Layout }
import ./logs { MachineLog }
import ./passes { Journey, Pass }

pub data Harvest { layout: Layout, journeys: List<Journey> }

pub fn Harvest.of(take layout: Layout, logs: [MachineLog]) -> Harvest {
  journeys = logs.map(log => Journey.of(log, layout))
  Harvest { layout, journeys }
}

import zone { Zone }
import ./history { Visit }
import ./logs { Step }
import ./orchard { hours }

// Each visit is a step, and its time from the start of the harvest.
fn metre(visits: [(Step, Duration)]) -> History {
  History.of(visits.map(((step, time)) => Visit { pass: Int(step), step, time: hours(0) + time }))
}

fn summary(metres: [History]) -> List<(Int, Int, List<(Duration, Duration)>)> {
  join(metres, RainLog.dry(), hours(500)).map(
    stretch => (
      stretch.from,
      stretch.to,
      stretch.dryings.map(drying => (drying.shortest, drying.longest)),
    )
  )
}

test "a stretch gives the least and the most drying of any of its metres" {
  expect summary([
    metre([(:shake, 0m), (:sweep, 100h), (:pickup, 200h + 5m)]),
    metre([(:shake, 5m), (:sweep, 100h), (:pickup, 200h)]),
    metre([(:shake, 10m), (:sweep, 100h)]),
    metre([]),
  ]) == [(0, 2, [(200h - 5m, 200h + 5m)]), (2, 3, [(500h - 10m, 500h - 10m)]), (3, 4, [])]
}

test "a machine's long stop starts a new stretch" {
  expect summary([metre([(:shake, 0m)]), metre([(:shake, 16h)])])
    == [(0, 1, [(500h, 500h)]), (1, 2, [(484h, 484h)])]
}

test "nuts from a second shake have dried for less time" {
  expect summary([metre([(:shake, 0h), (:shake, 48h), (:sweep, 100h), (:pickup, 200h)])])
    == [(0, 1, [(152h, 200h)])]
}

type Minute = Int where 0 <= it < 12

// The model goes through the minutes one by one. A metre is shaken, then swept at once, and may be
// picked up some minutes later.
test "a metre is in a wet stretch exactly if it lay out in the rain" (
  lain: List<(Minute, Minute?)>,
  rainy: List<Minute>,
) {
  metres = lain.map(((shaken, wait)) => {
    var visits: List<(Step, Duration)> = [(:shake, 1m * shaken), (:sweep, 1m * shaken)]
    if wait is some(minutes) { visits.push((:pickup, 1m * (shaken + minutes))) }
    metre(visits)
  })

  lines = Set.of(rainy).map(minute => "{hours(0) + 1m * minute},{hours(0) + 1m * (minute + 1)},1\n")
  rain_log = rain.read("start,end,mm\n" + lines.join(""), Zone.new_utc())

  var is_wet = List<Bool>()
  for stretch in join(metres, rain_log, hours(1)) {
    expect stretch.from == is_wet.size
    is_wet.grow_to(stretch.to, stretch.dryings[0].is_rained_on)
  }

  expect is_wet
    == lain.map(((shaken, wait)) => rainy.any(minute => shaken <= minute < shaken + (wait else 99)))
}

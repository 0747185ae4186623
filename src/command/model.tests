// Compares the printed tables with a plain model, for generated harvests.
import server/scenarios { write_file }
import /src/logs { Step }
import /src/orchard { block_csv, hours, log_header, planted }
import ./harvests { Day, Job, Jobs, harvest_options, log_lines, rain_lines, with_usual }
import ./scene { printed, with_tool, write_plan }

with scenarios

// Nuts that lay together, by the days of their shakes and their pickup. It rains in the evening.
data Pile {
  first: Int,
  last: Int,
  is_swept: Bool = false,
  picked_up: Int = 6,
  wet_days: List<Int> = [],
}

data Ground { progress: Text, piles: List<Pile> }

// Goes through the days one by one, until the morning of day 6.
fn model(jobs: [Job], rainy: [Day], row: Int, metre: Int) -> Ground {
  var piles = List<Pile>(), lying: Pile? = none, is_touched = false
  for day in 0..6 {
    for step in Step.all {
      is_done = jobs.any(
        job => (job.step, Int(job.row), Int(job.day)) == (step, row, day)
          and not job.off * 10 <= metre < job.on * 10
      )
      if not is_done { continue }
      is_touched = true
      match (step, lying) {
        (:shake, none) => lying = Pile { first: day, last: day }
        (:shake, some(pile)) => lying = Pile { ..pile, last: day, is_swept: false }
        (:sweep, some(pile)) => lying = Pile { ..pile, is_swept: true }
        (:pickup, some(pile)) if pile.is_swept => {
          piles.push(Pile { ..pile, picked_up: day })
          lying = none
        }
        else => {}
      }
    }

    if edit lying is some(pile) and rainy.any(wet => wet == day) { pile.wet_days.push(day) }
  }

  progress = if not is_touched {
    "untouched"
  } else if lying is none and piles.size > 0 {
    "finished"
  } else {
    "partly"
  }

  if lying is some(pile) { piles.push(pile) }
  Ground { progress, piles }
}

// A plan's waits, in quarters of a day.
type Quarters = Int where 0 <= it <= 20
data Wanted { sweep: Quarters, pickup: Quarters, rain: Quarters }

fn Wanted.line(self, variety: Str) -> Text {
  "{variety},{F64(@sweep) / 4.0},{F64(@pickup) / 4.0},{F64(@rain) / 4.0}"
}

// When a job of that day passes the middle of the metre.
fn passing(day: Int, metre: Int) -> Moment { hours(day * 24 + 8) + 10.5s + 1s * metre }

// Every time that the pile has to wait for.
fn Pile.waits_until(self, step: Step, wanted: Wanted, metre: Int) -> List<Moment> {
  quarters = if step == :sweep { wanted.sweep } else { wanted.pickup }
  @wet_days.map(day => hours(day * 24 + 21) + 6h * wanted.rain)
    + [passing(@last, metre) + 6h * quarters]
}

// The cells of a line of the work to do, from its step on.
fn model_job(metres: [Ground], step: Step, wanted: Wanted) -> List<Text>? {
  var times = List<Moment>(), length = 0
  for metre, ground in metres {
    pile = ground.piles.first_where(other => other.picked_up == 6) else continue
    if pile.is_swept != (step == :pickup) { continue }
    times += pile.waits_until(step, wanted, metre)
    length += 1
  }

  ready_at = (try times.max()).round_up(1m)
  status = if ready_at <= hours(6 * 24 + 8) { "ready" } else { "drying" }
  [step.name, "{length}", "{ready_at}"[..16].replace("T", " "), status, ""]
}

// The cells of a line of the early pickups, from its length on.
fn model_early(metres: [Ground], wanted: Wanted) -> List<Text>? {
  var early = Set<Int>(), hours_early = 0
  for metre, ground in metres {
    for pile in ground.piles.filter(other => other.picked_up < 6) {
      for time in pile.waits_until(:pickup, wanted, metre) {
        if passing(pile.picked_up, metre) < time { early.add(metre) }
        while passing(pile.picked_up, metre) + 1h * hours_early < time { hours_early += 1 }
      }
    }
  }

  if early.is_empty() { return none }
  ["{early.size}", "{hours_early}", ""]
}

fn cells_of(table: Str) -> List<List<Text>> {
  printed("rows.csv log.csv {harvest_options} --csv --show {table}")
    .lines()[1..]
    .map(line => line.split(',').map(cell => copy cell))
}

// The lines of a table of stretches that take in this metre.
fn lines_at(lines: [List<Text>], row: Int, metre: Int) -> List<List<Text>> {
  lines.filter(
    line => line[0] == "{row + 1}"
      and (line[1].to_int() else panic("a number"))
        <= metre
        < (line[2].to_int() else panic("a number"))
  )
}

test "the printed tables agree with a plain model of each metre" (drawn: Jobs, rainy: List<Day>) {
  jobs = with_usual(drawn)
  with_tool(() => {
    write_file("log.csv", log_header + log_lines(jobs).join(""))
    write_file("rain.csv", "start,end,mm\n" + rain_lines(rainy).join(""))
    (totals, history, drying) = (cells_of("rows"), cells_of("history"), cells_of("drying"))
    (rained_on, skipped) = (cells_of("rain"), cells_of("skipped"))
    for row in 0..3 {
      metres = List.filled_by(100, metre => model(jobs, rainy, row, metre))
      expect totals[row][2..] == ["finished", "partly", "untouched"].map(
        progress => "{metres.count(ground => ground.progress == progress)}"
      )
      for metre, ground in metres {
        expect Set.of(lines_at(history, row, metre).map(line => line[3])).keys()
          == [ground.progress]
        expect lines_at(drying, row, metre).map(line => (line[6], line[7])) == ground.piles.map(
          pile => ("{pile.picked_up - pile.last}.0", "{pile.picked_up - pile.first}.0")
        )
        expect lines_at(rained_on, row, metre).map(line => line[5])
          == ground.piles
            .filter(pile => pile.wet_days.size > 0)
            .map(pile => "{pile.wet_days.size * 2}.0")
        if ground.progress == "finished" { expect lines_at(skipped, row, metre).is_empty() }
      }
    }
  })
}

test "the work to do and the early pickups agree with a plain model of each metre" (
  drawn: Jobs,
  rainy: List<Day>,
  wanted: [Wanted; 2],
) {
  jobs = with_usual(drawn)
  varieties: List<Text> = ["A", "B"]
  var ready = List<List<Text>>(), early = List<List<Text>>()
  for row in 0..2 {
    metres = List.filled_by(100, metre => model(jobs, rainy, row, metre))
    place: List<Text> = ["{row + 1}", varieties[row]]
    for step in [Step.sweep, :pickup] {
      if model_job(metres, step, wanted[row]) is some(cells) { ready.push(place + cells) }
    }

    if model_early(metres, wanted[row]) is some(cells) { early.push(place + cells) }
  }

  with_tool(() => {
    write_file("rows.csv", planted(block_csv(3), varieties))
    write_file("log.csv", log_header + log_lines(jobs).join(""))
    write_file("rain.csv", "start,end,mm\n" + rain_lines(rainy).join(""))
    write_plan("{wanted[1].line("B")}\n{wanted[0].line("A")}")
    expect cells_of("ready") == ready.sorted_by(line => line[4][..])
    expect cells_of("early") == early
  })
}

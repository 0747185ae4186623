// Compares the skips with a plain model, on harvests in which steps miss whole rows.
import ./harvest { Harvest }
import ./layout
import ./logs { Fix, Machine, MachineLog, Step }
import ./orchard { Drive, hours, planted, rows_csv }
import ./rain { RainLog }
import ./skips

type RowIndex = Int where 0 <= it < 6
type Rest = Int where 0 <= it <= 5

// One of a step's two machines drives a whole row of 40 m, and works some part of it. Nothing more
// happens for an hour, and `rest` times five hours.
data Job { step: Step, row: RowIndex, is_second: Bool = false, part: Part = :all, rest: Rest = 0 }
type Jobs = List<Job> where it.size <= 10

// From the south end, in metres.
table Part | metres: Int {
  all      | 40
  half     | 20
  nothing  | 0
}

// Rows point north, but for those after the first that are `turned`. The report follows the last
// job's rest. The `pollinizers` are the rows of a second variety.
data Season { turned: List<RowIndex>, jobs: List<Job>, pollinizers: List<RowIndex> = [] }

fn Season.variety(self, row: Int) -> Text {
  if @pollinizers.any(other => other == row) { "Monterey" } else { "Nonpareil" }
}

fn Season.hour(self, job: Int) -> Int { @jobs[..job].sum(earlier => 1 + 5 * earlier.rest) }

fn Season.skips(self) -> List<skips.Skip> {
  rows = rows_csv(List.filled_by(6, row => {
    x = 7.0 * F64(row)
    if row > 0 and @turned.any(turned => turned == row) {
      (x, 40.0, x, 0.0)
    } else {
      (x, 0.0, x, 40.0)
    }
  }))

  ranch = layout.read(planted(rows, List.filled_by(6, row => @variety(row))))

  var fixes = Map<Machine, List<Fix>>()
  for at, job in @jobs {
    x = 7.0 * F64(job.row)
    drive = Drive.from(x, -10.0, hours(@hour(at)), 5s).work_to(x, F64(job.part.metres))
    machine = Machine { name: if job.is_second { "B" } else { "A" }, step: job.step }
    fixes.get_or_insert(machine, []).append(drive.coast_to(x, 50.0).fixes)
  }

  logs = fixes.map((machine, log) => MachineLog { machine, fixes: log })
  skips.find(Harvest.of(ranch, logs, RainLog.dry(), hours(@hour(@jobs.size))))
}

// The step that a metre missed, and the sign of it. Metres are counted from the south.
fn Season.model(self, row: Int, metre: Int) -> (Step, Text)? {
  var awaited: Step? = :shake, since = 0
  for at, job in @jobs {
    if job.row != row or metre >= job.part.metres { continue }
    match (job.step, awaited) {
      (:shake, _) => awaited = :sweep
      (:sweep, some(:sweep)) => awaited = :pickup
      (:pickup, some(:pickup)) => awaited = none
      else => continue
    }

    since = at
  }

  step = try awaited
  if @jobs[since..].any(
    job => job.row == row and metre < job.part.metres and Int(job.step) > Int(step)
  ) {
    return (step, "overtaken")
  }

  // The jobs of that step that have done some work in the variety since then, and the rows that
  // they did. Only the variety's rows are counted, from the west.
  alike = [0, 1, 2, 3, 4, 5].filter(other => @variety(other) == @variety(row))
  place = alike.count(other => other < row)
  work = List
    .filled_by(@jobs.size, at => Int(at))
    .filter(at => at >= since and @jobs[at].step == step and @jobs[at].part != :nothing)
    .filter(at => alike.has(@jobs[at].row))
  done = work.map(at => Int(alike.count(other => other < @jobs[at].row)))
  if done.has(place) { return (step, "rest_of_row") }
  if done.has(place - 1) and done.has(place + 1) { return (step, "both_sides") }

  west = done.filter(other => other < place).max() else -1
  east = done.filter(other => other > place).min() else alike.size
  if east - west - 1 > 3 { return none }

  at = work[try done.find_last_where(other => other == west or other == east)]
  last = @jobs[at]
  has_left = work.any(
    later => later > at
      and @jobs[later].is_second == last.is_second
      and @jobs[later].row != last.row
  )
  if has_left or @hour(@jobs.size) - @hour(at) > 24 { (step, "moved_on") } else { none }
}

fn surer(a: Str, b: Str) -> Text {
  signs: List<Text> = ["overtaken", "rest_of_row", "both_sides", "moved_on"]
  signs.first_where(sign => sign == a or sign == b) else panic("those are all the signs")
}

fn Season.check(self) {
  found = @skips()
  for row in 0..6 {
    var halves = [@model(row, 10), @model(row, 30)]
    if row > 0 and @turned.any(turned => turned == row) { halves.reverse() }
    expected: List<Text> = match halves {
      [some((step, sign)), some((other_step, other_sign))] if step == other_step => [
        "0-40 {step.name} {surer(sign, other_sign)}",
      ]
      else => [0, 1].filter_map(
        at => halves[at].map(((step, sign)) => "{at * 20}-{at * 20 + 20} {step.name} {sign}")
      )
    }

    expect found
        .filter(skip => skip.row == row)
        .map(skip => "{skip.from}-{skip.to} {skip.step.name} {skip.sign.name}")
      == expected
  }
}

// Every row gets the steps that come before this one.
fn jobs_before(step: Step) -> List<Job> {
  Step.all[..Int(step)].flat_map(earlier => List.filled_by(6, row => Job { step: earlier, row }))
}

test "the skips agree with the model, whichever rows a step misses" {
  (step, is_westward, rest) = (each(Step.all), each(false, true), each(4, 5))
  turned = each(List<RowIndex>(), [1, 3, 5], [2, 3])
  for chosen in 1..64 {
    var jobs =
      List.filled_by(6, row => Job { step, row }).filter(job => ((chosen >> job.row) & 1) == 1)
    if is_westward { jobs.reverse() }
    jobs[jobs.size - 1].rest = rest
    Season { turned, jobs: jobs_before(step) + jobs }.check()
  }
}

test "the skips agree with the model on any harvest" (
  turned: List<RowIndex>,
  step: Step,
  jobs: Jobs,
) {
  Season { turned, jobs: jobs_before(step) + jobs }.check()

  // Jobs of one step have more to do with each other.
  Season { turned, jobs: jobs_before(step) + jobs.map(job => Job { ..job, step }) }.check()
}

test "the skips agree with the model however two varieties are planted, whichever rows are missed" {
  (planting, rest) = (each(1..32), each(0, 5))
  rows: List<RowIndex> = [0, 1, 2, 3, 4, 5]
  pollinizers = rows.filter(row => ((planting >> row) & 1) == 1)
  for chosen in 1..64 {
    var jobs = rows.filter(row => ((chosen >> row) & 1) == 1).map(row => Job { step: :shake, row })
    jobs[jobs.size - 1].rest = rest
    Season { turned: [2, 3], jobs, pollinizers }.check()
  }
}

test "the skips agree with the model on any harvest of two varieties" (season: Season, step: Step) {
  season.check()
  jobs = season.jobs.map(job => Job { ..job, step })
  Season { ..season, jobs: jobs_before(step) + jobs }.check()
}

test "the skips agree with the model where the halves of a row began waiting at different times" {
  steps: List<(Step, RowIndex)> = [(:sweep, 1), (:shake, 1), (:sweep, 2), (:sweep, 0)]
  jobs = steps.map(((step, row)) => Job { step, row, part: :half })
  Season { turned: [], jobs: jobs_before(:sweep) + jobs }.check()
}

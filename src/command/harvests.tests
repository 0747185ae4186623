// Generated harvests, and the files that they make.
import /src/logs { Step }
import /src/orchard { Drive, hours }

pub type Day = Int where 0 <= it < 5
type Tens = Int where 0 <= it <= 10
type RowIndex = Int where 0 <= it < 2

// A machine drives a whole row at 8 in the morning. It's off from `off` to `on` tens of metres.
pub data Job { step: Step, row: RowIndex, day: Day, off: Tens, on: Tens }
pub type Jobs = List<Job> where it.size <= 12

// Row 1 also gets the three steps in turn, so that most harvests finish something.
pub fn with_usual(jobs: [Job]) -> List<Job> {
  usual = Step.all.map(step => Job { step, row: 0, day: Int(step) + 1, off: 0, on: 0 })
  jobs + usual
}

pub fn Job.log_lines(self, machine: Str) -> List<Text> {
  var drive =
    Drive.from(7.0 * F64(@row), -10.0, hours(@day * 24 + 8), 5s).work_to(7.0 * F64(@row), 110.0)
  for at, edit fix in drive.fixes { fix.is_working = not @off * 10 < at * 5 - 10 < @on * 10 }
  drive.csv(machine, @step).lines()[1..].map(line => "{line}\n")
}

pub fn log_lines(jobs: [Job]) -> List<Text> {
  List.filled_by(jobs.size, at => jobs[at].log_lines("M{at}")).flatten()
}

pub fn rain_lines(rainy: [Day]) -> List<Text> {
  Set.of(rainy).map(day => "{hours(day * 24 + 20)},{hours(day * 24 + 21)},2\n")
}

pub const harvest_options = "--rain rain.csv --plan plan.csv --as-of 2026-08-07T08:00Z --min-skip 1"

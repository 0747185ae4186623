// Turns a machine's log into its passes along the rows.
import ./choice { Basis, Decision }
import ./gaps { has_no_gap }
import ./layout { Layout }
import ./logs { Fix, Machine, MachineLog }
import ./lost_lines { LostLines }
import ./plane { Point }
import ./portions { Portion }
import ./runs
import ./tracks { is_part_of }
import ./work { is_real_work }

pub data Pass {
  machine: Machine,
  row: Size,
  basis: Basis,
  rival_row: Size?,  // the other row that it might have been in
  start: Moment,
  end: Moment,
  is_forward: Bool,       // from the row's start toward its end
  worked: List<Moment?>,  // when it worked each metre of the row, if it did
}

// What came of a log. Its counts let a manager see what was left out.
pub data Journey {
  machine: Machine,
  passes: List<Pass> = [],
  fixes: Size,
  lost_lines: Size,
  strays: Int,  // those in bursts too
  gaps: Int = 0,
  time_astray: Duration = 0s,  // with the machinery on, but outside any pass
  under_way: UnderWay? = none,
}

// Where a machine is, if its log ends while it's working in the row of its last pass.
pub data UnderWay {
  last_fix: Moment,
  row: Size,
  is_forward: Bool,
  reached: F64,  // the furthest that it has gone, in metres from the row's start
}

// After a longer break than this, a machine is no longer expected to carry on where it left off.
pub const longest_break = 24h

pub spec fn is_from(pass: Pass, log: MachineLog, layout: Layout) -> Bool {
  pass.machine == log.machine
    and pass.row < layout.rows.size
    and is_real_work(pass.worked, log.fixes, log.lost, layout.rows[pass.row])
}

pub fn Journey.of(log: MachineLog, layout: Layout) -> Journey {
  // Travel with the machinery off is no work: the log shows it on across every metre that's
  // counted, and never goes over a minute there without a position.
  claim every pass in result.passes { is_from(pass, log, layout) }

  var journey = Journey {
    machine: log.machine,
    fixes: log.fixes.size,
    lost_lines: log.lost.signals.size,
    strays: log.fixes.size,  // until a track has them as good
  }

  var last_portion: Portion? = none, last_place: Point? = none
  for at, track in tracks.split(log.fixes, log.lost) {
    invariant every pass in journey.passes { is_from(pass, log, layout) }

    decisions = choice.decide(runs.find(track, layout), layout)
    for decision in decisions {
      journey.passes.push(Pass.of(decision, log, track.fixes, layout))
    }

    if at > 0 { journey.gaps += 1 }
    journey.strays -= track.standings.count(standing => standing == :good)
    journey.time_astray += working_time_outside(decisions, track.fixes, log.lost)
    if decisions.last() is some(last) { last_portion = last.portion }
    if track.good_before(track.fixes.size) is some(last) { last_place = track.fixes[last].point }
  }

  if (log.fixes.last(), last_portion, last_place) is (some(fix), some(portion), some(place))
      and fix.is_working {
    journey.under_way = UnderWay.of(portion, place, fix.time, layout)
  }

  journey
}

fn Pass.of(decision: Decision, log: MachineLog, fixes: [Fix], layout: Layout) -> Pass {
  proved require any from in 0..=log.fixes.size { is_part_of(fixes, log.fixes, from) }
  proved require has_no_gap(fixes, 0, fixes.size - 1)
  claim is_from(result, log, layout)

  portion = decision.portion
  row = layout.rows[portion.part.row]
  worked = work.along(portion.stations, fixes, log.lost, row)
  prove every from in 0..=log.fixes.size {
    if is_part_of(fixes, log.fixes, from) { is_real_work(worked, log.fixes, log.lost, row) }
  } by {
    work.is_real_in_whole(worked, fixes, log.fixes, from, log.lost, row)
  }

  Pass {
    machine: log.machine,
    row: portion.part.row,
    basis: decision.basis,
    rival_row: decision.rival_row,
    start: portion.start,
    end: portion.end,
    is_forward: portion.is_forward,
    worked,
  }
}

pub fn Pass.metres_worked(self) -> Int { @worked.count(time => time is not none) }

pub fn Pass.is_doubtful_work(self) -> Bool { @basis == :doubtful and @metres_worked() > 0 }

fn UnderWay.of(portion: Portion, place: Point, last_fix: Moment, layout: Layout) -> UnderWay? {
  (at, is_forward) = (portion.part.row, portion.is_forward)
  row = layout.rows[at]
  if not row.is_beside(place) { return none }

  // It may have backed up since the run's end, or gone on after a gap in the log.
  end = portion.part.along_row(portion.stations[portion.stations.size - 1].position)
  along = row.axis.locate(place).along
  reached = if is_forward { max(end, along) } else { min(end, along) }
  UnderWay { last_fix, row: at, is_forward, reached }
}

// Whether the machine is still working its way toward some of the row's metres from `from` to `to`.
pub fn Journey.has_yet_to_reach(self, row: Size, from: Int, to: Int, as_of: Moment) -> Bool {
  @under_way is some(now)
    and as_of - now.last_fix <= longest_break
    and now.row == row
    and if now.is_forward { F64(to) > now.reached } else { F64(from) < now.reached }
}

fn working_time_outside(decisions: [Decision], fixes: [Fix], lost: LostLines) -> Duration {
  var arrives_in_pass = List.filled(fixes.size, false)
  for decision in decisions {
    stations = decision.portion.stations
    for at in stations[0].fix + 1..=stations[stations.size - 1].fix { arrives_in_pass[at] = true }
  }

  var total = 0s
  for at in 1..fixes.size {
    if not arrives_in_pass[at] { total += working_time(fixes[at - 1], fixes[at], lost) }
  }

  total
}

// How long the machinery was on between two fixes, going by the lost lines between them too.
fn working_time(from: Fix, to: Fix, lost: LostLines) -> Duration {
  var total = 0s, last = from.signal()
  for signal in lost.between(from.time, to.time) {
    total += last.working_time_until(signal)
    last = signal
  }

  total + last.working_time_until(to.signal())
}

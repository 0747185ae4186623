// Gathers each machine's position fixes from any number of log files.
import zone { Zone }
import ./input { Record }
import ./lost_lines { LostLines, Signal, says_off_at }
import ./plane { Place, Plane, Point }

// The steps of a harvest, in their order.
pub type Step = shake | sweep | pickup

pub data Fix { time: Moment, point: Point, is_working: Bool }

pub fn Fix.signal(self) -> Signal { Signal { time: @time, is_working: @is_working } }

// A machine that does two steps counts as two machines.
pub data Machine { name: Text, step: Step }

// One machine's fixes and lost lines, each in time order, and with no two at the same time.
pub data MachineLog { machine: Machine, fixes: List<Fix>, lost: LostLines = LostLines.empty() }

// One machine's lines, as they were read.
data Lines { fixes: List<Fix> = [], lost: List<Signal> = [] }

pub type Logs { by_machine: Map<Machine, Lines> }

pub fn Logs.new() -> Logs { Logs { by_machine: Map() } }

const columns: [Str; 6] = ["machine", "step", "time", "lat", "lon", "working"]

pub fn Logs.read(edit self, text: Str, plane: Plane, local: Zone) {
  input.each_record(text, columns, record => {
    step = Step.from_name(record.text("step").lower_ascii())
      else fail record.mistake("step must be shake, sweep or pickup")
    time = record.time_with_seconds("time", local)
    place = read_place(record)
    is_working = read_signal(record)

    edit lines = @by_machine.get_or_insert(Machine { name: record.text("machine"), step }, Lines {})
    if place is some(known) {
      lines.fixes.push(Fix { time, point: plane.point(known), is_working })
    } else {
      lines.lost.push(Signal { time, is_working })
    }
  })
}

// Returns none for a lost line.
fn read_place(record: Record) -> Place? {
  if record.is_blank("lat") and record.is_blank("lon") { none } else { record.place("lat", "lon") }
}

fn read_signal(record: Record) -> Bool {
  match record.text("working").lower_ascii() {
    "1" | "on" | "true" | "yes" => true
    "0" | "off" | "false" | "no" => false
    else => fail record.mistake("working must be 1 or 0")
  }
}

// A lone line that comes more than 30 days after all the others probably has the wrong date.
const longest_lull = 720h

spec fn Logs.has_line_at(self, time: Moment) -> Bool {
  any _, lines in @by_machine { lines.has_line_at(time) }
}

spec fn Lines.has_line_at(self, time: Moment) -> Bool {
  has_fix_at(@fixes, time) or any signal in @lost { signal.time == time }
}

// There's a line at this time, and an earlier one, from any machine, in the 30 days before it.
spec fn Logs.bears_out(self, time: Moment) -> Bool {
  @has_line_at(time) and any earlier: Moment {
    @has_line_at(earlier) and earlier < time and time - earlier <= 720h
  }
}

pub fn Logs.last_believable_time(self) -> Moment? {
  claim if result is some(last) { @has_line_at(last) }

  // It's the last time that's borne out, so one date far in the future can't set it.
  claim every time: Moment {
    if @bears_out(time) { result is some(last) and @bears_out(last) and time <= last }
  }

  // If no time is borne out, it's the last of all.
  claim every time: Moment {
    if @has_line_at(time) { result is some(last) and (@bears_out(last) or time <= last) }
  }

  times = @sorted_times()
  for at in reverse 1..times.size {
    invariant every time: Moment {
      if @bears_out(time) { time <= times[at - 1] }
    }

    if 0s < times[at] - times[at - 1] <= longest_lull { return times[at] }
  }

  times.last()
}

fn Logs.sorted_times(self) -> List<Moment> {
  claim every later, time in result {
    every earlier in 0..later { result[earlier] <= time }
  }

  claim every time: Moment { result.has(time) == @has_line_at(time) }

  var times = List<Moment>()
  for _, lines in @by_machine { lines.add_times(edit times) }

  times.sort()
  times
}

fn Lines.add_times(self, edit times: List<Moment>) {
  claim every time: Moment {
    times.has(time) == ((old times).has(time) or @has_line_at(time))
  }

  for fix in @fixes { times.push(fix.time) }
  for signal in @lost { times.push(signal.time) }
}

// Returns the machines by step and then by name, whatever order their lines came in. Lines that are
// later than `as_of` are left out.
pub fn Logs.in_order(take self, as_of: Moment) -> List<MachineLog> {
  var logs = List<MachineLog>()
  for machine, lines in @by_machine { logs.push(MachineLog.of(machine, lines, as_of)) }

  logs.sort_by(log => (Int(log.machine.step), log.machine.name[..]))
  logs
}

// Of the lines that share a time, a fix gives the position, and any can say that it was off.
fn MachineLog.of(machine: Machine, lines: Lines, as_of: Moment) -> MachineLog {
  claim every at in 1..result.fixes.size { result.fixes[at - 1].time < result.fixes[at].time }

  // No position is made up, and no time that has one is lost.
  claim every kept in result.fixes {
    kept.time <= as_of
      and any fix in lines.fixes { fix.time == kept.time and identical(fix.point, kept.point) }
  }

  claim every fix in lines.fixes { fix.time > as_of or has_fix_at(result.fixes, fix.time) }

  // No line that says the machinery was off is passed over, whether or not it has a position.
  claim every time: Moment {
    if time <= as_of and (is_off_at(lines.fixes, time) or says_off_at(lines.lost, time)) {
      if has_fix_at(result.fixes, time) {
        is_off_at(result.fixes, time)
      } else {
        says_off_at(result.lost.signals, time)
      }
    }
  }

  var fixes = one_at_a_time(lines.fixes, as_of), lost = signals_by_time(lines.lost, as_of)
  merge_shared_times(edit fixes, edit lost)
  MachineLog { machine, fixes, lost: LostLines.of(lost) }
}

// A lost line at a fix's time isn't kept, but if it's off, so is the fix.
fn merge_shared_times(edit fixes: [Fix], edit lost: Map<Moment, Bool>) {
  claim every at, fix in fixes {
    before = (old fixes)[at]
    fix.time == before.time
      and identical(fix.point, before.point)
      and fix.is_working == (before.is_working and (old lost).get(fix.time) != false)
  }

  claim every time: Moment {
    lost.get(time) == if has_fix_at(fixes, time) { none } else { (old lost).get(time) }
  }

  for edit fix in fixes {
    if lost.get(fix.time) == false { fix.is_working = false }
  }

  for fix in fixes { lost.swap_remove(fix.time) }
}

fn signals_by_time(signals: [Signal], as_of: Moment) -> Map<Moment, Bool> {
  claim every time: Moment {
    (result.get(time) == false) == (time <= as_of and says_off_at(signals, time))
  }

  var is_working_at = Map<Moment, Bool>()
  for signal in signals {
    if signal.time > as_of { continue }
    is_working_at[signal.time] = signal.is_working and is_working_at.get(signal.time) != false
  }

  is_working_at
}

spec fn has_fix_at(fixes: [Fix], time: Moment) -> Bool {
  any fix in fixes { fix.time == time }
}

spec fn is_off_at(fixes: [Fix], time: Moment) -> Bool {
  any fix in fixes { fix.time == time and not fix.is_working }
}

fn one_at_a_time(fixes: [Fix], as_of: Moment) -> List<Fix> {
  claim every at in 1..result.size { result[at - 1].time < result[at].time }
  claim every kept in result { kept.time <= as_of }

  // No fix is made up, and no time is lost.
  claim every kept in result {
    any fix in fixes { identical(fix, kept) }
  }

  claim every fix in fixes {
    fix.time > as_of or any kept in result { kept.time == fix.time }
  }

  // No line that says the machinery was off is lost.
  claim every time: Moment {
    if time <= as_of and is_off_at(fixes, time) { is_off_at(result, time) }
  }

  // Of the fixes that share a time, one that's switched off sorts first, and is the one kept.
  // The place is there only so that the order of the lines can't decide.
  var sorted =
    fixes.sorted_by(fix => (fix.time, fix.is_working, fix.point.x.bits(), fix.point.y.bits()))
  sorted.retain(fix => fix.time <= as_of)
  prove every time: Moment {
    if is_off_at(sorted, time) { is_off_at(sorted.deduped_by(fix => fix.time), time) }
  } by {
    off_is_kept(sorted, time)
  }

  sorted.dedup_by(fix => fix.time)
  sorted
}

proof fn off_is_kept(sorted: [Fix], time: Moment) {
  require every at in 1..sorted.size {
    sorted[at - 1].time != sorted[at].time or sorted[at].is_working or not sorted[at - 1].is_working
  }

  claim if is_off_at(sorted, time) { is_off_at(sorted.deduped_by(fix => fix.time), time) }

  if sorted.size > 0 { off_is_kept(sorted[..sorted.size - 1], time) }
}

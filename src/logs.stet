// Gathers each machine's position fixes from any number of log files.
import zone { Zone }
import ./input { Record }
import ./lost { LostLines, Signal }
import ./plane { Plane, Point }

// The steps of a harvest, in their order.
pub type Step = shake | sweep | pickup

pub data Fix { time: Moment, point: Point, is_working: Bool }

pub fn Fix.signal(self) -> Signal { Signal { time: @time, is_working: @is_working } }

// A machine that does two steps counts as two machines.
pub data Machine { name: Text, step: Step }

// One machine's fixes and lost lines, each in time order, and with no two at the same time.
pub data MachineLog { machine: Machine, fixes: List<Fix>, lost: LostLines = LostLines.empty() }

pub type Logs { by_machine: Map<Machine, List<Fix>> }

pub fn Logs.new() -> Logs { Logs { by_machine: Map() } }

const columns: [Str; 6] = ["machine", "step", "time", "lat", "lon", "working"]

pub fn Logs.read(edit self, text: Str, plane: Plane, local: Zone) {
  input.each_record(text, columns, record => {
    step = Step.from_name(record.text("step").lower_ascii())
      else fail record.mistake("step must be shake, sweep or pickup")
    fix = Fix {
      time: record.time_with_seconds("time", local),
      point: plane.point(record.place("lat", "lon")),
      is_working: read_signal(record),
    }

    @by_machine.get_or_insert(Machine { name: record.text("machine"), step }, []).push(fix)
  })
}

fn read_signal(record: Record) -> Bool {
  match record.text("working").lower_ascii() {
    "1" | "on" | "true" | "yes" => true
    "0" | "off" | "false" | "no" => false
    else => fail record.mistake("working must be 1 or 0")
  }
}

// A lone fix that comes more than 30 days after all the others probably has the wrong date.
const longest_lull = 720h

spec fn Logs.has_fix_at(self, time: Moment) -> Bool {
  any _, fixes in @by_machine {
    any fix in fixes { fix.time == time }
  }
}

// There's a fix at this time, and an earlier one, from any machine, in the 30 days before it.
spec fn Logs.bears_out(self, time: Moment) -> Bool {
  @has_fix_at(time) and any earlier: Moment {
    @has_fix_at(earlier) and earlier < time and time - earlier <= 720h
  }
}

pub fn Logs.last_believable_time(self) -> Moment? {
  claim if result is some(last) { @has_fix_at(last) }

  // It's the last time that's borne out, so one date far in the future can't set it.
  claim every time: Moment {
    if @bears_out(time) { result is some(last) and @bears_out(last) and time <= last }
  }

  // If no time is borne out, it's the last of all.
  claim every time: Moment {
    if @has_fix_at(time) { result is some(last) and (@bears_out(last) or time <= last) }
  }

  times = @sorted_times()
  for at in reverse 1..times.size {
    invariant every time: Moment {
      if @bears_out(time) { time <= times[at - 1] }
    }

    if 0s < times[at] - times[at - 1] <= longest_lull { return times[at] }
  }

  times.last()
}

fn Logs.sorted_times(self) -> List<Moment> {
  claim every later, time in result {
    every earlier in 0..later { result[earlier] <= time }
  }

  claim every time: Moment { result.has(time) == @has_fix_at(time) }

  var times = List<Moment>()
  for _, fixes in @by_machine {
    for fix in fixes { times.push(fix.time) }
  }

  times.sort()
  times
}

// Returns the machines by step and then by name, whatever order their lines came in. Fixes that are
// later than `as_of` are left out.
pub fn Logs.in_order(take self, as_of: Moment) -> List<MachineLog> {
  var logs = List<MachineLog>()
  for machine, fixes in @by_machine {
    logs.push(MachineLog { machine, fixes: one_at_a_time(fixes, as_of) })
  }

  logs.sort_by(log => (Int(log.machine.step), log.machine.name[..]))
  logs
}

spec fn is_off_at(fixes: [Fix], time: Moment) -> Bool {
  any fix in fixes { fix.time == time and not fix.is_working }
}

fn one_at_a_time(fixes: [Fix], as_of: Moment) -> List<Fix> {
  claim every at in 1..result.size { result[at - 1].time < result[at].time }
  claim every kept in result { kept.time <= as_of }

  // No fix is made up, and no time is lost.
  claim every kept in result {
    any fix in fixes { identical(fix, kept) }
  }

  claim every fix in fixes {
    fix.time > as_of or any kept in result { kept.time == fix.time }
  }

  // No line that says the machinery was off is lost.
  claim every time: Moment {
    if time <= as_of and is_off_at(fixes, time) { is_off_at(result, time) }
  }

  // Of the fixes that share a time, one that's switched off sorts first, and is the one kept.
  // The place is there only so that the order of the lines can't decide.
  var sorted =
    fixes.sorted_by(fix => (fix.time, fix.is_working, fix.point.x.bits(), fix.point.y.bits()))
  sorted.retain(fix => fix.time <= as_of)
  prove every time: Moment {
    if is_off_at(sorted, time) { is_off_at(sorted.deduped_by(fix => fix.time), time) }
  } by {
    off_is_kept(sorted, time)
  }

  sorted.dedup_by(fix => fix.time)
  sorted
}

proof fn off_is_kept(sorted: [Fix], time: Moment) {
  require every at in 1..sorted.size {
    sorted[at - 1].time != sorted[at].time or sorted[at].is_working or not sorted[at - 1].is_working
  }

  claim if is_off_at(sorted, time) { is_off_at(sorted.deduped_by(fix => fix.time), time) }

  if sorted.size > 0 { off_is_kept(sorted[..sorted.size - 1], time) }
}

// The lines of a log that have no position. They still say whether the machinery was on.

pub data Signal { time: Moment, is_working: Bool }

// The time from one line to the next counts only if the machinery is on at both.
pub fn Signal.working_time_until(self, next: Signal) -> Duration {
  if @is_working and next.is_working { next.time - @time } else { 0s }
}

// One machine's lost lines, with one for each time.
pub type LostLines { pub readonly signals: List<Signal> }
  claim every later, signal in @signals {
    every earlier in 0..later { @signals[earlier].time <= signal.time }
  }

pub fn LostLines.empty() -> LostLines { LostLines { signals: [] } }

pub fn LostLines.of(is_working_at: Map<Moment, Bool>) -> LostLines {
  var signals = is_working_at.map((time, is_working) => Signal { time, is_working })
  signals.sort_by(signal => signal.time)
  LostLines { signals }
}

// Those that are later than `from` and earlier than `to`, in time order.
pub fn LostLines.between(self, from: Moment, to: Moment) -> [Signal] {
  first = @signals.partition_point(signal => signal.time <= from)
  rest = @signals[first..]
  rest[..rest.partition_point(signal => signal.time < to)]
}

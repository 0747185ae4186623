// The lines of a log that have no position. They still say whether the machinery was on.

pub data Signal { time: Moment, is_working: Bool }

// The time from one line to the next counts only if the machinery is on at both.
pub fn Signal.working_time_until(self, next: Signal) -> Duration {
  if @is_working and next.is_working { next.time - @time } else { 0s }
}

pub spec fn says_off_at(signals: [Signal], time: Moment) -> Bool {
  any signal in signals { signal.time == time and not signal.is_working }
}

// One machine's lost lines, with one for each time.
pub type LostLines { pub readonly signals: List<Signal> }
  claim every later, signal in @signals {
    every earlier in 0..later { @signals[earlier].time <= signal.time }
  }

pub fn LostLines.empty() -> LostLines { LostLines { signals: [] } }

pub fn LostLines.of(is_working_at: Map<Moment, Bool>) -> LostLines {
  claim every signal in result.signals { is_working_at.get(signal.time) == signal.is_working }
  claim every time, is_working in is_working_at { result.signals.has(Signal { time, is_working }) }
  claim every time: Moment {
    says_off_at(result.signals, time) == (is_working_at.get(time) == false)
  }

  var signals = is_working_at.map((time, is_working) => Signal { time, is_working })
  signals.sort_by(signal => signal.time)
  LostLines { signals }
}

pub spec fn LostLines.is_on_between(self, from: Moment, to: Moment) -> Bool {
  every signal in @signals { signal.is_working or not from < signal.time < to }
}

pub spec fn LostLines.has_any_between(self, from: Moment, to: Moment) -> Bool {
  any signal in @signals { from < signal.time < to }
}

// Those that are later than `from` and earlier than `to`, in time order.
pub fn LostLines.between(self, from: Moment, to: Moment) -> [Signal] {
  claim every signal in @signals { result.has(signal) == (from < signal.time < to) }

  first = @signals.partition_point(signal => signal.time <= from)
  rest = @signals[first..]
  rest[..rest.partition_point(signal => signal.time < to)]
}

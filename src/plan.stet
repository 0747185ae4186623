// The manager's plan: how long each variety's nuts have to dry.
import ./input { Mistake, Record }
import ./layout { Layout }

// How long nuts need after their last shake, for each step, and after rain, for either.
pub data Waits { sweep: Duration, pickup: Duration, rain: Duration }

pub data Plan {
  rows: List<Waits>,  // one for each of the layout's rows
}

pub fn read(text: Str, layout: Layout) -> Plan {
  var by_variety = Map<Text, Waits>()
  input.each_record(text, ["variety", "sweep_days", "pickup_days", "rain_days"], record => {
    variety = record.text("variety")
    if by_variety.has(variety) { fail record.mistake("variety {variety} is listed twice") }
    by_variety[variety] = Waits {
      sweep: read_days(record, "sweep_days"),
      pickup: read_days(record, "pickup_days"),
      rain: read_days(record, "rain_days"),
    }
  })

  rows = layout.rows.map(row => {
    by_variety.get(row.variety)
      else fail Mistake { line: 1, message: "the layout's variety {row.variety} is missing" }
  })

  Plan { rows }
}

fn read_days(record: Record, column: Str) -> Duration {
  Duration.from_float_seconds(record.number(column, 0.0, 365.0) * 86_400.0)
    else panic("a year fits in a Duration")
}

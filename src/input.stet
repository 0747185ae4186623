// Reads the manager's CSV files, and says which line is wrong when one is.
import csv
import zone { Zone }
import ./plane { Place }

pub data Mistake { line: Int, message: Text }

// One line of a file, whose cells are found by their columns' names.
pub type Record { reader: read csv.Reader }

// Calls `handle` for each line below the header, which has to name all of `columns`.
pub fn each_record(text: Str, columns: [Str], handle: fn(Record) fails Mistake) {
  {
    var reader = csv.named_reader(text, ',')
    reader.rename_columns(name => name.trim().lower_ascii())
    for column in columns {
      if not reader.names.any(name => name == column) {
        fail Mistake { line: 1, message: "there's no column named {column}" }
      }
    }

    while reader.next() { handle(Record { reader }) }
  } catch csv.ParseError(e) {
    fail Mistake { line: e.line, message: "{e.kind.message()}" }
  }
}

pub fn Record.line(self) -> Int { @reader.line }

pub fn Record.mistake(self, message: Str) -> Mistake { Mistake { line: @line(), message } }

pub fn Record.has(self, column: Str) -> Bool { @reader.names.any(name => name == column) }

fn Record.cell(self, column: Str) -> Str {
  (@reader.get(column) else panic("each_record checked the header")).trim()
}

pub fn Record.is_blank(self, column: Str) -> Bool { @cell(column).is_empty() }

pub fn Record.text(self, column: Str) -> Str {
  cell = @cell(column)
  if cell.is_empty() { fail @mistake("{column} is blank") }
  cell
}

pub fn Record.number(self, column: Str, low: F64, high: F64) -> F64 {
  if @text(column).to_float() is some(number) and low <= number <= high { return number }
  fail @mistake("{column} must be a number from {low} to {high}")
}

pub fn Record.place(self, latitude: Str, longitude: Str) -> Place {
  Place { latitude: @number(latitude, -90.0, 90.0), longitude: @number(longitude, -180.0, 180.0) }
}

// Reads a date and a time of day, in `local` unless it has its own offset from UTC.
pub fn parse_time(text: Str, local: Zone) -> Moment {
  parsed = zone.parse_iso8601(text) else fail BadTime.malformed

  // A date alone would be taken for midnight.
  if not (text.has(':') or text.has('T')) { fail BadTime.malformed }
  match parsed.moment_in(local) {
    :unique(moment) => moment
    :ambiguous(_, _) | :skipped(_, _) => fail BadTime.at_clock_change
  }
}

pub table BadTime | message: Str {
  malformed       | "must be a date and a time, such as 2026-08-20 14:30 or 2026-08-20T21:30:00Z"
  at_clock_change | "falls where the clocks change, so it needs its offset from UTC"
}

pub fn Record.time(self, column: Str, local: Zone) -> Moment {
  parse_time(@text(column), local) catch BadTime(e) { fail @mistake("{column} {e.message}") }
}

pub fn Record.time_with_seconds(self, column: Str, local: Zone) -> Moment {
  text = @text(column)
  {
    if not has_seconds(text) { fail BadTime.malformed }
    parse_time(text, local)
  } catch BadTime(e) {
    fail @mistake(match e {
      :malformed =>
        "{column} must be a date and a time, and needs seconds, as in 2026-08-20 14:30:05"
      :at_clock_change => "{column} {e.message}"
    })
  }
}

const date_ends = ascii_set("Tt ")
const clock_characters = ascii_set("0123456789:")

// Goes by the time of day's digits, since its colons are optional, and an offset may have one too.
fn has_seconds(text: Str) -> Bool {
  date_end = text.bytes.find_in(date_ends) else return false
  rest = text.bytes[date_end + 1..]
  rest[..rest.skip(0, clock_characters)].count(byte => byte.is_digit()) == 6
}

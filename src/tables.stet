// Prints a table for a terminal, or for a spreadsheet.
import csv
import unicode

pub data Column { name: Text, is_number: Bool }

pub fn words(name: Str) -> Column { Column { name, is_number: false } }

pub fn number(name: Str) -> Column { Column { name, is_number: true } }

pub data Table {
  title: Text,
  columns: List<Column>,
  lines: List<List<Text>> = [],
  notes: List<Text> = [],  // printed below it, but left out of CSV
}

pub fn Table.add(edit self, take cells: List<Text>) {
  require cells.size == @columns.size

  @lines.push(cells)
}

pub fn Table.text(self) -> Text {
  var text = "{@title}\n"
  if @lines.is_empty() {
    text.add("None.\n")
  } else {
    alignments = @columns.map(column => if column.is_number { unicode.Align.right } else { :left })
    text.add(unicode.format_table([@columns.map(column => column.name)] + @lines, alignments))
  }

  // A note may have a name in it, so it's made as safe to print as a cell is.
  text.add(unicode.format_table(@notes.map(note => [note]), []))
  text
}

pub fn Table.csv(self) -> Text {
  // A spreadsheet would turn a row or a variety named 3-4 into a date.
  formats = @columns.map(column => if column.name.ends_with("row") or column.name == "variety" {
    csv.ColumnFormat.words
  } else {
    :general
  })

  var writer = csv.Writer.for_people(',', formats, line_ending: :lf)
  writer.write_row(@columns.map(column => column.name))
  for line in @lines { writer.write_row(line) }
  writer.take_text()
}

test "a name can't run as a formula, or as a terminal's escape code" {
  var table = Table { title: "Rows", columns: [words("row"), number("m")] }
  table.add(["=1\u{1b}", "120"])
  expect table.text() == "Rows\nrow    m\n=1\u{fffd}  120\n"
  expect table.csv() == "row,m\n\"'=1\u{1b}\",\"120\"\n"
}

test "a name in a note can't run as a terminal's escape code" {
  table = Table { title: "Rows", columns: [], notes: ["From \u{1b}[2J\nS1.", "Done."] }
  expect table.text() == "Rows\nNone.\nFrom \u{fffd}[2J\u{fffd}S1.\nDone.\n"
}

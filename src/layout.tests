import ./orchard { planted, rows_csv }

const header = "row,start_lat,start_lon,end_lat,end_lon\n"

fn mistake_in(text: Str) -> Text {
  _ = read(text) catch e { return "{e.line}: {e.message}" }
  "none"
}

test "a layout's columns may come in any order and case, among others" {
  layout =
    read("End_Lat, end_lon,variety,ROW,start_lat,start_lon\r\n45.001, 7,Nonpareil, A1 ,45,7\r\n")
  expect layout.rows.map(row => "{row.name} {row.length}") == ["A1 111"]
}

test "a mistake in the layout is reported with its line" {
  expect mistake_in("") == "1: there's no column named row"
  expect mistake_in(header) == "1: there are no rows"
  expect mistake_in(header + ",45,7,45.001,7") == "2: row is blank"
  expect mistake_in(header + "1,,,45.001,7") == "2: start_lat is blank"
  expect mistake_in(header + "1,45,7,,") == "2: end_lat is blank"
  expect mistake_in(header + "1,45,7,45,7") == "2: row 1 has no length"
  expect mistake_in(header + "1,45,7,45.001,7\n1,45,7.1,45.001,7.1") == "3: row 1 is listed twice"
  expect mistake_in(header + "1,{each("91", "NaN", "north")},7,45,7")
    == "2: start_lat must be a number from -90 to 90"
  expect mistake_in(header + "1,45,7,45.001,-7")
    == "2: row 1 reaches more than 100 km from where the first row starts"
  expect mistake_in(header + "\"1,45,7,45.001,7") == "2: a quote isn't closed"
}

test "a row's variety is all, unless there's a column for it, which can't be blank" {
  rows = rows_csv([(0.0, 0.0, 0.0, 40.0), (7.0, 0.0, 7.0, 40.0)])
  expect read(rows).rows.map(row => row.variety) == ["all", "all"]
  expect read(planted(rows, [" Wood Colony ", "fritz"])).rows.map(row => row.variety)
    == ["Wood Colony", "fritz"]
  expect mistake_in(planted(rows, ["Fritz", each("", " ")])) == "3: variety is blank"
  expect mistake_in(planted(rows, ["Fritz"]) + "3,0,0.1,0.001,0.1").starts_with("4: ")
}

test "a row that's drawn on top of another is refused" {
  expect mistake_in(rows_csv([(0.0, 0.0, 0.0, 100.0), (1.0, 90.0, 1.0, 50.0)]))
    == "3: rows 1 and 2 are less than 2 m apart"
}

test "neighbors run alongside, whichever way they point and however short they are" {
  layout = read(rows_csv([
    (0.0, 0.0, 0.0, 100.0),
    (6.0, 25.0, 6.0, 0.0),
    (-8.0, 0.0, -8.0, 100.0),
    (0.0, 100.0, 0.0, 200.0),  // goes on from the first
    (2.0, 50.0, 90.0, 50.0),   // at right angles to it
  ]))
  expect layout.rows[0].left?.row == 2 and layout.rows[0].right?.row == 1
  expect layout.rows.map(row => row.spacing().to_fixed(1)) == ["6.0", "6.0", "8.0", "6.7", "6.7"]
}

test "a short part that's out of line is in its alley, though the long part isn't on its line" {
  layout =
    read(rows_csv([(0.0, 0.0, 0.0, 300.0), (7.0, 0.0, 7.0, 240.0), (7.0, 270.0, 7.4, 300.0)]))
  expect layout.alley_of[1] == layout.alley_of[2]
  expect layout.starts_on_line_of(2, 1) and not layout.starts_on_line_of(1, 2)
}

test "the grid finds the same rows as a look at every row" {
  layout =
    read(rows_csv([(0.0, 0.0, 43.0, 61.0), (8.0, 0.0, 51.0, 61.0), (-5.0, -9.0, -70.0, -9.0)]))
  for x in -90..70 {
    for y in -30..80 {
      point = Point { x: F64(x), y: F64(y) }
      beside = layout.rows.filter(row => row.is_beside(point))
      expect layout.rows_beside(point).map(at => layout.rows[at].name)
        == beside.map(row => row.name)
    }
  }
}

test "the search for a variety's next rows ends, even if the rows fan out in a ring" {
  ends = List.filled_by(60, at => {
    angle = F64(6 * at).to_radians()
    (60.0 * angle.cos(), 60.0 * angle.sin(), 100.0 * angle.cos(), 100.0 * angle.sin())
  })

  // One more row lies between two of them, and is too short for them to notice.
  varieties = List.filled_by(61, at => "{at == 60}")
  layout = read(planted(rows_csv(ends + [(78.0, 4.0, 82.0, 4.2)]), varieties))
  expect Set.of(layout.rows_toward(60, each(Side.all), 3)).size == 60
}

const header = "row,start_lat,start_lon,end_lat,end_lon\n"

fn mistake_in(text: Str) -> Text {
  _ = read(text) catch e { return "{e.line}: {e.message}" }
  "none"
}

test "columns may come in any order and case, among others" {
  layout =
    read("End_Lat, end_lon,variety,ROW,start_lat,start_lon\r\n45.001, 7,Nonpareil, A1 ,45,7\r\n")
  expect layout.rows.map(row => "{row.name} {row.length}") == ["A1 111"]
}

test "a mistake is reported with its line" {
  expect mistake_in("") == "1: there's no column named row"
  expect mistake_in(header) == "1: there are no rows"
  expect mistake_in(header + ",45,7,45.001,7") == "2: row is blank"
  expect mistake_in(header + "1,45,7,45,7") == "2: row 1 has no length"
  expect mistake_in(header + "1,45,7,45.001,7\n1,45,7.1,45.001,7.1") == "3: row 1 is listed twice"
  expect mistake_in(header + "1,{each("91", "NaN", "north")},7,45,7")
    == "2: start_lat must be a number from -90 to 90"
  expect mistake_in(header + "1,45,7,45.001,-7")
    == "2: row 1 reaches more than 100 km from where the first row starts"
  expect mistake_in(header + "\"1,45,7,45.001,7") == "2: a quote isn't closed"
}

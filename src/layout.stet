// The ranch's rows. A row is the straight alley that the machines drive along.
import ./input { Mistake }
import ./plane { Plane, Point, whole }

// A row is harvested and reported in whole metres.
pub type Length = Int where 1 <= it <= 1_000_000

pub data Row {
  name: Text,
  line: Int,  // where the layout's file gives it
  start: Point,
  direction: Point,  // a unit vector
  length: Length,
}

pub type Layout { pub readonly plane: Plane, pub readonly rows: List<Row> }

// Beyond this many metres, one flat plane no longer measures the rows well.
const ranch_radius = 100_000.0

pub fn read(text: Str) -> Layout {
  var touching: Plane? = none, rows = List<Row>(), names = Set<Text>()
  input.each_record(text, ["row", "start_lat", "start_lon", "end_lat", "end_lon"], record => {
    name = record.text("row")
    if names.has(name) { fail record.mistake("row {name} is listed twice") }
    names.add(name)

    first = record.place("start_lat", "start_lon")
    plane = touching else Plane.touching(first)
    touching = plane
    start = plane.point(first)
    end = plane.point(record.place("end_lat", "end_lon"))
    if start.length() > ranch_radius or end.length() > ranch_radius {
      fail record.mistake("row {name} reaches more than 100 km from where the first row starts")
    }

    span = end - start
    length =
      Length.of(whole(span.length() + 0.5)) else fail record.mistake("row {name} has no length")
    rows.push(Row { name, line: record.line(), start, direction: span / span.length(), length })
  })

  Layout { plane: touching else fail Mistake { line: 1, message: "there are no rows" }, rows }
}

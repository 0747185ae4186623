// The ranch's rows. A row is the straight alley that the machines drive along.
import graph { UnionFind }
import ./alleys { Alley }
import ./axes { Axis, Side, Span, reach }
import ./input { Mistake }
import ./plane { Plane, Point, whole }

// A row is harvested and reported in whole metres.
pub type Length = Int where 1 <= it <= 1_000_000

pub data Row {
  name: Text,
  variety: Text,
  line: Int,  // where the layout's file gives it
  axis: Axis,
  length: Length,
  left: Neighbor? = none,
  right: Neighbor? = none,
}

// The nearest row that runs alongside another.
pub data Neighbor { row: Size, distance: F64 }

pub type Layout {
  pub readonly plane: Plane,
  pub readonly rows: List<Row>,
  pub readonly names_varieties: Bool,
  pub readonly alleys: List<Alley> = [],
  pub readonly alley_of: List<Size> = [],  // for each row, an index in `alleys`
  grid: Map<(Int, Int), List<Size>>,  // the rows that may be within reach of each square
  blocks: List<Size> = [],  // for each row, a number that's the same throughout its block
}

const square_width = 16.0

// In metres. A row with no neighbor is taken to have the spacing of a typical almond orchard.
const typical_spacing = 6.7
const least_spacing = 2.0

// Beyond this many metres, one flat plane no longer measures the rows well.
pub const ranch_radius = 100_000.0

pub fn read(text: Str) -> Layout {
  var touching: Plane? = none, rows = List<Row>(), names = Set<Text>(), names_varieties = false
  input.each_record(text, ["row", "start_lat", "start_lon", "end_lat", "end_lon"], record => {
    name = record.text("row")
    if names.has(name) { fail record.mistake("row {name} is listed twice") }
    names.add(name)

    names_varieties = record.has("variety")
    variety = if names_varieties { record.text("variety") } else { "all" }

    first = record.place("start_lat", "start_lon")
    plane = touching else Plane.touching(first)
    touching = plane
    start = plane.point(first)
    end = plane.point(record.place("end_lat", "end_lon"))
    if start.length() > ranch_radius or end.length() > ranch_radius {
      fail record.mistake("row {name} reaches more than 100 km from where the first row starts")
    }

    span = end - start
    length =
      Length.of(whole(span.length() + 0.5)) else fail record.mistake("row {name} has no length")
    axis = Axis { start, direction: span / span.length() }
    rows.push(Row { name, variety, line: record.line(), axis, length })
  })

  plane = touching else fail Mistake { line: 1, message: "there are no rows" }
  var layout = Layout { plane, grid: grid_of(rows), rows, names_varieties }
  for at in 0..layout.rows.size { layout.meet_neighbors(at) }
  layout.blocks = blocks_of(layout.rows)
  layout.find_alleys()
  layout
}

fn square_of(point: Point) -> (Int, Int) {
  (whole(point.x / square_width), whole(point.y / square_width))
}

fn grid_of(rows: [Row]) -> Map<(Int, Int), List<Size>> {
  stride = 4
  margin = reach + F64(stride)
  var grid = Map<(Int, Int), List<Size>>()
  for at, row in rows {
    for along in 0..=row.length by stride {
      center = row.axis.point_at(F64(along))
      (west, south) = square_of(center - Point { x: margin, y: margin })
      (east, north) = square_of(center + Point { x: margin, y: margin })
      for x in west..=east {
        for y in south..=north {
          edit listed = grid.get_or_insert((x, y), [])
          if listed.last() != at { listed.push(at) }
        }
      }
    }
  }

  grid
}

// Looks sideways from several places, since a neighbor may be shorter than the row.
fn Layout.meet_neighbors(edit self, at: Size) {
  var row = @rows[at]
  looks = row.length.ceil_div(20)
  for look in 0..looks {
    point = row.axis.point_at((F64(look) + 0.5) * F64(row.length) / F64(looks))
    for other_at in @rows_beside(point) {
      other = @rows[other_at]
      if other_at == at or not row.axis.is_parallel_to(other.axis) { continue }

      leftward = row.axis.locate(other.axis.point_at(other.axis.locate(point).along)).offset
      distance = leftward.abs()
      if distance < least_spacing {
        message = "rows {row.name} and {other.name} are less than {least_spacing} m apart"
        fail Mistake { line: max(row.line, other.line), message }
      }

      edit side = if leftward > 0.0 { row.left } else { row.right }
      if distance < (side?.distance else F64.infinity()) {
        side = Neighbor { row: other_at, distance }
      }
    }
  }

  @rows[at] = row
}

// A block is all the rows that are linked by being neighbors.
fn blocks_of(rows: [Row]) -> List<Size> {
  var blocks = UnionFind.new()
  for at, row in rows {
    for side in Side.all {
      if row.neighbor(side) is some(neighbor) { _ = blocks.union(at, neighbor.row) }
    }
  }

  blocks.labels(rows.size)
}

fn Layout.find_alleys(edit self) {
  var by_block = Map<Size, List<Size>>()
  for row, block in @blocks { by_block.get_or_insert(block, []).push(row) }

  @alleys = alleys.find(by_block.values(), self)
  @alley_of = List.filled(@rows.size, 0)
  for alley in @alleys {
    for part in alley.parts { @alley_of[part.row] = alley.index }
  }
}

// Whether `row` starts on the line of `other`, carried on past its ends, and is in its block.
//
// That's not the same as sharing an `alley_of`. This looks only one way, and a short part that's a
// little out of line can point wide of a long part's start, though the two are one alley.
pub fn Layout.starts_on_line_of(self, row: Size, other: Size) -> Bool {
  @blocks[row] == @blocks[other]
    and @rows[other].axis.locate(@rows[row].axis.start).offset.abs() < least_spacing
}

pub fn Layout.is_same_variety(self, a: Size, b: Size) -> Bool {
  @rows[a].variety == @rows[b].variety
}

pub fn Layout.rows_beside(self, point: Point) -> List<Size> {
  nearby = @grid.get(square_of(point)) else return []
  nearby.filter(at => @rows[at].is_beside(point))
}

// Whether a point is between some row's ends, and between its trees.
pub fn Layout.is_in_alley(self, point: Point) -> Bool {
  @rows_beside(point)
    .any(at => @rows[at].axis.locate(point).offset.abs() <= @rows[at].spacing() / 2.0)
}

// The rows to one side of a row, nearest first, as far as the next `count` of its own variety, or
// the edge of its block.
pub fn Layout.rows_toward(self, from: Size, side: Side, count: Size) -> List<Size> {
  var found = List<Size>(), at = from, onward = side, alike = 0

  // Rows that fan out in a ring have no edge, and may never lead back to the variety.
  while alike < count and found.size < @rows.size {
    next = @rows[at].neighbor(onward)?.row else break

    // A row that points the other way has its left and right swapped.
    if @rows[at].axis.points_against(@rows[next].axis) { onward = onward.opposite() }
    if @is_same_variety(from, next) { alike += 1 }
    found.push(next)
    at = next
  }

  found
}

// Whether a point is between the row's ends, and within reach.
pub fn Row.is_beside(self, point: Point) -> Bool {
  Span { from: 0.0, to: F64(@length) }.is_beside(@axis.locate(point))
}

pub fn Row.neighbor(self, side: Side) -> Neighbor? {
  if side == :left { @left } else { @right }
}

// The distance to the nearest neighbor, in metres.
pub fn Row.spacing(self) -> F64 {
  match (@left, @right) {
    (some(left), some(right)) => min(left.distance, right.distance)
    (some(only), none) | (none, some(only)) => only.distance
    (none, none) => typical_spacing
  }
}

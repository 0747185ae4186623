// An alley is one row, or several that lie end to end in a block, as on each side of a pond.
// Places in it are measured as along one long row.
import ./axes { Axis, Position, Span, reach }
import ./layout { Layout, Row }
import ./plane { Point, whole }

pub data Alley {
  index: Size,        // among the layout's alleys
  parts: List<Part>,  // in order along `direction`
  direction: Point,
  spacing: F64,  // the least of its rows', in metres
} where parts.size > 0

// One of an alley's rows. Its axis is the row's, turned round if that points the other way.
pub data Part { row: Size, span: Span, axis: Axis, is_reversed: Bool }

// Each of the lists is a block's rows.
pub fn find(blocks: [List<Size>], layout: Layout) -> List<Alley> {
  lines = blocks.flat_map(block => rows_in_line(block, layout))
  List.filled_by(lines.size, index => Alley.of(index, lines[index], layout))
}

// Goes across the block, so that each row is compared with only a few others.
fn rows_in_line(block: [Size], layout: Layout) -> List<List<Size>> {
  longest = block.max_by(at => layout.rows[at].length) else panic("a block has a row")
  across = block
    .map(at => (layout.rows[longest].axis.locate(middle_of(layout.rows[at])).offset, at))
    .sorted_by(((offset, _)) => offset)

  var lines = List<List<Size>>(), line_of = List<Size>()
  for at, (offset, row) in across {
    near = across.partition_point(((other, _)) => other < offset - reach)
    found = line_of[near..at].first_where(
      line => lines[line].any(other => is_in_line(row, other, layout))
        and not lines[line].any(other => overlaps(layout.rows[row], layout.rows[other]))
    )
    line = found else lines.size
    if line == lines.size { lines.push([]) }
    lines[line].push(row)
    line_of.push(line)
  }

  lines
}

// A short row's line may miss the far end of a long one, so either's will do.
fn is_in_line(a: Size, b: Size, layout: Layout) -> Bool {
  layout.rows[a].axis.is_parallel_to(layout.rows[b].axis)
    and (layout.starts_on_line_of(a, b) or layout.starts_on_line_of(b, a))
}

fn overlaps(a: Row, b: Row) -> Bool { a.is_beside(middle_of(b)) or b.is_beside(middle_of(a)) }

fn middle_of(row: Row) -> Point { row.axis.point_at(F64(row.length) / 2.0) }

fn Alley.of(index: Size, rows: [Size], layout: Layout) -> Alley {
  first = layout.rows[rows[0]]
  parts = rows.map(at => {
    row = layout.rows[at]
    is_reversed = row.axis.points_against(first.axis)
    axis = if is_reversed { row.axis.back_from(F64(row.length)) } else { row.axis }
    from = first.axis.locate(axis.start).along
    Part { row: at, span: Span { from, to: from + F64(row.length) }, axis, is_reversed }
  })

  var spacing = first.spacing()
  for at in rows { spacing = min(spacing, layout.rows[at].spacing()) }
  Alley {
    index,
    parts: parts.sorted_by(part => part.span.from),
    direction: first.axis.direction,
    spacing,
  }
}

pub fn Alley.spacing_cm(self) -> Size { whole(@spacing * 100.0) }

// The parts may be a little out of line, so it goes by the nearest.
pub fn Alley.locate(self, point: Point) -> Position {
  if @parts is [only] { return only.locate(point) }
  nearest = @parts.min_by(part => part.span.distance_to(part.locate(point)))
    else panic("an alley has a part")
  nearest.locate(point)
}

fn Part.locate(self, point: Point) -> Position {
  position = @axis.locate(point)
  Position { ..position, along: @span.from + position.along }
}

// How many metres a position in the alley is from the start of this part's row.
pub fn Part.along_row(self, position: Position) -> F64 {
  if @is_reversed { @span.to - position.along } else { position.along - @span.from }
}

// How many metres a position is past the end of the nearest part.
pub fn Alley.past_ends(self, position: Position) -> F64 {
  var least = F64.infinity()
  for part in @parts { least = min(least, part.span.distance_to(position)) }
  least
}

// The parts that have some of their length in the span.
pub fn Alley.parts_in(self, span: Span) -> [Part] {
  rest = @parts[@parts.partition_point(part => part.span.to < span.from)..]
  rest[..rest.partition_point(part => part.span.from <= span.to)]
}

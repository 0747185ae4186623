// Measures places along a straight line and beside it, in metres. Rows and alleys both use these.
import ./plane { Point }

// `direction` is a unit vector.
pub data Axis { start: Point, direction: Point }

// Where a point is: along an axis from its start, and to the left of it.
pub data Position { along: F64, offset: F64 }

// Some of an axis's length.
pub data Span { from: F64, to: F64 }

// As seen from an axis's start.
pub type Side = left | right

// How far to each side of a row its neighbors and its fixes are looked for.
pub const reach = 12.0

pub fn Axis.point_at(self, along: F64) -> Point { @start + @direction * along }

pub fn Axis.locate(self, point: Point) -> Position {
  Position { along: @direction.dot(point - @start), offset: @direction.cross(point - @start) }
}

// To within 10 degrees, whichever way each one points.
pub fn Axis.is_parallel_to(self, other: Axis) -> Bool {
  @direction.cross(other.direction).abs() < 0.174
}

pub fn Axis.points_against(self, other: Axis) -> Bool { @direction.dot(other.direction) < 0.0 }

// The same line, pointing back from this far along it.
pub fn Axis.back_from(self, along: F64) -> Axis {
  Axis { start: @point_at(along), direction: @direction * -1.0 }
}

pub fn Span.length(self) -> F64 { @to - @from }

// Along the axis only. It's zero between the span's ends.
pub fn Span.distance_to(self, position: Position) -> F64 {
  max(max(@from - position.along, position.along - @to), 0.0)
}

// Whether a position is between the span's ends, and within reach.
pub fn Span.is_beside(self, position: Position) -> Bool {
  @from <= position.along <= @to and position.offset.abs() <= reach
}

pub fn Side.of(offset: Int) -> Side {
  if offset > 0 { :left } else { :right }
}

pub fn Side.opposite(self) -> Side {
  if self == :left { :right } else { :left }
}

// The two grids, and the turns and flips that carry each of them onto itself.
import json { Json }

part lemmas/lattice

pub table Lattice | label: Str  | neighbor_count: Int {
  square          | "Square"    | 4
  hexagonal       | "Hexagonal" | 6
}

pub Lattice is Json

// A cell, counted from the middle one. x runs to the right and y runs down. On the hexagonal
// lattice, each row starts half a cell to the right of the row above it.
pub data Point is Json { x: Int, y: Int }

// A place on the medallion, measured from its middle. Neighboring cells are 1 apart.
pub data Position { x: F64, y: F64 }

// A mirror image from left to right, if `is_flipped`, and then some clockwise turns. Each turn is a
// quarter of a circle on the square lattice, and a sixth on the hexagonal one.
pub data Symmetry { turns: Int, is_flipped: Bool }

// Two cells touch if this is 1. The hexagonal lattice's axes are 60 degrees apart.
pub spec fn Lattice.squared_distance(self, from: Point, to: Point) -> Int {
  (x, y) = (to.x - from.x, to.y - from.y)
  if self is :square { x * x + y * y } else { x * x + x * y + y * y }
}

// Every symmetry of the lattice, starting with the one that moves nothing.
pub fn Lattice.symmetries(self) -> List<Symmetry> {
  count = @neighbor_count
  List.filled_by(2 * count, i => Symmetry { turns: i % count, is_flipped: i >= count })
}

// Where the symmetry carries the point.
pub fn Lattice.image(self, point: Point, symmetry: Symmetry) -> Point {
  claim if symmetry.turns == 0 and not symmetry.is_flipped { result == point }

  var image = if symmetry.is_flipped { @flipped(point) } else { point }
  for _ in 0..symmetry.turns { image = @turned(image) }
  image
}

// A symmetry keeps the middle in its place, and carries cells that touch to cells that touch.
pub proof fn images_touch(lattice: Lattice, symmetry: Symmetry, from: Point, to: Point) {
  require lattice.symmetries().has(symmetry) and lattice.squared_distance(from, to) == 1
  claim lattice.image(Point { x: 0, y: 0 }, symmetry) == Point { x: 0, y: 0 }
  claim lattice.squared_distance(lattice.image(from, symmetry), lattice.image(to, symmetry)) == 1

  touching_is_a_step(lattice, from, to)
  steps_are_kept(lattice, symmetry, from, to)
  touching_is_a_step(lattice, lattice.image(from, symmetry), lattice.image(to, symmetry))
}

// No two symmetries do the same thing, and there are 8 or 12, which is all that a lattice has.
pub proof fn images_differ(lattice: Lattice, one: Symmetry, other: Symmetry) {
  require lattice.symmetries().has(one) and lattice.symmetries().has(other) and one != other
  claim lattice.image(Point { x: 2, y: 1 }, one) != lattice.image(Point { x: 2, y: 1 }, other)
}

// Clockwise, from the one on the right.
pub fn Lattice.neighbors_of_middle(self) -> List<Point> {
  List.filled_by(
    @neighbor_count,
    turns => @image(Point { x: 1, y: 0 }, Symmetry { turns, is_flipped: false }),
  )
}

fn Lattice.flipped(self, point: Point) -> Point {
  match self {
    :square => Point { x: -point.x, y: point.y }
    :hexagonal => Point { x: -point.x - point.y, y: point.y }
  }
}

fn Lattice.turned(self, point: Point) -> Point {
  match self {
    :square => Point { x: -point.y, y: point.x }
    :hexagonal => Point { x: -point.y, y: point.x + point.y }
  }
}

pub fn Lattice.row_height(self) -> F64 {
  if self is :square { 1.0 } else { F64(3).sqrt() / 2.0 }
}

// How far each row starts to the right of the row above it.
pub fn Lattice.row_shift(self) -> F64 {
  if self is :square { 0.0 } else { 0.5 }
}

// The middle of the cell.
pub fn Lattice.position_of(self, point: Point) -> Position {
  Position { x: F64(point.x) + F64(point.y) * @row_shift(), y: F64(point.y) * @row_height() }
}

// The cell that has this position in it.
pub fn Lattice.point_at(self, position: Position) -> Point {
  row_above = (position.y / @row_height()).floor().to_int_clamped()
  above = @nearest_in_row(position, row_above)
  below = @nearest_in_row(position, row_above + 1)
  is_above = @position_of(above).distance_to(position) < @position_of(below).distance_to(position)
  if is_above { above } else { below }
}

fn Lattice.nearest_in_row(self, position: Position, y: Int) -> Point {
  Point { x: (position.x - F64(y) * @row_shift()).round().to_int_clamped(), y }
}

pub fn Point.plus(self, step: Point) -> Point { Point { x: @x + step.x, y: @y + step.y } }

pub fn Position.distance_to(self, other: Position) -> F64 { (@x - other.x).hypot(@y - other.y) }

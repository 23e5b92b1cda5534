// A block of cells round the middle one, which are numbered a row at a time from the top.
import ./lattice { Lattice, Point, Symmetry }

// How many cells there are on each side of the middle.
pub type Reach = Int where 1 <= it <= 1000

pub data Grid { lattice: Lattice, reach: Reach }

pub fn Grid.width(self) -> Int { 2 * @reach + 1 }

pub fn Grid.size(self) -> Int { @width() * @width() }

pub fn Grid.point_of(self, cell: Int) -> Point {
  Point { x: cell % @width() - @reach, y: cell / @width() - @reach }
}

pub fn Grid.cell_at(self, point: Point) -> Int? {
  claim (result is none) == (max(point.x.abs(), point.y.abs()) > @reach)
  claim if result is some(cell) { 0 <= cell < @size() and @point_of(cell) == point }

  if not (-@reach <= point.x <= @reach and -@reach <= point.y <= @reach) { return none }
  (point.y + @reach) * @width() + point.x + @reach
}

pub fn Grid.is_on_border(self, cell: Int) -> Bool {
  point = @point_of(cell)
  point.x.abs() == @reach or point.y.abs() == @reach
}

// The cells that touch this one. That's only right away from the grid's border.
pub spec fn Grid.neighbors(self, cell: Int) -> [Int] {
  beside = [cell - 1, cell + 1, cell - @width(), cell + @width()]
  if @lattice is :square { beside } else { beside + [cell - @width() + 1, cell + @width() - 1] }
}

// The rule of toppling is stated in cells' numbers. This shows that its neighbors are just the
// cells that are one step away, and that no row wraps round to the next.
pub proof fn neighbors_touch(grid: Grid, cell: Int, other: Int) {
  require 0 <= cell < grid.size() and 0 <= other < grid.size() and not grid.is_on_border(cell)
  claim grid.neighbors(cell).has(other)
    == (grid.lattice.squared_distance(grid.point_of(cell), grid.point_of(other)) == 1)

  spec (from, to) = (grid.point_of(cell), grid.point_of(other))
  spec (x, y) = (to.x - from.x, to.y - from.y)

  // Off the border, no step along a row is as long as one to the next row.
  prove other - cell == y * grid.width() + x and x.abs() <= grid.width() - 2
  steps_of_one(grid.width(), x, y)
}

proof fn steps_of_one(width: Int, x: Int, y: Int) {
  spec step = y * width + x

  require width >= 3 and x.abs() <= width - 2

  claim (x * x + y * y == 1) == (step.abs() == 1 or step.abs() == width)
  claim (x * x + x * y + y * y == 1)
    == (step.abs() == 1 or step.abs() == width or step.abs() == width - 1)
}

// Where the symmetry carries the cell, unless that's off the grid.
pub fn Grid.image(self, cell: Int, symmetry: Symmetry) -> Int? {
  @cell_at(@lattice.image(@point_of(cell), symmetry))
}

// What a person chooses: the grid, the outline, the background and the heaps.
import json { Json }
import ./lattice { Lattice, Point, Symmetry }
import ./outline { Outline }

// These limits keep the slowest medallion to about a minute of toppling. Most take a second.
pub const min_radius = 5
pub const max_radius = 120
pub const max_depth = 10
pub const max_grains = 1_000_000
pub const max_heaps = 8
pub const max_coordinate = 200

pub type Radius = Int where min_radius <= it <= max_radius
pub type Depth = Int where 0 <= it <= max_depth
pub type Grains = Int where 1 <= it <= max_grains
pub type Coordinate = Int where -max_coordinate <= it <= max_coordinate

// Where else a heap is poured, which saves placing its copies by hand.
pub table Repeat | label: Str {
  once           | "Once"
  mirror         | "Mirror"
  ring           | "Ring"
  kaleidoscope   | "Kaleidoscope"
}

pub Repeat is Json

pub data Heap is Json { x: Coordinate, y: Coordinate, grains: Grains, repeat: Repeat = :once }

pub data Design is Json {
  lattice: Lattice,
  outline: Outline,
  radius: Radius,
  depth: Depth,
  heaps: List<Heap> = [],
} where heaps.size <= max_heaps

// Some grains that are poured on one cell.
pub data Pour { point: Point, grains: Grains }

table includes(repeat: Repeat, is_turned: Bool, is_flipped: Bool) -> Bool {
  _             | false | false => true
  :mirror       | false | true  => true
  :ring         | true  | false => true
  :kaleidoscope | _     | _     => true
  _             | _     | _     => false
}

pub fn Heap.point(self) -> Point { Point { x: @x, y: @y } }

spec fn Heap.puts_copy(self, lattice: Lattice, symmetry: Symmetry, point: Point) -> Bool {
  includes(@repeat, symmetry.turns > 0, symmetry.is_flipped)
    and lattice.image(@point(), symmetry) == point
}

// The cells that the heap is poured on, starting with its own. Copies that fall on one cell count
// once, so a ring in the very middle is a single heap.
pub fn Heap.points(self, lattice: Lattice) -> List<Point> {
  claim result.first() == @point()
  claim if @repeat is :once { result.size == 1 }
  claim every point in result { result.count(other => other == point) == 1 }
  claim every point: Point {
    result.has(point)
      == any symmetry in lattice.symmetries() { @puts_copy(lattice, symmetry, point) }
  }

  var points = List<Point>()
  symmetries = lattice.symmetries()
  for at, symmetry in symmetries {
    invariant if at == 0 { points.is_empty() } else { points.first() == @point() }
    invariant if @repeat is :once { points.size <= 1 }
    invariant every point: Point {
      points.has(point) == any done in symmetries[..at] { @puts_copy(lattice, done, point) }
    }

    if not includes(@repeat, symmetry.turns > 0, symmetry.is_flipped) { continue }
    image = lattice.image(@point(), symmetry)
    if not points.has(image) { points.push(image) }
  }

  points
}

pub spec fn poured_on(pours: [Pour], point: Point) -> Int {
  pours.sum(pour => if pour.point == point { pour.grains } else { 0 })
}

pub fn Design.pours(self) -> List<Pour> {
  claim every point: Point {
    poured_on(result, point)
      == @heaps.sum(heap => if heap.points(@lattice).has(point) { heap.grains } else { 0 })
  }

  @heaps.flat_map(heap => heap.pours(@lattice))
}

fn Heap.pours(self, lattice: Lattice) -> List<Pour> {
  claim every point: Point {
    poured_on(result, point) == if @points(lattice).has(point) { @grains } else { 0 }
  }

  points = @points(lattice)
  var pours = List<Pour>()
  for at, next in points {
    invariant every point: Point {
      poured_on(pours, point) == @grains * points[..at].count(it => it == point)
    }

    pours.push(Pour { point: next, grains: @grains })
  }

  pours
}

// Two designs have the same key if they differ only in the order that their heaps were added in.
pub fn Design.key(self) -> Design {
  claim result.lattice == @lattice and result.outline == @outline
  claim result.radius == @radius and result.depth == @depth and is_permutation(result.heaps, @heaps)

  Design {
    ..self,
    heaps: @heaps.sorted_by(heap => (heap.x, heap.y, heap.grains, Int(heap.repeat))),
  }
}

// From the middle to the outline's far side, in cells. A curve that just touched a row of cells
// would leave one sticking out by itself, so round outlines are nearly half a cell larger.
pub fn Design.extent(self) -> F64 {
  F64(@radius) + if @outline is :circle | :quatrefoil | :rosette { 0.45 } else { 0.0 }
}

// Whether the cell is part of the medallion.
pub fn Design.covers(self, point: Point) -> Bool {
  @outline.covers(@lattice.position_of(point), @extent())
}

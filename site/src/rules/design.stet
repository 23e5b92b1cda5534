// What a person chooses: the grid, the outline, the background and the heaps.
import json { Json }
import ./lattice { Lattice, Point, Symmetry }
import ./outline { Outline }

// These limits keep the slowest medallion to about a minute of toppling. Most take a second.
pub const min_radius = 5
pub const max_radius = 120
pub const max_depth = 10
pub const max_grains = 1_000_000
pub const max_heaps = 8
pub const max_coordinate = 200

pub type Radius = Int where min_radius <= it <= max_radius
pub type Depth = Int where 0 <= it <= max_depth
pub type Grains = Int where 1 <= it <= max_grains, "Pour from 1 to 1,000,000 grains."
pub type Coordinate = Int where -max_coordinate <= it <= max_coordinate, "Choose from -200 to 200."

// Where else a heap is poured, which saves placing its copies by hand.
pub table Repeat | label: Str {
  once           | "Once"
  mirror         | "Mirror"
  ring           | "Ring"
  kaleidoscope   | "Kaleidoscope"
}

pub Repeat is Json

pub data Heap is Json { x: Coordinate, y: Coordinate, grains: Grains, repeat: Repeat = :once }

pub data Design is Json {
  lattice: Lattice,
  outline: Outline,
  radius: Radius,
  depth: Depth,
  heaps: List<Heap> = [],
} where heaps.size <= max_heaps

// Some grains that are poured on one cell.
pub data Pour { point: Point, grains: Grains }

table includes(repeat: Repeat, is_turned: Bool, is_flipped: Bool) -> Bool {
  _             | false | false => true
  :mirror       | false | true  => true
  :ring         | true  | false => true
  :kaleidoscope | _     | _     => true
  _             | _     | _     => false
}

pub fn Heap.point(self) -> Point { Point { x: @x, y: @y } }

// The cells that the heap is poured on, starting with its own. Copies that fall on one cell count
// once, so a ring in the very middle is a single heap.
pub fn Heap.points(self, lattice: Lattice) -> List<Point> {
  var points = List<Point>()
  for symmetry in lattice.symmetries() {
    if not includes(@repeat, symmetry.turns > 0, symmetry.is_flipped) { continue }
    image = lattice.image(@point(), symmetry)
    if not points.has(image) { points.push(image) }
  }

  points
}

pub fn Design.pours(self) -> List<Pour> {
  @heaps.flat_map(heap => heap.points(@lattice).map(point => Pour { point, grains: heap.grains }))
}

// From the middle to the outline's far side, in cells. A curve that just touched a row of cells
// would leave one sticking out by itself, so round outlines are nearly half a cell larger.
pub fn Design.extent(self) -> F64 {
  F64(@radius) + if @outline is :circle | :quatrefoil | :rosette { 0.45 } else { 0.0 }
}

// Whether the cell is part of the medallion.
pub fn Design.covers(self, point: Point) -> Bool {
  @outline.covers(@lattice.position_of(point), @extent())
}

// Changes to a design that carry its heaps along.
import ./design { Design, Heap, Radius, max_coordinate, max_grains }
import ./lattice { Lattice, Point, Position }

pub fn moved(heap: Heap, to: Point) -> Heap {
  x = to.x.clamp(-max_coordinate, max_coordinate)
  y = to.y.clamp(-max_coordinate, max_coordinate)
  Heap { ..heap, x, y }
}

// The design on another lattice, with each heap on the cell that's nearest to where it was.
pub fn on_lattice(design: Design, lattice: Lattice) -> Design {
  heaps = design.heaps.map(heap => {
    moved(heap, lattice.point_at(design.lattice.position_of(heap.point())))
  })

  Design { ..design, lattice, heaps }
}

// Much the same picture at another size. A heap's grains go with the area that they have to cover.
pub fn scaled(design: Design, radius: Radius) -> Design {
  factor = F64(radius) / F64(design.radius)
  heaps = design.heaps.map(heap => {
    grains = (F64(heap.grains) * factor * factor).round().to_int_clamped(1, max_grains)
    moved(Heap { ..heap, grains }, scaled_point(design.lattice, heap.point(), factor))
  })

  Design { ..design, radius, heaps }
}

// A point on a mirror line stays on it, so that scaling doesn't break a design's symmetry. The
// hexagonal lattice has three equal axes, x, y and z, and the largest is left to take up the
// rounding of the other two.
fn scaled_point(lattice: Lattice, point: Point, factor: F64) -> Point {
  z = -point.x - point.y
  [new_x, new_y, new_z] = [point.x, point.y, z].map(n => (F64(n) * factor).round().to_int_clamped())
    else panic("there are three axes")

  if lattice is :square or z.abs() >= max(point.x.abs(), point.y.abs()) {
    Point { x: new_x, y: new_y }
  } else if point.x.abs() >= point.y.abs() {
    Point { x: -new_y - new_z, y: new_y }
  } else {
    Point { x: new_x, y: -new_x - new_z }
  }
}

// A cell for a heap that's added without pointing: the middle, or else somewhere free to its right.
pub fn free_point(design: Design) -> Point {
  for tenths in [0, 6, 3, 8, 5, 2, 7, 4] {
    point = Point { x: design.radius * tenths / 10, y: 0 }
    if not design.heaps.any(heap => heap.point() == point) { return point }
  }

  Point { x: 0, y: 1 }
}

// The cell at a position, unless the middle or a mirror line is within `pull` of it. Those are hard
// to hit exactly, and a heap beside one has twice as many copies as a heap on it.
pub fn snapped(lattice: Lattice, position: Position, pull: F64) -> Point {
  nearest = lattice.point_at(position)
  steps = (2.0 * pull).ceil().to_int_clamped(0, 20)
  var best = nearest, best_rank = (stillness(lattice, nearest), 0.0)
  for y in nearest.y - steps..=nearest.y + steps {
    for x in nearest.x - steps..=nearest.x + steps {
      distance = lattice.position_of(Point { x, y }).distance_to(position)
      if distance > pull { continue }
      rank = (stillness(lattice, Point { x, y }), -distance)
      if rank > best_rank { (best, best_rank) = (Point { x, y }, rank) }
    }
  }

  best
}

// How many symmetries leave the point where it is.
fn stillness(lattice: Lattice, point: Point) -> Int {
  lattice.symmetries().count(symmetry => lattice.image(point, symmetry) == point)
}

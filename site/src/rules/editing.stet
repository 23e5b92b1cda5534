// Changes to a design that carry its heaps along.
import ./design { Design, Heap, Radius, max_coordinate, max_grains }
import ./lattice { Lattice, Point, Position }

pub fn moved(heap: Heap, to: Point) -> Heap {
  x = to.x.clamp(-max_coordinate, max_coordinate)
  y = to.y.clamp(-max_coordinate, max_coordinate)
  Heap { ..heap, x, y }
}

// The design on another lattice, with each heap on the cell that's nearest to where it was.
pub fn on_lattice(design: Design, lattice: Lattice) -> Design {
  heaps = design.heaps.map(heap => {
    moved(heap, lattice.point_at(design.lattice.position_of(heap.point())))
  })

  kept_inside(design, Design { ..design, lattice, heaps })
}

// Much the same picture at another size. A heap's grains go with the area that they have to cover.
pub fn scaled(design: Design, radius: Radius) -> Design {
  factor = F64(radius) / F64(design.radius)
  heaps = design.heaps.map(heap => {
    grains = (F64(heap.grains) * factor * factor).round().to_int_clamped(1, max_grains)
    moved(Heap { ..heap, grains }, scaled_point(design.lattice, heap.point(), factor))
  })

  kept_inside(design, Design { ..design, radius, heaps })
}

// Rounding can carry a heap over the rim, where all its grains would be lost. This draws it back.
fn kept_inside(before: Design, take after: Design) -> Design {
  for i, heap in before.heaps {
    if not before.covers(heap.point()) { continue }
    after.heaps[i] = moved(after.heaps[i], drawn_in(after, after.heaps[i].point()))
  }

  after
}

// The first cell of the medallion on the way from the point to the middle.
fn drawn_in(design: Design, point: Point) -> Point {
  steps = point.x.abs() + point.y.abs()
  for left in reverse 1..=steps {
    nearer = scaled_point(design.lattice, point, F64(left) / F64(steps))
    if design.covers(nearer) { return nearer }
  }

  Point { x: 0, y: 0 }
}

// A point on a mirror line stays on it, so that scaling doesn't break a design's symmetry. The
// hexagonal lattice has three equal axes, x, y and z, and the largest is left to take up the
// rounding of the other two.
fn scaled_point(lattice: Lattice, point: Point, factor: F64) -> Point {
  z = -point.x - point.y
  [new_x, new_y, new_z] = [point.x, point.y, z].map(n => (F64(n) * factor).round().to_int_clamped())
    else panic("there are three axes")

  if lattice is :square or z.abs() >= max(point.x.abs(), point.y.abs()) {
    Point { x: new_x, y: new_y }
  } else if point.x.abs() >= point.y.abs() {
    Point { x: -new_y - new_z, y: new_y }
  } else {
    Point { x: new_x, y: -new_x - new_z }
  }
}

// A cell for a heap that's added without pointing: the middle, or else somewhere free to its right.
// None of its copies is outside the rim.
pub fn free_point(design: Design) -> Point {
  spread = [0, 6, 3, 8, 5, 2, 7, 4].map(tenths => Point { x: design.radius * tenths / 10, y: 0 })
  huddled = List.filled_by(10, i => Point { x: i % 5 - 2, y: i / 5 })
  (spread.list() + huddled).first_where(point => is_free(design, point))
    else panic("even the smallest tray has room for every heap round its middle")
}

fn is_free(design: Design, point: Point) -> Bool {
  lattice = design.lattice
  design.heaps.all(heap => heap.point() != point)
    and lattice.symmetries().all(symmetry => design.covers(lattice.image(point, symmetry)))
}

// The cell at a position, unless the middle or a mirror line is within `pull` of it. Those are hard
// to hit exactly, and a heap beside one has twice as many copies as a heap on it.
pub fn snapped(lattice: Lattice, position: Position, pull: F64) -> Point {
  nearest = lattice.point_at(position)
  steps = (2.0 * pull).ceil().to_int_clamped(0, 20)
  var best = nearest, best_rank = (stillness(lattice, nearest), 0.0)
  for y in nearest.y - steps..=nearest.y + steps {
    for x in nearest.x - steps..=nearest.x + steps {
      distance = lattice.position_of(Point { x, y }).distance_to(position)
      if distance > pull { continue }
      rank = (stillness(lattice, Point { x, y }), -distance)
      if rank > best_rank { (best, best_rank) = (Point { x, y }, rank) }
    }
  }

  best
}

// How many symmetries leave the point where it is.
fn stillness(lattice: Lattice, point: Point) -> Int {
  lattice.symmetries().count(symmetry => lattice.image(point, symmetry) == point)
}

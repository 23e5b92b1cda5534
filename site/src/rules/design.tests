fn points(lattice: Lattice, x: Coordinate, y: Coordinate, repeat: Repeat) -> List<(Int, Int)> {
  Heap { x, y, grains: 1, repeat }.points(lattice).map(point => (point.x, point.y))
}

test "a heap is repeated as it asks" {
  expect points(:square, 3, 1, :once) == [(3, 1)]
  expect points(:square, 3, 1, :mirror) == [(3, 1), (-3, 1)]
  expect points(:square, 3, 1, :ring) == [(3, 1), (-1, 3), (-3, -1), (1, -3)]
  expect points(:square, 3, 1, :kaleidoscope).size == 8
  expect points(:hexagonal, 3, 1, :mirror) == [(3, 1), (-4, 1)]
  expect points(:hexagonal, 3, 1, :ring).size == 6
  expect points(:hexagonal, 3, 1, :kaleidoscope).size == 12
}

test "copies that fall on one cell count once" (lattice: Lattice, repeat: Repeat) {
  expect points(lattice, 0, 0, repeat) == [(0, 0)]
  expect points(lattice, 4, 0, :kaleidoscope).size == lattice.neighbor_count
}

test "a circle has no lone cell at its top" (radius: Radius) {
  design = Design { lattice: :square, outline: :circle, radius, depth: 0 }
  expect design.covers(Point { x: 1, y: -radius })
    and not design.covers(Point { x: 0, y: -radius - 1 })
}

test "each copy gets all of the heap's grains" {
  heaps = [Heap { x: 0, y: 0, grains: 7 }, Heap { x: 2, y: 0, grains: 30, repeat: :mirror }]
  design = Design { lattice: :square, outline: :circle, radius: 5, depth: 0, heaps }
  expect design.pours().map(pour => (pour.point.x, pour.grains)) == [(0, 7), (2, 30), (-2, 30)]
}

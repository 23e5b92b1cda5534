type Offset = Int where -9 <= it <= 9

fn with_heap(lattice: Lattice, heap: Heap) -> Design {
  Design { lattice, outline: :circle, radius: 20, depth: 1, heaps: [heap] }
}

test "at half the size, a heap is half as far out and has a quarter of the grains" {
  design = with_heap(:square, Heap { x: 10, y: -4, grains: 1000 })
  expect scaled(design, 10).heaps == [Heap { x: 5, y: -2, grains: 250 }]
}

test "a scaled heap stays within its limits" {
  expect scaled(with_heap(:square, Heap { x: 0, y: 0, grains: 1 }), 5).heaps[0].grains == 1
  expect scaled(with_heap(:square, Heap { x: 90, y: 0, grains: 900_000 }), 120).heaps
    == [Heap { x: 200, y: 0, grains: 1_000_000 }]
}

test "scaling keeps every symmetry" (lattice: Lattice, x: Offset, y: Offset, radius: Radius) {
  factor = F64(radius) / 20.0
  for symmetry in lattice.symmetries() {
    expect scaled_point(lattice, lattice.image(Point { x, y }, symmetry), factor)
      == lattice.image(scaled_point(lattice, Point { x, y }, factor), symmetry)
  }
}

test "a heap keeps its place when the lattice changes" {
  design = with_heap(:square, Heap { x: 0, y: 7, grains: 9 })
  expect on_lattice(design, :hexagonal).heaps == [Heap { x: -4, y: 8, grains: 9 }]
  expect on_lattice(design, :square) == design
}

test "a heap snaps to the middle first, then to a mirror line, and otherwise stays put" {
  expect snapped(:square, Position { x: 2.0, y: 0.0 }, 2.5) == Point { x: 0, y: 0 }
  expect snapped(:square, Position { x: 30.2, y: 2.0 }, 2.5) == Point { x: 30, y: 0 }
  expect snapped(:square, Position { x: 21.0, y: 19.0 }, 2.5) == Point { x: 20, y: 20 }
  expect snapped(:square, Position { x: 30.2, y: 3.0 }, 2.5) == Point { x: 30, y: 3 }
  expect snapped(:hexagonal, Position { x: 1.0, y: -17.3 }, 2.5) == Point { x: 10, y: -20 }
}

test "a heap by the rim isn't thrown over it by a change of size" {
  larger = scaled(with_heap(:square, Heap { x: 20, y: 4, grains: 100 }), 100)
  expect larger.covers(larger.heaps[0].point())
}

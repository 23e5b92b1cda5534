import ./lattice { Lattice, Point }

fn cell_count(outline: Outline, lattice: Lattice, radius: Int) -> Int {
  var count = 0
  for y in -2 * radius..=2 * radius {
    for x in -2 * radius..=2 * radius {
      if outline.covers(lattice.position_of(Point { x, y }), F64(radius)) { count += 1 }
    }
  }

  count
}

test "outlines cover the numbers of cells that are known for them" {
  expect cell_count(:square, :square, 10) == 21 * 21
  expect cell_count(:diamond, :square, 10) == 10 * 10 + 11 * 11
  expect cell_count(:circle, :square, 10) == 317  // Gauss's circle problem.
  expect cell_count(:hexagon, :hexagonal, 10) == 3 * 10 * 11 + 1
}

test "an outline just fits in its square" (outline: Outline) {
  farthest = outline.edge(10.0).map(position => max(position.x.abs(), position.y.abs())).max()
  expect (farthest else 0.0).is_near(10.0, 1e-6)
}

test "the edge that's drawn is the edge that holds the sand" (outline: Outline) {
  for position in outline.edge(10.0) {
    expect outline.covers(position, 10.0) and not outline.covers(position, 9.99)
  }
}

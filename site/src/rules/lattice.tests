fn images(lattice: Lattice, x: Int, y: Int) -> List<(Int, Int)> {
  points = lattice.symmetries().map(symmetry => lattice.image(Point { x, y }, symmetry))
  points.map(point => (point.x, point.y))
}

test "the square lattice has four turns, and then four mirror images" {
  expect images(:square, 2, 1)
    == [(2, 1), (-1, 2), (-2, -1), (1, -2), (-2, 1), (-1, -2), (2, -1), (1, 2)]
}

test "the hexagonal lattice turns a neighbor of the middle through all six" {
  expect images(:hexagonal, 1, 0)[..6] == [(1, 0), (0, 1), (-1, 1), (-1, 0), (0, -1), (1, -1)]
  expect Set.of(images(:hexagonal, 2, 1)).size == 12
}

test "a symmetry keeps every distance" (lattice: Lattice, a: (i8, i8), b: (i8, i8)) {
  (from, to) = (Point { x: a.0, y: a.1 }, Point { x: b.0, y: b.1 })
  distance = lattice.position_of(from).distance_to(lattice.position_of(to))
  for symmetry in lattice.symmetries() {
    image = lattice.position_of(lattice.image(from, symmetry))
    expect image.distance_to(lattice.position_of(lattice.image(to, symmetry)))
      .is_near(distance, 1e-9)
  }
}

test "a position belongs to the cell with the nearest middle" (lattice: Lattice, x: i8, y: i8) {
  position = Position { x: F64(x) / 20.0, y: F64(y) / 20.0 }
  distance = lattice.position_of(lattice.point_at(position)).distance_to(position)
  for row in -12..=12 {
    for column in -12..=12 {
      other = lattice.position_of(Point { x: column, y: row })
      expect distance <= other.distance_to(position) + 1e-9
    }
  }
}

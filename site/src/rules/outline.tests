import ./lattice { Lattice, Point }

fn cell_count(outline: Outline, lattice: Lattice, radius: Int) -> Int {
  var count = 0
  for y in -2 * radius..=2 * radius {
    for x in -2 * radius..=2 * radius {
      if outline.covers(lattice.position_of(Point { x, y }), F64(radius)) { count += 1 }
    }
  }

  count
}

test "outlines cover the numbers of cells that are known for them" {
  expect cell_count(:square, :square, 10) == 21 * 21
  expect cell_count(:diamond, :square, 10) == 10 * 10 + 11 * 11
  expect cell_count(:circle, :square, 10) == 317  // Gauss's circle problem.
  expect cell_count(:hexagon, :hexagonal, 10) == 3 * 10 * 11 + 1
}

test "an outline just fits in its square" (outline: Outline) {
  farthest = outline.edge(10.0).map(position => max(position.x.abs(), position.y.abs())).max()
  expect (farthest else 0.0).is_near(10.0, 1e-6)
}

test "the edge that's drawn is the edge that holds the sand" (outline: Outline) {
  for position in outline.edge(10.0) {
    expect outline.covers(position, 10.0) and not outline.covers(position, 9.99)
  }
}

// A regular polygon as the place that's behind all of its sides. One faces `degrees` from the top.
fn is_in_polygon(at: Position, sides: Int, degrees: F64, to_side: F64) -> Bool {
  directions(sides, degrees).all(out => at.x * out.x + at.y * out.y <= to_side + 1e-9)
}

// A flower as a ring of discs, with its middle filled in.
fn is_in_flower(at: Position, petals: Int, petal_radius: F64) -> Bool {
  middle = 1.0 - petal_radius
  at.x.hypot(at.y) <= middle or directions(petals, 0.0).any(out => {
    at.distance_to(Position { x: middle * out.x, y: middle * out.y }) <= petal_radius + 1e-9
  })
}

fn directions(count: Int, degrees: F64) -> List<Position> {
  List.filled_by(count, i => {
    angle = tau * (degrees / 360.0 + F64(i) / F64(count))
    Position { x: angle.sin(), y: -angle.cos() }
  })
}

fn is_in(outline: Outline, at: Position) -> Bool {
  (root_2, root_3) = (F64(2).sqrt(), F64(3).sqrt())
  match outline {
    :circle => at.x * at.x + at.y * at.y <= 1.0 + 1e-9
    :square => max(at.x.abs(), at.y.abs()) <= 1.0 + 1e-9
    :diamond => at.x.abs() + at.y.abs() <= 1.0 + 1e-9
    :triangle => is_in_polygon(at, 3, 180.0, 0.5)
    :hexagon => is_in_polygon(at, 6, 0.0, root_3 / 2.0)
    :octagon => is_in_polygon(at, 8, 0.0, 1.0)
    :hexagram => is_in_polygon(at, 3, 180.0, 0.5) or is_in_polygon(at, 3, 0.0, 0.5)
    :octagram => is_in(:diamond, at) or is_in_polygon(at, 4, 0.0, root_2 / 2.0)
    :quatrefoil => is_in_flower(at, 4, 0.52)
    :rosette => is_in_flower(at, 6, 0.4)
  }
}

test "each outline covers the cells that its straight sides or its discs do" {
  (lattice, outline) = (each(Lattice.square, :hexagonal), Outline.all[each(0..Outline.all.size)])
  for radius in [5.0, 12.0, 31.45] {
    for y in -55..=55 {
      for x in -55..=55 {
        at = lattice.position_of(Point { x, y })
        expect outline.covers(at, radius)
          == is_in(outline, Position { x: at.x / radius, y: at.y / radius })
      }
    }
  }
}

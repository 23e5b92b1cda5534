// Why a symmetry keeps cells touching.
part of lattice

// What it is to touch, with no squares for the prover to follow through the turns.
spec fn is_step(lattice: Lattice, from: Point, to: Point) -> Bool {
  (x, y) = (to.x - from.x, to.y - from.y)
  x.abs() + y.abs() == 1 or lattice is :hexagonal and x.abs() == 1 and y == -x
}

proof fn touching_is_a_step(lattice: Lattice, from: Point, to: Point) {
  claim (lattice.squared_distance(from, to) == 1) == is_step(lattice, from, to)
}

spec fn keeps_step(lattice: Lattice, symmetry: Symmetry, from: Point, to: Point) -> Bool {
  is_step(lattice, lattice.image(from, symmetry), lattice.image(to, symmetry))
}

proof fn steps_are_kept(lattice: Lattice, symmetry: Symmetry, from: Point, to: Point) {
  require 0 <= symmetry.turns < 6 and is_step(lattice, from, to)
  claim keeps_step(lattice, symmetry, from, to)

  // The prover follows two calls together only when it knows how many turns they make.
  prove keeps_step(lattice, Symmetry { ..symmetry, turns: 0 }, from, to)
  prove keeps_step(lattice, Symmetry { ..symmetry, turns: 1 }, from, to)
  prove keeps_step(lattice, Symmetry { ..symmetry, turns: 2 }, from, to)
  prove keeps_step(lattice, Symmetry { ..symmetry, turns: 3 }, from, to)
  prove keeps_step(lattice, Symmetry { ..symmetry, turns: 4 }, from, to)
  prove keeps_step(lattice, Symmetry { ..symmetry, turns: 5 }, from, to)
}

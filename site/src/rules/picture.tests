import ./design { Design, Heap }
import ./lattice { Lattice }

// One heap of nine grains, after its cell has toppled once.
fn after_one_toppling(lattice: Lattice, x: Int) -> Picture {
  heaps = [Heap { x, y: 0, grains: 9 }]
  tray = Tray(Design { lattice, outline: :diamond, radius: 5, depth: 0, heaps })
  var tally = List.filled(tray.sand.size, 0)
  tally[tray.grid.cell_at(Point { x, y: 0 }) else panic("off the grid")] = 1
  Picture(tray, tally)
}

test "a toppling gives a grain to just the cells that touch it" (lattice: Lattice) {
  picture = after_one_toppling(lattice, 0)
  middle = lattice.position_of(Point { x: 0, y: 0 })
  for y in -2..=2 {
    for x in -2..=2 {
      distance = lattice.position_of(Point { x, y }).distance_to(middle)
      expected = if distance == 0.0 { 9 - lattice.neighbor_count } else { Int(distance < 1.01) }
      expect picture.at(Point { x, y }) == expected
    }
  }

  expect picture.is_at_rest == (lattice is :hexagonal)
}

test "two topplings in different places differ in their ten cells" {
  expect after_one_toppling(:square, -2).differences_from(after_one_toppling(:square, 2)) == 10
}

test "grains that cross the outline are lost" {
  picture = after_one_toppling(:square, 5)
  expect (picture.poured, picture.remaining, picture.lost) == (9, 6, 3)
  expect picture.at(Point { x: 6, y: 0 }) is none
}

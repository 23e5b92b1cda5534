import ./design { Design, Heap, Repeat }
import ./lattice { Lattice }
import ./outline { Outline }

fn wedge_for(lattice: Lattice, outline: Outline, heaps: List<Heap>, radius: Int = 10) -> Wedge {
  Wedge.narrowest(Tray(Design { lattice, outline, radius, depth: 1, heaps }))
}

fn fold_count(lattice: Lattice, outline: Outline, heaps: List<Heap>) -> Int {
  wedge_for(lattice, outline, heaps).symmetries.size
}

table symmetry_counts(outline: Outline) -> (Int, Int) {
  :circle                           => (8, 12)
  :square or :diamond or :octagon or :octagram or :quatrefoil => (8, 4)
  :hexagon or :hexagram or :rosette => (4, 12)
  :triangle                         => (2, 6)
}

test "an outline keeps the symmetries that it shares with the lattice" {
  outline = Outline.all[each(0..Outline.all.size)]
  radius = each(20, 25, 39)
  on_squares = wedge_for(:square, outline, [], radius: radius).symmetries.size
  on_hexagons = wedge_for(:hexagonal, outline, [], radius: radius).symmetries.size
  expect (on_squares, on_hexagons) == symmetry_counts(outline)
}

test "heaps keep only the symmetries that they have" {
  expect fold_count(:square, :circle, [Heap { x: 3, y: 1, grains: 9, repeat: :kaleidoscope }]) == 8
  expect fold_count(:square, :circle, [Heap { x: 3, y: 1, grains: 9, repeat: :ring }]) == 4
  expect fold_count(:square, :circle, [Heap { x: 3, y: 3, grains: 9 }]) == 2
  expect fold_count(:square, :circle, [Heap { x: 3, y: 1, grains: 9 }]) == 1
  expect fold_count(:hexagonal, :circle, [Heap { x: 3, y: 1, grains: 9, repeat: :ring }]) == 6
}

test "heaps that are placed by hand count, unless they differ by a single grain" {
  left = Heap { x: -3, y: 1, grains: 500 }
  expect fold_count(:square, :circle, [left, Heap { ..left, x: 3 }]) == 2
  expect fold_count(:square, :circle, [left, Heap { ..left, x: 3, grains: 501 }]) == 1
}

test "a heap that misses the medallion still breaks its symmetry" {
  expect fold_count(:square, :circle, [Heap { x: 30, y: 1, grains: 1 }]) == 1
}

// The member that's beyond the edge isn't a cell.
fn cells_to_topple(wedge: Wedge) -> Int { wedge.members.size - 1 }

test "an eighth of a square has its axis and its diagonal in it" {
  wedge = wedge_for(:square, :square, [])
  expect cells_to_topple(wedge) == 11 * 12 / 2
  expect cells_to_topple(Wedge.whole(wedge.tray)) == 21 * 21
}

type Offset = Int where -7 <= it <= 7

test "a fold merges just the cells that are images of each other" (
  lattice: Lattice,
  outline: Outline,
  places: [(Offset, Offset, Repeat); 2],
) {
  heaps = places.map(((x, y, repeat)) => Heap { x, y, grains: 1, repeat })
  wedge = wedge_for(lattice, outline, heaps, radius: 5)
  for cell, number in wedge.member_of {
    if number == beyond { continue }
    images = Set.of(wedge.symmetries.filter_map(symmetry => wedge.tray.grid.image(cell, symmetry)))
    expect wedge.member_of.count(other => other == number) == images.size
    for image in images { expect wedge.member_of[image] == number }
  }
}

test "the check refuses a fold that the sand doesn't have" {
  tray = wedge_for(:square, :circle, [Heap { x: 3, y: 1, grains: 1 }]).tray
  expect list_members(tray, merge_images(tray, [Symmetry { turns: 0, is_flipped: true }])) is none
}

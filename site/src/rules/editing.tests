import ./design { max_heaps }
import ./outline { Outline }

type Offset = Int where -9 <= it <= 9

fn with_heap(lattice: Lattice, heap: Heap) -> Design {
  Design { lattice, outline: :circle, radius: 20, depth: 1, heaps: [heap] }
}

test "at half the size, a heap is half as far out and has a quarter of the grains" {
  design = with_heap(:square, Heap { x: 10, y: -4, grains: 1000 })
  expect scaled(design, 10).heaps == [Heap { x: 5, y: -2, grains: 250 }]
}

test "a scaled heap stays within its limits" {
  expect scaled(with_heap(:square, Heap { x: 0, y: 0, grains: 1 }), 5).heaps[0].grains == 1
  expect scaled(with_heap(:square, Heap { x: 90, y: 0, grains: 900_000 }), 120).heaps
    == [Heap { x: 200, y: 0, grains: 1_000_000 }]
}

test "scaling keeps every symmetry" (lattice: Lattice, x: Offset, y: Offset, radius: Radius) {
  factor = F64(radius) / 20.0
  for symmetry in lattice.symmetries() {
    expect scaled_point(lattice, lattice.image(Point { x, y }, symmetry), factor)
      == lattice.image(scaled_point(lattice, Point { x, y }, factor), symmetry)
  }
}

test "a heap keeps its place when the lattice changes" {
  design = with_heap(:square, Heap { x: 0, y: 7, grains: 9 })
  expect on_lattice(design, :hexagonal).heaps == [Heap { x: -4, y: 8, grains: 9 }]
  expect on_lattice(design, :square) == design
}

test "a heap snaps to the middle first, then to a mirror line, and otherwise stays put" {
  expect snapped(:square, Position { x: 2.0, y: 0.0 }, 2.5) == Point { x: 0, y: 0 }
  expect snapped(:square, Position { x: 30.2, y: 2.0 }, 2.5) == Point { x: 30, y: 0 }
  expect snapped(:square, Position { x: 21.0, y: 19.0 }, 2.5) == Point { x: 20, y: 20 }
  expect snapped(:square, Position { x: 30.2, y: 3.0 }, 2.5) == Point { x: 30, y: 3 }
  expect snapped(:hexagonal, Position { x: 1.0, y: -17.3 }, 2.5) == Point { x: 10, y: -20 }
}

test "a heap by the rim isn't thrown over it by a change of size" {
  larger = scaled(with_heap(:square, Heap { x: 20, y: 4, grains: 100 }), 100)
  expect larger.covers(larger.heaps[0].point())
}

fn every_tray() -> List<Design> {
  Lattice.all.flat_map(lattice => Outline.all.map(outline => {
    Design { lattice, outline, radius: 5, depth: 0 }
  }))
}

test "each added heap has a cell of its own, and every copy on the medallion" {
  for tray in every_tray() {
    for radius in 5..=120 {
      var design = Design { ..tray, radius }
      for _ in 0..max_heaps {
        point = free_point(design)
        expect design.heaps.all(heap => heap.point() != point)
        design.heaps.push(moved(Heap { x: 0, y: 0, grains: 1, repeat: :kaleidoscope }, point))
      }

      expect design.pours().all(pour => design.covers(pour.point))
    }
  }
}

test "a heap on the medallion stays on it, and near its place, at any size and on either grid" (
  radius: Radius,
  next_radius: Radius,
  corner: u8,
) {
  for tray in every_tray() {
    var design = Design { ..tray, radius }
    point = tray.lattice.point_at(tray.outline.edge(F64(radius))[corner % 240])
    if not design.covers(point) { continue }
    design.heaps.push(moved(Heap { x: 0, y: 0, grains: 1 }, point))

    was = tray.lattice.position_of(point)
    for next in [scaled(design, next_radius)] + Lattice.all.map(it => on_lattice(design, it)) {
      expect next.covers(next.heaps[0].point())

      // At the old size or the new, whichever is the coarser, it has moved by under three cells.
      factor = F64(next.radius) / F64(radius)
      aim = Position { x: was.x * factor, y: was.y * factor }
      expect next.lattice.position_of(next.heaps[0].point()).distance_to(aim)
        < 3.0 * max(1.0, factor)
    }
  }
}

import ./design { Heap }
import ./lattice { Lattice, Point }
import ./outline { Outline }

fn Tray.sand_at(self, x: Int, y: Int) -> Int {
  @sand[@grid.cell_at(Point { x, y }) else panic("off the grid")]
}

test "heaps are poured on the background, and on each other" {
  heaps = [Heap { x: 2, y: -1, grains: 30, repeat: :mirror }, Heap { x: 2, y: -1, grains: 5 }]
  tray = Tray(Design { lattice: :square, outline: :square, radius: 5, depth: 2, heaps })
  expect (tray.sand_at(2, -1), tray.sand_at(-2, -1), tray.sand_at(-1, 2)) == (37, 32, 2)
  expect (tray.sand_at(5, 5), tray.sand_at(6, 5)) == (2, 0)
  expect tray.poured == 121 * 2 + 65
}

test "there's room for the farthest heap" {
  heaps = [Heap { x: 200, y: 200, grains: 9, repeat: :ring }]
  tray = Tray(Design { lattice: :hexagonal, outline: :circle, radius: 5, depth: 0, heaps })
  expect tray.sand_at(-200, 400) == 9 and tray.poured == 54
}

test "the whole outline is on the grid, with a border round it" {
  design = Design {
    lattice: each(:square, :hexagonal),
    outline: Outline.all[each(0..Outline.all.size)],
    radius: each(5, 6, 23),
    depth: 1,
  }

  tray = Tray(design)
  for y in -2 * design.radius..=2 * design.radius {
    for x in -2 * design.radius..=2 * design.radius {
      if design.covers(Point { x, y }) {
        expect tray.sand_at(x, y) == 1 and max(x.abs(), y.abs()) < tray.grid.reach
      }
    }
  }
}

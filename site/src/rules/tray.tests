import ./design { Heap, max_radius, min_radius }
import ./lattice { Lattice, Point }
import ./outline { Outline }

fn Tray.sand_at(self, x: Int, y: Int) -> Int {
  @sand[@grid.cell_at(Point { x, y }) else panic("off the grid")]
}

test "heaps are poured on the background, and on each other" {
  heaps = [Heap { x: 2, y: -1, grains: 30, repeat: :mirror }, Heap { x: 2, y: -1, grains: 5 }]
  tray = Tray(Design { lattice: :square, outline: :square, radius: 5, depth: 2, heaps })
  expect (tray.sand_at(2, -1), tray.sand_at(-2, -1), tray.sand_at(-1, 2)) == (37, 32, 2)
  expect (tray.sand_at(5, 5), tray.sand_at(6, 5)) == (2, 0)
  expect tray.poured == 121 * 2 + 65
}

test "there's room for the farthest heap" {
  heaps = [Heap { x: 200, y: 200, grains: 9, repeat: :ring }]
  tray = Tray(Design { lattice: :hexagonal, outline: :circle, radius: 5, depth: 0, heaps })
  expect tray.sand_at(-200, 400) == 9 and tray.poured == 54
}

test "the whole outline is on the grid, with a border round it" {
  design = Design {
    lattice: each(:square, :hexagonal),
    outline: Outline.all[each(0..Outline.all.size)],
    radius: each(5, 6, 23),
    depth: 1,
  }

  tray = Tray(design)
  for y in -2 * design.radius..=2 * design.radius {
    for x in -2 * design.radius..=2 * design.radius {
      if design.covers(Point { x, y }) {
        expect tray.sand_at(x, y) == 1 and max(x.abs(), y.abs()) < tray.grid.reach
      }
    }
  }
}

// Outlines are worked out with sines and cosines, which the prover can't follow. But there are few
// enough of them to try every one. Heaps only ever make a grid larger.
test "at every size, no outline reaches the border of its grid" {
  set_time_limit(120s)
  (lattice, outline) = (each(Lattice.square, :hexagonal), Outline.all[each(0..Outline.all.size)])
  for radius in min_radius..=max_radius {
    design = Design { lattice, outline, radius, depth: 0 }
    reach = grid_for(design, []).reach

    // These rows and columns take in the square that an outline fits in, and two cells more.
    rows = (F64(radius + 2) / lattice.row_height()).to_int_clamped()
    for y in -rows..=rows {
      middle = if lattice is :square { 0 } else { -y / 2 }
      for x in middle - radius - 3..=middle + radius + 3 {
        if max(x.abs(), y.abs()) >= reach { expect not design.covers(Point { x, y }) }
      }
    }
  }
}

test "the edge of a tray is where its outline is" {
  tray = Tray(Design { lattice: :square, outline: :triangle, radius: 5, depth: 1 })
  rows = List.filled_by(9, y => {
    List.filled_by(11, x => if tray.sand_at(x - 5, y - 5) == 1 { "#" } else { "." }).join("")
  })

  expect rows == [
    ".....#.....", ".....#.....", "....###....", "....###....", "...#####...", "...#####...",
    "..#######..", ".#########.", "...........",
  ]
}

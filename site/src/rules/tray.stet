// The sand as it's poured, before any of it topples.
import ./design { Depth, Design, Pour, poured_on }
import ./grid { Grid, Reach }

// The grid goes on past the outline. The cells out there catch what's lost, and never topple.
pub type Tray {
  pub readonly grid: Grid,
  pub readonly is_inside: List<Bool>,
  pub readonly sand: List<Int>,
  pub readonly poured: Int,
}
  claim @is_inside.size == @grid.size() and @sand.size == @grid.size()
  claim has_margin(@grid, @is_inside)
  claim every grains in @sand { grains >= 0 }
  // Every grain that was poured is on some cell.
  claim @sand.sum() == @poured

// No cell of the medallion is on the border, so all its neighbors are on the grid.
pub spec fn has_margin(grid: Grid, is_inside: [Bool]) -> Bool {
  every cell in 0..is_inside.size {
    if is_inside[cell] {
      not grid.is_on_border(cell) and grid.width() <= cell < is_inside.size - grid.width()
    }
  }
}

// The tray has the design's lattice and outline. Each cell has the background, if it's inside, and
// just the heaps that are poured on it.
pub spec fn is_tray_of(design: Design, tray: Tray) -> Bool {
  tray.grid.lattice == design.lattice and every cell in 0..tray.sand.size {
    point = tray.grid.point_of(cell)
    background = if tray.is_inside[cell] { design.depth } else { 0 }
    tray.is_inside[cell] == design.covers(point)
      and tray.sand[cell] == background + poured_on(design.pours(), point)
  }
}

pub fn Tray.new(design: Design) -> Tray {
  claim is_tray_of(design, result)
  claim result.poured
    == design.depth * result.is_inside.count(it => it) + design.pours().sum(it => it.grains)

  pours = design.pours()
  grid = grid_for(design, pours)
  pour(grid, cells_inside(design, grid), design.depth, pours)
}

// A grid with room for every heap, and for a border round the outline.
fn grid_for(design: Design, pours: [Pour]) -> Grid {
  lattice = design.lattice
  corners = design.outline.edge(design.extent()).map(position => lattice.point_at(position))
  points = corners + pours.map(pour => pour.point)
  farthest = points.map(point => max(point.x.abs(), point.y.abs())).max() else 0
  Grid { lattice, reach: farthest + 2 }
}

fn cells_inside(design: Design, grid: Grid) -> List<Bool> {
  claim result.size == grid.size() and has_margin(grid, result)
  claim every cell in 0..result.size { result[cell] == design.covers(grid.point_of(cell)) }

  List.filled_by(grid.size(), cell => {
    is_covered = design.covers(grid.point_of(cell))
    if is_covered and grid.is_on_border(cell) { panic("the grid has a border round the outline") }
    is_covered
  })
}

fn pour(grid: Grid, take is_inside: List<Bool>, depth: Depth, pours: [Pour]) -> Tray {
  proved require is_inside.size == grid.size() and has_margin(grid, is_inside)
  claim result.poured == depth * is_inside.count(it => it) + pours.sum(it => it.grains)
  claim result.grid == grid and result.is_inside == is_inside
  claim every cell in 0..result.sand.size {
    result.sand[cell]
      == (if is_inside[cell] { depth } else { 0 }) + poured_on(pours, grid.point_of(cell))
  }

  var sand = List<Int>(), poured = 0
  for is_covered in is_inside {
    grains = if is_covered { depth } else { 0 }
    sand.push(grains)
    poured += grains
  }

  for heap in pours {
    cell = grid.cell_at(heap.point) else panic("the grid has room for every heap")
    sand[cell] += heap.grains
    poured += heap.grains
  }

  Tray { grid, is_inside, sand, poured }
}

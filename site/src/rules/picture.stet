// What's on every cell after some topplings, and where all the grains have gone.
import ./grid { Grid }
import ./lattice { Point }
import ./toppling { grains_left }
import ./tray { Tray }

part lemmas/picture

// This is plain data, with no claims of its own, so that it can be copied out of Wasm.
pub data Picture {
  grid: Grid,
  is_inside: List<Bool>,
  grains: List<Int>,
  poured: Int,
  remaining: Int,
  lost: Int,
  is_at_rest: Bool,
} where is_inside.size == grains.size

// Grains poured equal grains remaining plus grains lost over the edge. Each of those is counted for
// itself, and none is worked out from the other two.
pub spec fn is_balanced(picture: Picture) -> Bool {
  picture.poured == picture.remaining + picture.lost
    and picture.remaining == total_where(picture.grains, picture.is_inside, true)
    and picture.lost == total_where(picture.grains, picture.is_inside, false)
}

pub spec fn has_no_full_cell(picture: Picture) -> Bool {
  every cell in 0..picture.grains.size {
    if picture.is_inside[cell] { picture.grains[cell] < picture.grid.lattice.neighbor_count }
  }
}

pub spec fn total_where(grains: [Int], is_inside: [Bool], side: Bool) -> Int {
  require grains.size <= is_inside.size

  last = grains.last() else return 0
  earlier = total_where(grains[..grains.size - 1], is_inside, side)
  if is_inside[grains.size - 1] == side { earlier + last } else { earlier }
}

// `tally` has how many times each cell has toppled.
pub fn Picture.new(tray: Tray, tally: [Int]) -> Picture {
  proved require tally.size == tray.sand.size
  proved require every cell in 0..tally.size { tray.is_inside[cell] or tally[cell] == 0 }
  claim result.grid == tray.grid and result.is_inside == tray.is_inside
  claim result.poured == tray.poured and is_balanced(result)
  claim result.is_at_rest == has_no_full_cell(result)
  claim every cell in 0..tally.size { result.grains[cell] == grains_left(tray, tally, cell) }

  var grains = List<Int>(), remaining = 0, lost = 0, is_at_rest = true
  for cell, is_inside in tray.is_inside {
    invariant grains.size == cell
    invariant every done in 0..cell { grains[done] == grains_left(tray, tally, done) }
    invariant remaining == total_where(grains, tray.is_inside, true)
    invariant lost == total_where(grains, tray.is_inside, false)

    // Every cell so far is counted on one side of the rim or the other.
    invariant remaining + lost == left_before(tray, tally, cell)

    left = grains_on(tray, tally, cell)
    grains.push(left)
    if is_inside { remaining += left } else { lost += left }
    if is_inside and left >= tray.grid.lattice.neighbor_count { is_at_rest = false }
  }

  proof no_grain_vanishes(tray, tally)
  (grid, is_inside, poured) = (tray.grid, tray.is_inside, tray.poured)
  Picture { grid, is_inside, grains, poured, remaining, lost, is_at_rest }
}

// The grains on a cell of the medallion, or none for a point that's off it.
pub fn Picture.at(self, point: Point) -> Int? {
  cell = try @grid.cell_at(point)
  if @is_inside[cell] { @grains[cell] } else { none }
}

pub fn Picture.cell_count(self) -> Int { @is_inside.count(it => it) }

// How many cells hold something else in another picture of the same tray.
pub fn Picture.differences_from(self, other: Picture) -> Int {
  claim result == range_list(0, @grains.size).count(cell => other.grains.get(cell) != @grains[cell])
  claim if other.grains.size == @grains.size { (result == 0) == (other.grains == @grains) }

  var count = 0
  for cell, grains in @grains {
    if other.grains.get(cell) != grains { count += 1 }
  }

  count
}

// How many cells of the medallion hold just this many grains.
pub spec fn count_holding(picture: Picture, grains: Int) -> Int {
  range_list(0, picture.grains.size)
    .count(cell => picture.is_inside[cell] and picture.grains[cell] == grains)
}

pub fn Picture.cells_holding(self, grains: Int) -> Int {
  claim result == count_holding(self, grains)

  var count = 0
  for cell, is_inside in @is_inside {
    if is_inside and @grains[cell] == grains { count += 1 }
  }

  count
}

fn grains_on(tray: Tray, tally: [Int], cell: Int) -> Int {
  proved require tally.size == tray.sand.size and 0 <= cell < tally.size
  claim result == grains_left(tray, tally, cell)

  width = tray.grid.width()
  var given = times(tally, cell - 1) + times(tally, cell + 1)
  given += times(tally, cell - width) + times(tally, cell + width)
  if tray.grid.lattice is :hexagonal {
    given += times(tally, cell - width + 1) + times(tally, cell + width - 1)
  }

  tray.sand[cell] + given - tray.grid.lattice.neighbor_count * tally[cell]
}

// A cell on the grid's border has neighbors that don't exist, and so have never toppled.
fn times(tally: [Int], cell: Int) -> Int { tally.get(cell) else 0 }

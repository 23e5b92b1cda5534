// Why cutting off a picture's empty margins moves no bead.
part of beads

proof fn row_keeps_every_bead(
  picture: Picture,
  y: Int,
  cells: [Int?],
  row: Row,
  first: Int,
  end: Int,
) {
  spec reach = picture.grid.reach
  spec shift = if picture.grid.lattice is :hexagonal { y } else { 0 }

  require cells.size == 2 * reach + 1 and row.indent == 2 * (first - reach) + shift
  require every i in 0..cells.size { cells[i] == cell_at(picture, 2 * (i - reach) + shift, y) }
  require 0 <= first <= end <= cells.size and threaded(row.runs) == cells[first..end]
  require every i in 0..cells.size { first <= i < end or cells[i] is none }

  claim every across: Int { row.bead_at(across) == cell_at(picture, across, y) }
}

proof fn trimming_keeps_every_bead(picture: Picture, all: [Row], rows: [Row], corner: (Int, Int)) {
  spec (left, top) = (corner.0, corner.1)
  spec reach = picture.grid.reach
  spec first = top + reach

  require all.size == 2 * reach + 1 and 0 <= first <= all.size - rows.size
  require every i in 0..all.size {
    every across: Int {
      all[i].bead_at(across) == cell_at(picture, across, i - reach)
    }
  }

  require every i in 0..all.size { first <= i < first + rows.size or all[i].runs.is_empty() }
  require every i in 0..rows.size {
    rows[i].runs == all[first + i].runs
      and (rows[i].runs.is_empty() or rows[i].indent == all[first + i].indent - left)
  }

  claim depicts(rows, picture, corner)
}

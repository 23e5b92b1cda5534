// Why cutting off a picture's empty margins moves no bead.
part of beads

proof fn row_keeps_every_bead(
  picture: Picture,
  y: Int,
  cells: [Int?],
  row: Row,
  first: Int,
  end: Int,
) {
  spec reach = picture.grid.reach
  spec shift = if picture.grid.lattice is :hexagonal { y } else { 0 }

  require cells.size == 2 * reach + 1 and row.indent == 2 * (first - reach) + shift
  require every i in 0..cells.size { cells[i] == cell_at(picture, 2 * (i - reach) + shift, y) }
  require 0 <= first <= end <= cells.size and threaded(row.runs) == cells[first..end]
  require every i in 0..cells.size { first <= i < end or cells[i] is none }

  claim every across: Int { row.letter_at(across) == cell_at(picture, across, y) }
}

proof fn trimming_keeps_every_bead(picture: Picture, all: [Row], rows: [Row], corner: (Int, Int)) {
  spec (left, top) = (corner.0, corner.1)
  spec reach = picture.grid.reach
  spec first = top + reach

  require all.size == 2 * reach + 1 and 0 <= first <= all.size - rows.size
  require every i in 0..all.size {
    every across: Int {
      all[i].letter_at(across) == cell_at(picture, across, i - reach)
    }
  }

  require every i in 0..all.size { first <= i < first + rows.size or all[i].runs.is_empty() }
  require every i in 0..rows.size {
    rows[i].runs == all[first + i].runs
      and (rows[i].runs.is_empty() or rows[i].indent == all[first + i].indent - left)
  }

  claim depicts(rows, picture, corner)
}

// This goes along a row of the picture as far as `done`.
proof fn row_adds_up(
  picture: Picture,
  row: Int,
  cells: [Int?],
  first: Int,
  end: Int,
  grains: Int,
  done: Int,
) {
  spec start = row * cells.size

  require 0 <= first <= end <= cells.size and 0 <= done <= cells.size
  require every i in 0..cells.size { (cells[i] == grains) == holds(picture, start + i, grains) }
  require every i in 0..cells.size { first <= i < end or cells[i] is none }

  claim cells[first..min(max(done, first), end)].count(cell => cell == grains)
    == range_list(start, start + done).count(cell => holds(picture, cell, grains))

  if done > 0 {
    row_adds_up(picture, row, cells, first, end, grains, done - 1)
  }
}

proof fn rows_add_up(picture: Picture, all: [Row], rows: [Row], first: Int, grains: Int) {
  spec width = 2 * picture.grid.reach + 1

  require all.size == width and picture.grains.size == width * width
  require 0 <= first <= all.size - rows.size
  require every i in 0..all.size {
    count_in(all[i].runs, grains) == count_along(picture, i, grains)
  }

  require every i in 0..all.size { first <= i < first + rows.size or all[i].runs.is_empty() }
  require every i in 0..rows.size { rows[i].runs == all[first + i].runs }

  claim rows.sum(row => count_in(row.runs, grains)) == count_holding(picture, grains)

  top_rows_add_up(picture, rows, first, grains, width)
}

proof fn top_rows_add_up(picture: Picture, rows: [Row], first: Int, grains: Int, end: Int) {
  spec width = 2 * picture.grid.reach + 1

  require 0 <= first and 0 <= end
  require every i in 0..end {
    count_along(picture, i, grains)
      == if rows.get(i - first) is some(row) { count_in(row.runs, grains) } else { 0 }
  }

  claim rows[..min(max(end - first, 0), rows.size)].sum(row => count_in(row.runs, grains))
    == range_list(0, end * width).count(cell => holds(picture, cell, grains))

  if end > 0 { top_rows_add_up(picture, rows, first, grains, end - 1) }
}

// What this letter has of some totals that are by grains.
spec fn shared_total(totals: [Int], enamel: Enamel, lattice: Lattice, letter: Int) -> Int {
  range_list(0, totals.size).sum(grains => share(totals[grains], grains, enamel, lattice, letter))
}

spec fn share(count: Int, grains: Int, enamel: Enamel, lattice: Lattice, letter: Int) -> Int {
  if letter_for(grains, enamel, lattice) == letter { count } else { 0 }
}

proof fn merged_runs_add_up(runs: [Run], enamel: Enamel, lattice: Lattice, letter: Int) {
  claim count_lettered(runs, enamel, lattice, letter) == range_list(0, lattice.neighbor_count)
    .sum(grains => share(count_in(runs, grains), grains, enamel, lattice, letter))

  if runs.size > 0 {
    merged_runs_add_up(runs[..runs.size - 1], enamel, lattice, letter)
  }
}

proof fn merged_rows_add_up(
  rows: [Row],
  merged: [Row],
  enamel: Enamel,
  lattice: Lattice,
  letter: Int,
) {
  require merged.size == rows.size
  require every i in 0..rows.size {
    count_in(merged[i].runs, letter) == count_lettered(rows[i].runs, enamel, lattice, letter)
  }

  claim merged.sum(row => count_in(row.runs, letter)) == range_list(0, lattice.neighbor_count).sum(
    grains => share(rows.sum(row => count_in(row.runs, grains)), grains, enamel, lattice, letter)
  )

  if rows.size > 0 {
    merged_runs_add_up(rows[rows.size - 1].runs, enamel, lattice, letter)
    merged_rows_add_up(rows[..rows.size - 1], merged[..rows.size - 1], enamel, lattice, letter)
  }
}

proof fn every_cell_is_counted(picture: Picture, end: Int) {
  require 0 <= end <= picture.grains.size

  claim if has_only_leftovers(picture) {
    range_list(0, picture.grid.lattice.neighbor_count).sum(
      grains => range_list(0, end)
        .count(cell => picture.is_inside[cell] and picture.grains[cell] == grains)
    ) == picture.is_inside[..end].count(it => it)
  }

  if end > 0 { every_cell_is_counted(picture, end - 1) }
}

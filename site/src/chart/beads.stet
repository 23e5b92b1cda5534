// A finished picture as rows of beads.
import ../rules/enamel { Enamel }
import ../rules/lattice { Lattice, Point }
import ../rules/picture { Picture, count_holding }

part lemmas/beads

// Neighboring beads of one letter, or a gap if it has none. A letter is held as a number, with 0
// for A, so each count of grains has a letter of its own with the same number.
pub data Run { letter: Int?, length: Int } where length > 0

// `indent` is from the chart's left side to the row's first bead, in half beads.
pub data Row { indent: Int, runs: List<Run> }

// `totals` has how many beads there are of each letter.
pub data Chart { lattice: Lattice, rows: List<Row>, totals: List<Int> }

// There's no chart of sand that's still toppling.
pub fn Chart.of(picture: Picture, enamel: Enamel) -> Chart? {
  claim (result is none) == not picture.is_at_rest
  claim if result is some(chart) {
    chart.lattice == picture.grid.lattice
      and (every row in chart.rows { row.indent >= 0 and are_whole(row.runs) })
      and any corner: (Int, Int) { depicts_in(enamel, chart.rows, picture, corner) }
  }

  // Each letter's total is the number of its beads on the chart, and no cell is left out of them.
  claim if result is some(chart) and picture.grains.size == picture.grid.size() {
    every letter, total in chart.totals {
      chart.rows.sum(row => count_in(row.runs, letter)) == total
    }
  }

  claim if result is some(chart) and has_only_leftovers(picture) {
    chart.totals.sum() == picture.is_inside.count(it => it)
  }

  chart = try Chart.by_grains(picture)
  proof every_cell_is_counted(picture, picture.grains.size)
  chart.merged(enamel)
}

// The chart as it would be if every count of grains had a color of its own. Only in this chart
// can a letter be read as a count of grains.
pub fn Chart.by_grains(picture: Picture) -> Chart? {
  claim (result is none) == not picture.is_at_rest
  claim if result is some(chart) {
    chart.lattice == picture.grid.lattice
      and has_totals_of(picture, chart.totals)
      and (every row in chart.rows { row.indent >= 0 })
      and any corner: (Int, Int) { depicts(chart.rows, picture, corner) }
  }

  // The totals are counted from the picture, and the rows come to the same.
  claim if result is some(chart) and picture.grains.size == picture.grid.size() {
    every grains, total in chart.totals {
      chart.rows.sum(row => count_in(row.runs, grains)) == total
    }
  }

  if not picture.is_at_rest { return none }
  reach = picture.grid.reach
  all = List.filled_by(picture.grid.width(), i => row_at(picture, i - reach))
  first = all.find_where(row => not row.runs.is_empty()) else 0
  last = all.find_last_where(row => not row.runs.is_empty()) else -1
  left = all.filter(row => not row.runs.is_empty()).map(row => row.indent).min() else 0
  rows = all[first..last + 1].map(row => row.measured_from(left))
  proof trimming_keeps_every_bead(picture, all, rows, (left, first - reach))

  lattice = picture.grid.lattice
  totals = List.filled_by(lattice.neighbor_count, grains => picture.cells_holding(grains))
  prove every grains in 0..totals.size {
    picture.grains.size != picture.grid.size()
      or rows.sum(row => count_in(row.runs, grains)) == totals[grains]
  } by {
    if picture.grains.size == picture.grid.size() { rows_add_up(picture, all, rows, first, grains) }
  }

  Chart { lattice, rows, totals }
}

// Laid on the picture with its top left at this corner, the chart has each cell's bead on that
// cell, and no bead anywhere else.
spec fn depicts(rows: [Row], picture: Picture, corner: (Int, Int)) -> Bool {
  (left, top) = corner
  every y: Int {
    every across: Int {
      cell_at(picture, across, y)
        == if rows.get(y - top) is some(row) { row.letter_at(across - left) } else { none }
    }
  }
}

// The same, where each cell has the letter for its color.
spec fn depicts_in(enamel: Enamel, rows: [Row], picture: Picture, corner: (Int, Int)) -> Bool {
  (left, top) = corner
  every y: Int {
    every across: Int {
      letter_for(cell_at(picture, across, y), enamel, picture.grid.lattice)
        == if rows.get(y - top) is some(row) { row.letter_at(across - left) } else { none }
    }
  }
}

// Every cell of the medallion holds a count that has a color, as it does once the sand is at rest.
spec fn has_only_leftovers(picture: Picture) -> Bool {
  every cell in 0..picture.grains.size {
    if picture.is_inside[cell] {
      0 <= picture.grains[cell] < picture.grid.lattice.neighbor_count
    }
  }
}

// No run could be joined to the one before it.
spec fn are_whole(runs: [Run]) -> Bool {
  every at in 1..runs.size { runs[at - 1].letter != runs[at].letter }
}

// The grains on the cell whose middle is this many half cells to the right of the picture's.
spec fn cell_at(picture: Picture, across: Int, y: Int) -> Int? {
  reach = picture.grid.reach
  halves = if picture.grid.lattice is :hexagonal { across - y } else { across }
  if halves % 2 != 0 or (halves / 2).abs() > reach or y.abs() > reach { return none }
  cell = (y + reach) * (2 * reach + 1) + halves / 2 + reach
  if picture.is_inside.get(cell) == true { picture.grains[cell] } else { none }
}

// The letter that's threaded this many half beads from the chart's left side.
spec fn Row.letter_at(self, across: Int) -> Int? {
  if (across - @indent) % 2 != 0 { return none }
  threaded(@runs).get((across - @indent) / 2) else none
}

spec fn has_totals_of(picture: Picture, totals: [Int]) -> Bool {
  totals.size == picture.grid.lattice.neighbor_count
    and every grains in 0..totals.size { totals[grains] == count_holding(picture, grains) }
}

pub spec fn count_in(runs: [Run], letter: Int) -> Int {
  runs.sum(run => if run.letter == letter { run.length } else { 0 })
}

// How many cells hold these grains in the picture's row, which is counted from its top.
spec fn count_along(picture: Picture, row: Int, grains: Int) -> Int {
  width = 2 * picture.grid.reach + 1
  range_list(row * width, row * width + width).count(cell => holds(picture, cell, grains))
}

spec fn holds(picture: Picture, cell: Int, grains: Int) -> Bool {
  picture.is_inside.get(cell) == true and picture.grains[cell] == grains
}

// This row is by grains, and its indent is from the picture's middle.
fn row_at(picture: Picture, y: Int) -> Row {
  claim every across: Int { result.letter_at(across) == cell_at(picture, across, y) }
  claim if y.abs() <= picture.grid.reach {
    every grains: Int {
      count_in(result.runs, grains) == count_along(picture, y + picture.grid.reach, grains)
    }
  }

  reach = picture.grid.reach
  cells = List.filled_by(picture.grid.width(), i => picture.at(Point { x: i - reach, y }))
  first = cells.find_where(cell => cell is not none) else 0
  last = cells.find_last_where(cell => cell is not none) else -1
  shift = if picture.grid.lattice is :hexagonal { y } else { 0 }
  row = Row { indent: 2 * (first - reach) + shift, runs: runs_of(cells[first..last + 1]) }
  proof row_keeps_every_bead(picture, y, cells, row, first, last + 1)
  prove every grains: Int {
    y.abs() > reach
      or cells[first..last + 1].count(cell => cell == grains)
        == count_along(picture, y + reach, grains)
  } by {
    if y.abs() <= reach {
      row_adds_up(picture, y + reach, cells, first, last + 1, grains, cells.size)
    }
  }

  row
}

fn Row.measured_from(self, left: Int) -> Row {
  Row { indent: if @runs.is_empty() { 0 } else { @indent - left }, runs: @runs }
}

// What someone threads who follows the runs.
pub spec fn threaded(runs: [Run]) -> [Int?] {
  last = runs.last() else return []
  threaded(runs[..runs.size - 1]) + range_list(0, last.length).map(_ => last.letter)
}

fn runs_of(cells: [Int?]) -> List<Run> {
  claim threaded(result) == cells
  claim every letter: Int {
    count_in(result, letter) == cells.count(cell => cell == letter)
  }

  var runs = List<Run>()
  for letter in cells { add_run(edit runs, Run { letter, length: 1 }) }

  runs
}

fn add_run(edit runs: List<Run>, run: Run) {
  claim threaded(runs) == threaded(old runs) + range_list(0, run.length).map(_ => run.letter)
  claim every letter: Int {
    count_in(runs, letter) == count_in(old runs, letter) + count_in([run], letter)
  }

  claim if are_whole(old runs) { are_whole(runs) }

  if runs.last() is some(last) and last.letter == run.letter {
    runs[runs.size - 1].length += run.length
  } else {
    runs.push(run)
  }
}

// Gives counts of grains that have the same color one letter, and joins their runs.
pub fn Chart.merged(self, enamel: Enamel) -> Chart {
  claim result.lattice == @lattice and result.rows.size == @rows.size
  claim every at, row in result.rows {
    row.indent == @rows[at].indent
      and are_whole(row.runs)
      and threaded(row.runs) == lettered(threaded(@rows[at].runs), enamel, @lattice)
      and every letter: Int {
        count_in(row.runs, letter) == count_lettered(@rows[at].runs, enamel, @lattice, letter)
      }
  }

  claim result.totals.size == @totals.size and result.totals.sum() == @totals.sum()
  claim if adds_up(self) { adds_up(result) }

  rows = @rows.map(row => Row { ..row, runs: merged_runs(row.runs, enamel, @lattice) })
  var totals = List.filled(@totals.size, 0)
  for grains, total in @totals {
    invariant totals.size == @totals.size and totals.sum() == @totals[..grains].sum()
    invariant every letter in 0..totals.size {
      totals[letter] == shared_total(@totals[..grains], enamel, @lattice, letter)
    }

    totals[enamel.first_alike(@lattice, grains)] += total
  }

  prove every letter in 0..totals.size {
    not adds_up(self) or rows.sum(row => count_in(row.runs, letter)) == totals[letter]
  } by {
    if adds_up(self) { merged_rows_add_up(@rows, rows, enamel, @lattice, letter) }
  }

  Chart { lattice: @lattice, rows, totals }
}

spec fn adds_up(chart: Chart) -> Bool {
  chart.totals.size == chart.lattice.neighbor_count and every letter, total in chart.totals {
    chart.rows.sum(row => count_in(row.runs, letter)) == total
  }
}

// The letter for each cell's grains.
pub spec fn lettered(cells: [Int?], enamel: Enamel, lattice: Lattice) -> [Int?] {
  cells.map(cell => letter_for(cell, enamel, lattice))
}

spec fn letter_for(cell: Int?, enamel: Enamel, lattice: Lattice) -> Int? {
  grains = try cell
  if 0 <= grains < lattice.neighbor_count { enamel.first_alike(lattice, grains) } else { none }
}

// How many beads get this letter, in runs that are by grains.
pub spec fn count_lettered(runs: [Run], enamel: Enamel, lattice: Lattice, letter: Int) -> Int {
  runs.sum(run => if letter_for(run.letter, enamel, lattice) == letter { run.length } else { 0 })
}

// The runs that it's given are by grains.
fn merged_runs(runs: [Run], enamel: Enamel, lattice: Lattice) -> List<Run> {
  claim threaded(result) == lettered(threaded(runs), enamel, lattice) and are_whole(result)
  claim every letter: Int {
    count_in(result, letter) == count_lettered(runs, enamel, lattice, letter)
  }

  var merged = List<Run>()
  for at, run in runs {
    invariant threaded(merged) == lettered(threaded(runs[..at]), enamel, lattice)
      and are_whole(merged)

    letter = run.letter.map(grains => enamel.first_alike(lattice, grains))
    add_run(edit merged, Run { letter, length: run.length })
  }

  merged
}

// In beads.
pub fn Chart.width(self) -> F64 {
  @rows.map(row => F64(row.indent) / 2.0 + F64(row.runs.sum(run => run.length))).max() else 0.0
}

// The letters that its key lists, in order.
pub fn Chart.letters_in_use(self) -> List<Int> {
  claim every letter: Int {
    result.count(it => it == letter) == if (@totals.get(letter) else 0) > 0 { 1 } else { 0 }
  }

  List.filled_by(@totals.size, letter => letter).filter(letter => @totals[letter] > 0)
}

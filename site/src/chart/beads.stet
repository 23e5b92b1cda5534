// A finished picture as rows of beads, and those rows in words.
import ../rules/enamel { Enamel, hex_code }
import ../rules/lattice { Lattice, Point }
import ../rules/picture { Picture }

// Some beads in a row that are alike. A bead is known by its cell's grains, and none is a gap.
pub data Run { bead: Int?, length: Int } where length > 0

// `indent` is from the chart's left side to the row's first bead, in half beads.
pub data Row { indent: Int, runs: List<Run> }

// `totals` has how many there are of each bead.
pub data Chart { lattice: Lattice, rows: List<Row>, totals: List<Int> }

// There's no chart of sand that's still toppling.
pub fn Chart.of(picture: Picture) -> Chart? {
  claim (result is none) == not picture.is_at_rest

  if not picture.is_at_rest { return none }
  var rows = List<Row>()
  for y in -picture.grid.reach..=picture.grid.reach {
    if row_at(picture, y) is some(row) { rows.push(row) }
  }

  leftmost = rows.map(row => row.indent).min() else 0
  for edit row in rows { row.indent -= leftmost }

  lattice = picture.grid.lattice
  totals = List.filled_by(lattice.neighbor_count, grains => picture.cells_holding(grains))
  Chart { lattice, rows, totals }
}

fn row_at(picture: Picture, y: Int) -> Row? {
  reach = picture.grid.reach
  cells = List.filled_by(picture.grid.width(), i => picture.at(Point { x: i - reach, y }))
  first = try cells.find_where(cell => cell is not none)
  last = try cells.find_last_where(cell => cell is not none)
  shift = if picture.grid.lattice is :hexagonal { y } else { 0 }
  Row { indent: 2 * first + shift, runs: runs_of(cells[first..last + 1]) }
}

// What someone threads who follows the runs.
spec fn threaded(runs: [Run]) -> [Int?] {
  last = runs.last() else return []
  threaded(runs[..runs.size - 1]) + range_list(0, last.length).map(_ => last.bead)
}

fn runs_of(cells: [Int?]) -> List<Run> {
  claim threaded(result) == cells

  var runs = List<Run>()
  for bead in cells {
    if runs.last() is some(last) and last.bead == bead {
      runs[runs.size - 1].length += 1
    } else {
      runs.push(Run { bead, length: 1 })
    }
  }

  runs
}

// In beads.
pub fn Chart.width(self) -> F64 {
  @rows.map(row => F64(row.indent) / 2.0 + F64(row.runs.sum(run => run.length))).max() else 0.0
}

pub fn Chart.stitch(self) -> Str {
  if @lattice is :square { "loom or square stitch" } else { "brick stitch" }
}

pub fn Chart.summary(self) -> Text {
  "{@totals.sum().with_commas()} beads in {@rows.size} rows, for {@stitch()}"
}

pub fn letter(bead: Int) -> Text { "{Char(u8(bead) + 'A')}" }

pub fn Chart.in_words(self, enamel: Enamel) -> Text {
  var lines: List<Text> = ["Medallion of toppling sand", @summary(), ""]
  for bead, total in @totals {
    color = hex_code(enamel.color(@lattice, bead))
    lines.push("{letter(bead)}  {color}  {total.with_noun("bead", "beads")}")
  }

  lines.push(
    "\nRead each row from left to right. Its indent is in beads, from the chart's left side.\n"
  )
  for i, row in @rows {
    lines.push(
      "Row {i + 1}, indent {row.indent_in_words()}: {row.runs.map(run_in_words).join(" ")}"
    )
  }

  lines.join("\n") + "\n"
}

fn Row.indent_in_words(self) -> Text {
  if @indent % 2 == 0 { "{@indent / 2}" } else { "{@indent / 2}.5" }
}

fn run_in_words(run: Run) -> Text {
  if run.bead is some(bead) { "{run.length}{letter(bead)}" } else { "(skip {run.length})" }
}

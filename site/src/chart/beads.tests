import ../helpers/charts { Blue, all_different, at_rest, chart_of, enamel_of, plain_letter }
import ../rules/design { Design, Heap }
import ../rules/kiln { Kiln }
import ../rules/outline { Outline }

fn small(lattice: Lattice, outline: Outline, heap: Heap) -> Design {
  Design { lattice, outline, radius: 5, depth: 1, heaps: [heap] }
}

fn words_for(picture: Picture) -> List<Text> {
  chart = chart_of(picture)
  chart.in_words(all_different).lines().map(line => "{line}")
}

test "a hexagonal chart steps in by half a bead" {
  lines = words_for(at_rest(small(:hexagonal, :hexagon, Heap { x: 1, y: -3, grains: 120 })))
  expect lines[1] == "91 beads in 11 rows, for brick stitch"
  expect lines[3..5] == ["B  #b5332e  58 beads", "C  #faf3df  7 beads"]
  expect lines[11..13] == ["Row 1, indent 2.5: 1B 1E 1D 1E 1B 1D", "Row 2, indent 2: 1B 4F 1B 1C"]
  expect lines[16] == "Row 6, indent 0: 2B 1C 1F 2B 1F 1C 3B"
  expect lines.last() == "Row 11, indent 2.5: 6B"
}

test "a gap in a row is skipped" {
  var holed = at_rest(small(:square, :square, Heap { x: 0, y: 0, grains: 1 }))
  holed.is_inside[holed.grid.cell_at(Point { x: 2, y: 0 }) else panic("off the grid")] = false
  expect words_for(holed).has("Row 6, indent 0: 5B 1C 1B (skip 1) 3B")
}

test "there's no chart until the sand rests" {
  var oven = Kiln(small(:square, :square, Heap { x: 0, y: 0, grains: 500 }), :wedge)
  expect Chart.of(oven.fire(1), all_different) is none
}

test "the rows have just the beads that the totals ask for" (lattice: Lattice, outline: Outline) {
  picture = at_rest(small(lattice, outline, Heap { x: 1, y: 1, grains: 70 }))
  chart = chart_of(picture)
  runs = chart.rows.flat_map(row => row.runs)
  for bead, total in chart.totals {
    expect runs.filter(run => run.bead == bead).sum(run => run.length) == total
  }
}

test "a row with no beads keeps its place" {
  var split = at_rest(small(:square, :square, Heap { x: 0, y: 0, grains: 1 }))
  for x in -5..=5 {
    split.is_inside[split.grid.cell_at(Point { x, y: -1 }) else panic("off the grid")] = false
  }

  expect words_for(split).has("Row 6, indent 0: 5B 1C 5B")
}

test "whichever colors are shared, each bead has its color's first letter, in whole runs" (
  lattice: Lattice,
  outline: Outline,
  blues: [Blue; 6],
) {
  picture = at_rest(small(lattice, outline, Heap { x: 1, y: 1, grains: 70 }))
  enamel = enamel_of(blues)
  chart = chart_of(picture, enamel)
  expected = List
    .filled_by(picture.grains.size, cell => picture.at(picture.grid.point_of(cell)))
    .filter_map(cell => plain_letter(enamel, lattice, try cell))

  runs = chart.rows.flat_map(row => row.runs)
  expect runs.flat_map(run => List.filled(run.length, run.bead)).filter_map(it => it) == expected
  for row in chart.rows {
    for at in 1..row.runs.size { expect row.runs[at - 1].bead != row.runs[at].bead }
  }

  for bead, total in chart.totals { expect total == expected.count(other => other == bead) }
  expect chart.totals.sum() == picture.cell_count()
  expect chart.in_use() == [0, 1, 2, 3, 4, 5].filter(bead => expected.has(bead))
}

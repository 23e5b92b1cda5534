import ../helpers/charts {
  Blue, all_different, at_rest, chart_of, enamel_of, plain_letter, small_design,
}
import ../rules/design { Heap }
import ../rules/kiln { Kiln }
import ../rules/outline { Outline }

test "there's no chart until the sand rests" {
  var kiln = Kiln(small_design(:square, :square, Heap { x: 0, y: 0, grains: 500 }), :wedge)
  expect Chart.of(kiln.fire(1), all_different) is none
}

test "the rows have just the beads that the totals ask for" (lattice: Lattice, outline: Outline) {
  picture = at_rest(small_design(lattice, outline, Heap { x: 1, y: 1, grains: 70 }))
  chart = chart_of(picture)
  runs = chart.rows.flat_map(row => row.runs)
  for letter, total in chart.totals {
    expect runs.filter(run => run.letter == letter).sum(run => run.length) == total
  }
}

test "whichever colors are shared, each bead has its color's first letter, in whole runs" (
  lattice: Lattice,
  outline: Outline,
  blues: [Blue; 6],
) {
  picture = at_rest(small_design(lattice, outline, Heap { x: 1, y: 1, grains: 70 }))
  enamel = enamel_of(blues)
  chart = chart_of(picture, enamel)
  expected = List
    .filled_by(picture.grains.size, cell => picture.at(picture.grid.point_of(cell)))
    .filter_map(cell => plain_letter(enamel, lattice, try cell))

  runs = chart.rows.flat_map(row => row.runs)
  expect runs.flat_map(run => List.filled(run.length, run.letter)).filter_map(it => it) == expected
  for row in chart.rows {
    for at in 1..row.runs.size { expect row.runs[at - 1].letter != row.runs[at].letter }
  }

  for letter, total in chart.totals { expect total == expected.count(other => other == letter) }
  expect chart.totals.sum() == picture.cell_count()
  expect chart.letters_in_use() == [0, 1, 2, 3, 4, 5].filter(letter => expected.has(letter))
}

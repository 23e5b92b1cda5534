import ../helpers/charts { all_different, at_rest, chart_of, small_design }
import ../rules/design { Heap }
import ../rules/lattice { Point }
import ../rules/picture { Picture }

fn words_for(picture: Picture) -> List<Text> {
  in_words(chart_of(picture), all_different).lines().map(line => "{line}")
}

test "a hexagonal chart steps in by half a bead" {
  lines = words_for(at_rest(small_design(:hexagonal, :hexagon, Heap { x: 1, y: -3, grains: 120 })))
  expect lines[1] == "91 beads in 11 rows, for brick stitch"
  expect lines[3..5] == ["B  #b5332e  58 beads", "C  #faf3df  7 beads"]
  expect lines[11..13] == ["Row 1, indent 2.5: 1B 1E 1D 1E 1B 1D", "Row 2, indent 2: 1B 4F 1B 1C"]
  expect lines[16] == "Row 6, indent 0: 2B 1C 1F 2B 1F 1C 3B"
  expect lines.last() == "Row 11, indent 2.5: 6B"
}

test "a gap in a row is skipped" {
  var holed = at_rest(small_design(:square, :square, Heap { x: 0, y: 0, grains: 1 }))
  holed.is_inside[holed.grid.cell_at(Point { x: 2, y: 0 }) else panic("off the grid")] = false
  expect words_for(holed).has("Row 6, indent 0: 5B 1C 1B (skip 1) 3B")
}

test "a row with no beads is still counted" {
  var split = at_rest(small_design(:square, :square, Heap { x: 0, y: 0, grains: 1 }))
  for x in -5..=5 {
    split.is_inside[split.grid.cell_at(Point { x, y: -1 }) else panic("off the grid")] = false
  }

  expect words_for(split).has("Row 6, indent 0: 5B 1C 5B")
}

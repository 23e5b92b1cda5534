import ../helpers/charts { all_different, at_rest, chart_of }
import ../helpers/saved_chart { DrawnBead, between, number, read_colors, read_letters }
import ../rules/design { Design, Heap }
import ../rules/examples { Example }
import ../rules/lattice { Lattice }
import ../rules/outline { Outline }
import ../rules/picture { Picture }
import ./words { in_words }

// In reading order, and measured from the first.
fn lined_up(beads: [DrawnBead]) -> List<DrawnBead> {
  sorted = beads.sorted_by(bead => (bead.y, bead.x))
  sorted.map(bead => DrawnBead { ..bead, x: bead.x - sorted[0].x, y: bead.y - sorted[0].y })
}

// A bead is 20 wide, and rows of round ones nest.
fn row_height(lattice: Lattice) -> Int {
  if lattice is :square { 20 } else { 17 }
}

// The colors all differ here, so each count of grains keeps its own letter.
fn beads_in(picture: Picture) -> List<DrawnBead> {
  var found = List<DrawnBead>()
  for cell, is_inside in picture.is_inside {
    if not is_inside { continue }
    point = picture.grid.point_of(cell)
    x = (20.0 * picture.grid.lattice.position_of(point).x).round().to_int_clamped()
    found.push(DrawnBead {
      x,
      y: point.y * row_height(picture.grid.lattice),
      letter: picture.grains[cell],
    })
  }

  found
}

// Follows the written rows, as someone with a needle would.
fn threaded_from(words: Str, lattice: Lattice) -> List<DrawnBead> {
  var found = List<DrawnBead>()
  for line in words.lines().filter(line => line.starts_with("Row ")) {
    y = number(between(line, "Row ", ",")) * row_height(lattice)
    indent = between(line, "indent ", ":").to_float() else panic("an indent is a number")
    var x = (20.0 * indent).to_int_clamped()
    for run in between(line, ": ", "\n").replace("(skip ", "").words() {
      (length, mark) = (number(run[..run.size - 1]), run[run.size - 1])
      for _ in 0..length {
        if mark != ')' { found.push(DrawnBead { x, y, letter: Int(mark - 'A') }) }
        x += 20
      }
    }
  }

  found
}

// Returns the chart, once its drawing and its words have each been read back.
fn checked_chart(design: Design) -> Chart {
  picture = at_rest(design)
  chart = chart_of(picture)
  sheet = Sheet.of(chart, all_different)
  (svg, words) = (sheet.svg_file(), in_words(chart, all_different))

  below_key = 130 * sheet.width / 620
  letters = read_letters(svg).filter(bead => bead.y > below_key)
  shapes = read_colors(svg, design.lattice.neighbor_count - 1).filter(bead => bead.y > below_key)
  expected = lined_up(beads_in(picture))
  expect lined_up(letters) == expected and lined_up(shapes) == expected
  expect lined_up(threaded_from(words, design.lattice)) == expected

  // A shape's path starts at its left side, and a letter is in its middle.
  expect letters.map(bead => bead.x).sorted() == shapes.map(bead => bead.x + 10).sorted()
  expect letters.all(bead => 10 <= bead.x <= sheet.width - 10 and bead.y <= sheet.height - 10)

  for letter in 0..design.lattice.neighbor_count {
    count = expected.count(bead => bead.letter == letter)
    total = count.with_noun("bead", "beads")
    color = hex_code(all_different.color(design.lattice, letter))
    if count > 0 {
      expect svg.contains(">{total}, {color}<") and words.contains("  {color}  {total}\n")
    } else {
      expect not svg.contains(color) and not words.contains(color)
    }
  }

  // Each row has its number at both ends.
  numbers = sheet.labels.filter(label => label.size == 9)
  expect numbers.size == 2 * chart.rows.size
  for i, label in numbers {
    expect number(label.text) == 1 + i / 2
    expect label.y == letters[0].y - 1 + i / 2 * row_height(design.lattice)
  }

  chart
}

fn rows_with_gaps(chart: Chart) -> List<Int> {
  numbers = List.filled_by(chart.rows.size, i => i + 1)
  numbers.filter(row => chart.rows[row - 1].runs.any(run => run.letter is none))
}

test "every outline's chart has each bead where its cell is" {
  design = Design {
    lattice: each(:square, :hexagonal),
    outline: Outline.all[each(0..Outline.all.size)],
    radius: each(6, 17),
    depth: 2,
    heaps: [Heap { x: 2, y: -1, grains: 300 }],
  }

  expect checked_chart(design).rows.size > 0
}

test "the beads after a gap keep their columns" {
  heaps = [Heap { x: 2, y: -1, grains: 300 }]
  small =
    checked_chart(Design { lattice: :hexagonal, outline: :rosette, radius: 7, depth: 3, heaps })
  expect rows_with_gaps(small) == [3, 15]
}

test "the opening medallion's chart has each bead where its cell is" {
  set_time_limit(120s)
  expect rows_with_gaps(checked_chart(Example.rose_window.piece().design)).size == 6
}

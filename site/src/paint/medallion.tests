import test_tabs { BrowserTab, css }
import ../helpers/canvas {
  color_of, lapis, lopsided_hexagon, lopsided_square, open_lopsided, pixel_for, read_rows,
}
import ../helpers/controls { open_bare_square, settle }
import ../rules/lattice { Lattice, Point, Position }
import ../rules/outline { Outline }

with test_tabs

// Reads each cell's grains from its color, at a spot that's `drop` below its middle.
fn painted_rows(tab: BrowserTab, is_hexagonal: Bool, drop: F64) -> List<Text> {
  fullest = if is_hexagonal { 5 } else { 3 }
  read_rows(is_hexagonal, (x, y) => fullest - (try lapis.find(color_of(tab, x, y + drop))))
}

test "every square is painted in its place and its color" {
  set_time_limit(120s)
  expect painted_rows(open_lopsided(false), false, 0.4) == lopsided_square
}

test "every hexagon is painted in its place and its color, out to its tip" {
  set_time_limit(120s)
  expect painted_rows(open_lopsided(true), true, 0.5) == lopsided_hexagon
}

test "a wire runs between different cells, and not between equal ones" {
  tab = open_lopsided(false)
  tab.click("Cloisonné")
  settle(tab)
  expect [color_of(tab, -0.5, -5.0), color_of(tab, -1.5, -5.0)] == ["c49a48", "e8c36a"]
  expect [color_of(tab, 0.0, -4.5), color_of(tab, -5.0, -4.5)] == ["c49a48", "e8c36a"]
}

test "beads keep their colors, with gaps between them and none outside the outline" {
  tab = open_lopsided(false)
  tab.click("Beads")
  settle(tab)
  expect color_of(tab, -4.5, 4.5) == "17120e" and color_of(tab, 5.65, 0.0) == "17120e"

  // This spot is between the highlight and the shadow, where a bead is hardly shaded.
  (left, top) = pixel_for(tab, -3.78, 3.92)
  bead = tab.color_at(css("#medallion"), left, top)
  expect [bead.r - 0xe8, bead.g - 0xc3, bead.b - 0x6a].all(shading => shading.abs() <= 4)
}

test "no false bead shines in the point of a star" {
  tab = open_lopsided(false)
  for control in ["Eight-pointed star", "Beads"] { tab.click(control) }
  settle(tab)
  expect color_of(tab, 3.85, 3.82) == "17120e"
}

// Where a bead would glint in each place that's inside the rim, but has no cell.
fn empty_glints(design: Design) -> List<Position> {
  rim = rim_edge(design)[0].y / design.outline.edge(1.0)[0].y
  var glints = List<Position>()
  for y in -12..=12 {
    for x in -12..=12 {
      at = design.lattice.position_of(Point { x, y })
      glint = Position { x: at.x - 0.15, y: at.y - 0.18 }
      is_in_sight = design.outline.covers(glint, rim - 0.15)
      if is_in_sight and not design.covers(Point { x, y }) { glints.push(glint) }
    }
  }

  glints
}

test "on every outline, there's bare ground wherever there's no cell" {
  set_time_limit(180s)
  lattice = each(Lattice.square, :hexagonal)
  tab = open_bare_square()
  for control in ["{lattice.label} grid", "Beads"] { tab.click(control) }
  for outline in Outline.all {
    tab.click(outline.label)
    settle(tab)
    glints = empty_glints(Design { lattice, outline, radius: 5, depth: 0 })
    expect (outline, glints.filter(at => color_of(tab, at.x, at.y) != "17120e")) == (outline, [])
  }
}

// What's laid over the colored cells, to make them look like beads or like wired enamel.
import browser
import math { tau }
import ../rules/design { Design }
import ../rules/lattice { Lattice, Point, Position }
import ../rules/picture { Picture }
import ./cells { fill_with_tile, ground, scratch_canvas }
import ./frame { Frame }

// One tile of shadows and highlights rounds every cell into a bead.
pub fn paint_beads(pen: CanvasRenderingContext2D, frame: Frame, design: Design, picture: Picture) {
  lattice = picture.grid.lattice
  rows = if lattice is :square { 1 } else { 2 }
  (tile, tile_pen) = scratch_canvas(frame.cell_width, rows * frame.row_height)
  tile_pen.fill_style = "{ground}"
  tile_pen.fill_rect(0, 0, tile.width, tile.height)
  tile_pen.translate(tile.width / 2, tile.height / 2)
  tile_pen.scale(frame.cell_width, frame.cell_height(lattice))
  for point in [Point { x: 0, y: 0 }] + lattice.neighbors_of_middle() {
    paint_bead(tile_pen, lattice.position_of(point))
  }

  fill_with_tile(pen, frame, tile)
  cover_stray_beads(pen, frame, design, picture)
}

// The tile also shines on the empty places just inside the rim, which would pass for black beads.
fn cover_stray_beads(
  pen: CanvasRenderingContext2D,
  frame: Frame,
  design: Design,
  picture: Picture,
) {
  pen.save()
  pen.scale(frame.cell_width, frame.cell_height(design.lattice))
  pen.fill_style = "{ground}"
  for at in empty_places(design, picture) {
    pen.begin_path()
    pen.arc(at.x, at.y, 0.5, 0, tau)
    pen.fill()
  }

  pen.restore()
}

// The places outside the outline that are near enough for some of a bead to show. The rim is
// farthest out at a triangle's corners, where that's under three cells.
fn empty_places(design: Design, picture: Picture) -> List<Position> {
  lattice = design.lattice
  reach = design.radius + 4
  rows = (F64(reach) / lattice.row_height()).to_int_clamped()
  var places = List<Position>()
  for y in -rows..=rows {
    middle = if lattice is :square { 0 } else { -y / 2 }
    for x in middle - reach..=middle + reach {
      at = lattice.position_of(Point { x, y })
      if picture.at(Point { x, y }) is none and design.outline.covers(at, design.extent() + 3.0) {
        places.push(at)
      }
    }
  }

  places
}

fn paint_bead(pen: OffscreenCanvasRenderingContext2D, at: Position) {
  light = pen.create_radial_gradient(at.x - 0.15, at.y - 0.18, 0.02, at.x, at.y, 0.5)
  light.add_color_stop(0, "rgb(255 255 255 / 0.75)")
  light.add_color_stop(0.22, "rgb(255 255 255 / 0.14)")
  light.add_color_stop(0.55, "rgb(0 0 0 / 0)")
  light.add_color_stop(1, "rgb(0 0 0 / 0.42)")

  pen.begin_path()
  pen.arc(at.x, at.y, 0.49, 0, tau)
  pen.global_composite_operation = :destination_out
  pen.fill_style = "black"
  pen.fill()
  pen.global_composite_operation = :source_over
  pen.fill_style = light
  pen.fill()
}

// A gold wire runs between any two cells that hold different numbers of grains.
pub fn paint_wires(pen: CanvasRenderingContext2D, frame: Frame, picture: Picture) {
  lattice = picture.grid.lattice
  steps = lattice.neighbors_of_middle()[..lattice.neighbor_count / 2].list()
  reach = picture.grid.reach

  pen.save()
  pen.scale(frame.cell_width, frame.cell_height(lattice))
  pen.stroke_style = "#c49a48"
  pen.line_width = 0.13
  pen.line_cap = :square

  // A canvas strokes many short paths much faster than one long one.
  for y in -reach..=reach {
    pen.begin_path()
    for x in -reach..=reach {
      here = picture.at(Point { x, y })
      for step in steps {
        if here != picture.at(Point { x, y }.plus(step)) {
          trace_wall(pen, lattice, Point { x, y }, step)
        }
      }
    }

    pen.stroke()
  }

  pen.restore()
}

// The side that a cell shares with the one that's a step away.
fn trace_wall(pen: CanvasRenderingContext2D, lattice: Lattice, point: Point, step: Point) {
  (from, out) = (lattice.position_of(point), lattice.position_of(step))
  (x, y) = (from.x + out.x / 2.0, from.y + out.y / 2.0)
  half = if lattice is :square { 0.5 } else { 0.27 }
  pen.move_to(x - half * out.y, y + half * out.x)
  pen.line_to(x + half * out.y, y - half * out.x)
}

// Paints every cell in its color. There can be 66,000 of them, which is too many shapes for one
// frame. So each is one pixel of a small image, which the canvas enlarges.
import browser
import colors { Color }
import ../rules/enamel { Enamel }
import ../rules/grid { Grid }
import ../rules/lattice { Point }
import ../rules/picture { Picture }
import ./frame { Frame }

// This shows between the outermost cells and the rim.
pub const ground = colors.rgb(0x17, 0x12, 0x0e)

// A cell that has yet to topple glows.
const molten = colors.rgb(0xff, 0xb8, 0x5c)

pub fn cell_colors(picture: Picture, enamel: Enamel, lit: [Bool]?) -> List<Color> {
  lattice = picture.grid.lattice
  List.filled_by(picture.grains.size, cell => {
    if not picture.is_inside[cell] { return ground }
    grains = picture.grains[cell]
    color = if grains < lattice.neighbor_count { enamel.color(lattice, grains) } else { molten }
    if lit is some(is_lit) and not is_lit[cell] { dimmed(color) } else { color }
  })
}

fn dimmed(color: Color) -> Color {
  colors.rgb(color.red() / 4, color.green() / 4, color.blue() / 4)
}

// The pen's origin has to be the middle of the canvas.
pub fn paint_cells(pen: CanvasRenderingContext2D, frame: Frame, grid: Grid, shades: [Color]) {
  pen.save()
  pen.image_smoothing_enabled = false
  match grid.lattice {
    :square => paint_rows(pen, frame, grid, shades, first: 0, step: 1)
    :hexagonal => {
      // The odd rows are painted twice as tall. Then holes are cut for the even rows' hexagons, and
      // those are painted from behind.
      paint_rows(pen, frame, grid, shades, first: 1, step: 2)
      pen.global_composite_operation = :destination_out
      fill_with_tile(pen, frame, hexagon_tile(frame))
      pen.global_composite_operation = :destination_over
      paint_rows(pen, frame, grid, shades, first: 0, step: 2)
    }
  }

  pen.restore()
}

// Paints the row `first`, and every `step`th one above and below it, as rectangles that meet.
fn paint_rows(
  pen: CanvasRenderingContext2D,
  frame: Frame,
  grid: Grid,
  shades: [Color],
  first: Int,
  step: Int,
) {
  reach = frame.width / (2 * frame.cell_width) + 2
  var pixels = List<u8>()
  for row in -reach..=reach {
    shift = if grid.lattice is :hexagonal { row } else { 0 }
    for column in -reach..=reach {
      cell = grid.cell_at(Point { x: column - shift, y: first + row * step })
      color = cell.map(it => shades[it]) else ground
      pixels.extend([color.red(), color.green(), color.blue(), 255])
    }
  }

  side = 2 * reach + 1
  (width, height) = (side * frame.cell_width, side * step * frame.row_height)
  (left, top) = ((first * frame.cell_width - width) / 2, first * frame.row_height - height / 2)
  pen.draw_image(image_of(pixels, side), left, top, width, height)
}

fn image_of(pixels: [u8], side: Int) -> OffscreenCanvas {
  (image, pen) = scratch_canvas(side, side)
  pen.put_image_data(ImageData(Uint8ClampedArray(pixels), side, side), 0, 0)
  image
}

// One hexagon, in a tile that's two rows tall.
fn hexagon_tile(frame: Frame) -> OffscreenCanvas {
  (tile, pen) = scratch_canvas(frame.cell_width, 2 * frame.row_height)
  pen.scale(F64(frame.cell_width) / 2.0, F64(frame.row_height) / 3.0)
  for (x, y) in [(1, 1), (2, 2), (2, 4), (1, 5), (0, 4), (0, 2)] { pen.line_to(x, y) }
  pen.fill()
  tile
}

// Covers the canvas with copies of the tile, one of which is centered on the middle cell.
pub fn fill_with_tile(pen: CanvasRenderingContext2D, frame: Frame, tile: OffscreenCanvas) {
  pen.save()
  pen.translate(tile.width / 2, tile.height / 2)
  pen.fill_style = pen.create_pattern(tile, "repeat") else panic("a tile has some pixels")
  pen.fill_rect(-frame.width, -frame.height, 2 * frame.width, 2 * frame.height)
  pen.restore()
}

pub fn scratch_canvas(
  width: Int,
  height: Int,
) -> (OffscreenCanvas, OffscreenCanvasRenderingContext2D) {
  canvas = OffscreenCanvas(width, height)
  (canvas, canvas.get_context("2d") else panic("a new canvas has a 2D context"))
}

// Paints a whole medallion: its rim, its cells and their finish.
import browser
import ../rules/design { Design }
import ../rules/picture { Picture }
import ../rules/piece { Piece }
import ./cells { cell_colors, paint_cells, scratch_canvas }
import ./finishes { paint_beads, paint_wires }
import ./frame { Frame, half_span, rim_edge, rim_width }

const golds = ["#f7e3a1", "#b98a35", "#f1d488", "#8a6222", "#d9b35e", "#6e4c19"]

// Resizes the canvas to at least `side` pixels, and paints the picture that the piece has grown.
// With `lit`, the cells that it doesn't mark are dimmed.
pub fn paint(
  canvas: HTMLCanvasElement,
  side: Int,
  piece: Piece,
  picture: Picture,
  lit: [Bool]? = none,
) {
  frame = Frame(piece.design, side)
  canvas.width = frame.width
  canvas.height = frame.height
  pen = canvas.get_context("2d") else return
  pen.translate(frame.width / 2, frame.height / 2)

  trace_rim(pen, frame, piece.design)
  paint_rim(pen, frame, piece.design)
  pen.clip()
  paint_cells(pen, frame, picture.grid, cell_colors(picture, piece.enamel, lit))
  match piece.finish {
    :smooth => {}
    :beads => paint_beads(pen, frame, piece.design, picture)
    // Wires take too long to draw at every frame.
    :cloisonne => if picture.is_at_rest { paint_wires(pen, frame, picture) }
  }
}

// An image that's exactly `side` pixels each way, which is shrunk from a larger painting.
pub fn square_image(side: Int, piece: Piece, picture: Picture) -> OffscreenCanvas {
  larger = document.create_element("canvas")
  paint(larger, side + side / 4, piece, picture)
  (image, pen) = scratch_canvas(side, side)
  pen.image_smoothing_quality = :high
  pen.draw_image(larger, 0, 0, side, side)
  image
}

fn trace_rim(pen: CanvasRenderingContext2D, frame: Frame, design: Design) {
  (across, down) = (F64(frame.cell_width), frame.cell_height(design.lattice))
  pen.begin_path()
  for position in rim_edge(design) { pen.line_to(position.x * across, position.y * down) }
  pen.close_path()
}

// The cells will cover the inner half of each stroke.
fn paint_rim(pen: CanvasRenderingContext2D, frame: Frame, design: Design) {
  gold = pen.create_linear_gradient(
    -frame.width / 3,
    -frame.height / 2,
    frame.width / 3,
    frame.height / 2,
  )
  for i, color in golds { gold.add_color_stop(F64(i) / F64(golds.size - 1), color) }

  width = 2.0 * rim_width(design) * F64(frame.cell_width)
  pen.line_join = :round
  for (share, shade) in [
    (1.0, "rgb(60 35 0 / 0.45)"),
    (0.8, "rgb(255 245 210 / 0.2)"),
    (0.34, "rgb(50 28 0 / 0.6)"),
    (0.2, "transparent"),
  ] {
    pen.line_width = share * width
    pen.stroke_style = gold
    pen.stroke()
    pen.stroke_style = shade
    pen.stroke()
  }
}

// A small likeness of a piece, for the gallery and the lists Set aside and Beading.
import browser
import ../paint/medallion { square_image }
import ../rules/editing
import ../rules/kiln { Kiln }
import ../rules/picture { Picture }
import ../rules/piece { Piece }

const largest_radius = 36
const side = 100

pub data Thumbnail { piece: Piece, picture: Picture }

// This topples the sand until it rests, so it's for a worker.
pub fn Thumbnail.of(full: Piece) -> Thumbnail {
  design = editing.scaled(full.design, min(full.design.radius, largest_radius))
  var kiln = Kiln(design, :wedge)
  loop {
    picture = kiln.fire(100_000_000)
    if picture.is_at_rest {
      return Thumbnail { piece: Piece { ..full, design, finish: :smooth }, picture }
    }
  }
}

// It keeps its place while the thumbnail is still growing.
pub view Likeness(thumbnail: Thumbnail?) {
  <span class="likeness">
    if thumbnail is some(small) {
      <canvas
        aria-hidden="true"
        width={side}
        height={side}
        on.mount={show(element, small)}
      ></canvas>
    }
  </span>
}

fn show(canvas: HTMLCanvasElement, small: Thumbnail) {
  pen = canvas.get_context("2d") else return
  pen.draw_image(square_image(side, small.piece, small.picture), 0, 0)
}

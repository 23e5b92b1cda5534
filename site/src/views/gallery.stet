// Small pictures of the examples, to start from.
import browser
import icons { Icon }
import worker
import ../paint/medallion { square_image }
import ../rules/editing
import ../rules/examples { Example, surprise }
import ../rules/kiln { Kiln }
import ../rules/picture { Picture }
import ../rules/piece { Piece }
import ../studio

const thumbnail_radius = 36
const thumbnail_side = 100

data Thumbnail { piece: Piece, picture: Picture }

pub view Gallery() {
  var thumbnails: List<Thumbnail> = []

  task grow_thumbnails {
    @thumbnails = await worker.run(() => Example.all.map(thumbnail_of)) else []
  }

  fn show_surprise() {
    seed = u32(Random.below(1 << 32))
    studio.browse(surprise(seed, studio.layout.radius, studio.current.finish))
  }

  <div class="gallery" role="group" aria-label="Examples">
    for i, example in Example.all key i {
      <button
        class="plain"
        aria-pressed={studio.current == example.piece()}
        on.click={studio.browse(example.piece())}
      >
        <span class="thumbnail">
          if @thumbnails.get(i) is some(small) {
            <canvas
              aria-hidden="true"
              width={thumbnail_side}
              height={thumbnail_side}
              on.mount={show(element, small)}
            ></canvas>
          }
        </span>
        {example.label}
      </button>
    }
    <button class="plain" on.click={show_surprise()}>
      <span class="thumbnail dice"><Icon name={icons.dices}/></span>
      "Surprise me"
    </button>
  </div>
}

fn show(canvas: HTMLCanvasElement, small: Thumbnail) {
  pen = canvas.get_context("2d") else return
  pen.draw_image(square_image(thumbnail_side, small.piece, small.picture), 0, 0)
}

fn thumbnail_of(example: Example) -> Thumbnail {
  full = example.piece()
  design = editing.scaled(full.design, min(full.design.radius, thumbnail_radius))
  var oven = Kiln(design, :wedge)
  Thumbnail { piece: Piece { ..full, design, finish: :smooth }, picture: oven.fire(100_000_000) }
}

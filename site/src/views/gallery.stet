// Small pictures of the examples, to start from.
import icons { Icon }
import worker
import ../rules/examples { Example, surprise }
import ../studio
import ./thumbnail { Likeness, Thumbnail }

pub view Gallery() {
  var thumbnails: List<Thumbnail> = []

  task grow_thumbnails {
    @thumbnails =
      await worker.run(() => Example.all.map(example => Thumbnail.of(example.piece()))) else []
  }

  fn show_surprise() {
    seed = u32(Random.below(1 << 32))
    studio.browse(surprise(seed, studio.design.radius, studio.current.finish))
  }

  <div class="gallery" role="group" aria-label="Examples">
    for i, example in Example.all key i {
      <button
        class="plain"
        aria-pressed={studio.current == example.piece()}
        on.click={studio.browse(example.piece())}
      >
        <Likeness thumbnail={@thumbnails.get(i)}/>
        {example.label}
      </button>
    }
    <button class="plain" on.click={show_surprise()}>
      <span class="dice"><Icon name={icons.dices}/></span>
      "Surprise me"
    </button>
  </div>
}

// Lists the pieces that were set aside, latest first.
import worker
import ../keeping
import ../rules/piece { Piece }
import ../studio
import ./thumbnail { Likeness, Thumbnail }

pub view ShelfPanel() {
  live others = keeping.aside.filter(piece => piece != studio.current).reversed()

  if not @others.is_empty() {
    <section class="shelf" aria-labelledby="shelf" tabindex="-1">
      <header>
        <h2 id="shelf">"Set aside"</h2>
        <p>{@others.size.with_noun("piece", "pieces")}</p>
      </header>
      <ul>
        // The key gives each piece its own buttons, so a double click can't discard two.
        for piece in @others key piece { <Row piece={piece}/> }
      </ul>
    </section>
  }
}

view Row(piece: Piece) {
  var small: Thumbnail? = none

  task grow_thumbnail {
    full = piece
    @small = await worker.run(() => Thumbnail.of(full))
  }

  <li>
    <Likeness thumbnail={@small}/>
    <div role="group" aria-label={describe(piece)}>
      <p>{describe(piece)}</p>
      <footer>
        <button class="small" on.click={studio.bring_back(piece)}>"Bring it back"</button>
        <button class="small ghost" on.click={keeping.discard(piece)}>"Discard it"</button>
      </footer>
    </div>
  </li>
}

fn describe(piece: Piece) -> Text {
  design = piece.design
  heaps = design.heaps.size.with_noun("heap", "heaps")
  "{design.outline.label}, size {design.radius}, {heaps}"
}

// Offers back a piece that was set aside, one at a time.
import ../keeping
import ../rules/piece { Piece }
import ../studio

pub view ShelfPanel() {
  live others = keeping.aside.filter(piece => piece != studio.current)

  if @others.first() is some(piece) {
    <section class="shelf" aria-labelledby="shelf" tabindex="-1">
      <h2 id="shelf">"Set aside"</h2>
      <p>
        "You have another medallion: {describe(piece)}."
        if @others.size > 1 { " It's the oldest of {@others.size}." }
      </p>
      <footer>
        <button class="small" on.click={studio.bring_back(piece)}>"Bring it back"</button>
        // The key makes this a new button for each piece, so a double click can't discard two.
        <button class="small ghost" key={@others.size} on.click={keeping.discard(piece)}>
          "Discard it"
        </button>
      </footer>
    </section>
  }
}

fn describe(piece: Piece) -> Text {
  design = piece.design
  heaps = design.heaps.size.with_noun("heap", "heaps")
  "{design.outline.label}, size {design.radius}, {heaps}"
}

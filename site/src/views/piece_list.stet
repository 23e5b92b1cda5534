// A panel that lists pieces, each with a likeness and its own buttons.
import icons { Icon }
import worker
import ../rules/piece { Piece }
import ./thumbnail { Likeness, Thumbnail }

const rows_shown = 3

// A phone shows no scroll bar, so the header says when there are more.
pub view PieceList(title: Str, count: Int, children: view(), ...section) {
  <section class.long={count > rows_shown} aria-label={title} tabindex="-1" ...>
    <header>
      <h2>{title}</h2>
      <p>
        {count.with_noun("piece", "pieces")}
        if count > rows_shown { ", scroll for more" <Icon name={icons.chevrons_down}/> }
      </p>
    </header>
    <ul>children()</ul>
  </section>
}

// The children are its buttons. It needs the piece as its key, since it grows its likeness once.
pub view PieceRow(piece: Piece, children: view(), note: Str = "") {
  var small: Thumbnail? = none

  task grow_thumbnail {
    full = piece
    @small = await worker.run(() => Thumbnail.of(full))
  }

  <li>
    <Likeness thumbnail={@small}/>
    <div role="group" aria-label={piece.description()}>
      <p>{piece.description()}</p>
      if not note.is_empty() { <p class="note">{note}</p> }
      <footer>children()</footer>
    </div>
  </li>
}

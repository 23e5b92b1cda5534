// What the browser holds for all of her tabs. A tab whose writes fail goes on as if they had
// worked, so it has to fit what it wants stored to whatever the others store meanwhile.
import ./examples { is_example }
import ./piece { Piece }
import ./shelf { Change, Showing, with_added }

// `is_look` is about the saved piece. It's how one tab learns that another has made a look hers.
pub data Stored { saved: Piece, is_look: Bool, aside: List<Piece> }

pub fn Stored.has(self, piece: Piece) -> Bool { @saved == piece or @aside.has(piece) }

// What has to be stored once this tab has made the change.
pub fn Stored.after(self, change: Change, last_saved: Showing) -> Stored {
  claim result.saved == change.to.piece

  // It loses only the piece that she's editing, an example, or a look that this tab saved.
  claim every piece: Piece {
    not @has(piece)
      or result.has(piece)
      or (change.kind is :editing and piece == change.from.piece and not change.from.is_twin)
      or (piece == @saved and is_example(piece))
      or (piece == @saved and piece == last_saved.piece and not last_saved.is_hers())
  }

  aside = with_added(@aside, change.displaced(@saved, last_saved))
  Stored {
    saved: change.to.piece,
    is_look: not change.to.is_hers(),
    aside: aside.filter(piece => not change.releases(piece)),
  }
}

// This is the newest that's stored. The tab last read `earlier`, and wanted `mine` in its place. If
// another tab has saved since, it's as if this tab's piece had been saved first, and then set
// aside.
pub fn Stored.with_unsaved(self, earlier: Stored, take mine: Stored) -> Stored {
  // Nothing is lost that another tab has saved, made hers or set aside since.
  claim if @saved != earlier.saved or @is_look != earlier.is_look { result.saved == @saved }
  claim every piece in @aside {
    result.aside.has(piece) or (earlier.aside.has(piece) and not mine.aside.has(piece))
  }

  // Nor is a piece of hers that this tab has yet to store.
  claim every piece in mine.aside { earlier.aside.has(piece) or result.aside.has(piece) }
  claim mine.is_look or mine.saved == earlier.saved or result.has(mine.saved)

  // A piece that either tab has taken off the list stays off, unless it's this tab's on show.
  claim every piece in earlier.aside {
    (@aside.has(piece) and mine.aside.has(piece))
      or piece == mine.saved
      or not result.aside.has(piece)
  }

  if self == earlier { return mine }
  kept = @aside.filter(piece => mine.aside.has(piece) or not earlier.aside.has(piece))
  var added = mine.aside.filter(piece => not earlier.aside.has(piece))
  if (@saved, @is_look) == (earlier.saved, earlier.is_look) {
    return Stored { ..mine, aside: with_added(kept, added) }
  }

  if not mine.is_look and mine.saved != earlier.saved { added.push(mine.saved) }
  Stored { ..self, aside: with_added(kept, added) }
}

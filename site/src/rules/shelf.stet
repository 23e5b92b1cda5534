// The browser saves one piece. An example, a link or a second tab can put another in its place, and
// that would erase her work. It's set aside instead.
import ./examples { is_example }
import ./piece { Piece }

// A piece on show, as Undo keeps it.
pub data Showing {
  piece: Piece,

  // A look came from the gallery or from a link, and she hasn't changed it. It needn't be kept.
  is_look: Bool = false,

  // Her work has brought a twin to match a piece that she was already keeping, which it mustn't use
  // up. In storage, a twin is a saved piece that's also set aside.
  is_twin: Bool = false,
}

// An example is never hers, however she came to it.
pub fn Showing.is_hers(self) -> Bool { not @is_look and not is_example(@piece) }

// Undoing or redoing a step is the same kind of change as that step was. A retry stays on the piece
// that couldn't be saved.
pub type ChangeKind = editing | browsing | bringing_back | retrying

pub data Change { kind: ChangeKind, from: Showing, to: Showing }

// The pieces that have to be set aside before the change replaces `saved`. `last_saved` is what
// this tab last knew to be saved, which is another piece if some other tab has saved since.
pub fn Change.displaced(self, saved: Piece, last_saved: Showing) -> List<Piece> {
  claim every piece in result {
    (piece == saved or piece == @from.piece) and not is_example(piece)
  }

  // Looking at something else sets her own piece aside.
  claim if @kind is :browsing and @from.is_hers() and @from.piece != @to.piece {
    result.last() == @from.piece
  }

  // Unless it's the very piece that she's editing, what's saved is only dropped if it isn't hers.
  claim result.has(saved)
    or saved == @to.piece
    or (@kind is :editing and saved == @from.piece)
    or is_example(saved)
    or (saved == last_saved.piece and last_saved.is_look)

  // Going on from one look to the next sets nothing aside.
  claim if @kind is :browsing and @from.is_look and last_saved == @from {
    saved != @from.piece or result.is_empty()
  }

  is_passed_over =
    @kind is not :bringing_back and saved == last_saved.piece and not last_saved.is_hers()
  var pieces = List<Piece>()
  if not (is_example(saved) or is_passed_over or @releases(saved)) { pieces.push(copy saved) }

  // Bringing a piece back clears Undo, so it leaves one that's on show without being the saved one.
  is_left = @kind is :browsing or (@kind is :bringing_back and @from.piece != last_saved.piece)
  if is_left and @from.is_hers() { pieces.push(@from.piece) }
  pieces
}

// Whether the piece leaves the list once the change is saved.
pub fn Change.releases(self, piece: Piece) -> Bool {
  claim if result {
    piece == @to.piece or (@kind is :editing and piece == @from.piece)
  }

  claim if result {
    not (if piece == @to.piece { @to.is_twin } else { @from.is_twin }) or is_example(piece)
  }

  if piece == @to.piece {
    return (@to.is_hers() and not @to.is_twin) or is_example(piece)
  }

  @kind is :editing and piece == @from.piece and not @from.is_twin
}

// The list, oldest first, once these pieces have been set aside in turn.
pub fn with_added(aside: [Piece], pieces: [Piece]) -> List<Piece> {
  claim every piece: Piece { result.has(piece) == (aside.has(piece) or pieces.has(piece)) }
  claim every piece: Piece { result.count(other => other == piece) <= 1 }
  claim pieces.is_empty() or result.last() == pieces.last()

  var kept = List<Piece>()
  for piece in aside.list() + pieces {
    kept.retain(other => other != piece)
    kept.push(piece)
  }

  kept
}

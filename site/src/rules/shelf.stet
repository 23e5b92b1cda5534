// The browser saves one piece. A link or a second tab can be showing another, so a change there
// would erase work that it knows nothing of. That work is set aside instead.
import ./piece { Piece }

// What's set aside, oldest first, once `from` has been changed into `to`, which replaces `saved`.
pub fn after_saving(aside: [Piece], saved: Piece?, from: Piece, to: Piece) -> List<Piece> {
  claim every piece: Piece {
    result.has(piece) == ((aside.has(piece) or saved == piece) and piece != from and piece != to)
  }

  var kept = aside.list()
  if saved is some(piece) and not kept.has(piece) { kept.push(piece) }
  kept.filter(piece => piece != from and piece != to)
}

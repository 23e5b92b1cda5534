// Keeps the latest piece in the browser, and passes pieces on in links.
import browser
import router
import storage
import widgets/toasts
import ./rules/examples { Example }
import ./rules/piece { Piece }
import ./rules/shelf

const parameter = "medallion"

live saved = storage.slot("piece", Example.rose_window.piece())
live shelved = storage.slot("set aside", List<Piece>())

pub live aside = @shelved.value

// A link's piece is only looked at. It doesn't replace the saved one until it's changed.
pub fn opening_piece() -> Piece { linked_piece() else @saved.value }

// Saves `to`, which was made from `from`. Any other piece that it would replace is set aside.
pub fn save(from: Piece, to: Piece) {
  @saved.read_again()
  replaced = @saved.found
  @shelved.change(it => it = shelf.after_saving(it, replaced, from, to))

  // With no room to set another piece aside, it's this change that goes unsaved. The slot says so.
  if @shelved.has_failed and replaced != from { return }
  @saved.set(to)

  // Otherwise a reload would go back to the link's piece.
  if router.query(parameter) is not none { router.replace("./") }
}

pub fn discard(piece: Piece) { @shelved.change(it => it.retain(other => other != piece)) }

fn linked_piece() -> Piece? { Piece.from_code(try router.query(parameter)) }

task report_broken_link {
  if router.query(parameter) is not none and linked_piece() is none {
    toasts.show(
      "That link is damaged, so its medallion couldn't be opened.",
      kind: :error,
      duration: 0s,
    )
  }
}

pub action copy_link(piece: Piece) {
  skip if running

  link = "{window.location.origin}{window.location.pathname}?{parameter}={piece.code()}"
  if await Clipboard.write(link) {
    toasts.show("A link to this medallion has been copied.", kind: :success)
  } else {
    toasts.show("This browser wouldn't copy the link.", kind: :error)
  }
}

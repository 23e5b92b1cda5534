// Passes a whole piece on in the page's address.
import browser
import router
import widgets/toasts
import ../rules/piece { Piece }

const parameter = "medallion"

pub fn linked_piece() -> Piece? { Piece.from_code(try router.query(parameter)) }

// Takes any link out of the address, so that a reload opens the saved piece.
pub fn leave() {
  if router.query(parameter) is not none { router.replace("./") }
}

task report_broken_link {
  if router.query(parameter) is not none and linked_piece() is none {
    toasts.show(
      "That link is damaged, so its medallion couldn't be opened.",
      kind: :error,
      duration: 0s,
    )
  }
}

pub action copy_link(piece: Piece) {
  skip if running

  link = "{window.location.origin}{window.location.pathname}?{parameter}={piece.code()}"
  if await Clipboard.write(link) {
    toasts.show("A link to this medallion has been copied.", kind: :success)
  } else {
    toasts.show("This browser wouldn't copy the link.", kind: :error)
  }
}

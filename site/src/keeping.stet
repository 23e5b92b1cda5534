// Keeps the latest piece in the browser, and passes pieces on in links.
import browser
import crc
import router
import storage
import widgets/toasts
import ./rules/examples { Example }
import ./rules/piece { Piece }
import ./rules/shelf { Change, Origin, Showing }

const parameter = "medallion"

// A surprise is hers once a page has opened with it. This key tells the tab that made it.
const opened_key = "opened"

live saved = storage.slot("piece", Example.rose_window.piece())
live shelved = storage.slot("set aside", List<Piece>())

// What this tab last knew to be saved.
var last_saved = Showing { piece: @saved.value, origin: :storage }

// Two stored pieces are read as the same one if they differ only in transparency.
pub live aside = shelf.with_added([], @shelved.value)

// A link's piece is only looked at. It doesn't replace the saved one until it's changed. But a link
// to a piece that she's keeping opens it as hers.
pub fn opening() -> Showing {
  piece = linked_piece() else @saved.value
  origin: Origin = if is_kept(piece) { :storage } else { :link }
  Showing { piece, origin, is_twin: piece == @saved.value and @aside.has(piece) }
}

pub fn is_kept(piece: Piece) -> Bool { @saved.value == piece or @aside.has(piece) }

task mark_opened {
  if @saved.found is some(piece) and opening().piece == piece {
    _ = Storage.set(:local, opened_key, checksum(piece))
  }
}

fn checksum(piece: Piece) -> Text { "{crc.crc32(0, piece.code())}" }

// Any of these writes can fail, so a piece is stored in its new place before it leaves the old.
pub fn save(change: Change) {
  if Storage.get(:local, opened_key) == checksum(@last_saved.piece) {
    @last_saved.origin = :storage
  }

  @saved.read_again()
  displaced = change.displaced(@saved.value, @last_saved)
  @shelved.change(it => it = shelf.with_added(it, displaced))

  // With no room to set a piece aside, it's this change that goes unsaved. The slot says so.
  if @shelved.has_failed and not displaced.is_empty() { return }
  @saved.set(change.to.piece)
  @last_saved = change.to
  if not @saved.has_failed {
    @shelved.change(it => it.retain(piece => not change.releases(piece)))
  }

  // Otherwise a reload would go back to the link's piece.
  if router.query(parameter) is not none { router.replace("./") }
}

pub fn discard(piece: Piece) { @shelved.change(it => it.retain(other => other != piece)) }

fn linked_piece() -> Piece? { Piece.from_code(try router.query(parameter)) }

task report_broken_link {
  if router.query(parameter) is not none and linked_piece() is none {
    toasts.show(
      "That link is damaged, so its medallion couldn't be opened.",
      kind: :error,
      duration: 0s,
    )
  }
}

pub action copy_link(piece: Piece) {
  skip if running

  link = "{window.location.origin}{window.location.pathname}?{parameter}={piece.code()}"
  if await Clipboard.write(link) {
    toasts.show("A link to this medallion has been copied.", kind: :success)
  } else {
    toasts.show("This browser wouldn't copy the link.", kind: :error)
  }
}

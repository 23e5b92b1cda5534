// Keeps the latest piece in the browser, and passes pieces on in links.
import browser
import crc
import router
import storage
import widgets/toasts
import ./rules/examples { Example }
import ./rules/piece { Piece }
import ./rules/shelf { Change, Move, Origin, Showing }

const parameter = "medallion"

// This has the saved piece's checksum for as long as that's only a look, such as a surprise. To
// make the piece hers a tab removes it, which needs no room.
const look_key = "look"

live saved = storage.slot("piece", Example.rose_window.piece())
live shelved = storage.slot("set aside", List<Piece>())
live other_tabs = storage.watch("", on.outside_change: catch_up())

// What this tab last knew to be saved.
var last_saved = Showing { piece: @saved.value, origin: :storage }

// Pieces that have become hers, though this tab may have first shown them as looks.
var adopted = Set<Piece>()

// Two stored pieces are read as the same one if they differ only in transparency.
pub live aside = shelf.with_added([], @shelved.value)

// A link's piece is only looked at. It doesn't replace the saved one until it's changed. But a link
// to a piece that she's keeping opens it as hers.
pub fn opening() -> Showing {
  piece = linked_piece() else @saved.value
  origin: Origin = if is_kept(piece) { :storage } else { :link }
  Showing { piece, origin, is_twin: piece == @saved.value and @aside.has(piece) }
}

pub fn is_kept(piece: Piece) -> Bool { @saved.value == piece or @aside.has(piece) }

task adopt_opened {
  if opening().piece == @saved.value { _ = Storage.set(:local, look_key, none) }
}

fn checksum(piece: Piece) -> Text { "{crc.crc32(0, piece.code())}" }

fn catch_up() {
  @saved.read_again()
  is_hers = Storage.get(:local, look_key) != checksum(@saved.value)
  is_news = @saved.value != @last_saved.piece or not @last_saved.is_own()
  if is_hers and is_news { _ = @adopted.add(@saved.value) }
}

fn as_it_stands(showing: Showing) -> Showing {
  if @adopted.has(showing.piece) { Showing { ..showing, origin: :storage } } else { showing }
}

// Any of these writes can fail, so a piece is stored in its new place before it leaves the old.
pub fn save(move: Move, from: Showing, to: Showing) {
  catch_up()

  // It may have become hers while this tab slept, and Undo will be all that holds it.
  if move is :editing and @aside.has(from.piece) { _ = @adopted.add(from.piece) }
  change = Change { move, from: as_it_stands(from), to: as_it_stands(to) }
  displaced = change.displaced(@saved.value, as_it_stands(@last_saved))
  @shelved.change(it => it = shelf.with_added(it, displaced))

  // With no room to set a piece aside, it's this change that goes unsaved. The slot says so.
  if @shelved.has_failed and not displaced.is_empty() { return }
  @saved.set(change.to.piece)
  @last_saved = change.to
  if not @saved.has_failed {
    _ = Storage.set(:local, look_key, if change.to.is_own() { none } else { checksum(to.piece) })
    @shelved.change(it => it.retain(piece => not change.releases(piece)))
  }

  // Otherwise a reload would go back to the link's piece.
  if router.query(parameter) is not none { router.replace("./") }
}

pub fn discard(piece: Piece) { @shelved.change(it => it.retain(other => other != piece)) }

fn linked_piece() -> Piece? { Piece.from_code(try router.query(parameter)) }

task report_broken_link {
  if router.query(parameter) is not none and linked_piece() is none {
    toasts.show(
      "That link is damaged, so its medallion couldn't be opened.",
      kind: :error,
      duration: 0s,
    )
  }
}

pub action copy_link(piece: Piece) {
  skip if running

  link = "{window.location.origin}{window.location.pathname}?{parameter}={piece.code()}"
  if await Clipboard.write(link) {
    toasts.show("A link to this medallion has been copied.", kind: :success)
  } else {
    toasts.show("This browser wouldn't copy the link.", kind: :error)
  }
}

// Keeps the latest piece in the browser, and passes pieces on in links.
import browser
import crc
import json
import router
import storage
import widgets/toasts
import ./rules/examples { Example }
import ./rules/piece { Piece }
import ./rules/shelf { Change, Move, Origin, Showing }
import ./rules/stored { Stored }

const parameter = "medallion"
const saved_key = "piece"
const aside_key = "set aside"

// This has the saved piece's checksum for as long as that's only a look, such as a surprise. To
// make the piece hers a tab removes it, which needs no room.
const look_key = "look"

// These only write, and show the warning while either's last write has failed. A slot that has
// failed no longer reads what other tabs store.
live saved = storage.slot(saved_key, Example.rose_window.piece())
live shelved = storage.slot(aside_key, List<Piece>())
live other_tabs = storage.watch("", on.outside_change: catch_up())

var last_read = read_storage()

// What would be stored if all of this tab's writes had worked.
var wanted = read_storage()

// What this tab opened with as the saved piece, or has since saved or tried to.
var last_saved = Showing { piece: @wanted.saved, origin: :storage }
var is_unsaved = false

// Pieces that have become hers, though this tab may have first shown them as looks.
var adopted = Set<Piece>()

// Two stored pieces are read as the same one if they differ only in transparency.
pub live aside = shelf.with_added([], @wanted.aside)

fn read_storage() -> Stored {
  piece =
    json.try_decode<Piece>(Storage.get(:local, saved_key) else "") else Example.rose_window.piece()
  Stored {
    saved: piece,
    is_hers: Storage.get(:local, look_key) != checksum(piece),
    aside: json.try_decode<List<Piece>>(Storage.get(:local, aside_key) else "") else [],
  }
}

fn checksum(piece: Piece) -> Text { "{crc.crc32(0, piece.code())}" }

// A link's piece is only looked at. It doesn't replace the saved one until it's changed. But a link
// to a piece that she's keeping opens it as hers.
pub fn opening() -> Showing {
  piece = linked_piece() else @wanted.saved
  origin: Origin = if @wanted.has(piece) { :storage } else { :link }
  Showing { piece, origin, is_twin: piece == @wanted.saved and @wanted.aside.has(piece) }
}

task adopt_opened {
  if opening().piece == @wanted.saved { _ = Storage.set(:local, look_key, none) }
}

// A tab that's asleep hears nothing, so this also comes before every change.
fn catch_up() {
  newest = read_storage()
  is_news = newest.saved != @last_saved.piece or not @last_saved.is_own()
  if newest.is_hers and is_news { _ = @adopted.add(newest.saved) }
  @wanted = newest.with_unsaved(@last_read, @wanted)
  @last_read = newest
}

fn as_it_stands(showing: Showing) -> Showing {
  if @adopted.has(showing.piece) { Showing { ..showing, origin: :storage } } else { showing }
}

// Saves a step, and says whether it has come to a twin. What she's keeping may have changed since a
// step was recorded, so that's worked out afresh for Undo and Redo.
pub fn save(move: Move, from: Showing, to: Showing) -> Bool {
  catch_up()
  is_twin = (move is :editing or to.is_twin) and @wanted.has(to.piece)

  // It may have become hers while this tab slept, and Undo will be all that holds it.
  if move is :editing and @wanted.aside.has(from.piece) { _ = @adopted.add(from.piece) }
  store(move, from, Showing { ..to, is_twin })
  is_twin
}

fn store(move: Move, from: Showing, to: Showing) {
  change = Change { move, from: as_it_stands(from), to: as_it_stands(to) }
  @wanted = @wanted.after(change, as_it_stands(@last_saved))
  @last_saved = to
  @is_unsaved = true
  write()
  @last_read = if @is_unsaved or @shelved.has_failed { read_storage() } else { @wanted }
}

// Any of these writes can fail, so a piece is stored in its new place before it leaves the old.
fn write() {
  added = @wanted.aside.filter(piece => not @last_read.aside.has(piece))
  @shelved.set(@last_read.aside + copy added)

  // With no room to set a piece aside, it's this change that goes unsaved.
  if @shelved.has_failed { return }
  @saved.set(@wanted.saved)
  @is_unsaved = @saved.has_failed
  if @is_unsaved {
    // The piece that's still saved mustn't be left listed too, or it would open as a twin.
    @shelved.set(@last_read.aside + added.filter(piece => piece != @last_read.saved))
  } else {
    _ = Storage.set(:local, look_key, if @wanted.is_hers { none } else { checksum(@wanted.saved) })
    @shelved.set(@wanted.aside)
  }

  // Otherwise a reload would go back to the link's piece.
  if router.query(parameter) is not none { router.replace("./") }
}

pub fn discard(piece: Piece) {
  catch_up()
  @wanted.aside.retain(other => other != piece)

  // Until a change is saved, the rest of the stored list has to stay as it is.
  list = if @is_unsaved { @last_read.aside } else { @wanted.aside }
  @shelved.set(list.filter(other => other != piece))
  @last_read = read_storage()

  // That may have made room. An edit that changes nothing saves what's on show.
  if @is_unsaved { store(:editing, @last_saved, @last_saved) }
}

fn linked_piece() -> Piece? { Piece.from_code(try router.query(parameter)) }

task report_broken_link {
  if router.query(parameter) is not none and linked_piece() is none {
    toasts.show(
      "That link is damaged, so its medallion couldn't be opened.",
      kind: :error,
      duration: 0s,
    )
  }
}

pub action copy_link(piece: Piece) {
  skip if running

  link = "{window.location.origin}{window.location.pathname}?{parameter}={piece.code()}"
  if await Clipboard.write(link) {
    toasts.show("A link to this medallion has been copied.", kind: :success)
  } else {
    toasts.show("This browser wouldn't copy the link.", kind: :error)
  }
}

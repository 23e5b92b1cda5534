// Keeps the latest piece in the browser, and the ones that are set aside.
import storage
import ../rules/piece { Piece }
import ../rules/shelf { Change, Move, Showing }
import ./links
import ./slots { read_storage }

live other_tabs = storage.watch("", on.outside_change: catch_up())

var last_read = read_storage()

// What would be stored if all of this tab's writes had worked.
var wanted = read_storage()

// What this tab opened with as the saved piece, or has since saved or tried to.
var last_saved = Showing { piece: @wanted.saved }
var is_unsaved = false

// Pieces that have become hers, though this tab may have first shown them as looks.
var adopted = Set<Piece>()

// Two stored pieces are read as the same one if they differ only in transparency.
pub live aside = shelf.with_added([], @wanted.aside)

// A link's piece is only looked at. It doesn't replace the saved one until it's changed. But a link
// to a piece that she's keeping opens it as hers.
pub fn opening() -> Showing {
  piece = links.linked_piece() else @wanted.saved
  is_look = not @wanted.has(piece)
  Showing { piece, is_look, is_twin: piece == @wanted.saved and @wanted.aside.has(piece) }
}

task adopt_opened {
  if opening().piece == @wanted.saved { slots.make_saved_piece_hers() }
}

// A tab that's asleep hears nothing, so this also comes before every change.
fn catch_up() {
  newest = read_storage()
  is_news = newest.saved != @last_saved.piece or not @last_saved.is_hers()
  if not newest.is_look and is_news { _ = @adopted.add(newest.saved) }
  @wanted = newest.with_unsaved(@last_read, @wanted)
  @last_read = newest
}

fn as_it_stands(showing: Showing) -> Showing {
  Showing { ..showing, is_look: showing.is_look and not @adopted.has(showing.piece) }
}

// Saves a step, and says whether it has come to a twin. What she's keeping may have changed since a
// step was recorded, so that's worked out afresh for Undo and Redo.
pub fn save(move: Move, from: Showing, to: Showing) -> Bool {
  catch_up()
  is_twin = (move is :editing or to.is_twin) and @wanted.has(to.piece)

  // It may have become hers while this tab slept, and Undo will be all that holds it.
  if move is :editing and @wanted.aside.has(from.piece) { _ = @adopted.add(from.piece) }
  store(move, from, Showing { ..to, is_twin })
  is_twin
}

fn store(move: Move, from: Showing, to: Showing) {
  change = Change { move, from: as_it_stands(from), to: as_it_stands(to) }
  @wanted = @wanted.after(change, as_it_stands(@last_saved))
  @last_saved = to
  written = slots.write(@wanted, @last_read)
  if written is not :nothing { links.leave() }
  @is_unsaved = written is :nothing | :additions
  @last_read = if written is :everything { @wanted } else { read_storage() }
}

pub fn discard(piece: Piece) {
  catch_up()
  @wanted.aside.retain(other => other != piece)

  // Until a change is saved, the rest of the stored list has to stay as it is.
  list = if @is_unsaved { @last_read.aside } else { @wanted.aside }
  slots.write_list(list.filter(other => other != piece))
  @last_read = read_storage()

  // That may have made room. An edit that changes nothing saves what's on show.
  if @is_unsaved { store(:editing, @last_saved, @last_saved) }
}

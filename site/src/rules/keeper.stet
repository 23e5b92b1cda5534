// What one tab knows about her stored pieces. It plans what to store, and `keeping` writes that.
import ./piece { Piece }
import ./shelf { Change, Showing }
import ./stored { Stored }

pub type Keeper {
  // What storage held when this tab last read or wrote it, and what it would hold if all of this
  // tab's writes had worked. They differ by just what the tab has yet to store.
  pub readonly last_read: Stored,
  pub readonly wanted: Stored,

  // Where this tab's latest change led, or else the saved piece as the tab opened. Its piece is
  // `wanted.saved`, until another tab saves.
  last_saved: Showing,

  // Whether that change has yet to be stored. A discard that's refused doesn't count.
  pub readonly is_unsaved: Bool = false,

  // Pieces that have become hers. Undo keeps each Showing as it was made, and may still call one of
  // these a look, so every plan goes by `up_to_date`.
  adopted: Set<Piece> = Set(),
}

pub fn Keeper.new(stored: Stored) -> Keeper {
  Keeper { last_read: stored, wanted: stored, last_saved: Showing { piece: stored.saved } }
}

// A link's piece is only looked at. It doesn't replace the saved one until it's changed. But a link
// to a piece that she's keeping opens it as hers.
pub fn Keeper.opening(self, linked: Piece?) -> Showing {
  piece = linked else @wanted.saved
  is_twin = piece == @wanted.saved and @wanted.aside.has(piece)
  Showing { piece, is_look: not @wanted.has(piece), is_twin }
}

// Takes in whatever other tabs have stored since `last_read`.
pub fn Keeper.catch_up(edit self, take newest: Stored) {
  is_news = newest.saved != @last_saved.piece or not @last_saved.is_hers()
  if is_news and not newest.is_look { _ = @adopted.add(newest.saved) }

  // Usually nothing has changed, and a long list is slow to copy.
  if newest == @last_read { return }
  @wanted = newest.with_unsaved(@last_read, @wanted)
  @last_read = newest
}

// Returns what's on show after the change, which may have come to a twin. What she's keeping may
// have changed since a step was recorded, so that's worked out afresh for Undo and Redo.
pub fn Keeper.plan_change(edit self, take change: Change) -> Showing {
  is_edit = change.kind is :editing
  change.to.is_twin = (is_edit or change.to.is_twin) and @wanted.has(change.to.piece)

  // It may have become hers while this tab slept, and Undo will be all that holds it.
  if is_edit and @wanted.aside.has(change.from.piece) { _ = @adopted.add(change.from.piece) }
  @plan(change)
  change.to
}

// Another tab may have saved since the unsaved change was planned, and its piece has to be kept.
pub fn Keeper.plan_retry(edit self) {
  @plan(Change { kind: :retrying, from: @last_saved, to: @last_saved })
}

fn Keeper.plan(edit self, change: Change) {
  current = Change { ..change, from: @up_to_date(change.from), to: @up_to_date(change.to) }
  @wanted = @wanted.after(current, @up_to_date(@last_saved))
  @last_saved = change.to
  @is_unsaved = true
}

fn Keeper.up_to_date(self, showing: Showing) -> Showing {
  Showing { ..showing, is_look: showing.is_look and not @adopted.has(showing.piece) }
}

// Returns the list to store. Until a change is saved, the rest of that has to stay as it is.
pub fn Keeper.plan_discard(edit self, piece: Piece) -> List<Piece> {
  @wanted.aside.retain(other => other != piece)
  if @is_unsaved { @last_read.aside.filter(other => other != piece) } else { @wanted.aside }
}

// Takes in what storage holds after this tab's own write, which leaves `wanted` as it is.
pub fn Keeper.record_write(edit self, take stored: Stored) { @last_read = stored }

pub fn Keeper.mark_saved(edit self) { @is_unsaved = false }

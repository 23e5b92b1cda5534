// The medallion that's being worked on, and its earlier versions.
import extra/undo { History }
import ./keeping/keeping
import ./rules/design { Design, Radius }
import ./rules/editing
import ./rules/piece { Piece }
import ./rules/shelf { Change, ChangeKind, Showing }

var showing = keeping.opening()
var history = History<Showing>.new()

// The piece as it was when a drag began. All of the drag is one step to undo.
var before_gesture: Showing? = none

// Each size is scaled from the design that the resizing began with, so rounding doesn't build up.
data Resizing { from: Design, to: Design }
var resizing: Resizing? = none

pub live current = @showing.piece
pub live design = @current.design
pub live is_adjusting = @before_gesture is not none

pub live can_undo =
  @history.can_undo() or (@before_gesture is some(before) and before.piece != @current)

pub live can_redo = @history.can_redo()

// Makes a change that's part of a gesture, which goes on until `finish`.
pub fn adjust(next: Piece) {
  if @before_gesture is none { @before_gesture = @showing }
  @showing = Showing { piece: next }
}

pub fn adjust_design(next: Design) { adjust(Piece { ..@current, design: next }) }

pub fn finish() {
  before = @before_gesture.take() else return
  if before.piece == @current {
    @showing = before
    return
  }

  @history.record(before)
  save_step(:editing, before)
}

// Saves the step that led to what's now on show.
fn save_step(kind: ChangeKind, from: Showing) {
  @showing = keeping.save(Change { kind, from, to: @showing })
}

// Makes a change that's a step by itself.
pub fn change(next: Piece) {
  finish()
  adjust(next)
  finish()
}

pub fn change_design(next: Design) { change(Piece { ..@current, design: next }) }

// Shows an example or a surprise. That's a step to undo, but it isn't an edit of the piece on show.
pub fn browse(piece: Piece) {
  finish()
  before = @showing
  if piece != before.piece {
    @history.record(before)
    @showing = Showing { piece, is_look: true }
  }

  save_step(:browsing, before)
}

// This opens the piece, and the saved one is set aside in its place. It isn't a step to undo, since
// that would change one piece into the other, and leave only one.
pub fn bring_back(piece: Piece) {
  finish()
  before = @showing
  @showing = Showing { piece }
  @history.clear()
  save_step(:bringing_back, before)
}

pub fn resize_with_heaps(radius: Radius) {
  from = if @resizing is some(last) and last.to == @design { last.from } else { @design }
  to = editing.scaled(from, radius)
  adjust_design(to)
  @resizing = Resizing { from, to }
}

pub fn step_back() {
  finish()
  before = @showing
  if @history.undo(edit @showing) { save_step(kind_of_step_to(before), before) }
}

pub fn step_forward() {
  finish()
  before = @showing
  if @history.redo(edit @showing) { save_step(kind_of_step_to(@showing), before) }
}

// The kind of step that put this on show. No step leads to a link's look, which a tab opens with.
fn kind_of_step_to(later: Showing) -> ChangeKind {
  if later.is_look { :browsing } else { :editing }
}

// Puts back what an interrupted gesture had changed.
pub fn abandon() {
  if @before_gesture.take() is some(before) { @showing = before }
}

// The medallion that's being worked on, and its earlier versions.
import extra/undo { History }
import ./keeping
import ./rules/design { Design, Radius }
import ./rules/editing
import ./rules/piece { Piece }

pub var current = keeping.opening_piece()
var history = History<Piece>.new()

// The piece as it was when a drag began. All of the drag is one step to undo.
var before_gesture: Piece? = none

// Each size is scaled from the design that the resizing began with, so rounding doesn't build up.
data Resizing { from: Design, to: Design }
var resizing: Resizing? = none

pub live layout = @current.design
pub live is_adjusting = @before_gesture is not none
pub live can_undo = @history.can_undo() or (@before_gesture is some(before) and before != @current)
pub live can_redo = @history.can_redo()

// Makes a change that's part of a gesture, which goes on until `finish`.
pub fn adjust(next: Piece) {
  if @before_gesture is none { @before_gesture = @current }
  @current = next
}

pub fn adjust_design(next: Design) { adjust(Piece { ..@current, design: next }) }

pub fn finish() {
  before = @before_gesture.take() else return
  if before == @current { return }
  @history.record(before)
  keeping.save(before, @current)
}

// Makes a change that's a step by itself.
pub fn change(next: Piece) {
  finish()
  adjust(next)
  finish()
}

pub fn change_design(next: Design) { change(Piece { ..@current, design: next }) }

// This opens the piece, and the saved one is set aside in its place. It isn't a step to undo, since
// that would change one piece into the other, and leave only one.
pub fn bring_back(piece: Piece) {
  finish()
  @current = piece
  @history.clear()
  keeping.save(piece, piece)
}

pub fn resize_with_heaps(radius: Radius) {
  from = if @resizing is some(last) and last.to == @layout { last.from } else { @layout }
  to = editing.scaled(from, radius)
  adjust_design(to)
  @resizing = Resizing { from, to }
}

pub fn step_back() {
  finish()
  before = @current
  if @history.undo(edit @current) { keeping.save(before, @current) }
}

pub fn step_forward() {
  finish()
  before = @current
  if @history.redo(edit @current) { keeping.save(before, @current) }
}

// Puts back what an interrupted gesture had changed.
pub fn abandon() {
  if @before_gesture.take() is some(before) { @current = before }
}

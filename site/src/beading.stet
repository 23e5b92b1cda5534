// Follows the chart of the design on show, and keeps her places in the browser.
import json
import storage
import widgets/dialog
import widgets/toasts
import ./chart/course { Course, Direction, Move }
import ./chart/places { Places, Work }
import ./firing
import ./studio

const key = "beading"

live stored = storage.slot(key, Places(), shows_notice: false)
live other_tabs = storage.watch(key, on.outside_change: catch_up())

// What storage held when this tab last read it. Any moves that couldn't be saved began from this.
var last_read = Places()

// Last worked first.
pub live works = @stored.value.works.reversed()
pub live is_unsaved = @stored.has_failed

// These are about the design as it is now. It has no course until its sand is at rest.
pub live place = @stored.value.place(studio.design)
pub live direction = @stored.value.direction(studio.design)
pub live can_switch = @stored.value.can_switch(studio.design)

pub live current: Course? = if firing.finished_picture is some(picture) {
  Course.of(picture, studio.current.enamel, @direction)
} else {
  none
}

pub fn make_move(move: Move) {
  (piece, course) = (studio.current, @current else return)

  // Otherwise a press that does nothing could still be reported as unsaved.
  if not @stored.value.is_moved_by(piece.design, course, move) { return }
  catch_up()
  @stored.change(it => it.make_move(piece, course, move))
}

pub fn switch(choice: Direction) {
  if choice == @direction { return }
  design = studio.design
  catch_up()
  @stored.change(it => it.switch(design, choice))
}

pub action ask_to_forget(work: Work) {
  skip if running

  is_agreed = await dialog.confirm(
    "Forget your place in this piece?",
    detail: "{work.piece.description()}. {work.progress()}. This can't be undone.",
    accept: "Forget my place",
    is_destructive: true,
  )

  if not is_agreed { return }
  design = work.piece.design
  catch_up()
  @stored.change(it => it.forget(design))
  if @is_unsaved {
    toasts.show("That place couldn't be erased from this device.", kind: :error)
  }
}

// Once a save has failed, the slot neither takes another tab's places nor saves over them. This
// merges the two, so it comes before every change.
fn catch_up() {
  newest = json.try_decode<Places>(Storage.get(:local, key) else "") else Places()
  if @is_unsaved { @stored.set(newest.with_unsaved(@last_read, @stored.value)) }
  @last_read = newest
}

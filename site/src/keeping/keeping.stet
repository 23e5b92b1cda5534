// Keeps the latest piece in the browser, and the ones that are set aside. A save or a discard first
// catches up with the other tabs, then has the keeper plan it, and then writes the plan.
import storage
import ../rules/keeper { Keeper }
import ../rules/piece { Piece }
import ../rules/shelf { Change, Showing }
import ./links
import ./slots

var keeper = Keeper(slots.read_all())
live other_tabs = storage.watch("", on.outside_change: catch_up())

// Two stored pieces are read as the same one if they differ only in transparency.
pub live aside = shelf.with_added([], @keeper.wanted.aside)

pub fn opening() -> Showing { @keeper.opening(links.linked_piece()) }

task adopt_opened {
  if opening().piece == @keeper.wanted.saved { slots.make_saved_piece_hers() }
}

// A tab that's asleep hears nothing, which is why this also comes before every plan.
fn catch_up() { @keeper.catch_up(slots.read_all()) }

// Returns what's on show after the change, whether or not there was room for it.
pub fn save(change: Change) -> Showing {
  catch_up()
  showing = @keeper.plan_change(change)
  write_plan()
  showing
}

pub fn discard(piece: Piece) {
  catch_up()
  slots.write_list(@keeper.plan_discard(piece))
  @keeper.record_write(slots.read_all())

  // That may have made room.
  if @keeper.is_unsaved {
    @keeper.plan_retry()
    write_plan()
  }
}

fn write_plan() {
  written = slots.write_all(@keeper.wanted, @keeper.last_read)
  if written is :saved_piece | :everything { @keeper.mark_saved() }
  if written is not :nothing { links.leave() }

  // A long list is slow to read back, and there's no need when all of it was written.
  @keeper.record_write(if written is :everything { @keeper.wanted } else { slots.read_all() })
}

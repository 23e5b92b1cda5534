import random
import test_tabs { BrowserTab, open_tab }
import ./helpers { copy_link_from, enter, grain_counts, open_own_brooch }

with test_tabs

test "her own piece outlasts a look at an example or a surprise, and a reload" {
  tab = open_tab("/")
  tab.type("Size", "30")
  tab.click("Jade")
  tab.click(each("Moth", "Surprise me"))
  tab.reload()
  expect tab.is_visible("Set aside")
  tab.click("Bring it back")
  expect grain_counts(tab) == ["11,086", "10,510", "576"]
  expect tab.attribute("Jade", "aria-pressed") == "true"
}

fn times_stored(tab: BrowserTab, key: Str, grains: Str) -> Int {
  (tab.stored(:local, key) else "").split_text("\"grains\":{grains},\"repeat\":\"once\"")
      .list().size
    - 1
}

// For each step that a tab can undo or redo, whether it was an edit.
data Steps { done: List<Bool> = [], undone: List<Bool> = [] }

// Says whether the step edits the piece on show, or undoes an edit to it.
fn Steps.follow(edit self, step: Str) -> Bool {
  is_edit = match step {
    "Undo" => @done.pop() else panic("there's nothing to undo")
    "Redo" => @undone.pop() else panic("there's nothing to redo")
    else => step == "Grains"
  }

  if step == "Undo" { @undone.push(is_edit) } else { @done.push(is_edit) }
  is_edit
}

// Each piece here is known by the grains of its first heap. Both examples have 900.
test "whatever two tabs do, her piece is kept until she edits it, and browsing piles nothing up" {
  set_time_limit(300s)
  var rng = random.new(each(1, 2, 3, 4))
  friend = open_own_brooch("3000", browser: "friend")
  link = copy_link_from(friend)
  friend.close()
  tabs = [open_own_brooch("3001"), open_tab("/")]
  looks: List<Text> = ["Brooch", "Pendant", "Surprise me", "Surprise me"]
  choices = looks + ["Grains", "Grains", "Undo", "Undo", "Redo", "Redo", "/", link]
  var owed = Set<Text>.of(["3001"]), at = 0, was_looking = false
  var steps = [Steps { done: [false, true] }, Steps {}]
  for turn in 0..40 {
    if rng.below(5) == 0 { (at, was_looking) = (1 - at, false) }
    (tab, step) = (tabs[at], choices[rng.below(choices.size)])
    (grains, size) = (tab.value("Grains"), tab.value("Size"))
    listed = tab.stored(:local, "set aside")
    if step.starts_with("/") {
      tab.visit(step)
      if step == "/" { _ = owed.add(tab.value("Grains")) }
    } else if tab.is_enabled(step) {
      if step == "Grains" { enter(tab, step, "{3002 + turn}") } else { tab.click(step) }
      is_step = (tab.value("Grains"), tab.value("Size")) != (grains, size)
      if is_step and steps[at].follow(step) {
        _ = owed.swap_remove(grains)
        if (tab.value("Grains").to_int() else 0) > 3000 { _ = owed.add(tab.value("Grains")) }
      }
    }

    _ = owed.swap_remove("900")
    for piece in owed {
      times_listed = times_stored(tab, "set aside", piece)
      expect times_listed == 1 or (times_listed == 0 and times_stored(tab, "piece", piece) == 1)
    }

    if was_looking and looks.has(step) { expect tab.stored(:local, "set aside") == listed }
    was_looking = looks.has(step)
  }
}

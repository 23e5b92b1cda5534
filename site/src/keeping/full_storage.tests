// What happens to her pieces when a save fails, and afterwards: in one tab, in two, and at random.
import random
import test_tabs { BrowserTab, open_tab }
import ../helpers/controls { enter, grain_counts, is_chosen }
import ../helpers/pieces {
  Steps, a_brooch, a_pendant, button_in, grains_of, is_warned, link_to_brooch, listed,
  open_own_brooch, pieces_aside, pieces_stored, size_of,
}

with test_tabs

test "with no room to set her piece aside, it stays the saved one" {
  tab = open_own_brooch("1200")
  tab.set_storage_full(true)
  tab.click("Moth")
  if each(false, true) {
    for button in ["Surprise me", "Undo", "Undo", "Redo", "Jade"] { tab.click(button) }
  }

  expect is_warned(tab)
  tab.reload()
  expect grain_counts(tab) == ["4,281", "4,059", "222"]
}

test "a change to a link's piece doesn't replace one that there's no room to set aside" {
  link = link_to_brooch()
  tab = open_tab("/")
  tab.type("Size", "30")
  tab.visit(link)
  tab.set_storage_full(true)
  tab.click("Jade")
  expect is_warned(tab)
  tab.set_storage_full(false)
  tab.click("Ember")
  tab.click("Bring it back")
  expect tab.value("Size") == "30"
}

test "once there's room, bringing a piece back sets aside one that couldn't be saved" {
  tab = open_own_brooch("1200")
  tab.set_storage_full(true)
  tab.click("Pendant")
  enter(tab, "Grains", "2000")
  tab.set_storage_full(false)
  tab.click("Bring it back")
  tab.reload()
  expect tab.value("Grains") == "1200" and pieces_aside(tab).map(grains_of) == [2000]
}

// The Brooch of 1000 is set aside, and the Brooch of 1100 is saved.
fn open_with_two() -> BrowserTab {
  tab = open_own_brooch("1000")
  tab.click("Brooch")
  enter(tab, "Grains", "1100")
  tab
}

fn make_unsaved_pendant(tab: BrowserTab) {
  tab.click("Pendant")
  enter(tab, "Grains", "555")
  expect is_warned(tab) and listed(tab) == [a_brooch, a_brooch]
}

test "a discard saves the change that there was no room for" {
  (row, kept) = each((2, "1100"), (1, "1000"))
  tab = open_with_two()
  tab.set_storage_full(true)
  make_unsaved_pendant(tab)
  tab.set_storage_full(false)
  tab.click(button_in(:set_aside, row, "Discard it"))
  expect not is_warned(tab)
  tab.reload()
  expect tab.value("Grains") == "555" and listed(tab) == [a_brooch]
  tab.click("Bring it back")
  expect tab.value("Grains") == kept
}

// Fills Chromium's 5 MB with another key, but for less room than a piece takes.
fn fill_storage(tab: BrowserTab) {
  used = tab.stored_keys(:local).sum(key => key.size + (tab.stored(:local, key) else "").size)
  tab.store(:local, "filler", "x".repeat(5 * 1024 * 1024 - used - 180))
}

// With real limits, the discard makes room to set the Brooch aside, but not for a Pendant this
// large.
test "the warning stays if a discard makes too little room" {
  tab = open_with_two()
  is_real = each(false, true)
  if is_real { fill_storage(tab) } else { tab.set_storage_full(true) }
  make_unsaved_pendant(tab)
  for _ in 0..5 { tab.click("Add a heap") }
  tab.click(button_in(:set_aside, 2, "Discard it"))
  expect is_warned(tab) and listed(tab) == [a_brooch]
  tab.set_storage_full(false)
  tab.reload()
  expect tab.value("Grains") == "1100"
  enter(tab, "Grains", "1200")

  // The other kind of full storage refuses the discard too.
  expect listed(tab).size == if is_real { 0 } else { 1 }
}

test "a tab that once couldn't save sets another tab's piece aside" {
  (tab, other) = (open_own_brooch("1000"), open_tab("/"))
  tab.set_storage_full(true)
  tab.click("Add a heap")
  expect is_warned(tab)
  tab.set_storage_full(false)
  other.click("Pendant")
  enter(other, "Grains", "777")
  other.close()
  enter(tab, "Grains", "50")
  tab.reload()
  expect listed(tab) == [a_pendant, a_brooch] and tab.value("Grains") == "1000"
  tab.click("Heap 2")
  expect tab.value("Grains") == "50"
  for grains in ["1000", "777"] {
    tab.click(button_in(:set_aside, 2, "Bring it back"))
    expect tab.value("Grains") == grains
  }
}

test "a tab saves again once room has been made in another" {
  tab = open_own_brooch("1000")
  for grains in ["1100", "1200"] {
    tab.click("Brooch")
    enter(tab, "Grains", grains)
  }

  other = open_tab("/")
  tab.set_storage_full(true)
  tab.click("Pendant")
  tab.set_storage_full(false)
  for row in [2, 1] { other.click(button_in(:set_aside, row, "Discard it")) }
  expect listed(tab) == [a_brooch] and is_warned(tab)
  enter(tab, "Grains", "557")
  expect not is_warned(tab)
  tab.click("Moth")
  tab.reload()
  expect listed(tab) == [a_pendant, a_brooch]
}

test "a discard that saves her change sets aside what another tab has saved meanwhile" {
  (tab, other) = (open_with_two(), open_tab("/"))
  tab.set_storage_full(true)
  tab.click("Jade")
  tab.set_storage_full(false)
  other.click("Pendant")
  enter(other, "Grains", "777")
  expect is_warned(tab)
  tab.click(button_in(:set_aside, 2, "Discard it"))
  expect not is_warned(tab)
  tab.reload()
  expect is_chosen(tab, "Jade") and listed(tab) == [a_pendant, a_brooch]
}

test "a piece that one tab can't discard and another can't bring back stays on show there" {
  (tab, other) = (open_with_two(), open_tab("/"))
  tab.set_storage_full(true)
  other.click("Discard it")
  tab.click("Bring it back")
  tab.set_storage_full(false)
  other.click("Moth")
  expect tab.value("Grains") == "1000" and is_warned(tab)
  tab.click("Lotus")
  tab.reload()
  tab.click(button_in(:set_aside, 1, "Bring it back"))
  expect tab.value("Grains") == "1000"
}

fn size_on_show(tab: BrowserTab) -> Int { tab.value("Size").to_int() else panic("no size") }

fn sizes_listed(tab: BrowserTab) -> List<Int> {
  listed(tab).map(text => text.cut_text("size ").1?.cut(',').0.to_int() else panic("no size"))
}

// Each piece here is known by its size, and no size is chosen twice. Hers are 25 to 74.
test "whatever two tabs do as storage fills and empties, no piece goes unless she says so or is warned" {
  set_time_limit(300s)

  // In sessions 37 and 60, she edits or discards a piece in a tab that can't save, and goes back to
  // it in the other without any write reaching storage. They were the only two of 130 that then
  // lost it from storage, which is why `owed` counts a piece again only once it's back there.
  var rng = random.new(each(0, 1, 2, 3, 4, 5, 37, 60))
  first = open_tab("/")
  first.click("Brooch")
  tabs = [first, open_tab("/")]
  choices = [
    "Size", "Size", "Size", "Brooch", "Pendant", "Undo", "Undo", "Redo", "Bring it back",
    "Discard it", "reload",
  ]

  // The pieces that she has made or put back in storage, and hasn't since edited or discarded.
  var owed = Set<Int>()
  var steps = [Steps { done: [false] }, Steps {}], at = 0, is_full = false
  var is_unsaved = [false, false]
  for turn in 0..50 {
    if rng.below(3) == 0 { at = 1 - at }
    if rng.below(4) == 0 { is_full = not is_full }
    (tab, step) = (tabs[at], choices[rng.below(choices.size)])
    (size, rows) = (size_on_show(tab), sizes_listed(tab))
    stored_before = pieces_stored(tab).map(size_of)
    tab.set_storage_full(is_full)
    var is_tried = false
    if step == "reload" {
      tab.reload()
      is_unsaved[at] = false
    } else if step is "Bring it back" | "Discard it" {
      if rows.is_empty() { continue }
      row = rng.below(rows.size)
      tab.press_in(button_in(:set_aside, row + 1, step), "enter")
      if step == "Discard it" { _ = owed.swap_remove(rows[row]) }
      is_tried = step == "Bring it back" or is_unsaved[at]
    } else if tab.is_enabled(step) {
      if step == "Size" { tab.type(step, "{25 + turn}") } else { tab.click(step) }
      if step == "Size" { tab.press("tab") }
      if size_on_show(tab) != size and steps[at].follow(step) {
        _ = owed.swap_remove(size)
        if step == "Size" { _ = owed.add(size_on_show(tab)) }
      }

      is_tried = true
    }

    stored = pieces_stored(tab).map(size_of)
    expect stored_before.filter(piece => owed.has(piece) and not stored.has(piece)) == []
    if is_tried { is_unsaved[at] = stored[0] != size_on_show(tab) }
    if stored[0] != stored_before[0] and 25 <= stored[0] < 75 { _ = owed.add(stored[0]) }
    if is_tried and not is_full { expect not is_unsaved[at] and not is_warned(tab) }

    // In either tab, no warning means that all is as it looks.
    for i, each_tab in tabs {
      if is_warned(each_tab) { continue }
      expect not is_unsaved[i]
      expect sizes_listed(each_tab)
        == stored[1..].reversed().filter(piece => piece != size_on_show(each_tab))
    }
  }
}

// Her work may come to match a piece that she's keeping, in one tab or in two. That makes a twin,
// and the piece that she's keeping has to outlast it.
import random
import test_tabs { open_tab }
import ../helpers/controls { enter, is_chosen }
import ../helpers/pieces { copy_link_from, grains_of, open_own_brooch, pieces_aside, saved_piece }

with test_tabs

test "trying palettes on an example doesn't erase the one that she has set aside in Jade" {
  tab = open_tab("/")
  for button in ["Brooch", "Jade", "Brooch", "Jade", "Garnet"] { tab.click(button) }
  expect pieces_aside(tab).map(grains_of) == [900]
}

test "a piece that her edits reproduce is still set aside when she edits on after a reload" {
  var tab = open_own_brooch("1000")
  tab.click("Brooch")
  enter(tab, "Grains", "1000")
  if each(false, true) {
    tab.reload()
  } else {
    tab.close()
    tab = open_tab("/")
  }

  enter(tab, "Grains", "1100")
  expect tab.value("Grains") == "1100" and pieces_aside(tab).map(grains_of) == [1000]
}

test "a piece that she reproduces by trying palettes is still set aside after a reload" {
  tab = open_tab("/")
  for button in ["Brooch", "Jade", "Brooch", "Jade"] { tab.click(button) }
  tab.reload()
  tab.click("Ember")
  expect pieces_aside(tab).map(grains_of) == [900]
  tab.click("Bring it back")
  expect is_chosen(tab, "Jade")
}

test "a piece that Undo and Redo pass through is still set aside" {
  (tab, other) = (open_own_brooch("1000"), open_tab("/"))
  enter(tab, "Grains", "1100")
  other.click("Moth")
  other.close()
  enter(tab, "Grains", "1200")
  for button in ["Undo", "Undo", "Redo", "Redo"] { tab.click(button) }
  tab.reload()
  expect tab.value("Grains") == "1200" and pieces_aside(tab).map(grains_of) == [1000]
}

test "her piece is kept whatever is done to another, though that often comes to match it" {
  set_time_limit(180s)
  (is_linked, seed) = (each(false, true), each(1, 2))
  var rng = random.new(seed)
  tab = open_tab("/")
  tab.click("Brooch")
  link = copy_link_from(tab)
  enter(tab, "Grains", "1200")
  if is_linked { tab.visit(link) } else { tab.click("Brooch") }

  // This leaves no edit of her own piece to undo.
  tab.reload()
  for _ in 0..25 {
    step = ["1200", "1200", "1300", "Undo", "Redo", "Brooch"][rng.below(6)]
    if step.starts_with("1") {
      enter(tab, "Grains", step)
    } else if tab.is_enabled(step) {
      tab.click(step)
    }

    expect grains_of(saved_piece(tab)) == 1200
      or pieces_aside(tab).count(it => grains_of(it) == 1200) == 1
  }
}

// She never asks for the Brooch of 1200, so nothing here may take it off the list.
test "a set-aside piece stays listed, however her work in any tab comes to it and goes on" {
  set_time_limit(180s)
  var rng = random.new(each(1, 2, 3, 4))
  tabs = [open_own_brooch("1200"), open_tab("/")]

  // This leaves it among the first tab's edits to undo.
  enter(tabs[0], "Grains", "1300")
  for button in ["Pendant", "Brooch"] { tabs[1].click(button) }
  tabs[1].reload()
  choices = ["1200", "1200", "1300", "Undo", "Undo", "Redo", "Brooch", "reload", "reload"]
  for turn in 0..30 {
    (tab, step) = (tabs[rng.below(2)], choices[rng.below(choices.size)])
    match step {
      "1200" | "1300" => enter(tab, "Grains", step)
      "reload" => tab.reload()
      else => if tab.is_enabled(step) { tab.click(step) }
    }

    times_listed = pieces_aside(tab).count(it => grains_of(it) == 1200)
    expect (turn, step, times_listed) == (turn, step, 1)
  }
}

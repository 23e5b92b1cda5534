import random
import test_tabs { BrowserTab, open_tab }
import ./helpers/controls { enter, grain_counts, is_chosen }
import ./helpers/pieces {
  Steps, copy_link_from, grains_of, is_warned, listed, open_own_brooch, pieces_aside, saved_piece,
}
import ./rules/examples { Example }

with test_tabs

test "her own piece outlasts a look at an example or a surprise, and a reload" {
  tab = open_tab("/")
  tab.type("Size", "30")
  tab.click("Jade")
  tab.click(each("Moth", "Surprise me"))
  tab.reload()
  expect tab.is_visible("Set aside")
  tab.click("Bring it back")
  expect grain_counts(tab) == ["11,086", "10,510", "576"]
  expect is_chosen(tab, "Jade")
}

test "only the first of many looks sets anything aside, and an example is never set aside" {
  tab = open_own_brooch("1200")
  expect grain_counts(tab) == ["4,281", "4,059", "222"]
  for look in ["Moth", "Lotus", "Surprise me", "Surprise me", "Surprise me", "Pendant"] {
    tab.click(look)
  }

  tab.reload()
  expect is_chosen(tab, "Pendant") and pieces_aside(tab).map(grains_of) == [1200]
  expect listed(tab) == ["Hexagon, size 18, 1 heap"]
  tab.click("Bring it back")
  expect grain_counts(tab) == ["4,281", "4,059", "222"]
  expect pieces_aside(tab).map(grains_of) == [] and not tab.is_visible("Set aside")
}

test "a surprise is only hers once the page has opened with it" {
  tab = open_tab("/")
  for example in Example.all { tab.click(example.label) }
  for _ in 0..5 { tab.click("Surprise me") }
  tab.reload()
  expect pieces_aside(tab).map(grains_of) == []
  surprise = saved_piece(tab)
  tab.click("Moth")
  expect pieces_aside(tab) == [surprise]
}

test "a surprise that another tab has opened with is kept when the first tab moves on" {
  tab = open_tab("/")
  for look in ["Brooch", "Surprise me"] { tab.click(look) }
  surprise = saved_piece(open_tab("/"))
  for look in ["Surprise me", "Pendant"] { tab.click(look) }
  expect pieces_aside(tab) == [surprise]
}

// The first tab saves a piece that isn't hers yet, and the second has the Brooch on show.
fn open_two_with_a_look(is_linked: Bool) -> (BrowserTab, BrowserTab) {
  tab = open_tab("/")
  tab.click("Brooch")
  other = open_tab("/")
  if is_linked {
    tab.visit(copy_link_from(open_own_brooch("1300", browser: "friend")))
    for button in ["Smooth", "Undo"] { tab.click(button) }
  } else {
    tab.click("Surprise me")
  }

  (tab, other)
}

test "a surprise or a link's piece that's brought back in another tab is kept by the first" {
  (tab, other) = open_two_with_a_look(each(false, true))
  piece = saved_piece(tab)
  for button in ["Moth", "Bring it back"] { other.click(button) }
  other.close()
  tab.click("Lotus")
  tab.reload()
  expect is_chosen(tab, "Lotus") and pieces_aside(tab) == [piece]
}

// Gives the tab another browser's storage without telling it, as if it had slept through the
// changes.
fn copy_storage(from: BrowserTab, to: BrowserTab) {
  for key in from.stored_keys(:local) + to.stored_keys(:local) {
    to.store(:local, key, from.stored(:local, key), is_heard: false)
  }
}

test "however a piece becomes hers in one tab, it's set aside when another moves on from it" {
  set_time_limit(180s)
  var rng = random.new(each(0..24))
  (tab, near) = open_two_with_a_look(rng.below(2) == 0)
  piece = saved_piece(tab)
  is_asleep = rng.below(2) == 0
  other = if is_asleep { open_tab("/", browser: "copy") } else { near }
  if is_asleep { copy_storage(tab, other) }

  claiming = ["reload", "full,reload,free", "Moth,Bring it back"][rng.below(3)]
  afterwards = ["reload", "Moth", "Moth,reload", "Moth,Undo", "Cloisonné,Undo"][rng.below(5)]
  for step in "{claiming},{afterwards}".split(',') {
    match step {
      "reload" => other.reload()
      "full" | "free" => other.set_storage_full(step == "full")
      else => other.click(step)
    }
  }

  if is_asleep { copy_storage(other, tab) }
  leaving = ["Lotus", "Surprise me", "Cloisonné,Undo,Lotus", "Lotus,Undo,Redo"][rng.below(4)]
  for button in leaving.split(',') { tab.click(button) }
  expect pieces_aside(tab) == [piece]
}

test "a surprise that's hers is set aside like any other, though another tab has edited it" {
  (tab, other) = open_two_with_a_look(false)
  for button in ["Moth", "Bring it back", "Cloisonné"] { other.click(button) }
  tab.click("Lotus")
  expect listed(tab).size == 2
}

test "a surprise that another tab only sets aside and discards isn't hers" {
  (tab, other) = open_two_with_a_look(false)
  for button in ["Moth", "Discard it"] { other.click(button) }
  tab.click("Lotus")
  expect pieces_aside(tab).map(grains_of) == []
}

test "with no second tab, surprises set nothing aside" {
  tab = open_tab("/")
  for look in ["Brooch", "Surprise me", "Surprise me", "Lotus"] { tab.click(look) }
  expect pieces_aside(tab).map(grains_of) == []
}

test "a color or a finish makes it hers, Undo takes it off the list, and Redo puts it back" {
  choice = each("Jade", "Smooth")
  tab = open_tab("/")
  for button in ["Brooch", choice, "Moth"] { tab.click(button) }
  expect pieces_aside(tab).map(grains_of) == [900]
  tab.click("Undo")
  expect tab.value("Size") == "18"
    and is_chosen(tab, choice)
    and pieces_aside(tab).map(grains_of) == []
  tab.click("Redo")
  tab.reload()
  expect is_chosen(tab, "Moth") and pieces_aside(tab).map(grains_of) == [900]
  tab.click("Bring it back")
  expect tab.value("Size") == "18" and is_chosen(tab, choice)
}

test "a link's piece or a surprise isn't hers once her change to it is undone" {
  link = copy_link_from(open_own_brooch("1300", browser: "friend"))
  tab = open_own_brooch("1200")
  tab.visit(link)
  if each(false, true) { tab.click("Surprise me") }
  for button in ["Smooth", "Undo", "Pendant", "Undo", "Redo"] { tab.click(button) }
  expect pieces_aside(tab).map(grains_of) == [1200]
}

test "a link to her own piece doesn't make it any less hers" {
  tab = open_own_brooch("1200")
  link = copy_link_from(tab)
  if each(false, true) { tab.click("Brooch") }
  tab.visit(link)
  for button in ["Smooth", "Undo", "Pendant"] { tab.click(button) }
  expect pieces_aside(tab).map(grains_of) == [1200]
}

test "bringing a piece back sets a surprise aside in its place" {
  tab = open_own_brooch("1200")
  tab.click("Surprise me")
  surprise = saved_piece(tab)
  tab.click("Bring it back")
  expect pieces_aside(tab) == [surprise]
}

test "with no room to set her piece aside, it stays the saved one" {
  tab = open_own_brooch("1200")
  tab.set_storage_full(true)
  tab.click("Moth")
  if each(false, true) {
    for button in ["Surprise me", "Undo", "Undo", "Redo", "Jade"] { tab.click(button) }
  }

  expect is_warned(tab)
  tab.reload()
  expect grain_counts(tab) == ["4,281", "4,059", "222"]
}

test "once there's room, bringing a piece back sets aside one that couldn't be saved" {
  tab = open_own_brooch("1200")
  tab.set_storage_full(true)
  tab.click("Pendant")
  enter(tab, "Grains", "2000")
  tab.set_storage_full(false)
  tab.click("Bring it back")
  tab.reload()
  expect tab.value("Grains") == "1200" and pieces_aside(tab).map(grains_of) == [2000]
}

test "trying palettes on an example doesn't erase the one that she has set aside in Jade" {
  tab = open_tab("/")
  for button in ["Brooch", "Jade", "Brooch", "Jade", "Garnet"] { tab.click(button) }
  expect pieces_aside(tab).map(grains_of) == [900]
}

test "a piece that her edits reproduce is still set aside when she edits on after a reload" {
  var tab = open_own_brooch("1000")
  tab.click("Brooch")
  enter(tab, "Grains", "1000")
  if each(false, true) {
    tab.reload()
  } else {
    tab.close()
    tab = open_tab("/")
  }

  enter(tab, "Grains", "1100")
  expect tab.value("Grains") == "1100" and pieces_aside(tab).map(grains_of) == [1000]
}

test "so is one that she reproduces by trying palettes" {
  tab = open_tab("/")
  for button in ["Brooch", "Jade", "Brooch", "Jade"] { tab.click(button) }
  tab.reload()
  tab.click("Ember")
  expect pieces_aside(tab).map(grains_of) == [900]
  tab.click("Bring it back")
  expect is_chosen(tab, "Jade")
}

test "so is one that Undo and Redo pass through" {
  (tab, other) = (open_own_brooch("1000"), open_tab("/"))
  enter(tab, "Grains", "1100")
  other.click("Moth")
  other.close()
  enter(tab, "Grains", "1200")
  for button in ["Undo", "Undo", "Redo", "Redo"] { tab.click(button) }
  tab.reload()
  expect tab.value("Grains") == "1200" and pieces_aside(tab).map(grains_of) == [1000]
}

test "editing a piece that she has brought back leaves no copy, even after a reload" {
  tab = open_own_brooch("1000")
  for button in ["Moth", each("Bring it back", "Undo")] { tab.click(button) }
  tab.reload()
  enter(tab, "Grains", "1100")
  expect pieces_aside(tab).map(grains_of) == [] and not tab.is_visible("Set aside")
}

test "a link to a set-aside piece opens that very piece, unless her work has just reproduced it" {
  is_reproduced = each(false, true)
  tab = open_own_brooch("1000")
  link = copy_link_from(tab)
  tab.click("Brooch")
  if is_reproduced { enter(tab, "Grains", "1000") }
  tab.visit(link)
  enter(tab, "Grains", "1100")
  expect pieces_aside(tab).map(grains_of).has(1000) == is_reproduced
}

test "her piece is kept whatever is done to another, though that often comes to match it" {
  set_time_limit(180s)
  (is_linked, seed) = (each(false, true), each(1, 2))
  var rng = random.new(seed)
  tab = open_tab("/")
  tab.click("Brooch")
  link = copy_link_from(tab)
  enter(tab, "Grains", "1200")
  if is_linked { tab.visit(link) } else { tab.click("Brooch") }

  // This leaves no edit of her own piece to undo.
  tab.reload()
  for _ in 0..25 {
    step = ["1200", "1200", "1300", "Undo", "Redo", "Brooch"][rng.below(6)]
    if step.starts_with("1") {
      enter(tab, "Grains", step)
    } else if tab.is_enabled(step) {
      tab.click(step)
    }

    expect grains_of(saved_piece(tab)) == 1200
      or pieces_aside(tab).count(it => grains_of(it) == 1200) == 1
  }
}

// She never asks for the Brooch of 1200, so nothing here may take it off the list.
test "a set-aside piece stays listed, however her work in any tab comes to it and goes on" {
  set_time_limit(180s)
  var rng = random.new(each(1, 2, 3, 4))
  tabs = [open_own_brooch("1200"), open_tab("/")]

  // This leaves it among the first tab's edits to undo.
  enter(tabs[0], "Grains", "1300")
  for button in ["Pendant", "Brooch"] { tabs[1].click(button) }
  tabs[1].reload()
  choices = ["1200", "1200", "1300", "Undo", "Undo", "Redo", "Brooch", "reload", "reload"]
  for turn in 0..30 {
    (tab, step) = (tabs[rng.below(2)], choices[rng.below(choices.size)])
    match step {
      "1200" | "1300" => enter(tab, "Grains", step)
      "reload" => tab.reload()
      else => if tab.is_enabled(step) { tab.click(step) }
    }

    times_listed = pieces_aside(tab).count(it => grains_of(it) == 1200)
    expect (turn, step, times_listed) == (turn, step, 1)
  }
}

// Each piece here is known by the grains of its first heap. Both examples have 900.
test "whatever two tabs do, her piece is kept until she edits it, and browsing piles nothing up" {
  set_time_limit(300s)
  var rng = random.new(each(1, 2, 3, 4))
  friend = open_own_brooch("3000", browser: "friend")
  link = copy_link_from(friend)
  friend.close()
  tabs = [open_own_brooch("3001"), open_tab("/")]
  looks: List<Text> = ["Brooch", "Pendant", "Surprise me", "Surprise me"]
  choices = looks + ["Grains", "Grains", "Undo", "Undo", "Redo", "Redo", "/", link]
  var owed = Set<Text>.of(["3001"]), at = 0, was_looking = false
  var steps = [Steps { done: [false, true] }, Steps {}]
  for turn in 0..40 {
    if rng.below(5) == 0 { (at, was_looking) = (1 - at, false) }
    (tab, step) = (tabs[at], choices[rng.below(choices.size)])
    (grains, size) = (tab.value("Grains"), tab.value("Size"))
    list_before = pieces_aside(tab)
    if step.starts_with("/") {
      tab.visit(step)
      if step == "/" { _ = owed.add(tab.value("Grains")) }
    } else if tab.is_enabled(step) {
      if step == "Grains" { enter(tab, step, "{3002 + turn}") } else { tab.click(step) }
      is_step = (tab.value("Grains"), tab.value("Size")) != (grains, size)
      if is_step and steps[at].follow(step) {
        _ = owed.swap_remove(grains)
        if (tab.value("Grains").to_int() else 0) > 3000 { _ = owed.add(tab.value("Grains")) }
      }
    }

    _ = owed.swap_remove("900")
    for piece in owed {
      times_listed = pieces_aside(tab).count(it => "{grains_of(it)}" == piece)
      expect times_listed == 1 or (times_listed == 0 and "{grains_of(saved_piece(tab))}" == piece)
    }

    if was_looking and looks.has(step) { expect pieces_aside(tab) == list_before }
    was_looking = looks.has(step)
  }
}

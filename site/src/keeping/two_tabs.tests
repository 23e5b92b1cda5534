// Two tabs that share one storage, with room in it. full_storage.tests has those with no room, and
// twins.tests those whose pieces come to match.
import json
import random
import test_tabs { BrowserTab, css, open_tab }
import ../helpers/controls { enter, is_chosen }
import ../helpers/pieces {
  Steps, copy_link_from, grains_of, link_to_brooch, listed, open_own_brooch, pieces_aside,
  pieces_stored, saved_piece, size_of,
}

with test_tabs

test "two tabs each keep their own piece, and the latest change is the one that's saved" {
  (one, other) = (open_tab("/"), open_tab("/"))
  one.type("Size", "12")
  other.click("Brooch")
  expect one.value("Size") == "12"
  one.click("Jade")
  expect other.value("Size") == "18"
  other.reload()
  expect other.value("Size") == "12" and is_chosen(other, "Jade")
}

test "a forgotten tab doesn't erase the work that's been done in another" {
  forgotten = open_tab("/")
  forgotten.click("Brooch")
  other = open_tab("/")
  other.type("Size", "12")
  other.close()
  forgotten.click("Undo")
  forgotten.click("Bring it back")
  expect forgotten.value("Size") == "12"
}

test "a tab that slept through another's save sets that piece aside, and saves its own" {
  tab = open_tab("/")
  tab.click("Brooch")
  brooch = saved_piece(tab)
  var theirs = copy brooch
  theirs.design.heaps[0].grains = 1200
  tab.store(:local, "piece", json.encode(theirs), is_heard: false)
  tab.click("Brooch")
  expect saved_piece(tab) == brooch and pieces_aside(tab) == [theirs]
}

test "a surprise that another tab has opened with is kept when the first tab moves on" {
  tab = open_tab("/")
  for look in ["Brooch", "Surprise me"] { tab.click(look) }
  surprise = saved_piece(open_tab("/"))
  for look in ["Surprise me", "Pendant"] { tab.click(look) }
  expect pieces_aside(tab) == [surprise]
}

// The first tab saves a piece that isn't hers yet, and the second has the Brooch on show.
fn open_two_with_a_look(is_linked: Bool) -> (BrowserTab, BrowserTab) {
  tab = open_tab("/")
  tab.click("Brooch")
  other = open_tab("/")
  if is_linked {
    tab.visit(copy_link_from(open_own_brooch("1300", browser: "friend")))
    for button in ["Smooth", "Undo"] { tab.click(button) }
  } else {
    tab.click("Surprise me")
  }

  (tab, other)
}

test "a surprise or a link's piece that's brought back in another tab is kept by the first" {
  (tab, other) = open_two_with_a_look(each(false, true))
  piece = saved_piece(tab)
  for button in ["Moth", "Bring it back"] { other.click(button) }
  other.close()
  tab.click("Lotus")
  tab.reload()
  expect is_chosen(tab, "Lotus") and pieces_aside(tab) == [piece]
}

test "a surprise that's hers is set aside like any other, though another tab has edited it" {
  (tab, other) = open_two_with_a_look(false)
  for button in ["Moth", "Bring it back", "Cloisonné"] { other.click(button) }
  tab.click("Lotus")
  expect listed(tab).size == 2
}

test "a surprise that another tab only sets aside and discards isn't hers" {
  (tab, other) = open_two_with_a_look(false)
  for button in ["Moth", "Discard it"] { other.click(button) }
  tab.click("Lotus")
  expect pieces_aside(tab).map(grains_of) == []
}

// Gives the tab another browser's storage without telling it, as if it had slept through the
// changes.
fn copy_storage(from: BrowserTab, to: BrowserTab) {
  for key in from.stored_keys(:local) + to.stored_keys(:local) {
    to.store(:local, key, from.stored(:local, key), is_heard: false)
  }
}

test "however a piece becomes hers in one tab, it's set aside when another moves on from it" {
  set_time_limit(180s)
  var rng = random.new(each(0..24))
  (tab, near) = open_two_with_a_look(rng.below(2) == 0)
  piece = saved_piece(tab)
  is_asleep = rng.below(2) == 0
  other = if is_asleep { open_tab("/", browser: "copy") } else { near }
  if is_asleep { copy_storage(tab, other) }

  claiming = ["reload", "full,reload,free", "Moth,Bring it back"][rng.below(3)]
  afterwards = ["reload", "Moth", "Moth,reload", "Moth,Undo", "Cloisonné,Undo"][rng.below(5)]
  for step in "{claiming},{afterwards}".split(',') {
    match step {
      "reload" => other.reload()
      "full" | "free" => other.set_storage_full(step == "full")
      else => other.click(step)
    }
  }

  if is_asleep { copy_storage(other, tab) }
  leaving = ["Lotus", "Surprise me", "Cloisonné,Undo,Lotus", "Lotus,Undo,Redo"][rng.below(4)]
  for button in leaving.split(',') { tab.click(button) }
  expect pieces_aside(tab) == [piece]
}

// Each piece here is known by its size, and no size is chosen twice.
test "whatever two tabs do, a saved piece only goes when someone changes that very piece" {
  set_time_limit(180s)
  var rng = random.new(each(1, 2, 3))
  link = link_to_brooch()
  tabs = [open_tab(link), open_tab(link)]
  var owed = Set<Text>()
  for size in 19..39 {
    tab = tabs[rng.below(2)]
    before = tab.value("Size")
    step = ["Size", "Size", "Undo", "Redo", "/", link][rng.below(6)]
    if step.starts_with("/") {
      tab.visit(step)
    } else if tab.is_enabled(step) {
      if step == "Size" { tab.type("Size", "{size}") } else { tab.click(step) }
      _ = owed.swap_remove(before)
      is_example = tab.count(css(".gallery [aria-pressed=true]")) == 1
      if not is_example { _ = owed.add(tab.value("Size")) }
    }

    for piece in owed {
      expect pieces_stored(tab).any(it => "{size_of(it)}" == piece)
    }
  }
}

// Each piece here is known by the grains of its first heap. Both examples have 900.
test "whatever two tabs do, her piece is kept until she edits it, and browsing piles nothing up" {
  set_time_limit(300s)
  var rng = random.new(each(1, 2, 3, 4))
  friend = open_own_brooch("3000", browser: "friend")
  link = copy_link_from(friend)
  friend.close()
  tabs = [open_own_brooch("3001"), open_tab("/")]
  looks: List<Text> = ["Brooch", "Pendant", "Surprise me", "Surprise me"]
  choices = looks + ["Grains", "Grains", "Undo", "Undo", "Redo", "Redo", "/", link]
  var owed = Set<Text>.of(["3001"]), at = 0, was_looking = false
  var steps = [Steps { done: [false, true] }, Steps {}]
  for turn in 0..40 {
    if rng.below(5) == 0 { (at, was_looking) = (1 - at, false) }
    (tab, step) = (tabs[at], choices[rng.below(choices.size)])
    (grains, size) = (tab.value("Grains"), tab.value("Size"))
    list_before = pieces_aside(tab)
    if step.starts_with("/") {
      tab.visit(step)
      if step == "/" { _ = owed.add(tab.value("Grains")) }
    } else if tab.is_enabled(step) {
      if step == "Grains" { enter(tab, step, "{3002 + turn}") } else { tab.click(step) }
      is_step = (tab.value("Grains"), tab.value("Size")) != (grains, size)
      if is_step and steps[at].follow(step) {
        _ = owed.swap_remove(grains)
        if (tab.value("Grains").to_int() else 0) > 3000 { _ = owed.add(tab.value("Grains")) }
      }
    }

    _ = owed.swap_remove("900")
    for piece in owed {
      times_listed = pieces_aside(tab).count(it => "{grains_of(it)}" == piece)
      expect times_listed == 1 or (times_listed == 0 and "{grains_of(saved_piece(tab))}" == piece)
    }

    if was_looking and looks.has(step) { expect pieces_aside(tab) == list_before }
    was_looking = looks.has(step)
  }
}

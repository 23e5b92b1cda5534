import test_tabs { BrowserTab, css, wait }
import ../helpers/canvas { pixel_for, point_to }
import ../helpers/controls { enter, grain_counts, open_bare_square }

with test_tabs

fn click_at(tab: BrowserTab, x: F64, y: F64) {
  point_to(tab, x, y)
  tab.pointer_down()
  tab.pointer_up()
}

fn heap_place(tab: BrowserTab) -> (Text, Text) { (tab.value("Across"), tab.value("Down")) }

fn open_with_heap() -> BrowserTab {
  tab = open_bare_square()
  click_at(tab, 3.0, -2.0)
  tab
}

test "a click pours a heap on that cell, and its pin stands there" {
  tab = open_with_heap()
  expect heap_place(tab) == ("3", "-2")
  expect grain_counts(tab) == ["16", "16", "0"]
  expect tab.count(css(".echo")) == 7

  (pin, plate) = (tab.bounding_box("Pin of heap 1"), tab.bounding_box(css(".plate")))
  (left, top) = pixel_for(tab, 3.0, -2.0)
  expect (pin.x + pin.width / 2.0 - plate.x).is_near(left, 1.0)
  expect (pin.y + pin.height / 2.0 - plate.y).is_near(top, 1.0)
}

test "a click still finds its cell when the medallion is zoomed" {
  tab = open_bare_square()
  tab.click("Zoom in")
  wait(1s)
  click_at(tab, -2.0, 1.0)
  expect heap_place(tab) == ("-2", "1")
}

test "nothing is poured by a click outside the rim, a pan, or a click with placing off" {
  tab = open_bare_square()
  click_at(tab, 6.4, 0.0)
  point_to(tab, 1.0, 1.0)
  tab.pointer_down()
  point_to(tab, 2.0, 2.0)
  tab.pointer_up()
  tab.click("Place heaps")
  click_at(tab, -3.0, 1.0)
  expect tab.count(css(".chips button")) == 0
}

test "a double click pours one heap, and not two" {
  tab = open_bare_square()
  for _ in 0..2 { click_at(tab, 2.4, 1.4) }
  expect tab.count(css(".pin")) == 1 and heap_place(tab) == ("2", "1")
}

test "a click anywhere in a heap's cell takes that heap up, and pours nothing" {
  set_time_limit(120s)
  (grid, x, y) = each(("Square grid", 2.0, 2.0), ("Hexagonal grid", 3.0, 1.732))
  tab = open_bare_square()
  tab.click(grid)
  click_at(tab, x, y)
  click_at(tab, 0.0, 0.0)
  for (right, down) in [(0.4, 0.0), (0.0, -0.4), (-0.3, 0.3), (0.0, 0.0)] {
    tab.click("Heap 2")
    wait(1s)
    click_at(tab, x + right, y + down)
    expect tab.count(css(".pin")) == 2 and tab.value("Across") == "2"
  }
}

test "a ninth click says that there's no room" {
  tab = open_bare_square()
  for x in -4..=4 { click_at(tab, F64(x), 2.0) }
  expect tab.count(css(".pin")) == 8
  expect tab.is_visible("There's room for 8 heaps. Remove one to pour another.")
}

test "dragging a pin moves its heap, in one step to undo" {
  tab = open_with_heap()
  tab.hover("Pin of heap 1")
  tab.pointer_down()
  point_to(tab, 1.0, 1.0)
  expect heap_place(tab) == ("1", "1")
  point_to(tab, -4.0, 0.0)
  tab.pointer_up()
  point_to(tab, 2.0, 2.0)
  expect heap_place(tab) == ("-4", "0") and tab.count(css(".pin")) == 1
  expect grain_counts(tab) == ["8", "8", "0"]
  tab.click("Undo")
  expect heap_place(tab) == ("3", "-2")
}

test "a heap that's far off the canvas can be dragged back" {
  tab = open_with_heap()
  enter(tab, "Across", "150")
  tab.hover("Pin of heap 1")
  tab.pointer_down()
  point_to(tab, 1.0, 4.0)
  tab.pointer_up()
  expect heap_place(tab) == ("1", "4")
}

test "Escape puts a dragged heap back" {
  tab = open_with_heap()
  tab.hover("Pin of heap 1")
  tab.pointer_down()
  point_to(tab, 1.0, 1.0)
  tab.press("escape")
  point_to(tab, 2.0, 1.0)
  tab.pointer_up()
  expect heap_place(tab) == ("3", "-2") and tab.count(css(".pin")) == 1
}

test "an interrupted touch puts a dragged heap back" {
  tab = open_with_heap()
  tab.finger_down("Pin of heap 1", 12.0, 12.0)
  (left, top) = pixel_for(tab, 0.0, 4.0)
  tab.finger_move(css(".plate"), left, top)
  expect heap_place(tab) == ("0", "4")
  tab.cancel_touch()
  expect heap_place(tab) == ("3", "-2")
}

test "a pinch pours nothing" {
  tab = open_bare_square()
  tab.finger_down(css(".plate"), 250.0, 250.0)
  tab.finger_down(css(".plate"), 350.0, 350.0, finger: 2)
  tab.finger_up(finger: 2)
  tab.finger_up()
  expect tab.count(css(".pin")) == 0
}

test "the keyboard moves and removes a pin" {
  tab = open_with_heap()
  for key in ["left", "left", "down"] { tab.press_in("Pin of heap 1", key) }
  expect heap_place(tab) == ("1", "-1")
  tab.press("delete")
  expect tab.count(css(".pin")) == 0
}

test "tabbing past the other pins leaves the heap that was moved in hand" {
  tab = open_with_heap()
  click_at(tab, -1.0, 4.0)
  tab.press_in("Pin of heap 1", "left")
  for _ in 0..2 { tab.press("tab") }
  expect heap_place(tab) == ("2", "-2")
}

test "a pin only answers to its own keys" {
  tab = open_with_heap()
  click_at(tab, -1.0, 4.0)
  for key in ["tab", "shift+tab", "shift", "x", "0", "escape", "ctrl+shift+z", "alt+right"] {
    tab.press_in("Pin of heap 1", key)
    expect (key, heap_place(tab)) == (key, ("-1", "4"))
  }

  for (key, place) in [("enter", ("3", "-2")), ("space", ("3", "-2")), ("up", ("3", "-3"))] {
    tab.click("Heap 2")
    tab.press_in("Pin of heap 1", key)
    expect heap_place(tab) == place
  }

  tab.click("Heap 2")
  tab.press_in("Pin of heap 1", "delete")
  expect tab.count(css(".pin")) == 1 and heap_place(tab) == ("-1", "4")
}

test "a heap snaps to a mirror line, unless Shift is held" {
  tab = open_bare_square()
  tab.type("Size", "100")

  // A cell is now 2.9 pixels wide, so this is two cells below the line.
  middle = tab.bounding_box(css(".plate")).width / 2.0
  for (right, is_held, down) in [(100.0, false, "0"), (200.0, true, "2")] {
    if is_held { tab.key_down("shift") }
    tab.point_at(css(".plate"), middle + right, middle + 5.8)
    tab.pointer_down()
    tab.pointer_up()
    expect tab.value("Down") == down
  }
}

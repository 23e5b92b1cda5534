import test_tabs { BrowserTab, css, wait }
import ../helpers/controls { enter, grain_counts, open_blank_phone }

with test_tabs

fn open_phone() -> BrowserTab {
  tab = open_blank_phone(390, 800)
  tab.visit("/")
  tab.click("Brooch")
  enter(tab, "Grains", "1000")
  tab
}

fn settings(tab: BrowserTab) -> List<Text> {
  ["Size", "Background depth", "Grains"].map(field => tab.value(field))
}

// Where the page's top is in the window.
fn page_top(tab: BrowserTab) -> F64 { tab.bounding_box(css(".studio")).y }

test "a swipe that starts on a slider scrolls the page, and leaves her piece and Redo" {
  slider = each("Size", "Background depth", "Heap size")
  tab = open_phone()
  enter(tab, "Grains", "1100")
  tab.click("Undo")
  box = tab.bounding_box(slider)
  tab.finger_down(slider, 0.85 * box.width, box.height / 2.0)
  top = page_top(tab)
  tab.finger_move(slider, 0.85 * box.width, box.height / 2.0 - 200.0)
  tab.finger_up()
  expect page_top(tab) < top - 100.0
  expect settings(tab) == ["18", "3", "1000"] and tab.is_enabled("Redo")
  expect grain_counts(tab)[0] == "4,081"
  tab.reload()
  expect settings(tab) == ["18", "3", "1000"]
}

test "a tap or a sideways drag sets a slider, as one step to undo" {
  tab = open_phone()
  tab.tap("Size")
  expect settings(tab) == ["63", "3", "12250"]
  tab.click("Undo")
  expect settings(tab) == ["18", "3", "1000"]

  box = tab.bounding_box("Size")
  tab.finger_down("Size", 0.13 * box.width, box.height / 2.0)
  tab.finger_move("Size", box.width / 2.0, box.height / 2.0)
  expect tab.is_visible("63 cells to the rim")
  tab.finger_move("Size", 0.0, box.height / 2.0)
  tab.finger_up()
  expect tab.is_visible("5 cells to the rim")
  tab.click("Undo")
  expect settings(tab) == ["18", "3", "1000"]
}

// Chromium's slider goes by the finger's first few pixels, and its scrolling by the next.
test "a swipe that the slider takes for a drag changes nothing, and the slider works afterwards" {
  path = each([(-12.0, 0.0), (-12.0, -96.0)], [(-56.0, -56.0), (-96.0, -96.0)])
  tab = open_phone()
  box = tab.bounding_box("Size")
  (x, y) = (0.85 * box.width, box.height / 2.0)
  tab.finger_down("Size", x, y)
  top = page_top(tab)
  for (across, down) in path { tab.finger_move("Size", x + across, y + down) }
  tab.finger_up()
  expect page_top(tab) < top and settings(tab) == ["18", "3", "1000"]
  tab.press_in("Size", "right")
  expect tab.is_visible("19 cells to the rim")
}

test "a drag that's interrupted is put back" {
  tab = open_phone()
  box = tab.bounding_box("Size")
  tab.finger_down("Size", 0.13 * box.width, box.height / 2.0)
  tab.finger_move("Size", box.width / 2.0, box.height / 2.0)
  expect tab.is_visible("63 cells to the rim")
  tab.cancel_touch()
  expect settings(tab) == ["18", "3", "1000"]
}

// What a scroll has to leave alone: the design as the panel gives it, what's saved, Undo and Redo.
fn state(tab: BrowserTab) -> (List<Text>, List<Text?>, Bool, Bool) {
  stored = tab.stored_keys(:local).map(key => tab.stored(:local, key))
  (tab.texts(css(".panel.left")), stored, tab.is_enabled("Undo"), tab.is_enabled("Redo"))
}

// The controls are found on the page, so one that's added later is tried too.
test "no scroll changes her piece, whichever control it starts on" {
  set_time_limit(180s)
  tab = open_phone()
  for button in ["Jade", "Undo"] { tab.click(button) }
  (before, page) = (state(tab), css(".studio"))
  top = page_top(tab)
  controls = tab.bounding_boxes(css(".panel :is(input, select, button)"))
  expect controls.size > 30
  for i, box in controls {
    (x, y) = (box.x + box.width * [0.15, 0.85][i % 2], box.y - top + box.height / 2.0)
    tab.scroll_by(css(".stage > header"), 0.0, page_top(tab) + y - 550.0)
    tab.finger_down(page, x, y)
    expect (i, state(tab)) == (i, before)

    // It goes whichever way the page can scroll, and not quite straight.
    start = page_top(tab)
    tab.finger_move(page, x - 6.0, y)
    tab.finger_move(page, x - 15.0, y + if start < -400.0 { 35.0 } else { -100.0 })
    tab.finger_up()
    expect (i, state(tab)) == (i, before) and page_top(tab) != start
  }
}

test "the wheel doesn't change her piece, even over a field that has the focus" {
  tab = open_phone()
  for field in ["Background depth", "Size", "Heap size", "Grains", "Across", "Down-right"] {
    tab.focus(field)
    (before, start) = (state(tab), page_top(tab))
    tab.scroll_by(field, 0.0, 30.0)
    wait(1s)
    tab.press("tab")
    expect (field, state(tab)) == (field, before) and page_top(tab) != start
  }
}

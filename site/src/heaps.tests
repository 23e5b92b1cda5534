import test_tabs { BrowserTab, css, open_tab, wait }
import ./helpers/controls {
  enter, grain_counts, is_chosen, open_bare_square, open_touch_screen, settle,
}

with test_tabs

test "an empty tray says what to do" {
  tab = open_bare_square()
  expect grain_counts(tab) == ["0", "0", "0"]
  expect tab.has_text(css(".heaps"), "make the background 4 or more deep")
}

test "a heap's grains, place and repeat each regrow the medallion" {
  tab = open_bare_square()
  tab.click("Add a heap")
  enter(tab, "Grains", "5")
  expect grain_counts(tab) == ["5", "5", "0"]
  enter(tab, "Across", "5")  // Four heaps on the edge, which each lose a grain.
  expect grain_counts(tab) == ["20", "16", "4"]
  enter(tab, "Down", "2")
  expect grain_counts(tab) == ["40", "32", "8"]
  expect tab.texts(css(".summary")) == ["40 grains on 8 cells."]
  tab.click("Mirror")
  expect grain_counts(tab) == ["10", "8", "2"]
  tab.type("Heap size", "0")
  expect grain_counts(tab) == ["2", "2", "0"]
}

test "a heap outside the rim is said to be lost, and is" {
  tab = open_bare_square()
  tab.click("Add a heap")
  enter(tab, "Grains", "3")
  enter(tab, "Across", "6")
  expect tab.texts(css(".summary"))
    == ["12 grains on 4 cells. With 4 outside the rim, 12 will be lost at once."]
  expect grain_counts(tab) == ["12", "0", "12"]
}

test "only a whole number of grains within the limits is poured" {
  tab = open_bare_square()
  tab.click("Add a heap")
  enter(tab, "Grains", "3")
  for mistake in ["", "0", "-4", "2.5", "lots", "1000001"] {
    enter(tab, "Grains", mistake)
    expect grain_counts(tab) == ["3", "3", "0"]
  }

  enter(tab, "Across", "201")
  expect grain_counts(tab) == ["3", "3", "0"]
  enter(tab, "Grains", "1000000")
  expect grain_counts(tab)[0] == "1,000,000"
}

test "a refused number of grains is told what's allowed" {
  tab = open_tab("/")
  tab.click("Brooch")
  message = "Grains: Pour from 1 to 1,000,000 grains."
  for mistake in ["2000000", "0", "1000001", "2.5", "many", ""] {
    enter(tab, "Grains", mistake)
    expect tab.is_visible(message)
    expect grain_counts(tab) == ["3,981", "3,981", "0"]
    tab.click("Dismiss")
    wait(1s)
  }

  enter(tab, "Grains", "1,000,000")
  expect not tab.is_visible(message)
  expect grain_counts(tab) == ["1,003,081", "3,517", "999,564"]
}

test "a refused place is told what's allowed" {
  tab = open_tab("/")
  tab.click("Brooch")
  for (field, mistake) in [("Across", "201"), ("Down-right", "-201")] {
    enter(tab, field, mistake)
    expect tab.is_visible("{field}: Choose from -200 to 200.")
  }

  enter(tab, "Across", "-200")
  expect grain_counts(tab) == ["3,981", "3,081", "900"]
}

// `type` can send a change of its own when a number field turns down a letter, so this presses
// keys.
fn retype(tab: BrowserTab, field: Str, text: Str) {
  tab.press_in(field, "ctrl+a")
  tab.press("backspace")
  for char in text.chars {
    tab.press(if char == ' ' { "space" } else { "{char}" })
  }
}

test "every field gives its name and its limits, and nothing else, for every kind of mistake" {
  set_time_limit(180s)
  (example, field, limits) = each(
    ("Brooch", "Grains", "Pour from 1 to 1,000,000 grains."),
    ("Brooch", "Across", "Choose from -200 to 200."),
    ("Brooch", "Down-right", "Choose from -200 to 200."),
    ("Pendant", "Down", "Choose from -200 to 200."),
  )
  tab = open_tab("/")
  tab.click(example)
  settle(tab)
  before = tab.value(field)
  mistakes: List<Text> = [
    "",
    " ",
    "-",
    "three",
    "many",
    "2.5",
    "1e2",
    "-201",
    "1000001",
    "9".repeat(30),
  ]
  for mistake in mistakes {
    for key in ["enter", "tab"] {
      retype(tab, field, mistake)
      tab.press(key)
      expect tab.is_visible("{field}: {limits}") and tab.count("Dismiss") == 1
      expect tab.value(field) == before and is_chosen(tab, example)
      tab.click("Dismiss")
      wait(1s)
    }
  }
}

test "grains can have commas, and the arrow keys step a place as far as its limit" {
  tab = open_tab("/")
  tab.click("Brooch")
  enter(tab, "Grains", "15,000")
  expect grain_counts(tab)[0] == "18,081"
  enter(tab, "Across", "198")
  for _ in 0..4 { tab.press("up") }
  expect tab.value("Across") == "200" and tab.count("Dismiss") == 0
  tab.click("Undo")
  expect tab.value("Across") == "199"
}

test "a number that's left in its field goes to the heap that it was typed for" {
  tab = open_tab("/")
  tab.type("Grains", "777")
  tab.click("Heap 2")
  expect tab.value("Grains") == "1500"
  tab.click("Heap 1")
  expect tab.value("Grains") == "777"
}

test "a number that's left in its field is kept when another heap's pin is pressed" {
  tab = open_tab("/")
  tab.type("Grains", "777")
  tab.click("Pin of heap 2")
  expect tab.value("Grains") == "1500"
  tab.click("Heap 1")
  expect tab.value("Grains") == "777"
}

type Pointing = click | drag | tap | finger_drag

test "a typed number is kept, whatever is pressed next and however" {
  set_time_limit(180s)
  how = Pointing.all[each(0..Pointing.all.size)]
  tab = open_touch_screen()
  tab.visit("/")
  tab.type("Size", "30")
  for i, target in ["Pin of heap 2", "Pin of heap 1", css(".plate"), "Heap 2", "Add a heap"] {
    tab.click("Heap 1")
    tab.type("Grains", "{700 + i}")
    wait(1s)
    box = tab.bounding_box(target)
    (x, y) = (0.4 * box.width, 0.3 * box.height)
    if how is :click | :drag {
      tab.point_at(target, x, y)
      tab.pointer_down()
      if how is :drag { tab.point_at(target, x + 9.0, y + 9.0) }
      tab.pointer_up()
    } else {
      tab.finger_down(target, x, y)
      if how is :finger_drag { tab.finger_move(target, x + 9.0, y + 9.0) }
      tab.finger_up()
    }

    wait(1s)
    tab.click("Heap 2")
    expect tab.value("Grains") == "167"
    tab.click("Heap 1")
    expect tab.value("Grains") == "{700 + i}"
  }
}

test "removing takes the heap in hand, and undo brings it back" {
  tab = open_tab("/")
  tab.click("Heap 2")
  tab.click("Remove this heap")
  expect tab.texts(css(".chips button")) == ["1"] and tab.value("Grains") == "12000"
  tab.click("Undo")
  expect tab.texts(css(".chips button")) == ["1", "2"] and tab.value("Grains") == "1500"
}

test "a heap that's added to a star isn't poured in its notches" {
  tab = open_tab("/")
  tab.click("Snowflake")
  tab.click("Add a heap")
  expect tab.texts(css(".summary")) == ["6,000 grains on 6 cells."]
}

test "no more than eight heaps can be added" {
  tab = open_bare_square()
  for _ in 0..8 { tab.click("Add a heap") }
  expect tab.count(css(".chips button")) == 8 and tab.is_disabled("Add a heap")
}

test "the slider gives round numbers, up to the limit" {
  tab = open_bare_square()
  tab.click("Add a heap")
  for (notch, grains) in [("9", "10"), ("20", "22"), ("45", "110"), ("184", "1000000")] {
    tab.type("Heap size", notch)
    expect tab.value("Grains") == grains
  }
}

test "each press of an arrow key moves the slider on" {
  tab = open_bare_square()
  tab.click("Add a heap")
  enter(tab, "Grains", "12")
  for _ in 0..11 { tab.press_in("Heap size", "left") }
  expect tab.value("Grains") == "1"
}

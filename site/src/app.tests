import test_tabs { becomes_true, css, open_tab, wait }
import ./helpers/beading_along { position, runs }
import ./helpers/controls { enter, grain_counts, settle }

with test_tabs

test "the first medallion grows until it rests" {
  tab = open_tab("/")
  wait(100ms)
  expect tab.is_visible("Toppling…")
  expect grain_counts(tab) == ["98,403", "94,863", "3,540"]
  expect tab.is_visible("At rest")
}

test "the README's example goes just as it says, from a heap to the first beads" {
  tab = open_tab("/")
  tab.click("Brooch")
  expect tab.value("Grains") == "900"
  enter(tab, "Grains", "1200")
  expect grain_counts(tab) == ["4,281", "4,059", "222"] and tab.is_visible("At rest")

  tab.click("Bead chart")
  expect tab.has_text(css("dialog footer"), "1,027 beads in 37 rows, for brick stitch.")
  key = tab.texts(css(".sheet text"))[2..12].map(label => "{label.cut(' ').0}")
  expect key.join(" ") == "B 108 C 36 D 211 E 114 F 558"
  for button in ["Save chart", "Save rows as text"] { tab.click(button) }
  expect tab.downloads().map(file => file.name) == ["bead-chart.svg", "bead-rows.txt"]

  tab.click("Bead along")
  expect position(tab) == "Row 1 of 37; Left to right; 1B; 0 done, 1,027 left"
  expect runs(tab) == "1B 1D 1E 13F 1E 1D 1B"
  for _ in 0..3 { tab.click("Next") }
  at_13f = "Row 1 of 37; Left to right; 13F; 3 done, 1,024 left"
  expect position(tab) == at_13f

  tab.click("Close")
  tab.reload()
  tab.click("Carry on")
  settle(tab)
  expect position(tab) == at_13f
}

test "each control of the tray regrows the medallion" {
  tab = open_tab("/")
  tab.type("Size", "30")
  expect grain_counts(tab) == ["11,086", "10,510", "576"]
  tab.click("Hexagon")
  expect grain_counts(tab) == ["10,708", "10,042", "666"]
  tab.type("Background depth", "7")
  expect grain_counts(tab) == ["21,872", "10,412", "11,460"]
  tab.click("Square grid")
  expect grain_counts(tab) == ["18,178", "4,888", "13,290"]
}

test "shrinking and growing again loses nothing to rounding" {
  tab = open_tab("/")
  for size in ["5", "31", "90"] { tab.type("Size", size) }
  expect grain_counts(tab) == ["98,403", "94,863", "3,540"]
}

test "heaps that a smaller tray leaves outside are counted as lost" {
  tab = open_tab("/")
  tab.click("Scale the heaps with it")
  tab.type("Size", "10")
  expect grain_counts(tab) == ["22,047", "1,179", "20,868"]
}

test "a slide is one step to undo, and a choice that changes nothing is none" {
  tab = open_tab("/")
  tab.click("Rosette")
  tab.click("Hexagonal grid")
  expect tab.is_disabled("Undo")

  slider = tab.bounding_box("Size")
  tab.point_at("Size", slider.width / 2.0, slider.height / 2.0)
  tab.pointer_down()
  for x in [100.0, 50.0, 0.0] { tab.point_at("Size", x, slider.height / 2.0) }
  tab.pointer_up()
  expect tab.value("Size") == "5"

  tab.click("Undo")
  expect tab.value("Size") == "90" and tab.is_disabled("Undo")
  tab.click("Redo")
  expect tab.value("Size") == "5" and tab.is_disabled("Redo")
}

test "the keys do what the help says" {
  tab = open_tab("/")
  tab.click("Brooch")
  tab.press("ctrl+z")
  expect tab.value("Size") == "90"
  tab.press("ctrl+shift+z")
  expect tab.value("Size") == "18"
  tab.press("?")
  expect tab.has_text(css("dialog"), "abelian sandpile")
  tab.click("Close")
  tab.press("b")
  expect tab.has_text(css("dialog"), "Bead chart")
}

test "a picture that's asked for too soon, and twice, is saved once the sand rests" {
  tab = open_tab("/")
  tab.click("Save picture")
  tab.click("Save picture")
  wait(100ms)
  expect tab.is_visible("Toppling…") and tab.downloads().is_empty()
  settle(tab)
  expect becomes_true(20s, () => not tab.downloads().is_empty())
  wait(2s)

  expect tab.downloads().map(file => file.name) == ["medallion.png"]
  png = tab.downloads()[0].body
  expect png.be32(16) == 2400 and png.be32(20) == 2400 and png.size > 200_000
}

test "the page fits a phone and a tablet" {
  tab = open_tab("/")
  settle(tab)
  for width in [360, 700, 1024] {
    tab.resize(width, 800)
    expect not tab.overflows_horizontally(css("html, .panel"))
  }
}

test "on a phone, the medallion stays in sight of the controls" {
  tab = open_tab("/")
  tab.resize(390, 800)
  tab.click("Beads")
  (plate, button) = (tab.bounding_box(css(".plate")), tab.bounding_box("Beads"))
  expect plate.y >= 0.0 and plate.y + plate.height <= button.y
}

test "nothing that's done at random breaks it" {
  set_time_limit(180s)
  tab = open_tab("/")
  tab.click("Brooch")
  tab.run_random_steps(80)
}

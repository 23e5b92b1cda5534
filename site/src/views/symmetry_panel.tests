import test_tabs { BrowserTab, css, open_tab, wait }
import ../helpers/canvas { color_of }
import ../helpers/controls { enter, grain_counts, open_bare_square, settle }

with test_tabs

const again = "Topple again in a random order"

fn folds(tab: BrowserTab) -> Text {
  settle(tab)
  tab.texts(css(".folds")).join("").replace("The heaps, outline and grid share ", "")
}

test "the wedge widens as the heaps lose their symmetry" {
  tab = open_bare_square()
  expect folds(tab)
    == "4-fold rotation and 4 mirror lines, so a wedge of 21 cells topples for all 121."
  tab.click("Add a heap")
  enter(tab, "Across", "3")
  enter(tab, "Down", "1")
  tab.click("Ring")
  expect folds(tab) == "4-fold rotation, so a wedge of 31 cells topples for all 121."
  tab.click("Mirror")
  expect folds(tab) == "1 mirror line, so a wedge of 66 cells topples for all 121."
  tab.click("Once")
  expect folds(tab) == "no symmetry, so all 121 cells are toppled."
}

fn chart_summary(tab: BrowserTab) -> Text {
  tab.click("Bead chart")
  tab.texts(css("dialog footer p"))[0].cut('.').0
}

test "a triangle keeps half of the Brooch's symmetry, and loses grains over its rim" {
  tab = open_tab("/")
  for button in ["Brooch", "Triangle"] { tab.click(button) }
  expect grain_counts(tab) == ["2,388", "1,728", "660"]
  expect tab.is_visible(
    "The heaps, outline and grid share 3-fold rotation and 3 mirror lines, so a wedge of 91 cells topples for all 496."
  )
  expect chart_summary(tab) == "496 beads in 31 rows, for brick stitch"
}

test "with no heap, a deep background topples by itself, in the wedge that its outline allows" {
  tab = open_tab("/")
  for button in ["Pendant", "Remove this heap", "Hexagon"] { tab.click(button) }
  tab.type("Background depth", "4")
  expect grain_counts(tab) == ["5,940", "3,222", "2,718"]
  expect folds(tab)
    == "2-fold rotation and 2 mirror lines, so a wedge of 394 cells topples for all 1,485."
  expect chart_summary(tab) == "1,485 beads in 41 rows, for loom or square stitch"
}

test "showing the computed cells dims the others" {
  tab = open_bare_square()
  tab.click("Show the computed cells")
  settle(tab)
  expect [color_of(tab, -1.0, -4.0), color_of(tab, 1.0, -4.0), color_of(tab, -4.0, -1.0)]
    == ["faf3df", "3e3c37", "3e3c37"]
}

test "toppling again in a random order gives the same, until the design changes" {
  tab = open_tab("/")
  tab.type("Size", "30")
  counts = grain_counts(tab)
  for _ in 0..2 {
    tab.click(again)
    wait(50ms)
    expect tab.is_visible("Toppling…") and tab.is_disabled(again)
    expect not tab.has_text(css(".symmetry"), "Identical")
    expect grain_counts(tab) == counts
    expect folds(tab) == "All 2,917 cells are toppled, in a random order and with no wedge."
    expect tab.texts(css(".verdict")) == ["Identical: all 2,917 cells came out the same."]
  }

  tab.click("Circle")
  tab.click("Undo")
  expect folds(tab).starts_with("6-fold rotation and 6 mirror lines")
  expect not tab.has_text(css(".symmetry"), "Identical")
}

test "a change in the middle of toppling again takes its place" {
  tab = open_tab("/")
  tab.type("Size", "30")
  settle(tab)
  tab.click(again)
  wait(50ms)
  tab.click("Hexagon")
  expect grain_counts(tab) == ["10,708", "10,042", "666"]
  expect not tab.has_text(css(".symmetry"), "came out")
}

import test_tabs { css, open_tab }
import ../helpers/canvas { color_of }
import ../helpers/controls { enter, open_bare_square, settle }

with test_tabs

test "each pot says how many cells have its color" {
  tab = open_tab("/")
  settle(tab)
  expect tab.texts(css(".pot small")) == ["204", "2,994", "432", "8,209", "3,432", "10,530"]
  tab.click("Square grid")
  expect tab.count(css(".pot")) == 4
}

test "a pot recolors just its own cells, and a palette recolors them all" {
  tab = open_bare_square()
  tab.click("Add a heap")
  enter(tab, "Grains", "6")  // That leaves 2 in the middle, and 1 on each neighbor.
  tab.type("Color for 1 grain", "#00ff00")
  settle(tab)
  expect [color_of(tab, 0.0, 0.0), color_of(tab, 1.0, 0.0), color_of(tab, 1.0, 1.0)]
    == ["1f7fa8", "00ff00", "faf3df"]

  tab.click("Ember")
  settle(tab)
  expect [color_of(tab, 0.0, 0.0), color_of(tab, 1.0, 0.0)] == ["a8281c", "f28a1e"]
  tab.click("Undo")
  expect tab.value("Color for 1 grain") == "#00ff00"
}

// Works the controls, for all the page tests. The figures that those expect come from a separate,
// plain program that topples the whole grid.
import test_tabs { BrowserTab, becomes_true, css, open_blank_tab, open_tab, wait }

pub fn settle(tab: BrowserTab) {
  expect becomes_true(30s, () => tab.count(css(".stage[aria-busy=false]")) == 1)
  wait(50ms)
}

// The grains poured, remaining and lost, once the sand is at rest.
pub fn grain_counts(tab: BrowserTab) -> List<Text> {
  settle(tab)
  tab.texts(css(".ledger dd"))
}

// A bare square of 11 by 11 cells, which is small enough to work out by hand.
pub fn open_bare_square() -> BrowserTab {
  tab = open_tab("/")
  tab.type("Size", "5")
  tab.type("Background depth", "0")
  for control in ["Square grid", "Square", "Remove this heap", "Remove this heap"] {
    tab.click(control)
  }

  tab
}

// It shows nothing until it visits the page.
pub fn open_touch_screen() -> BrowserTab {
  tab = open_blank_tab()
  tab.add_touch_screen()
  tab
}

pub fn open_blank_phone(width: Int, height: Int) -> BrowserTab {
  tab = open_touch_screen()
  tab.resize(width, height)
  tab
}

pub fn is_chosen(tab: BrowserTab, button: Str) -> Bool {
  tab.attribute(button, "aria-pressed") == "true"
}

pub fn enter(tab: BrowserTab, field: Str, text: Str) {
  tab.type(field, text)
  tab.press("enter")
}

// Gives each of these counts of grains the color.
pub fn recolor(tab: BrowserTab, counts: [Int], code: Str) {
  for grains in counts {
    tab.type("Color for {grains.with_noun("grain", "grains")}", code)
  }
}

pub fn open_recolored(example: Str, counts: [Int], code: Str) -> BrowserTab {
  tab = open_tab("/")
  tab.click(example)
  recolor(tab, counts, code)
  tab
}

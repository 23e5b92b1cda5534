// What the page tests share. The figures that they expect come from a separate, plain program that
// topples the whole grid.
import test_tabs { BrowserTab, becomes_true, css, open_tab, wait }
import ./rules/enamel { Palette }

pub fn settle(tab: BrowserTab) {
  expect becomes_true(30s, () => tab.count(css(".stage[aria-busy=false]")) == 1)
  wait(50ms)
}

// The grains poured, remaining and lost, once the sand is at rest.
pub fn grain_counts(tab: BrowserTab) -> List<Text> {
  settle(tab)
  tab.texts(css(".ledger dd"))
}

// A bare square of 11 by 11 cells, which is small enough to work out by hand.
pub fn open_bare_square() -> BrowserTab {
  tab = open_tab("/")
  tab.type("Size", "5")
  tab.type("Background depth", "0")
  for control in ["Square grid", "Square", "Remove this heap", "Remove this heap"] {
    tab.click(control)
  }

  tab
}

pub fn enter(tab: BrowserTab, field: Str, text: Str) {
  tab.type(field, text)
  tab.press("enter")
}

// The Brooch, made her own with another number of grains.
pub fn open_own_brooch(grains: Str, browser: Str = "tab") -> BrowserTab {
  tab = open_tab("/", browser: browser)
  tab.click("Brooch")
  enter(tab, "Grains", grains)
  tab
}

pub fn copy_link_from(tab: BrowserTab) -> Text {
  tab.click("Copy link")
  expect tab.is_visible("A link to this medallion has been copied.")
  (_, query) = (tab.copied() else "").cut('?')
  "/?{query else ""}"
}

// The descriptions of the pieces that are set aside.
pub fn listed(tab: BrowserTab) -> List<Text> { tab.texts(css(".shelf li p")) }

// A button of one of those pieces, counting from 1.
pub fn in_listed(row: Int, button: Str) -> Text {
  css(".shelf li:nth-child({row}) button", text: button)
}

// The palettes whose commonest color is in a row's likeness.
pub fn palettes_in(tab: BrowserTab, list: Str, row: Int) -> List<Palette> {
  canvas = css("{list} li:nth-child({row}) canvas")
  expect becomes_true(30s, () => tab.count(canvas) == 1)
  seen = List.filled_by(36, i => tab.color_at(canvas, F64(12 + 5 * (i % 6)), F64(14 + 2 * (i / 6))))
  [Palette.garnet, Palette.jade, Palette.lapis].filter(palette => {
    color = palette.enamel().colors[0]
    seen.any(
      it => (it.r - color.red()).abs() + (it.g - color.green()).abs() + (it.b - color.blue()).abs()
        < 6
    )
  })
}

// Where a place on a medallion of size 5 is, in pixels from the canvas's corner. With its rim, the
// canvas is 13.845 cells wide.
pub fn pixel_for(tab: BrowserTab, x: F64, y: F64) -> (F64, F64) {
  side = tab.bounding_box(css("#medallion")).width
  (side * (0.5 + x / 13.845), side * (0.5 + y / 13.845))
}

pub fn point_to(tab: BrowserTab, x: F64, y: F64) {
  (left, top) = pixel_for(tab, x, y)
  tab.point_at(css(".plate"), left, top)
}

// The first palette, from the fullest cells to the emptiest.
pub const lapis = ["10265c", "1f7fa8", "e8c36a", "faf3df", "b5332e", "14141f"]

pub fn color_of(tab: BrowserTab, x: F64, y: F64) -> Text {
  (left, top) = pixel_for(tab, x, y)
  color = tab.color_at(css("#medallion"), left, top)
  "{color.r.hex(2)}{color.g.hex(2)}{color.b.hex(2)}"
}

// A lopsided medallion on each lattice, in which a swapped or mirrored cell would show.
pub const lopsided_square: List<Text> = [
  "11111302031", "11113231323", "11132132312", "11203332332", "11221223220", "11203332332",
  "11132132312", "11113231323", "11111302031", "11111122211", "11111111111",
]

pub const lopsided_hexagon: List<Text> = [
  "143413", "1555512", "55515551", "215555121", "1315551311", "11251152111", "1112321111",
  "111111111", "11111111", "1111111", "111111",
]

pub fn open_lopsided(is_hexagonal: Bool) -> BrowserTab {
  tab = open_bare_square()
  if is_hexagonal {
    for control in ["Hexagonal grid", "Hexagon"] { tab.click(control) }
  }

  tab.type("Background depth", "1")
  tab.click("Add a heap")
  tab.click("Once")
  entries = if is_hexagonal {
    [("Grains", "120"), ("Across", "1"), ("Down-right", "-3")]
  } else {
    [("Grains", "90"), ("Across", "2"), ("Down", "-1")]
  }

  for (field, text) in entries { enter(tab, field, text) }
  settle(tab)
  tab
}

pub fn bead_along(tab: BrowserTab) {
  settle(tab)
  tab.click("Bead chart")
  tab.click("Bead along")
}

pub fn open_beading(example: Str) -> BrowserTab {
  tab = open_tab("/")
  tab.click(example)
  bead_along(tab)
  tab
}

// The row, its direction, any gap or run that's begun, the current run, and the beads that are done
// and left.
pub fn position(tab: BrowserTab) -> Text {
  tab.texts(css(".now h3, .now .way, .now .skip, .now .rest, .now .swatch, .tallies b")).join("; ")
}

// Gives each of these counts of grains the color.
pub fn recolor(tab: BrowserTab, counts: [Int], code: Str) {
  for grains in counts {
    tab.type("Color for {grains.with_noun("grain", "grains")}", code)
  }
}

pub fn open_recolored(example: Str, counts: [Int], code: Str) -> BrowserTab {
  tab = open_tab("/")
  tab.click(example)
  recolor(tab, counts, code)
  tab
}

// For each step that a tab can undo or redo, whether it was an edit.
pub data Steps { done: List<Bool> = [], undone: List<Bool> = [] }

// Says whether the step edits the piece on show, or undoes an edit to it.
pub fn Steps.follow(edit self, step: Str) -> Bool {
  is_edit = match step {
    "Undo" => @done.pop() else panic("there's nothing to undo")
    "Redo" => @undone.pop() else panic("there's nothing to redo")
    else => step is "Grains" | "Size"
  }

  if step == "Undo" { @undone.push(is_edit) } else { @done.push(is_edit) }
  is_edit
}

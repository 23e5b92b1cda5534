// Makes pieces of her own, and reads the lists and the storage that keep them.
import json
import test_tabs { BrowserTab, becomes_true, css, open_tab }
import ../rules/enamel { Palette }
import ../rules/examples { Example }
import ../rules/piece { Piece }
import ./controls { enter }

// The Brooch, made her own with another number of grains.
pub fn open_own_brooch(grains: Str, browser: Str = "tab") -> BrowserTab {
  tab = open_tab("/", browser: browser)
  tab.click("Brooch")
  enter(tab, "Grains", grains)
  tab
}

pub fn copy_link_from(tab: BrowserTab) -> Text {
  tab.click("Copy link")
  expect tab.is_visible("A link to this medallion has been copied.")
  (_, query) = (tab.copied() else "").cut('?')
  "/?{query else ""}"
}

pub fn link_to_brooch() -> Text {
  tab = open_tab("/", browser: "friend")
  tab.click("Brooch")
  copy_link_from(tab)
}

// The Brooch as JSON, with two colors that the page itself would never write.
pub fn see_through_brooch() -> Text {
  json.encode(Example.brooch.piece())
    .replace("#10265c", "#10265c00")
    .replace("#1f7fa8", "#1f7fa880")
}

pub fn is_warned(tab: BrowserTab) -> Bool {
  tab.is_visible("Your changes couldn't be saved on this device.")
}

// The page's two lists of pieces, whose rows are counted from 1.
pub table Panel | selector: Str {
  set_aside     | ".shelf"
  beading       | ".beading"
}

// How the lists describe these two examples, whatever their grains and colors.
pub const a_brooch = "Hexagon, size 18, 1 heap"
pub const a_pendant = "Quatrefoil, size 24, 1 heap"

// The descriptions of the pieces that are set aside.
pub fn listed(tab: BrowserTab) -> List<Text> { tab.texts(css(".shelf li p")) }

pub fn button_in(panel: Panel, row: Int, label: Str) -> Text {
  css("{panel.selector} li:nth-child({row}) button", text: label)
}

// The palettes whose commonest color is in a row's likeness.
pub fn palettes_in(tab: BrowserTab, panel: Panel, row: Int) -> List<Palette> {
  canvas = css("{panel.selector} li:nth-child({row}) canvas")
  expect becomes_true(30s, () => tab.count(canvas) == 1)
  seen = List.filled_by(36, i => tab.color_at(canvas, F64(12 + 5 * (i % 6)), F64(14 + 2 * (i / 6))))
  [Palette.garnet, Palette.jade, Palette.lapis].filter(palette => {
    color = palette.enamel().colors[0]
    seen.any(
      it => (it.r - color.red()).abs() + (it.g - color.green()).abs() + (it.b - color.blue()).abs()
        < 6
    )
  })
}

// These three read the browser's storage, whatever the tab shows.
pub fn saved_piece(tab: BrowserTab) -> Piece {
  json.decode<Piece>(tab.stored(:local, "piece") else "")
}

// Oldest first.
pub fn pieces_aside(tab: BrowserTab) -> List<Piece> {
  json.decode<List<Piece>>(tab.stored(:local, "set aside") else "[]")
}

// The saved piece comes first.
pub fn pieces_stored(tab: BrowserTab) -> List<Piece> {
  [saved_piece(tab)].list() + pieces_aside(tab)
}

// A test tells its pieces apart by the grains of their first heaps, or by their sizes.
pub fn grains_of(piece: Piece) -> Int { piece.design.heaps[0].grains }

pub fn size_of(piece: Piece) -> Int { piece.design.radius }

// For each step that a tab can undo or redo, whether it was an edit.
pub data Steps { done: List<Bool> = [], undone: List<Bool> = [] }

// Says whether the step edits the piece on show, or undoes an edit to it.
pub fn Steps.follow(edit self, step: Str) -> Bool {
  is_edit = match step {
    "Undo" => @done.pop() else panic("there's nothing to undo")
    "Redo" => @undone.pop() else panic("there's nothing to redo")
    else => step is "Grains" | "Size"
  }

  if step == "Undo" { @undone.push(is_edit) } else { @done.push(is_edit) }
  is_edit
}

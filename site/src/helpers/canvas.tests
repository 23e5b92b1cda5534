// Points to the cells of a medallion of size 5, and reads their colors back.
import test_tabs { BrowserTab, becomes_true, css }
import ./controls { enter, open_bare_square, settle }

// This includes the rim, and the margin round it.
const cells_across = 13.845

// Turns cells from the medallion's middle into pixels from the corner of a picture this wide.
pub fn pixel_in(side: F64, x: F64, y: F64) -> (F64, F64) {
  (side * (0.5 + x / cells_across), side * (0.5 + y / cells_across))
}

pub fn pixel_for(tab: BrowserTab, x: F64, y: F64) -> (F64, F64) {
  pixel_in(tab.bounding_box(css("#medallion")).width, x, y)
}

pub fn point_to(tab: BrowserTab, x: F64, y: F64) {
  (left, top) = pixel_for(tab, x, y)
  tab.point_at(css(".plate"), left, top)
}

// The first palette, from the fullest cells to the emptiest.
pub const lapis = ["10265c", "1f7fa8", "e8c36a", "faf3df", "b5332e", "14141f"]

pub fn color_of(tab: BrowserTab, x: F64, y: F64) -> Text {
  (left, top) = pixel_for(tab, x, y)
  color = tab.color_at(css("#medallion"), left, top)
  "{color.r.hex(2)}{color.g.hex(2)}{color.b.hex(2)}"
}

// The grains in each row of a square or a hexagon. `grains_at` is given the middle of each cell,
// and a cell that it can't read is "?".
pub fn read_rows(is_hexagonal: Bool, grains_at: fn(F64, F64) -> Int?) -> List<Text> {
  List.filled_by(11, row => {
    length = if is_hexagonal { 11 - (row - 5).abs() } else { 11 }
    y = F64(row - 5) * if is_hexagonal { 0.866 } else { 1.0 }
    cells = List.filled_by(length, column => grains_at(F64(column) - F64(length - 1) / 2.0, y))
    cells.map(cell => if cell is some(grains) { "{grains}" } else { "?" }).join("")
  })
}

// A lopsided medallion on each lattice, in which a swapped or mirrored cell would show.
pub const lopsided_square: List<Text> = [
  "11111302031", "11113231323", "11132132312", "11203332332", "11221223220", "11203332332",
  "11132132312", "11113231323", "11111302031", "11111122211", "11111111111",
]

pub const lopsided_hexagon: List<Text> = [
  "143413", "1555512", "55515551", "215555121", "1315551311", "11251152111", "1112321111",
  "111111111", "11111111", "1111111", "111111",
]

pub fn open_lopsided(is_hexagonal: Bool) -> BrowserTab {
  tab = open_bare_square()
  if is_hexagonal {
    for control in ["Hexagonal grid", "Hexagon"] { tab.click(control) }
  }

  tab.type("Background depth", "1")
  tab.click("Add a heap")
  tab.click("Once")
  entries = if is_hexagonal {
    [("Grains", "120"), ("Across", "1"), ("Down-right", "-3")]
  } else {
    [("Grains", "90"), ("Across", "2"), ("Down", "-1")]
  }

  for (field, text) in entries { enter(tab, field, text) }
  settle(tab)
  tab
}

// Presses Save picture, and waits for the file.
pub fn save_picture(tab: BrowserTab) -> List<u8> {
  earlier = tab.downloads().size
  tab.click("Save picture")
  expect becomes_true(30s, () => tab.downloads().size > earlier)
  tab.downloads()[earlier].body
}

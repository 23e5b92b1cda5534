import test_tabs { BrowserTab, css, open_tab, wait }
import ../helpers/canvas { lopsided_hexagon, lopsided_square, open_lopsided }
import ../helpers/controls { open_recolored, recolor, settle }
import ../helpers/pieces { copy_link_from, open_own_brooch }
import ../helpers/saved_chart { DrawnBead, between, read_colors, read_letters }

with test_tabs

// The rows below the key.
fn rows_of(found: [DrawnBead]) -> List<Text> {
  var rows = Map<Int, Text>()
  for bead in found.filter(bead => bead.y > 130).sorted_by(bead => (bead.y, bead.x)) {
    rows.get_or_insert(bead.y, "").add("{bead.letter}")
  }

  rows.values()
}

test "the saved chart has every bead in its place, by letter and by color" {
  is_hexagonal = each(false, true)
  tab = open_lopsided(is_hexagonal)
  tab.click("Bead chart")
  tab.click("Save chart")
  file = tab.downloads()[0]
  (expected, fullest) = if is_hexagonal { (lopsided_hexagon, 5) } else { (lopsided_square, 3) }
  expect file.name == "bead-chart.svg"
  expect rows_of(read_letters(file.text())) == expected
  expect rows_of(read_colors(file.text(), fullest)) == expected

  // Both outlines are the same on the left as on the right, and the sheet is 620 wide.
  letters = read_letters(file.text()).filter(bead => bead.y > 130)
  expect letters.all(bead => letters.any(other => other.y == bead.y and other.x == 620 - bead.x))
}

test "the preview has each letter on its bead" {
  tab = open_lopsided(false)
  tab.click("Bead chart")
  wait(1s)

  // The first shape after the key's four is the two A beads of the top row.
  shape = tab.bounding_boxes(css(".sheet path"))[4]
  expect tab.bounding_boxes(css(".sheet text", text: "AA"))[0].overlaps(shape)
}

test "the preview, the summary and the written rows agree with the medallion" {
  tab = open_lopsided(false)
  tab.type("Color for 0 grains", "#ff00ff")
  tab.click("Bead chart")
  expect tab.texts(css("dialog footer p"))
    == ["121 beads in 11 rows, for loom or square stitch. With 2 mm beads it's about 2 cm wide."]
  expect tab.texts(css(".sheet text"))[2..6] == ["A", "7 beads, #ff00ff", "B", "58 beads, #e8c36a"]

  tab.click("Save rows as text")
  words = tab.downloads()[0].text()
  expect words.contains("A  #ff00ff  7 beads\n")
  expect words.contains("\nRow 1, indent 0: 5B 1D 1A 1C 1A 1D 1B\n")
  tab.click("Save chart")
  expect tab.downloads()[1].text().contains("z' fill='#ff00ff'/>")
}

test "a chart that's opened too soon waits for the sand to rest" {
  tab = open_tab("/")
  settle(tab)
  tab.click("Lotus")
  tab.click("Bead chart")
  expect tab.is_visible("The chart will be ready when the sand is at rest.")
  expect not tab.is_visible("Save chart")
  settle(tab)
  expect tab.is_visible("Save chart") and tab.has_text(css("dialog"), "For a quicker piece")
  tab.press("escape")
  expect tab.count(css("dialog")) == 0
}

test "after a change, the chart is of the new design and never of the old one" {
  tab = open_tab("/")
  tab.click("Brooch")
  settle(tab)
  tab.click("Bead chart")
  expect tab.has_text(css("dialog footer"), "1,027 beads in 37 rows")
  tab.press("escape")
  tab.click("Undo")
  tab.click("Bead chart")
  expect not tab.is_visible("Save chart")
  settle(tab)
  expect tab.has_text(css("dialog footer"), "25,801 beads")
}

// `key` has each letter and its total.
data Saved { key: Text, words: Text, svg: Text }

fn Saved.row(self, number: Int) -> Text {
  between(between(@words, "\nRow {number}, ", "\n"), ": ", "\n")
}

// Saves both files, and checks that they have the same key as the page, colors included.
fn saved_from(tab: BrowserTab) -> Saved {
  settle(tab)
  for button in ["Bead chart", "Save rows as text", "Save chart"] { tab.click(button) }
  [svg, words, ..] = tab.downloads().reversed().map(file => file.text()) else panic("two are saved")
  on_page = key_in(tab.texts(css(".sheet text")))
  in_svg =
    key_in(svg.lines().filter(it => it.starts_with("<text")).map(it => "{between(it, "'>", "<")}"))
  in_words = words.lines().filter(line => line.contains("  #"))
  expect on_page == in_words.map(line => "{line}") and in_svg == on_page
  tab.click("Close")
  key = in_words.map(line => "{line[..1]} {between(line[3..], "  ", " ")}").join(", ")
  Saved { key, words, svg }
}

// The key among a drawing's labels, in the form that the saved rows have it.
fn key_in(labels: [Text]) -> List<Text> {
  List.filled_by(labels.size, i => i).filter_map(i => {
    (total, color) = labels[i].cut_text(", #")
    code = try color
    "{labels[i - 1]}  #{code}  {total}"
  })
}

test "a letter with no beads is left out of the key, but is still the first for its color" {
  tab = open_own_brooch("1200")
  expect saved_from(tab).key == "B 108, C 36, D 211, E 114, F 558"
  recolor(tab, [0], "#e8c36a")
  saved = saved_from(tab)
  expect saved.key == "A 211, B 108, C 36, E 114, F 558"
  expect saved.row(1) == "1B 1A 1E 13F 1E 1A 1B"
}

test "two counts of one color share a letter, until their colors differ again" {
  tab = open_recolored("Brooch", [0], "#10265c")
  saved = saved_from(tab)
  expect saved.key == "A 504, B 78, C 18, D 331, E 96"
  expect saved.words.contains("\nA  #10265c  504 beads\n")
  expect saved.row(14) == "1D 8A 1D 1A 1E 3A 2D 3A 1E 1A 1D 8A 1D"
  beads = read_letters(saved.svg)
  expect List.filled_by(6, i => beads.count(bead => bead.letter == i)) == [504, 78, 18, 331, 96, 0]
  expect tab.texts(css(".pot small")) == ["6", "78", "18", "331", "96", "498"]
  tab.click("Undo")
  expect saved_from(tab).key == "A 6, B 78, C 18, D 331, E 96, F 498"
}

test "colors that differ at all stay apart" {
  saved = saved_from(open_recolored("Brooch", [4], "#10265d"))
  expect saved.key == "A 6, B 78, C 18, D 331, E 96, F 498" and saved.row(2) == "1D 1E 16F 1E 1D"
}

test "several letters can be shared at once, and a link shares them too" {
  tab = open_recolored("Brooch", [1, 2], "#e8c36a")
  recolor(tab, [4], "#10265c")
  saved = saved_from(tab)
  expect saved.key == "A 6, B 427, E 594" and saved.row(3) == "1B 1E 2B 13E 2B 1E 1B"
  expect saved_from(open_tab(copy_link_from(tab), browser: "friend")) == saved
}

test "on the square grid only its four colors count" {
  tab = open_recolored("Pendant", [0], "#c4452d")
  expect saved_from(tab).key == "A 100, B 252, C 313, D 896"
  recolor(tab, [3], "#3f9469")
  saved = saved_from(tab)
  expect saved.key == "A 100, B 252, C 1,209" and saved.row(3) == "15C"
}

test "a gap still ends a run when every bead is alike" {
  saved = saved_from(open_recolored("Rose window", [0, 1, 2, 3, 4, 5], "#10265c"))
  expect saved.key == "A 25,801" and saved.row(32) == "6A (skip 9) 70A (skip 9) 6A"
}

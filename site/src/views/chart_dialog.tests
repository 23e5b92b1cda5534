import test_tabs { BrowserTab, css, open_tab, wait }
import ../chart/reading { Bead, between, colored, lettered }
import ../helpers { lopsided_hexagon, lopsided_square, open_lopsided, open_own_brooch, settle }

with test_tabs

// The rows below the key.
fn rows_of(found: [Bead]) -> List<Text> {
  var rows = Map<Int, Text>()
  for bead in found.filter(bead => bead.y > 130).sorted_by(bead => (bead.y, bead.x)) {
    rows.get_or_insert(bead.y, "").add("{bead.grains}")
  }

  rows.values()
}

test "the saved chart has every bead in its place, by letter and by color" {
  is_hexagonal = each(false, true)
  tab = open_lopsided(is_hexagonal)
  tab.click("Bead chart")
  tab.click("Save chart")
  file = tab.downloads()[0]
  (expected, fullest) = if is_hexagonal { (lopsided_hexagon, 5) } else { (lopsided_square, 3) }
  expect file.name == "bead-chart.svg"
  expect rows_of(lettered(file.text())) == expected
  expect rows_of(colored(file.text(), fullest)) == expected

  // Both outlines are the same on the left as on the right, and the sheet is 620 wide.
  letters = lettered(file.text()).filter(bead => bead.y > 130)
  expect letters.all(bead => letters.any(other => other.y == bead.y and other.x == 620 - bead.x))
}

test "the preview has each letter on its bead" {
  tab = open_lopsided(false)
  tab.click("Bead chart")
  wait(1s)

  // The first shape after the key's four is the two A beads of the top row.
  shape = tab.bounding_boxes(css(".sheet path"))[4]
  expect tab.bounding_boxes(css(".sheet text", text: "AA"))[0].overlaps(shape)
}

test "the preview, the summary and the written rows agree with the medallion" {
  tab = open_lopsided(false)
  tab.type("Color for 0 grains", "#ff00ff")
  tab.click("Bead chart")
  expect tab.texts(css("dialog footer p"))
    == ["121 beads in 11 rows, for loom or square stitch. With 2 mm beads it's about 2 cm wide."]
  expect tab.texts(css(".sheet text"))[2..6] == ["A", "7 beads, #ff00ff", "B", "58 beads, #e8c36a"]

  tab.click("Save rows as text")
  words = tab.downloads()[0].text()
  expect words.contains("A  #ff00ff  7 beads\n")
  expect words.contains("\nRow 1, indent 0: 5B 1D 1A 1C 1A 1D 1B\n")
  tab.click("Save chart")
  expect tab.downloads()[1].text().contains("z' fill='#ff00ff'/>")
}

test "a chart that's opened too soon waits for the sand to rest" {
  tab = open_tab("/")
  settle(tab)
  tab.click("Lotus")
  tab.click("Bead chart")
  expect tab.is_visible("The chart will be ready when the sand is at rest.")
  expect not tab.is_visible("Save chart")
  settle(tab)
  expect tab.is_visible("Save chart") and tab.has_text(css("dialog"), "For a quicker piece")
  tab.press("escape")
  expect tab.count(css("dialog")) == 0
}

test "after a change, the chart is of the new design and never of the old one" {
  tab = open_tab("/")
  tab.click("Brooch")
  settle(tab)
  tab.click("Bead chart")
  expect tab.has_text(css("dialog footer"), "1,027 beads in 37 rows")
  tab.press("escape")
  tab.click("Undo")
  tab.click("Bead chart")
  expect not tab.is_visible("Save chart")
  settle(tab)
  expect tab.has_text(css("dialog footer"), "25,801 beads")
}

// `key` has each letter and its total.
data Saved { key: Text, words: Text, svg: Text }

// Saves both files, and checks that they have the same key as the page, colors included.
fn saved_from(tab: BrowserTab) -> Saved {
  settle(tab)
  for button in ["Bead chart", "Save rows as text", "Save chart"] { tab.click(button) }
  [svg, words, ..] = tab.downloads().reversed().map(file => file.text()) else panic("two are saved")
  on_page = key_in(tab.texts(css(".sheet text")))
  in_svg =
    key_in(svg.lines().filter(it => it.starts_with("<text")).map(it => "{between(it, "'>", "<")}"))
  in_words = words.lines().filter(line => line.contains("  #"))
  expect on_page == in_words.map(line => "{line}") and in_svg == on_page
  tab.click("Close")
  key = in_words.map(line => "{line[..1]} {between(line[3..], "  ", " ")}").join(", ")
  Saved { key, words, svg }
}

// The key among a drawing's labels, in the form that the saved rows have it.
fn key_in(labels: [Text]) -> List<Text> {
  List.filled_by(labels.size, i => i).filter_map(i => {
    (total, color) = labels[i].cut_text(", #")
    code = try color
    "{labels[i - 1]}  #{code}  {total}"
  })
}

test "a letter with no beads is left out of the key" {
  tab = open_own_brooch("1200")
  expect saved_from(tab).key == "B 108, C 36, D 211, E 114, F 558"
}

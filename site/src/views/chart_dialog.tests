import test_tabs { css, open_tab, wait }
import ../helpers { lapis, lopsided_hexagon, lopsided_square, open_lopsided, settle }

with test_tabs

data Bead { y: Int, x: Int, grains: Int }

fn between(text: Str, before: Str, after: Str) -> Str {
  (_, rest) = text.cut_text(before)
  (rest else "").cut_text(after).0
}

fn number(text: Str) -> Int { text.to_int() else panic("{text} isn't a number") }

// The beads as their letters give them.
fn lettered(svg: Str) -> List<Bead> {
  var found = List<Bead>()
  for line in svg.lines().filter(line => line.contains("font-size='11' text-anchor='middle'")) {
    for i, x in between(line, " x='", "'").words().list() {
      grains = Int(between(line, "'>", "<")[i] - 'A')
      found.push(Bead { y: number(between(line, " y='", "'")), x: number(x), grains })
    }
  }

  found
}

// The beads as their colors give them.
fn colored(svg: Str, fullest: Int) -> List<Bead> {
  var found = List<Bead>()
  for line in svg.lines().filter(line => line.starts_with("<path")) {
    grains = fullest - (lapis.find(between(line, "fill='#", "'")) else panic("not in the palette"))
    for shape in between(line, "d='M", "'").split('M') {
      y = number(between(shape.replace("a", "h"), " ", "h"))
      found.push(Bead { y, x: number(shape.cut(' ').0), grains })
    }
  }

  found
}

// The rows below the key.
fn rows_of(found: [Bead]) -> List<Text> {
  var rows = Map<Int, Text>()
  for bead in found.filter(bead => bead.y > 130).sorted_by(bead => (bead.y, bead.x)) {
    rows.get_or_insert(bead.y, "").add("{bead.grains}")
  }

  rows.values()
}

test "the saved chart has every bead in its place, by letter and by color" {
  is_hexagonal = each(false, true)
  tab = open_lopsided(is_hexagonal)
  tab.click("Bead chart")
  tab.click("Save chart")
  file = tab.downloads()[0]
  (expected, fullest) = if is_hexagonal { (lopsided_hexagon, 5) } else { (lopsided_square, 3) }
  expect file.name == "bead-chart.svg"
  expect rows_of(lettered(file.text())) == expected
  expect rows_of(colored(file.text(), fullest)) == expected

  // Both outlines are the same on the left as on the right, and the sheet is 620 wide.
  letters = lettered(file.text()).filter(bead => bead.y > 130)
  expect letters.all(bead => letters.any(other => other.y == bead.y and other.x == 620 - bead.x))
}

test "the preview has each letter on its bead" {
  tab = open_lopsided(false)
  tab.click("Bead chart")
  wait(1s)

  // The first shape after the key's four is the two A beads of the top row.
  shape = tab.bounding_boxes(css(".sheet path"))[4]
  expect tab.bounding_boxes(css(".sheet text", text: "AA"))[0].overlaps(shape)
}

test "the preview, the summary and the written rows agree with the medallion" {
  tab = open_lopsided(false)
  tab.type("Color for 0 grains", "#ff00ff")
  tab.click("Bead chart")
  expect tab.texts(css("dialog footer p"))
    == ["121 beads in 11 rows, for loom or square stitch. With 2 mm beads it's about 2 cm wide."]
  expect tab.texts(css(".sheet text"))[2..6] == ["A", "7 beads, #ff00ff", "B", "58 beads, #e8c36a"]

  tab.click("Save rows as text")
  words = tab.downloads()[0].text()
  expect words.contains("A  #ff00ff  7 beads\n")
  expect words.contains("\nRow 1, indent 0: 5B 1D 1A 1C 1A 1D 1B\n")
}

test "a chart that's opened too soon waits for the sand to rest" {
  tab = open_tab("/")
  settle(tab)
  tab.click("Lotus")
  tab.click("Bead chart")
  expect tab.is_visible("The chart will be ready when the sand is at rest.")
  expect not tab.is_visible("Save chart")
  settle(tab)
  expect tab.is_visible("Save chart") and tab.has_text(css("dialog"), "For a quicker piece")
  tab.press("escape")
  expect tab.count(css("dialog")) == 0
}

test "after a change, the chart is of the new design and never of the old one" {
  tab = open_tab("/")
  tab.click("Brooch")
  settle(tab)
  tab.click("Bead chart")
  expect tab.has_text(css("dialog footer"), "1,027 beads in 37 rows")
  tab.press("escape")
  tab.click("Undo")
  tab.click("Bead chart")
  expect not tab.is_visible("Save chart")
  settle(tab)
  expect tab.has_text(css("dialog footer"), "25,801 beads")
}

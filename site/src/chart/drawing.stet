// Lays a bead chart out for printing. Every bead has its letter, so it works in black and white.
import colors { Color }
import markup
import ../rules/enamel { Enamel, hex_code, is_light }
import ./beads { Chart, Row, threaded }
import ./words { letter_name, summary }

// The page's preview and the saved file are both drawn from this.
pub data Sheet { width: Int, height: Int, shapes: List<Shape> = [], labels: List<Label> = [] }

pub data Shape { path: Text, color: Color }

pub type Anchor = start | middle | end

// With several numbers in `x`, each character has its own.
pub data Label {
  text: Text,
  x: Text,
  y: Int,
  size: Int = 11,
  anchor: Anchor = :middle,
  color: Color = black,
}

const black = colors.rgb(0, 0, 0)
const white = colors.rgb(255, 255, 255)
const bead_width = 20
const least_width = 620

pub fn Sheet.of(chart: Chart, enamel: Enamel) -> Sheet {
  beads_width = (chart.width() * F64(bead_width)).to_int_clamped()
  row_height = if chart.lattice is :square { bead_width } else { 17 }
  var sheet = Sheet { width: max(beads_width + 6 * bead_width, least_width), height: 0 }
  sheet.add_heading(chart, enamel)

  (left, top) = ((sheet.width - beads_width) / 2, sheet.scaled(150))
  for i, row in chart.rows {
    (x, y) = (left + row.indent * bead_width / 2, top + i * row_height)
    sheet.add_beads(chart, enamel, row, x, y)
    sheet.add_row_number(i + 1, x, x + row.runs.sum(run => run.length) * bead_width, y)
  }

  sheet.height = top + chart.rows.size * row_height + bead_width
  sheet
}

// The heading and the key grow with the sheet, so that they can be read when it's fitted to a page.
fn Sheet.scaled(self, length: Int) -> Int { length * @width / least_width }

fn Sheet.add_heading(edit self, chart: Chart, enamel: Enamel) {
  @add_caption("Medallion of toppling sand", 30, 40, size: 20)
  @add_caption(summary(chart), 30, 59)
  for i, letter in chart.letters_in_use() {
    (x, y) = (40 + 190 * (i % 3), 86 + 26 * (i / 3))
    (color, total) = (enamel.color(chart.lattice, letter), chart.totals[letter])
    @shapes.push(Shape { path: disc(@scaled(x), @scaled(y), @scaled(10)), color })
    @add_caption(letter_name(letter), x, y + 4, anchor: :middle, color: ink_on(color))
    @add_caption("{total.with_noun("bead", "beads")}, {hex_code(color)}", x + 16, y + 4)
  }
}

fn Sheet.add_caption(
  edit self,
  text: Str,
  x: Int,
  y: Int,
  size: Int = 11,
  anchor: Anchor = :start,
  color: Color = black,
) {
  @labels.push(Label { text, x: "{@scaled(x)}", y: @scaled(y), size: @scaled(size), anchor, color })
}

// A large chart has 66,000 beads, so all those of one color in a row share a shape and a label.
fn Sheet.add_beads(edit self, chart: Chart, enamel: Enamel, row: Row, left: Int, y: Int) {
  for letter in 0..chart.totals.size {
    middles = middles_of(row, letter, left)
    if middles.is_empty() { continue }
    color = enamel.color(chart.lattice, letter)
    paths = middles.map(x => if chart.lattice is :square {
      tile(x, y)
    } else {
      disc(x, y, bead_width / 2)
    })

    @shapes.push(Shape { path: paths.join(""), color })

    across = middles.map(x => "{x}").join(" ")
    @labels.push(Label {
      text: letter_name(letter).repeat(middles.size),
      x: across,
      y: y + 4,
      color: ink_on(color),
    })
  }
}

fn Sheet.add_row_number(edit self, number: Int, left: Int, right: Int, y: Int) {
  @labels.push(Label { text: "{number}", x: "{left - 12}", y: y + 3, size: 9, anchor: :end })
  @labels.push(Label { text: "{number}", x: "{right + 12}", y: y + 3, size: 9, anchor: :start })
}

// The middles of the columns that have this letter. Every column is as wide as a bead, even a gap.
spec fn column_middles(letters: [Int?], letter: Int, left: Int) -> [Int] {
  last = letters.last() else return []
  earlier = column_middles(letters[..letters.size - 1], letter, left)
  if last == letter {
    earlier + [left + bead_width * letters.size - bead_width / 2]
  } else {
    earlier
  }
}

// How far across the sheet each bead of this letter is.
fn middles_of(row: Row, letter: Int, left: Int) -> List<Int> {
  claim result == column_middles(threaded(row.runs), letter, left)

  var middles = List<Int>(), x = left + bead_width / 2
  for at, run in row.runs {
    invariant middles == column_middles(threaded(row.runs[..at]), letter, left)
    invariant x == left + bead_width / 2 + bead_width * threaded(row.runs[..at]).size

    for done in 0..run.length {
      invariant middles == column_middles(
        threaded(row.runs[..at]) + range_list(0, done).map(_ => run.letter),
        letter,
        left,
      )

      if run.letter == letter { middles.push(x) }
      x += bead_width
    }
  }

  middles
}

fn tile(x: Int, y: Int) -> Text {
  "M{x - bead_width / 2} {y - bead_width / 2}h{bead_width}v{bead_width}h-{bead_width}z"
}

fn disc(x: Int, y: Int, radius: Int) -> Text {
  "M{x - radius} {y}a1 1 0 0 0 {2 * radius} 0a1 1 0 0 0 -{2 * radius} 0"
}

pub fn ink_on(color: Color) -> Color {
  if is_light(color) { black } else { white }
}

pub fn Sheet.svg_file(self) -> Text {
  file: Html = """
    <svg xmlns="http://www.w3.org/2000/svg" viewBox="0 0 {@width} {@height}" font-family="sans-serif">
    <rect width="{@width}" height="{@height}" fill="#fff"/>
    <g stroke="#777" stroke-width="0.6">{@shapes.map(shape_element)}</g>
    {@labels.map(label_element)}
    </svg>
    """

  file.text()
}

fn shape_element(shape: Shape) -> Html {
  "\n<path d='{shape.path}' fill='{hex_code(shape.color)}'/>"
}

fn label_element(label: Label) -> Html {
  "\n<text x='{label.x}' y='{label.y}' font-size='{label.size}' text-anchor='{label.anchor.name}' fill='{hex_code(label.color)}'>{label.text}</text>"
}

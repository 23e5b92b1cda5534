// Reads the beads back from a saved chart, in the Lapis palette.
import ./canvas { lapis }

// `x` and `y` are on the sheet, and `letter` is 0 for A.
pub data DrawnBead { y: Int, x: Int, letter: Int }

pub fn between(text: Str, before: Str, after: Str) -> Str {
  (_, rest) = text.cut_text(before)
  (rest else "").cut_text(after).0
}

pub fn number(text: Str) -> Int { text.to_int() else panic("{text} isn't a number") }

// The beads as their letters give them.
pub fn read_letters(svg: Str) -> List<DrawnBead> {
  var found = List<DrawnBead>()
  for line in svg.lines().filter(line => line.contains("font-size='11' text-anchor='middle'")) {
    for i, x in between(line, " x='", "'").words().list() {
      letter = Int(between(line, "'>", "<")[i] - 'A')
      found.push(DrawnBead { y: number(between(line, " y='", "'")), x: number(x), letter })
    }
  }

  found
}

// The beads as their colors give them. No two of Lapis's colors share a letter.
pub fn read_colors(svg: Str, fullest: Int) -> List<DrawnBead> {
  var found = List<DrawnBead>()
  for line in svg.lines().filter(line => line.starts_with("<path")) {
    letter = fullest - (lapis.find(between(line, "fill='#", "'")) else panic("not in the palette"))
    for shape in between(line, "d='M", "'").split('M') {
      y = number(between(shape.replace("a", "h"), " ", "h"))
      found.push(DrawnBead { y, x: number(shape.cut(' ').0), letter })
    }
  }

  found
}

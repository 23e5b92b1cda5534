// Reads the beads back from a saved chart, in the Lapis palette.
import ./canvas { lapis }

pub data Bead { y: Int, x: Int, grains: Int }

pub fn between(text: Str, before: Str, after: Str) -> Str {
  (_, rest) = text.cut_text(before)
  (rest else "").cut_text(after).0
}

pub fn number(text: Str) -> Int { text.to_int() else panic("{text} isn't a number") }

// The beads as their letters give them.
pub fn lettered(svg: Str) -> List<Bead> {
  var found = List<Bead>()
  for line in svg.lines().filter(line => line.contains("font-size='11' text-anchor='middle'")) {
    for i, x in between(line, " x='", "'").words().list() {
      grains = Int(between(line, "'>", "<")[i] - 'A')
      found.push(Bead { y: number(between(line, " y='", "'")), x: number(x), grains })
    }
  }

  found
}

// The beads as their colors give them.
pub fn colored(svg: Str, fullest: Int) -> List<Bead> {
  var found = List<Bead>()
  for line in svg.lines().filter(line => line.starts_with("<path")) {
    grains = fullest - (lapis.find(between(line, "fill='#", "'")) else panic("not in the palette"))
    for shape in between(line, "d='M", "'").split('M') {
      y = number(between(shape.replace("a", "h"), " ", "h"))
      found.push(Bead { y, x: number(shape.cut(' ').0), grains })
    }
  }

  found
}

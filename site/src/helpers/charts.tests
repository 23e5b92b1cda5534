// Pictures and colors for the chart's tests, which need no page.
import colors
import ../chart/beads { Chart }
import ../chart/course { Course, Direction }
import ../rules/design { Design, Heap }
import ../rules/enamel { Enamel, Palette, hex_code }
import ../rules/kiln { Kiln }
import ../rules/lattice { Lattice }
import ../rules/outline { Outline }
import ../rules/picture { Picture }

pub fn at_rest(design: Design) -> Picture {
  var kiln = Kiln(design, :wedge)
  loop {
    picture = kiln.fire(100_000_000)
    if picture.is_at_rest { return picture }
  }
}

pub fn small_design(lattice: Lattice, outline: Outline, heap: Heap) -> Design {
  Design { lattice, outline, radius: 5, depth: 1, heaps: [heap] }
}

// A lopsided medallion, which may have a gap in one row and no beads at all in another.
pub fn lopsided(lattice: Lattice, outline: Outline, has_holes: Bool) -> Picture {
  heaps: List<Heap> = [Heap { x: 2, y: -1, grains: 130 }]
  var picture = at_rest(Design { lattice, outline, radius: 7, depth: 1, heaps })
  for cell in 0..picture.grains.size {
    point = picture.grid.point_of(cell)
    if has_holes and (point.y == -2 or (point.y == 1 and point.x is 0 | 1)) {
      picture.is_inside[cell] = false
    }
  }

  picture
}

// Three colors that only just differ, so that six counts of grains have to share some.
pub type Blue = Int where 0 <= it <= 2

// `blues` has a color for each count of grains on the hexagonal grid.
pub fn enamel_of(blues: [Blue; 6]) -> Enamel {
  var enamel = Palette.lapis.enamel()
  for grains, blue in blues {
    enamel.set(:hexagonal, grains, colors.rgb(16, 38, u8(92 + blue)))
  }

  enamel
}

pub const all_different = Palette.lapis.enamel()
pub const some_shared = enamel_of([0, 1, 0, 0, 2, 2])

// A plain model of a cell's letter, which is that of the fewest grains with just the same color.
pub fn plain_letter(enamel: Enamel, lattice: Lattice, grains: Int) -> Int {
  shades = List.filled_by(lattice.neighbor_count, count => hex_code(enamel.color(lattice, count)))
  shades.find(shades[grains]) else panic("it has its own color")
}

pub fn chart_of(picture: Picture, enamel: Enamel = all_different) -> Chart {
  Chart.of(picture, enamel) else panic("it's at rest")
}

pub fn course_of(
  picture: Picture,
  direction: Direction = :turning,
  enamel: Enamel = all_different,
) -> Course {
  Course.of(picture, enamel, direction) else panic("it's at rest")
}

// The color that each number of leftover grains is given.
import colors { Color }
import json { Json }
import ./lattice { Lattice }

// The first color is for the fullest cells, which are the most common on both lattices. So a
// palette keeps its character when the lattice changes. The square one uses only four.
pub type Enamel { pub readonly colors: [Color; 6] }
  claim every color in @colors { color.alpha() == 255 }

// An enamel as it's written in a link or in storage, where its colors may be see-through.
pub data WrittenEnamel is Json { colors: [Color; 6] }

pub Enamel is StandIn {
  fn stand_in(self) -> WrittenEnamel { WrittenEnamel { colors: @colors } }

  fn from_stand_in(take written: WrittenEnamel) -> Enamel? {
    for edit color in written.colors { color = color.with_alpha(255) }
    Enamel { colors: written.colors }
  }
}

pub table Palette | label: Str | codes: [u32; 6] {
  lapis           | "Lapis"    | [0x10265c, 0x1f7fa8, 0xe8c36a, 0xfaf3df, 0xb5332e, 0x14141f]
  peacock         | "Peacock"  | [0x06343c, 0x0f8b8d, 0x7fd6b8, 0xf6d365, 0x5b3aa0, 0xf7f3e3]
  garnet          | "Garnet"   | [0x4a0b1d, 0xb3253a, 0xf0a868, 0xfdeed6, 0x1d5c63, 0x1a0a10]
  delft           | "Delft"    | [0xf6f3ea, 0x8fb4dc, 0x1e4496, 0x0d1b4a, 0x4f83c4, 0xd9a441]
  ember           | "Ember"    | [0x1a1014, 0xa8281c, 0xf28a1e, 0xffe9a8, 0x6a1b4d, 0xfffaf0]
  iris            | "Iris"     | [0x27164f, 0x7a4fc0, 0xf2b5d4, 0xfff4e0, 0x2aa198, 0xf2c14e]
  jade            | "Jade"     | [0x0f3d2e, 0x3f9469, 0xe9e4c4, 0xd9a441, 0xc4452d, 0x101a14]
  niello          | "Niello"   | [0x15161a, 0x5d626e, 0xd8dbe0, 0xffffff, 0x9a7b3c, 0xe2c275]
}

pub fn Palette.enamel(self) -> Enamel {
  var enamel = Enamel { colors: [colors.rgb(0, 0, 0); 6] }
  for i, code in @codes {
    enamel.colors[i] = colors.rgb(u8.wrap(code >> 16), u8.wrap(code >> 8), u8.wrap(code))
  }

  enamel
}

pub fn Enamel.color(self, lattice: Lattice, grains: Int) -> Color { @colors[slot(lattice, grains)] }

// The fewest grains that have just the same color as this many.
pub fn Enamel.first_alike(self, lattice: Lattice, grains: Int) -> Int {
  require 0 <= grains < lattice.neighbor_count
  claim 0 <= result <= grains and @color(lattice, result) == @color(lattice, grains)
  claim every fewer in 0..result { @color(lattice, fewer) != @color(lattice, grains) }

  for fewer in 0..grains {
    if @color(lattice, fewer) == @color(lattice, grains) { return fewer }
  }

  grains
}

// Two beads have the same letter just when they have the same color.
pub proof fn letters_match_colors(enamel: Enamel, lattice: Lattice, one: Int, other: Int) {
  require 0 <= one < lattice.neighbor_count and 0 <= other < lattice.neighbor_count
  claim (enamel.first_alike(lattice, one) == enamel.first_alike(lattice, other))
    == (enamel.color(lattice, one).rgba == enamel.color(lattice, other).rgba)
}

pub fn Enamel.set(edit self, lattice: Lattice, grains: Int, color: Color) {
  @colors[slot(lattice, grains)] = color.with_alpha(255)
}

fn slot(lattice: Lattice, grains: Int) -> Int {
  require 0 <= grains < lattice.neighbor_count

  lattice.neighbor_count - 1 - grains
}

// The color as #rrggbb.
pub fn hex_code(color: Color) -> Text { "#{Int(color.rgba >> 8).hex(6)}" }

expect hex_code(colors.rgb(0, 0xab, 9)) == "#00ab09"

// Whether black is easier to read on this color than white is.
pub fn is_light(color: Color) -> Bool { color.to_oklab().0 > 0.62 }

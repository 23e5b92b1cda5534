// The color that each number of leftover grains is given.
import colors { Color }
import json { Json }
import ./lattice { Lattice }

// The first color is for the fullest cells, which are the most common on both lattices. So a
// palette keeps its character when the lattice changes. The square one uses only four.
pub data Enamel is Json { colors: [Color; 6] }

pub fn Enamel.of(codes: [u32; 6]) -> Enamel {
  var enamel = Enamel { colors: [colors.rgb(0, 0, 0); 6] }
  for i, code in codes {
    enamel.colors[i] = colors.rgb(u8.wrap(code >> 16), u8.wrap(code >> 8), u8.wrap(code))
  }

  enamel
}

pub fn Enamel.color(self, lattice: Lattice, grains: Int) -> Color {
  require 0 <= grains < lattice.neighbor_count

  @colors[lattice.neighbor_count - 1 - grains]
}

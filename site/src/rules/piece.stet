// A medallion as it's saved, shared and undone.
import codec
import colors { Color }
import json { Json }
import ./design { Design }
import ./enamel { Enamel }

pub table Finish | label: Str {
  smooth         | "Smooth"
  cloisonne      | "Cloisonné"
  beads          | "Beads"
}

pub Finish is Json

pub data Piece is Json { design: Design, enamel: Enamel, finish: Finish = :smooth }

// A letter has the color of the count of grains with the same number, so this takes either.
pub fn Piece.color(self, grains: Int) -> Color { @enamel.color(@design.lattice, grains) }

pub fn Piece.description(self) -> Text {
  heaps = @design.heaps.size.with_noun("heap", "heaps")
  "{@design.outline.label}, size {@design.radius}, {heaps}"
}

// The piece as text that's safe in an address.
pub fn Piece.code(self) -> Text { codec.base64_url(json.encode(self)) }

pub fn Piece.from_code(code: Str) -> Piece? {
  json.try_decode<Piece>(try (try codec.from_base64(code)).utf8())
}

// A medallion as it's saved, shared and undone.
import json { Json }
import ./design { Design }
import ./enamel { Enamel }

pub table Finish | label: Str {
  smooth         | "Smooth"
  cloisonne      | "Cloisonné"
  beads          | "Beads"
}

pub Finish is Json

pub data Piece is Json { design: Design, enamel: Enamel, finish: Finish = :smooth }

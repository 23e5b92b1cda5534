// A medallion as it's saved, shared and undone.
import json { Json }
import ./design { Design }
import ./enamel { Enamel }

pub data Piece is Json { design: Design, enamel: Enamel }

// Grows the design in a worker, and keeps the latest picture of it.
import worker
import ./rules/design { Design }
import ./rules/kiln { Kiln }
import ./rules/picture { Picture }
import ./studio

// About a frame's worth of toppling.
const visits_a_frame = 3_000_000

// The picture is kept with the design that it's of, which may have been changed since.
pub data Growth { design: Design, picture: Picture }

pub var growth: Growth? = none

// One worker lasts as long as the page, since starting another at each change would lag a drag.
task grow {
  var design = copy studio.design
  var kiln = await worker.keep(() => Kiln(design)) else return
  loop {
    picture = await kiln.run((edit it) => it.fire(visits_a_frame))
    @growth = Growth { design, picture }
    if picture.is_at_rest { await until design != studio.design }

    if design != studio.design {
      design = studio.design
      await kiln.run((edit it) => it = Kiln(design))
    }
  }
}

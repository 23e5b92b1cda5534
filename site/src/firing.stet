// Grows the design in a worker, and keeps the latest picture of it.
import worker
import ./rules/design { Design }
import ./rules/kiln { Kiln }
import ./rules/picture { Picture }
import ./studio

// A firing starts slowly, so that it can be watched, and gets a quarter faster at each frame.
const first_visits = 100_000
const most_visits = 12_000_000

// The picture is kept with the design that it's of, which may have been changed since.
pub data Growth { design: Design, picture: Picture }

pub var growth: Growth? = none
pub var has_failed = false

// Whether the picture is the finished one for the design as it is now.
pub live is_finished =
  @growth is some(latest) and latest.picture.is_at_rest and latest.design == studio.layout

// One worker lasts as long as the page, since starting another at each change would slow a drag.
task grow {
  var fired = studio.layout, visits = starting_visits()
  var oven = await worker.keep(() => Kiln(fired)) else {
    @has_failed = true
    return
  }

  loop {
    latest = await oven.run((edit it) => it.fire(visits))
    @growth = Growth { design: fired, picture: latest }
    visits = min(visits + visits / 4, most_visits)
    if latest.is_at_rest {
      await until fired != studio.layout
    } else {
      _ = await Window.next_frame()
    }

    if fired != studio.layout {
      (fired, visits) = (studio.layout, starting_visits())
      await oven.run((edit it) => it = Kiln(fired))
    }
  }
}

// Someone who's dragging wants to see the result, and not the growing.
fn starting_visits() -> Int {
  is_hurried = studio.is_adjusting or Window.matches_media("(prefers-reduced-motion: reduce)")
  if is_hurried { most_visits } else { first_visits }
}

// The medallion itself, which can be zoomed, and clicked to pour a heap.
import browser
import extra/zoomable { Zoom, Zoomable }
import ../firing
import ../heaps
import ../paint/medallion { paint }
import ../rules/piece { Piece }
import ../studio
import ./pins { Pins, Press, point_under }

pub view Stage(shows_wedge: Bool) {
  var zoom = Zoom.new()
  var shows_pins = true

  // A press on the medallion that may yet turn out to be a click, and not a pan or a pinch.
  var press: Press? = none

  live canvas_side = if @zoom.scale > 1.5 and firing.is_finished { 3400 } else { 1400 }

  task repaint {
    restart on firing.growth,
      studio.current.enamel,
      studio.current.finish,
      shows_wedge,
      @canvas_side

    await next_draw()
    growth = firing.growth else return
    canvas = document.element("canvas#medallion")
    paint(
      canvas,
      @canvas_side,
      Piece { ..studio.current, design: growth.job.design },
      growth.picture,
      lit: if shows_wedge { firing.folding?.is_computed } else { none },
    )
  }

  fn begin_click(event: PointerEvent) {
    @press = if @press is none and event.button == 0 { Press.begin(event) } else { none }
  }

  fn end_click(event: PointerEvent) {
    start = @press.take() else return
    if start.id != event.id or not @shows_pins { return }
    point = point_under(event) else return
    if studio.design.covers(point) { heaps.add(point) }
  }

  <div
    class="stage"
    aria-busy={not firing.is_finished}
    on.pointermove={if @press is some(start) and start.has_slipped(event) { @press = none }}
    on.pointerup={end_click(event)}
    on.pointercancel={@press = none}
  >
    <header>
      <label><input type="checkbox" role="switch" checked={edit @shows_pins}/>"Place heaps"</label>
      if @shows_pins { <p>"Click to pour one, or drag a pin."</p> }
    </header>
    <div class="window">
      <Zoomable label="Medallion" zoom={edit @zoom} most={6.0} fills>
        <div class="plate" class.pourable={@shows_pins} style.--zoom="{@zoom.scale}">
          <canvas
            id="medallion"
            role="img"
            aria-label="The medallion"
            on.pointerdown={begin_click(event)}
          ></canvas>
          if @shows_pins { <Pins/> }
        </div>
      </Zoomable>
    </div>
    if firing.has_failed {
      <p class="alert danger" role="alert">"Part of the page didn't load. Please reload it."</p>
    }
  </div>
}

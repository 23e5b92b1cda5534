// The medallion itself.
import browser
import ../firing
import ../paint/medallion { paint }
import ../studio

const canvas_side = 1400

pub view Stage() {
  task repaint {
    restart on firing.growth, studio.current.enamel

    await next_draw()
    growth = firing.growth else return
    canvas = document.element("canvas#medallion")
    paint(canvas, canvas_side, growth.design, growth.picture, studio.current.enamel)
  }

  <div class="stage" aria-busy={not firing.is_finished}>
    <div class="plate">
      <canvas id="medallion" role="img" aria-label="The medallion"></canvas>
    </div>
    if firing.has_failed {
      <p class="alert danger" role="alert">"Part of the page didn't load. Please reload it."</p>
    }
  </div>
}

import browser
import site
import ./firing
import ./paint/medallion { paint }
import ./studio

const config = site.Config { base: "./", wasm: ["site/src/rules/kiln"] }

view Page() {
  task repaint {
    restart on firing.growth, studio.enamel

    growth = firing.growth else return
    _ = await Window.next_frame()
    canvas = document.element("canvas#medallion")
    paint(canvas, 1400, growth.design, growth.picture, studio.enamel)
  }

  <main aria-busy={not (firing.growth?.picture.is_at_rest else false)}>
    <canvas id="medallion" role="img" aria-label="The medallion"></canvas>
  </main>
}

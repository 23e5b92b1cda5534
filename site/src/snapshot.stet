// Saves the medallion as a large PNG, with a clear background.
import browser
import widgets/toasts
import ./firing
import ./paint/cells { scratch_canvas }
import ./paint/medallion { paint }
import ./studio

const side = 2400

pub action save() {
  skip if running

  await until firing.is_finished
  growth = firing.growth else return
  painted = document.create_element("canvas")
  paint(painted, side, studio.current, growth.picture)

  // What's painted isn't quite square, as frame.stet explains.
  (square, pen) = scratch_canvas(painted.width, painted.width)
  pen.draw_image(painted, 0, 0, painted.width, painted.width)
  png = await square.convert_to_blob(type: "image/png") catch _ {
    toasts.show("This browser couldn't make the picture.", kind: :error)
    return
  }

  Files.download(File([png], "medallion.png", type: "image/png"))
}

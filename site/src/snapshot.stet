// Saves the medallion as a large PNG, with a clear background.
import browser
import widgets/toasts
import ./firing
import ./paint/medallion { square_image }
import ./studio

const side = 2400

pub action save() {
  skip if running

  await until firing.is_finished
  picture = firing.finished_picture else return
  image = square_image(side, studio.current, picture)
  png = await image.convert_to_blob(type: "image/png") catch _ {
    toasts.show("This browser couldn't make the picture.", kind: :error)
    return
  }

  Files.download(File([png], "medallion.png", type: "image/png"))
}

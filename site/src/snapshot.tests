import test_tabs { becomes_true, open_tab, wait }
import ./helpers/canvas {
  lopsided_hexagon, lopsided_square, open_lopsided, pixel_in, read_rows, save_picture,
}
import ./helpers/controls { enter }
import ./helpers/png { Image }

with test_tabs

fn color_in(image: Image, x: F64, y: F64) -> Text {
  (left, top) = pixel_in(2400.0, x, y)
  image.at(left.to_int_clamped(), top.to_int_clamped())
}

fn rows_in(image: Image, is_hexagonal: Bool, by_grains: [Str]) -> List<Text> {
  read_rows(is_hexagonal, (x, y) => {
    color = color_in(image, x, y)
    by_grains.find_where(code => color == "{code}ff")
  })
}

test "the saved picture has every cell in her own colors, on a clear background" {
  set_time_limit(180s)
  is_hexagonal = each(false, true)
  tab = open_lopsided(is_hexagonal)
  tab.click("Jade")
  tab.type("Color for 1 grain", "#ff00ff")
  tab.click("Show the computed cells")
  image = png.decode(save_picture(tab))

  expect image.width == 2400 and image.height == 2400 and image.at(0, 0) == "00000000"
  if is_hexagonal {
    jade = ["101a14", "ff00ff", "d9a441", "e9e4c4", "3f9469", "0f3d2e"]
    expect rows_in(image, true, jade) == lopsided_hexagon
  } else {
    expect rows_in(image, false, ["d9a441", "ff00ff", "3f9469", "0f3d2e"]) == lopsided_square
  }
}

test "a picture that's asked for just after a change is of the new design, with its finish" {
  set_time_limit(180s)
  tab = open_lopsided(false)
  tab.click("Cloisonné")
  enter(tab, "Across", "-2")
  image = png.decode(save_picture(tab))

  mirrored = lopsided_square.map(row => row.bytes.reversed().utf8_lossy())
  expect rows_in(image, false, ["faf3df", "e8c36a", "1f7fa8", "10265c"]) == mirrored
  expect [color_in(image, 0.5, -5.0), color_in(image, 1.5, -5.0)] == ["c49a48ff", "e8c36aff"]
}

test "a picture that's asked for while the sand topples is of the piece on show when it rests" {
  set_time_limit(180s)
  tab = open_tab("/")
  tab.click("Lotus")
  enter(tab, "Grains", "900000")
  tab.click("Save picture")
  wait(100ms)
  expect tab.is_visible("Toppling…") and tab.downloads().is_empty()
  tab.click("Brooch")
  expect becomes_true(30s, () => not tab.downloads().is_empty())
  wait(2s)

  files = tab.downloads()
  expect files.map(file => file.name) == ["medallion.png"]
  expect files[0].body == save_picture(tab)
}

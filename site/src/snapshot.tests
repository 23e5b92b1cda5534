import test_tabs { BrowserTab, becomes_true }
import ./helpers/canvas { lopsided_hexagon, lopsided_square, open_lopsided }
import ./helpers/controls { enter }
import ./helpers/png { Image }

with test_tabs

fn saved_picture(tab: BrowserTab) -> Image {
  tab.click("Save picture")
  expect becomes_true(30s, () => not tab.downloads().is_empty())
  png.decode(tab.downloads()[0].body)
}

// A medallion of size 5 is 13.845 cells wide, with its rim.
fn color_in(image: Image, x: F64, y: F64) -> Text {
  image.at(
    (2400.0 * (0.5 + x / 13.845)).to_int_clamped(),
    (2400.0 * (0.5 + y / 13.845)).to_int_clamped(),
  )
}

fn read_rows(image: Image, is_hexagonal: Bool, by_grains: [Str]) -> List<Text> {
  List.filled_by(11, row => {
    length = if is_hexagonal { 11 - (row - 5).abs() } else { 11 }
    y = F64(row - 5) * if is_hexagonal { 0.866 } else { 1.0 }
    cells = List.filled_by(length, column => {
      color = color_in(image, F64(column) - F64(length - 1) / 2.0, y)
      if by_grains.find_where(code => color == "{code}ff") is some(grains) {
        "{grains}"
      } else {
        "?"
      }
    })

    cells.join("")
  })
}

test "the saved picture has every cell in her own colors, on a clear background" {
  set_time_limit(180s)
  is_hexagonal = each(false, true)
  tab = open_lopsided(is_hexagonal)
  tab.click("Jade")
  tab.type("Color for 1 grain", "#ff00ff")
  tab.click("Show the computed cells")
  image = saved_picture(tab)

  expect image.width == 2400 and image.height == 2400 and image.at(0, 0) == "00000000"
  if is_hexagonal {
    jade = ["101a14", "ff00ff", "d9a441", "e9e4c4", "3f9469", "0f3d2e"]
    expect read_rows(image, true, jade) == lopsided_hexagon
  } else {
    expect read_rows(image, false, ["d9a441", "ff00ff", "3f9469", "0f3d2e"]) == lopsided_square
  }
}

test "a picture that's asked for just after a change is of the new design, with its finish" {
  set_time_limit(180s)
  tab = open_lopsided(false)
  tab.click("Cloisonné")
  enter(tab, "Across", "-2")
  image = saved_picture(tab)

  mirrored = lopsided_square.map(row => row.bytes.reversed().utf8_lossy())
  expect read_rows(image, false, ["faf3df", "e8c36a", "1f7fa8", "10265c"]) == mirrored
  expect [color_in(image, 0.5, -5.0), color_in(image, 1.5, -5.0)] == ["c49a48ff", "e8c36aff"]
}

// What a link opens, and what that does to the pieces that she has.
import codec
import test_tabs { BrowserTab, css, open_tab }
import ../helpers/canvas { save_picture }
import ../helpers/controls { enter, grain_counts, is_chosen, settle }
import ../helpers/pieces {
  copy_link_from, grains_of, link_to_brooch, open_own_brooch, pieces_aside, see_through_brooch,
}

with test_tabs

test "looking at a link leaves one's own piece alone" {
  link = link_to_brooch()
  tab = open_tab("/")
  tab.type("Size", "30")
  tab.visit(link)
  expect is_chosen(tab, "Brooch")
  tab.visit("/")
  expect tab.value("Size") == "30"
}

test "changes to a link's piece outlast a reload" {
  tab = open_tab(link_to_brooch())
  tab.type("Size", "12")
  tab.reload()
  expect tab.value("Size") == "12" and is_chosen(tab, "Beads")
}

test "a change to a link's piece doesn't cost her her own" {
  link = link_to_brooch()
  tab = open_tab("/")
  tab.type("Size", "30")
  tab.visit(link)
  tab.click("Jade")
  tab.visit("/")
  expect tab.stored_keys(:local).any(key => (tab.stored(:local, key) else "").contains("rosette"))

  tab.click("Bring it back")
  expect grain_counts(tab) == ["11,086", "10,510", "576"]
}

test "a link's piece or a surprise isn't hers once her change to it is undone" {
  link = copy_link_from(open_own_brooch("1300", browser: "friend"))
  tab = open_own_brooch("1200")
  tab.visit(link)
  if each(false, true) { tab.click("Surprise me") }
  for button in ["Smooth", "Undo", "Pendant", "Undo", "Redo"] { tab.click(button) }
  expect pieces_aside(tab).map(grains_of) == [1200]
}

test "a link to her own piece doesn't make it any less hers" {
  tab = open_own_brooch("1200")
  link = copy_link_from(tab)
  if each(false, true) { tab.click("Brooch") }
  tab.visit(link)
  for button in ["Smooth", "Undo", "Pendant"] { tab.click(button) }
  expect pieces_aside(tab).map(grains_of) == [1200]
}

test "a link to a set-aside piece opens that very piece, unless her work has just reproduced it" {
  is_reproduced = each(false, true)
  tab = open_own_brooch("1000")
  link = copy_link_from(tab)
  tab.click("Brooch")
  if is_reproduced { enter(tab, "Grains", "1000") }
  tab.visit(link)
  enter(tab, "Grains", "1100")
  expect pieces_aside(tab).map(grains_of).has(1000) == is_reproduced
}

test "a damaged link says so" {
  tab = open_tab("/?medallion=eyJkZXNp")
  expect tab.is_visible("That link is damaged, so its medallion couldn't be opened.")
  expect tab.value("Size") == "90"
}

// A line across the medallion, the colors of the chart's preview, and the saved picture and chart.
data Renderings { pixels: List<(Int, Int, Int, Int)>, fills: List<Text?>, files: List<List<u8>> }

fn renderings(tab: BrowserTab) -> Renderings {
  settle(tab)
  pixels = List.filled_by(20, i => tab.color_at(css("#medallion"), F64(100 + 20 * i), 250.0))
  _ = save_picture(tab)
  tab.click("Bead chart")
  tab.click("Save chart")
  Renderings {
    pixels: pixels.map(it => (it.r, it.g, it.b, it.a)),
    fills: List.filled_by(
      tab.count(css(".sheet path")),
      i => tab.attribute(css(".sheet path:nth-of-type({i + 1})"), "fill"),
    ),
    files: tab.downloads().map(file => file.body),
  }
}

test "a link with see-through colors is drawn and saved just as with solid ones" {
  set_time_limit(180s)
  solid = renderings(open_tab(link_to_brooch(), browser: "friend"))
  tab = open_tab("/?medallion={codec.base64_url(see_through_brooch())}")
  found = renderings(tab)
  expect found.fills == solid.fills
  expect found.pixels == solid.pixels and found.files == solid.files
  expect tab.texts(css(".sheet text"))[10..14]
    == ["E", "96 beads, #1f7fa8", "F", "498 beads, #10265c"]
}

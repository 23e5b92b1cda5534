import codec
import json
import random
import test_tabs { BrowserTab, css, open_blank_tab, open_tab }
import ./helpers/canvas { save_picture }
import ./helpers/controls { grain_counts, is_chosen, settle }
import ./helpers/pieces {
  button_in, copy_link_from, is_warned, listed, pieces_aside, pieces_stored, saved_piece, size_of,
}

with test_tabs

fn link_to_brooch() -> Text {
  tab = open_tab("/", browser: "friend")
  tab.click("Brooch")
  copy_link_from(tab)
}

test "a reload brings back the design and its colors, and also what was undone" {
  tab = open_tab("/")
  tab.type("Size", "30")
  tab.click("Jade")
  tab.click("Circle")
  tab.click("Undo")
  tab.reload()
  expect grain_counts(tab) == ["11,086", "10,510", "576"]
  expect is_chosen(tab, "Jade")
}

test "looking at a link leaves one's own piece alone" {
  link = link_to_brooch()
  tab = open_tab("/")
  tab.type("Size", "30")
  tab.visit(link)
  expect is_chosen(tab, "Brooch")
  tab.visit("/")
  expect tab.value("Size") == "30"
}

test "changes to a link's piece outlast a reload" {
  tab = open_tab(link_to_brooch())
  tab.type("Size", "12")
  tab.reload()
  expect tab.value("Size") == "12" and is_chosen(tab, "Beads")
}

test "a damaged link says so" {
  tab = open_tab("/?medallion=eyJkZXNp")
  expect tab.is_visible("That link is damaged, so its medallion couldn't be opened.")
  expect tab.value("Size") == "90"
}

// Browsers already hold these, so this test spells them out.
test "pieces are stored in the same form as ever" {
  tab = open_tab("/")
  for button in ["Brooch", "Jade"] { tab.click(button) }
  expect tab.stored(:local, "set aside") == "[]" and tab.stored(:local, "look") is none

  tab.click("Pendant")
  heaps = `"heaps":[{"x":0,"y":0,"grains":900,"repeat":"once"}]},`
  jade = `"enamel":{"colors":["#0f3d2e","#3f9469","#e9e4c4","#d9a441","#c4452d","#101a14"]},`
  brooch = `{"design":{"lattice":"hexagonal","outline":"hexagon","radius":18,"depth":3,`
  pendant = `{"design":{"lattice":"square","outline":"quatrefoil","radius":24,"depth":2,`
  expect tab.stored_keys(:local).sorted() == ["look", "piece", "set aside"]
  expect tab.stored(:local, "piece") == pendant + heaps + jade + `"finish":"cloisonne"}`
  expect tab.stored(:local, "set aside") == "[" + brooch + heaps + jade + `"finish":"beads"}]`
  expect tab.stored(:local, "look") == "1559693629"
}

test "a save that can't be read gives the first example" {
  tab = open_blank_tab()
  tab.store(:local, "piece", `{"design":{"radius":-3}}`)
  tab.visit("/")
  expect is_chosen(tab, "Rose window")
}

test "what couldn't be read is kept under another key when she saves over it" {
  tab = open_blank_tab()
  for key in ["piece", "set aside"] { tab.store(:local, key, "damaged") }
  tab.visit("/")
  for button in ["Jade", "Brooch"] { tab.click(button) }
  expect ["piece.unread", "set aside.unread"].all(key => tab.stored(:local, key) == "damaged")
}

test "a tab that slept through another's save sets that piece aside, and saves its own" {
  tab = open_tab("/")
  tab.click("Brooch")
  brooch = saved_piece(tab)
  var theirs = copy brooch
  theirs.design.heaps[0].grains = 1200
  tab.store(:local, "piece", json.encode(theirs), is_heard: false)
  tab.click("Brooch")
  expect saved_piece(tab) == brooch and pieces_aside(tab) == [theirs]
}

test "two tabs each keep their own piece, and the latest change is the one that's saved" {
  (one, other) = (open_tab("/"), open_tab("/"))
  one.type("Size", "12")
  other.click("Brooch")
  expect one.value("Size") == "12"
  one.click("Jade")
  expect other.value("Size") == "18"
  other.reload()
  expect other.value("Size") == "12" and is_chosen(other, "Jade")
}

test "a change to a link's piece doesn't cost her her own" {
  link = link_to_brooch()
  tab = open_tab("/")
  tab.type("Size", "30")
  tab.visit(link)
  tab.click("Jade")
  tab.visit("/")
  expect tab.stored_keys(:local).any(key => (tab.stored(:local, key) else "").contains("rosette"))

  tab.click("Bring it back")
  expect grain_counts(tab) == ["11,086", "10,510", "576"]
}

test "a forgotten tab doesn't erase the work that's been done in another" {
  forgotten = open_tab("/")
  forgotten.click("Brooch")
  other = open_tab("/")
  other.type("Size", "12")
  other.close()
  forgotten.click("Undo")
  forgotten.click("Bring it back")
  expect forgotten.value("Size") == "12"
}

test "a piece that's brought back changes places with the one on show, until that's discarded" {
  set_time_limit(120s)
  link = link_to_brooch()
  tab = open_tab(link)
  tab.type("Size", "30")
  tab.click("Rosette")
  expect not tab.is_visible("Set aside")
  for size in ["12", "13"] {
    tab.visit(link)
    tab.type("Size", size)
  }

  expect listed(tab) == ["Hexagon, size 12, 1 heap", "Rosette, size 30, 1 heap"]
  for size in ["30", "12", "13", "30"] {
    tab.click(button_in(:set_aside, 2, "Bring it back"))
    tab.reload()
    expect tab.value("Size") == size
  }

  tab.double_click(button_in(:set_aside, 2, "Discard it"))
  expect listed(tab) == ["Hexagon, size 13, 1 heap"]
  tab.click("Discard it")
  tab.reload()
  expect tab.value("Size") == "30" and not tab.is_visible("Set aside")
}

test "a piece that there's no room to set aside isn't replaced" {
  link = link_to_brooch()
  tab = open_tab("/")
  tab.type("Size", "30")
  tab.visit(link)
  tab.set_storage_full(true)
  tab.click("Jade")
  expect is_warned(tab)
  tab.set_storage_full(false)
  tab.click("Ember")
  tab.click("Bring it back")
  expect tab.value("Size") == "30"
}

test "an Undo after a piece is brought back doesn't erase it" {
  link = link_to_brooch()
  tab = open_tab("/")
  tab.type("Size", "30")
  tab.visit(link)
  tab.type("Size", "12")
  tab.click("Bring it back")
  tab.press("ctrl+z")
  expect pieces_stored(tab).map(size_of) == [30, 12]
}

// Each piece here is known by its size, and no size is chosen twice.
test "whatever two tabs do, a saved piece only goes when someone changes that very piece" {
  set_time_limit(180s)
  var rng = random.new(each(1, 2, 3))
  link = link_to_brooch()
  tabs = [open_tab(link), open_tab(link)]
  var owed = Set<Text>()
  for size in 19..39 {
    tab = tabs[rng.below(2)]
    before = tab.value("Size")
    step = ["Size", "Size", "Undo", "Redo", "/", link][rng.below(6)]
    if step.starts_with("/") {
      tab.visit(step)
    } else if tab.is_enabled(step) {
      if step == "Size" { tab.type("Size", "{size}") } else { tab.click(step) }
      _ = owed.swap_remove(before)
      is_example = tab.count(css(".gallery [aria-pressed=true]")) == 1
      if not is_example { _ = owed.add(tab.value("Size")) }
    }

    for piece in owed {
      expect pieces_stored(tab).any(it => "{size_of(it)}" == piece)
    }
  }
}

fn see_through_brooch() -> Text {
  json.encode(Example.brooch.piece())
    .replace("#10265c", "#10265c00")
    .replace("#1f7fa8", "#1f7fa880")
}

// A line across the medallion, the colors of the chart's preview, and the saved picture and chart.
data Renderings { pixels: List<(Int, Int, Int, Int)>, fills: List<Text?>, files: List<List<u8>> }

fn renderings(tab: BrowserTab) -> Renderings {
  settle(tab)
  pixels = List.filled_by(20, i => tab.color_at(css("#medallion"), F64(100 + 20 * i), 250.0))
  _ = save_picture(tab)
  tab.click("Bead chart")
  tab.click("Save chart")
  Renderings {
    pixels: pixels.map(it => (it.r, it.g, it.b, it.a)),
    fills: List.filled_by(
      tab.count(css(".sheet path")),
      i => tab.attribute(css(".sheet path:nth-of-type({i + 1})"), "fill"),
    ),
    files: tab.downloads().map(file => file.body),
  }
}

test "a link with see-through colors is drawn and saved just as with solid ones" {
  set_time_limit(180s)
  solid = renderings(open_tab(link_to_brooch(), browser: "friend"))
  tab = open_tab("/?medallion={codec.base64_url(see_through_brooch())}")
  found = renderings(tab)
  expect found.fills == solid.fills
  expect found.pixels == solid.pixels and found.files == solid.files
  expect tab.texts(css(".sheet text"))[10..14]
    == ["E", "96 beads, #1f7fa8", "F", "498 beads, #10265c"]
}

test "stored pieces with see-through colors open solid, and are listed once" {
  (faint, solid) = (see_through_brooch(), json.encode(Example.brooch.piece()))
  tab = open_blank_tab()
  tab.store(:local, "piece", faint)
  tab.store(:local, "set aside", "[{faint},{solid}]".replace(":900,", ":1200,"))
  tab.visit("/")
  expect is_chosen(tab, "Brooch") and listed(tab).size == 1
  tab.click("Bring it back")
  expect tab.value("Grains") == "1200" and is_chosen(tab, "Lapis")
  expect listed(tab) == []
}

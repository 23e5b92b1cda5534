// The form that pieces are stored in, and what the page opens with.
import json
import test_tabs { open_blank_tab, open_tab }
import ../helpers/controls { grain_counts, is_chosen }
import ../helpers/pieces { listed, see_through_brooch }
import ../rules/examples { Example }

with test_tabs

test "a reload brings back the design and its colors, and also what was undone" {
  tab = open_tab("/")
  tab.type("Size", "30")
  tab.click("Jade")
  tab.click("Circle")
  tab.click("Undo")
  tab.reload()
  expect grain_counts(tab) == ["11,086", "10,510", "576"]
  expect is_chosen(tab, "Jade")
}

// Browsers already hold these, so this test spells them out.
test "pieces are stored in the same form as ever" {
  tab = open_tab("/")
  for button in ["Brooch", "Jade"] { tab.click(button) }
  expect tab.stored(:local, "set aside") == "[]" and tab.stored(:local, "look") is none

  tab.click("Pendant")
  heaps = `"heaps":[{"x":0,"y":0,"grains":900,"repeat":"once"}]},`
  jade = `"enamel":{"colors":["#0f3d2e","#3f9469","#e9e4c4","#d9a441","#c4452d","#101a14"]},`
  brooch = `{"design":{"lattice":"hexagonal","outline":"hexagon","radius":18,"depth":3,`
  pendant = `{"design":{"lattice":"square","outline":"quatrefoil","radius":24,"depth":2,`
  expect tab.stored_keys(:local).sorted() == ["look", "piece", "set aside"]
  expect tab.stored(:local, "piece") == pendant + heaps + jade + `"finish":"cloisonne"}`
  expect tab.stored(:local, "set aside") == "[" + brooch + heaps + jade + `"finish":"beads"}]`
  expect tab.stored(:local, "look") == "1559693629"
}

test "a save that can't be read gives the first example" {
  tab = open_blank_tab()
  tab.store(:local, "piece", `{"design":{"radius":-3}}`)
  tab.visit("/")
  expect is_chosen(tab, "Rose window")
}

test "what couldn't be read is kept under another key when she saves over it" {
  tab = open_blank_tab()
  for key in ["piece", "set aside"] { tab.store(:local, key, "damaged") }
  tab.visit("/")
  for button in ["Jade", "Brooch"] { tab.click(button) }
  expect ["piece.unread", "set aside.unread"].all(key => tab.stored(:local, key) == "damaged")
}

test "stored pieces with see-through colors open solid, and are listed once" {
  (faint, solid) = (see_through_brooch(), json.encode(Example.brooch.piece()))
  tab = open_blank_tab()
  tab.store(:local, "piece", faint)
  tab.store(:local, "set aside", "[{faint},{solid}]".replace(":900,", ":1200,"))
  tab.visit("/")
  expect is_chosen(tab, "Brooch") and listed(tab).size == 1
  tab.click("Bring it back")
  expect tab.value("Grains") == "1200" and is_chosen(tab, "Lapis")
  expect listed(tab) == []
}

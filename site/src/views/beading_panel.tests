import json
import test_tabs { BrowserTab, css, open_blank_tab, open_tab }
import ../chart/course { Place }
import ../chart/places { Work }
import ../helpers/beading_along { bead_along, letters_left, open_beading, position }
import ../helpers/controls { enter, grain_counts, is_chosen, open_blank_phone, recolor, settle }
import ../helpers/pieces {
  a_brooch, a_pendant, button_in, copy_link_from, is_warned, listed, open_own_brooch, palettes_in,
  pieces_aside,
}
import ../rules/editing
import ../rules/examples { Example }

with test_tabs

// Each entry's description and place.
fn entries(tab: BrowserTab) -> List<Text> { tab.texts(css(".beading li p")) }

fn position_after(tab: BrowserTab, button: Str) -> Text {
  for control in ["Close", button] { tab.click(control) }
  bead_along(tab)
  position(tab)
}

test "her place belongs to the design, and its entry keeps the colors of her last move" {
  set_time_limit(120s)
  at_3d = "Row 12 of 37; Right to left; 3D; 271 done, 756 left"
  tab = open_beading("Brooch")
  enter(tab, "Go to row", "12")
  for _ in 0..2 { tab.click("Next") }
  expect position(tab) == at_3d and position_after(tab, "Jade") == at_3d
  expect tab.is_visible("3 beads of D, #e9e4c4")
  tab.click("Close")
  enter(tab, "Grains", "1200")
  bead_along(tab)
  expect position(tab) == "Row 1 of 37; Left to right; 1B; 0 done, 1,027 left"
  expect tab.texts(css(".tallies dt")) == ["B", "C", "D", "E", "F"]
  expect position_after(tab, "Undo") == at_3d
  for button in ["Close", "Redo"] { tab.click(button) }

  tab.reload()
  expect entries(tab) == [a_brooch, "Row 12 of 37"] and palettes_in(tab, :beading, 1) == [:lapis]
  tab.click("Carry on")
  settle(tab)
  expect position(tab) == at_3d and tab.is_visible("3 beads of D, #e8c36a")
  tab.click("Close")
  expect is_chosen(tab, "Brooch") and listed(tab) == [a_brooch]
  expect palettes_in(tab, :set_aside, 1) == [:jade]
  tab.click("Bring it back")
  expect tab.value("Grains") == "1200"

  enter(tab, "Grains", "900")
  bead_along(tab)
  for button in ["Next row", "Close"] { tab.click(button) }
  expect entries(tab) == [a_brooch, "Row 13 of 37"] and palettes_in(tab, :beading, 1) == [:jade]
}

test "Carry on opens the colors of her last move, and sets a recolored piece aside" {
  at_row_14 = "Row 14 of 37; Right to left; 1D; 325 done, 702 left"
  tab = open_beading("Brooch")
  enter(tab, "Go to row", "14")
  tab.click("Close")
  recolor(tab, [0], "#10265c")
  tab.click("Carry on")
  settle(tab)
  expect position(tab) == at_row_14 and letters_left(tab) == "A 6 B 52 C 14 D 233 E 72 F 325"
  tab.click("Close")
  expect listed(tab) == [a_brooch] and tab.is_disabled("Undo")

  tab.click("Bring it back")
  bead_along(tab)
  expect position(tab) == at_row_14 and letters_left(tab) == "A 331 B 52 C 14 D 233 E 72"
}

test "with storage full, Carry on opens her place with a warning, and the saved piece stays" {
  tab = open_beading("Pendant")
  enter(tab, "Go to row", "3")
  for button in ["Close", "Brooch"] { tab.click(button) }
  enter(tab, "Grains", "1000")
  tab.set_storage_full(true)
  tab.click("Carry on")
  settle(tab)
  expect position(tab).starts_with("Row 3 of 49;")
  expect position(tab).ends_with("; 18 done, 1,543 left") and is_warned(tab)

  tab.reload()
  expect tab.value("Size") == "18" and tab.value("Grains") == "1000"
  expect listed(tab) == [] and entries(tab) == [a_pendant, "Row 3 of 49"]
}

test "entries are listed last worked first, and one is forgotten only if she agrees" {
  tab = open_beading("Brooch")
  enter(tab, "Go to row", "12")
  _ = position_after(tab, "Pendant")
  for _ in 0..2 { tab.click("Next") }
  expect position(tab).starts_with("Row 3 of 49;")
  expect position(tab).ends_with("; 18 done, 1,543 left")
  for button in ["Close", "Moth"] { tab.click(button) }
  tab.reload()
  expect listed(tab) == [] and entries(tab) == [a_pendant, "Row 3 of 49", a_brooch, "Row 12 of 37"]

  for button in [button_in(:beading, 1, "Forget it"), "Cancel"] { tab.click(button) }
  expect entries(tab) == [a_pendant, "Row 3 of 49", a_brooch, "Row 12 of 37"]
  for button in [button_in(:beading, 1, "Forget it"), "Forget my place"] { tab.click(button) }
  tab.reload()
  expect entries(tab) == [a_brooch, "Row 12 of 37"] and tab.value("Size") == "80"
  tab.click("Pendant")
  bead_along(tab)
  expect position(tab).starts_with("Row 1 of 49;")
}

test "beading a link's piece doesn't change what's saved, and her place isn't in its link" {
  set_time_limit(120s)
  friend = open_tab("/", browser: "friend")
  friend.click("Pendant")
  enter(friend, "Grains", "2000")
  link = copy_link_from(friend)
  tab = open_own_brooch("1200")
  tab.visit(link)
  bead_along(tab)
  tab.click("Next row")
  at_row_2 = position(tab)
  expect at_row_2.starts_with("Row 2 of 49;") and at_row_2.ends_with("; 7 done, 1,554 left")
  tab.click("Close")
  expect tab.is_disabled("Undo")

  tab.visit("/")
  expect grain_counts(tab)[0] == "4,281" and listed(tab) == []
  tab.click("Carry on")
  settle(tab)
  expect position(tab) == at_row_2
  tab.click("Close")
  expect grain_counts(tab)[0] == "5,122" and listed(tab) == [a_brooch]
  expect copy_link_from(tab) == link
  friend.visit(link)
  bead_along(friend)
  expect position(friend).starts_with("Row 1 of 49;")
}

test "only a move lists a piece, and it stays listed whatever is discarded" {
  tab = open_own_brooch("1200")
  bead_along(tab)
  enter(tab, "Go to row", "1")
  for button in ["Back", "Always left to right", "Close"] { tab.click(button) }
  expect not tab.is_visible("Beading")
  bead_along(tab)
  enter(tab, "Go to row", "37")
  for button in ["Next row", "Close", "Pendant", "Discard it"] { tab.click(button) }
  expect tab.is_visible("Beading") and entries(tab) == [a_brooch, "Finished"]
  tab.click("Carry on")
  settle(tab)
  expect position(tab) == "Finished; 1,027 done, 0 left"

  // It's on show now, so carrying on again has nothing to set aside.
  for button in ["Close", "Carry on", "Close"] { tab.click(button) }
  expect tab.value("Grains") == "1200" and pieces_aside(tab) == []
}

test "a place that can't be erased says so" {
  tab = open_beading("Brooch")
  for button in ["Next", "Close", "Forget it"] { tab.click(button) }
  tab.set_storage_full(true)
  tab.click("Forget my place")
  expect tab.is_visible("That place couldn't be erased from this device.")
}

test "the list shows three rows, says that there are more, and leaves the tray where it was" {
  set_time_limit(120s)
  tab = if each(false, true) { open_blank_phone(390, 800) } else { open_blank_tab() }
  piece = Example.brooch.piece()
  tab.store(:local, "piece", json.encode(piece))
  tab.visit("/")
  tray = tab.bounding_box(css(".tray"))
  works = List.filled_by(5, i => {
    design = editing.scaled(piece.design, 21 + i)
    Work { piece: Piece { ..piece, design }, place: Place { row: i }, row_count: 43 + 2 * i }
  })

  tab.store(:local, "beading", "\{\"works\":{json.encode(works)}}")
  expect tab.texts(css(".beading header p")) == ["5 pieces, scroll for more"]
  list = tab.bounding_box(css(".beading ul"))
  expect tab.bounding_boxes(css(".beading li")).count(row => row.y < list.y + list.height) == 3
  expect tab.bounding_box(css(".tray")) == tray
  expect not tab.overflows_horizontally(css("html, .panel, .beading ul"))
  tab.click(button_in(:beading, 5, "Carry on"))
  settle(tab)
  expect position(tab).starts_with("Row 1 of 43;")
}

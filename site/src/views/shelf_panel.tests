import json
import test_tabs { BrowserTab, css, open_blank_tab, wait }
import ../helpers/controls { enter, grain_counts, open_blank_phone }
import ../helpers/pieces { a_brooch, a_pendant, button_in, listed, open_own_brooch, palettes_in }
import ../rules/editing
import ../rules/examples { Example }
import ../rules/piece { Piece }

with test_tabs

fn open_with_three() -> BrowserTab {
  tab = open_own_brooch("1200")
  tab.click("Pendant")
  enter(tab, "Grains", "2000")
  expect grain_counts(tab) == ["5,122", "3,382", "1,740"]
  tab.click("Brooch")
  enter(tab, "Grains", "1500")
  tab.click("Garnet")
  expect grain_counts(tab) == ["4,581", "3,999", "582"]
  tab.click("Moth")
  tab
}

// The oldest has size 21, the next 22, and so on.
fn open_with(count: Int, is_phone: Bool = false) -> BrowserTab {
  brooch = Example.brooch.piece()
  pieces =
    List.filled_by(count, i => Piece { ..brooch, design: editing.scaled(brooch.design, 21 + i) })
  tab = if is_phone { open_blank_phone(360, 700) } else { open_blank_tab() }
  tab.store(:local, "piece", json.encode(brooch))
  tab.store(:local, "set aside", json.encode(pieces))
  tab.visit("/")
  tab
}

test "every piece is listed, latest first, with buttons of its own" {
  tab = open_with_three()
  expect listed(tab) == [a_brooch, a_pendant, a_brooch]
  expect tab.texts(css(".shelf header p")) == ["3 pieces"]
  tab.double_click(button_in(:set_aside, 2, "Discard it"))
  tab.reload()
  expect listed(tab) == [a_brooch, a_brooch]
  tab.click(button_in(:set_aside, 2, "Bring it back"))
  expect grain_counts(tab) == ["4,281", "4,059", "222"]
}

test "each piece has a likeness in its own colors, which stays with it" {
  set_time_limit(120s)
  tab = open_with_three()
  expect [1, 2, 3].map(row => palettes_in(tab, :set_aside, row)) == [[:garnet], [:jade], [:lapis]]
  tab.click(button_in(:set_aside, 1, "Discard it"))
  expect [1, 2].map(row => palettes_in(tab, :set_aside, row)) == [[:jade], [:lapis]]
}

test "a double click discards one piece, wherever it is in the list" {
  tab = open_with(7)
  for row in [7, 1, 3, 4, 1, 1, 1] {
    var expected = listed(tab)
    _ = expected.remove(row - 1)
    tab.double_click(button_in(:set_aside, row, "Discard it"))
    expect listed(tab) == expected
    wait(1s)
  }

  expect tab.is_disabled("Undo")
}

test "twenty pieces take no more room than three, and the last can be pressed" {
  is_phone = each(false, true)
  height_of_three = open_with(3, is_phone: is_phone).bounding_box(css(".shelf")).height
  tab = open_with(20, is_phone: is_phone)
  expect listed(tab).size == 20 and tab.bounding_box(css(".shelf")).height <= height_of_three
  expect not tab.overflows_horizontally(css("html, .panel, .shelf ul"))
  last = button_in(:set_aside, 20, "Bring it back")
  if is_phone { tab.tap(last) } else { tab.click(last) }
  expect tab.value("Size") == "21"
}

test "the Tab key brings each button into sight" {
  tab = open_with(20)
  tab.focus("Surprise me")
  for row in 1..=20 {
    for button in ["Bring it back", "Discard it"].map(label => button_in(:set_aside, row, label)) {
      tab.press("tab")
      (box, list) = (tab.bounding_box(button), tab.bounding_box(css(".shelf ul")))
      expect tab.is_focused(button) and list.y <= box.y <= list.y + list.height - box.height
    }
  }

  tab.press("enter")
  expect listed(tab).size == 19 and listed(tab).last() == "Hexagon, size 22, 1 heap"
}

test "the header says when there are more than the three that show" {
  tab = open_with(4, is_phone: each(false, true))
  expect tab.texts(css(".shelf header p")) == ["4 pieces, scroll for more"]
  list = tab.bounding_box(css(".shelf ul"))
  expect tab.bounding_boxes(css(".shelf li")).count(row => row.y < list.y + list.height) == 3
  tab.click(button_in(:set_aside, 1, "Discard it"))
  expect tab.texts(css(".shelf header p")) == ["3 pieces"]
}

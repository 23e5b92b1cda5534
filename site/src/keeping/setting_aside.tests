// What one tab sets aside, and how she brings it back or discards it.
import test_tabs { open_tab }
import ../helpers/controls { enter, grain_counts, is_chosen }
import ../helpers/pieces {
  a_brooch, a_pendant, button_in, grains_of, link_to_brooch, listed, open_own_brooch, pieces_aside,
  pieces_stored, saved_piece, size_of,
}
import ../rules/examples { Example }

with test_tabs

test "her own piece outlasts a look at an example or a surprise, and a reload" {
  tab = open_tab("/")
  tab.type("Size", "30")
  tab.click("Jade")
  tab.click(each("Moth", "Surprise me"))
  tab.reload()
  expect tab.is_visible("Set aside")
  tab.click("Bring it back")
  expect grain_counts(tab) == ["11,086", "10,510", "576"]
  expect is_chosen(tab, "Jade")
}

test "only the first of many looks sets anything aside, and an example is never set aside" {
  tab = open_own_brooch("1200")
  expect grain_counts(tab) == ["4,281", "4,059", "222"]
  for look in ["Moth", "Lotus", "Surprise me", "Surprise me", "Surprise me", "Pendant"] {
    tab.click(look)
  }

  tab.reload()
  expect is_chosen(tab, "Pendant") and pieces_aside(tab).map(grains_of) == [1200]
  expect listed(tab) == ["Hexagon, size 18, 1 heap"]
  tab.click("Bring it back")
  expect grain_counts(tab) == ["4,281", "4,059", "222"]
  expect pieces_aside(tab).map(grains_of) == [] and not tab.is_visible("Set aside")
}

test "with no second tab, surprises set nothing aside" {
  tab = open_tab("/")
  for look in ["Brooch", "Surprise me", "Surprise me", "Lotus"] { tab.click(look) }
  expect pieces_aside(tab).map(grains_of) == []
}

test "a surprise is only hers once the page has opened with it" {
  tab = open_tab("/")
  for example in Example.all { tab.click(example.label) }
  for _ in 0..5 { tab.click("Surprise me") }
  tab.reload()
  expect pieces_aside(tab).map(grains_of) == []
  surprise = saved_piece(tab)
  tab.click("Moth")
  expect pieces_aside(tab) == [surprise]
}

test "a color or a finish makes it hers, Undo takes it off the list, and Redo puts it back" {
  choice = each("Jade", "Smooth")
  tab = open_tab("/")
  for button in ["Brooch", choice, "Moth"] { tab.click(button) }
  expect pieces_aside(tab).map(grains_of) == [900]
  tab.click("Undo")
  expect tab.value("Size") == "18"
    and is_chosen(tab, choice)
    and pieces_aside(tab).map(grains_of) == []
  tab.click("Redo")
  tab.reload()
  expect is_chosen(tab, "Moth") and pieces_aside(tab).map(grains_of) == [900]
  tab.click("Bring it back")
  expect tab.value("Size") == "18" and is_chosen(tab, choice)
}

test "Undo takes each of two pieces off the list in turn, and Redo puts both back" {
  tab = open_own_brooch("1000")
  tab.click("Pendant")
  enter(tab, "Grains", "777")
  tab.click("Moth")
  expect listed(tab) == [a_pendant, a_brooch]

  undone: List<(Text, Text, List<Text>)> = [
    ("24", "777", [a_brooch]),
    ("24", "900", [a_brooch]),
    ("18", "1000", []),
  ]
  for expected in undone {
    tab.click("Undo")
    expect (tab.value("Size"), tab.value("Grains"), listed(tab)) == expected
  }

  for _ in 0..3 { tab.click("Redo") }
  expect is_chosen(tab, "Moth") and listed(tab) == [a_pendant, a_brooch]
  tab.reload()
  expect is_chosen(tab, "Moth") and listed(tab) == [a_pendant, a_brooch]
}

test "bringing a piece back sets a surprise aside in its place" {
  tab = open_own_brooch("1200")
  tab.click("Surprise me")
  surprise = saved_piece(tab)
  tab.click("Bring it back")
  expect pieces_aside(tab) == [surprise]
}

test "a piece that's brought back changes places with the one on show, until that's discarded" {
  set_time_limit(120s)
  link = link_to_brooch()
  tab = open_tab(link)
  tab.type("Size", "30")
  tab.click("Rosette")
  expect not tab.is_visible("Set aside")
  for size in ["12", "13"] {
    tab.visit(link)
    tab.type("Size", size)
  }

  expect listed(tab) == ["Hexagon, size 12, 1 heap", "Rosette, size 30, 1 heap"]
  for size in ["30", "12", "13", "30"] {
    tab.click(button_in(:set_aside, 2, "Bring it back"))
    tab.reload()
    expect tab.value("Size") == size
  }

  tab.double_click(button_in(:set_aside, 2, "Discard it"))
  expect listed(tab) == ["Hexagon, size 13, 1 heap"]
  tab.click("Discard it")
  tab.reload()
  expect tab.value("Size") == "30" and not tab.is_visible("Set aside")
}

test "an Undo after a piece is brought back doesn't erase it" {
  link = link_to_brooch()
  tab = open_tab("/")
  tab.type("Size", "30")
  tab.visit(link)
  tab.type("Size", "12")
  tab.click("Bring it back")
  tab.press("ctrl+z")
  expect pieces_stored(tab).map(size_of) == [30, 12]
}

test "editing a piece that she has brought back leaves no copy, even after a reload" {
  tab = open_own_brooch("1000")
  for button in ["Moth", each("Bring it back", "Undo")] { tab.click(button) }
  tab.reload()
  enter(tab, "Grains", "1100")
  expect pieces_aside(tab).map(grains_of) == [] and not tab.is_visible("Set aside")
}

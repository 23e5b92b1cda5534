// What happens to her pieces when a save fails, and afterwards.
import test_tabs { open_tab }
import ./helpers { enter, in_listed, listed, open_own_brooch }

with test_tabs

const warning = "Your changes couldn't be saved on this device."
const brooch = "Hexagon, size 18, 1 heap"
const pendant = "Quatrefoil, size 24, 1 heap"

test "a tab that once couldn't save sets another tab's piece aside" {
  (tab, other) = (open_own_brooch("1000"), open_tab("/"))
  tab.set_storage_full(true)
  tab.click("Add a heap")
  expect tab.is_visible(warning)
  tab.set_storage_full(false)
  other.click("Pendant")
  enter(other, "Grains", "777")
  other.close()
  enter(tab, "Grains", "50")
  tab.reload()
  expect listed(tab) == [pendant, brooch] and tab.value("Grains") == "1000"
  tab.click("Heap 2")
  expect tab.value("Grains") == "50"
  for grains in ["1000", "777"] {
    tab.click(in_listed(2, "Bring it back"))
    expect tab.value("Grains") == grains
  }
}

test "a tab saves again once room has been made in another" {
  tab = open_own_brooch("1000")
  for grains in ["1100", "1200"] {
    tab.click("Brooch")
    enter(tab, "Grains", grains)
  }

  other = open_tab("/")
  tab.set_storage_full(true)
  tab.click("Pendant")
  tab.set_storage_full(false)
  for row in [2, 1] { other.click(in_listed(row, "Discard it")) }
  expect listed(tab) == [brooch] and tab.is_visible(warning)
  enter(tab, "Grains", "557")
  expect not tab.is_visible(warning)
  tab.click("Moth")
  tab.reload()
  expect listed(tab) == [pendant, brooch]
}

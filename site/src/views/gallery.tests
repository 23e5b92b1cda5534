import test_tabs { css, open_tab }
import ../helpers/controls { grain_counts, is_chosen }

with test_tabs

test "an example replaces the medallion, and undo brings that back" {
  tab = open_tab("/")
  tab.type("Size", "30")
  tab.click("Brooch")
  expect grain_counts(tab) == ["3,981", "3,981", "0"]
  expect tab.texts(css(".gallery [aria-pressed=true]")) == ["Brooch"]
  expect is_chosen(tab, "Beads")
  expect tab.count(css(".gallery canvas")) == 8

  tab.click("Undo")
  expect grain_counts(tab) == ["11,086", "10,510", "576"]
  expect tab.count(css(".gallery [aria-pressed=true]")) == 0
}

test "each surprise is another medallion of the same size" {
  tab = open_tab("/")
  tab.type("Size", "20")
  tab.click("Surprise me")
  first = grain_counts(tab)
  tab.click("Surprise me")
  expect grain_counts(tab) != first and tab.value("Size") == "20"
}

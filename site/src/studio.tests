import test_tabs { open_tab }
import ./helpers { grain_counts }

with test_tabs

test "her own piece outlasts a look at an example or a surprise, and a reload" {
  tab = open_tab("/")
  tab.type("Size", "30")
  tab.click("Jade")
  tab.click(each("Moth", "Surprise me"))
  tab.reload()
  expect tab.is_visible("Set aside")
  tab.click("Bring it back")
  expect grain_counts(tab) == ["11,086", "10,510", "576"]
  expect tab.attribute("Jade", "aria-pressed") == "true"
}

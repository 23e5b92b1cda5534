import test_tabs { becomes_true, css, open_tab, wait }

test "the medallion grows until it rests" with test_tabs {
  tab = open_tab("/")
  expect becomes_true(60s, () => tab.count(css("main[aria-busy=true]")) == 0)
  wait(100ms)
  expect tab.color_at(css("canvas"), 390.0, 390.0).a == 255
  expect tab.color_at(css("canvas"), 5.0, 5.0).a == 0
}

// What the page tests share. The figures that they expect come from a separate, plain program that
// topples the whole grid.
import test_tabs { BrowserTab, becomes_true, css, open_tab, wait }

pub fn settle(tab: BrowserTab) {
  expect becomes_true(30s, () => tab.count(css(".stage[aria-busy=false]")) == 1)
  wait(50ms)
}

// The grains poured, remaining and lost, once the sand is at rest.
pub fn grain_counts(tab: BrowserTab) -> List<Text> {
  settle(tab)
  tab.texts(css(".ledger dd"))
}

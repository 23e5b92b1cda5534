import test_tabs { BrowserTab, css, open_tab, wait }
import ./helpers/controls { settle }

with test_tabs

// The grains that remain of the first example, at each of these sizes.
table remaining_at(size: Str) -> Str {
  "30" => "10,510"
  "90" => "94,863"
  else => "some other size"
}

fn is_truthful(tab: BrowserTab) -> Bool {
  not tab.is_visible("At rest")
    or tab.texts(css(".ledger dd"))[1] == remaining_at(tab.value("Size"))
}

test "what's called at rest is the design as it stands, however soon it's changed back" {
  set_time_limit(120s)
  tab = open_tab("/")
  tab.type("Size", "30")
  settle(tab)
  always(
    () => is_truthful(tab),
    () => {
      for pause in [0ms, 20ms, 100ms] {
        tab.click("Undo")
        expect not tab.is_visible("At rest")
        wait(pause)
        tab.click("Redo")
        settle(tab)
        expect tab.is_visible("At rest")
      }
    },
  )
}

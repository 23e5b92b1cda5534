// Opens Bead along, and reads her place in it.
import test_tabs { BrowserTab, css, open_tab }
import ./controls { settle }

pub fn bead_along(tab: BrowserTab) {
  settle(tab)
  tab.click("Bead chart")
  tab.click("Bead along")
}

pub fn open_beading(example: Str) -> BrowserTab {
  tab = open_tab("/")
  tab.click(example)
  bead_along(tab)
  tab
}

// The row, its direction, any gap or run that's begun, the current run, and the beads that are done
// and left.
pub fn position(tab: BrowserTab) -> Text {
  tab.texts(css(".now h3, .now .way, .now .skip, .now .rest, .now .swatch, .tallies b")).join("; ")
}

// The current row's runs and skips.
pub fn runs(tab: BrowserTab) -> Text { tab.texts(css(".runs li")).join(" ") }

pub fn letters_left(tab: BrowserTab) -> Text {
  tab.texts(css(".tallies dt, .tallies dd")).join(" ")
}

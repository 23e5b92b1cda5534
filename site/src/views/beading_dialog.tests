import test_tabs { BrowserTab, css, open_blank_tab, open_tab, role, wait }
import ../helpers/beading_along { bead_along, letters_left, open_beading, position, runs }
import ../helpers/controls { enter, is_chosen, open_recolored, open_touch_screen, recolor, settle }

with test_tabs

test "the Brooch can be followed from its first run to its last, and no further" {
  set_time_limit(300s)
  tab = open_beading("Brooch")
  expect position(tab) == "Row 1 of 37; Left to right; 19D; 0 done, 1,027 left"
  tab.click("Back")
  expect position(tab) == "Row 1 of 37; Left to right; 19D; 0 done, 1,027 left"
  for _ in 0..3 { tab.click("Next") }
  expect position(tab) == "Row 2 of 37; Right to left; 16F; 21 done, 1,006 left"
  expect runs(tab) == "1D 1E 16F 1E 1D" and tab.texts(css(".runs .done")) == ["1D", "1E"]
  expect tab.texts(css(".runs [aria-current=step]")) == ["16F"]
  expect tab.is_visible("16 beads of F, #10265c")
  expect letters_left(tab) == "A 6 B 78 C 18 D 311 E 95 F 498"

  for _ in 0..582 { tab.press("right") }
  expect position(tab) == "Finished; 1,027 done, 0 left"
  expect letters_left(tab) == "A 0 B 0 C 0 D 0 E 0 F 0"
  tab.press("right")
  tab.click("Next row")
  expect position(tab) == "Finished; 1,027 done, 0 left"
  tab.click("Back")
  expect position(tab) == "Row 37 of 37; Left to right; 19D; 1,008 done, 19 left"
}

test "the direction can be switched only between rows, and outlasts a reload" {
  tab = open_tab("/")
  tab.click("Brooch")
  enter(tab, "Across", "3")
  bead_along(tab)
  tab.click("Next")
  expect runs(tab) == "15F 1E 4D"
  tab.click("Always left to right")
  expect runs(tab) == "4D 1E 15F"
  expect position(tab) == "Row 2 of 37; Left to right; 4D; 19 done, 1,008 left"
  tab.click("Next")
  expect position(tab) == "Row 2 of 37; Left to right; 1E; 23 done, 1,004 left"
  expect tab.is_disabled("Turn at each row")
  tab.reload()
  bead_along(tab)
  expect position(tab) == "Row 2 of 37; Left to right; 1E; 23 done, 1,004 left"
  expect is_chosen(tab, "Always left to right")
}

test "after a switch, Back goes through the row above in the new direction" {
  tab = open_tab("/")
  tab.click("Brooch")
  enter(tab, "Across", "3")
  bead_along(tab)
  enter(tab, "Go to row", "3")
  for button in ["Always left to right", "Back"] { tab.click(button) }
  expect position(tab) == "Row 2 of 37; Left to right; 15F; 24 done, 1,003 left"
  expect runs(tab) == "4D 1E 15F" and tab.is_disabled("Turn at each row")
}

test "the direction can't be switched at Finished, and outlasts forgetting her place" {
  tab = open_beading("Brooch")
  tab.click("Always left to right")
  enter(tab, "Go to row", "37")
  tab.click("Next row")
  expect position(tab) == "Finished; 1,027 done, 0 left" and tab.is_disabled("Turn at each row")
  for button in ["Close", "Forget it", "Forget my place"] { tab.click(button) }
  tab.reload()
  bead_along(tab)
  tab.click("Next")
  expect position(tab) == "Row 2 of 37; Left to right; 1D; 19 done, 1,008 left"
}

test "a gap is skipped, and only a row's number is gone to" {
  tab = open_beading("Rose window")
  enter(tab, "Go to row", "32")
  expect position(tab) == "Row 32 of 209; Right to left; 1F; 1,604 done, 24,197 left"
  expect runs(tab).starts_with("1F 1E 1B 1E 1F 1B skip 9 1F 1D ")
  for _ in 0..6 { tab.click("Next") }
  expect position(tab) == "Row 32 of 209; Right to left; skip 9; 1F; 1,610 done, 24,191 left"
  tab.click("Next row")
  at_33 = position(tab)
  expect at_33.starts_with("Row 33 of 209; Left") and at_33.ends_with("; 1,686 done, 24,115 left")
  for wrong in ["0", "210", "2.5", "", "-1", "3 4", "99999999999999999999"] {
    enter(tab, "Go to row", wrong)
    expect tab.is_visible("Choose a row from 1 to 209.") and position(tab) == at_33
    enter(tab, "Go to row", "33")
    expect not tab.is_visible("Choose a row from 1 to 209.")
  }

  tab.type("Go to row", "209")
  tab.click("Go")
  expect position(tab).starts_with("Row 209 of 209;")
}

test "the arrow keys move her wherever the focus was, except in the field" {
  tab = open_beading("Brooch")
  tab.press("right")
  tab.click("Always left to right")
  for key in ["right", "right", "right", "left", "alt+right", "ctrl+z"] { tab.press(key) }
  expect position(tab) == "Row 2 of 37; Left to right; 16F; 21 done, 1,006 left"
  tab.press_in("Go to row", "right")
  expect position(tab) == "Row 2 of 37; Left to right; 16F; 21 done, 1,006 left"
  enter(tab, "Go to row", "1")
  tab.press("right")
  expect position(tab) == "Row 2 of 37; Left to right; 1D; 19 done, 1,008 left"
  tab.press("escape")
  tab.press("right")
  bead_along(tab)
  tab.double_click("Next")
  expect position(tab) == "Row 2 of 37; Left to right; 16F; 21 done, 1,006 left"
}

test "it waits for the sand to rest, and nothing moves her meanwhile" {
  tab = open_beading("Brooch")
  tab.click("Close")
  for button in ["Rose window", "Bead chart", "Bead along"] { tab.click(button) }
  expect tab.is_visible("You can bead along when the sand is at rest.")
  tab.press("right")
  expect tab.count(role(:button, "Next")) == 0
  settle(tab)
  expect position(tab).ends_with("; 0 done, 25,801 left")
}

// The close-up's letters that match, from its top left.
fn close_up(tab: BrowserTab, standing: Str) -> Text {
  tab.texts(css(".close-up .{standing} text")).join("")
}

test "the close-up marks the current run, under the dimmed row above" {
  tab = open_beading("Brooch")
  for _ in 0..3 { tab.click("Next") }
  expect close_up(tab, "current") == "F".repeat(16)
  expect close_up(tab, "done") == "D".repeat(19) + "DE"
  expect [21, 22].map(at => tab.attribute(css(".close-up g:nth-child({at}) rect"), "fill"))
    == ["#1f7fa8ff", "#10265cff"]

  marker = tab.bounding_box(css(".close-up .marker"))
  letters = tab.bounding_boxes(css(".close-up .current text"))
  expect letters.all(box => marker.x < box.x < marker.x + marker.width and box.overlaps(marker))
  expect marker.width < 16.2 * (letters[1].x - letters[0].x)
  expect tab.bounding_boxes(css(".close-up .done text"))[0].y < marker.y
}

test "Next takes neighboring beads of one color as one run" {
  set_time_limit(300s)
  tab = open_recolored("Brooch", [4], "#10265c")
  bead_along(tab)
  for _ in 0..2 { tab.click("Next") }
  expect position(tab) == "Row 2 of 37; Right to left; 18E; 20 done, 1,007 left"
  expect runs(tab) == "1D 18E 1D"
  expect close_up(tab, "current") == "E".repeat(17)  // Its last bead is past the close-up's side.
  tab.click("Next")
  expect position(tab) == "Row 2 of 37; Right to left; 1D; 38 done, 989 left"
  expect letters_left(tab) == "A 6 B 78 C 18 D 311 E 576"
  for _ in 3..488 { tab.press("right") }
  expect position(tab) == "Row 37 of 37; Left to right; 19D; 1,008 done, 19 left"
  tab.press("right")
  expect position(tab) == "Finished; 1,027 done, 0 left"
}

test "a gap still ends her run when every bead is alike" {
  tab = open_recolored("Rose window", [0, 1, 2, 3, 4, 5], "#10265c")
  bead_along(tab)
  expect letters_left(tab) == "A 25,801"
  enter(tab, "Go to row", "32")
  tab.click("Next")
  expect runs(tab) == "6A skip 9 70A skip 9 6A" and tab.texts(css(".runs .done")) == ["6A"]
  expect position(tab) == "Row 32 of 209; Right to left; skip 9; 70A; 1,610 done, 24,191 left"
}

test "a change of colors keeps the beads that are done, even partway through a run" {
  at_16f = "Row 2 of 37; Right to left; 16F; 21 done, 1,006 left"
  tab = open_beading("Brooch")
  for button in ["Next", "Next", "Next", "Close"] { tab.click(button) }
  recolor(tab, [4], "#10265c")
  bead_along(tab)
  expect position(tab) == "Row 2 of 37; Right to left; rest of 18E; 17E; 21 done, 1,006 left"
  expect runs(tab) == "1D 18E 1D" and tab.texts(css(".runs .done")) == ["1D"]
  expect tab.texts(css(".runs [aria-current=step]")) == ["18E"]
  expect tab.is_visible("17 beads of E, #10265c") and close_up(tab, "done").ends_with("DDE")
  expect close_up(tab, "current") == "E".repeat(17)
  expect letters_left(tab) == "A 6 B 78 C 18 D 311 E 593"
  for button in ["Close", "Undo"] { tab.click(button) }
  bead_along(tab)
  expect position(tab) == at_16f

  for button in ["Close", "Redo"] { tab.click(button) }
  bead_along(tab)
  (move, merged, apart) = each(
    ("Next", "1D; 38 done, 989 left", "1D; 38 done, 989 left"),
    ("Back", "18E; 20 done, 1,007 left", "1E; 20 done, 1,007 left"),
  )
  tab.click(move)
  expect position(tab) == "Row 2 of 37; Right to left; {merged}"
  for button in ["Close", "Undo"] { tab.click(button) }
  bead_along(tab)
  expect position(tab) == "Row 2 of 37; Right to left; {apart}"
}

fn is_within(tab: BrowserTab, inner: Str, outer: Str) -> Bool {
  (box, frame) = (tab.bounding_box(inner), tab.bounding_box(outer))
  frame.x <= box.x <= frame.x + frame.width - box.width
    and frame.y <= box.y <= frame.y + frame.height - box.height
}

test "on a phone the current run and the letters round it are large, and Next and Back in reach" {
  set_time_limit(120s)
  tab = open_touch_screen()
  tab.visit("/")
  bead_along(tab)
  enter(tab, "Go to row", "32")
  for _ in 0..6 { tab.tap("Next") }
  for (width, height) in [(390, 664), (320, 568), (740, 360)] {
    tab.resize(width, height)
    tab.scroll_by(css(".close-up"), 0.0, -500.0)
    dialog = tab.bounding_box(css("dialog"))
    expect (dialog.x, dialog.y, dialog.width, dialog.height) == (0.0, 0.0, F64(width), F64(height))
    expect not tab.overflows_horizontally(css("dialog, .guide, .runs"))
    expect ["Next", "Back"].all(button => is_within(tab, button, css("dialog")))
    expect is_within(tab, css(".now"), css(".guide"))
      and is_within(tab, css(".close-up"), css(".guide"))
    expect is_within(tab, css(".marker"), css(".close-up"))
    expect tab.bounding_boxes(css(".close-up text")).all(box => box.height >= 16.0)
    expect tab.bounding_box(css(".now .swatch")).height >= 40.0
  }

  // The longest rows have more runs than there's room for.
  tab.resize(390, 664)
  enter(tab, "Go to row", "105")
  for button in ["Back", "Next"] {
    tab.tap(button)
    wait(50ms)
    expect is_within(tab, css(".runs [aria-current=step]"), css(".runs"))
  }
}

// How many of the close-up's rows have a letter that's wholly in sight.
fn rows_showing(tab: BrowserTab) -> Int {
  wait(100ms)
  frame = tab.bounding_box(css(".close-up"))
  letters = tab.bounding_boxes(css(".close-up text"))
    .filter(box => box.overlaps(frame) and frame.y <= box.y <= frame.y + frame.height - box.height)

  Set.of(letters.map(box => box.y.round().to_int_clamped())).size
}

test "on a desktop the close-up has the room that the runs don't need, and a phone's has four rows" {
  set_time_limit(120s)
  tab = open_blank_tab()
  tab.resize(1440, 900)
  tab.visit("/")
  tab.click(each("Brooch", "Pendant"))
  bead_along(tab)
  enter(tab, "Go to row", "12")
  expect rows_showing(tab) >= 12 and is_within(tab, css(".marker"), css(".close-up"))
  for at in 1..=tab.count(css(".runs li")) {
    expect is_within(tab, css(".runs li:nth-child({at})"), css(".runs"))
  }

  expect [".close-up", ".runs", ".jump"].all(it => is_within(tab, css(it), css(".guide")))
  expect ["Next", "Back"].all(button => is_within(tab, button, css("dialog")))
  for (width, height) in [(390, 844), (932, 430)] {
    tab.resize(width, height)
    expect rows_showing(tab) == 4 and tab.bounding_box(css(".close-up")).height <= 121.0
  }
}

test "on a desktop a long row leaves the close-up eight rows, and its current run in sight" {
  set_time_limit(120s)
  tab = open_blank_tab()
  tab.resize(1440, 900)
  tab.visit("/")
  bead_along(tab)
  enter(tab, "Go to row", "105")
  for button in ["Back", "Next"] {
    tab.click(button)
    expect rows_showing(tab) >= 8 and is_within(tab, css(".runs [aria-current=step]"), css(".runs"))
  }
}

import json
import test_tabs { css, open_blank_tab }
import ./helpers/beading_along { bead_along, open_beading, position }
import ./helpers/controls { enter, open_blank_phone, open_recolored, settle }
import ./helpers/pieces { is_warned }
import ./rules/examples { Example }

with test_tabs

const unsaved = "Your place couldn't be saved on this device."

test "two tabs follow each other's moves, and each design keeps its own place" {
  (first, second) = (open_beading("Brooch"), open_beading("Brooch"))
  enter(first, "Go to row", "19")
  expect [first, second].all(tab => position(tab).ends_with("; 495 done, 532 left"))
  second.click("Next")
  expect [first, second].all(tab => position(tab).ends_with("; 496 done, 531 left"))
  for button in ["Close", "Pendant"] { second.click(button) }
  bead_along(second)
  second.click("Next")
  expect position(second).ends_with("; 7 done, 1,554 left")
  expect position(first).ends_with("; 496 done, 531 left")

  first.reload()
  for (example, tally) in [
    ("Pendant", "; 7 done, 1,554 left"),
    ("Brooch", "; 496 done, 531 left"),
  ] {
    first.click(example)
    bead_along(first)
    expect position(first).ends_with(tally)
    first.click("Close")
  }
}

test "a tab that hasn't heard of another's move goes on from that, and can't switch in its row" {
  tab = open_beading("Brooch")
  tab.click("Next")
  at_row_2 = tab.stored(:local, "beading") else ""
  tab.store(:local, "beading", at_row_2.replace(`"run":0`, `"run":2`), is_heard: false)
  tab.click("Always left to right")
  tab.click("Next")
  expect position(tab) == "Row 2 of 37; Right to left; 1E; 37 done, 990 left"
}

test "with storage full she can go on, and is told that her place isn't saved" {
  tab = open_beading("Brooch")
  enter(tab, "Go to row", "12")
  expect position(tab).ends_with("; 264 done, 763 left") and not tab.is_visible(unsaved)
  tab.set_storage_full(true)
  for _ in 0..2 { tab.click("Next") }
  expect position(tab).ends_with("; 3D; 271 done, 756 left") and tab.is_visible(unsaved)
  tab.reload()
  bead_along(tab)
  expect position(tab).ends_with("; 264 done, 763 left")

  tab.click("Next")
  tab.set_storage_full(false)
  tab.click("Next")
  expect not tab.is_visible(unsaved)
  tab.reload()
  bead_along(tab)
  expect position(tab).ends_with("; 3D; 271 done, 756 left")
}

test "on a phone, no other message covers Next, Back or the one about her place" {
  tab = open_blank_phone(390, 664)
  tab.visit("/?medallion=damaged")
  tab.set_storage_full(true)
  tab.click("Brooch")
  bead_along(tab)
  expect is_warned(tab)
  expect tab.is_visible("That link is damaged, so its medallion couldn't be opened.")
  for button in ["Next", "Next", "Back"] { tab.tap(button) }
  expect position(tab).ends_with("; 19 done, 1,008 left")
  for message in tab.bounding_boxes(css(".toast, #notices")) {
    expect tab.bounding_boxes(css("dialog > footer, dialog > .alert"))
      .all(box => not box.overlaps(message))
  }
}

test "a tab that couldn't save still follows another, and neither loses a place" {
  set_time_limit(120s)
  (stuck, other) = (open_beading("Brooch"), open_beading("Pendant"))
  enter(stuck, "Go to row", "12")
  stuck.set_storage_full(true)
  for _ in 0..2 { stuck.click("Next") }
  expect stuck.is_visible(unsaved)
  stuck.set_storage_full(false)
  other.click("Next")
  expect stuck.count(css(".beading li")) == 2
  expect position(stuck).ends_with("; 271 done, 756 left")
  stuck.click("Back")
  at_end = position(stuck)
  expect not stuck.is_visible(unsaved) and position(other).ends_with("; 7 done, 1,554 left")

  stuck.reload()
  expect stuck.texts(css(".beading .note")) == ["Row 12 of 37", "Row 2 of 49"]
  stuck.click("Brooch")
  bead_along(stuck)
  expect position(stuck) == at_end
}

test "a later move from another tab stands, even while storage is still full" {
  tab = open_beading("Brooch")
  enter(tab, "Go to row", "12")
  at_row_19 = (tab.stored(:local, "beading") else "").replace(`"row":11`, `"row":18`)
  tab.set_storage_full(true)
  tab.click("Next")
  tab.store(:local, "beading", at_row_19)
  expect position(tab).ends_with("; 495 done, 532 left")
  tab.click("Next")
  expect position(tab).ends_with("; 496 done, 531 left") and tab.is_visible(unsaved)
  tab.set_storage_full(false)
  for button in ["Next", "Back"] { tab.click(button) }
  tab.reload()
  bead_along(tab)
  expect position(tab).ends_with("; 496 done, 531 left")
}

test "two tabs with different colors agree on the beads that are done" {
  (apart, merged) = (open_beading("Brooch"), open_recolored("Brooch", [4], "#10265c"))
  bead_along(merged)
  for _ in 0..3 { apart.click("Next") }
  expect position(merged).ends_with("; rest of 18E; 17E; 21 done, 1,006 left")
  merged.click("Next")
  expect [apart, merged].all(tab => position(tab).ends_with("; 1D; 38 done, 989 left"))
  apart.click("Back")
  expect position(merged).ends_with("; rest of 18E; 1E; 37 done, 990 left")
}

test "a place that was stored before letters were shared has the same beads done" {
  piece = json.encode(Example.brooch.piece()).replace("#1f7fa8", "#10265c")
  work = "\{\"piece\":{piece},\"place\":\{\"row\":1,\"run\":4},\"row_count\":37}"
  tab = open_blank_tab()
  tab.store(:local, "beading", "\{\"works\":[{work}]}")
  tab.visit("/")
  tab.click("Carry on")
  settle(tab)
  expect position(tab) == "Row 2 of 37; Right to left; 1D; 38 done, 989 left"
  expect tab.texts(css(".runs .done")) == ["1D", "18E"]
}

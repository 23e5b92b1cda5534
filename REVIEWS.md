# Reviews

## 2027-01-09, at 63e24cf

Four bugs were found, all in keeping pieces. None was found in the sand, the chart or Bead along.

### What was tried

The built site was driven in headless Chromium, at desktop and phone sizes.

- 60 random designs, with every outline on both grids, sizes 5 to 18, up to 8 heaps and shared
  colors, against a separate plain program. The grain figures, the saved rows and key, the saved
  chart's letter counts, and every Next and Back agreed, and toppling again gave the same picture.
  In 20 more designs, every cell had the right color on the canvas.
- The largest design, with 66,619 beads and no symmetry, and with heaps far outside the rim. It
  rested in 32 to 40 seconds, and its picture and rows were each saved in about a second or less.
- Odd numbers in the fields, damaged links, double clicks and taps, keys in Bead along, recoloring
  partway through a run, and changing a design and changing it back.
- Two tabs, reloads and full storage. Below, "fill storage" means writing other keys to the site's
  localStorage until it takes no more, and "free storage" means removing them.

### Bugs, worst first

Each begins in a fresh browser.

**1. A tab that once failed to save erases a piece that another tab saved.**

- Input: in tab 1, click Brooch and enter 1000 in Grains. Open tab 2. Fill storage, and click Add a
  heap in tab 1, which says that it couldn't save. Free storage. In tab 2, click Pendant, enter 777
  in Grains, and close the tab. That piece is now the saved one. In tab 1, enter 50 in Grains.
- Right: the Pendant of 777 is set aside. README.md says that when a change in another tab "takes
  the place of a different saved piece, that one is set aside too".
- Seen: the Brooch is saved over it, with no warning. The Pendant isn't under Set aside, before or
  after a reload, and is gone for good.

**2. Making room takes the warning away, though the piece on show is still unsaved.**

- Input: click Brooch and enter 1000 in Grains. Click Brooch again and enter 1100. Fill storage.
  Click Pendant and enter 555. The page says "Your changes couldn't be saved on this device."
  Discard the second piece under Set aside to make room, and reload.
- Right: either the Pendant of 555 is saved once there's room, or the warning stays. README.md says
  that the page tells her when a change couldn't be saved.
- Seen: the warning goes by itself at the discard, so all looks saved. The reload opens the Brooch
  of 1100, and the Pendant is gone.

**3. A surprise that she has brought back is dropped by the tab that made it.**

- Input: click Brooch, and open tab 2. In tab 1, click Surprise me. In tab 2, click Moth, which sets
  the surprise aside, then click Bring it back, and close the tab. In tab 1, click Lotus and reload.
- Right: the surprise is under Set aside. README.md says that a surprise "becomes yours once you
  bring it back", and that her own piece stays on show or set aside.
- Seen: Set aside is empty, and the surprise is gone, with no warning. The same happens to a link's
  piece that tab 1 has saved by a change and an Undo.

**4. A tab goes on refusing to save after room has been made in another tab.**

- Input: three times, click Brooch and enter a number in Grains: 1000, 1100 and 1200. Open tab 2.
  Fill storage, and click Pendant in tab 1, which says that it couldn't save. In tab 2, discard both
  pieces. In tab 1, enter 555 in Grains. Free storage, enter 556 and 557, click Moth, and reload.
- Right: with room again, tab 1 saves, and the Pendant of 557 is set aside. README.md allows an
  unsaved change only "with no room".
- Seen: tab 1 saves none of those changes, though its warning does stay up. It still lists the two
  discarded pieces, and then the Pendant too. After the reload, the Pendant is gone.

### For the owner to decide

These are as README.md describes, or could be meant, but could hurt.

- **Should Carry on keep colors that she has just chosen?** Bead the Brooch to row 14, close Bead
  along, give 0 grains the blue #10265c, and click Carry on. The black beads and their own letter
  are back, her recolored piece is set aside, and Undo is cleared. Going by way of Bead chart keeps
  the new colors. The last ticket makes this a likely thing to do.
- **Should a double click that zooms also pour a heap?** That makes another design, so Bead along
  then starts at row 1 of a different chart. Her place in the first design is kept.
- **Should the warning about saving come back?** Once it's dismissed, further changes that can't be
  saved bring no new one.
- **Is it acceptable that two tabs can lose moves?** With Next pressed 30 times in each of two tabs
  at the same instants, in different designs, the Brooch had 59 beads done in place of 80, and the
  Pendant 67 in place of 97. One person is unlikely to manage this.

## 2027-01-09, a second look, at cafb7f2

Two more bugs were found, both in keeping pieces. Neither needs full storage. The code hasn't changed
since the review above, so its four bugs stand.

### What was tried

The released site was served from a subfolder and driven in headless Chromium, with mouse, keys and
emulated touch. No other browser or real phone was tried. Nothing was wrong with these:

- The saved PNG against the saved rows, cell by cell, in 60 designs: every outline on both grids, at
  size 5, size 120 and one between, smooth or cloisonné. No chart had a bead that touched no other.
- The enlarged chart against the saved rows, at 1,437 places in 20 designs of sizes 8 to 110, in
  five window sizes. Every bead had the right letter, and was rightly done, current or waiting.
- Pieces and a place partway through a run that were stored by the version at a3f2464, with a tab of
  that version still open. The browser's Back button, after another tab had moved and edited.
- Storage that's blocked altogether, a place that was saved late, and a worker or Wasm file that
  doesn't load. Each gave its message. A list of 100 pieces set aside was drawn in 1.5 seconds.
- Shortcuts under a dialog, a held Enter, double taps on Discard it and Carry on, Escape and Undo
  during a drag, a pinch and then a tap, typing while the sand topples, changes while toppling
  again, and 1,200 nudges of a pin in a row.

### Bugs, worst first

Each begins in a fresh browser.

**1. Undo and Redo erase a piece that's set aside, if they pass through it.**

- Input: in tab 1, click Brooch and enter 1000 in Grains. Open tab 2, which shows that piece. In
  tab 1, enter 1100. In tab 2, click Moth, and close the tab. In tab 1, enter 1200. Set aside now
  lists the Brooch of 1000. Press Undo twice and Redo twice, which returns to 1200, and reload.
- Right: the Brooch of 1000 is still set aside. README.md says that a piece is set aside "until you
  bring it back or discard it", and that one which her edits reproduce "is still there when you edit
  on". Taking the same four steps by typing 1100, 1000, 1100 and 1200 does keep it.
- Seen: Set aside is empty, with no warning, and after the reload the piece is gone for good.

**2. A piece that her edits have reproduced is erased if she reloads before she edits on.**

- Input: click Brooch and enter 1000 in Grains. Click Brooch, which sets that piece aside, and enter
  1000 again. Reload, and enter 1100.
- Right: the Brooch of 1000 is under Set aside, as it is without the reload. README.md says "If your
  edits happen to reproduce a piece that you're keeping, that one is still there when you edit on."
- Seen: Set aside is empty, with no warning. Closing the tab and opening another does the same. It
  takes only trying palettes: click Brooch, Jade, Brooch and Jade, reload, and click Ember.

### For the owner to decide

These are as README.md describes, or could be meant, but could hurt.

- **Should scrolling a phone be able to change her piece?** At 390 by 800, with the Brooch of 1000 on
  show, swipe straight up from the right part of the Size slider. The page scrolls, but the piece
  also becomes size 100 with 30,864 grains, and is saved over hers. Heap size and Background depth
  jump too. Undo mends it, but not after a reload.
- **Should Save picture save the piece that it was pressed for?** Click Lotus, enter 900000 in
  Grains, click Save picture while it's toppling, and then click Brooch. medallion.png is the Brooch.
- **Should going back by Undo cost the pieces in between?** Make a Brooch of 1000 and a Pendant of
  777, and click Moth, so that both are set aside. Press Undo three times to reach the Brooch, and
  enter 1001. The Pendant of 777 is gone. Bring it back would have kept it.
- **Should toppling again have a way to stop?** With 8 kaleidoscope heaps of 1,000,000 in a square
  of size 120 on the hexagonal grid, it took 125 seconds where the wedge took 15, on a busy machine.
  The chart, the picture and Bead along wait for it, unless she changes the design or reloads.
- **Do the smallest screens matter?** At 320 wide, the page scrolls sideways, Bead chart is cut off,
  and the hint beside Place heaps spills out of its bar. On a phone on its side, at 844 by 390,
  reaching Go to row scrolls the row's number, its direction and the large run out of sight.

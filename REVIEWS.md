# Reviews

## 2027-01-09, at 63e24cf

Four bugs were found, all in keeping pieces. None was found in the sand, the chart or Bead along.

### What was tried

The built site was driven in headless Chromium, at desktop and phone sizes.

- 60 random designs, with every outline on both grids, sizes 5 to 18, up to 8 heaps and shared
  colors, against a separate plain program. The grain figures, the saved rows and key, the saved
  chart's letter counts, and every Next and Back agreed, and toppling again gave the same picture.
  In 20 more designs, every cell had the right color on the canvas.
- The largest design, with 66,619 beads and no symmetry, and with heaps far outside the rim. It
  rested in 32 to 40 seconds, and its picture and rows were each saved in about a second or less.
- Odd numbers in the fields, damaged links, double clicks and taps, keys in Bead along, recoloring
  partway through a run, and changing a design and changing it back.
- Two tabs, reloads and full storage. Below, "fill storage" means writing other keys to the site's
  localStorage until it takes no more, and "free storage" means removing them.

### Bugs, worst first

Each begins in a fresh browser.

**1. A tab that once failed to save erases a piece that another tab saved.**

- Input: in tab 1, click Brooch and enter 1000 in Grains. Open tab 2. Fill storage, and click Add a
  heap in tab 1, which says that it couldn't save. Free storage. In tab 2, click Pendant, enter 777
  in Grains, and close the tab. That piece is now the saved one. In tab 1, enter 50 in Grains.
- Right: the Pendant of 777 is set aside. README.md says that when a change in another tab "takes
  the place of a different saved piece, that one is set aside too".
- Seen: the Brooch is saved over it, with no warning. The Pendant isn't under Set aside, before or
  after a reload, and is gone for good.

**2. Making room takes the warning away, though the piece on show is still unsaved.**

- Input: click Brooch and enter 1000 in Grains. Click Brooch again and enter 1100. Fill storage.
  Click Pendant and enter 555. The page says "Your changes couldn't be saved on this device."
  Discard the second piece under Set aside to make room, and reload.
- Right: either the Pendant of 555 is saved once there's room, or the warning stays. README.md says
  that the page tells her when a change couldn't be saved.
- Seen: the warning goes by itself at the discard, so all looks saved. The reload opens the Brooch
  of 1100, and the Pendant is gone.

**3. A surprise that she has brought back is dropped by the tab that made it.**

- Input: click Brooch, and open tab 2. In tab 1, click Surprise me. In tab 2, click Moth, which sets
  the surprise aside, then click Bring it back, and close the tab. In tab 1, click Lotus and reload.
- Right: the surprise is under Set aside. README.md says that a surprise "becomes yours once you
  bring it back", and that her own piece stays on show or set aside.
- Seen: Set aside is empty, and the surprise is gone, with no warning. The same happens to a link's
  piece that tab 1 has saved by a change and an Undo.

**4. A tab goes on refusing to save after room has been made in another tab.**

- Input: three times, click Brooch and enter a number in Grains: 1000, 1100 and 1200. Open tab 2.
  Fill storage, and click Pendant in tab 1, which says that it couldn't save. In tab 2, discard both
  pieces. In tab 1, enter 555 in Grains. Free storage, enter 556 and 557, click Moth, and reload.
- Right: with room again, tab 1 saves, and the Pendant of 557 is set aside. README.md allows an
  unsaved change only "with no room".
- Seen: tab 1 saves none of those changes, though its warning does stay up. It still lists the two
  discarded pieces, and then the Pendant too. After the reload, the Pendant is gone.

### For the owner to decide

These are as README.md describes, or could be meant, but could hurt.

- **Should Carry on keep colors that she has just chosen?** Bead the Brooch to row 14, close Bead
  along, give 0 grains the blue #10265c, and click Carry on. The black beads and their own letter
  are back, her recolored piece is set aside, and Undo is cleared. Going by way of Bead chart keeps
  the new colors. The last ticket makes this a likely thing to do.
- **Should a double click that zooms also pour a heap?** That makes another design, so Bead along
  then starts at row 1 of a different chart. Her place in the first design is kept.
- **Should the warning about saving come back?** Once it's dismissed, further changes that can't be
  saved bring no new one.
- **Is it acceptable that two tabs can lose moves?** With Next pressed 30 times in each of two tabs
  at the same instants, in different designs, the Brooch had 59 beads done in place of 80, and the
  Pendant 67 in place of 97. One person is unlikely to manage this.

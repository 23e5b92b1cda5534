# Medallions of Toppling Sand

This page grows medallions from heaps of sand, and turns them into bead charts. You pour grains on a
square or hexagonal grid. A cell with at least as many grains as neighbors gives one to each, until
everything rests. What's left is a pattern of nested patches, which you color like enamel.

To start it, you need Stet and Node 22.15 or later. Run `stet run --watch` in this folder, and open
http://127.0.0.1:8080. Stet's pages are experimental, and this one has only been tried in Chromium.

## From a heap to your first beads

1. Click **Brooch**, under the medallion. It has one heap of 900 grains.
2. Under Heaps, type 1200 in **Grains** and press Enter. The medallion regrows. When the page says
   "At rest", it counts 4,281 grains poured, 4,059 remaining and 222 lost.
3. Click **Bead chart**. It says "1,027 beads in 37 rows, for brick stitch." Every bead has a letter
   for its color, and the key asks for 108 of B, 36 of C, 211 of D, 114 of E and 558 of F.
4. Click **Save chart**, which saves the drawing as bead-chart.svg. **Save rows as text** saves the
   same chart in words, as bead-rows.txt.
5. Click **Bead along**. You're at "Row 1 of 37", going "Left to right". A run is some neighboring
   beads of one letter, and this row's runs are 1B 1D 1E 13F 1E 1D 1B. The first, 1B, is shown large.
6. Thread one bead of B, and click **Next**. Do the same for 1D and 1E. The page now shows 13F, and
   says "3 done, 1,024 left".
7. Close Bead along whenever you like. Your piece is listed under Beading, and **Carry on** returns
   you to 13F, even after a reload.

## The fine points

### Designing

- You can start from any example or from **Surprise me**, and choose the grid, outline, background
  depth and size. Those and the heaps are the *design*. A *piece* is a design with its colors and a
  smooth, cloisonné or beaded finish.
- Click the medallion to pour a heap, or to take up the one on that cell, and drag its pin to move
  it. While **Place heaps** is on, a double click zooms and also pours one heap.
- There can be 8 heaps, each poured once, mirrored, in a ring or as a kaleidoscope. Grains that land
  outside the rim count as poured and as lost.
- A heap's fields take whole numbers: 1 to 1,000,000 grains, with commas or without, and a position
  from -200 to 200. Anything else changes nothing, and a message names the field and its limits.
- Changing the size scales the heaps too, unless you untick that, so you can shrink a design until
  it's practical to bead. Scaling, or changing the grid, never carries a heap's pin over the rim.
- A tap or a sideways drag sets a slider, as one step to undo. A drag that's interrupted is put
  back, and scrolling never changes your piece, wherever it starts.
- You can pick a palette, or a color for each count of grains. Colors are solid, so any transparency
  in a link or in storage is ignored.
- **Save picture** gives a PNG of the piece that's on show when the sand rests.
- The page topples just one wedge of a symmetric design, and **Show the computed cells** lights it.
  **Topple again in a random order** redoes the whole grid without it, and compares the two.

### The chart's letters

A is for 0 grains, B for 1, and so on. Counts that have exactly the same color share the first of
their letters, even if no cell holds that count. On the square grid, only its four colors count. The
key has one line and one total for each letter that has any beads. The page, the saved files and
Bead along all use these letters, and follow the colors as they are now. The Enamel panel still
counts cells by their grains.

### Beading along

- Bead along starts at the top of the chart, and both wait for the sand to rest. A gap ends a run,
  and is shown as "skip 9" before the next.
- **Next** and **Back**, or the right and left arrow keys outside a field, mark and unmark one run.
  **Next row** completes the row, and **Go to row** leaves just the rows above that one done. Each
  of these is a *move*, unless it leaves you where you were.
- Even rows go right to left, unless you choose **Always left to right**. That choice is remembered,
  but isn't a move. You can switch only while none of the current row is done, and not at
  "Finished". After a switch, Back goes through the rows above in the new direction.
- Your place and direction belong to the design, whatever order its heaps are in, and tabs share
  them. They're no part of the piece, its link or Undo.
- Changing colors never changes which beads are done, so it can leave you partway through a run. The
  list then has the whole run, and what's left is shown large, as "17E" beside "rest of 18E". Next
  marks that rest, and Back unmarks the part that's done.
- From your first move, the piece is listed under Beading, last worked first, in the colors and
  finish of your last move. Carry on opens it in those, as **Bring it back** would, so if you've
  recolored it since, the recolored piece is set aside.
- Only **Forget it** takes a piece off that list. It asks first, and leaves the direction as it is.
- In a window of at least 620 by 500, the list of runs takes the room that it needs, up to about a
  quarter of the height, and the enlarged chart has the rest. A phone shows four rows of the chart.

### Keeping your pieces

The browser saves the piece that was changed last, in any tab, and the page opens with it. **Copy
link** puts a whole piece in an address, and opening one saves nothing until you change it.

Choosing an example or a surprise **sets aside** the piece on show, if it's yours, until you bring
it back or discard it. The list has the latest first, and says when it scrolls past three. Each
likeness is small and smooth, as the gallery's are.

- Every piece is yours except an unchanged example, an unchanged link's piece, and an unchanged
  surprise that was made since the page loaded. A surprise or a link's piece becomes yours, in every
  tab, once you bring it back, or a tab opens with it as the saved piece. A link to a piece that you
  already have saved or set aside opens that very piece, as yours.
- Undo returns to a piece that was set aside, and Redo sets it aside again. Undoing back past it
  undoes your edits to it, so it isn't kept.
- The saved piece is also set aside when a different one takes its place because you change a link's
  piece, work in another tab or bring a piece back. An unchanged example is never set aside.
- Bringing a piece back starts Undo afresh, and editing it then leaves no copy. But if your edits,
  Undo or Redo only pass through a piece that you're keeping, that one is still set aside when you
  go on, even after a reload.

### When storage is full

You can go on working, and the page says that your change or your place couldn't be saved.

- With no room to set your piece aside, it stays the saved one. Your next change or discard in that
  tab tries again, and sets aside whatever another tab has saved meanwhile. Making room from another
  tab isn't enough by itself.
- The warning about a change goes by itself only once that change is saved. If you dismiss it, it
  needn't come back.
- A place is tried again at your next move. If you move in the same design in another tab meanwhile,
  that move stands.

### Limits

A piece can still be lost in four ways:

- A change that couldn't be saved is only in its tab, and so is any piece that you've made and set
  aside there since. Reloading or closing that tab loses them.
- Two tabs that save at the same instant may lose one save, of a piece or of a move, since a browser
  has no lock on its storage.
- Pieces are kept only in the browser. Clearing the site's data erases them, and a browser that's
  killed can lose its last minute of saves.
- A tab that has been open since an earlier version of the page keeps pieces by that version's
  rules, until you reload it.

Most designs settle in a second or so, and the largest, with no symmetry, took about a minute. You
can use the page meanwhile, but the sand waits while its tab is hidden. Toppling a large design
again took 100 seconds where its wedge took 6, and the chart, Bead along and the picture wait for
that too.

The layout spills in a window 320 pixels wide.

## What's proved, and what's only tested

The proofs cover the calculations, and don't rule out an error that stops one. The page's own part
is always only tested: that it asks about the design and colors on show, and that it draws, writes
and stores the answers correctly.

**Pouring.** It's proved that the medallion's cells are just those that the outline covers, that
each starts with the background, and that each copy of a heap is poured once. Which cells an outline
covers, and where the copies go, are only tested. That the grid has room for the outline and every
heap is checked on every call.

**Counting.** It's proved that grains poured equal grains remaining plus grains lost, even while the
sand is toppling, and that no count goes below zero. Poured is the background plus the heaps, and
the other two are counted from the cells inside and outside the rim.

**Toppling.** It's proved that the plain rule, in which one cell topples at a time, always comes to
rest, in the same picture whatever the order. The page's faster method is proved to rest in that
picture too. Nothing proves how long that takes.

**The wedge.** It's proved that the page uses just those turns and flips of the grid that leave the
sand and the outline as they were. Cutting out the wedge is only tested, but it's checked on every
call, and a bad one would stop with an error. Any wedge that passes is proved to give the same
picture as the whole grid.

**Regrowing.** It's proved that a picture counts as finished only if it's at rest and was grown from
the design in question. Starting the new growth, and copying its pictures from the background
worker, are only tested. While the page says "Toppling…", the canvas and the figures may still be
the earlier design's.

**Toppling again.** It's proved that this uses no wedge, that it shuffles at each round from a
random seed, and that its verdict counts the cells that differ from the first picture. That the
cells topple in the shuffled order is only tested.

**The chart.** It's proved that there's no chart until the sand rests, that its rows have each
cell's bead where that cell is and no bead anywhere else, and that neighboring beads of one letter
are one run. In the drawing, only the spacing of the beads along a row is proved. Tests read every
bead back from both saved files, for every outline on both grids.

**The letters.** It's proved that two beads have the same letter just when they have the same color,
and that a color gets the first of its letters. It's also proved that each letter's total is the
number of its beads, that the totals add up to the whole medallion, and that the key lists just the
letters that have beads, once each.

**Bead along.** It's proved that it gives each of the chart's beads exactly once, with its letter,
in its row's direction. It's proved that Next marks just the rest of the current run, that Back
unmarks just the last run that you began, and that Next row and Go to row leave whole rows done.
Each letter's beads done and left are proved to add up to its total. The number shown on a run or a
skip, the list of a row's runs and the enlarged chart are only tested.

**Your place.** The beads marked done change only when you move or forget your place. It's proved
that changing colors or direction leaves the same beads done, that a place is found only for the
same design, that nothing you do in one design changes your place or direction in another, and that
a move lists the design once, as the last worked. It's only tested that reordered heaps find the
same place, that places from earlier versions still open, that the page asks before forgetting, and
that an unsaved place is merged with another tab's.

**Your pieces.** Within the limits above, your piece stays on show or set aside until you edit it,
undo your edits to it or discard it. This much is proved about what has to be stored:

- Choosing an example or a surprise sets your piece aside. Going on to another sets nothing more
  aside, so long as the first could be saved and marked as not yours, and no other tab has saved or
  opened in between.
- Any change that replaces the saved piece sets that aside too, unless it's the one that you're
  editing, an example, or a surprise or link's piece that this tab saved.
- The list has nothing twice, and a change takes off it only the piece that's edited or put on show,
  and never one of yours that your work is only passing through.
- When a tab that couldn't save catches up with another, it drops no piece that the other has newly
  saved or set aside, and none of yours that it has yet to store itself.

Knowing which pieces are yours, which you're passing through and what kind of change you made is
only tested. So are the warning, and reading and writing the browser's storage. Those tests include
random sessions in two tabs, with reloads and with storage that fills and empties.

**Colors.** It's proved that no piece can hold a see-through color. That reading one keeps its red,
green and blue is only tested.

**Everything else is only tested,** including the figures, likenesses, messages, controls, Undo and
links. Outlines are compared with ones that are made of straight sides or discs, and small designs
with sand that's toppled by hand in a random order. Every cell's color in a small medallion is read
back from the canvas and from the saved PNG, on both grids. Scrolling is tried with an emulated
finger on every control in the panels, and with the wheel over the sliders and number fields.

## Working on it

    stet test       # runs the tests, which need Chromium
    stet prove      # proves the claims, nearly all of which are in rules/ and chart/
    stet release    # writes the site to site/dist, which works from any folder

The code is in site/src, and a file's tests are beside it.

| Where | What it does |
|-|-|
| rules/ | A `design` is poured on a `tray`, folded into a `wedge`, toppled as a `pile` and read as a `picture`. `toppling` is the plain rule, `kiln` runs the fast one as Wasm, and `progress` says when it has finished. `shelf` says what a change sets aside, `stored` what the browser then has to hold, and `keeper` what one tab knows of that. |
| chart/ | `beads` makes the chart's rows, which `drawing` lays out and `words` writes out. Bead along follows a `course`, shows a `close_up` and keeps `places`. |
| keeping/ | `keeping` has the keeper plan each save, `slots` reads and writes storage, and `links` reads and copies links. The tests here go by subject: `saving`, `setting_aside`, `twins` (passing through a piece), `links`, `two_tabs` and `full_storage`. |
| paint/ | These paint the canvas. |
| views/ | These draw the panels, the stage and the dialogs. |
| helpers/ | Tests share these, to work the `controls`, read `pieces`, the `canvas`, a `png` or a `saved_chart`, go `beading_along`, and make `charts` with no page. |
| The top level | `app` is the page, and `commands` has its shortcuts. `studio` holds the piece and its history, `heaps` the heap in hand, `firing` the worker, and `beading` the places. `snapshot` saves the picture. |

A spec function or a test's plain model may look like a copy of the code that it checks. Keep them
apart, or one slip would change both.

The page uses Stet's look, icons, dialog, toasts, tooltips, shortcuts, extra/zoomable and extra/undo.
It leaves out extra/data_table, since the chart's key has to be in the saved drawing, and the two
lists of pieces have no columns to sort or filter. It leaves out widgets/tabs, since all the controls
fit beside the medallion. Bead along does without extra/zoomable, since its close-up follows your
place and the arrow keys are taken. It writes its messages in the dialog, since on a phone a toast
would cover the controls.

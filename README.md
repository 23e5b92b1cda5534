# Medallions of Toppling Sand

Pour heaps of grains on a square or hexagonal grid. A cell with at least as many grains as neighbors
gives one to each, until everything rests. What's left is a medallion of nested patches, to color
like enamel and to save as a bead chart.

It's written in Stet, whose pages are experimental. It has only been tried in Chromium.

## Using it

- Start from an example under the medallion, or press **Surprise me**.
- Choose the grid, outline, background depth and size. Changing the size scales the heaps too, unless
  you untick that, so a large design can be shrunk to one that's practical to bead.
- A tap or a sideways drag sets a slider, as one step to undo. A swipe that scrolls the page changes
  nothing, wherever it starts, and a drag that's interrupted is put back.
- Click the medallion to pour a heap, or to take up the one on that cell, and drag its pin to move
  it. A heap can be poured once, mirrored, in a ring or as a kaleidoscope. There can be 8, of up to
  1,000,000 grains each. Grains that are poured outside the rim count as poured and as lost.
  Scaling, or changing the grid, never carries a heap's pin over the rim. While **Place heaps** is
  on, a double click zooms and also pours one heap.
- A heap's fields take whole numbers: 1 to 1,000,000 grains, with commas or without, and a place
  from -200 to 200. Anything else changes nothing, and a message names the field and its limits.
- Pick a palette, or a color for each leftover count, and a smooth, cloisonné or beaded finish.
  Colors are solid: any transparency in a link or in storage is ignored.
- **Bead chart** saves a lettered chart as SVG, or its rows as text. **Save picture** gives a PNG,
  of the piece that's on show when the sand rests.
- **Show the computed cells** lights the wedge, and **Topple again in a random order** redoes the
  whole grid without it and compares the two.

The page opens with the piece that was changed last, in any tab. **Copy link** puts a whole piece in
an address, and opening one saves nothing until you change it.

Choosing an example or a surprise **sets aside** the piece on show, if it's your own, until you
bring it back or discard it. Undo returns to it, and Redo sets it aside again. Undoing back past a
piece undoes your edits to it, so it isn't kept. The list has the latest first. It scrolls past
three, and says so. Each likeness is small and smooth, as the gallery's are.

- Every piece is your own except an unchanged example, an unchanged link's piece, and an unchanged
  surprise that was made since the page loaded. A surprise or a link's piece becomes yours, in every
  tab, once you bring it back, or a tab opens with it as the saved piece. A link to a piece that you
  already have saved or set aside opens that very piece, as yours.
- If a change to a link's piece, or in another tab, takes the place of a different saved piece, that
  one is set aside too. Bringing one back sets the saved piece aside in turn, and starts Undo afresh.
  An unchanged example is never set aside.
- If your edits, Undo or Redo only pass through a piece that you're keeping, that one is still set
  aside when you go on, even after a reload. Editing a piece that you've brought back leaves no copy.
- With no room to set your piece aside, it stays the saved one, and the page says that the change
  couldn't be saved. Your next change or discard in that tab tries again, and sets aside whatever
  another tab has saved meanwhile. The warning goes by itself only once the change is saved. If you
  dismiss it, it needn't come back.

A piece can still be lost in these ways:

- A change that couldn't be saved is only in its tab, and so is any piece that you've made and set
  aside there since. Reloading or closing that tab loses them. After making room from another tab,
  make a change or discard a piece in this one.
- A browser has no lock on its storage, so two tabs that save at the same instant may lose one save,
  of a piece or of a move in Bead along.
- Pieces are kept only in the browser. Clearing the site's data erases them, and a browser that's
  killed can lose its last minute of saves.
- A tab that has been open since an earlier version of the page keeps pieces by that version's
  rules, until you reload it.

Most designs settle in a second or so. The largest, with no symmetry, took about a minute. The page
can be used meanwhile, but the sand waits while its tab is hidden. Toppling a large design again
took 100 seconds where its wedge took 6, and the chart, beading along and the picture wait for
that too.

## The chart's letters

A is for 0 grains, B for 1, and so on. But counts that have exactly the same color share the first
of their letters, even if no cell holds that count. On the square grid only its four colors count.
Neighboring beads of one letter are one run, and the key has one line and one total for each letter
that has any beads. That holds alike on the page, in the saved chart and rows, and in Bead along,
and it follows the colors as they are now. The Enamel panel still counts cells by their grains.

## Beading along

**Bead along**, in the bead chart, follows the chart a run at a time from the top. Like the chart,
it waits for the sand to rest. A gap ends a run, and is shown as "skip 9" before the next.

- **Next** and **Back**, or the right and left arrow keys outside a field, mark and unmark one run.
  **Next row** completes the row, and **Go to row** leaves just the rows above that one done.
- Even rows go right to left, unless you choose **Always left to right**. You can switch only while
  none of the current row is done.
- Your place and direction belong to the design: its grid, outline, size, depth and heaps. Tabs
  share them. They're no part of the piece, its link or Undo. If storage is full you can go on, and
  the page says that your place couldn't be saved.
- From your first move the piece is listed under **Beading**, last worked first, in the colors and
  finish of your last move. **Carry on** opens it in those, at your place, as **Bring it back**
  would. So if you've recolored it since, the recolored piece is set aside.
  **Forget it** asks first, and nothing else takes it off the list.
- In a window of at least 620 by 500, the list of runs takes the room that it needs, up to about a
  quarter of the height, and the enlarged chart has the rest. A phone shows four rows of the chart.

Where the tickets left room, these were decided:

- The same heaps in another order are the same design.
- Choosing a direction is remembered, but isn't a move, so it doesn't list the piece. Nor does a
  press that leaves your place where it was. **Forget it** leaves the direction as it is.
- The direction can't be switched at "Finished". After a switch, **Back** goes through the rows
  above in the new direction.
- A place that couldn't be saved is tried again at the next move. If you move in the same design in
  another tab meanwhile, that move stands.
- Changing colors never changes which beads are done, so it can leave you partway through a run.
  The list then has the whole run, and what's left of it is shown large, as "17E" beside "rest of
  18E". **Next** marks that rest, and **Back** unmarks the part that's done.

## The rules, and how they're kept

The proofs cover the calculations, nearly all of which are in `rules/` and `chart/`. They don't rule
out an error that stops one. For every rule below, the page's own part is only tested: that it asks
about the design and colors on show, and that it draws, writes and stores the answers correctly.

**The sand is poured where the design says.** It's proved that the cells of the medallion are just
those that the outline covers, that each starts with the background, and that each copy of a heap is
poured once. Which cells an outline covers, and where a mirror, ring or kaleidoscope puts its
copies, are only tested. That the grid has room for the outline and every heap is checked on every
call.

**Grains poured equal grains remaining plus grains lost.** This is proved of every picture, even
while the sand is toppling. Poured is the background plus the heaps, and the other two are counted
from the cells inside and outside the rim. It's also proved that no count goes below zero.

**The sand always comes to rest, in the same picture whatever order the cells topple in.** This is
proved of the plain rule in `rules/toppling.stet`, where one cell at a time gives a grain to each
cell that touches it. The page uses a faster method, which is proved to come to rest in that same
picture. Nothing proves how long that takes.

**A wedge is used only when the heaps and outline truly share its symmetry.** It's proved that the
page uses just those turns and flips of the grid that leave the sand and the outline as they were.
Cutting out the wedge is only tested, but it's checked on every call, and a bad one would stop with
an error. Any wedge that passes is proved to give the same picture as the whole grid.

**Changing a heap, or anything else in the design, regrows it.** It's proved that a picture counts
as finished only if it's at rest and was grown from the design in question. Starting the new growth,
and copying its pictures from the background worker to the page, are only tested. While the page
says "Toppling…", the canvas and the figures may still be the earlier design's.

**Toppling again is a real second try.** It's proved that it uses no wedge, that it shuffles at each
round from a random seed, and that its verdict counts the cells that differ from the first picture.
That the cells topple in the shuffled order is only tested.

**The bead chart is the finished picture.** It's proved that there's no chart until the sand rests,
that its rows put each cell's bead in that cell's place and no bead anywhere else, and that
neighboring beads of one letter are one run. In the drawing, only the spacing of the beads along a
row is proved. Tests read every bead back from the SVG and the written rows, for every outline on
both grids.

**Two beads have the same letter just when they have the same color, and each letter's total is the
number of its beads.** Both are proved. It's also proved that a color gets the first of its letters,
that the totals add up to the whole medallion, and that the key lists just the letters that have
beads, once each.

**Bead along gives every bead exactly once, in its place.** It's proved that it goes through just
the chart's beads, with their letters, in each row's direction. It's proved that Next marks just the
rest of the current run, that Back unmarks just the last run that you began, and that Next row and
Go to row leave whole rows done. For each letter, the beads done and left are proved to add up to
the chart's total. The number shown on a run or a skip, the list of a row's runs and the enlarged
chart are only tested.

**The beads marked done change only when you move your place or forget it, and are never shown on
another design.** It's proved that a place is found only for the same grid, outline, size, depth and
heaps, and that nothing you do in one design changes your place or direction in another. It's proved
that changing colors or direction leaves the same beads done, and that a move lists the design once,
as the last worked. Only tested are that reordered heaps find the same place, that places from
earlier versions still open, that the page asks before forgetting, and that a place that couldn't be
saved is merged with another tab's.

**Your own piece stays on show or set aside** until you edit it, undo your edits to it or discard
it, within the limits that are given above. What has to be stored is proved:

- Choosing an example or a surprise sets your piece aside.
- Any change that replaces the saved piece sets that aside too, unless it's the one that you're
  editing, an example, or a surprise or link's piece that this tab saved.
- The list has nothing twice, and a change takes off it only the piece that's edited or put on show,
  and never one of yours that your work is only passing through.
- When a tab that couldn't save catches up with another, it drops no piece that the other has newly
  saved or set aside, and none of yours that it has yet to store itself.

Only tested are knowing which pieces are yours, which you're passing through and what kind of change
you made, and reading and writing the browser's storage. Those tests include random sessions in two
tabs, with reloads and with storage that fills and empties.

**Only you can take the warning away while a change is unsaved.** This is only tested.

**Scrolling never changes your piece.** This is only tested, with an emulated finger on every
control in the panels, and with the wheel over the sliders and number fields.

**Of several examples and surprises in a row, only the first can set anything aside.** It's proved
that going from one to the next chooses nothing to set aside, so long as the first could be saved
and marked as not yours, and no other tab has saved or opened in between.

**Colors are solid.** It's proved that no piece can hold a see-through color. That reading one keeps
its red, green and blue is only tested.

The rest is only tested:

- The geometry. Outlines are compared with ones that are made of straight sides or discs, and small
  designs with sand that's toppled by hand in a random order.
- The painting. Tests read every cell's color in a small medallion back from the canvas and from the
  saved PNG, on both grids.
- The figures that are shown, the likenesses, the messages for refused numbers, and the controls,
  dragging, undo, saving and links.

## Working on it

It needs Node 22.15 or later, and Chromium for the tests.

    stet run --watch    # serves it at http://127.0.0.1:8080
    stet test           # runs the tests
    stet prove          # proves the claims
    stet release        # writes the site to site/dist, which works from any folder

| In site/src | |
|-|-|
| rules/ | A `design` is poured on a `tray`, folded into a `wedge`, toppled as a `pile` and read as a `picture`. `kiln` runs those as Wasm, and `progress` says when it has finished. `shelf` says what a change sets aside, and `stored` what the browser then has to hold |
| chart/ | The bead chart's rows and its layout, the `course` that she beads along, and her `places` |
| paint/ | The canvas |
| views/ | The panels, the stage and the dialogs |
| The top level | The page's state: the piece and its history, the worker, her beading, and what's saved |

It uses Stet's look, icons, dialog, toasts, tooltips, shortcuts, extra/zoomable and extra/undo. It
leaves out extra/data_table, since the chart's key has to be in the saved drawing, and the two lists of
pieces have no columns to sort or filter. It leaves out widgets/tabs, since all the controls fit
beside the medallion. Beading along does without extra/zoomable, since its close-up follows her and
the arrow keys are taken, and writes its messages in place, since on a phone a toast would cover the
controls.

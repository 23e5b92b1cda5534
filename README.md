# Medallions of Toppling Sand

Pour heaps of grains on a square or hexagonal grid. A cell with at least as many grains as neighbors
gives one to each, until everything rests. What's left is a medallion of nested patches, to color
like enamel and to save as a bead chart.

It's written in Stet, whose pages are experimental. It has only been tried in Chromium.

## Using it

- Start from an example under the medallion, or press **Surprise me**.
- Choose the grid, outline, background depth and size. Changing the size scales the heaps too, unless
  you untick that, so a large design can be shrunk to one that's practical to bead.
- Click the medallion to pour a heap, or to take up the one on that cell, and drag its pin to move
  it. A heap can be poured once, mirrored, in a ring or as a kaleidoscope. There can be 8, of up to
  1,000,000 grains each. Grains that are poured outside the rim count as poured and as lost.
  Scaling, or changing the grid, never carries a heap's pin over the rim. While **Place heaps** is
  on, a double click zooms and also pours one heap.
- A heap's fields take whole numbers: 1 to 1,000,000 grains, with commas or without, and a place
  from -200 to 200. Anything else changes nothing, and a message names the field and its limits.
- Pick a palette, or a color for each leftover count, and a smooth, cloisonné or beaded finish.
  Colors are solid: any transparency in a link or in storage is ignored.
- **Bead chart** saves a lettered chart as SVG, or its rows as text. **Save picture** gives a PNG.
- **Show the computed cells** lights the wedge, and **Topple again in a random order** redoes the
  whole grid without it and compares the two.

The page opens with the piece that was changed last, in any tab. **Copy link** puts a whole piece in
an address, and opening one saves nothing until you change it.

Choosing an example or a surprise **sets aside** the piece on show, if it's your own, until you
bring it back or discard it. Undo returns to it, and Redo sets it aside again. The list has the
latest first. It scrolls past three, and says so. Each likeness is small and smooth, as the
gallery's are.

- Every piece is your own except an unchanged example, an unchanged link's piece, and an unchanged
  surprise that was made since the page loaded. A surprise or a link's piece becomes yours once you
  bring it back, or a tab opens with it as the saved piece. A link to a piece that you already have
  saved or set aside opens it as yours.
- If a change to a link's piece, or in another tab, takes the place of a different saved piece, that
  one is set aside too. Bringing one back sets the saved piece aside in turn, and starts Undo afresh.
  An unchanged example is never set aside.
- If your edits happen to reproduce a piece that you're keeping, that one is still there when you
  edit on.
- With no room to set your piece aside, it stays the saved one, and the page says that the change
  couldn't be saved.

Most designs settle in a second or so. The largest, with no symmetry, took about a minute. The page
can be used meanwhile, but the sand waits while its tab is hidden. Toppling a large design again
took 100 seconds where its wedge took 6, and the chart, beading along and the picture wait for
that too.

## The chart's letters

A is for 0 grains, B for 1, and so on. But counts that have exactly the same color share the first
of their letters, even if no cell holds that count. On the square grid only its four colors count.
Neighboring beads of one letter are one run, and the key has one line and one total for each letter
that has any beads. That holds alike on the page, in the saved chart and rows, and in Bead along,
and it follows the colors as they are now. The Enamel panel still counts cells by their grains.

## Beading along

**Bead along**, in the bead chart, follows the chart a run at a time from the top. Like the chart,
it waits for the sand to rest. A gap ends a run, and is shown as "skip 9" before the next.

- **Next** and **Back**, or the right and left arrow keys outside a field, mark and unmark one run.
  **Next row** completes the row, and **Go to row** leaves just the rows above that one done.
- Even rows go right to left, unless you choose **Always left to right**. You can switch only while
  none of the current row is done.
- Your place and direction belong to the design: its grid, outline, size, depth and heaps. Tabs
  share them. They're no part of the piece, its link or Undo. If storage is full you can go on, and
  the page says that your place couldn't be saved.
- From your first move the piece is listed under **Beading**, last worked first, in the colors and
  finish of your last move. **Carry on** opens it as **Bring it back** would, at your place.
  **Forget it** asks first, and nothing else takes it off the list.
- In a window of at least 620 by 500, the list of runs takes the room that it needs, up to about a
  quarter of the height, and the enlarged chart has the rest. A phone shows four rows of the chart.

Where the tickets left room, these were decided:

- The same heaps in another order are the same design.
- Choosing a direction is remembered, but isn't a move, so it doesn't list the piece. Nor does a
  press that leaves your place where it was. **Forget it** leaves the direction as it is.
- The direction can't be switched at "Finished". After a switch, **Back** goes through the rows
  above in the new direction.
- A place that couldn't be saved is tried again at the next move. If you move in the same design in
  another tab meanwhile, that move stands.
- Changing colors never changes which beads are done, so it can leave you partway through a run.
  The list then has the whole run, and what's left of it is shown large, as "17E" beside "rest of
  18E". **Next** marks that rest, and **Back** unmarks the part that's done.

## The rules, and how they're kept

The proofs are about calls that return, and nearly all are of the code in `rules/` and `chart/`.
What the page draws from their answers is only tested.

**The sand is poured where the design says.** It's proved that the tray has the design's grid, that
a cell is inside just when the outline covers it, and that each cell starts with the background, if
it's inside, plus each heap that has a copy on it, once. Which cells an outline covers, and where a
turn or a flip puts a copy, are only tested. That the grid has room for every heap, and a border
round the outline, is checked on every call. A test tries that border on every outline at every
size.

**Grains poured equal grains remaining plus grains lost.** This is proved of every picture that's
computed, including those of sand that's still toppling. Poured is the background plus the heaps,
and the other two are counted from the cells inside and outside the rim. It's also proved that no
cell's count ever goes below zero.

**The sand always comes to rest, in the same picture whatever order the cells topple in.**
`rules/toppling.stet` states the rule, one toppling at a time. It's proved that a cell's neighbors
are just the cells that touch it, that no order can go on for ever, and that any two orders that
come to rest give the same picture. The page topples a cell many times at once. It's proved that
each round of that gets nearer to rest, and that when it calls the sand at rest, no cell can topple
and every cell holds what any of those orders would leave. Nothing proves how long that takes.

**A wedge is used only when the heaps and outline truly share its symmetry.** It's proved that the
page folds along just those turns and flips of the grid that keep every cell's sand and the outline.
It's also proved that those turns and flips are all different, keep the middle in its place, and
keep touching cells touching. That a fold merges each cell with just its images is only tested. But
each cell is checked against the one that stands for it, every time, and the page would stop with
an error if they differed. The proof above covers any wedge that passes that check.

**Changing a heap, or anything else in the design, regrows it.** What's called at rest, charted or
saved is of the design as it now stands. That's proved in two halves. The worker labels each picture
with the design that it's truly of, and `rules/progress.stet` calls a picture finished only if it's
at rest and has the label of the design that it's asked about. No proof sees the copying between the
two, though it's proved that the page records what arrives unchanged. That the page asks about the
current design, starts the worker on it, and shows and saves the answer is only tested. Until then,
the canvas and the figures may still be the earlier design's, under "Toppling…".

**Toppling again is a real second try.** It's proved that it folds along no symmetry, that it
shuffles at each round from a seed that's drawn at random, and that its verdict counts the cells
that differ from the wedge's picture of the same design. No other code can make a verdict. That
the cells are then toppled in that order is only tested, and so is the verdict's wording.

**The bead chart is the finished picture.** It's proved that there's no chart of sand that's still
toppling, that its rows, indents and runs put each cell's bead in that cell's place and no bead
anywhere else, and that no run could be joined to the next. It's also proved that the drawing spaces
a row's beads as its runs say, gaps included. Placing the rows on the sheet, and writing them as SVG
or as words, are only tested: every bead is read back from both, for every outline on both grids.

**Two beads have the same letter just when they have the same color, and each letter's total is the
number of its beads.** It's proved that each cell's bead is that of the fewest grains with its
color, that each total is the number of those beads in the chart's rows, and that the totals add up
to the medallion's cells. It's proved that the key's list has each letter with beads once, and no
other. That the page asks with the current colors, and writing out the letters and the key, are only
tested.

**The steps give every bead of the finished medallion exactly once, in its place.** It's proved that
each row's stretches cover just that row's beads in the chart, with their letters, and follow one
another in the row's direction without overlapping. A stretch is the beads side by side that have
one count of grains, and a step is a whole run of stretches with one letter. It's proved that Next
marks just what's left of the current run, that Back unmarks just what's done of the last run that
was begun, that Next row and Go to row leave whole rows done, and that her place is always a stretch
or the end. For each letter, it's proved that the beads done are those of the marked stretches, and
that done plus left is the chart's total. That the picture has just its grid's cells is checked on
every call. The list of a row's runs, the counts shown for a run and a skip, the close-up and all
that the page shows are only tested, against runs read straight from a picture and the tickets'
cases.

**The beads marked done change only when she moves her place or forgets it, and are never shown on
another design.** It's proved that a place is only found for a design with the same grid, outline,
size, depth and heaps, and that moving, switching or forgetting in one design changes nothing of
another's. It's proved that a move leaves one entry for the design, as the latest, with that move's
piece, and that a switch moves no place and is refused partway along a row. Her place counts
stretches, and it's proved that those are the same beads in any colors. The rest is only tested:
that reordered heaps find the same place, that the page asks about the design on show, that it asks
before forgetting, that a move leaves the piece alone, and the storing, including places from before
letters were shared and the merge with another tab's after a failed save. Two tabs that move within
a few milliseconds could lose one of the moves.

**Her own piece stays on show or set aside** until she edits it, undoes her edits to it or discards
it. It's proved that an example or a surprise marks her piece to be set aside, and that any change
marks the saved piece too, unless that's on show, is the one being edited, is an example, or is a
link's piece or a surprise that this tab saved. It's proved that the list gains what's marked, with
nothing twice, and that a change takes off it only the piece that's edited or put on show. Keeping
track of where a piece came from and what kind of step was taken is only tested. So are telling
which pieces are her own, and storing the list before the save. A browser has no lock on its
storage, so two tabs that save within a few milliseconds could still lose a piece.

**Of several examples and surprises in a row, only the first can set anything aside.** It's proved
that going from one to the next marks nothing, so long as no other tab has saved or opened in
between and the first could be saved. That the page then leaves the list alone is only tested.

**Colors are solid.** It's proved that no piece can hold a see-through color. That reading one keeps
its red, green and blue is only tested.

The rest is only tested:

- The geometry. Outlines are compared with ones that are made of straight sides or discs, and small
  designs with sand that's toppled by hand in a random order.
- The painting. Tests read every cell's color in a small medallion back from the canvas and from the
  saved PNG, on both grids.
- The figures that are shown, the likenesses, the messages for refused numbers, and the controls,
  dragging, undo, saving and links.

## Working on it

It needs Node 22.15 or later, and Chromium for the tests.

    stet run --watch    # serves it at http://127.0.0.1:8080
    stet test           # runs the tests
    stet prove          # proves the claims
    stet release        # writes the site to site/dist, which works from any folder

| In site/src | |
|-|-|
| rules/ | A `design` is poured on a `tray`, folded into a `wedge`, toppled as a `pile` and read as a `picture`. `kiln` runs those as Wasm, and `progress` says when it has finished |
| chart/ | The bead chart's rows and its layout, the `course` that she beads along, and her `places` |
| paint/ | The canvas |
| views/ | The panels, the stage and the dialogs |
| The top level | The page's state: the piece and its history, the worker, her beading, and what's saved |

It uses Stet's look, icons, dialog, toasts, tooltips, shortcuts, extra/zoomable and extra/undo. It
leaves out extra/data_table, since the chart's key has to be in the saved drawing, and the two lists of
pieces have no columns to sort or filter. It leaves out widgets/tabs, since all the controls fit
beside the medallion. Beading along does without extra/zoomable, since its close-up follows her and
the arrow keys are taken, and writes its messages in place, since on a phone a toast would cover the
controls.

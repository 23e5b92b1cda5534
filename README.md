# Medallions of Toppling Sand

Pour heaps of grains on a square or hexagonal grid. A cell with at least as many grains as neighbors
gives one to each, until everything rests. What's left is a medallion of nested patches, to color
like enamel and to save as a bead chart.

It's written in Stet, whose pages are experimental. It has only been tried in Chromium.

## Using it

- Start from an example under the medallion, or press **Surprise me**.
- Choose the grid, outline, background depth and size. Changing the size scales the heaps too, unless
  you untick that, so a large design can be shrunk to one that's practical to bead.
- Click the medallion to pour a heap, and drag its pin to move it. A heap can be poured once,
  mirrored, in a ring or as a kaleidoscope. There can be 8, of up to 1,000,000 grains each. Grains
  that are poured outside the rim count as lost.
- Pick a palette, or a color for each leftover count, and a smooth, cloisonné or beaded finish.
- **Bead chart** saves a lettered chart as SVG, or its rows as text. **Save picture** gives a PNG.
- **Show the computed cells** lights the wedge, and **Topple again in a random order** redoes the
  whole grid without it and compares the two.

The browser keeps one piece, which is the latest that was changed in any tab. **Copy link** puts a
whole piece in an address, and opening one doesn't replace yours until you change it.

Most designs settle in a second or so. The largest, with no symmetry, took about a minute. The page
can be used meanwhile.

## The rules, and how they're kept

**Grains poured equal grains remaining plus grains lost.** This is proved of every picture that's
computed, including those of sand that's still toppling. Poured is the background plus the heaps,
and the other two are counted from the cells inside and outside the rim. It's also proved that no
cell's count ever goes below zero.

**The finished picture is the same whatever order the cells topple in.** `rules/toppling.stet` states
the rule, one toppling at a time, and proves that any two orders that come to rest give the same
picture. The page topples a cell many times at once, and it's proved that when it calls the sand at
rest, no cell can topple and every cell holds what any of those orders would leave. That the sand
always does come to rest is only tested.

**A wedge is used only when the heaps and outline truly share its symmetry.** It's proved that the
page folds along just those turns and flips of the grid that keep every cell's sand and the outline.
Which cells a fold merges isn't proved. Instead, each cell is checked against the one that stands for
it, every time, and the page would stop with an error if they differed. The proof above covers any
wedge that passes that check.

It's also proved that there's no bead chart of sand that's still toppling, and that writing a row as
runs, such as `3A 2B`, loses nothing.

The rest is only tested:

- The geometry: which cells touch, where a turn or a flip takes a cell, which cells an outline
  covers, and where a heap and its copies land. One test compares small designs with sand that's
  toppled by hand in a random order.
- The painting and the chart. Tests read every cell of a small medallion back from the canvas and
  from the saved SVG, on both grids.
- The figures that are shown, and the controls, dragging, undo, saving and links.

## Working on it

It needs Node 22.15 or later, and Chromium for the tests.

    stet run --watch    # serves it at http://127.0.0.1:8080
    stet test           # runs the tests
    stet prove          # proves the claims
    stet release        # writes the site to site/dist, which works from any folder

| In site/src | |
|-|-|
| rules/ | A `design` is poured on a `tray`, folded into a `wedge`, toppled as a `pile` and read as a `picture`. `kiln` runs those as Wasm |
| chart/ | The bead chart's rows, and its layout |
| paint/ | The canvas |
| views/ | The panels, the stage and the dialogs |
| The top level | The page's state: the piece and its history, the worker, and what's saved |

It uses Stet's look, icons, dialog, toasts, tooltips, shortcuts, extra/zoomable and extra/undo. It
leaves out extra/data_table, since the only list of figures is the chart's key, which has to be in the
saved drawing, and widgets/tabs, since all the controls fit beside the medallion.

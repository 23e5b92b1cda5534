// Draws the chart round her place. A narrow window cuts off its sides, so the letters stay large.
import page
import ../chart/close_up { Bead, Patch, rows_above, rows_below }
import ../chart/course { Course, Place }
import ../chart/drawing { ink_on }
import ../chart/words { letter_name }
import ../studio

// These are in the SVG's units, and its origin is the patch's middle, in her row.
const half_bead = 14
const margin = 3

// The SVG is as tall as a phone's four rows. Any more spill over it, into the box that it's in.
const core_top = -((2 * rows_above + 1) * half_bead + margin)
const core_height = (2 * rows_below + 1) * half_bead + margin - core_top

// That's 25 beads, which is just less than a patch has, so no bead is missing at either side.
const core_width = 25 * 2 * half_bead

live row_height = if studio.design.lattice is :square { 2 * half_bead } else { 25 }
live corner_radius = if studio.design.lattice is :square { 0 } else { half_bead }

pub view CloseUp(course: Course, place: Place, ...div) {
  var more_rows = 0
  live patch = Patch.round(course, place, @more_rows)
  live marked = @patch.beads.filter(bead => bead.standing is :current).map(bead => bead.across)

  task fill_the_box {
    await page.watch_rect(".close-up", found => {
      (box, core) = (found else return, page.rect(".close-up svg") else return)
      if core.height == 0.0 { return }
      spare = (box.height - core.height).round() / 2.0 * F64(core_height) / core.height
      @more_rows = (spare / F64(@row_height)).ceil().to_int_clamped()
    })
  }

  <div class="close-up" ...>
    <svg
      viewBox="{-core_width / 2} {core_top} {core_width} {core_height}"
      preserveAspectRatio="xMidYMid slice"
      role="img"
      aria-label="The chart round the current run"
    >
      // The beads slide as one, since laying out every letter again would slow each press.
      <g transform="translate({-@patch.across * half_bead} {-@patch.row * @row_height})">
        for bead in @patch.beads key (bead.row, bead.across) { <EnlargedBead bead={bead}/> }
        if @marked.min() is some(left) and @marked.max() is some(right) {
          <rect
            class="marker"
            x={(left - 1) * half_bead}
            y={@patch.row * @row_height - half_bead}
            width={(right - left + 2) * half_bead}
            height={2 * half_bead}
            rx={@corner_radius}
          />
        }
      </g>
    </svg>
  </div>
}

view EnlargedBead(bead: Bead) {
  color = studio.current.color(bead.letter)
  (x, y) = (bead.across * half_bead, bead.row * @row_height)

  <g class={bead.standing.name}>
    <rect
      class="bead"
      x={x - half_bead}
      y={y - half_bead}
      width={2 * half_bead}
      height={2 * half_bead}
      rx={@corner_radius}
      fill="{color}"
    />
    <text x={x} y={y + 6} fill="{ink_on(color)}">{letter_name(bead.letter)}</text>
  </g>
}

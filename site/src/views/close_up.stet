// Draws the chart round her place. A narrow window cuts off its sides, so the letters stay large.
import ../chart/beads { letter }
import ../chart/close_up { Spot, spots_round }
import ../chart/course { Course, Place }
import ../chart/drawing { ink_on }
import ../studio

const half_bead = 14

pub view CloseUp(course: Course, place: Place) {
  live spots = spots_round(course, place)
  live marked = @spots.filter(spot => spot.standing is :current).map(spot => spot.across)

  <svg
    class="close-up"
    viewBox="-350 -73 700 118"
    preserveAspectRatio="xMidYMid slice"
    role="img"
    aria-label="The chart round the current run"
  >
    for i, spot in @spots key i { <Bead spot={spot}/> }
    if @marked.min() is some(left) and @marked.max() is some(right) {
      <rect
        class="marker"
        x={(left - 1) * half_bead}
        y={-half_bead}
        width={(right - left + 2) * half_bead}
        height={2 * half_bead}
        rx={corner_radius()}
      />
    }
  </svg>
}

view Bead(spot: Spot) {
  lattice = studio.layout.lattice
  color = studio.current.enamel.color(lattice, spot.bead)
  (x, y) = (spot.across * half_bead, spot.down * if lattice is :square { 2 * half_bead } else { 25 })
  <g class={spot.standing.name}>
    <rect
      x={x - half_bead}
      y={y - half_bead}
      width={2 * half_bead}
      height={2 * half_bead}
      rx={corner_radius()}
      fill="{color}"
    />
    <text x={x} y={y + 6} fill="{ink_on(color)}">{letter(spot.bead)}</text>
  </g>
}

fn corner_radius() -> Int {
  if studio.layout.lattice is :square { 0 } else { half_bead }
}

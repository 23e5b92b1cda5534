// The part of a chart that's round her place, to be shown enlarged.
import ./course { Course, Place, rest_of_run, run_at }

// The rows that even a phone shows, besides hers.
pub const rows_above = 2
pub const rows_below = 1

// In half beads: how far it goes to each side, and how much of a run even a phone has room for.
const reach = 26
const room = 16

pub type Standing = done | current | waiting

// `across` is from the chart's left side to the bead's middle, in half beads.
pub data Bead { across: Int, row: Int, letter: Int, standing: Standing }

// `across` and `row` say where on the chart its middle is.
pub data Patch { across: Int, row: Int, beads: List<Bead> }

// The current run is in the middle, or its beginning is if it's long. At the end, the last run is.
// A tall window has `more_rows` both above and below those that a phone shows.
pub fn Patch.round(course: Course, place: Place, more_rows: Int) -> Patch {
  focus = if place.row < course.rows.size { place } else { course.moved(place, :back) }
  middle = middle_of(course, focus)
  run_end = run_at(course.rows[focus.row], focus.stretch).end
  var beads = List<Bead>()
  (top, bottom) = (focus.row - rows_above - more_rows, focus.row + rows_below + more_rows)
  for row in max(top, 0)..min(bottom + 1, course.rows.size) {
    for at, stretch in course.rows[row] {
      for column in stretch.start..stretch.end() {
        across = course.chart.rows[row].indent + 2 * column + 1
        if (across - middle).abs() > reach { continue }
        standing = standing_of(place, run_end, row, at)
        beads.push(Bead { across, row, letter: stretch.letter, standing })
      }
    }
  }

  Patch { across: middle, row: focus.row, beads }
}

// In half beads from the chart's left side.
fn middle_of(course: Course, place: Place) -> Int {
  (stretch, indent) = (course.rows[place.row][place.stretch], course.chart.rows[place.row].indent)
  lead = min(rest_of_run(course.rows[place.row], place.stretch), room / 2)
  indent
    + if course.direction.is_leftward(place.row) {
      2 * stretch.end() - lead
    } else {
      2 * stretch.start + lead
    }
}

fn standing_of(place: Place, run_end: Int, row: Int, at: Int) -> Standing {
  if place.has_done(row, at) { return :done }
  if row == place.row and at < run_end { :current } else { :waiting }
}

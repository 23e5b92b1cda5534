// The order in which a chart's beads are threaded, and the moves that she can make along it.
// Rows and runs are counted from 0 here, so the chart's even rows have odd indexes.
import json { Json }
import ../rules/picture { Picture }
import ./beads { Chart, Run }

pub table Direction | label: Str {
  turning           | "Turn at each row"
  loom              | "Always left to right"
}

pub fn Direction.is_leftward(self, row: Int) -> Bool { self is :turning and row % 2 == 1 }

// A run of beads. `start` is how many places of its row are to the left of it, gaps included.
pub data Step { bead: Int, start: Int, length: Int } where length > 0

pub fn Step.end(self) -> Int { @start + @length }

pub fn Step.covers(self, spot: Int) -> Bool { @start <= spot < @end() }

// The run that's to be threaded next. Every run before it is done.
pub data Place is Json { row: Size = 0, run: Size = 0 }

pub fn Place.has_done(self, row: Int, run: Int) -> Bool {
  row < @row or (row == @row and run < @run)
}

pub type Move = next | back | next_row | to_row(Size)

// How many beads of one letter are done, and how many are left.
pub data Tally { done: Int, left: Int }

// Each of `rows` has its steps in working order.
pub type Course {
  pub readonly chart: Chart,
  pub readonly direction: Direction,
  pub readonly rows: List<List<Step>>,
}

pub fn Course.of(picture: Picture, direction: Direction) -> Course? {
  chart = try Chart.of(picture)
  rows = List.filled_by(chart.rows.size, row => {
    steps = steps_of(chart.rows[row].runs)
    if direction.is_leftward(row) { steps.reversed() } else { steps }
  })

  Course { chart, direction, rows }
}

// From left to right.
fn steps_of(runs: [Run]) -> List<Step> {
  var steps = List<Step>(), start = 0
  for run in runs {
    if run.bead is some(bead) { steps.push(Step { bead, start, length: run.length }) }
    start += run.length
  }

  steps
}

// How many empty places come just before one of a row's steps, whichever way they run.
pub fn skip_before(steps: [Step], run: Int) -> Int {
  if run == 0 { return 0 }
  (earlier, step) = (steps[run - 1], steps[run])
  max(step.start - earlier.end(), earlier.start - step.end())
}

// The same place, named by a run that the chart has, or else as the row after its last.
pub fn Course.settled(self, place: Place) -> Place {
  if @rows.get(place.row) is some(steps) and place.run < steps.size { return place }
  for row in place.row + 1..@rows.size {
    if not @rows[row].is_empty() { return Place { row } }
  }

  Place { row: @rows.size }
}

pub fn Course.moved(self, from: Place, move: Move) -> Place {
  place = @settled(from)
  match move {
    :next => @settled(Place { row: place.row, run: place.run + 1 })
    :back => @before(place)
    :next_row => @settled(Place { row: place.row + 1 })
    :to_row(row) => @settled(Place { row })
  }
}

fn Course.before(self, place: Place) -> Place {
  if place.run > 0 { return Place { row: place.row, run: place.run - 1 } }
  row = @rows[..place.row].find_last_where(steps => not steps.is_empty()) else return place
  Place { row, run: @rows[row].size - 1 }
}

// Both are counted from the steps, and neither is worked out from the other.
pub fn Course.tally(self, place: Place, bead: Int) -> Tally {
  var done = 0, left = 0
  for row, steps in @rows {
    for run, step in steps {
      if step.bead != bead { continue }
      if place.has_done(row, run) { done += step.length } else { left += step.length }
    }
  }

  Tally { done, left }
}

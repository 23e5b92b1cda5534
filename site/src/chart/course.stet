// The order in which a chart's beads are threaded, and the moves that she can make along it.
// Rows and runs are counted from 0 here, so the chart's even rows have odd indexes.
import json { Json }
import ../rules/picture { Picture }
import ./beads { Chart, Run, count_in, threaded }

pub table Direction | label: Str {
  turning           | "Turn at each row"
  loom              | "Always left to right"
}

pub fn Direction.is_leftward(self, row: Int) -> Bool { self is :turning and row % 2 == 1 }

// A run of beads. `start` is how many places of its row are to the left of it, gaps included.
pub data Step { bead: Int, start: Int, length: Int } where length > 0

pub fn Step.end(self) -> Int { @start + @length }

// The run that's to be threaded next. Every run before it is done.
pub data Place is Json { row: Size = 0, run: Size = 0 }

pub fn Place.has_done(self, row: Int, run: Int) -> Bool {
  row < @row or (row == @row and run < @run)
}

pub type Move = next | back | next_row | to_row(Size)

// How many beads of one letter are done, and how many are left.
pub data Tally { done: Int, left: Int }

// Each of `rows` has its steps in working order.
pub type Course {
  pub readonly chart: Chart,
  pub readonly direction: Direction,
  pub readonly rows: List<List<Step>>,
}
  claim @rows.size == @chart.rows.size
  claim every row in 0..@rows.size {
    gives_just_the_beads(@rows[row], threaded(@chart.rows[row].runs))
      and is_in_order(@rows[row], @direction is :turning and (row + 1) % 2 == 0)
  }
  claim every bead, total in @chart.totals { @rows.sum(steps => beads_in(steps, bead)) == total }

spec fn beads_in(steps: [Step], bead: Int) -> Int {
  steps.sum(step => if step.bead == bead { step.length } else { 0 })
}

// Every bead of a step is on the chart at that spot, and every bead of the chart is in a step.
spec fn gives_just_the_beads(steps: [Step], spots: [Int?]) -> Bool {
  (every step in steps {
    0 <= step.start <= spots.size - step.length
      and every spot in step.start..step.start + step.length { spots[spot] == step.bead }
  })
    and every spot in 0..spots.size {
      spots[spot] is none or any step in steps { step.start <= spot < step.start + step.length }
    }
}

// Each step is wholly beyond the ones before it, so no bead is in two.
spec fn is_in_order(steps: [Step], is_leftward: Bool) -> Bool {
  every later in 0..steps.size {
    every earlier in 0..later {
      (left, right) = if is_leftward {
        (steps[later], steps[earlier])
      } else {
        (steps[earlier], steps[later])
      }

      left.start + left.length <= right.start
    }
  }
}

pub fn Course.of(picture: Picture, direction: Direction) -> Course? {
  require picture.grains.size == picture.grid.size()
  claim (result is none) == not picture.is_at_rest
  claim if result is some(course) {
    course.chart == Chart.by_grains(picture) and course.direction == direction
  }

  chart = try Chart.by_grains(picture)
  rows = List.filled_by(chart.rows.size, row => {
    steps = steps_of(chart.rows[row].runs)
    if direction.is_leftward(row) { steps.reversed() } else { steps }
  })

  Course { chart, direction, rows }
}

// From left to right.
fn steps_of(runs: [Run]) -> List<Step> {
  claim gives_just_the_beads(result, threaded(runs)) and is_in_order(result, false)
  claim every bead: Int { beads_in(result, bead) == count_in(runs, bead) }

  var steps = List<Step>(), start = 0
  for at, run in runs {
    invariant start == threaded(runs[..at]).size

    if run.bead is some(bead) { steps.push(Step { bead, start, length: run.length }) }
    start += run.length
  }

  steps
}

// How many empty places come just before one of a row's steps, whichever way they run.
pub fn skip_before(steps: [Step], run: Int) -> Int {
  if run == 0 { return 0 }
  (earlier, step) = (steps[run - 1], steps[run])
  max(step.start - earlier.end(), earlier.start - step.end())
}

spec fn Course.has_step(self, place: Place) -> Bool {
  place.row < @rows.size and place.run < @rows[place.row].size
}

// The same place, named by a run that the chart has, or else as the row after its last.
pub fn Course.settled(self, place: Place) -> Place {
  claim @has_step(result) or result == Place { row: @rows.size }
  claim every row in 0..@rows.size {
    every run in 0..@rows[row].size { result.has_done(row, run) == place.has_done(row, run) }
  }

  if @rows.get(place.row) is some(steps) and place.run < steps.size { return place }
  for row in place.row + 1..@rows.size {
    if not @rows[row].is_empty() { return Place { row } }
  }

  Place { row: @rows.size }
}

pub fn Course.moved(self, from: Place, move: Move) -> Place {
  spec current = @settled(from)
  claim @has_step(result) or result == Place { row: @rows.size }

  // Next marks just the current run, and Back unmarks just the one that it goes to.
  claim every row in 0..@rows.size {
    every run in 0..@rows[row].size {
      result.has_done(row, run) == match move {
        :next => from.has_done(row, run) or (row == current.row and run == current.run)
        :back => from.has_done(row, run) and not (row == result.row and run == result.run)
        :next_row => row <= current.row
        :to_row(chosen) => row < chosen
      }
    }
  }

  // Back stays put only when nothing is done.
  claim if move is :back and not (@has_step(result) and from.has_done(result.row, result.run)) {
    result == current
      and every row in 0..@rows.size { @rows[row].is_empty() or not from.has_done(row, 0) }
  }

  place = @settled(from)
  match move {
    :next => @settled(Place { row: place.row, run: place.run + 1 })
    :back => @before(place)
    :next_row => @settled(Place { row: place.row + 1 })
    :to_row(row) => @settled(Place { row })
  }
}

fn Course.before(self, place: Place) -> Place {
  if place.run > 0 { return Place { row: place.row, run: place.run - 1 } }
  row = @rows[..place.row].find_last_where(steps => not steps.is_empty()) else return place
  Place { row, run: @rows[row].size - 1 }
}

// How many of this bead are done in a row's steps, up to `end`.
spec fn done_in(steps: [Step], end: Int, row: Int, place: Place, bead: Int) -> Int {
  require end <= steps.size

  range_list(0, end).sum(run => if place.has_done(row, run) and steps[run].bead == bead {
    steps[run].length
  } else {
    0
  })
}

// Both are counted from the steps, and neither is worked out from the other.
pub fn Course.tally(self, place: Place, bead: Int) -> Tally {
  claim if @chart.totals.get(bead) is some(total) { result.done + result.left == total }
  claim result.done
    == range_list(0, @rows.size).sum(row => done_in(@rows[row], @rows[row].size, row, place, bead))

  var done = 0, left = 0
  for row, steps in @rows {
    invariant done + left == @rows[..row].sum(earlier => beads_in(earlier, bead))

    spec (done_above, left_above) = (done, left)
    for run, step in steps {
      invariant done + left == done_above + left_above + beads_in(steps[..run], bead)
      invariant done == done_above + done_in(steps, run, row, place, bead)

      if step.bead != bead { continue }
      if place.has_done(row, run) { done += step.length } else { left += step.length }
    }
  }

  Tally { done, left }
}

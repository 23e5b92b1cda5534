// The order in which a chart's beads are threaded, and the moves that she can make along it.
// Rows and stretches are counted from 0 here, so the chart's even rows have odd indexes. Columns
// are counted from a row's leftmost bead, and a gap takes up columns too.
import json { Json }
import ../rules/enamel { Enamel }
import ../rules/lattice { Lattice }
import ../rules/picture { Picture }
import ./beads { Chart, Run, count_in, count_lettered, lettered, threaded }

pub table Direction | label: Str {
  turning           | "Turn at each row"
  loom              | "Always left to right"
}

pub fn Direction.is_leftward(self, row: Int) -> Bool { self is :turning and row % 2 == 1 }

// Neighboring beads whose cells hold the same number of grains. `start` is its leftmost column.
pub data Stretch { letter: Int, start: Int, length: Int } where length > 0

pub fn Stretch.end(self) -> Int { @start + @length }

// One of the chart's runs as the course has it: a row's stretches from `first` up to `end`. It has
// several where different counts of grains have one color.
pub data CourseRun { letter: Int, length: Int, first: Int, end: Int }

// The stretch that's to be threaded next. Every stretch before it is done. It doesn't count runs,
// since those change with the colors.
pub data Place { row: Size = 0, stretch: Size = 0 }

// Places were first stored when every count of grains had its own letter, and so every stretch was
// a run. The old name stays, so that those still open.
pub Place is Json { stretch as "run" }

pub fn Place.has_done(self, row: Int, at: Int) -> Bool {
  row < @row or (row == @row and at < @stretch)
}

pub type Move = next | back | next_row | to_row(Size)

// How many beads of one letter are done, and how many are left.
pub data Tally { done: Int, left: Int }

// Each of `rows` has its stretches in working order.
pub type Course {
  pub readonly chart: Chart,
  pub readonly direction: Direction,
  pub readonly rows: List<List<Stretch>>,
}
  claim @rows.size == @chart.rows.size
  claim every row in 0..@rows.size {
    gives_just_the_beads(@rows[row], threaded(@chart.rows[row].runs))
      and is_in_order(@rows[row], @direction is :turning and (row + 1) % 2 == 0)
  }
  claim every letter, total in @chart.totals {
    @rows.sum(stretches => beads_in(stretches, letter)) == total
  }

spec fn beads_in(stretches: [Stretch], letter: Int) -> Int {
  stretches.sum(stretch => if stretch.letter == letter { stretch.length } else { 0 })
}

// Every bead of a stretch is on the chart in that column, and every bead of the chart is in one.
spec fn gives_just_the_beads(stretches: [Stretch], letters: [Int?]) -> Bool {
  (every stretch in stretches {
    0 <= stretch.start <= letters.size - stretch.length
      and every column in stretch.start..stretch.start + stretch.length {
        letters[column] == stretch.letter
      }
  })
    and every column in 0..letters.size {
      letters[column] is none
        or any stretch in stretches { stretch.start <= column < stretch.start + stretch.length }
    }
}

// Each stretch is wholly beyond the ones before it, so no bead is in two.
spec fn is_in_order(stretches: [Stretch], is_leftward: Bool) -> Bool {
  every later in 0..stretches.size {
    every earlier in 0..later {
      (left, right) = if is_leftward {
        (stretches[later], stretches[earlier])
      } else {
        (stretches[earlier], stretches[later])
      }

      left.start + left.length <= right.start
    }
  }
}

// The stretches are laid out by grains, so that the colors decide only their letters.
pub fn Course.of(picture: Picture, enamel: Enamel, direction: Direction) -> Course? {
  require picture.grains.size == picture.grid.size()
  claim (result is none) == not picture.is_at_rest
  claim if result is some(course) {
    course.chart == Chart.of(picture, enamel) and course.direction == direction
  }

  claim if result is some(course) and Chart.by_grains(picture) is some(by_grains) {
    follows(course, by_grains)
  }

  plain = try Chart.by_grains(picture)
  chart = plain.merged(enamel)
  rows = List.filled_by(plain.rows.size, row => {
    stretches = stretches_of(plain.rows[row].runs, enamel, plain.lattice)
    if direction.is_leftward(row) { stretches.reversed() } else { stretches }
  })

  prove every row in 0..rows.size {
    has_spans(rows[row], spans_of(plain.rows[row].runs), direction.is_leftward(row))
  }

  prove every letter in 0..chart.totals.size {
    rows.sum(stretches => beads_in(stretches, letter)) == chart.totals[letter]
  } by {
    prove every row in 0..rows.size {
      beads_in(rows[row], letter) == count_in(chart.rows[row].runs, letter)
    }

    prove rows.sum(stretches => beads_in(stretches, letter))
      == chart.rows.sum(row => count_in(row.runs, letter))
  }

  course = Course { chart, direction, rows }
  prove follows(course, plain)
  prove identical(Chart.by_grains(picture), some(plain))
  course
}

// Its stretches are just where this chart's runs of beads are.
spec fn follows(course: Course, chart: Chart) -> Bool {
  course.rows.size == chart.rows.size and every row, stretches in course.rows {
    course.chart.rows[row].indent == chart.rows[row].indent
      and has_spans(stretches, spans_of(chart.rows[row].runs), course.direction.is_leftward(row))
  }
}

spec fn has_spans(stretches: [Stretch], spans: [(Int, Int)], is_leftward: Bool) -> Bool {
  stretches.size == spans.size and every at, stretch in stretches {
    (stretch.start, stretch.length) == spans[if is_leftward { spans.size - 1 - at } else { at }]
  }
}

// The start and the length of each run that isn't a gap.
spec fn spans_of(runs: [Run]) -> [(Int, Int)] {
  last = runs.last() else return []
  earlier = runs[..runs.size - 1]
  if last.letter is none {
    spans_of(earlier)
  } else {
    spans_of(earlier) + [(threaded(earlier).size, last.length)]
  }
}

// Whatever the colors, each stretch is the same beads. So a place has the same beads done.
pub proof fn colors_move_no_stretch(
  picture: Picture,
  one: Enamel,
  other: Enamel,
  direction: Direction,
) {
  require picture.grains.size == picture.grid.size()
  claim if Course.of(picture, one, direction) is some(before)
      and Course.of(picture, other, direction) is some(after) {
    before.rows.size == after.rows.size and every row, stretches in before.rows {
      before.chart.rows[row].indent == after.chart.rows[row].indent
        and stretches.size == after.rows[row].size
        and every at, stretch in stretches {
          stretch.start == after.rows[row][at].start
            and stretch.length == after.rows[row][at].length
        }
    }
  }
}

// From left to right. The runs are by grains.
fn stretches_of(runs: [Run], enamel: Enamel, lattice: Lattice) -> List<Stretch> {
  claim gives_just_the_beads(result, lettered(threaded(runs), enamel, lattice))
  claim is_in_order(result, false)
  claim has_spans(result, spans_of(runs), false)
  claim every letter: Int {
    beads_in(result, letter) == count_lettered(runs, enamel, lattice, letter)
  }

  var stretches = List<Stretch>(), start = 0
  for at, run in runs {
    invariant start == threaded(runs[..at]).size

    if run.letter is some(grains) {
      letter = enamel.first_alike(lattice, grains)
      stretches.push(Stretch { letter, start, length: run.length })
    }

    start += run.length
  }

  stretches
}

// How many empty columns come just before one of a row's stretches, whichever way they run.
pub fn skip_before(stretches: [Stretch], at: Int) -> Int {
  if at == 0 { return 0 }
  (earlier, stretch) = (stretches[at - 1], stretches[at])
  max(stretch.start - earlier.end(), earlier.start - stretch.end())
}

// No gap or other letter comes between these two of a row's stretches.
spec fn in_one_run(stretches: [Stretch], one: Int, other: Int) -> Bool {
  require 0 <= one < stretches.size and 0 <= other < stretches.size

  every at in min(one, other)..max(one, other) {
    (earlier, later) = (stretches[at], stretches[at + 1])
    earlier.letter == later.letter
      and max(earlier.start, later.start)
        <= min(earlier.start + earlier.length, later.start + later.length)
  }
}

// The run that one of a row's stretches is in.
pub fn run_at(stretches: [Stretch], at: Int) -> CourseRun {
  require 0 <= at < stretches.size
  claim 0 <= result.first <= at < result.end <= stretches.size
  claim every other in 0..stretches.size {
    (result.first <= other < result.end) == in_one_run(stretches, at, other)
  }

  claim every other in result.first..result.end { stretches[other].letter == result.letter }

  var first = at, end = at + 1
  while first > 0 and continues_run(stretches, first) { first -= 1 }
  while end < stretches.size and continues_run(stretches, end) { end += 1 }

  length = stretches[first..end].sum(stretch => stretch.length)
  CourseRun { letter: stretches[at].letter, length, first, end }
}

fn continues_run(stretches: [Stretch], at: Int) -> Bool {
  stretches[at].letter == stretches[at - 1].letter and skip_before(stretches, at) <= 0
}

// All of a row's runs, in working order.
pub fn runs_in(stretches: [Stretch]) -> List<CourseRun> {
  var runs = List<CourseRun>(), at = 0
  while at < stretches.size {
    run = run_at(stretches, at)
    runs.push(run)
    at = run.end
  }

  runs
}

// How many beads there are from this stretch to the end of its run.
pub fn rest_of_run(stretches: [Stretch], at: Int) -> Int {
  stretches[at..run_at(stretches, at).end].sum(stretch => stretch.length)
}

spec fn Course.has_stretch(self, place: Place) -> Bool {
  place.row < @rows.size and place.stretch < @rows[place.row].size
}

// The same place, named by a stretch that the chart has, or else as the row after its last.
pub fn Course.settled(self, place: Place) -> Place {
  claim @has_stretch(result) or result == Place { row: @rows.size }
  claim every row in 0..@rows.size {
    every at in 0..@rows[row].size { result.has_done(row, at) == place.has_done(row, at) }
  }

  if @rows.get(place.row) is some(stretches) and place.stretch < stretches.size { return place }
  for row in place.row + 1..@rows.size {
    if not @rows[row].is_empty() { return Place { row } }
  }

  Place { row: @rows.size }
}

pub fn Course.moved(self, from: Place, move: Move) -> Place {
  spec current = @settled(from)
  claim @has_stretch(result) or result == Place { row: @rows.size }

  // Next marks just the current run, and Back unmarks just the one that it goes to. Either may be
  // partly done already.
  claim every row in 0..@rows.size {
    every at in 0..@rows[row].size {
      result.has_done(row, at) == match move {
        :next => from.has_done(row, at)
          or (row == current.row and in_one_run(@rows[row], current.stretch, at))
        :back => from.has_done(row, at)
          and not (row == result.row and in_one_run(@rows[row], result.stretch, at))
        :next_row => row <= current.row
        :to_row(chosen) => row < chosen
      }
    }
  }

  // Back stays put only when nothing is done.
  claim if move is :back
      and not (@has_stretch(result) and from.has_done(result.row, result.stretch)) {
    result == current
      and every row in 0..@rows.size { @rows[row].is_empty() or not from.has_done(row, 0) }
  }

  place = @settled(from)
  match move {
    :next => @end_of_run(place)
    :back => @start_of_run(@before(place))
    :next_row => @settled(Place { row: place.row + 1 })
    :to_row(row) => @settled(Place { row })
  }
}

fn Course.start_of_run(self, place: Place) -> Place {
  stretches = @rows.get(place.row) else return place
  Place { row: place.row, stretch: run_at(stretches, place.stretch).first }
}

fn Course.end_of_run(self, place: Place) -> Place {
  stretches = @rows.get(place.row) else return place
  @settled(Place { row: place.row, stretch: run_at(stretches, place.stretch).end })
}

fn Course.before(self, place: Place) -> Place {
  if place.stretch > 0 { return Place { row: place.row, stretch: place.stretch - 1 } }
  row = @rows[..place.row].find_last_where(stretches => not stretches.is_empty()) else return place
  Place { row, stretch: @rows[row].size - 1 }
}

// How many beads of this letter are done in a row's stretches, up to `end`.
spec fn done_in(stretches: [Stretch], end: Int, row: Int, place: Place, letter: Int) -> Int {
  require end <= stretches.size

  range_list(0, end).sum(at => if place.has_done(row, at) and stretches[at].letter == letter {
    stretches[at].length
  } else {
    0
  })
}

// Both are counted from the stretches, and neither is worked out from the other.
pub fn Course.tally(self, place: Place, letter: Int) -> Tally {
  claim if @chart.totals.get(letter) is some(total) { result.done + result.left == total }
  claim result.done == range_list(0, @rows.size)
    .sum(row => done_in(@rows[row], @rows[row].size, row, place, letter))

  var done = 0, left = 0
  for row, stretches in @rows {
    invariant done + left == @rows[..row].sum(earlier => beads_in(earlier, letter))

    spec (done_above, left_above) = (done, left)
    for at, stretch in stretches {
      invariant done + left == done_above + left_above + beads_in(stretches[..at], letter)
      invariant done == done_above + done_in(stretches, at, row, place, letter)

      if stretch.letter != letter { continue }
      if place.has_done(row, at) { done += stretch.length } else { left += stretch.length }
    }
  }

  Tally { done, left }
}

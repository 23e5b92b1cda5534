import ../helpers/charts {
  Blue, all_different, at_rest, course_of, enamel_of, lopsided, plain_letter, some_shared,
}
import ../rules/examples { Example }
import ../rules/lattice { Point }
import ../rules/outline { Outline }

// A plain model of a run, read straight from the picture: neighboring beads of one letter, and the
// gap before them. `row` counts from 1.
data PlainRun { row: Int, letter: Int, length: Int, skip: Int }

fn plain_runs(picture: Picture, enamel: Enamel, direction: Direction) -> List<PlainRun> {
  reach = picture.grid.reach
  var runs = List<PlainRun>(), row = 0
  for y in -reach..=reach {
    var cells = List.filled_by(2 * reach + 1, i => picture.at(Point { x: i - reach, y }))
    if row > 0 or cells.any(cell => cell is not none) { row += 1 }
    if direction is :turning and row % 2 == 0 { cells.reverse() }
    var gap = 0
    for cell in cells {
      grains = cell else {
        gap += 1
        continue
      }

      letter = plain_letter(enamel, picture.grid.lattice, grains)
      is_first = runs.last()?.row != row
      if not is_first and gap == 0 and runs.last()?.letter == letter {
        runs[runs.size - 1].length += 1
      } else {
        runs.push(PlainRun { row, letter, length: 1, skip: if is_first { 0 } else { gap } })
      }

      gap = 0
    }
  }

  runs
}

fn as_plain_run(course: Course, place: Place) -> PlainRun? {
  stretches = try course.rows.get(place.row)
  (run, skip) = (run_at(stretches, place.stretch), skip_before(stretches, place.stretch))
  PlainRun { row: place.row + 1, letter: run.letter, length: run.length, skip }
}

test "Next gives every run of the picture once, in working order, and Back retraces them" {
  picture = lopsided(each(Lattice.all), each(Outline.all), each(false, true))
  enamel = each(all_different, some_shared, enamel_of([0; 6]))
  course = course_of(picture, each(Direction.all), enamel)
  runs = plain_runs(picture, enamel, course.direction)
  expect course.rows.flat_map(row => runs_in(row)).map(run => (run.letter, run.length))
    == runs.map(run => (run.letter, run.length))
  var place = Place {}
  for run in runs {
    expect as_plain_run(course, place) == run
    next = course.moved(place, :next)
    expect course.moved(next, :back) == place
    place = next
  }

  expect place == Place { row: course.rows.size } and course.moved(place, :next) == place
  expect course.moved(Place {}, :back) == Place {}
}

test "any moves agree with a plain count of the runs that are done" (
  lattice: Lattice,
  outline: Outline,
  direction: Direction,
  blues: [Blue; 6]?,
  moves: List<Move>,
) {
  (picture, enamel) = (lopsided(lattice, outline, true), blues.map(enamel_of) else all_different)
  (course, runs) = (course_of(picture, direction, enamel), plain_runs(picture, enamel, direction))
  var place = Place {}, done = 0
  for move in moves {
    place = course.moved(place, move)
    done = match move {
      :next => min(done + 1, runs.size)
      :back => max(done - 1, 0)
      :next_row => runs.count(run => run.row <= (runs.get(done)?.row else run.row))
      :to_row(index) => runs.count(run => run.row <= index)
    }

    expect as_plain_run(course, place) == runs.get(done)
    for letter, total in course.chart.totals {
      threaded = runs[..done].filter(run => run.letter == letter).sum(run => run.length)
      expect course.tally(place, letter) == Tally { done: threaded, left: total - threaded }
    }
  }
}

test "at every place, other colors leave the same beads done, and she goes on from the next" {
  picture = lopsided(each(Lattice.all), each(:square, :rosette), true)
  (direction, enamel) = (each(Direction.all), each(some_shared, enamel_of([0; 6])))
  (before, after) = (course_of(picture, direction), course_of(picture, direction, enamel))

  // How many beads are done at each end of each run, in the new colors.
  var ends: List<Int> = [0]
  for run in plain_runs(picture, enamel, direction) { ends.push(ends[ends.size - 1] + run.length) }

  var place = Place {}, done = 0
  for run in plain_runs(picture, all_different, direction) {
    next = ends.first_where(end => end > done) else panic("a run is left")
    expect after.settled(place) == place and beads_done(after, place) == done
    expect rest_of_run(after.rows[place.row], place.stretch) == next - done
    expect beads_done(after, after.moved(place, :next)) == next
    expect beads_done(after, after.moved(place, :back))
      == (ends.last_where(end => end < done) else 0)
    (place, done) = (before.moved(place, :next), done + run.length)
  }
}

fn beads_done(course: Course, place: Place) -> Int {
  course.chart.letters_in_use().sum(letter => course.tally(place, letter).done)
}

test "a stored place that the chart doesn't have is read as the next one that it does" {
  course = course_of(at_rest(Example.brooch.piece().design))
  expect course.rows.sum(stretches => stretches.size) == 585
  expect course.settled(Place { row: 1, stretch: 5 }) == Place { row: 2 }
  expect course.moved(Place { row: 1 << 56, stretch: 1 << 56 }, :back) == Place { row: 36 }
}

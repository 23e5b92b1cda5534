import ../helpers/charts { all_different, course_of, lopsided, plain_letter, some_shared }
import ../rules/enamel { Enamel }
import ../rules/lattice { Lattice }
import ../rules/picture { Picture }
import ./course { Direction }

// Every bead of the picture, as how far across it is in half beads, its row and its letter.
fn beads_of(picture: Picture, enamel: Enamel) -> List<(Int, Int, Int)> {
  points = List.filled_by(picture.grains.size, cell => picture.grid.point_of(cell))
  points.filter_map(point => {
    shift = if picture.grid.lattice is :hexagonal { point.y } else { 0 }
    (
      2 * point.x + shift,
      point.y,
      plain_letter(enamel, picture.grid.lattice, try picture.at(point)),
    )
  })
}

test "at every run it shows the picture round the next bead, with just the earlier ones done" {
  picture = lopsided(each(Lattice.all), each(:square, :triangle, :rosette), each(false, true))
  enamel = each(all_different, some_shared)
  course = course_of(picture, each(Direction.all), enamel)
  (all, more_rows) = (beads_of(picture, enamel), each(0, 3))
  top = all[0].1
  is_leftward = course.direction is :turning
  in_order =
    all.sorted_by(((x, y, _)) => (y, if is_leftward and (y - top) % 2 == 1 { -x } else { x }))
  var place = Place {}, done = 0
  while done < all.size {
    (next_x, next_y, _) = in_order[done]
    length = run_at(course.rows[place.row], place.stretch).length
    patch = Patch.round(course, place, more_rows)
    marked = patch.beads.filter(bead => bead.standing is :current).map(bead => bead.across).sorted()
    first = if is_leftward and (next_y - top) % 2 == 1 {
      marked[marked.size - 1]
    } else {
      marked[0]
    }

    expect (first - patch.across).abs() == min(length, 8) - 1 and patch.row == next_y - top

    var expected = List<Bead>()
    for at, (x, y, letter) in in_order {
      standing: Standing = if at < done {
        :done
      } else if at < done + length {
        :current
      } else {
        :waiting
      }

      bead = Bead { across: x - next_x + first, row: y - top, letter, standing }
      if (bead.across - patch.across).abs() <= 26
          and -2 - more_rows <= y - next_y <= 1 + more_rows {
        expected.push(bead)
      }
    }

    expect patch.beads.sorted_by(bead => (bead.row, bead.across))
      == expected.sorted_by(bead => (bead.row, bead.across))
    (place, done) = (course.moved(place, :next), done + length)
  }

  last = Patch.round(course, place, more_rows).beads
  expect not last.is_empty() and last.all(bead => bead.standing is :done)
}

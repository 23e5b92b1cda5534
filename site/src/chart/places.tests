import ../helpers/charts { at_rest, course_of }
import ../rules/design { Heap }
import ../rules/enamel { Palette }
import ../rules/examples { Example }

const first_heap = Heap { x: 1, y: 0, grains: 40 }
const second_heap = Heap { x: 1, y: 0, grains: 40, repeat: :ring }

// Each differs from the first in just one thing.
type Variant = first | grid | outline | size | depth | heaps

fn design_of(variant: Variant, is_reordered: Bool = false) -> Design {
  heaps = [first_heap, if variant is :heaps { first_heap } else { second_heap }]
  Design {
    lattice: if variant is :grid { :hexagonal } else { :square },
    outline: if variant is :outline { :circle } else { :square },
    radius: if variant is :size { 6 } else { 5 },
    depth: if variant is :depth { 2 } else { 1 },
    heaps: if is_reordered { heaps.reversed() } else { heaps.list() },
  }
}

type Act = move(Move) | switch(Direction) | forget
data Turn { variant: Variant, is_reordered: Bool, palette: Palette, act: Act }

test "each design keeps its own place and direction, and is listed once, last worked last" (
  turns: List<Turn>,
) {
  courses = Variant.all.map(variant => course_of(at_rest(design_of(variant))))
  var places = Places(), listed = List<(Variant, Piece)>()
  var at = Variant.all.map(_ => Place {}), directions = Variant.all.map(_ => Direction.turning)
  for turn in turns {
    (index, design) = (Int(turn.variant), design_of(turn.variant, is_reordered: turn.is_reordered))
    (course, piece) = (courses[index], Piece { design, enamel: turn.palette.enamel() })
    match turn.act {
      :move(move) => {
        places.make_move(piece, course, move)
        if course.moved(at[index], move) != at[index] {
          at[index] = course.moved(at[index], move)
          listed.retain(entry => entry.0 != turn.variant)
          listed.push((turn.variant, piece))
        }
      }
      :switch(direction) => {
        places.switch(design, direction)
        if at[index].stretch == 0 and at[index].row < course.rows.size {
          directions[index] = direction
        }
      }
      :forget => {
        places.forget(design)
        at[index] = Place {}
        listed.retain(entry => entry.0 != turn.variant)
      }
    }

    expect places.works.map(work => work.piece) == listed.map(entry => entry.1)
    expect Variant.all.map(variant => places.place(design_of(variant))) == at
    expect Variant.all.map(variant => places.direction(design_of(variant))) == directions
  }

  expect json.decode<Places>(json.encode(places)) == places
}

test "a work says which row she's on, until it's finished" {
  piece = Example.brooch.piece()
  course = course_of(at_rest(piece.design))
  var places = Places()
  moves: List<(Move, Text)> = [
    (:next, "Row 2 of 37"), (:to_row(36), "Row 37 of 37"), (:next, "Finished"),
    (:to_row(0), "Row 1 of 37"),
  ]

  for (move, words) in moves {
    places.make_move(piece, course, move)
    expect places.works.map(work => work.progress()) == [words]
  }
}

fn Places.after(take self, turns: [Turn], courses: [Course]) -> Places {
  for turn in turns {
    design = design_of(turn.variant, is_reordered: turn.is_reordered)
    piece = Piece { design, enamel: turn.palette.enamel() }
    match turn.act {
      :move(move) => @make_move(piece, courses[Int(turn.variant)], move)
      :switch(direction) => @switch(design, direction)
      :forget => @forget(design)
    }
  }

  self
}

test "unsaved places are added to another tab's, unless she has moved in that design there" (
  earlier: List<Turn>,
  here: List<Turn>,
  there: List<Turn>,
) {
  courses = Variant.all.map(variant => course_of(at_rest(design_of(variant))))
  base = Places().after(earlier, courses)
  (unsaved, saved) = (base.after(here, courses), base.after(there, courses))
  merged = saved.with_unsaved(base, unsaved)
  for design in Variant.all.map(variant => design_of(variant)) {
    [was, ours, theirs, now] = [base, unsaved, saved, merged].map(
      places => (places.work(design), places.direction(design))
    ) else panic("there are four")

    expect now == if theirs.0 != was.0 or ours == was { theirs } else { ours }
    expect merged.works.count(work => work.is_of(design)) <= 1
  }
}

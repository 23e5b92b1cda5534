// Her place in each design that she's beading, and her direction.
import json { Json }
import ../rules/design { Design }
import ../rules/piece { Piece }
import ./course { Course, Direction, Move, Place }

// A piece that she has begun, in the colors and finish of her last move. The rows are counted here
// so that it can be listed without toppling it.
pub data Work is Json { piece: Piece, place: Place, row_count: Size }

fn Work.is_of(self, design: Design) -> Bool { @piece.design.key() == design.key() }

pub fn Work.is_finished(self) -> Bool { @place.row >= @row_count }

pub fn Work.progress(self) -> Text {
  if @is_finished() { "Finished" } else { "Row {@place.row + 1} of {@row_count}" }
}

// The last work is the last that she moved in. `on_loom` has the keys of the designs that she works
// from left to right, which she can choose before she has begun them.
pub type Places { pub readonly works: List<Work> = [], on_loom: List<Design> = [] }

pub Places is Json

pub fn Places.new() -> Places { Places {} }

pub fn Places.work(self, design: Design) -> Work? {
  claim if result is some(found) {
    found.piece.design.key() == design.key() and @works.has(found)
  }

  claim (result is none) == every work in @works { work.piece.design.key() != design.key() }

  @works.last_where(work => work.is_of(design))
}

// Every other design has the same place, entry and direction in both.
spec fn differ_only_in(design: Design, one: Places, another: Places) -> Bool {
  every other: Design {
    other.key() == design.key()
      or (one.work(other) == another.work(other)
        and one.direction(other) == another.direction(other))
  }
}

pub fn Places.place(self, design: Design) -> Place { @work(design)?.place else Place {} }

pub fn Places.direction(self, design: Design) -> Direction {
  if @on_loom.has(design.key()) { :loom } else { :turning }
}

// A press that leaves her where she was isn't a move.
pub fn Places.is_moved_by(self, design: Design, course: Course, move: Move) -> Bool {
  course.moved(@place(design), move) != course.settled(@place(design))
}

// `course` is the one for the piece's design.
pub fn Places.make_move(edit self, piece: Piece, course: Course, move: Move) {
  spec before = (old self).place(piece.design)
  claim differ_only_in(piece.design, self, old self) and @on_loom == old @on_loom
  claim if course.moved(before, move) != course.settled(before) {
    @place(piece.design) == course.moved(before, move)
      and @works.last()?.piece == piece
      and @works.count(work => work.is_of(piece.design)) == 1
  } else {
    identical(self, old self)
  }

  if not @is_moved_by(piece.design, course, move) { return }
  place = course.moved(@place(piece.design), move)
  @forget(piece.design)
  @works.push(Work { piece, place, row_count: course.rows.size })
}

// Switching partway along a row would mark its other end as done.
pub fn Places.can_switch(self, design: Design) -> Bool {
  work = @work(design) else return true
  work.place.stretch == 0 and not work.is_finished()
}

pub fn Places.switch(edit self, design: Design, direction: Direction) {
  claim differ_only_in(design, self, old self) and @works == old @works
  claim if @can_switch(design) { @direction(design) == direction }

  // Whole rows are the same beads from either end, so this changes none that are marked done.
  claim @place(design).stretch == 0 or identical(self, old self)

  if not @can_switch(design) { return }
  @on_loom.retain(key => key != design.key())
  if direction is :loom { @on_loom.push(design.key()) }
}

pub fn Places.forget(edit self, design: Design) {
  claim differ_only_in(design, self, old self) and @on_loom == old @on_loom
  claim @work(design) is none

  @works.retain(work => not work.is_of(design))
}

// Adds what a tab has done since `base` and couldn't save. Where she has moved in the same design
// from another tab meanwhile, that move stands.
pub fn Places.with_unsaved(self, base: Places, unsaved: Places) -> Places {
  if self == base { return unsaved }
  var merged = self
  for design in base.designs() + unsaved.designs() {
    (work, direction) = (unsaved.work(design), unsaved.direction(design))
    if work == base.work(design) and direction == base.direction(design) { continue }
    if @work(design) != base.work(design) { continue }
    merged.forget(design)
    merged.switch(design, direction)
    if work is some(moved) { merged.works.push(moved) }
  }

  merged
}

fn Places.designs(self) -> List<Design> { @on_loom + @works.map(work => work.piece.design) }

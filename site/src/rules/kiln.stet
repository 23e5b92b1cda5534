// Settles a design a little at a time, so that the page can show it growing. This runs as Wasm.
import random
import ./design { Design }
import ./lattice { Symmetry }
import ./picture { Picture }
import ./pile { Pile, is_picture_of, lists_every_member }
import ./tray { Tray }
import ./wedge { Wedge, beyond, has_symmetry, is_narrowest }

// The quick way is to sweep one wedge, row by row. The long way goes over every cell in a random
// order, and is there to let people see that it comes to the same.
pub type Method = wedge | shuffled(seed: u32)

// What's being toppled. `is_computed` marks the cells that stand for the rest.
pub data Folding { symmetries: List<Symmetry>, is_computed: List<Bool> }

pub data Job { design: Design, method: Method }

// The picture is kept with the job that it came from, since the design may have been changed since.
pub data Growth { job: Job, picture: Picture }

pub unique type Kiln { job: Job, pile: Pile, order: List<Size>, shuffler: random.Rng? }
  claim @pile.wedge.tray == Tray(@job.design)
  claim lists_every_member(@pile.wedge, @order)

export fn Kiln.new(design: Design, method: Method) -> Kiln {
  claim result.job == Job { design, method }
  claim match method {
    :wedge => is_narrowest(result.pile.wedge)
    :shuffled(seed) =>
      result.pile.wedge.symmetries.is_empty() and result.shuffler == random.new(seed)
  }

  tray = Tray(design)
  wedge = if method is :wedge { Wedge.narrowest(tray) } else { Wedge.whole(tray) }
  shuffler = if method is :shuffled(seed) { random.new(seed) } else { none }
  order = List.filled_by(wedge.members.size, number => Size(number))
  prove every number in wedge.member_of { order[number] == number }
  Kiln { job: Job { design, method }, pile: Pile(wedge), order, shuffler }
}

// Sweeps until the sand rests, or about this many cells have been visited.
export fn Kiln.fire(edit self, visits: Int) -> Picture {
  claim @job == old @job and identical(@pile.wedge, old @pile.wedge)
  claim is_picture_of(@pile.wedge.tray, result)

  // The long way takes a new random order at each firing.
  claim if old @shuffler is not none { @shuffler is not none and random.Rng.shuffle called }

  // Firing again and again always ends with the sand at rest.
  claim result.is_at_rest or 0 <= @pile.work_left() < (old @pile).work_left()

  if edit @shuffler is some(rng) { rng.shuffle(edit @order) }
  for sweeps in 0..max(1, visits / @order.size) {
    invariant 0 <= @pile.work_left() <= (old @pile).work_left() or sweeps == 0
    invariant sweeps == 0 or @pile.work_left() == 0 or @pile.work_left() < (old @pile).work_left()

    if not @pile.sweep(@order) { break }
  }

  @pile.picture()
}

export fn Kiln.grow(edit self, visits: Int) -> Growth {
  claim result.job == old @job and @job == old @job
  claim is_picture_of(Tray(result.job.design), result.picture)
  claim result.picture.is_at_rest or 0 <= @pile.work_left() < (old @pile).work_left()

  picture = @fire(visits)
  Growth { job: @job, picture }
}

export fn Kiln.folding(self) -> Folding {
  claim result.symmetries == @pile.wedge.symmetries
  claim every symmetry in result.symmetries { has_symmetry(@pile.wedge.tray, symmetry) }

  // Members are numbered in the order of their first cells.
  var is_computed = List<Bool>(), latest: Size = beyond
  for number in @pile.wedge.member_of {
    is_computed.push(number > latest)
    latest = max(latest, number)
  }

  Folding { symmetries: @pile.wedge.symmetries, is_computed }
}

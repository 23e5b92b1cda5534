// Settles a design a little at a time, so that the page can show it growing.
import ./design { Design }
import ./picture { Picture }
import ./pile { Pile }
import ./tray { Tray }
import ./wedge { Wedge }

pub unique type Kiln { pile: Pile, numbers: List<Size> }

export fn Kiln.new(design: Design) -> Kiln {
  wedge = Wedge.narrowest(Tray(design))
  numbers = List.filled_by(wedge.members.size, number => Size(number))
  Kiln { pile: Pile(wedge), numbers }
}

// Sweeps until the sand rests, or about this many cells have been visited.
export fn Kiln.fire(edit self, visits: Int) -> Picture {
  for _ in 0..max(1, visits / @numbers.size) {
    if not @pile.sweep(@numbers) { break }
  }

  @pile.picture()
}

// Topples the sand. No grain is moved one at a time here. The pile only counts how often each
// member of the wedge has toppled, and the picture is worked out from that.
import ./picture { Picture, is_balanced }
import ./toppling {
  comes_to_rest, grains_after, grains_left, is_at_most, is_enough, received,
  resting_order_is_enough, same_picture, tally_of,
}
import ./wedge { Member, Wedge, beyond, members_round }

pub type Pile { pub readonly wedge: Wedge, topplings: List<Int> }
  claim @topplings.size == @wedge.members.size and @topplings.get(beyond) == 0
  claim every times in @topplings { times >= 0 }
  claim is_paid_for(@wedge, @topplings)
  // No cell has toppled more often than it would by the plain rule, in any order.
  claim every order: List<Int> {
    if comes_to_rest(@wedge.tray, order) {
      is_at_most(unfolded(@wedge, @topplings), tally_of(@wedge.tray, order))
    }
  }

// No cell has given away grains that it didn't have.
spec fn is_paid_for(wedge: Wedge, topplings: [Int]) -> Bool {
  require topplings.size == wedge.members.size

  every number in wedge.member_of {
    number == beyond
      or wedge.tray.grid.lattice.neighbor_count * topplings[number]
        <= supply(wedge.members[number], topplings)
  }
}

// The tally for the whole grid, in which each cell does as its member does.
spec fn unfolded(wedge: Wedge, topplings: [Int]) -> [Int] {
  wedge.member_of.map(number => topplings.get(number) else 0)
}

// All the grains that have ever reached the member.
spec fn supply(member: Member, topplings: [Int]) -> Int {
  member.sand + member.neighbors.sum(number => topplings.get(number) else 0)
}

pub fn Pile.new(take wedge: Wedge) -> Pile {
  claim identical(result.wedge, wedge)

  Pile { topplings: List.filled(wedge.members.size, 0), wedge }
}

// Visits these members in turn, and topples each until it rests. Returns whether any toppled.
pub fn Pile.sweep(edit self, numbers: [Size]) -> Bool {
  claim identical(@wedge, old @wedge)

  var has_moved = false
  for number in numbers {
    if number != beyond and @topple(number) { has_moved = true }
  }

  has_moved
}

fn Pile.topple(edit self, number: Size) -> Bool {
  proved require number != beyond
  claim identical(@wedge, old @wedge)

  grains = grains_received(@wedge.members[number], @topplings)
  times = if @wedge.tray.grid.lattice is :square { grains / 4 } else { grains / 6 }
  if times <= @topplings[number] { return false }

  proof toppling_is_safe(self, number, times)
  @topplings[number] = times
  true
}

fn grains_received(member: Member, topplings: [Int]) -> Int {
  claim result == supply(member, topplings)

  [a, b, c, d, e, f] = member.neighbors
  member.sand
    + topplings[a]
    + topplings[b]
    + topplings[c]
    + topplings[d]
    + topplings[e]
    + topplings[f]
}

pub fn Pile.picture(self) -> Picture {
  spec tray = @wedge.tray
  claim result.poured == tray.poured and is_balanced(result)
  claim result.grid == tray.grid and result.is_inside == tray.is_inside
  claim every grains in result.grains { grains >= 0 }

  // The finished picture is the one that the plain rule gives on the whole grid, in any order.
  claim every order: List<Int> {
    if result.is_at_rest and comes_to_rest(tray, order) {
      every cell in 0..tray.sand.size { result.grains[cell] == grains_after(tray, order, cell) }
    }
  }

  tally = @wedge.member_of.map(number => @topplings[number])
  picture = Picture(@wedge.tray, tally)

  prove tally == unfolded(@wedge, @topplings)
  prove every cell in 0..tally.size { grains_left(tray, tally, cell) >= 0 } by {
    member_is_supplied_as_its_cell(@wedge, @topplings, cell)
  }

  prove if picture.is_at_rest { is_enough(tray, tally) }
  prove every order: List<Int> {
    if picture.is_at_rest and comes_to_rest(tray, order) {
      every cell in 0..tally.size {
        grains_left(tray, tally, cell) == grains_after(tray, order, cell)
      }
    }
  } by {
    same_picture(tray, order, tally)
  }

  picture
}

// This is why a wedge can stand for the whole grid.
proof fn member_is_supplied_as_its_cell(wedge: Wedge, topplings: [Int], cell: Int) {
  require topplings.get(beyond) == 0 and 0 <= cell < wedge.member_of.size
  claim if wedge.tray.is_inside[cell] {
    supply(wedge.members[wedge.member_of[cell]], topplings)
      == wedge.tray.sand[cell] + received(wedge.tray, unfolded(wedge, topplings), cell)
  }

  permutation_sum(
    wedge.members[wedge.member_of[cell]].neighbors,
    members_round(wedge.tray, wedge.member_of, cell),
    number => topplings.get(number) else 0,
  )
}

// A member may topple as often as its supply pays for. In any order that comes to rest, each of its
// cells gets at least that supply, and so topples at least that often.
proof fn toppling_is_safe(pile: Pile, number: Size, times: Int) {
  spec (wedge, tray) = (pile.wedge, pile.wedge.tray)

  require beyond < number < wedge.members.size and times >= pile.topplings[number]
  require tray.grid.lattice.neighbor_count * times <= supply(wedge.members[number], pile.topplings)

  spec next = pile.topplings.with_item_at(number, times)
  claim is_paid_for(wedge, next)
  claim every order: List<Int> {
    if comes_to_rest(tray, order) { is_at_most(unfolded(wedge, next), tally_of(tray, order)) }
  } by {
    resting_order_is_enough(tray, order)
    stays_within(wedge, pile.topplings, number, times, tally_of(tray, order))
  }

  prove every member in wedge.members { supply(member, pile.topplings) <= supply(member, next) }
}

proof fn stays_within(wedge: Wedge, topplings: [Int], number: Size, times: Int, enough: [Int]) {
  require topplings.size == wedge.members.size and beyond < number < topplings.size
  require topplings[beyond] == 0
  require wedge.tray.grid.lattice.neighbor_count * times <= supply(wedge.members[number], topplings)
  require is_enough(wedge.tray, enough) and is_at_most(unfolded(wedge, topplings), enough)
  claim is_at_most(unfolded(wedge, topplings.with_item_at(number, times)), enough)

  prove every cell in 0..enough.size {
    if wedge.member_of[cell] == number { times <= enough[cell] }
  } by {
    member_is_supplied_as_its_cell(wedge, topplings, cell)
    prove received(wedge.tray, unfolded(wedge, topplings), cell)
      <= received(wedge.tray, enough, cell)
  }
}

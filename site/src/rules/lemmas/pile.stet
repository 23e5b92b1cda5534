// Why toppling a wedge, many times at once, never does more than the plain rule would.
part of pile

// This is why a wedge can stand for the whole grid.
proof fn member_is_supplied_as_its_cell(wedge: Wedge, topplings: [Int], cell: Int) {
  require topplings.get(beyond) == 0 and 0 <= cell < wedge.member_of.size
  claim if wedge.tray.is_inside[cell] {
    supply(wedge.members[wedge.member_of[cell]], topplings)
      == wedge.tray.sand[cell] + received(wedge.tray, unfolded(wedge, topplings), cell)
  }

  permutation_sum(
    wedge.members[wedge.member_of[cell]].neighbors,
    members_round(wedge.tray, wedge.member_of, cell),
    number => topplings.get(number) else 0,
  )
}

// A member may topple as often as its supply pays for. In any order that comes to rest, each of its
// cells gets at least that supply, and so topples at least that often.
proof fn toppling_is_safe(pile: Pile, number: Size, times: Int) {
  spec (wedge, tray) = (pile.wedge, pile.wedge.tray)

  require beyond < number < wedge.members.size and times >= pile.topplings[number]
  require tray.grid.lattice.neighbor_count * times <= supply(wedge.members[number], pile.topplings)

  spec next = pile.topplings.with_item_at(number, times)
  claim is_paid_for(wedge, next)
  claim is_at_most(unfolded(wedge, next), final_tally(tray))

  resting_order_is_enough(tray, resting_order(tray))
  stays_within(wedge, pile.topplings, number, times, final_tally(tray))
}

proof fn stays_within(wedge: Wedge, topplings: [Int], number: Size, times: Int, enough: [Int]) {
  require topplings.size == wedge.members.size and beyond < number < topplings.size
  require topplings[beyond] == 0
  require wedge.tray.grid.lattice.neighbor_count * times <= supply(wedge.members[number], topplings)
  require is_enough(wedge.tray, enough) and is_at_most(unfolded(wedge, topplings), enough)
  claim is_at_most(unfolded(wedge, topplings.with_item_at(number, times)), enough)

  prove every cell in 0..enough.size {
    if wedge.member_of[cell] == number { times <= enough[cell] }
  } by {
    member_is_supplied_as_its_cell(wedge, topplings, cell)
  }
}

// Why toppling a wedge, many times at once, never does more than the plain rule would.
part of pile

// This is why a wedge can stand for the whole grid.
proof fn member_is_supplied_as_its_cell(wedge: Wedge, topplings: [Int], cell: Int) {
  require topplings.get(beyond) == 0 and 0 <= cell < wedge.member_of.size
  claim if wedge.tray.is_inside[cell] {
    supply(wedge.members[wedge.member_of[cell]], topplings)
      == wedge.tray.sand[cell] + received(wedge.tray, unfolded(wedge, topplings), cell)
  }

  permutation_sum(
    wedge.members[wedge.member_of[cell]].neighbors,
    members_round(wedge.tray, wedge.member_of, cell),
    number => topplings.get(number) else 0,
  )
}

// A member may topple as often as its supply pays for. In any order that comes to rest, each of its
// cells gets at least that supply, and so topples at least that often.
proof fn toppling_is_safe(pile: Pile, number: Size, times: Int) {
  spec (wedge, tray) = (pile.wedge, pile.wedge.tray)

  require beyond < number < wedge.members.size and times >= pile.topplings[number]
  require tray.grid.lattice.neighbor_count * times <= supply(wedge.members[number], pile.topplings)

  spec next = pile.topplings.with_item_at(number, times)
  claim is_paid_for(wedge, next)
  claim is_at_most(unfolded(wedge, next), final_tally(tray))

  resting_order_is_enough(tray, resting_order(tray))
  stays_within(wedge, pile.topplings, number, times, final_tally(tray))
}

proof fn stays_within(wedge: Wedge, topplings: [Int], number: Size, times: Int, enough: [Int]) {
  require topplings.size == wedge.members.size and beyond < number < topplings.size
  require topplings[beyond] == 0
  require wedge.tray.grid.lattice.neighbor_count * times <= supply(wedge.members[number], topplings)
  require is_enough(wedge.tray, enough) and is_at_most(unfolded(wedge, topplings), enough)
  claim is_at_most(unfolded(wedge, topplings.with_item_at(number, times)), enough)

  prove every cell in 0..enough.size {
    if wedge.member_of[cell] == number { times <= enough[cell] }
  } by {
    member_is_supplied_as_its_cell(wedge, topplings, cell)
  }
}

// The member has the grains to topple once more.
spec fn is_full(pile: Pile, number: Size) -> Bool {
  beyond < number < pile.topplings.size
    and supply(pile.wedge.members[number], pile.topplings)
      >= pile.wedge.tray.grid.lattice.neighbor_count * (pile.topplings[number] + 1)
}

// While there's work left some member is full, so toppling all that are full does some of it.
proof fn work_is_done(before: Pile, after: Pile) {
  spec (wedge, tray) = (before.wedge, before.wedge.tray)
  spec (earlier, later) = (unfolded(wedge, before.topplings), unfolded(wedge, after.topplings))

  require identical(after.wedge, wedge) and is_at_most(before.topplings, after.topplings)

  claim 0 <= after.work_left() <= before.work_left()
  claim if every number in wedge.member_of {
    if is_full(before, number) { after.topplings[number] > before.topplings[number] }
  } {
    after.work_left() == 0 or after.work_left() < before.work_left()
  }

  smaller_sum(earlier, later)
  if every number in wedge.member_of { not is_full(before, number) } {
    prove every cell in 0..earlier.size {
      if tray.is_inside[cell] {
        grains_left(tray, earlier, cell) < tray.grid.lattice.neighbor_count
      }
    } by {
      member_is_supplied_as_its_cell(wedge, before.topplings, cell)
    }

    least_action(tray, resting_order(tray), earlier)
  }
}

proof fn no_work_is_enough(pile: Pile) {
  spec tray = pile.wedge.tray
  claim if pile.work_left() == 0 { is_enough(tray, unfolded(pile.wedge, pile.topplings)) }

  resting_order_is_enough(tray, resting_order(tray))
}

proof fn smaller_sum(tally: [Int], limit: [Int]) {
  require is_at_most(tally, limit)
  claim tally.sum() < limit.sum() or tally == limit

  if tally.size > 0 {
    smaller_sum(tally[..tally.size - 1], limit[..limit.size - 1])
  }
}

// The toppling rule, and the proof that the order of the topplings doesn't matter. None of this is
// ever run. It's the standard that the page's much faster toppling is held to.
//
// An order is a list of the cells that topple, one at a time. A tally says how many times each cell
// has toppled.
import ./tray { Tray }

part lemmas/toppling

// The rule: a cell that topples gives one grain to each of its neighbors.
pub spec fn grains_after(tray: Tray, order: [Int], cell: Int) -> Int {
  require 0 <= cell < tray.sand.size

  toppled = order.last() else return tray.sand[cell]
  grains = grains_after(tray, order[..order.size - 1], cell)
  if cell == toppled { return grains - tray.grid.lattice.neighbor_count }
  if tray.grid.neighbors(toppled).has(cell) { grains + 1 } else { grains }
}

// A cell may only topple if it's on the medallion, and has at least as many grains as neighbors.
pub spec fn is_legal(tray: Tray, order: [Int]) -> Bool {
  toppled = order.last() else return true
  earlier = order[..order.size - 1]
  is_legal(tray, earlier)
    and 0 <= toppled < tray.sand.size
    and tray.is_inside[toppled]
    and grains_after(tray, earlier, toppled) >= tray.grid.lattice.neighbor_count
}

// The order follows the rule until no cell can topple.
pub spec fn comes_to_rest(tray: Tray, order: [Int]) -> Bool {
  is_legal(tray, order) and every cell in 0..tray.sand.size {
    if tray.is_inside[cell] {
      grains_after(tray, order, cell) < tray.grid.lattice.neighbor_count
    }
  }
}

// The sand can't topple for ever, whichever cells are chosen.
pub proof fn every_order_ends(tray: Tray, order: [Int]) {
  require is_legal(tray, order)
  claim order.size <= dome(tray).sum()

  dome_is_enough(tray)
  least_action(tray, order, dome(tray))
  tally_adds_up(tray, order)
}

// So there is an order that comes to rest, and the claims about such orders are never empty.
pub spec fn resting_order(tray: Tray) -> [Int] {
  opaque

  claim comes_to_rest(tray, result)

  continued(tray, [])
}

// Goes on from this order by toppling the first full cell, until there's none.
spec fn continued(tray: Tray, order: [Int]) -> [Int] {
  require is_legal(tray, order)
  decreases max(0, dome(tray).sum() - order.size)
  claim comes_to_rest(tray, result)

  full = range_list(0, tray.sand.size).first_where(cell => can_topple(tray, order, cell))
    else return order
  proof every_order_ends(tray, order + [full])
  continued(tray, order + [full])
}

// The finished picture is identical whatever order the cells topple in.
pub proof fn order_does_not_matter(tray: Tray, one: [Int], other: [Int], cell: Int) {
  require comes_to_rest(tray, one) and comes_to_rest(tray, other) and 0 <= cell < tray.sand.size
  claim grains_after(tray, one, cell) == grains_after(tray, other, cell)

  // Each order is enough, so neither topples any cell more often than the other does.
  resting_order_is_enough(tray, other)
  resting_order_is_enough(tray, one)
  least_action(tray, one, tally_of(tray, other))
  same_picture(tray, other, tally_of(tray, one))
  tally_gives_grains(tray, one)
}

pub spec fn tally_of(tray: Tray, order: [Int]) -> [Int] {
  claim result.size == tray.sand.size
  claim every cell in 0..result.size { result[cell] == order.count(toppled => toppled == cell) }

  range_list(0, tray.sand.size).map(cell => order.count(toppled => toppled == cell))
}

// The grains that a cell has had from its neighbors.
pub spec fn received(tray: Tray, tally: [Int], cell: Int) -> Int {
  tray.grid.neighbors(cell).sum(neighbor => tally.get(neighbor) else 0)
}

// What a cell holds, worked out from a tally and with no order at all.
pub spec fn grains_left(tray: Tray, tally: [Int], cell: Int) -> Int {
  require 0 <= cell < tray.sand.size and tally.size == tray.sand.size

  tray.sand[cell] + received(tray, tally, cell) - tray.grid.lattice.neighbor_count * tally[cell]
}

// These topplings would leave every cell of the medallion at rest.
pub spec fn is_enough(tray: Tray, tally: [Int]) -> Bool {
  tally.size == tray.sand.size
    and (every times in tally { times >= 0 })
    and every cell in 0..tally.size {
      if tray.is_inside[cell] {
        grains_left(tray, tally, cell) < tray.grid.lattice.neighbor_count
      }
    }
}

pub spec fn is_at_most(tally: [Int], limit: [Int]) -> Bool {
  tally.size == limit.size and every cell in 0..tally.size { tally[cell] <= limit[cell] }
}

// Each grain that a cell gives is one that a neighbor receives, so the two accounts agree.
pub proof fn tally_gives_grains(tray: Tray, order: [Int]) {
  require is_legal(tray, order)
  claim every cell in 0..tray.sand.size {
    grains_after(tray, order, cell) == grains_left(tray, tally_of(tray, order), cell)
  }

  if order.size > 0 {
    tally_gives_grains(tray, order[..order.size - 1])
    prove every cell in 0..tray.sand.size {
      grains_after(tray, order, cell) == grains_left(tray, tally_of(tray, order), cell)
    } by {
      tally_grows(tray, order)
      one_more(tray, tally_of(tray, order[..order.size - 1]), order[order.size - 1], cell)
    }
  }
}

proof fn tally_grows(tray: Tray, order: [Int]) {
  require order.size > 0 and 0 <= order[order.size - 1] < tray.sand.size

  spec toppled = order[order.size - 1]
  spec earlier = tally_of(tray, order[..order.size - 1])
  claim tally_of(tray, order) == earlier.with_item_at(toppled, earlier[toppled] + 1)
}

// A cell is a neighbor of each of its neighbors.
proof fn one_more(tray: Tray, tally: [Int], toppled: Int, cell: Int) {
  require 0 <= toppled < tally.size
  claim received(tray, tally.with_item_at(toppled, tally[toppled] + 1), cell)
    == received(tray, tally, cell) + if tray.grid.neighbors(toppled).has(cell) { 1 } else { 0 }
}

pub proof fn resting_order_is_enough(tray: Tray, order: [Int]) {
  require comes_to_rest(tray, order)
  claim is_enough(tray, tally_of(tray, order))

  tally_gives_grains(tray, order)
}

// The least action principle: following the rule never topples a cell more than is enough. The
// first cell to go over would have had no more from its neighbors than leaves it at rest.
pub proof fn least_action(tray: Tray, order: [Int], enough: [Int]) {
  require is_legal(tray, order) and is_enough(tray, enough)
  claim is_at_most(tally_of(tray, order), enough)

  if order.size > 0 {
    least_action(tray, order[..order.size - 1], enough)
    tally_gives_grains(tray, order[..order.size - 1])
  }
}

// A tally that's enough, and does no more than the order does, gives the order's picture.
pub proof fn same_picture(tray: Tray, order: [Int], tally: [Int]) {
  require is_legal(tray, order) and is_enough(tray, tally)
  require is_at_most(tally, tally_of(tray, order))
  claim every cell in 0..tray.sand.size {
    grains_after(tray, order, cell) == grains_left(tray, tally, cell)
  }

  least_action(tray, order, tally)

  // Each is at most the other.
  prove tally_of(tray, order) == tally
  tally_gives_grains(tray, order)
}

// Why the sand always comes to rest.
part of toppling

spec fn can_topple(tray: Tray, order: [Int], cell: Int) -> Bool {
  0 <= cell < tray.sand.size
    and tray.is_inside[cell]
    and grains_after(tray, order, cell) >= tray.grid.lattice.neighbor_count
}

// A tally that's far more than enough. It's a parabola in the cell's number, and curves so sharply
// that each cell gives away more than it receives, by more than all the sand that there is.
spec fn dome(tray: Tray) -> [Int] {
  range_list(0, tray.sand.size).map(cell => dome_at(tray, cell))
}

spec fn dome_at(tray: Tray, cell: Int) -> Int { tray.poured * cell * (tray.sand.size - cell) }

proof fn dome_is_enough(tray: Tray) {
  claim is_enough(tray, dome(tray))

  prove every cell in 0..tray.sand.size {
    if tray.is_inside[cell] { grains_left(tray, dome(tray), cell) <= 0 }
  } by {
    dome_curves(tray, cell, 1)
    dome_curves(tray, cell, tray.grid.width())
    dome_curves(tray, cell, tray.grid.width() - 1)
  }
}

proof fn dome_curves(tray: Tray, cell: Int, step: Int) {
  require step >= 1
  claim dome_at(tray, cell - step) + dome_at(tray, cell + step) + tray.poured
    <= 2 * dome_at(tray, cell)
}

proof fn tally_adds_up(tray: Tray, order: [Int]) {
  require is_legal(tray, order)
  claim tally_of(tray, order).sum() == order.size

  if order.size > 0 {
    tally_adds_up(tray, order[..order.size - 1])
    tally_grows(tray, order)
  }
}

// Why the grains on all the cells add up to what was poured.
part of picture

// The grains on all the cells before this one.
spec fn left_before(tray: Tray, tally: [Int], end: Int) -> Int {
  require tally.size == tray.sand.size and 0 <= end <= tally.size

  if end == 0 {
    0
  } else {
    left_before(tray, tally, end - 1) + grains_left(tray, tally, end - 1)
  }
}

// The topplings of all the cells before this one.
spec fn toppled_before(tally: [Int], end: Int) -> Int { tally[..end.clamp(0, tally.size)].sum() }

// Summed over the whole grid, what comes from the neighbors in any one direction is the whole
// tally, since the first and last rows never topple. So just as much is received as is given.
proof fn no_grain_vanishes(tray: Tray, tally: [Int]) {
  require tally.size == tray.sand.size
  require every cell in 0..tally.size { tray.is_inside[cell] or tally[cell] == 0 }
  claim left_before(tray, tally, tally.size) == tray.poured

  spec width = tray.grid.width()
  prove every end in -width..=width { toppled_before(tally, end) == 0 }
  prove every end in tally.size - width..=tally.size + width {
    toppled_before(tally, end) == tally.sum()
  }

  running_total(tray, tally, tally.size)
}

proof fn running_total(tray: Tray, tally: [Int], end: Int) {
  require tally.size == tray.sand.size and 0 <= end <= tally.size
  require every early in -tray.grid.width()..=tray.grid.width() {
    toppled_before(tally, early) == 0
  }

  claim left_before(tray, tally, end)
    == tray.sand[..end].sum()
      + tray.grid.neighbors(end).sum(neighbor => toppled_before(tally, neighbor))
      - tray.grid.lattice.neighbor_count * toppled_before(tally, end)

  if end > 0 {
    running_total(tray, tally, end - 1)
    prove every cell in end - 1 - tray.grid.width()..=end + tray.grid.width() {
      toppled_before(tally, cell + 1) == toppled_before(tally, cell) + (tally.get(cell) else 0)
    }
  }
}

test "a surprise keeps its size, and has every heap on the medallion" (seed: u32, radius: Radius) {
  made = surprise(seed, radius, :beads)
  expect made.design.radius == radius and made.finish == :beads
  expect made.design.pours().all(pour => made.design.covers(pour.point))
}

test "a surprise has no heap in the notch of a star" {
  made = surprise(16249828, 17, :smooth).design
  expect made.outline == :hexagram and made.pours().all(pour => made.covers(pour.point))
}

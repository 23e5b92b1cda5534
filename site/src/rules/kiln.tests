import ./design { Heap }

const star = Design {
  lattice: :hexagonal,
  outline: :hexagram,
  radius: 12,
  depth: 3,
  heaps: [Heap { x: 2, y: 1, grains: 900, repeat: :mirror }],
}

test "many small firings end as one long one does, and the sand adds up all the way" {
  var hurried = Kiln(star, :wedge), slow = Kiln(star, :wedge)
  var picture = slow.fire(1), steps = 1
  while not picture.is_at_rest {
    expect picture.poured == picture.remaining + picture.lost
    picture = slow.fire(1)
    steps += 1
  }

  expect steps > 10 and picture == hurried.fire(1_000_000)
}

test "the long way ends in the same picture, though it passes through others" (seed: u32) {
  var quick = Kiln(star, :wedge), long = Kiln(star, :shuffled(seed))
  expect long.fire(1) != quick.fire(1)
  expect long.fire(1_000_000) == quick.fire(1_000_000)
}

test "the cells that are computed are one half of a mirrored design, and its axis" {
  var kiln = Kiln(star, :wedge)
  picture = kiln.fire(1)
  for cell, is_computed in kiln.folding().is_computed {
    is_left = star.lattice.position_of(picture.grid.point_of(cell)).x <= 0.0
    expect is_computed == (picture.is_inside[cell] and is_left)
  }

  expect Kiln(star, :shuffled(1)).folding().is_computed == picture.is_inside
}

test "the long way's order comes from its seed, and is new at each firing" (seed: u32) {
  var one = Kiln(star, :shuffled(seed)), twin = Kiln(star, :shuffled(seed))
  var other = Kiln(star, :shuffled(seed +% 1))
  picture = one.fire(1)
  expect picture == twin.fire(1) and picture != other.fire(1)

  // In a random order, a cell comes before the next one about half of the time.
  first = copy one.order
  rises = List.filled_by(first.size - 1, i => first[i] < first[i + 1]).count(it => it)
  expect first.size / 3 < rises < 2 * first.size / 3
  _ = one.fire(1)
  expect one.order != first
}

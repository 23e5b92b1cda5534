import ./design { Heap }

const star = Design {
  lattice: :hexagonal,
  outline: :hexagram,
  radius: 12,
  depth: 3,
  heaps: [Heap { x: 2, y: 1, grains: 900, repeat: :mirror }],
}

test "many small firings end as one long one does, and the sand adds up all the way" {
  var hurried = Kiln(star), slow = Kiln(star)
  var picture = slow.fire(1), steps = 1
  while not picture.is_at_rest {
    expect picture.poured == picture.remaining + picture.lost
    picture = slow.fire(1)
    steps += 1
  }

  expect steps > 10 and picture == hurried.fire(1_000_000)
}

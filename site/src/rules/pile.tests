import random
import ./design { Depth, Design, Heap, Repeat }
import ./lattice { Lattice, Point }
import ./outline { Outline }
import ./tray { Tray }

type Offset = Int where -8 <= it <= 8
type Handful = Int where 1 <= it <= 120

fn settled(take wedge: Wedge) -> Picture {
  numbers = List.filled_by(wedge.members.size, number => Size(number))
  var pile = Pile(wedge)
  while pile.sweep(numbers) {}
  pile.picture()
}

// The rule as the brief gives it, one toppling at a time in a random order. It finds neighbors by
// their distance, and knows nothing of grids, tallies or wedges.
fn topple_by_hand(design: Design, seed: Int) -> Map<Point, Int> {
  var steps = List<Point>(), sand = Map<Point, Int>(), rng = random.new(seed)
  for y in -12..=12 {
    for x in -12..=12 {
      position = design.lattice.position_of(Point { x, y })
      if position.x.hypot(position.y).is_near(1.0, 0.01) { steps.push(Point { x, y }) }
      if design.covers(Point { x, y }) { sand[Point { x, y }] = design.depth }
    }
  }

  for pour in design.pours() {
    if edit sand.get(pour.point) is some(grains) { grains += pour.grains }
  }

  loop {
    var full = sand.keys().filter(point => (sand.get(point) else 0) >= steps.size)
    if full.is_empty() { return sand }
    rng.shuffle(edit full)
    for point in full[..1 + rng.below(full.size)] {
      sand.get_or_insert(point, 0) -= steps.size
      for step in steps {
        neighbor = Point { x: point.x + step.x, y: point.y + step.y }
        if edit sand.get(neighbor) is some(grains) { grains += 1 }
      }
    }
  }
}

test "the wedge settles as sand does by hand" (
  lattice: Lattice,
  outline: Outline,
  depth: Depth,
  places: [(Offset, Offset, Handful, Repeat); 2],
  seed: Int,
) {
  set_time_limit(120s)
  heaps = places.map(((x, y, grains, repeat)) => Heap { x, y, grains, repeat })
  design = Design { lattice, outline, radius: 5, depth, heaps }
  picture = settled(Wedge.narrowest(Tray(design)))
  by_hand = topple_by_hand(design, seed)

  expect picture.is_at_rest and picture.is_inside.count(it => it) == by_hand.size
  expect by_hand.all((point, grains) => picture.at(point) == grains)
  expect picture.remaining == by_hand.values().sum()
}

test "sixteen grains make the pattern that's worked out on paper" {
  heaps = [Heap { x: 0, y: 0, grains: 16 }]
  design = Design { lattice: :square, outline: :square, radius: 5, depth: 0, heaps }
  picture = settled(Wedge.narrowest(Tray(design)))
  rows = List.filled_by(5, y => {
    List.filled_by(5, x => "{picture.at(Point { x: x - 2, y: y - 2 }) else -1}").join("")
  })

  expect rows == ["00100", "02120", "11011", "02120", "00100"]
}

test "every outline settles the same in a wedge as on the whole grid" {
  tray = Tray(Design {
    lattice: each(:square, :hexagonal),
    outline: Outline.all[each(0..Outline.all.size)],
    radius: 12,
    depth: 2,
    heaps: [Heap { x: 3, y: 1, grains: 200, repeat: each(:mirror, :ring, :kaleidoscope) }],
  })

  expect settled(Wedge.narrowest(tray)) == settled(Wedge.whole(tray))
}

// Medallions to start from: some chosen by hand, and any number made up on the spot.
import random { Rng }
import ./design { Depth, Design, Grains, Heap, Radius, max_grains }
import ./enamel { Palette }
import ./lattice { Lattice, Point, Position }
import ./outline { Outline }
import ./piece { Finish, Piece }

pub table Example | label: Str | lattice: Lattice | outline: Outline | radius: Radius | depth: Depth
    | palette: Palette | finish: Finish {
  rose_window | "Rose window" | :hexagonal | :rosette    | 90  | 3 | :lapis   | :smooth
  moth        | "Moth"        | :square    | :square     | 80  | 4 | :peacock | :smooth
  lotus       | "Lotus"       | :hexagonal | :circle     | 90  | 3 | :garnet  | :smooth
  carpet      | "Carpet"      | :square    | :octagram   | 90  | 4 | :ember   | :smooth
  snowflake   | "Snowflake"   | :hexagonal | :hexagram   | 100 | 3 | :delft   | :smooth
  whirlpool   | "Whirlpool"   | :hexagonal | :circle     | 90  | 3 | :iris    | :smooth
  pendant     | "Pendant"     | :square    | :quatrefoil | 24  | 2 | :jade    | :cloisonne
  brooch      | "Brooch"      | :hexagonal | :hexagon    | 18  | 3 | :lapis   | :beads
}

pub fn Example.piece(self) -> Piece {
  (lattice, outline, radius, depth) = (@lattice, @outline, @radius, @depth)
  design = Design { lattice, outline, radius, depth, heaps: @heaps() }
  Piece { design, enamel: @palette.enamel(), finish: @finish }
}

pub fn is_example(piece: Piece) -> Bool { Example.all.any(example => example.piece() == piece) }

fn Example.heaps(self) -> List<Heap> {
  match self {
    :rose_window => [middle(12_000), Heap { x: 31, y: 31, grains: 1500, repeat: :ring }]
    :moth => [middle(3000)]
    :lotus => [middle(28_000)]
    :carpet => [middle(2500)]
    :snowflake => [middle(9000), Heap { x: 36, y: 36, grains: 700, repeat: :ring }]
    :whirlpool => [middle(5000), Heap { x: 42, y: 16, grains: 2200, repeat: :ring }]
    :pendant => [middle(900)]
    :brooch => [middle(900)]
  }
}

fn middle(grains: Grains) -> Heap { Heap { x: 0, y: 0, grains } }

// Most random designs are noise. This keeps to the depths that leave broad patches, to outlines
// that suit the lattice, and to about as much sand as the tray can hold.
pub fn surprise(seed: u32, radius: Radius, finish: Finish) -> Piece {
  var rng = random.new(seed)
  lattice = pick(edit rng, Lattice.all)
  (outline, depth) = if lattice is :square {
    (pick(edit rng, square_outlines), pick(edit rng, [1, 2, 2, 3, 4]))
  } else {
    (pick(edit rng, hexagonal_outlines), pick(edit rng, [3, 3, 3, 4, 5]))
  }

  // A background that's nearly full has little room for more.
  fullness = F64(depth) / F64(lattice.neighbor_count)
  room = F64(radius * radius)
    * if fullness < 0.3 { 4.0 } else if fullness < 0.6 { 2.0 } else { 0.3 }
  var heaps = [middle(share_of(room, 0.3 + 0.7 * rng.float()))].list()
  for _ in 0..pick(edit rng, [1, 1, 2]) {
    heaps.push(ring(edit rng, lattice, radius, share_of(room, 0.02 + 0.08 * rng.float())))
  }

  enamel = pick(edit rng, Palette.all).enamel()
  Piece { design: Design { lattice, outline, radius, depth, heaps }, enamel, finish }
}

const square_outlines: List<Outline> = [
  :circle, :square, :diamond, :octagon, :octagram, :quatrefoil,
]

const hexagonal_outlines: List<Outline> = [:circle, :hexagon, :hexagram, :rosette]

// A ring of heaps on mirror lines, near enough to the middle to be inside any of those outlines.
fn ring(edit rng: Rng, lattice: Lattice, radius: Radius, grains: Grains) -> Heap {
  step = Point { x: 1, y: rng.below(2) }
  step_length = lattice.position_of(step).distance_to(Position { x: 0.0, y: 0.0 })
  steps = (F64(radius) * (0.3 + 0.27 * rng.float()) / step_length).to_int_clamped()
  Heap { x: step.x * steps, y: step.y * steps, grains, repeat: :ring }
}

fn share_of(room: F64, share: F64) -> Grains { (room * share).to_int_clamped(1, max_grains) }

fn pick<T: Copy>(edit rng: Rng, choices: [T]) -> T { choices[rng.below(choices.size)] }

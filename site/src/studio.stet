// The medallion that's being worked on.
import ./rules/design { Design, Heap }
import ./rules/enamel { Enamel }

pub var design = Design {
  lattice: :hexagonal,
  outline: :rosette,
  radius: 90,
  depth: 2,
  heaps: [Heap { x: 0, y: 0, grains: 40_000 }],
}

pub var enamel = Enamel.of([0x12306b, 0x1f8a9e, 0xf3e9d2, 0xe0a63c, 0xb5332e, 0x14141f])

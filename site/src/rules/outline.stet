// The shapes that a medallion can have. Sand that topples past one is lost.
import json { Json }
import math { pi, tau }
import ./lattice { Position }

pub table Outline | label: Str {
  circle          | "Circle"
  square          | "Square"
  diamond         | "Diamond"
  triangle        | "Triangle"
  hexagon         | "Hexagon"
  octagon         | "Octagon"
  hexagram        | "Six-pointed star"
  octagram        | "Eight-pointed star"
  quatrefoil      | "Quatrefoil"
  rosette         | "Rosette"
}

pub Outline is Json

// A cell exactly on the edge is inside. Without this slack, rounding could keep such a cell and
// drop its mirror image.
const slack = 1e-7

// Whether the position is within the outline, when that's `radius` from its middle to its far side.
pub fn Outline.covers(self, position: Position, radius: F64) -> Bool {
  position.x.hypot(position.y) <= radius * @extent(position.x.atan2(-position.y)) + slack
}

// Positions round the edge, clockwise from the top. There's one at every corner.
pub fn Outline.edge(self, radius: F64) -> List<Position> {
  List.filled_by(240, step => {
    angle = tau * F64(step) / 240.0
    distance = radius * @extent(angle)
    Position { x: distance * angle.sin(), y: -distance * angle.cos() }
  })
}

// The distance from the middle to the edge, at an angle clockwise from the top. Every outline just
// fits in the square from -1 to 1.
fn Outline.extent(self, angle: F64) -> F64 {
  match self {
    :circle => 1.0
    :square => polygon(4, angle + pi / 4.0) / (pi / 4.0).cos()
    :diamond => polygon(4, angle)
    :triangle => polygon(3, angle)
    :hexagon => polygon(6, angle + pi / 6.0)
    :octagon => polygon(8, angle + pi / 8.0) / (pi / 8.0).cos()
    :hexagram => max(polygon(3, angle), polygon(3, angle + pi))
    :octagram => max(polygon(4, angle), polygon(4, angle + pi / 4.0))
    :quatrefoil => flower(4, angle, petal_radius: 0.52)
    :rosette => flower(6, angle, petal_radius: 0.4)
  }
}

// The extent of a regular polygon with a corner at the top.
fn polygon(sides: Int, angle: F64) -> F64 {
  half_side = pi / F64(sides)
  half_side.cos() / (angle.floor_mod(2.0 * half_side) - half_side).cos()
}

// The extent of a ring of round petals, with one at the top.
fn flower(petals: Int, angle: F64, petal_radius: F64) -> F64 {
  half_petal = pi / F64(petals)
  from_tip = (angle + half_petal).floor_mod(2.0 * half_petal) - half_petal
  along = (1.0 - petal_radius) * from_tip.cos()
  aside = (1.0 - petal_radius) * from_tip.sin()
  along + (petal_radius * petal_radius - aside * aside).sqrt()
}

// How a medallion is laid out on its canvas.
import ../rules/design { Design }
import ../rules/lattice { Lattice, Position }

// Cells are a whole number of pixels each way, or their sizes would alternate and make false
// stripes. That leaves the canvas not quite square, and it's stretched to fit where it's shown.
pub data Frame { cell_width: Int, row_height: Int, width: Int, height: Int }

// A frame that's at least `side` pixels across.
pub fn Frame.new(design: Design, side: Int) -> Frame {
  half = half_span(design)
  cell_width = 2 * (F64(side) / (4.0 * half)).ceil().to_int_clamped()
  row_height = (F64(cell_width) * design.lattice.row_height()).round().to_int_clamped()
  rows = half / design.lattice.row_height()
  width = 2 * (half * F64(cell_width)).round().to_int_clamped()
  height = 2 * (rows * F64(row_height)).round().to_int_clamped()
  Frame { cell_width, row_height, width, height }
}

// The pixels that go down the canvas for every `cell_width` that go across.
pub fn Frame.cell_height(self, lattice: Lattice) -> F64 { F64(@row_height) / lattice.row_height() }

// The width of the metal rim, in cells.
pub fn rim_width(design: Design) -> F64 { 0.2 + 0.025 * F64(design.radius) }

// The inner edge of the rim. Cells stick out past the outline, so this is a little larger.
pub fn rim_edge(design: Design) -> List<Position> {
  nearest = design.outline.edge(1.0).map(position => position.x.hypot(position.y)).min() else 1.0
  design.outline.edge(design.extent() + 0.72 / nearest)
}

// How many cells there are from the middle of the canvas to its side.
pub fn half_span(design: Design) -> F64 { F64(design.radius) + 1.5 + 1.3 * rim_width(design) }

// A pin on each heap, by which it's dragged about the medallion.
import browser
import page
import ../heaps
import ../paint/frame { half_span }
import ../rules/design { Heap }
import ../rules/editing
import ../rules/lattice { Point, Position }
import ../studio

// In pixels on the screen: how far a press can slip and still be a click, and how strongly mirror
// lines attract a heap.
const slip = 4.0
const pull = 7.0

// Where on the screen a pointer went down.
pub data Press { id: Int, x: F64, y: F64 }

// A press can lead to another heap's fields being shown, and a field that's taken away never
// reports what was typed in it. So a press starts by leaving the field, and chooses no heap yet.
pub fn Press.begin(event: PointerEvent) -> Press {
  if document.active_element is some(focused) { focused.blur() }
  Press { id: event.id, x: event.client_x, y: event.client_y }
}

pub fn Press.has_slipped(self, event: PointerEvent) -> Bool {
  (event.client_x - @x).hypot(event.client_y - @y) > slip
}

// The cell that a pointer is over, or the nearest one on the canvas.
pub fn point_under(event: PointerEvent) -> Point? {
  box = try page.rect("#medallion")
  half = half_span(studio.design)
  cells_a_pixel = 2.0 * half / box.width
  x = ((event.client_x - box.x) * cells_a_pixel - half).clamp(-half, half)
  y = ((event.client_y - box.y) * cells_a_pixel - half).clamp(-half, half)
  reach = if event.shift { 0.0 } else { pull * cells_a_pixel }
  editing.snapped(studio.design.lattice, Position { x, y }, reach)
}

// Where a cell is on the canvas, as percentages from its top left corner.
fn place_of(point: Point) -> Position {
  half = half_span(studio.design)
  position = studio.design.lattice.position_of(point)
  Position { x: 50.0 + 50.0 * position.x / half, y: 50.0 + 50.0 * position.y / half }
}

pub view Pins() {
  if heaps.in_hand is some(heap) {
    for i, point in heap.points(studio.design.lattice) key i {
      place = place_of(point)
      if i > 0 and 0.0 <= place.x <= 100.0 and 0.0 <= place.y <= 100.0 {
        <span class="echo" style.left="{place.x}%" style.top="{place.y}%"></span>
      }
    }
  }

  // The pin of a heap that's off the canvas waits at its side, so that it can be dragged back.
  for index, heap in studio.design.heaps key index {
    place = place_of(heap.point())
    <Pin
      index={index}
      heap={heap}
      style.left="{place.x.clamp(2.0, 98.0)}%"
      style.top="{place.y.clamp(2.0, 98.0)}%"
    />
  }
}

view Pin(index: Int, heap: Heap, ...button) {
  var grip: Press? = none
  var is_dragged = false

  fn grab(event: PointerEvent) {
    event.stop_propagation()  // The zooming frame would take this for the start of a pan.
    if event.button != 0 or @grip is not none { return }
    @grip = Press.begin(event)
  }

  fn drag(event: PointerEvent) {
    press = @grip else return
    if press.id != event.id or not (@is_dragged or press.has_slipped(event)) { return }
    @is_dragged = true
    heaps.select(index)
    heaps.adjust(editing.moved(heap, point_under(event) else return))
  }

  fn let_go(keeps: Bool) {
    if @is_dragged and keeps { studio.finish() }
    if @is_dragged and not keeps { studio.abandon() }
    (@grip, @is_dragged) = (none, false)
  }

  fn press_key(event: KeyEvent) {
    if event.alt or event.ctrl or event.meta { return }
    match event.key {
      "ArrowLeft" => nudge(-1, 0)
      "ArrowRight" => nudge(1, 0)
      "ArrowUp" => nudge(0, -1)
      "ArrowDown" => nudge(0, 1)
      "Delete" | "Backspace" => if @grip is none { remove() }
      "Escape" => let_go(false)
      else => return
    }

    event.prevent_default()
    event.stop_propagation()
  }

  fn remove() {
    heaps.select(index)
    heaps.remove()
  }

  fn nudge(across: Int, down: Int) {
    heaps.select(index)
    heaps.change(editing.moved(heap, heap.point().plus(Point { x: across, y: down })))
  }

  <button
    class="plain pin"
    aria-label="Pin of heap {index + 1}"
    aria-pressed={index == heaps.selected}
    on.click={heaps.select(index)}
    on.pointerdown={grab(event)}
    on.pointermove={drag(event)}
    on.pointerup={let_go(true)}
    on.pointercancel={let_go(false)}
    on.keydown={press_key(event)}
    ...
  >
    "{index + 1}"
  </button>
}

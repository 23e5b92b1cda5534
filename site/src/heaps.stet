// Which heap is in hand, and the changes that can be made to it.
import widgets/toasts
import ./rules/design { Design, Heap, max_heaps }
import ./rules/editing
import ./rules/lattice { Point }
import ./studio

var chosen = 0

// An undo can take the chosen heap away, and then the last one is selected.
pub live selected = min(@chosen, studio.design.heaps.size - 1)
pub live in_hand: Heap? = studio.design.heaps.get(@selected)
pub live is_full = studio.design.heaps.size == max_heaps

pub fn select(index: Int) { @chosen = index }

// A new heap is repeated all round, so that it keeps whatever symmetry the design has.
// If the cell has a heap already, that one is taken up, since a second pin would hide it.
pub fn add(point: Point) {
  if studio.design.heaps.find_where(heap => heap.point() == point) is some(index) {
    @chosen = index
    return
  }

  if @is_full {
    toasts.show("There's room for {max_heaps} heaps. Remove one to pour another.")
    return
  }

  var next = copy studio.design
  grains = next.radius * next.radius / 10
  next.heaps.push(editing.moved(Heap { x: 0, y: 0, grains, repeat: :kaleidoscope }, point))
  studio.change_design(next)
  @chosen = next.heaps.size - 1
}

pub fn remove() {
  if @in_hand is none { return }
  var next = copy studio.design
  _ = next.heaps.remove(@selected)
  studio.change_design(next)
}

// Replaces the heap in hand, as part of a gesture.
pub fn adjust(heap: Heap) {
  if @in_hand is none { return }
  var next = copy studio.design
  next.heaps[@selected] = heap
  studio.adjust_design(next)
}

pub fn change(heap: Heap) {
  studio.finish()
  adjust(heap)
  studio.finish()
}

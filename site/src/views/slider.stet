// A slider, each use of which is one gesture and so one step to undo.
//
// A browser moves the knob as soon as a finger lands, before it knows whether that finger will
// scroll the page, and may go on moving it while the page scrolls. So an input event counts or not
// by what came before it. These are the orders that events come in, with each grip in brackets:
//
//   a key     input [direct], change
//   a mouse   pointerdown [idle], input [direct], pointerup [idle], change
//   a finger  pointerdown [landed], input, and then one of these:
//     a tap     pointerup [idle], touchend, change
//     a drag    pointermove [moved], input [dragging], pointerup [idle], touchend, change
//     a scroll  pointermove [moved], perhaps input [dragging], pointercancel [scrolling],
//               perhaps more input, touchend [idle]
//
// A slider that's let go where it began sends no change, so the gesture also ends with the pointer
// or the focus.
import ../studio

// What's working the slider. A pen counts as a finger. `tap` is where a finger put the knob by
// landing, which only counts if it's lifted without dragging the knob further.
type Grip = idle | direct | landed(tap: Int?) | moved(tap: Int?) | dragging | scrolling

fn Grip.tap(self) -> Int? {
  if self is :landed(tap) | :moved(tap) { tap } else { none }
}

pub view Slider(label: Str, reading: Str, least: Int, most: Int, amount: Int, on.slide: Int) {
  var grip = Grip.idle

  fn grab(event: PointerEvent) {
    @grip = if event.touch or event.pen { :landed(@grip.tap()) } else { :idle }
  }

  fn slide(to: Int) {
    @grip = match @grip {
      :idle | :direct => :direct
      :landed(_) => :landed(to)
      :moved(_) | :dragging => :dragging
      :scrolling => :scrolling
    }

    if @grip is :direct | :dragging { on.slide(to) }
  }

  fn let_go() {
    if @grip.tap() is some(to) { on.slide(to) }
    @grip = :idle
    studio.finish()
  }

  fn give_way() {
    if @grip is :direct | :dragging { studio.abandon() }
    @grip = if @grip is :idle | :direct { :idle } else { :scrolling }
  }

  // On the input, this handler would have Stet capture the pointer, which is the browser's to drag.
  <label class="slider" on.pointermove={if @grip is :landed(tap) { @grip = :moved(tap) }}>
    <span>{label}</span>
    <span class="reading" aria-hidden="true">{reading}</span>
    <input
      type="range"
      aria-label={label}
      aria-valuetext={reading}
      min={least}
      max={most}
      value={amount}
      on.pointerdown={grab(event)}
      on.input={slide(value)}
      on.change={studio.finish()}
      on.pointerup={let_go()}
      on.pointercancel={give_way()}
      on.touchend={@grip = :idle}
      on.touchcancel={@grip = :idle}
      on.blur={studio.finish()}
    />
  </label>
}

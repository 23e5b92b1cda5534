import ../studio

// A browser moves the knob as soon as a finger lands, before it knows whether that finger will
// scroll the page, and may go on moving it while the page scrolls.
type Finger = away | landed | moving | scrolling

// Sliding is one gesture. A slider that's let go where it began sends no change, so the gesture
// also ends with the pointer or the focus.
pub view Slider(label: Str, reading: Str, least: Int, most: Int, amount: Int, on.slide: Int) {
  var finger = Finger.away
  var has_slid = false

  // Where the finger landed, which only counts if it's lifted there.
  var tapped: Int? = none

  fn grab(event: PointerEvent) {
    @finger = if event.touch or event.pen { :landed } else { :away }
    @has_slid = false
  }

  fn slide(to: Int) {
    @tapped = if @finger is :landed { to } else { none }
    if @finger is :landed | :scrolling { return }
    @has_slid = true
    on.slide(to)
  }

  fn let_go() {
    @finger = :away
    if @tapped.take() is some(to) { on.slide(to) }
    studio.finish()
  }

  fn give_way() {
    if @has_slid { studio.abandon() }
    if @finger is not :away { @finger = :scrolling }
    @tapped = none
  }

  // On the input, this handler would have Stet capture the pointer, which is the browser's to drag.
  <label class="slider" on.pointermove={if @finger is :landed { @finger = :moving }}>
    <span>{label}</span>
    <span class="reading" aria-hidden="true">{reading}</span>
    <input
      type="range"
      aria-label={label}
      aria-valuetext={reading}
      min={least}
      max={most}
      value={amount}
      on.pointerdown={grab(event)}
      on.input={slide(value)}
      on.change={studio.finish()}
      on.pointerup={let_go()}
      on.pointercancel={give_way()}
      on.touchend={@finger = :away}
      on.touchcancel={@finger = :away}
      on.blur={studio.finish()}
    />
  </label>
}

import ../studio

// Sliding is one gesture. A slider that's let go where it began sends no change, so the gesture
// also ends with the pointer or the focus.
pub view Slider(label: Str, reading: Str, least: Int, most: Int, amount: Int, on.slide: Int) {
  <label class="slider">
    <span>{label}</span>
    <span class="reading" aria-hidden="true">{reading}</span>
    <input
      type="range"
      aria-label={label}
      aria-valuetext={reading}
      min={least}
      max={most}
      value={amount}
      on.input={on.slide(value)}
      on.change={studio.finish()}
      on.pointerup={studio.finish()}
      on.blur={studio.finish()}
    />
  </label>
}

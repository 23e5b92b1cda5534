// A row of buttons for one choice, with the chosen one pressed.

pub view Choices<T: Equal + Copy + Owned>(
  label: Str,
  choices: [T],
  chosen: T,
  caption: fn(T) -> Text,
  on.choose: T,
  is_disabled: Bool = false,
  ...div,
) {
  <div class="segmented" role="group" aria-label={label} ...>
    for i, choice in choices key i {
      <button aria-pressed={choice == chosen} disabled={is_disabled} on.click={on.choose(choice)}>
        {caption(choice)}
      </button>
    }
  </div>
}

// How much of the medallion had to be computed, and a way to see that the shortcut is sound.
import ../firing
import ../rules/kiln { Folding }

pub view SymmetryPanel(folds: Folding, cell_count: Int, edit shows_wedge: Bool) {
  <section class="symmetry" aria-labelledby="symmetry">
    <h2 id="symmetry">"Symmetry"</h2>
    <p class="folds">{describe(folds, cell_count)}</p>
    <label>
      <input type="checkbox" role="switch" checked={edit @shows_wedge}/>"Show the computed cells"
    </label>
    <button disabled={not firing.is_finished} on.click={firing.fire_the_long_way()}>
      "Topple again in a random order"
    </button>
    <p class="verdict" role="status">
      if firing.verdict is some(found) {
        <span class={if found.is_identical() { "success" } else { "danger" }}>
          {found.in_words()}
        </span>
      }
    </p>
  </section>
}

fn describe(folds: Folding, cell_count: Int) -> Text {
  all = cell_count.with_commas()
  if folds.symmetries.is_empty() {
    return "All {all} cells are toppled, in a random order and with no wedge."
  }

  mirrors = folds.symmetries.count(symmetry => symmetry.is_flipped)
  turns = folds.symmetries.size - mirrors
  if folds.symmetries.size == 1 {
    return "The heaps, outline and grid share no symmetry, so all {all} cells are toppled."
  }

  var shared = List<Text>()
  if turns > 1 { shared.push("{turns}-fold rotation") }
  if mirrors > 0 {
    shared.push(mirrors.with_noun("mirror line", "mirror lines"))
  }

  computed = folds.is_computed.count(it => it).with_commas()
  "The heaps, outline and grid share {shared.join(" and ")}, so a wedge of {computed} cells topples for all {all}."
}

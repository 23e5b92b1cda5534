// The list of heaps, and the controls for the one in hand.
import icons { Icon }
import ../heaps
import ../rules/design { Grains, Heap, Repeat, max_grains }
import ../rules/editing
import ../studio
import ./slider { Slider }

// The slider's steps grow, since ten more grains matter to a small heap and not to a large one.
const notches = round_amounts()

pub view HeapPanel() {
  <section class="heaps" aria-labelledby="heaps" tabindex="-1">
    <header>
      <h2 id="heaps">"Heaps"</h2>
      <button
        class="small"
        disabled={heaps.is_full}
        on.click={heaps.add(editing.free_point(studio.layout))}
      >
        <Icon name={icons.plus}/>"Add a heap"
      </button>
    </header>
    if heaps.in_hand is some(heap) {
      <div class="chips" role="group" aria-label="Heap to change">
        for index in 0..studio.layout.heaps.size {
          <button
            class="plain"
            aria-label="Heap {index + 1}"
            aria-pressed={index == heaps.selected}
            on.click={heaps.select(index)}
          >
            "{index + 1}"
          </button>
        }
      </div>
      <HeapFields heap={heap} key={heaps.selected}/>
      <footer>
        <p class="summary">{summary(heap)}</p>
        <button
          class="ghost icon"
          aria-label="Remove this heap"
          data-tip="Remove this heap"
          on.click={heaps.remove()}
        >
          <Icon name={icons.trash_2}/>
        </button>
      </footer>
    } else {
      <p>
        "There are no heaps. Add one, or make the background "
        "{studio.layout.lattice.neighbor_count} or more deep, "
        "and it will topple by itself."
      </p>
    }
  </section>
}

view HeapFields(heap: Heap) {
  <Slider
    label="Heap size"
    reading={heap.grains.with_noun("grain", "grains")}
    least={0}
    most={notches.size - 1}
    amount={notches.partition_point(grains => grains < heap.grains)}
    on.slide={heaps.adjust(Heap { ..heap, grains: notches[value] })}
  />
  <div class="fields">
    <label>
      "Grains"
      <input
        inputmode="numeric"
        value={heap.grains}
        on.change={heaps.change(Heap { ..heap, grains: value })}
      />
    </label>
    <label>
      "Across"
      <input type="number" value={heap.x} on.change={heaps.change(Heap { ..heap, x: value })}/>
    </label>
    <label>
      if studio.layout.lattice is :square { "Down" } else { "Down-right" }
      <input type="number" value={heap.y} on.change={heaps.change(Heap { ..heap, y: value })}/>
    </label>
  </div>
  <div class="segmented" role="group" aria-label="Repeat">
    for choice in Repeat.all {
      <button
        aria-pressed={heap.repeat == choice}
        on.click={heaps.change(Heap { ..heap, repeat: choice })}
      >
        {choice.label}
      </button>
    }
  </div>
}

fn summary(heap: Heap) -> Text {
  points = heap.points(studio.layout.lattice)
  missed = points.count(point => not studio.layout.covers(point))
  total = (points.size * heap.grains).with_noun("grain", "grains")
  poured = "{total} on {points.size.with_noun("cell", "cells")}."
  if missed == 0 { return poured }
  wasted = (missed * heap.grains).with_commas()
  "{poured} With {missed} outside the rim, {wasted} will be lost at once."
}

// Every number up to 20, then 22, 24 and so on to 50, then 55, 60 and so on to 100, and then the
// same again ten times as large.
fn round_amounts() -> List<Grains> {
  var amounts = List<Grains>(), grains = 1, unit = 1
  while grains <= max_grains {
    amounts.push(grains)
    if grains == 100 * unit { unit *= 10 }
    grains += unit * if grains < 20 * unit { 1 } else if grains < 50 * unit { 2 } else { 5 }
  }

  amounts
}

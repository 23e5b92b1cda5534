// The list of heaps, and the controls for the one in hand.
import icons { Icon }
import widgets/toasts
import ../heaps
import ../rules/design { Coordinate, Grains, Heap, Repeat, max_coordinate, max_grains }
import ../rules/editing
import ../rules/typing { whole_number }
import ../studio
import ./choices { Choices }
import ./slider { Slider }

// The slider's steps grow, since ten more grains matter to a small heap and not to a large one.
const notches = round_amounts()

pub view HeapPanel() {
  <section class="heaps" aria-labelledby="heaps" tabindex="-1">
    <header>
      <h2 id="heaps">"Heaps"</h2>
      <button
        class="small"
        disabled={heaps.is_full}
        on.click={heaps.add(editing.free_point(studio.design))}
      >
        <Icon name={icons.plus}/>"Add a heap"
      </button>
    </header>
    if heaps.in_hand is some(heap) {
      <div class="chips" role="group" aria-label="Heap to change">
        for index in 0..studio.design.heaps.size {
          <button
            class="plain"
            aria-label="Heap {index + 1}"
            aria-pressed={index == heaps.selected}
            on.click={heaps.select(index)}
          >
            "{index + 1}"
          </button>
        }
      </div>
      <HeapFields heap={heap} key={heaps.selected}/>
      <footer>
        <p class="summary">{summary(heap)}</p>
        <button
          class="ghost icon"
          aria-label="Remove this heap"
          data-tip="Remove this heap"
          on.click={heaps.remove()}
        >
          <Icon name={icons.trash_2}/>
        </button>
      </footer>
    } else {
      <p>
        "There are no heaps. Add one, or make the background "
        "{studio.design.lattice.neighbor_count} or more deep, "
        "and it will topple by itself."
      </p>
    }
  </section>
}

view HeapFields(heap: Heap) {
  <Slider
    label="Heap size"
    reading={heap.grains.with_noun("grain", "grains")}
    least={0}
    most={notches.size - 1}
    amount={notches.partition_point(grains => grains < heap.grains)}
    on.slide={heaps.adjust(Heap { ..heap, grains: notches[value] })}
  />
  <div class="fields">
    <GrainsField grains={heap.grains} on.enter={heaps.change(Heap { ..heap, grains: value })}/>
    <PlaceField label="Across" place={heap.x} on.enter={heaps.change(Heap { ..heap, x: value })}/>
    <PlaceField
      label={if studio.design.lattice is :square { "Down" } else { "Down-right" }}
      place={heap.y}
      on.enter={heaps.change(Heap { ..heap, y: value })}
    />
  </div>
  <Choices
    label="Repeat"
    choices={Repeat.all}
    chosen={heap.repeat}
    caption={choice => choice.label}
    on.choose={heaps.change(Heap { ..heap, repeat: value })}
  />
}

// These two fields hold text. One that held a number would be refused by Stet, in its own words.
view GrainsField(grains: Grains, on.enter: Grains) {
  fn enter(typed: Str) {
    if whole_number(typed) is some(number) and Grains.of(number) is some(allowed) {
      on.enter(allowed)
    } else {
      toasts.show("Grains: Pour from 1 to {max_grains.with_commas()} grains.", kind: :error)
    }
  }

  <label>"Grains" <input inputmode="numeric" value="{grains}" on.change={enter(value)}/></label>
}

view PlaceField(label: Str, place: Coordinate, on.enter: Coordinate) {
  fn enter(typed: Str) {
    if whole_number(typed) is some(number) and Coordinate.of(number) is some(allowed) {
      on.enter(allowed)
    } else {
      toasts.show("{label}: Choose from {-max_coordinate} to {max_coordinate}.", kind: :error)
    }
  }

  <label>
    {label}
    <input
      type="number"
      min={-max_coordinate}
      max={max_coordinate}
      value="{place}"
      on.change={enter(value)}
    />
  </label>
}

fn summary(heap: Heap) -> Text {
  points = heap.points(studio.design.lattice)
  missed = points.count(point => not studio.design.covers(point))
  total = (points.size * heap.grains).with_noun("grain", "grains")
  poured = "{total} on {points.size.with_noun("cell", "cells")}."
  if missed == 0 { return poured }
  wasted = (missed * heap.grains).with_commas()
  "{poured} With {missed} outside the rim, {wasted} will be lost at once."
}

// Every number up to 20, then 22, 24 and so on to 50, then 55, 60 and so on to 100, and then the
// same again ten times as large.
fn round_amounts() -> List<Grains> {
  var amounts = List<Grains>(), grains = 1, unit = 1
  while grains <= max_grains {
    amounts.push(grains)
    if grains == 100 * unit { unit *= 10 }
    grains += unit * if grains < 20 * unit { 1 } else if grains < 50 * unit { 2 } else { 5 }
  }

  amounts
}

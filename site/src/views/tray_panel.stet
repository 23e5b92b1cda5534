// The controls for the grid, the outline, the size and the background.
import ../rules/design { Design, max_depth, max_radius, min_radius }
import ../rules/editing
import ../rules/lattice { Lattice }
import ../rules/outline { Outline }
import ../studio
import ./choices { Choices }
import ./slider { Slider }

pub view TrayPanel() {
  var scales_heaps = true

  fn resize(radius: Int) {
    if @scales_heaps {
      studio.resize_with_heaps(radius)
    } else {
      studio.adjust_design(Design { ..studio.design, radius })
    }
  }

  <section class="tray" aria-labelledby="tray">
    <h2 id="tray">"Tray"</h2>
    <Choices
      label="Grid"
      choices={Lattice.all}
      chosen={studio.design.lattice}
      caption={choice => "{choice.label} grid"}
      on.choose={studio.change_design(editing.on_lattice(studio.design, value))}
    />
    <div class="outlines" role="group" aria-label="Outline">
      for choice in Outline.all { <OutlineButton shape={choice}/> }
    </div>
    <Slider
      label="Background depth"
      reading={"{studio.design.depth.with_noun("grain", "grains")} a cell"}
      least={0}
      most={max_depth}
      amount={studio.design.depth}
      on.slide={studio.adjust_design(Design { ..studio.design, depth: value })}
    />
    <Slider
      label="Size"
      reading="{studio.design.radius} cells to the rim"
      least={min_radius}
      most={max_radius}
      amount={studio.design.radius}
      on.slide={resize(value)}
    />
    <label><input type="checkbox" checked={edit @scales_heaps}/>"Scale the heaps with it"</label>
  </section>
}

view OutlineButton(shape: Outline) {
  live corners = shape.edge(10.0).map(it => "{it.x.to_fixed(2)},{it.y.to_fixed(2)}").join(" ")

  <button
    class="plain"
    aria-label={shape.label}
    data-tip={shape.label}
    aria-pressed={studio.design.outline == shape}
    on.click={studio.change_design(Design { ..studio.design, outline: shape })}
  >
    <svg viewBox="-11 -11 22 22" aria-hidden="true"><polygon points={@corners}/></svg>
  </button>
}

// The palettes, and a color to choose for each number of leftover grains.
import colors
import ../firing
import ../rules/enamel { Palette, hex_code, is_light }
import ../rules/piece { Finish, Piece }
import ../studio
import ./choices { Choices }

pub view EnamelPanel() {
  <section aria-labelledby="enamel">
    <h2 id="enamel">"Enamel"</h2>
    <div class="palettes" role="group" aria-label="Palette">
      for choice in Palette.all { <PaletteButton choice={choice}/> }
    </div>
    <p>"Pick a color for each number of grains that a cell can be left with."</p>
    <div class="pots">
      for grains in 0..studio.design.lattice.neighbor_count { <Pot grains={grains}/> }
    </div>
    <Choices
      label="Finish"
      choices={Finish.all}
      chosen={studio.current.finish}
      caption={choice => choice.label}
      on.choose={studio.change(Piece { ..studio.current, finish: value })}
    />
  </section>
}

view PaletteButton(choice: Palette) {
  live shades = choice.enamel()

  <button
    class="plain"
    aria-label={choice.label}
    data-tip={choice.label}
    aria-pressed={studio.current.enamel == @shades}
    on.click={studio.change(Piece { ..studio.current, enamel: @shades })}
  >
    for i, color in @shades.colors key i { <span style.background-color="{color}"></span> }
  </button>
}

view Pot(grains: Int) {
  live color = studio.current.color(grains)
  live cell_count = firing.growth?.picture.cells_holding(grains) else 0

  fn recolor(code: Str) {
    var next = copy studio.current
    next.enamel.set(next.design.lattice, grains, colors.parse(code) else return)
    studio.adjust(next)
  }

  <div class="pot" class.pale={is_light(@color)}>
    <input
      type="color"
      aria-label="Color for {grains.with_noun("grain", "grains")}"
      value={hex_code(@color)}
      on.input={recolor(value)}
      on.change={studio.finish()}
      on.blur={studio.finish()}
    />
    <b aria-hidden="true">"{grains}"</b>
    <small data-tip={@cell_count.with_noun("cell", "cells")}>{@cell_count.with_commas()}</small>
  </div>
}

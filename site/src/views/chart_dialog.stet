// Shows the bead chart, and offers it as files.
import icons { Icon }
import extra/zoomable { Zoomable }
import widgets/dialog
import ../chart/beads { Chart }
import ../chart/drawing { Sheet }
import ../chart/words { in_words, summary }
import ../firing
import ../studio

// More beads than this would take most people weeks.
const many_beads = 5000

pub view ChartDialog(on.close, on.bead) {
  live chart: Chart? = if firing.finished_picture is some(picture) {
    Chart.of(picture, studio.current.enamel)
  } else {
    none
  }

  <dialog.Dialog class="chart" aria-label="Bead chart" on.close={on.close()}>
    <header>
      <h2>"Bead chart"</h2>
      <button class="primary" on.click={on.bead()}>"Bead along"</button>
      <button class="ghost icon" aria-label="Close" on.click={on.close()}>
        <Icon name={icons.x}/>
      </button>
    </header>
    if @chart is some(chart) {
      <ChartFiles chart={chart}/>
    } else {
      <p role="status">"The chart will be ready when the sand is at rest."</p>
    }
  </dialog.Dialog>
}

view ChartFiles(chart: Chart) {
  live sheet = Sheet.of(chart, studio.current.enamel)
  live centimeters = (chart.width() / 5.0).to_fixed(0)

  <div class="paper">
    <Zoomable label="Chart" most={12.0} fills>
      <Preview sheet={@sheet}/>
    </Zoomable>
  </div>
  <footer>
    <p>
      "{summary(chart)}. With 2 mm beads it's about {@centimeters} cm wide."
      if chart.totals.sum() > many_beads { " For a quicker piece, lower its Size." }
    </p>
    <button on.click={save("bead-rows.txt", "text/plain", in_words(chart, studio.current.enamel))}>
      "Save rows as text"
    </button>
    <button class="primary" on.click={save("bead-chart.svg", "image/svg+xml", @sheet.svg_file())}>
      <Icon name={icons.download}/>"Save chart"
    </button>
  </footer>
}

view Preview(sheet: Sheet) {
  <svg
    class="sheet"
    viewBox="0 0 {sheet.width} {sheet.height}"
    role="img"
    aria-label="The chart, with a letter on every bead"
  >
    for i, shape in sheet.shapes key i { <path d={shape.path} fill="{shape.color}"/> }
    for i, label in sheet.labels key i {
      <text
        x={label.x}
        y={label.y}
        font-size={label.size}
        text-anchor={label.anchor.name}
        fill="{label.color}"
      >
        {label.text}
      </text>
    }
  </svg>
}

fn save(name: Str, content_type: Str, text: Str) {
  Files.download(Files.from_bytes(name, content_type, text))
}

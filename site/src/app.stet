import icons { Icon }
import site
import widgets/toasts
import widgets/tooltips
import ./firing
import ./keeping
import ./studio
import ./views/chart_dialog { ChartDialog }
import ./views/enamel_panel { EnamelPanel }
import ./views/gallery { Gallery }
import ./views/heap_panel { HeapPanel }
import ./views/ledger { Ledger }
import ./views/stage { Stage }
import ./views/symmetry_panel { SymmetryPanel }
import ./views/tray_panel { TrayPanel }

const config = site.Config { base: "./", wasm: ["site/src/rules/kiln"] }

view Page() {
  var shows_wedge = false
  var shows_chart = false

  <div class="studio dark">
    <header class="masthead">
      <h1>"Medallions " <em>"of Toppling Sand"</em></h1>
      <div class="tools">
        <button
          class="ghost icon"
          aria-label="Undo"
          data-tip="Undo"
          disabled={not studio.can_undo}
          on.click={studio.step_back()}
        >
          <Icon name={icons.undo_2}/>
        </button>
        <button
          class="ghost icon"
          aria-label="Redo"
          data-tip="Redo"
          disabled={not studio.can_redo}
          on.click={studio.step_forward()}
        >
          <Icon name={icons.redo_2}/>
        </button>
        <button class="ghost" on.click={keeping.copy_link(studio.current)}>
          <Icon name={icons.link}/>"Copy link"
        </button>
        <button class="primary" on.click={@shows_chart = true}>
          <Icon name={icons.grip}/>"Bead chart"
        </button>
      </div>
    </header>
    <main><Stage shows_wedge={@shows_wedge}/><Gallery/></main>
    <aside class="panel left" aria-label="Design"><TrayPanel/><HeapPanel/></aside>
    <aside class="panel right" aria-label="Colors and figures">
      <EnamelPanel/>
      if firing.growth is some(growth) {
        <Ledger sand={growth.picture}/>
        <SymmetryPanel
          folds={growth.folding}
          cell_count={growth.picture.cell_count()}
          shows_wedge={edit @shows_wedge}
        />
      }
    </aside>
    if @shows_chart { <ChartDialog on.close={@shows_chart = false}/> }
    <toasts.ToastList/>
    <tooltips.Tooltips/>
  </div>
}

import site
import widgets/dialog
import widgets/shortcuts
import widgets/toasts
import widgets/tooltips
import ./commands
import ./firing
import ./studio
import ./views/beading_dialog { BeadingDialog }
import ./views/beading_panel { BeadingPanel }
import ./views/chart_dialog { ChartDialog }
import ./views/enamel_panel { EnamelPanel }
import ./views/gallery { Gallery }
import ./views/heap_panel { HeapPanel }
import ./views/help_dialog { HelpDialog }
import ./views/ledger { Ledger }
import ./views/masthead { Masthead }
import ./views/shelf_panel { ShelfPanel }
import ./views/stage { Stage }
import ./views/symmetry_panel { SymmetryPanel }
import ./views/tray_panel { TrayPanel }

const config = site.Config { base: "./", wasm: ["site/src/rules/kiln"] }

view Page() {
  var shows_wedge = false
  var shows_chart = false
  var is_beading = false
  var shows_help = false
  var listener = shortcuts.Listener()

  fn press_key(event: KeyEvent) {
    command = @listener.press(event, commands.all) else return
    match command {
      :undo => studio.step_back()
      :redo => studio.step_forward()
      :chart => @shows_chart = true
      :help => @shows_help = true
    }
  }

  <div class="studio dark" on.keydown={press_key(event)}>
    <Masthead on.help={@shows_help = true} on.chart={@shows_chart = true}/>
    <main><Stage shows_wedge={@shows_wedge}/><Gallery/></main>
    <aside class="panel left" aria-label="Design"><ShelfPanel/><TrayPanel/><HeapPanel/></aside>
    <aside class="panel right" aria-label="Beading, colors and figures">
      <BeadingPanel on.bead={@is_beading = true}/>
      <EnamelPanel/>
      if firing.growth is some(growth) and firing.folding is some(folds) {
        <Ledger sand={growth.picture}/>
        <SymmetryPanel
          folds={folds}
          cell_count={growth.picture.cell_count()}
          shows_wedge={edit @shows_wedge}
        />
      }
    </aside>
    if @shows_chart {
      <ChartDialog
        on.close={@shows_chart = false}
        on.bead={(@shows_chart, @is_beading) = (false, true)}
      />
    }
    if @is_beading { <BeadingDialog on.close={@is_beading = false}/> }
    if @shows_help { <HelpDialog on.close={@shows_help = false}/> }
    <dialog.ConfirmDialog/>
    <toasts.ToastList/>
    <tooltips.Tooltips/>
  </div>
}

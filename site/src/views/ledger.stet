// Where the grains have gone.
import ../firing
import ../rules/picture { Picture }

pub view Ledger(sand: Picture) {
  live kept = if sand.poured == 0 { 0.0 } else { 100.0 * F64(sand.remaining) / F64(sand.poured) }

  <section class="ledger" aria-labelledby="grains">
    <header>
      <h2 id="grains">"Grains"</h2>
      <span class="status" class.success={firing.is_finished} role="status">
        if firing.is_finished { "At rest" } else { "Toppling…" }
      </span>
    </header>
    <dl>
      <div><dt>"poured"</dt><dd>{sand.poured.with_commas()}</dd></div>
      <div><dt>"remaining"</dt><dd>{sand.remaining.with_commas()}</dd></div>
      <div><dt>"lost"</dt><dd>{sand.lost.with_commas()}</dd></div>
    </dl>
    <div class="balance" aria-hidden="true"><div style.width="{@kept}%"></div></div>
  </section>
}

// The title, the rule in a line, and the buttons that act on the whole piece.
import icons { Icon }
import ../keeping/links
import ../snapshot
import ../studio

pub view Masthead(on.help, on.chart) {
  <header>
    <h1>"Medallions " <em>"of Toppling Sand"</em></h1>
    <p>"A cell with as many grains as neighbors gives one to each."</p>
    <div class="tools">
      <Tool label="How it works" on.click={on.help()}><Icon name={icons.info}/></Tool>
      <Tool label="Undo" disabled={not studio.can_undo} on.click={studio.step_back()}>
        <Icon name={icons.undo_2}/>
      </Tool>
      <Tool label="Redo" disabled={not studio.can_redo} on.click={studio.step_forward()}>
        <Icon name={icons.redo_2}/>
      </Tool>
      <button class="ghost" aria-label="Copy link" on.click={links.copy_link(studio.current)}>
        <Icon name={icons.link}/><span>"Copy link"</span>
      </button>
      <button
        class="ghost"
        aria-label="Save picture"
        aria-busy={snapshot.save.running}
        on.click={snapshot.save()}
      >
        <Icon name={icons.image_down}/><span>"Save picture"</span>
      </button>
      <button class="primary" on.click={on.chart()}><Icon name={icons.grip}/>"Bead chart"</button>
    </div>
  </header>
}

view Tool(label: Str, children: view(), ...button) {
  <button class="ghost icon" aria-label={label} data-tip={label} ...>children()</button>
}

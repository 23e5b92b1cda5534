// Explains the rule, and lists the keys.
import widgets/dialog
import widgets/shortcuts
import ../commands

pub view HelpDialog(on.close) {
  <dialog.Dialog class="help" aria-label="How it works" on.close={on.close()}>
    <h2>"How it works"</h2>
    <div
      class="toppling"
      role="img"
      aria-label="A cell with five grains topples. It keeps one, and each of its four neighbors gains one."
    >
      <Cross counts={[0, 2, 5, 1, 2]}/>
      "→"
      <Cross counts={[1, 3, 1, 2, 3]}/>
    </div>
    <p>
      "Every cell starts with the background depth, and the heaps go on top. A cell with at "
      "least as many grains as neighbors "
      <b>"topples"</b>
      ", and gives one to each. That may topple its neighbors in turn. Grains that cross the "
      "rim are lost."
    </p>
    <p>
      "When everything rests, each cell is colored by what it has left. Surprisingly, the order"
      " of the topplings makes no difference. Mathematicians call this the abelian sandpile."
    </p>
    <p>
      "A dragged pin snaps to the mirror lines, unless you hold Shift. With a pin selected, the"
      " arrow keys move it and Delete removes it."
    </p>
    <p>"While you bead along, the right and left arrow keys are Next and Back."</p>
    <shortcuts.Sheet commands={commands.all}/>
    <footer><button class="primary" on.click={on.close()}>"Close"</button></footer>
  </dialog.Dialog>
}

// A cell and its four neighbors, in reading order.
view Cross(counts: [Int]) {
  <div class="cross">
    for i, count in counts key i { <span>"{count}"</span> }
  </div>
}

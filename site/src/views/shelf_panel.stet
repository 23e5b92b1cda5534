// Lists the pieces that were set aside, latest first.
import ../keeping/keeping
import ../studio
import ./piece_list { PieceList, PieceRow }

pub view ShelfPanel() {
  live others = keeping.aside.filter(piece => piece != studio.current).reversed()

  if not @others.is_empty() {
    <PieceList class="shelf" title="Set aside" count={@others.size}>
      // The key gives each piece its own buttons, so a double click can't discard two.
      for piece in @others key piece {
        <PieceRow piece={piece}>
          <button class="small" on.click={studio.bring_back(piece)}>"Bring it back"</button>
          <button class="small ghost" on.click={keeping.discard(piece)}>"Discard it"</button>
        </PieceRow>
      }
    </PieceList>
  }
}

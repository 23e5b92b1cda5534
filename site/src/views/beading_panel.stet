// Lists the pieces that she's beading, last worked first.
import ../beading
import ../rules/piece { Piece }
import ../studio
import ./piece_list { PieceList, PieceRow }

pub view BeadingPanel(on.bead) {
  fn carry_on(piece: Piece) {
    studio.bring_back(piece)
    on.bead()
  }

  if not beading.works.is_empty() {
    <PieceList class="beading" title="Beading" count={beading.works.size}>
      for work in beading.works key work.piece {
        <PieceRow piece={work.piece} note={work.progress()}>
          <button class="small" on.click={carry_on(work.piece)}>"Carry on"</button>
          <button class="small ghost" on.click={beading.ask_to_forget(work)}>"Forget it"</button>
        </PieceRow>
      }
    </PieceList>
  }
}

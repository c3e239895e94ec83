// The buttons under the beach.
import icons { Icon }
import ./game

pub view Controls() {
  <div class="controls">
    <button
      class="ghost icon"
      aria-label="Undo"
      data-tip="Undo"
      disabled={not game.can_undo}
      on.click={game.undo_cut()}
    >
      <Icon name={icons.undo_2}/>
    </button>
    <button
      class="ghost icon"
      aria-label="Redo"
      data-tip="Redo"
      disabled={not game.can_redo}
      on.click={game.redo_cut()}
    >
      <Icon name={icons.redo_2}/>
    </button>
    <button
      class="ghost icon"
      aria-label="Straighten the cuts"
      data-tip="Straighten the cuts"
      on.click={game.straighten()}
    >
      <Icon name={icons.columns_3}/>
    </button>
  </div>
}

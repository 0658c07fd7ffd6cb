import icons { Icon }
import ../state/bench

pub view TopBar() {
  <header class="top">
    <h1><Icon name={icons.bean}/>"Coffee Roast Timeline"</h1>
    <div class="tools row end">
      <button
        class="ghost icon"
        aria-label="Undo"
        data-tip="Undo"
        disabled={not bench.can_undo}
        on.click={bench.undo()}
      >
        <Icon name={icons.undo_2}/>
      </button>
      <button
        class="ghost icon"
        aria-label="Redo"
        data-tip="Redo"
        disabled={not bench.can_redo}
        on.click={bench.redo()}
      >
        <Icon name={icons.redo_2}/>
      </button>
    </div>
  </header>
}

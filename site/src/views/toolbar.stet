// The buttons that act on the whole shop.
import icons
import ../state
import ./controls { IconButton }

pub view Toolbar() {
  <div class="row end">
    <IconButton
      icon={icons.undo_2}
      label="Undo the last change"
      disabled={not state.can_undo}
      on.click={state.undo()}
    />
    <IconButton
      icon={icons.redo_2}
      label="Redo"
      disabled={not state.can_redo}
      on.click={state.redo()}
    />
  </div>
}

import icons { Icon }
import ../classroom

pub view Toolbar() {
  <div class="toolbar">
    <p>
      <b>"Click or drag over the sheep to paint them."</b>
      " Black wins the dark grass, and white the pale."
    </p>
    <button
      class="small"
      disabled={not classroom.history.can_undo()}
      on.click={classroom.undo_painting()}
    >
      <Icon name={icons.undo_2}/>"Undo"
    </button>
    <button
      class="small"
      disabled={not classroom.history.can_redo()}
      on.click={classroom.redo_painting()}
    >
      <Icon name={icons.redo_2}/>"Redo"
    </button>
  </div>
}

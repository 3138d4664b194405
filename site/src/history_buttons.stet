import icons { Icon }
import ./editor
import ./plan { sample }

pub view HistoryButtons() {
  <div class="row" style.gap="0.25rem">
    <button
      class="ghost small"
      disabled={not editor.history.can_undo()}
      on.click={editor.undo_step()}
    >
      <Icon name={icons.undo_2}/>"Undo"
    </button>
    <button
      class="ghost small"
      disabled={not editor.history.can_redo()}
      on.click={editor.redo_step()}
    >
      <Icon name={icons.redo_2}/>"Redo"
    </button>
    <button
      class="ghost small"
      disabled={editor.shown.is_same_as(sample)}
      on.click={editor.replace_plan(sample)}
    >
      "Back to the sample"
    </button>
  </div>
}

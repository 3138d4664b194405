import icons { Icon }
import ./editor
import ./history
import ./samples { is_sample, sample_for }
import ./shown

pub view HistoryButtons() {
  <div class="row" style.gap="0.25rem">
    <button class="ghost small" disabled={not history.can_undo} on.click={editor.undo_step()}>
      <Icon name={icons.undo_2}/>"Undo"
    </button>
    <button class="ghost small" disabled={not history.can_redo} on.click={editor.redo_step()}>
      <Icon name={icons.redo_2}/>"Redo"
    </button>
    <button
      class="ghost small"
      disabled={is_sample(shown.plan)}
      on.click={editor.reset_to_sample(shown.roster)}
    >
      "Back to the sample"
    </button>
  </div>
}

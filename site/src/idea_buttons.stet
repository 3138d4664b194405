import ./editor
import ./ideas { Idea }

pub view IdeaButtons() {
  <div class="ideas">
    <div class="choices" role="group" aria-label="Ideas to try">
      <span>"Try"</span>
      for idea in Idea.all {
        if not idea.suits(editor.roster) { continue }
        <button class="small" on.click={editor.try_idea(idea)}>{idea.label}</button>
      }
    </div>
    <p id="hint" role="status">
      if editor.latest_idea is some(idea) {
        {idea.hint(editor.roster)}
      } else {
        "Can you lift the first night’s dip? And if you do, where does the lowest hour go?"
      }
    </p>
  </div>
}

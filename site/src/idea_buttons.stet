import ./editor
import ./hint
import ./ideas { Idea }
import ./shown

pub view IdeaButtons() {
  <div class="ideas">
    <div class="choices" role="group" aria-label="Ideas to try">
      <span>"Try"</span>
      for idea in Idea.all {
        if not idea.suits(shown.roster) { continue }
        <button class="small" on.click={editor.try_idea(idea)}>{idea.label}</button>
      }
    </div>
    <p id="hint" role="status">{hint.text(shown.roster)}</p>
  </div>
}

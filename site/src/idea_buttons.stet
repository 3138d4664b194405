import ./editor
import ./ideas { Idea }
import ./plan { sample }
import ./viewport

pub view IdeaButtons() {
  var latest: Idea? = none

  fn try_idea(idea: Idea) {
    editor.replace_plan(idea.applied_to(editor.shown))
    viewport.show(idea.scene())
    @latest = idea
  }

  <div class="ideas">
    <div class="choices" role="group" aria-label="Ideas to try">
      <span>"Try"</span>
      for idea in Idea.all {
        <button class="small" on.click={try_idea(idea)}>{idea.label}</button>
      }
    </div>
    <p id="hint" role="status">
      if @latest is some(idea) and not editor.shown.is_same_as(sample) {
        {idea.hint()}
      } else {
        "Can you lift the first night’s dip? And if you do, where does the lowest hour go?"
      }
    </p>
  </div>
}

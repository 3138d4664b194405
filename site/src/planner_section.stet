// The roster that the reader rearranges.
import widgets/shortcuts
import ./chart { LineKey }
import ./editor
import ./history_buttons { HistoryButtons }
import ./idea_buttons { IdeaButtons }
import ./inspector { Inspector }
import ./overview { Overview }
import ./readouts { Readouts }
import ./timeline { Timeline }

type Shortcut = undo | redo

pub view PlannerSection() {
  <section id="planner">
    <div class="prose">
      <h2>"Now move the sleep"</h2>
      <p>
        "Here’s the whole swing. The shifts and buses are fixed, and the rest is yours. Drag a sleep "
        "to move it, or pull its ends to change bedtime and the alarm. Press any free time to add "
        "a nap. The flight home moves too."
      </p>
    </div>
    <Planner/>
  </section>
}

view Planner() {
  var listener = shortcuts.Listener()
  live commands = [
    shortcuts.Command { id: Shortcut.undo, label: "Undo", keys: "mod+z" },
    shortcuts.Command { id: Shortcut.redo, label: "Redo", keys: "mod+shift+z" },
  ]

  fn press(event: KeyEvent) {
    match @listener.press(event, @commands) {
      some(:undo) => editor.undo_step()
      some(:redo) => editor.redo_step()
      none => {}
    }
  }

  <figure class="panel dark" on.keydown={press(event)}>
    <IdeaButtons/>
    <header>
      <div class="keys">
        <LineKey line={:alertness}/>
        <LineKey line={:before} label="The sample plan"/>
        <LineKey line={:pressure}/>
        <LineKey line={:rhythm}/>
      </div>
      <HistoryButtons/>
    </header>
    <Timeline/>
    <Overview/>
    <Inspector/>
    <Readouts/>
    <p class="note">
      "A simplified illustration on a made-up scale. There’s no pass mark: a higher curve is "
      "no reason to work or drive."
    </p>
  </figure>
}

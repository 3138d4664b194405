// The roster that the reader rearranges.
import ./chart { LineKey }
import ./history_buttons { HistoryButtons }
import ./idea_buttons { IdeaButtons }
import ./inspector { Inspector }
import ./overview { Overview }
import ./readouts { Readouts }
import ./roster_settings { RosterSettings }
import ./timeline { Timeline }

pub view PlannerSection() {
  <section id="planner">
    <div class="prose">
      <h2>"Now move the sleep"</h2>
      <p>
        "Here’s the whole swing. Your roster fixes the shifts and buses, and the rest is yours. "
        "Drag a sleep to move it, or pull its ends to change bedtime and the alarm. Press any free "
        "time to add a nap. The flight home moves too."
      </p>
    </div>
    <Planner/>
  </section>
}

view Planner() {
  // The tabindex catches the focus when a button in here goes.
  <figure class="panel dark" tabindex="-1">
    <RosterSettings/>
    <IdeaButtons/>
    <header>
      <div class="keys">
        <LineKey line={:alertness}/>
        <LineKey line={:sample}/>
        <LineKey line={:pressure}/>
        <LineKey line={:rhythm}/>
      </div>
      <HistoryButtons/>
    </header>
    <Timeline/>
    <Overview/>
    <Inspector/>
    <Readouts/>
    <p class="note">
      "A simplified illustration on a made-up scale. There’s no pass mark: a higher curve is "
      "no reason to work or drive."
    </p>
  </figure>
}

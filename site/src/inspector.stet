// The times of the chosen block, with buttons for those who'd sooner not drag.
import icons { Icon }
import ./choice
import ./editor
import ./moves { Grip, position }
import ./shown
import ./words

pub view Inspector() {
  <div id="inspector">
    match choice.current?.block() {
      some(:sleep(index)) => <SleepTimes index={index}/>
      some(:flight) => {
        <h3>"The trip home"</h3>
        <Stepper grip={:flight} label="Flight"/>
        <p class="note">
          "Then {words.drive(shown.roster)}, home at {words.time(shown.plan.trip().to)}."
        </p>
      }
      else => <p class="note">
        "Drag a sleep or the flight, or choose one and use the arrow keys. "
        "Enter goes from a sleep to its buttons. "
        "The strip above scrolls the {words.period(shown.roster)}."
      </p>
    }
  </div>
}

view SleepTimes(index: Int) {
  sleep = shown.plan.sleeps.get(index) else return

  <h3>"{words.sleep_name(shown.roster, sleep)}, {words.duration(sleep.length())}"</h3>
  <Stepper grip={:bedtime(index)} label="Bed"/>
  <Stepper grip={:waking(index)} label="Up"/>
  <button class="ghost small remove" on.click={editor.remove_sleep(index)}>
    <Icon name={icons.x}/>"Remove"
  </button>
  <CopyButton index={index}/>
}

view CopyButton(index: Int) {
  live obstacle = editor.obstacle_to_copy(index)

  <div class="copy">
    // A button that was really disabled would lose the focus at the end of a run of copies.
    <button
      id="copy-sleep"
      class="ghost small"
      aria-disabled={@obstacle is not none}
      aria-describedby="copy-note"
      on.click={editor.copy_sleep(index)}
      on.keydown.enter={ignore_if_held(event)}
    >
      <Icon name={icons.copy_plus}/>"Copy to next day"
    </button>
    <p id="copy-note" class="note" role="status">{@obstacle?.reason else ""}</p>
  </div>
}

// The Enter that brought the focus to the button may still be down.
fn ignore_if_held(event: KeyEvent) {
  if event.repeat { event.prevent_default() }
}

view Stepper(grip: Grip, label: Str) {
  <div class="stepper">
    <button
      class="ghost small icon"
      aria-label="{label} earlier"
      on.click={editor.nudge(grip, :earlier)}
    >
      <Icon name={icons.chevron_left}/>
    </button>
    <output>"{label} " <b>{words.time(position(shown.plan, grip))}</b></output>
    <button
      class="ghost small icon"
      aria-label="{label} later"
      on.click={editor.nudge(grip, :later)}
    >
      <Icon name={icons.chevron_right}/>
    </button>
  </div>
}

// The roster under the timeline's curves, whose sleeps and flight can be dragged.
import browser
import icons { Icon }
import ./chart { Over }
import ./choice
import ./drag
import ./editor
import ./handles { place_for, widest_handle }
import ./moves { Grip, position }
import ./numbering
import ./roster { flight_length }
import ./roster_keys
import ./runs { runs_in }
import ./shown
import ./swing_time { Span }
import ./viewport
import ./words

pub view Blocks() {
  live gaps = runs_in(shown.outlook.activities, shown.timeline).filter(run => run.activity == :free)

  // If the roster closed during a drag, nothing was left to hear the pointer let go.
  task end_old_drag { drag.cancel() }

  <div class="blocks" style.--widest-handle="{widest_handle}px">
    for shift in shown.roster.shifts() key shift.from {
      <Over span={shown.timeline} part={shift} class="block work">
        if shown.roster.night_shifts().find(shift) is some(index) {
          "Night shift {index + 1}"
        } else {
          "Day shift"
        }
      </Over>
    }
    for bus in shown.roster.buses() key bus.from {
      <Over span={shown.timeline} part={bus} class="block bus"><span>"Bus"</span></Over>
    }
    // An element that passed to another sleep would take the focus, and so the keys, with it.
    for index, sleep in shown.plan.sleeps key (numbering.current, index) {
      <SleepBlock index={index} sleep={sleep}/>
    }
    <TripBlock/>
    for gap in @gaps key gap.span.from { <FreeTime gap={gap.span}/> }
  </div>
}

view FreeTime(gap: Span) {
  <Over span={shown.timeline} part={gap} class="block">
    <button
      class="plain free"
      aria-label="Add a nap, {words.day_and_times(shown.roster, gap)}"
      on.click={
        is_by_key = event.click_count == 0
        editor.add_nap(
          gap,
          if is_by_key { gap.middle() } else { viewport.minute_at(event.client_x) },
        )
      }
    >
      <Icon name={icons.plus}/>
      <span>"Add a nap"</span>
    </button>
  </Over>
}

view SleepBlock(index: Int, sleep: Span) {
  live is_chosen = choice.current?.block() == Grip.sleep(index)
  live name = words.sleep_name(shown.roster, sleep)

  <Over span={shown.timeline} part={sleep} class="block sleep" class.chosen={@is_chosen}>
    <Handle
      grip={:bedtime(index)}
      label="Start of {@name}"
      class="edge start {place_for(shown.plan, sleep, :bedtime).name}"
    />
    <Handle grip={:sleep(index)} label={@name} id="sleep-{index}" class="body">
      <Icon name={icons.moon}/>
      <span>{words.duration(sleep.length())}</span>
    </Handle>
    <Handle
      grip={:waking(index)}
      label="End of {@name}"
      class="edge finish {place_for(shown.plan, sleep, :waking).name}"
    />
  </Over>
}

view TripBlock() {
  <Over
    span={shown.timeline}
    part={shown.plan.trip()}
    class="block trip"
    class.chosen={choice.current == Grip.flight}
  >
    <Handle grip={:flight} label="Flight home" class="body">
      <div style.flex-grow="{flight_length}"><Icon name={icons.plane}/></div>
      <div style.flex-grow="{shown.roster.drive_length}"><Icon name={icons.car}/></div>
    </Handle>
  </Over>
}

view Handle(grip: Grip, label: Str, children: view(), ...div) {
  live minute = position(shown.plan, grip)

  <div
    role="slider"
    tabindex="0"
    aria-label={label}
    aria-valuemin="0"
    aria-valuemax={shown.roster.end()}
    aria-valuenow={@minute}
    aria-valuetext={words.day_and_time(shown.roster, @minute)}
    on.pointerdown={if event.button == 0 { editor.start_drag(grip, event) }}
    on.pointermove={editor.continue_drag(event)}
    on.pointerup={if editor.finish_drag(event) { take_focus(event) }}
    on.touchend={prevent_click(event)}
    on.pointercancel={drag.cancel()}
    on.focus={choice.choose(grip)}
    on.keydown={roster_keys.press_on(grip, event)}
    ...
  >
    children()
  </div>
}

// As a mouse's press does, and unlike Window.focus, this scrolls nothing and draws no ring.
fn take_focus(event: PointerEvent) {
  handle = browser.event_of(event.handle)?.current_target?.as<Element>() else return
  handle.focus(prevent_scroll: true, focus_visible: false)
}

// The browser would click where a tap lifted, which after a slip may be free time or another sleep.
// After a scroll there's no click to prevent.
fn prevent_click(event: BasicEvent) {
  if browser.event_of(event.handle)?.cancelable == true { event.prevent_default() }
}

// The whole swing's curves above its roster, in a frame that scrolls sideways.
import icons { Icon }
import ./blocks { Blocks }
import ./chart { Axis, Curve, LowestBand, Pin, Plot, line_points }
import ./handles { narrowest_hour }
import ./scenes
import ./shown
import ./viewport
import ./words

pub view Timeline() {
  live shifts = shown.roster.shifts()

  task show_first_night {
    restart on @shifts

    _ = await Window.next_frame()
    viewport.show(scenes.first_night(shown.roster))
  }

  task follow_size {
    loop {
      await Window.wait_for(["resize"])
      viewport.measure()
    }
  }

  <div class="frame" style.--narrowest-hour="{narrowest_hour}px">
    <div
      id="timeline"
      role="group"
      aria-label="The {words.period(shown.roster)}’s timeline"
      tabindex="0"
      on.scroll={viewport.measure()}
    >
      <div id="swing" style.--rows="{shown.roster.rows()}">
        <Curves/>
        <Blocks/>
        <Axis span={shown.timeline} hours_apart={3} days_of={shown.roster}/>
      </div>
    </div>
    <LowestSignpost/>
    <span class="scale top" aria-hidden="true">"Combined 100: less tired"</span>
    <span class="scale bottom" aria-hidden="true">"0: more tired"</span>
  </div>
}

// Lifting one dip often sends the lowest hour out of sight, where it mustn't seem to have gone.
view LowestSignpost() {
  live span = shown.lowest.span
  live is_ahead = @span.from >= viewport.visible.to

  if @span.is_apart_from(viewport.visible) {
    <button
      class="plain signpost"
      class.ahead={@is_ahead}
      on.click={viewport.center_on(@span.middle())}
    >
      <Icon name={if @is_ahead { icons.arrow_right } else { icons.arrow_left }}/>
      "Lowest waking hour: {words.day_and_time(shown.roster, @span.from)}"
    </button>
  }
}

view Curves() {
  live pressure = line_points(shown.timeline, minute => shown.outlook.bodies[minute].pressure)
  live rhythm = line_points(shown.timeline, minute => shown.outlook.bodies[minute].rhythm(minute))
  live alertness = line_points(shown.timeline, minute => shown.outlook.alertness[minute])
  live sample = line_points(shown.timeline, minute => shown.sample_outlook.alertness[minute])
  live dips = shown.roster.night_shifts().map(shift => shown.outlook.lowest_from(shift))

  <div class="plot">
    <Plot
      span={shown.timeline}
      label="The {words.period(shown.roster)}’s curves, lowest {words.day_and_times(shown.roster, shown.lowest.span)}"
    >
      <Curve line={:pressure} points={@pressure} is_faint={true}/>
      <Curve line={:rhythm} points={@rhythm} is_faint={true}/>
      <Curve line={:sample} points={@sample}/>
      <Curve line={:alertness} points={@alertness}/>
    </Plot>
    <LowestBand span={shown.timeline} lowest={shown.lowest} label="Lowest waking hour"/>
    for i, dip in @dips key i {
      <Pin
        span={shown.timeline}
        minute={dip.span.middle()}
        level={dip.level}
        line={:alertness}
        text="{words.points(dip.level)}"
      />
    }
  </div>
}

// The swing in miniature, which serves as the timeline's scroll bar.
import ./chart { Curve, Lane, LowestBand, Over, Plot, line_points, percent_along }
import ./editor
import ./viewport
import ./week { on_day, weekday_of }
import ./words

pub view Overview() {
  var is_held = false
  live alertness = line_points(editor.timeline, minute => editor.current.alertness[minute])

  fn scroll_to(event: PointerEvent) {
    end = editor.roster.end()
    viewport.center_on((event.x / event.width * F64(end)).to_int_clamped(0, end))
  }

  <div
    id="overview"
    aria-hidden="true"
    on.pointerdown={
      if event.button != 0 { return }
      @is_held = true
      scroll_to(event)
    }
    on.pointermove={if @is_held { scroll_to(event) }}
    on.pointerup={@is_held = false}
    on.pointercancel={@is_held = false}
  >
    <div class="plot">
      <Plot span={editor.timeline} label="The whole {words.period(editor.roster)}">
        <Curve line={:alertness} points={@alertness} is_faint={true}/>
      </Plot>
      <LowestBand span={editor.timeline} lowest={editor.lowest}/>
    </div>
    <Lane span={editor.timeline} activities={editor.current.activities} has_labels={false}/>
    for number in 1..=editor.roster.rows() { <DayLabel number={number}/> }
    <Over span={editor.timeline} part={viewport.visible} class="window"/>
  </div>
}

view DayLabel(number: Int) {
  minute = on_day(number, 11)
  name = weekday_of(minute).short

  <span class="day" style.left="{percent_along(editor.timeline, minute)}%">
    if words.has_day_numbers(editor.roster) {
      // A phone only has room for each day's first letter.
      {name[..1]}<span class="wide-only">{name[1..]}</span><small>" {number}"</small>
    } else {
      {name}
    }
  </span>
}

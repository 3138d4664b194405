// The week in miniature, which serves as the timeline's scroll bar.
import ./chart { Curve, Lane, LowestBand, Over, Plot, line_points, percent_along }
import ./editor
import ./viewport
import ./week { Weekday, at, week_end, whole_week }

pub view Overview() {
  var is_held = false
  live alertness = line_points(whole_week, minute => editor.current.alertness[minute])

  fn scroll_to(event: PointerEvent) {
    viewport.center_on((event.x / event.width * F64(week_end)).to_int_clamped(0, week_end))
  }

  <div
    id="overview"
    aria-hidden="true"
    on.pointerdown={
      if event.button != 0 { return }
      @is_held = true
      scroll_to(event)
    }
    on.pointermove={if @is_held { scroll_to(event) }}
    on.pointerup={@is_held = false}
    on.pointercancel={@is_held = false}
  >
    <div class="plot">
      <Plot span={whole_week} label="The whole week">
        <Curve line={:alertness} points={@alertness} is_faint={true}/>
      </Plot>
      <LowestBand span={whole_week} lowest={editor.lowest}/>
    </div>
    <Lane span={whole_week} activities={editor.current.activities} has_labels={false}/>
    for weekday in Weekday.all {
      <span style.left="{percent_along(whole_week, at(weekday, 11))}%">{weekday.short}</span>
    }
    <Over span={whole_week} part={viewport.visible} class="window"/>
  </div>
}

// The swing in miniature, which serves as the timeline's scroll bar.
import ./chart { Curve, Lane, LowestBand, Over, Plot, line_points, percent_along }
import ./gesture { Gesture }
import ./shown
import ./swing_time { on_day, weekday_of }
import ./viewport
import ./words

pub view Overview() {
  var gesture = Gesture()
  live alertness = line_points(shown.timeline, minute => shown.outlook.alertness[minute])

  fn scroll_to(event: PointerEvent) {
    end = shown.roster.end()
    viewport.center_on((event.x / event.width * F64(end)).to_int_clamped(0, end))
  }

  <div
    id="overview"
    aria-hidden="true"
    on.pointerdown={
      if event.button != 0 { return }
      @gesture.start(event)
      if @gesture.follow(event) { scroll_to(event) }
    }
    on.pointermove={if @gesture.follow(event) { scroll_to(event) }}
    on.pointerup={if @gesture.finish(event) { scroll_to(event) }}
    on.pointercancel={@gesture.cancel()}
  >
    <div class="plot">
      <Plot span={shown.timeline} label="The whole {words.period(shown.roster)}">
        <Curve line={:alertness} points={@alertness} is_faint={true}/>
      </Plot>
      <LowestBand span={shown.timeline} lowest={shown.lowest}/>
    </div>
    <Lane span={shown.timeline} activities={shown.outlook.activities} has_labels={false}/>
    for number in 1..=shown.roster.rows() { <DayLabel number={number}/> }
    <Over span={shown.timeline} part={viewport.visible} class="window"/>
  </div>
}

view DayLabel(number: Int) {
  minute = on_day(number, 11)
  name = weekday_of(minute).short

  <span class="day" style.left="{percent_along(shown.timeline, minute)}%">
    if words.has_day_numbers(shown.roster) {
      // A phone only has room for each day's first letter.
      {name[..1]}<span class="wide-only">{name[1..]}</span><small>" {number}"</small>
    } else {
      {name}
    }
  </span>
}

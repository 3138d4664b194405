// Introduces the second curve.
import ./body { Body, follow, on_arrival }
import ./chart { Axis, Curve, Lane, LineKey, Pin, Plot, line_points }
import ./original_week { at }
import ./plan { Activity }
import ./slider { Slider }
import ./swing_time { Span, day, hour }
import ./words

const shown = Span(0, day)
const night_sleep = Span(at(:sunday, 21, minutes: 30), 7 * hour)
const day_sleep = Span(at(:monday, 7, minutes: 30), 5 * hour + 30)

fn sleeping_daily(sleep: Span, days: Int) -> List<Activity> {
  List.filled_by(days * day, minute => {
    if sleep.has(minute % day) { Activity.sleep } else { Activity.free }
  })
}

fn after_sleeping_by_day(days: Int) -> Body { follow(sleeping_daily(day_sleep, days))[days * day] }

pub view RhythmSection() {
  <section id="rhythm">
    <div class="prose">
      <h2>"The second keeps its own time"</h2>
      <p>
        "Your " <strong>"body rhythm"</strong>
        " rises and falls once a day, however long you’ve been up. It lifts you through the late "
        "afternoon, and sinks to its lowest at around four in the morning."
      </p>
      <p>
        "A roster can flip by twelve hours in a day. The clock behind this rhythm follows at a "
        "crawl. Try sleeping by day, as you would on nights, and see how far it gets."
      </p>
    </div>
    <RhythmFigure/>
  </section>
}

view RhythmFigure() {
  var days = 0
  live shifted = after_sleeping_by_day(@days)
  live low = at(:monday, 0) + @shifted.clock_low()

  <figure class="panel dark">
    <header>
      <h3>"Body rhythm"</h3>
      if @days > 0 { <LineKey line={:unshifted}/> }
    </header>
    <div>
      <div class="plot">
        <Plot span={shown} label="The body rhythm falls through the night, and rises by day">
          <Curve
            line={:unshifted}
            points={line_points(shown, minute => on_arrival.rhythm(minute))}
          />
          <Curve line={:rhythm} points={line_points(shown, minute => @shifted.rhythm(minute))}/>
        </Plot>
        <Pin span={shown} minute={@low} level={0} line={:rhythm} text={words.time(@low)}/>
      </div>
      <Lane
        span={shown}
        activities={sleeping_daily(if @days == 0 { night_sleep } else { day_sleep }, 1)}
      />
      <Axis span={shown}/>
    </div>
    <label>
      "Days of sleeping by day"
      <Slider min="0" max="7" current={@days} on.slide={@days = value}/>
    </label>
    <p class="finding" role="status">
      if @days == 0 {
        "While you sleep at night, the low stays at {words.time(@low)}, and you sleep through it."
      } else {
        "Bedtime has moved by {words.duration(day_sleep.from - night_sleep.from)}. "
        "After {words.unbroken(@days.with_noun("day", "days"))}, the low has moved by "
        "{words.duration(@shifted.clock_lag())}, to {words.time(@low)}."
      }
    </p>
  </figure>
}

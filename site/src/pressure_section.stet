// Introduces the first curve.
import ./body { follow }
import ./chart { Axis, Curve, Lane, Pin, Plot, line_points }
import ./original_week { at }
import ./plan { Activity }
import ./slider { Slider }
import ./swing_time { Span, hour }
import ./words

const sleep_length = 8 * hour
const night_before = Span(at(:sunday, 22), sleep_length)
const shown = Span(night_before.to, 36 * hour)

fn activities_for(bedtime: Int) -> List<Activity> {
  sleep = Span(bedtime, sleep_length)
  List.filled_by(shown.to, minute => {
    if night_before.has(minute) or sleep.has(minute) { Activity.sleep } else { Activity.free }
  })
}

pub view PressureSection() {
  <section id="pressure">
    <div class="prose">
      <h2>"The first curve counts the hours"</h2>
      <p>
        "From the moment you wake, the need for sleep starts to build. This is "
        <strong>"sleep pressure"</strong>
        ". Here it climbs whether you’re hauling ore, riding the bus or lying on the couch, "
        "and only sleep brings it down."
      </p>
      <p>
        "The roster starts a new day at midnight. The pressure doesn’t. "
        "Push bedtime into the small hours and watch it carry straight on."
      </p>
    </div>
    <PressureFigure/>
  </section>
}

view PressureFigure() {
  var hours_awake = 16
  live bedtime = shown.from + @hours_awake * hour
  live activities = activities_for(@bedtime)
  live bodies = follow(@activities)
  live peak = @bodies[@bedtime].pressure

  <figure class="panel dark">
    <header><h3>"Sleep pressure"</h3><p class="note">"On a made-up scale from 0 to 100"</p></header>
    <div>
      <div class="plot">
        <Plot span={shown} label="Sleep pressure rises until bedtime, and falls during sleep">
          <Curve line={:pressure} points={line_points(shown, minute => @bodies[minute].pressure)}/>
        </Plot>
        <Pin
          span={shown}
          minute={@bedtime}
          level={@peak}
          line={:pressure}
          text="{words.points(@peak)}"
        />
      </div>
      <Lane span={shown} activities={@activities}/>
      <Axis span={shown}/>
    </div>
    <label>
      "Hours awake before bed"
      <Slider min="12" max="28" current={@hours_awake} on.slide={@hours_awake = value}/>
    </label>
    <p class="finding" role="status">
      "Up at {words.time(shown.from)} and in bed at {words.time(@bedtime)}: "
      "after {@hours_awake}\u{a0}hours awake, the pressure has reached {words.points(@peak)}."
    </p>
  </figure>
}

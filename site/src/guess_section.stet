// Asks for a guess, and only then draws the combined curve.
import storage
import ./chart { Axis, Curve, Lane, LineKey, LowestBand, Plot, line_points, percent_along }
import ./guess { Guess, long_day, verdict }
import ./moves { step }
import ./outlook { Outlook }
import ./samples { sample }
import ./slider { Slider }
import ./words

live saved = storage.slot("guess", Guess {})
live guessed = @saved.value.minute
pub live is_revealed = @saved.value.is_revealed

// The essay keeps the original roster, whichever the reader has chosen below.
live sample_outlook = Outlook(sample)
live lowest = @sample_outlook.lowest()

pub view GuessSection() {
  <section id="guess">
    <div class="prose">
      <h2>"Where’s your lowest point?"</h2>
      <p>
        "It’s Wednesday. Habit wakes you at six, and you fill the day with laundry, the gym and a "
        "call home. The bus leaves at half past five. You won’t see your bed again until half past "
        "seven tomorrow morning."
      </p>
      <p>"High pressure drags you down, and so does a low rhythm. When are they worst together?"</p>
    </div>
    <GuessFigure/>
    if @is_revealed { <Explanation/> }
  </section>
}

view GuessFigure() {
  fn show_answer() {
    @saved.change(it => it.is_revealed = true)
    Window.focus("answer")
  }

  fn guess_again() {
    @saved.change(it => it.is_revealed = false)
    Window.focus("guess-slider")
  }

  <figure class="panel dark">
    <header>
      <h3>"Wednesday into Thursday"</h3>
      <div class="keys">
        <LineKey line={:pressure}/>
        <LineKey line={:rhythm}/>
        if @is_revealed { <LineKey line={:alertness}/> }
      </div>
    </header>
    <div>
      <GuessPlot/>
      <Lane span={long_day} activities={@sample_outlook.activities}/>
      <Axis span={long_day}/>
    </div>
    if @is_revealed {
      <p class="finding" id="answer" tabindex="-1">
        "The lowest waking hour is " <mark>{words.times(@lowest.span)}</mark>
        ". Your guess, {words.time(@guessed)}, {verdict(@guessed, @lowest.span)}."
      </p>
      <p class="note">
        "That’s the answer for this simplified model. Your own low may come at another time. "
        <button class="link" on.click={guess_again()}>"Guess again"</button>
      </p>
    } else {
      <div class="row">
        <p class="finding">"Drag the marker to your guess."</p>
        <button class="primary end" on.click={show_answer()}>"Combine the curves"</button>
      </div>
    }
  </figure>
}

view GuessPlot() {
  live pressure = line_points(long_day, minute => @sample_outlook.bodies[minute].pressure)
  live rhythm = line_points(long_day, minute => @sample_outlook.bodies[minute].rhythm(minute))

  <div class="plot">
    <Plot
      span={long_day}
      label="Pressure climbs all day and night, while the rhythm rises and falls"
    >
      <Curve line={:pressure} points={@pressure} is_faint={@is_revealed}/>
      <Curve line={:rhythm} points={@rhythm} is_faint={@is_revealed}/>
      if @is_revealed {
        <g class="unveiled">
          <Curve
            line={:alertness}
            points={line_points(long_day, minute => @sample_outlook.alertness[minute])}
          />
        </g>
      }
    </Plot>
    if @is_revealed { <LowestBand span={long_day} lowest={@lowest}/> }
    // This slider is invisible, and covers the plot. The marker is drawn where its thumb is.
    <Slider
      id="guess-slider"
      aria-label="Your guess"
      aria-valuetext={words.day_and_time(sample.roster, @guessed)}
      min={long_day.from}
      max={long_day.to}
      step={step}
      disabled={@is_revealed}
      current={@guessed}
      on.slide={@saved.set(Guess { minute: value })}
    />
    <div class="marker" aria-hidden="true" style.left="{percent_along(long_day, @guessed)}%">
      <span style.translate="{-percent_along(long_day, @guessed)}%">
        "Your guess: {words.time(@guessed)}"
      </span>
    </div>
  </div>
}

view Explanation() {
  <div class="prose">
    <p>
      "Four o’clock gets the blame, and the rhythm does bottom out about then. But it turns around "
      "slowly, and the pressure is still climbing, so the " <strong>"combined curve"</strong>
      " sinks a little further. By the end of its lowest hour you’ve been awake for "
      "{words.duration(@lowest.body.minutes_awake)}, and you’re still in the cab."
    </p>
  </div>
}

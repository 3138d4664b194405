// The reader's swing with its nights stacked, which shows the dip drifting from one to the next.
import ./body
import ./chart { ActivityKey, Axis, Lane, Over, Pin }
import ./nights_table { NightsTable }
import ./plan { Activity }
import ./roster { original }
import ./rows { Row, rows_of }
import ./shown
import ./words

pub view NightsSection() {
  live rows = rows_of(shown.outlook)

  <section id="nights">
    <div class="prose">
      <h2>"The dip moves, but it doesn’t leave"</h2>
      <p>
        if shown.roster == original {
          "Stack your nights one above another, and you can watch the clock trail after the roster. "
          "In the sample plan the lowest hour slides out of the shift, across the bus ride and into "
          "breakfast. By the time the clock has got going, you’re on the plane."
        } else {
          "Stack your nights one above another, and you can see how far the clock follows your "
          "roster. In the original roster’s sample, the lowest hour slides out of the shift, across "
          "the bus ride and into breakfast. On yours it may fall somewhere else."
        }
      </p>
    </div>
    <figure class="panel dark">
      <header>
        <h3>"Your plan, night by night"</h3>
        <div class="keys">
          for activity in Activity.all { <ActivityKey activity={activity}/> }
        </div>
      </header>
      <div class="stack-of-nights">
        for row in @rows key row.span.from { <RowStrip row={row}/> }
        <span></span>
        <Axis span={@rows[0].span}/>
      </div>
      <div class="keys">
        <span class="mark"><i class="lowest"></i>"Lowest waking hour in the row"</span>
        <span class="mark"><i class="clock"></i>"The body clock’s low"</span>
      </div>
      <p class="finding">
        "The roster moved by 12\u{a0}h. As the last night shift starts, the body clock "
        "{words.clock_shift(shown.outlook.bodies[shown.roster.last_night().from].clock_lag())}."
      </p>
      <NightsTable roster={shown.roster} rows={@rows}/>
      <p class="note">
        "Each row runs from 18:00 to 18:00, and every minute in it is counted once. "
        "The times come from a simplified model, and aren’t a forecast for you."
      </p>
    </figure>
  </section>
}

view RowStrip(row: Row) {
  <span aria-hidden="true">{words.day_label(shown.roster, row.span.from)}</span>
  <div class="strip">
    <Lane span={row.span} activities={shown.outlook.activities} has_labels={false}/>
    if row.lowest is some(lowest) {
      <Over span={row.span} part={lowest.span} class="lowest"/>
    }
    <Pin span={row.span} minute={row.clock_low} level={body.full / 2} line={:rhythm}/>
  </div>
}

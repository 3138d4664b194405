// The parts of a chart. Lines are SVG, stretched to fit, and words are HTML, which keeps them
// readable at any width. In the SVG, x is the minute of the swing.
import ./body { full }
import ./outlook { Reading }
import ./plan { Activity }
import ./roster { Roster }
import ./runs { runs_in }
import ./swing_time { Span, hour, time_of_day }
import ./words

const plot_height = 1000

// Sleep starts and ends on quarter hours, so this catches every corner of a curve.
const minutes_per_point = 15

const sunset = 18 * hour
const night_length = 12 * hour

// The last two are dashed, and are what the combined curve and the rhythm are compared with.
pub table Line | label: Str {
  pressure     | "Sleep pressure"
  rhythm       | "Body rhythm"
  alertness    | "Combined"
  sample       | "The sample plan"
  unshifted    | "On day shifts"
}

// The points of a line across `span`, as SVG takes them.
pub fn line_points(span: Span, level_at: fn(Int) -> Int) -> Text {
  var points = ""
  for minute in span.from..span.to + 1 by minutes_per_point {
    points.add("{minute},{plot_height - level_at(minute) / (full / plot_height)} ")
  }

  points
}

pub fn percent_along(span: Span, minute: Int) -> F64 { percent_of(span, minute - span.from) }

pub fn percent_of(span: Span, minutes: Int) -> F64 { F64(minutes) * 100.0 / F64(span.length()) }

fn hours_in(span: Span) -> List<Int> {
  List.filled_by(span.length().ceil_div(hour), hours => span.from + hours * hour)
}

// A sky that darkens at night, with a line at each midnight. Its children are `Curve`s.
pub view Plot(span: Span, label: Str, children: view()) {
  <svg
    viewBox="{span.from} 0 {span.length()} {plot_height}"
    preserveAspectRatio="none"
    role="img"
    aria-label={label}
  >
    for minute in hours_in(span) {
      if time_of_day(minute) == sunset {
        <rect
          class="darkness"
          x={minute}
          width={min(night_length, span.to - minute)}
          height={plot_height}
        />
      } else if time_of_day(minute) == 0 {
        <line class="midnight" x1={minute} x2={minute} y2={plot_height}/>
      }
    }
    children()
  </svg>
}

pub view Curve(line: Line, points: Str, is_faint: Bool = false) {
  <polyline class="line-{line.name}" class.faint={is_faint} points={points}/>
}

// A dot on a curve, with a few words beside it.
pub view Pin(span: Span, minute: Int, level: Int, line: Line, text: Str = "") {
  <div
    class="pin line-{line.name}"
    style.left="{percent_along(span, minute)}%"
    style.bottom="{F64(level) * 100.0 / F64(full)}%"
  >
    if not text.is_empty() { <span>{text}</span> }
  </div>
}

// A box that lies over `part` of a chart of `span`.
pub view Over(span: Span, part: Span, children: view(), ...div) {
  <div
    style.position="absolute"
    style.left="{percent_along(span, part.from)}%"
    style.width="{percent_of(span, part.length())}%"
    ...
  >
    children()
  </div>
}

pub view LowestBand(span: Span, lowest: Reading, label: Str = "") {
  <Over span={span} part={lowest.span} class="lowest-band"><span>{label}</span></Over>
}

// Given a roster, it names the days too.
pub view Axis(span: Span, hours_apart: Int = 6, days_of: Roster? = none) {
  is_numbered = days_of is some(roster) and words.has_day_numbers(roster)

  <div class="axis" class.numbered={is_numbered} aria-hidden="true">
    for minute in hours_in(span) {
      if time_of_day(minute) % (hours_apart * hour) != 0 { continue }
      <span class.first={minute == span.from} style.left="{percent_along(span, minute)}%">
        if days_of is some(roster) and time_of_day(minute) % (12 * hour) == 0 {
          <b>"{words.day_label(roster, minute)} "</b>
        }
        {words.time(minute)}
      </span>
    }
  </div>
}

// A strip that shows what each minute is spent on.
pub view Lane(span: Span, activities: [Activity], has_labels: Bool = true) {
  <div class="lane" aria-hidden="true">
    for run in runs_in(activities, span) key run.span.from {
      <Over span={span} part={run.span} class="run doing-{run.activity.name}">
        if has_labels { <span>{run.activity.label}</span> }
      </Over>
    }
  </div>
}

pub view LineKey(line: Line) {
  <span class="key"><i class="stroke line-{line.name}"></i>{line.label}</span>
}

pub view ActivityKey(activity: Activity) {
  <span class="key"><i class="swatch doing-{activity.name}"></i>{activity.label}</span>
}

// Ready-made changes to try. Each goes on top of the reader's plan, so they can be combined.
import ./plan { Plan }
import ./week { Span, at, hour }

pub table Idea | label: Str {
  nap          | "Nap before the first night"
  sleep_in     | "Stay up, then sleep in"
  longer_days  | "Sleep longer by day"
  later_flight | "Sleep, then fly"
}

pub fn Idea.hint(self) -> Str {
  match self {
    :nap => "A nap lets out some pressure. Drag it into the morning, when there’s less to let out."
    :sleep_in =>
      "Late sleep pulls the body clock later. Does the dip go away, or just catch the bus?"
    :longer_days => "Pressure that’s left when you wake is carried into the next night."
    :later_flight =>
      "A sleep at camp lets out pressure before the trip. Waiting up only adds hours awake."
  }
}

// The part of the week in which to see the change and its effect.
pub fn Idea.scene(self) -> Span {
  match self {
    :nap | :sleep_in => Span { from: at(:tuesday, 23), to: at(:thursday, 8) }
    :longer_days => Span { from: at(:thursday, 6), to: at(:friday, 16) }
    :later_flight => Span { from: at(:friday, 18), to: at(:saturday, 21) }
  }
}

fn Idea.sleeps(self) -> List<Span> {
  match self {
    :nap => [Span(at(:wednesday, 14), 2 * hour)]
    :sleep_in => [Span(at(:wednesday, 1), 8 * hour + 30)]
    :longer_days => [
      Span(at(:thursday, 7, minutes: 30), 7 * hour + 30),
      Span(at(:friday, 7, minutes: 30), 7 * hour + 30),
    ]
    :later_flight => [Span(at(:saturday, 7, minutes: 30), 5 * hour + 30)]
  }
}

// Sleeps that are in the idea's way are replaced, and the rest are kept.
pub fn Idea.applied_to(self, plan: Plan) -> Plan {
  claim result.flight == if self == :later_flight { at(:saturday, 15) } else { plan.flight }
  claim every sleep in @sleeps() { result.sleeps.has(sleep) }
  claim every sleep in result.sleeps { plan.sleeps.has(sleep) or @sleeps().has(sleep) }

  // The reader only loses a sleep that shares a minute with one of the idea's, or with the trip.
  claim every sleep in plan.sleeps {
    result.sleeps.has(sleep)
      or @sleeps().any(other => other.from < sleep.to and sleep.from < other.to)
      or (result.flight < sleep.to and sleep.from < result.trip().to)
  }

  claim never panics

  added = @sleeps()
  flight = if self == :later_flight { at(:saturday, 15) } else { plan.flight }
  taken = added + [Span(flight, plan.roster.trip_length())]
  kept = plan.sleeps.filter(sleep => taken.all(span => span.is_apart_from(sleep)))
  Plan.checked(plan.roster, kept + added, flight) else panic("an idea overlaps the roster")
}

// Rosters and plans for tests to use.
import random { Rng }
import ./plan { Plan }
import ./roster { Roster, original }
import ./runs { runs_in }
import ./samples { sample }
import ./swing_time { Span }

pub const longest = Roster { ..original, days: 7, nights: 7 }
pub const shortest = Roster { days: 1, nights: 1, day_start: 240, bus_length: 60, drive_length: 15 }

pub const four_and_four = Roster {
  days: 4,
  nights: 4,
  day_start: 300,
  bus_length: 45,
  drive_length: 180,
}

pub fn plan_with(sleeps: [Span], flight: Int = sample.flight, roster: Roster = original) -> Plan {
  Plan.checked(roster, sleeps, flight) else panic("the test's plan doesn't fit its roster")
}

pub fn sample_with(nap: Span) -> Plan { plan_with(sample.sleeps + [nap]) }

pub fn sleepless(flight: Int, roster: Roster = original) -> Plan {
  plan_with([], flight: flight, roster: roster)
}

pub fn always_in_bed(flight: Int, roster: Roster = original) -> Plan {
  runs = runs_in(sleepless(flight, roster: roster).activities(), roster.timeline())
  sleeps = runs.filter(run => run.activity == :free).map(run => run.span)
  plan_with(sleeps, flight: flight, roster: roster)
}

pub fn random_roster(edit rng: Rng) -> Roster {
  Roster {
    days: 1 + rng.below(7),
    nights: 1 + rng.below(7),
    day_start: 240 + 15 * rng.below(17),
    bus_length: 15 + 15 * rng.below(4),
    drive_length: 15 + 15 * rng.below(20),
  }
}

// The flight is at any time, and anything from none to all of the time off is slept.
pub fn random_plan(edit rng: Rng, roster: Roster = original) -> Plan {
  earliest = roster.earliest_flight()
  flight = earliest + 15 * rng.below((roster.latest_flight() - earliest) / 15 + 1)
  share_asleep = rng.float()
  var sleeps = List<Span>()
  for run in runs_in(sleepless(flight, roster: roster).activities(), roster.timeline()) {
    var from = run.span.from
    while run.activity == :free and from < run.span.to {
      to = min(from + 15 * (1 + rng.below(32)), run.span.to)
      if rng.chance(share_asleep) { sleeps.push(Span { from, to }) }
      from = to
    }
  }

  rng.shuffle(edit sleeps)
  plan_with(sleeps, flight: flight, roster: roster)
}

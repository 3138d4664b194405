import ./original_week { at }
import ./samples { sample }

fn in_points(level: Int) -> F64 { F64(level) / F64(point) }

test "pressure follows the textbook's exponentials" {
  hours = each(1, 6, 12, 30)
  awake = follow(List.filled(hours * 60, Activity.work))[hours * 60]
  asleep = follow(List.filled(hours * 60, Activity.sleep))[hours * 60]
  expect (in_points(awake.pressure) - (100.0 - 47.0 * (-F64(hours) / 18.2).exp())).abs() < 0.1
  expect (in_points(asleep.pressure) - 53.0 * (-F64(hours) / 4.2).exp()).abs() < 0.1
}

test "pressure and the hours awake carry across midnight on the first night" {
  bodies = follow(sample.activities())
  midnight = at(:thursday, 0)
  expect bodies[midnight - 1].pressure < bodies[midnight].pressure < bodies[midnight + 1].pressure
  expect bodies[midnight + 1].minutes_awake == 18 * 60 + 1
}

test "the rhythm is close to a cosine that bottoms out at four" {
  for minute in 0..day {
    angle = F64(minute - at(:monday, 4)) / 1440.0 * 6.283185
    expect (in_points(on_arrival.rhythm(minute)) - (50.0 - 50.0 * angle.cos())).abs() < 1.1
  }
}

test "a clock that lags has its low later" {
  late = Body { pressure: 0, clock_lag_ms: 90 * 60_000 }
  expect late.clock_low() == 5 * 60 + 30
  expect late.rhythm(at(:friday, 5, minutes: 30)) == 0
}

test "morning sleep pulls the clock later, and evening sleep pulls it earlier" {
  expect on_arrival.after(at(:monday, 8), true).clock_lag_ms == 8000
  expect on_arrival.after(at(:monday, 20), true).clock_lag_ms == -8000
  expect on_arrival.after(at(:monday, 8), false).clock_lag_ms == 0
}

test "the clock holds still on day shifts, and moves under an hour for a day's sleep" {
  bodies = follow(sample.activities())
  expect bodies[at(:tuesday, 18)].clock_lag() == 0
  expect 30 < bodies[at(:thursday, 18)].clock_lag() - bodies[at(:wednesday, 18)].clock_lag() < 60
}

test "alertness weighs pressure against the rhythm by three to one" {
  body = Body { pressure: 60 * point }
  expect body.alertness(at(:monday, 4)) == 30 * point
  expect body.alertness(at(:monday, 16)) == 55 * point
}

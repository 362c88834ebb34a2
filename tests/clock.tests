// A clock that has been reset, or has no time at all.

import ../board { Sensors }
import ../sabbath { Calendar }
import ./helpers {
  at_meals, first_holiday, first_start, heater_starts, live_until, plugged_in, run, utc,
}

const reset_time = utc("2000-01-01T00:00:00")

fn sensor_reads() -> Int {
  Sensors.is_door_open.calls.size + Sensors.temperatures.calls.size
}

test "a clock that comes back from an outage at 2000 doesn't bring the lamp back" {
  var bench = plugged_in(first_start - 1h, [first_holiday])
  _ = run(edit bench, 2h)
  bench.outage(1m)
  bench.now = reset_time
  bench.refrigerator.is_open = true
  reads = sensor_reads()
  expect run(edit bench, 30m).all(status => status.mode == :needs_time and not status.outputs.lamp)
  expect sensor_reads() == reads > 0
  bench.now = utc("2027-01-08T18:00:00")
  expect bench.step().mode == :period
}

test "a time is believed from 1,000 days before the first period, or if there's none" {
  var bench = plugged_in(first_start, [first_holiday])
  expect bench.driver.mode_at(utc("2024-04-13T16:27:00")) == :ordinary
  expect bench.driver.mode_at(utc("2024-04-13T16:26:59")) == :needs_time
  expect bench.driver.mode_at(utc("2099-01-01T00:00:00")) == :ordinary
  bench.set_calendar(Calendar())
  expect bench.driver.mode_at(reset_time) == :ordinary
}

test "with a dead clock and an outage every eight hours, it still defrosts" {
  var bench = plugged_in(first_start - 14 * 24h, [first_holiday])
  bench.is_clock_set = false
  for _ in 0..14 * 3 {
    statuses = live_until(edit bench, bench.now + 8h - 1m, at_meals).statuses
    expect heater_starts(statuses) == [3h + 30m]
    bench.outage(1m)
  }

  for _ in 0..8 {
    _ = live_until(edit bench, bench.now + 1h, at_meals)
    expect bench.refrigerator.food.fridge < 7.5
  }
}

type Fault = dead | reset

// Each is how long the power lasts, in quarter hours, and then how many minutes it's off.
type Outages = List<(u8, u8)> where it.size <= 6

test "with no time at power-on, it defrosts 3½ hours later and every 12 hours from then" (
  fault: Fault,
  outages: Outages,
  is_set_later: Bool,
) {
  var bench = plugged_in(first_start, [first_holiday])
  for (quarters, minutes) in outages {
    match fault {
      :dead => bench.is_clock_set = false
      :reset => bench.now = reset_time + Int(minutes) * 1m
    }

    var statuses = run(edit bench, 15m)
    if is_set_later { (bench.is_clock_set, bench.now) = (true, first_start) }
    statuses.extend(run(edit bench, Int(quarters) * 15m))
    due = List.filled_by(6, round => 3h + 30m + round * 12h).filter(time => time < bench.uptime)
    expect heater_starts(statuses) == due
    bench.outage(Int(minutes) * 1m)
  }
}

// This records where rule 6 in NOTES.md isn't met, so that it can't get worse unnoticed.
test "with a dead clock, outages under 3½ hours apart still keep it from defrosting" {
  var bench = plugged_in(first_start - 14 * 24h, [first_holiday])
  bench.is_clock_set = false
  for _ in 0..14 * 8 {
    statuses = live_until(edit bench, bench.now + 3h - 1m, at_meals).statuses
    expect heater_starts(statuses).is_empty()
    bench.outage(1m)
  }

  expect bench.refrigerator.food.fridge.round() == 11.0
}

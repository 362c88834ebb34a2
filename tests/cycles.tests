// What each cycle is planned for, as the marks and the clock change under a known schedule.

import ../bench { Bench }
import ../board { Memory }
import ../sabbath { DoorPart, Period, Schedule, Settings }
import ../storage
import ./helpers { mark, plugged_in, run, tick, utc }

const midnight = utc("2027-01-09T00:00:00")
const whole_day = Period(midnight, midnight + 24h)

// A cycle cools for 10 minutes. From 12:00 to 17:00, it has 4 more for each use, and later 1 more.
fn afternoons() -> Schedule {
  var door = DoorPart { compressor_seconds: 100, damper_seconds: 100, defrost_seconds: 100 }
  door.hours[12..17].fill(24)
  door.hours[17..22].fill(6)
  door.hours[2] = 80
  Schedule { compressor_seconds: 700, damper_seconds: 400, defrost_seconds: 400, door }
}

// It's plugged in at `now`, and a period has the whole of the day.
fn started_at(now: Moment, minimum_rest: Duration = 5m) -> Bench {
  var bench = plugged_in(now, [whole_day], settings: Settings { minimum_rest })
  with Memory = edit bench.memory { storage.save_schedule(afternoons()) }
  bench.outage(0s)
  bench
}

fn cooling_in(edit bench: Bench, length: Duration = 30m) -> Duration {
  run(edit bench, length).count(status => status.outputs.compressor) * tick
}

test "a cycle goes by the hour and the use at its start" {
  var bench = started_at(midnight + 15h)
  mark(edit bench, midnight + 16h, midnight + 16h + 1m, 3)
  mark(edit bench, midnight + 16h + 31m, midnight + 17h + 30m, 0)
  _ = run(edit bench, 30m)
  for expected in [14m, 22m, 14m, 10m, 11m] { expect cooling_in(edit bench) == expected }
}

test "new marks, or a new time, take effect from the next cycle" {
  var bench = started_at(midnight + 13h)
  _ = run(edit bench, 1h + 5m)
  (door_use, moved_by, next) = each((3, 0h, 22m), (0, 0h, 10m), (1, 4h + 7m, 11m), (1, -7h, 10m))
  mark(edit bench, midnight, midnight + 24h, door_use)
  bench.now += moved_by
  expect cooling_in(edit bench, 25m) == 9m
  expect cooling_in(edit bench, next) == next and cooling_in(edit bench, 30m - next) == 0s
}

test "with no time since the power came on, it cools evenly, until the cycle after it has one" {
  var bench = started_at(midnight + 12h)
  mark(edit bench, midnight, midnight + 24h, 3)
  bench.is_clock_set = false
  _ = run(edit bench, 30m)
  expect cooling_in(edit bench) == 700s
  _ = run(edit bench, 1m)
  bench.is_clock_set = true
  expect cooling_in(edit bench, 29m) == 640s and cooling_in(edit bench) == 22m
}

test "on an ordinary day, marks reach the regular defrost, and the cooling if a thermometer fails" {
  day = midnight + 48h
  var bench = started_at(day + 13h)
  bench.refrigerator.has_thermometers = false
  (door_use, cooling, heating) = each((0, 10m, 300s), (2, 18m, 560s))
  mark(edit bench, day, day + 24h, door_use)
  _ = run(edit bench, 30m)
  expect cooling_in(edit bench) == cooling
  bench.refrigerator.has_thermometers = true
  _ = run(edit bench, 9h)
  bench.refrigerator.has_thermometers = false
  _ = run(edit bench, 30m)
  bench.refrigerator.has_thermometers = true
  expect run(edit bench, 30m).count(status => status.outputs.heater) * tick == heating
}

test "with no dates, it goes by the time of day, for use 1" {
  var bench = started_at(midnight + 13h)
  for address in [2816, 64] { bench.memory.bytes[address] = 0 }
  bench.outage(0s)
  expect run(edit bench, 30m).all(status => status.mode == :needs_calendar)
  expect cooling_in(edit bench) == 14m
}

test "after an outage, pauses that are being saved up are taken where they would have been" {
  var steady = started_at(midnight + 11h, minimum_rest: 15m)
  mark(edit steady, midnight + 13h, midnight + 15h, 3)
  _ = run(edit steady, 1h + each(0..12) * 25m)
  var cut = copy steady
  cut.outage(0s)
  _ = run(edit cut, 16m)
  _ = run(edit steady, 16m)
  expect run(edit cut, 6h) == run(edit steady, 6h)
}

test "the schedule in the settings is even, and ignores marks" {
  var bench =
    plugged_in(midnight + 13h, [whole_day], settings: Settings { first_schedule: afternoons() })
  mark(edit bench, midnight, midnight + 24h, each(0..=3))
  _ = run(edit bench, 30m)
  expect cooling_in(edit bench) == 700s
}

import math { tau }
import random

import ../bench { Bench }
import ../board { Temperatures }
import ../sabbath { Settings, lead_time, max_periods }
import ../simulator { Refrigerator }
import ./helpers {
  first_holiday, first_sabbath, first_start, live_until, plugged_in, run, sabbath_from, tick, week,
}

// Lets time pass, with the door opened at random for about eight minutes a day.
fn open_at_random(edit bench: Bench, length: Duration) {
  var rng = random.new(bench.now.seconds())
  _ = live_until(edit bench, bench.now + length, _ => rng.below(180) == 0)
  bench.refrigerator.is_open = false
}

fn expect_fresh_food_through_holiday(edit bench: Bench, warmest_freezer: F64 = -14.0) {
  open_at_random(edit bench, first_start - bench.now)
  for hour in 0..73 {
    expect bench.driver.mode_at(bench.now) == :period
    open_at_random(edit bench, 1h)
    expect 1.0 < bench.refrigerator.food.fridge < 5.0
    expect bench.refrigerator.food.freezer < warmest_freezer

    // Frost from before the holiday stays until its first defrost.
    if hour >= 12 { expect bench.refrigerator.frost_grams < 100.0 }
  }
}

test "a learned schedule keeps food fresh for three days, in any kitchen" {
  var bench = plugged_in(first_start - 3 * 24h, [first_holiday])
  bench.refrigerator = each(
    Refrigerator {},
    Refrigerator { kitchen: 3.0 },
    Refrigerator { kitchen: 12.0 },
    Refrigerator { kitchen: 33.0 },
    Refrigerator { compressor_watts: 60.0 },
    Refrigerator { compressor_watts: 70.0 },
    Refrigerator { compressor_watts: 250.0 },
  )

  expect_fresh_food_through_holiday(edit bench)
}

test "a learned schedule keeps food fresh with a compressor that needs a long rest" {
  settings = Settings { minimum_rest: 15m }
  var bench = plugged_in(first_start - 3 * 24h, [first_holiday], kitchen: 33.0, settings: settings)
  expect_fresh_food_through_holiday(edit bench)
}

test "a warm start isn't learned as a habit" {
  warm = Temperatures { fridge: 22.0, freezer: 22.0 }
  var bench = plugged_in(first_start - 49h, [first_holiday])
  bench.refrigerator = Refrigerator { air: warm, food: warm }
  expect_fresh_food_through_holiday(edit bench)
}

test "Friday's hot soup isn't learned as a habit" {
  var bench = plugged_in(first_start - 49h, [first_holiday])
  open_at_random(edit bench, 41h)
  bench.refrigerator.food.fridge += 10.0
  expect_fresh_food_through_holiday(edit bench)
}

test "a door left ajar isn't learned as a habit, though its frost gets a longer defrost" {
  var bench = plugged_in(first_start - 4 * 24h, [first_holiday])
  open_at_random(edit bench, 72h)
  before = bench.driver.schedule
  bench.refrigerator.is_open = true
  _ = run(edit bench, 2h)
  open_at_random(edit bench, 2h)
  expect before.defrost_seconds < 12 * 60 and bench.driver.schedule.defrost_seconds == 20 * 60

  // Melting all that frost warms the freezer by another degree for an hour.
  expect_fresh_food_through_holiday(edit bench, warmest_freezer: -13.0)
}

test "it follows a change of season within a week" {
  var bench = plugged_in(first_start - 15 * 24h, [first_holiday], kitchen: 16.0)
  open_at_random(edit bench, 8 * 24h)
  bench.refrigerator.kitchen = 30.0
  expect_fresh_food_through_holiday(edit bench)
}

test "it takes two ordinary days to learn, and nothing is learned from a failed thermometer" {
  var bench = plugged_in(first_start - 30 * 24h, [first_sabbath])
  bench.refrigerator.has_thermometers = false
  open_at_random(edit bench, 72h)
  bench.refrigerator.has_thermometers = true
  open_at_random(edit bench, 48h - tick)
  expect not bench.step(tick).has_learned and bench.driver.schedule == Settings {}.first_schedule
  expect bench.step(tick).has_learned and bench.driver.schedule != Settings {}.first_schedule
}

test "the schedule is frozen and already saved, even if the power is off as the period starts" {
  var bench = plugged_in(first_start - 72h, [first_holiday], kitchen: 30.0)
  open_at_random(edit bench, 72h - lead_time)
  frozen = bench.driver.schedule
  memory = bench.memory
  if each(false, true) { bench.outage(1h) }
  open_at_random(edit bench, 70h)
  expect bench.step().has_learned and bench.driver.schedule == frozen and bench.memory == memory
}

test "a memory that fails is reported, and the driver carries on" {
  var bench = plugged_in(first_start - 30 * 24h, [first_sabbath])
  bench.memory.fails_at = bench.memory.bytes_written
  open_at_random(edit bench, 49h)
  status = bench.step(tick)
  expect status.has_learned and status.has_memory_fault

  bench.memory.fails_at = none
  open_at_random(edit bench, 3h)
  expect not bench.step(tick).has_memory_fault
}

test "a full calendar goes by, with its seasons and an outage every few weeks" {
  set_time_limit(120s)
  starts = List.filled_by(max_periods, index => first_start + index * week)
  var bench = plugged_in(first_start - 3 * 24h, starts.map(sabbath_from))
  for index, start in starts {
    bench.refrigerator.kitchen = 22.0 + 6.0 * (F64(index) / 52.0 * tau).sin()
    open_at_random(edit bench, start - bench.now + 5h)
    if index % 3 == 0 { bench.outage(15m) }
    open_at_random(edit bench, 19h)
    expect bench.step(tick).mode == :period
    expect 1.0 < bench.refrigerator.food.fridge < 5.0 and bench.refrigerator.food.freezer < -14.0
  }
}

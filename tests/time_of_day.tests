// A busy door needs more cooling by day than by night.

import ../bench { Bench }
import ./helpers {
  FoodRange, Habit, first_holiday, first_start, holiday_from, plugged_in, use_door, week,
}

// This family's hours are `later` than 07:00 to 22:00.
fn expect_food_between(
  take bench: Bench,
  start: Moment,
  coldest: F64,
  warmest: F64,
  later: Duration = 0h,
) {
  var range = FoodRange {}
  range.watch(
    edit bench,
    start,
    start + 73h,
    now => Habit.every_ten_minutes.is_door_open(now - later),
  )
  expect coldest <= range.coldest and range.warmest <= warmest
}

test "with a busy door and a week to learn, food stays between 1.5 and 5 °C" {
  bench = plugged_in(first_start - week, [first_holiday], kitchen: each(12.0, 22.0, 33.0))
  expect_food_between(bench, first_start, 1.5, 5.0)
}

test "it stays between 1 and 5.5 °C after three days, whenever the period starts or the family wakes" {
  set_time_limit(120s)
  start = first_start + each(0..24) * 1h
  bench =
    plugged_in(start - each(3, 7) * 24h, [holiday_from(start)], kitchen: each(12.0, 22.0, 33.0))
  expect_food_between(bench, start, 1.0, 5.5, later: each(0h, 8h))
}

test "and between 0.5 and 6 °C with an outage every day for two weeks, at any hour" {
  set_time_limit(120s)
  var bench = plugged_in(first_start - 14 * 24h, [first_holiday], kitchen: each(12.0, 22.0, 33.0))
  var next = bench.now + each(0..24) * 1h
  while next < first_start {
    _ = use_door(edit bench, :every_ten_minutes, next - bench.now)
    bench.outage(1m)
    next += 24h
  }

  expect_food_between(bench, first_start, 0.5, 6.0)
}

test "it follows a change of hours within a week" {
  var bench = plugged_in(first_start - 14 * 24h, [first_holiday], kitchen: 33.0)
  _ = use_door(edit bench, :every_ten_minutes, 7 * 24h)
  expect_food_between(bench, first_start, 1.0, 5.5, later: each(1h, 8h, 12h))
}

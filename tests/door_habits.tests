// How far the food strays in a three-day period, for families that sleep at night. These are the
// figures in README.md.

import ../sabbath { Settings }
import ./helpers {
  FoodRange, Habit, at_meals, first_holiday, first_start, holiday_from, live_through, live_until,
  plugged_in,
}

// Tries cold, usual and hot kitchens, periods that start round the clock, and three or seven days
// of learning.
fn food_range(ordinary: Habit, in_period: Habit, minimum_rest: Duration = 5m) -> (F64, F64) {
  var range = FoodRange {}
  for kitchen in [3.0, 22.0, 33.0] {
    for hour in 0..24 {
      start = first_start + hour * 61m
      period = holiday_from(start)
      for days in [3, 7] {
        var bench = plugged_in(start - days * 24h, [period], kitchen, Settings { minimum_rest })
        _ = live_until(edit bench, start, now => ordinary.is_door_open(now))
        range.include(live_through(edit bench, period, now => in_period.is_door_open(now)).food)
      }
    }
  }

  range.to_half_degrees()
}

test "with ten minutes of door a day or less, used as usual, food stays between 2 and 4.5 °C" {
  set_time_limit(120s)
  expect food_range(:at_meals, :at_meals) == (2.0, 4.5)
  expect food_range(:every_half_hour, :every_half_hour) == (2.0, 4.5)
}

test "with a busy door, used as usual, food stays between 2 and 5 °C" {
  set_time_limit(120s)
  expect food_range(:every_ten_minutes, :every_ten_minutes) == (2.0, 5.0)
}

test "with a compressor that needs a long rest, food stays between 1.5 and 5.5 °C" {
  set_time_limit(120s)
  expect food_range(:at_meals, :at_meals, minimum_rest: 15m) == (1.5, 5.5)
}

// The tests below record where rule 6 in NOTES.md isn't met, so that it can't get worse unnoticed.

test "a door that's kept shut in a period that isn't marked leaves food too cold" {
  set_time_limit(120s)
  expect food_range(:at_meals, :kept_shut) == (-1.0, 4.5)
  expect food_range(:every_ten_minutes, :kept_shut) == (-8.0, 4.5)
}

test "a door that's busier in a period that isn't marked leaves food too warm" {
  set_time_limit(120s)
  expect food_range(:at_meals, :every_ten_minutes) == (2.5, 10.5)
}

test "until a schedule is learned, the default one suits only a usual kitchen" {
  (kitchen, coldest, warmest) = each((12.0, -4.0, 4.0), (22.0, 3.0, 6.0), (33.0, 3.0, 14.5))
  var bench = plugged_in(first_start - 24h, [first_holiday], kitchen)
  food = live_through(edit bench, first_holiday, at_meals).food
  expect food.to_half_degrees() == (coldest, warmest)
}

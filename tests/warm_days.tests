// A kitchen that's warmer or cooler at just the hours when the door is used.

import time

import ../bench { Bench }
import ./families { FoodRange, Habit, expect_within, first_start, mark }
import ./helpers { calendar_of }

// It learns for a week. The period is marked with `door_use`, and `is_door_open` is for the period.
fn food_in_period(
  day: F64,
  night: F64,
  habit: Habit,
  door_use: Int,
  step: Duration,
  is_door_open: fn(Moment) -> Bool,
) -> FoodRange {
  end = first_start + 73h
  var bench = Bench(first_start - 7 * 24h), range = FoodRange {}
  bench.set_calendar(calendar_of([(first_start, end)]))
  mark(edit bench, first_start, end, door_use)
  while bench.now < end {
    (now, is_period) = (bench.now, bench.now >= first_start)
    bench.refrigerator.kitchen = if 7 <= time.time_of_day(now).hour < 22 { day } else { night }
    bench.refrigerator.is_open = if is_period { is_door_open(now) } else { habit.is_door_open(now) }
    _ = bench.step(step)
    if is_period { range.take_in(bench.refrigerator.food.fridge) }
  }

  range
}

test "a right mark keeps the food fresh in a kitchen that's cooler at night, or warmer" {
  set_time_limit(120s)
  (day, night) = each((25.0, 19.0), (24.0, 20.0), (19.0, 25.0))
  door_use = each(3, 0, 2, 1)
  food = food_in_period(day, night, :every_half_hour, door_use, 1s, now => {
    delays = List.filled_by(door_use, index => 30m * index / door_use)
    delays.any(later => Habit.every_half_hour.is_door_open(now - later))
  })

  expect_within(food, 1.0, 5.5)
}

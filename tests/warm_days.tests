// A kitchen that's warmer or cooler at just the hours when the door is used.

import time

import ../board { Memory }
import ../habit { DoorCost }
import ../sabbath { DoorUse }
import ../storage
import ./helpers {
  FoodRange, Habit, Kitchen, expect_within, first_holiday, first_start, mark, plugged_in, tick,
  use_door, week,
}

// It learns for a week. The period is marked with `door_use`, and `is_door_open` is for the period.
fn food_in_period(
  day: F64,
  night: F64,
  habit: Habit,
  door_use: Int,
  step: Duration,
  is_door_open: fn(Moment) -> Bool,
) -> FoodRange {
  end = first_start + 73h
  var bench = plugged_in(first_start - week, [first_holiday]), range = FoodRange {}
  mark(edit bench, first_start, end, door_use)
  while bench.now < end {
    (now, is_period) = (bench.now, bench.now >= first_start)
    bench.refrigerator.kitchen = if 7 <= time.time_of_day(now).hour < 22 { day } else { night }
    bench.refrigerator.is_open = if is_period { is_door_open(now) } else { habit.is_door_open(now) }
    _ = bench.step(step)
    if is_period { range.take_in(bench.refrigerator.food.fridge) }
  }

  range
}

test "a right mark keeps the food fresh in a kitchen that's cooler at night, or warmer" {
  set_time_limit(120s)
  (day, night) = each((25.0, 19.0), (24.0, 20.0), (19.0, 25.0))
  door_use = each(3, 0, 2, 1)
  food = food_in_period(day, night, :every_half_hour, door_use, 1s, now => {
    delays = List.filled_by(door_use, index => 30m * index / door_use)
    delays.any(later => Habit.every_half_hour.is_door_open(now - later))
  })

  expect_within(food, 1.0, 5.5)
}

test "a cost that was saved with the kitchen's warmth in it isn't used" {
  end = first_start + 73h
  var bench = plugged_in(first_start - week, [first_holiday]), range = FoodRange {}
  mark(edit bench, first_start, end, 3)
  _ = use_door(edit bench, :every_half_hour, 7 * 24h - 5h)
  with Memory = edit bench.memory {
    var history = storage.load_history() else panic("it has learned")
    history.habit.cost = DoorCost { compressor: 597, damper: 1152 }
    storage.save_history(history)
  }

  bench.outage(0s)
  _ = use_door(edit bench, :every_half_hour, 5h)
  range.watch(edit bench, first_start, end, now => Habit.every_ten_minutes.is_door_open(now))
  expect_within(range, 1.0, 5.5)
}

type Swing = Int where -10 <= it <= 10

// These are the figures in README.md.
test "in any kitchen, a right mark keeps the food within limits that go by how much it swings" (
  day: Kitchen,
  swing: Swing,
  habit: Habit,
  door_use: DoorUse,
) {
  set_time_limit(120s)
  night = (day + swing).clamp(3, 33)
  food = food_in_period(F64(day), F64(night), habit, door_use, tick, now => {
    [0s, 200s, 100s][..door_use].any(later => habit.is_door_open(now - later))
  })

  is_mild = (day - night).abs() <= 6
  (coldest, warmest) = match habit {
    // The compressor can't keep up with this in a hot kitchen, even if that's steady.
    :every_ten_minutes if door_use == 3 => (-1.0, 10.0)
    :every_half_hour if is_mild => (1.0, 5.5)
    :at_meals if is_mild => (0.0, 5.5)
    else => if is_mild { (-1.0, 6.0) } else { (-1.0, 7.0) }
  }

  expect_within(food, coldest, warmest)
}

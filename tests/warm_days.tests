// A kitchen that's warmer or cooler at just the hours when the door is used.

import time

import ../board { Memory }
import ../learning/door_cost { DoorCost }
import ../sabbath { DoorUse }
import ../storage
import ./helpers {
  FoodRange, Habit, Kitchen, every_half_hour, every_ten_minutes, expect_within, first_holiday,
  first_start, live_until, mark, plugged_in, tick, week,
}

// It learns for a week. The period is marked with `door_use`, and `is_door_open` is for the period.
fn food_in_period(
  day: F64,
  night: F64,
  habit: Habit,
  door_use: Int,
  step: Duration,
  is_door_open: fn(Moment) -> Bool,
) -> FoodRange {
  end = first_holiday.end()
  var bench = plugged_in(first_start - week, [first_holiday]), range = FoodRange {}
  mark(edit bench, first_start, end, door_use)
  while bench.now < end {
    is_day = 7 <= time.time_of_day(bench.now).hour < 22
    bench.refrigerator.kitchen = if is_day { day } else { night }
    if bench.now < first_start {
      _ = live_until(edit bench, bench.now + 1m, now => habit.is_door_open(now), step)
    } else {
      range.include(live_until(edit bench, bench.now + 1m, is_door_open, step).food)
    }
  }

  range
}

test "a right mark keeps the food fresh in a kitchen that's cooler at night, or warmer" {
  set_time_limit(120s)
  (day, night) = each((25.0, 19.0), (24.0, 20.0), (19.0, 25.0))
  door_use = each(3, 0, 2, 1)
  food = food_in_period(day, night, :every_half_hour, door_use, 1s, now => {
    delays = List.filled_by(door_use, index => 30m * index / door_use)
    delays.any(later => every_half_hour(now - later))
  })

  expect_within(food, 1.0, 5.5)
}

test "a cost that was saved with the kitchen's warmth in it isn't used" {
  end = first_holiday.end()
  var bench = plugged_in(first_start - week, [first_holiday])
  mark(edit bench, first_start, end, 3)
  _ = live_until(edit bench, first_start - 5h, every_half_hour)
  with Memory = edit bench.memory {
    var history = storage.load_history() else panic("it has learned")
    history.cost = DoorCost { compressor: 597, damper: 1152 }
    storage.save_history(history)
  }

  bench.outage(0s)
  _ = live_until(edit bench, first_start, every_half_hour)
  expect_within(live_until(edit bench, end, every_ten_minutes).food, 1.0, 5.5)
}

type Swing = Int where -10 <= it <= 10

// These are the figures in README.md.
test "in any kitchen, a right mark keeps the food within limits that go by how much it swings" (
  day: Kitchen,
  swing: Swing,
  habit: Habit,
  door_use: DoorUse,
) {
  set_time_limit(120s)
  night = (day + swing).clamp(3, 33)
  food = food_in_period(
    F64(day),
    F64(night),
    habit,
    door_use,
    tick,
    now => habit.is_door_open(now, door_use),
  )

  is_mild = (day - night).abs() <= 6
  (coldest, warmest) = match habit {
    // The compressor can't keep up with this in a hot kitchen, even if that's steady.
    :every_ten_minutes if door_use == 3 => (-1.0, 10.0)
    :every_half_hour if is_mild => (1.0, 5.5)
    :at_meals if is_mild => (0.0, 5.5)
    else => if is_mild { (-1.0, 6.0) } else { (-1.0, 7.0) }
  }

  expect_within(food, coldest, warmest)
}

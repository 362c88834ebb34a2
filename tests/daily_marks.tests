// A family marks the same hours as away, day after day, so learning never sees those hours.

import ./helpers {
  FoodRange, Habit, Kitchen, expect_within, first_holiday, first_start, live_through, live_until,
  mark, plugged_in, tick, utc,
}

// It learns for a week, and then the family is away for 14 days, from `leaves` after each midnight.
// Returns what the food goes through in the period that follows, which isn't marked.
fn food_after_marks(
  kitchen: F64,
  habit: Habit,
  leaves: Duration,
  length: Duration,
  step: Duration,
) -> FoodRange {
  var bench = plugged_in(utc("2026-12-18T00:00:00"), [first_holiday], kitchen)
  first = utc("2026-12-25T00:00:00") + leaves
  for day in 0..14 {
    mark(edit bench, first + day * 24h, first + day * 24h + length, 0)
  }

  calendar = copy bench.driver.calendar else panic("it has dates")
  _ = live_until(
    edit bench,
    first_start,
    now => habit.is_door_open(now) and calendar.use_at(now) != 0,
    step,
  )
  live_through(edit bench, first_holiday, now => habit.is_door_open(now), step).food
}

test "marking the nights as away doesn't harm the next period's food" {
  set_time_limit(120s)
  (kitchen, leaves, length) = each((33.0, 23h, 7h), (28.0, 21h + 30m, 9h), (22.0, 21h + 30m, 9h))
  expect_within(food_after_marks(kitchen, :every_ten_minutes, leaves, length, 1s), 1.0, 5.5)
}

type HalfHours = Int where 0 <= it < 48
type HalfHoursAway = Int where 1 <= it <= 32

test "marking any hours as away, for up to 16 a day, leaves food between 0.5 and 6 °C" (
  kitchen: Kitchen,
  habit: Habit,
  leaves: HalfHours,
  away: HalfHoursAway,
) {
  set_time_limit(120s)
  expect_within(food_after_marks(F64(kitchen), habit, leaves * 30m, away * 30m, tick), 0.5, 6.0)
}

// A busy door in a warm kitchen is the hardest, and drawn hours seldom hit the worst.
test "with a busy door, food stays fresh whenever the marked nights begin and end" {
  set_time_limit(120s)
  (leaves, length) = (21h + each(0..8) * 30m, 5h + each(0..8) * 30m)
  food = food_after_marks(each(28.0, 33.0), :every_ten_minutes, leaves, length, tick)
  expect_within(food, 1.0, 5.5)
}

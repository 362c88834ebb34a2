// A door that's shut now and then lets in nearly as much damp air as one that stands open.

import ../bench { Bench }
import ../simulator { Refrigerator }
import ./families { Habit, expect_within, first_start, live_until, utc }
import ./helpers { calendar_of }

test "hours of cleaning don't harm the food, though the door is shut once an hour" {
  set_time_limit(120s)
  from = utc(each("2027-01-06T09:00:00", "2027-01-01T09:00:00"))
  until = from + each(6h, 8h)
  var bench = Bench(first_start - 14 * 24h, Refrigerator { kitchen: each(22.0, 33.0) })
  bench.set_calendar(calendar_of([(first_start, first_start + 25h)]))
  _ = live_until(edit bench, from, 1s, now => Habit.at_meals.is_door_open(now))
  _ = live_until(edit bench, until, 1s, now => (now - from) % 1h < 55m)
  _ = live_until(edit bench, first_start, 1s, now => Habit.at_meals.is_door_open(now))
  period = live_until(edit bench, first_start + 25h, 1s, now => Habit.at_meals.is_door_open(now))
  expect_within(period.food, 1.0, 5.5)
}

// A door that's shut now and then lets in nearly as much damp air as one that stands open.

import ./helpers {
  FoodRange, Kitchen, at_meals, expect_within, first_sabbath, first_start, holiday_from,
  live_through, live_until, plugged_in, run, tick, utc,
}

test "hours of cleaning don't harm the food, though the door is shut once an hour" {
  set_time_limit(120s)
  from = utc(each("2027-01-06T09:00:00", "2027-01-01T09:00:00"))
  until = from + each(6h, 8h)
  var bench = plugged_in(first_start - 14 * 24h, [first_sabbath], kitchen: each(22.0, 33.0))
  _ = live_until(edit bench, from, at_meals, 1s)
  _ = live_until(edit bench, until, now => (now - from) % 1h < 55m, 1s)
  expect_within(live_through(edit bench, first_sabbath, at_meals, 1s).food, 1.0, 5.5)
}

type WorkMinutes = Int where 1 <= it <= 12 * 60
type HoursBefore = Int where 36 <= it <= 7 * 24

// The door is opened and shut in each of these ways in turn, again and again.
type Rhythm = List<Bout> where 1 <= it.size <= 3
data Bout { open_minutes: BoutMinutes, shut_ticks: ShutTicks }
type BoutMinutes = Int where 1 <= it <= 90
type ShutTicks = Int where 1 <= it <= 900

// Short openings with long breaks between them are a busy door, and not one that's left open.
fn Bout.break_length(self) -> Duration {
  if @open_minutes > 5 { @shut_ticks * tick } else { min(@shut_ticks * tick, @open_minutes * 30s) }
}

test "however it's opened and shut for up to 12 hours, food is fresh 36 hours later or more" (
  kitchen: Kitchen,
  rhythm: Rhythm,
  minutes: WorkMinutes,
  hours_before: HoursBefore,
  later: u8,
) {
  set_time_limit(120s)
  range = food_after_cleaning(kitchen, rhythm, minutes, hours_before, later)
  is_busy = rhythm.any(bout => bout.open_minutes < 10 and bout.break_length() > 30m)
  expect_within(range, if is_busy { 0.5 } else { 1.0 }, 5.5)
}

// These count toward the hours when the door is used, so the schedule's cooling moves toward them.
test "six minutes an hour all day leave it a little colder" {
  rhythm: Rhythm = [Bout { open_minutes: 6, shut_ticks: 320 }]
  food = food_after_cleaning(33, rhythm, minutes: 720, hours_before: 36, later: 74)
  expect food.to_half_degrees() == (0.5, 4.5)
}

fn food_after_cleaning(
  kitchen: Kitchen,
  rhythm: Rhythm,
  minutes: WorkMinutes,
  hours_before: HoursBefore,
  later: u8,
) -> FoodRange {
  start = first_start + Int(later) * 7m
  until = start - hours_before * 1h
  var bench = plugged_in(until - minutes * 1m - 48h, [holiday_from(start)], kitchen: F64(kitchen))
  _ = live_until(edit bench, bench.now + 48h, at_meals)
  while bench.now < until {
    for bout in rhythm {
      for (is_open, length) in [(true, bout.open_minutes * 1m), (false, bout.break_length())] {
        bench.refrigerator.is_open = is_open
        _ = run(edit bench, min(length, until - bench.now))
      }
    }
  }

  live_through(edit bench, holiday_from(start), at_meals).food
}

// A door that's left open in a period ices the coil, and the driver never sees it open.

import ../bench { Bench }
import ../board { Temperatures }
import ../sabbath { Period }
import ./helpers {
  Habit, Kitchen, at_meals, expect_within, first_start, holiday_from, kept_shut, left_open,
  live_through, live_until, plugged_in, run, sabbath_from, utc, week,
}

const friday_night = utc("2027-01-08T22:00:00")

// It's plugged in a week before the first of three periods, a week apart.
fn before_three_periods(start: Moment, first_length: Duration, kitchen: F64) -> Bench {
  later = [1, 2].map(weeks => sabbath_from(start + weeks * week))
  plugged_in(start - week, [Period(start, start + first_length)] + later, kitchen)
}

fn expect_fresh_food_in_later_periods(
  edit bench: Bench,
  start: Moment,
  opens: Moment,
  length: Duration,
  step: Duration,
) {
  _ = live_until(edit bench, opens, at_meals, step)
  _ = live_until(edit bench, opens + length, left_open, step)
  for later in [start + week, start + 2 * week] {
    period = live_through(edit bench, sabbath_from(later), at_meals, step)
    expect_within(period.food, 1.0, 5.5)
    expect period.warmest_freezer < -10.0
  }
}

test "a door that's open all Friday night doesn't harm the food in the next two periods" {
  set_time_limit(120s)
  var bench = before_three_periods(first_start, each(25h, 73h), each(22.0, 33.0))
  expect_fresh_food_in_later_periods(edit bench, first_start, friday_night, each(8h, 12h), 1s)
}

test "and changes no write until its own period ends" {
  set_time_limit(120s)
  (length, open_for) = (each(25h, 73h), each(8h, 12h))
  var careful = before_three_periods(first_start, length, each(22.0, 33.0))
  var careless = copy careful
  while careful.now < first_start + length {
    now = careful.now
    careful.refrigerator.is_open = at_meals(now)
    careless.refrigerator.is_open =
      careful.refrigerator.is_open or friday_night <= now < friday_night + open_for
    expect careless.step() == careful.step()
  }
}

test "if the door is never left open, the heater runs only in the regular defrosts" {
  set_time_limit(120s)
  var bench = before_three_periods(first_start, each(25h, 73h), each(22.0, 33.0))
  habit = each(Habit.at_meals, :every_ten_minutes)
  weeks = live_until(edit bench, first_start + 3 * week, now => habit.is_door_open(now), 1s)
  expect weeks.extra_heating == 0s
}

test "nor whenever the period ends, even just after a defrost or a meal" {
  set_time_limit(120s)
  end = first_start + 25h + each(0..24 * 12) * 5m
  var bench = plugged_in(first_start - 72h, [Period(first_start, end)], kitchen: 33.0)
  habit = each(Habit.at_meals, :every_ten_minutes)
  expect live_until(edit bench, end + 4h, now => habit.is_door_open(now)).extra_heating == 0s
}

test "12 defrosts are owed if a period leaves the fridge over 5 °C too warm, or the freezer over 11" {
  (fridge, freezer, count) = each((8.0, -7.0, 0), (8.1, -18.0, 12), (3.0, -6.9, 12))
  var bench = plugged_in(first_start, [Period(first_start, first_start + 1h)])
  _ = run(edit bench, 1h)

  // It goes by the first reading that it gets.
  bench.refrigerator.has_thermometers = false
  _ = run(edit bench, each(0m, 30m))
  bench.refrigerator.has_thermometers = true
  bench.refrigerator.air = Temperatures { fridge, freezer }
  days = live_until(edit bench, first_start + 72h, kept_shut)
  expect days.extra_heating.seconds().ceil_div(20 * 60) == count
}

type PeriodHours = Int where 13 <= it <= 73
type OpenMinutes = Int where 1 <= it <= 12 * 60
type HoursAfter = Int where 36 <= it <= 14 * 24

// The opening starts anywhere in the period, so it may outlast it.
test "no opening of up to 12 hours in a period harms the food in one that's 36 hours later or more" (
  kitchen: Kitchen,
  later: u8,
  hours: PeriodHours,
  when: u8,
  minutes: OpenMinutes,
  hours_after: HoursAfter,
) {
  set_time_limit(120s)
  start = first_start + Int(later) * 7m
  (end, opens) = (start + hours * 1h, start + hours * 1h * Int(when) / 255)
  shuts = opens + minutes * 1m
  next = max(end, shuts) + hours_after * 1h
  var bench =
    plugged_in(start - week, [Period(start, end), holiday_from(next)], kitchen: F64(kitchen))
  _ = live_until(edit bench, next, now => opens <= now < shuts or at_meals(now))
  food = live_until(edit bench, next + 73h, at_meals).food

  // In a cold room, an iced refrigerator may not be warm enough to show it.
  if kitchen >= 12 { expect_within(food, 1.0, 5.5) } else { expect_within(food, -1.0, 7.0) }
}

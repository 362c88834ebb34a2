// A family marks the time when it has guests or is away.

import ../bench { Bench }
import ../board { Memory, Outputs }
import ../learning/door_cost { DoorCost }
import ../sabbath { Period }
import ../storage
import ./helpers {
  FoodRange, Habit, at_meals, every_half_hour, every_ten_minutes, expect_within, first_holiday,
  first_start, holiday_from, kept_shut, live_through, live_until, mark, plugged_in, run, tick, utc,
  week,
}

const end = first_holiday.end()

test "a busy family that's away for the period finds its food fresh" {
  var bench = plugged_in(first_start - week, [first_holiday], kitchen: each(12.0, 22.0, 33.0))
  mark(edit bench, first_start, end, 0)
  _ = live_until(edit bench, bench.now + week, every_ten_minutes)
  expect_within(live_through(edit bench, first_holiday, kept_shut).food, 1.0, 5.0)
}

// The rule of thumb is too low for this one, since its compressor mostly runs for the damper.
test "it has learned what the door costs a strong compressor" {
  var bench = plugged_in(first_start - week, [first_holiday], kitchen: 33.0)
  bench.refrigerator.compressor_watts = 250.0
  mark(edit bench, first_start, end, 3)
  _ = live_until(edit bench, bench.now + week, every_half_hour)
  expect_within(live_through(edit bench, first_holiday, every_ten_minutes).food, 2.0, 5.5)
}

const guests_leave = utc("2027-01-10T17:27:00")

// Guests come for one period, and the family is away for the next. It's returned as they arrive.
fn guests_and_then_a_trip(kitchen: F64) -> Bench {
  periods = [Period(first_start, guests_leave), Period(guests_leave, end)]
  var bench = plugged_in(first_start - week, periods, kitchen)
  mark(edit bench, first_start, guests_leave, 3)
  mark(edit bench, guests_leave, end, 0)
  _ = live_until(edit bench, bench.now + week, every_half_hour)
  bench
}

test "periods that meet keep their own marks, and the food stays fresh through both" {
  var bench = guests_and_then_a_trip(each(12.0, 22.0, 33.0))
  calendar = copy bench.driver.calendar else panic("it has dates")
  expect calendar.periods().size == 1
  expect calendar.use_at(guests_leave - 1s) == 3 and calendar.use_at(guests_leave) == 0
  expect_within(live_until(edit bench, guests_leave, every_ten_minutes).food, 1.0, 6.0)
  expect_within(live_until(edit bench, end, kept_shut).food, 1.0, 6.0)
}

fn writes_until(edit bench: Bench, until: Moment) -> List<Outputs> {
  run(edit bench, until - bench.now).map(status => status.outputs)
}

test "if the clock loses the time, the uptime carries the hours and the marks forward" {
  var working = guests_and_then_a_trip(each(12.0, 22.0, 33.0))
  _ = writes_until(edit working, utc("2027-01-09T18:00:00"))
  var lost = copy working
  for (is_clock_set, until) in [(false, utc("2027-01-11T06:00:00")), (true, end)] {
    lost.is_clock_set = is_clock_set
    expect writes_until(edit lost, until) == writes_until(edit working, until)
  }
}

test "if the power fails and the time stays unknown, the marks change nothing" {
  var marked = guests_and_then_a_trip(each(12.0, 22.0, 33.0))
  _ = writes_until(edit marked, utc("2027-01-09T18:00:00"))
  marked.is_clock_set = false
  marked.outage(1m)
  var unmarked = copy marked
  mark(edit unmarked, first_start, end, 1)
  expect writes_until(edit marked, end) == writes_until(edit unmarked, end)
}

test "marked time changes nothing that's been learned, however long it lasts" {
  var bench = plugged_in(first_start - 60 * 24h, [first_holiday])
  _ = live_until(edit bench, bench.now + 3 * 24h + 1h, at_meals)
  mark(edit bench, bench.now, bench.now + 40 * 24h, each(0, 2, 3))
  before = bench
  bench.refrigerator.kitchen = 33.0
  _ = live_until(edit bench, bench.now + 40 * 24h, every_ten_minutes)
  expect bench.driver.schedule == before.driver.schedule and bench.memory == before.memory

  // The next window adds to those from before the mark.
  bench.refrigerator.kitchen = 22.0
  _ = live_until(edit bench, bench.now + 3h + tick, at_meals)
  (was, now) = (before.driver.schedule, bench.driver.schedule)
  expect bench.memory != before.memory
  expect (Int(now.compressor_seconds) - Int(was.compressor_seconds)).abs() < 15
}

test "marks don't change the mode, the thermostat, the lamp or the extra defrosts" {
  var unmarked = plugged_in(first_start - 40h, [first_holiday])
  var marked = copy unmarked
  mark(edit marked, marked.now, end, each(0, 2, 3))
  for is_open in [true, false] {
    (unmarked.refrigerator.is_open, marked.refrigerator.is_open) = (is_open, is_open)
    length = if is_open { 3h } else { 40h }
    expect run(edit marked, length) == run(edit unmarked, length)
  }
}

test "a door that's left ajar at the end of a mark isn't learned as a habit afterward" {
  var bench = plugged_in(first_start - 73h - each(0..8) * 1h, [first_holiday], kitchen: 33.0)
  _ = live_until(edit bench, bench.now + 49h, at_meals)
  mark(edit bench, bench.now, bench.now + 1h, 2)
  before = bench.driver.schedule
  bench.refrigerator.is_open = true
  _ = run(edit bench, 59m)
  _ = live_until(edit bench, bench.now + 22h, at_meals)
  expect bench.driver.schedule.compressor_seconds == before.compressor_seconds
  expect live_through(edit bench, first_holiday, at_meals).food.coldest >= 1.0
}

test "a trip of ten days isn't learned as a habit" {
  var bench = plugged_in(first_start - 17 * 24h, [first_holiday], kitchen: each(12.0, 22.0, 33.0))
  mark(edit bench, first_start - 10 * 24h, first_start, 0)
  _ = live_until(edit bench, bench.now + week, every_ten_minutes)
  before = bench.driver.schedule
  _ = live_until(edit bench, bench.now + 10 * 24h, kept_shut)
  expect bench.driver.schedule == before
  expect_within(live_through(edit bench, first_holiday, every_ten_minutes).food, 1.0, 5.5)
}

test "days that are marked only while the family is awake aren't learned as a habit" {
  var bench =
    plugged_in(first_start - 27 * 24h - 16h - 27m, [first_holiday], kitchen: each(12.0, 22.0, 33.0))
  (door_use, habit) = each((0, Habit.kept_shut), (2, Habit.every_ten_minutes))
  (has_outages, coldest, warmest) = each((false, 1.0, 5.5), (true, 0.5, 6.0))
  _ = live_until(edit bench, bench.now + week, every_ten_minutes)
  for _ in 0..20 {
    if has_outages { bench.outage(0s) }
    mark(edit bench, bench.now + 6h + 30m, bench.now + 22h, door_use)
    _ = live_until(edit bench, bench.now + 24h, now => habit.is_door_open(now))
  }

  expect_within(live_through(edit bench, first_holiday, every_ten_minutes).food, coldest, warmest)
}

// The rest of these tests are the figures in README.md.

// The period is `marked` with one use, and the door really gets `actual` times as many openings.
fn food_range(
  habit: Habit,
  marked: Int,
  actual: Int,
  kitchens: [F64] = [3.0, 22.0, 33.0],
) -> (F64, F64) {
  var range = FoodRange {}
  for kitchen in kitchens {
    for step in 0..8 {
      start = first_start + step * 200m
      var bench = plugged_in(start - week, [holiday_from(start)], kitchen)
      mark(edit bench, start, start + 73h, marked)
      _ = live_until(edit bench, start, now => habit.is_door_open(now))
      period = live_until(edit bench, start + 73h, now => habit.is_door_open(now, actual))
      range.include(period.food)
    }
  }

  range.to_half_degrees()
}

test "with the right mark, food stays fresh or nearly" {
  set_time_limit(120s)
  expect food_range(:at_meals, marked: 0, actual: 0) == (2.0, 4.5)
  expect food_range(:every_ten_minutes, marked: 0, actual: 0) == (1.5, 4.5)
  expect food_range(:at_meals, marked: 2, actual: 2) == (2.0, 4.5)
  expect food_range(:at_meals, marked: 3, actual: 3) == (0.5, 5.5)
  expect food_range(:every_half_hour, marked: 3, actual: 3) == (2.0, 4.5)
}

test "a wrong mark spoils or freezes the food" {
  set_time_limit(120s)
  expect food_range(:at_meals, marked: 0, actual: 1) == (2.5, 7.0)
  expect food_range(:every_ten_minutes, marked: 0, actual: 1) == (2.5, 12.0)
  expect food_range(:at_meals, marked: 3, actual: 1) == (-4.0, 4.5)
  expect food_range(:every_ten_minutes, marked: 3, actual: 1) == (-8.5, 4.5)
  expect food_range(:every_ten_minutes, marked: 3, actual: 0) == (-18.0, 4.5)
}

test "in a hot kitchen, the compressor can't keep up with a busy family's guests" {
  expect food_range(:every_ten_minutes, marked: 3, actual: 3, kitchens: [22.0]) == (1.5, 4.5)
  expect food_range(:every_ten_minutes, marked: 2, actual: 2, kitchens: [33.0]) == (2.5, 6.0)
  expect food_range(:every_ten_minutes, marked: 3, actual: 3, kitchens: [33.0]) == (2.5, 10.0)
}

// The door opens this many times a day, ten minutes apart from 18:00.
fn cost_after_a_week(openings: Int) -> DoorCost? {
  var bench = plugged_in(first_start - 8 * 24h, [first_holiday])
  _ = live_until(edit bench, bench.now + week, now => {
    second = (now.seconds() - 18 * 3600).floor_mod(86_400)
    second % 600 < 20 and second / 600 < openings
  })

  with Memory = edit bench.memory { storage.load_history()?.cost }
}

test "one opening a day for a week is too little to tell the damper's cost, and two are enough" {
  expect cost_after_a_week(0) == DoorCost {}
  expect cost_after_a_week(1)?.damper == DoorCost {}.damper
  expect cost_after_a_week(2) is some(cost) and cost.compressor > 150 and cost.damper > 400
}

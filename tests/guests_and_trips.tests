// A family marks the time when it has guests or is away.

import ../bench { Bench }
import ../simulator { Refrigerator }
import ./families { FoodRange, Habit, first_start, have_meals, mark, use_door }
import ./helpers { calendar_of, run, tick }

const end = first_start + 73h

fn plugged_in(lead: Duration, kitchen: F64) -> Bench {
  var bench = Bench(first_start - lead, Refrigerator { kitchen })
  bench.set_calendar(calendar_of([(first_start, end)]))
  bench
}

test "marked time changes nothing that's been learned, however long it lasts" {
  var bench = plugged_in(60 * 24h, 22.0)
  _ = have_meals(edit bench, 3 * 24h + 1h)
  mark(edit bench, bench.now, bench.now + 40 * 24h, each(0, 2, 3))
  before = bench
  bench.refrigerator.kitchen = 33.0
  _ = use_door(edit bench, :every_ten_minutes, 40 * 24h)
  expect bench.driver.schedule == before.driver.schedule and bench.memory == before.memory

  // The next stretch adds to those from before the mark.
  bench.refrigerator.kitchen = 22.0
  _ = have_meals(edit bench, 3h + tick)
  (was, now) = (before.driver.schedule, bench.driver.schedule)
  expect bench.memory != before.memory
  expect (Int(now.compressor_seconds) - Int(was.compressor_seconds)).abs() < 15
}

test "marks don't change the mode, the thermostat, the lamp or the extra defrosts" {
  var unmarked = plugged_in(40h, 22.0)
  var marked = copy unmarked
  mark(edit marked, marked.now, end, each(0, 2, 3))
  for is_open in [true, false] {
    (unmarked.refrigerator.is_open, marked.refrigerator.is_open) = (is_open, is_open)
    length = if is_open { 3h } else { 40h }
    expect run(edit marked, length) == run(edit unmarked, length)
  }
}

test "a door that's left ajar at the end of a mark isn't learned as a habit afterward" {
  var bench = plugged_in(73h + each(0..8) * 1h, 33.0), range = FoodRange {}
  _ = have_meals(edit bench, 49h)
  mark(edit bench, bench.now, bench.now + 1h, 2)
  before = bench.driver.schedule
  bench.refrigerator.is_open = true
  _ = run(edit bench, 59m)
  _ = have_meals(edit bench, 22h)
  expect bench.driver.schedule.compressor_seconds == before.compressor_seconds
  range.live(bench, first_start, :at_meals, :at_meals)
  expect range.coldest >= 1.0
}

test "a trip of ten days isn't learned as a habit" {
  var bench = plugged_in(17 * 24h, each(12.0, 22.0, 33.0))
  mark(edit bench, first_start - 10 * 24h, first_start, 0)
  _ = use_door(edit bench, :every_ten_minutes, 7 * 24h)
  before = bench.driver.schedule
  _ = use_door(edit bench, :shut, 10 * 24h)
  expect bench.driver.schedule == before
}

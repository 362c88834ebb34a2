// The power blinks too often for two days of learning to fit between outages.

import ../bench { Bench }
import ../sabbath { Schedule }
import ../simulator { Refrigerator }
import ./families { FoodRange, first_start, have_meals }
import ./helpers { calendar_of }

fn plugged_in_before(start: Moment, lead: Duration, kitchen: F64) -> Bench {
  var bench = Bench(start - lead, Refrigerator { kitchen })
  bench.set_calendar(calendar_of([(start, start + 73h)]))
  bench
}

// Lives until `end`, with a one-minute outage after `first`, and then after each of `gaps` in turn.
fn blink_until(edit bench: Bench, end: Moment, first: Duration, gaps: [Duration]) {
  var next = bench.now + first, count = 0
  while next < end {
    _ = have_meals(edit bench, next - bench.now)
    bench.outage(1m)
    next += gaps[count % gaps.size]
    count += 1
  }

  _ = have_meals(edit bench, end - bench.now)
}

fn expect_food_between(bench: Bench, start: Moment, coldest: F64, warmest: F64) {
  var range = FoodRange {}
  range.live(bench, start, :at_meals, :at_meals)
  expect coldest <= range.coldest and range.warmest <= warmest
}

test "with an outage every day, it learns to suit a cool kitchen or a hot one" {
  var bench = plugged_in_before(first_start, 7 * 24h, each(33.0, 12.0))
  blink_until(edit bench, first_start, 24h, [24h])
  expect_food_between(bench, first_start, 1.0, 5.5)
  expect bench.step().has_learned
}

test "and follows a change of season" {
  var bench = plugged_in_before(first_start, 21 * 24h, 12.0)
  _ = have_meals(edit bench, 7 * 24h)
  bench.refrigerator.kitchen = 33.0
  blink_until(edit bench, first_start, 24h, [24h])
  expect_food_between(bench, first_start, 0.5, 6.0)
}

// Written by a driver that saved no history, after three days in a 30 °C kitchen.
const earlier_memory: [u8] = embed "golden/memory-without-history.bin"

const earlier_schedule = Schedule {
  compressor_seconds: 893,
  damper_seconds: 696,
  defrost_seconds: 531,
}

fn expect_earlier_schedule_and_dates(edit bench: Bench) {
  bench.outage(1m)
  starts = List.filled_by(120, week => first_start + week * 168h)
  expect bench.driver.calendar == calendar_of(starts.map(start => (start, start + 25h)))
  expect bench.driver.schedule == earlier_schedule and bench.step().has_learned
}

test "a memory with no history in it gives the same schedule and dates" {
  var bench = Bench(first_start - 72h)
  bench.memory.bytes[..].copy_from(earlier_memory)
  expect_earlier_schedule_and_dates(edit bench)
}

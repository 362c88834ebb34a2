// A loose wire makes the clock or a thermometer come and go, so the thermostat and the schedule
// take turns at the compressor.

import ../bench { Bench }
import ../sabbath { Settings }
import ./helpers { Kitchen, RestMinutes, plugged_in, run, tick, utc }

type Input = clock | thermometers

fn after_learning(kitchen: F64, minimum_rest: Duration) -> Bench {
  var bench = plugged_in(utc("2027-01-04T21:27:00"), [], kitchen, Settings { minimum_rest })
  _ = run(edit bench, 72h)
  bench
}

// The warmest that the fridge's food gets in two days, if `input` works for `good` ticks, fails for
// `bad` ones, and so on.
fn warmest_food(healthy: Bench, input: Input, good: Int, bad: Int) -> F64 {
  var bench = copy healthy, warmest = -F64.infinity()
  for index in 0..48h / tick {
    works = index % (good + bad) < good
    match input {
      :clock => bench.is_clock_set = works
      :thermometers => bench.refrigerator.has_thermometers = works
    }

    _ = bench.step(tick)
    warmest = max(warmest, bench.refrigerator.food.fridge)
  }

  warmest
}

test "food stays cold if the clock or a thermometer comes and goes" {
  (minimum_rest, good, bad) = each((5m, 1, 29), (15m, 1, 1), (15m, 2, 1))
  expect warmest_food(after_learning(22.0, minimum_rest), each(Input.all), good, bad) < 5.0
}

// From one tick to over six hours, with short spells as likely as long ones.
data Spell { count: Count, doublings: Doublings }
type Count = Int where 1 <= it <= 40
type Doublings = Int where 0 <= it <= 6

fn Spell.ticks(self) -> Int { @count << @doublings }

// The margin is the thermostat's band, since that may stop the cooling at either end of it.
test "an input that comes and goes is at most 2 °C worse than one that always or never works" (
  input: Input,
  good: Spell,
  bad: Spell,
  kitchen: Kitchen,
  rest_minutes: RestMinutes,
) {
  set_time_limit(120s)
  bench = after_learning(F64(kitchen), rest_minutes * 1m)
  steady = max(warmest_food(bench, input, 1, 0), warmest_food(bench, input, 0, 1))
  expect warmest_food(bench, input, good.ticks(), bad.ticks()) <= steady + 2.0
}

test "three hours after a dropout, the thermostat may start late in a cycle again" {
  // The compressor is idle in this kitchen, until the fridge is warmed at 28 minutes into a cycle.
  var bench = plugged_in(utc("2027-01-04T20:58:00"), [], kitchen: -18.0)
  _ = run(edit bench, 6h)
  bench.refrigerator.has_thermometers = false
  _ = bench.step(tick)
  bench.refrigerator.has_thermometers = true
  wait = each(150m, 180m)
  _ = run(edit bench, wait)
  bench.refrigerator.air.fridge = 10.0
  expect bench.step(tick).outputs.compressor == (wait == 180m)
}

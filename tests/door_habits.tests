// How far the food strays in a three-day period, for families that sleep at night. These are the
// figures in README.md.

import ../bench { Bench }
import ../sabbath { Settings }
import ../simulator { Refrigerator }
import ./helpers { FoodRange, Habit, Kitchen, first_start, plugged_in, tick }

// Tries cold, usual and hot kitchens, periods that start round the clock, and three or seven days
// of learning.
fn food_range(ordinary: Habit, in_period: Habit, minimum_rest: Duration = 5m) -> (F64, F64) {
  var range = FoodRange {}
  for kitchen in [3.0, 22.0, 33.0] {
    refrigerator = Refrigerator { kitchen, minimum_rest }
    for hour in 0..24 {
      start = first_start + hour * 61m
      for days in [3, 7] {
        bench = Bench(start - days * 24h, refrigerator, Settings { minimum_rest })
        range.live(bench, start, ordinary, in_period)
      }
    }
  }

  (range.coldest, range.warmest)
}

test "with ten minutes of door a day or less, used as usual, food stays between 2 and 4.5 °C" {
  set_time_limit(120s)
  expect food_range(:at_meals, :at_meals) == (2.0, 4.5)
  expect food_range(:every_half_hour, :every_half_hour) == (2.0, 4.5)
}

test "with a busy door, it stays between 2 and 5 °C" {
  set_time_limit(120s)
  expect food_range(:every_ten_minutes, :every_ten_minutes) == (2.0, 5.0)
}

test "a compressor that needs a long rest lets it get a degree warmer" {
  set_time_limit(120s)
  expect food_range(:at_meals, :at_meals, minimum_rest: 15m) == (1.5, 5.5)
}

// A family that opens the door at meals has it learn for `history`, and leaves it ajar just once,
// `after` it's plugged in.
fn food_after_ajar(
  kitchen: F64,
  hour: Int,
  history: Duration,
  after: Duration,
  length: Duration,
) -> FoodRange {
  start = first_start + hour * 61m
  var bench = plugged_in(start - history, [], kitchen), range = FoodRange {}
  while bench.uptime < after + length {
    bench.refrigerator.is_open = bench.uptime >= after or Habit.at_meals.is_door_open(bench.now)
    _ = bench.step(tick)
  }

  range.live(bench, start, :at_meals, :at_meals)
  range
}

test "a door that was once left ajar doesn't freeze the milk in the next period" {
  expect food_after_ajar(33.0, hour: 5, history: 59h, after: 886m, length: 59m).coldest >= 1.0
  expect food_after_ajar(32.0, hour: 6, history: 59h, after: 932m, length: 30m).coldest >= 1.0
}

type Hour = Int where 0 <= it < 24
type AjarMinutes = Int where 1 <= it <= 60

// From just enough to learn from, with the door ajar, to the whole week that's remembered.
type HistoryHours = Int where 58 <= it <= 168

test "nor does any one opening of up to an hour, whenever it was" (
  kitchen: Kitchen,
  hour: Hour,
  hours: HistoryHours,
  when: u8,
  minutes: AjarMinutes,
) {
  set_time_limit(120s)
  length = minutes * 1m
  for history in [58h, hours * 1h] {
    after = (history - 10m - length) * Int(when) / 255
    expect food_after_ajar(F64(kitchen), hour, history, after, length).coldest >= 0.5
  }
}

test "nor do two or four hours, once the extra defrosts have cleared the ice" {
  (hour, history, after, length, coldest) =
    each((0, 58h, 604m, 2h, 2.0), (19, 60h, 715m, 4h, 2.0), (0, 168h, 144h, 4h, 2.5))

  expect food_after_ajar(33.0, hour, history, after, length) == FoodRange { coldest, warmest: 4.0 }
}

// The tests below record where rule 6 in NOTES.md isn't met, so that it can't get worse unnoticed.

test "a door that's kept shut in a period that isn't marked leaves food too cold" {
  set_time_limit(120s)
  expect food_range(:at_meals, :shut) == (-1.0, 4.5)
  expect food_range(:every_ten_minutes, :shut) == (-8.0, 4.5)
}

test "a door that's busier in a period that isn't marked leaves food too warm" {
  set_time_limit(120s)
  expect food_range(:at_meals, :every_ten_minutes) == (2.5, 10.5)
}

test "a door that was open for hours does harm if there's no time to clear the ice, or to learn" {
  (kitchen, hour, history, after, length, coldest, warmest) = each(
    (22.0, 0, 168h, 150h, 8h, 3.5, 12.0),
    (33.0, 0, 168h, 150h, 8h, 3.0, 21.0),
    (33.0, 0, 168h, 102h, 18h, 3.5, 11.0),
    (33.0, 8, 63h, 12h, 12h, -2.5, 4.0),
  )

  expect food_after_ajar(kitchen, hour, history, after, length) == FoodRange { coldest, warmest }
}

test "until a schedule is learned, the default one suits only a usual kitchen" {
  (kitchen, coldest, warmest) = each((12.0, -4.0, 4.0), (22.0, 3.0, 6.0), (33.0, 3.0, 14.5))
  var range = FoodRange {}
  bench = Bench(first_start - 24h, Refrigerator { kitchen })
  range.live(bench, first_start, :at_meals, :at_meals)
  expect range == FoodRange { coldest, warmest }
}

// How far the food strays in a three-day period, for families that sleep at night. These are the
// figures in README.md.

import ../sabbath { Settings }
import ./helpers {
  FoodRange, Habit, Kitchen, at_meals, first_holiday, first_start, holiday_from, left_open,
  live_through, live_until, plugged_in,
}

// Tries cold, usual and hot kitchens, periods that start round the clock, and three or seven days
// of learning.
fn food_range(ordinary: Habit, in_period: Habit, minimum_rest: Duration = 5m) -> (F64, F64) {
  var range = FoodRange {}
  for kitchen in [3.0, 22.0, 33.0] {
    for hour in 0..24 {
      start = first_start + hour * 61m
      period = holiday_from(start)
      for days in [3, 7] {
        var bench = plugged_in(start - days * 24h, [period], kitchen, Settings { minimum_rest })
        _ = live_until(edit bench, start, now => ordinary.is_door_open(now))
        range.include(live_through(edit bench, period, now => in_period.is_door_open(now)).food)
      }
    }
  }

  range.to_half_degrees()
}

test "with ten minutes of door a day or less, used as usual, food stays between 2 and 4.5 °C" {
  set_time_limit(120s)
  expect food_range(:at_meals, :at_meals) == (2.0, 4.5)
  expect food_range(:every_half_hour, :every_half_hour) == (2.0, 4.5)
}

test "with a busy door, it stays between 2 and 5 °C" {
  set_time_limit(120s)
  expect food_range(:every_ten_minutes, :every_ten_minutes) == (2.0, 5.0)
}

test "a compressor that needs a long rest lets it get a degree warmer" {
  set_time_limit(120s)
  expect food_range(:at_meals, :at_meals, minimum_rest: 15m) == (1.5, 5.5)
}

// A family that opens the door at meals has it learn for `history`, and leaves it ajar just once,
// `after` it's plugged in.
fn food_after_ajar(
  kitchen: F64,
  hour: Int,
  history: Duration,
  after: Duration,
  length: Duration,
) -> FoodRange {
  start = first_start + hour * 61m
  var bench = plugged_in(start - history, [holiday_from(start)], kitchen)
  opens = bench.now + after
  _ = live_until(edit bench, opens, at_meals)
  _ = live_until(edit bench, opens + length, left_open)
  live_through(edit bench, holiday_from(start), at_meals).food
}

test "a door that was once left ajar doesn't freeze the milk in the next period" {
  expect food_after_ajar(33.0, hour: 5, history: 59h, after: 886m, length: 59m).coldest >= 1.0
  expect food_after_ajar(32.0, hour: 6, history: 59h, after: 932m, length: 30m).coldest >= 1.0
}

type Hour = Int where 0 <= it < 24
type AjarMinutes = Int where 1 <= it <= 60

// From just enough to learn from, with the door ajar, to the whole week that's remembered.
type HistoryHours = Int where 58 <= it <= 168

test "nor does any one opening of up to an hour, whenever it was" (
  kitchen: Kitchen,
  hour: Hour,
  hours: HistoryHours,
  when: u8,
  minutes: AjarMinutes,
) {
  set_time_limit(120s)
  length = minutes * 1m
  for history in [58h, hours * 1h] {
    after = (history - 10m - length) * Int(when) / 255
    expect food_after_ajar(F64(kitchen), hour, history, after, length).coldest >= 0.5
  }
}

test "nor do two or four hours, once the extra defrosts have cleared the ice" {
  (hour, history, after, length, coldest) =
    each((0, 58h, 604m, 2h, 2.0), (19, 60h, 715m, 4h, 2.0), (0, 168h, 144h, 4h, 2.5))

  food = food_after_ajar(33.0, hour, history, after, length)
  expect food.to_half_degrees() == (coldest, 4.0)
}

// The tests below record where rule 6 in NOTES.md isn't met, so that it can't get worse unnoticed.

test "a door that's kept shut in a period that isn't marked leaves food too cold" {
  set_time_limit(120s)
  expect food_range(:at_meals, :kept_shut) == (-1.0, 4.5)
  expect food_range(:every_ten_minutes, :kept_shut) == (-8.0, 4.5)
}

test "a door that's busier in a period that isn't marked leaves food too warm" {
  set_time_limit(120s)
  expect food_range(:at_meals, :every_ten_minutes) == (2.5, 10.5)
}

test "a door that was open for hours does harm if there's no time to clear the ice, or to learn" {
  (kitchen, hour, history, after, length, coldest, warmest) = each(
    (22.0, 0, 168h, 150h, 8h, 3.5, 12.0),
    (33.0, 0, 168h, 150h, 8h, 3.0, 21.0),
    (33.0, 0, 168h, 102h, 18h, 3.5, 11.0),
    (33.0, 8, 63h, 12h, 12h, -2.5, 4.0),
  )

  food = food_after_ajar(kitchen, hour, history, after, length)
  expect food.to_half_degrees() == (coldest, warmest)
}

test "until a schedule is learned, the default one suits only a usual kitchen" {
  (kitchen, coldest, warmest) = each((12.0, -4.0, 4.0), (22.0, 3.0, 6.0), (33.0, 3.0, 14.5))
  var bench = plugged_in(first_start - 24h, [first_holiday], kitchen)
  food = live_through(edit bench, first_holiday, at_meals).food
  expect food.to_half_degrees() == (coldest, warmest)
}

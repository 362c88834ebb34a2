// What the tests in this folder share: a home, a family's use of its door, and its food.

import time

import ../bench { Bench }
import ../sabbath { Calendar, Period, Settings, Status }
import ../simulator { Refrigerator }

// The homes keep UTC.
pub fn utc(text: Str) -> Moment { time.parse("{text}Z") else panic("{text} isn't a time") }

pub const week = 7 * 24h

// Ticks are this far apart unless a test says otherwise, so that weeks go by quickly.
pub const tick = 10s

// The first period starts on a Friday, and is either a Sabbath or a three-day holiday.
pub const first_start = utc("2027-01-08T16:27:00")
pub const first_sabbath = sabbath_from(first_start)
pub const first_holiday = holiday_from(first_start)

pub const next_two_sabbaths: List<Period> = [
  sabbath_from(first_start + week),
  sabbath_from(first_start + 2 * week),
]

pub fn sabbath_from(start: Moment) -> Period { Period(start, start + 25h) }

pub fn holiday_from(start: Moment) -> Period { Period(start, start + 73h) }

// The kitchens, in °C, and the compressors' rests that generated tests draw from.
pub type Kitchen = Int where 3 <= it <= 33
pub type RestMinutes = Int where 1 <= it <= 15

pub fn calendar_of(periods: [Period]) -> Calendar {
  var calendar = Calendar()
  for period in periods { calendar.add(period) }
  calendar
}

// A new refrigerator that's been given its dates. Its compressor needs just the rest that's set.
pub fn plugged_in(
  now: Moment,
  periods: [Period],
  kitchen: F64 = 22.0,
  settings: Settings = Settings {},
) -> Bench {
  var bench = Bench(now, Refrigerator { kitchen, minimum_rest: settings.minimum_rest }, settings)
  bench.set_calendar(calendar_of(periods))
  bench
}

// Adds a mark to the calendar that the driver has.
pub fn mark(edit bench: Bench, start: Moment, end: Moment, door_use: Int) {
  var calendar = copy bench.driver.calendar else panic("it has no dates")
  calendar.mark(Period(start, end), door_use)
  bench.set_calendar(calendar)
}

// A door is a function that says whether it's open at a moment. A usual opening lasts 20 seconds.

pub fn kept_shut(_now: Moment) -> Bool { false }

pub fn left_open(_now: Moment) -> Bool { true }

pub fn at_meals(now: Moment) -> Bool {
  clock = time.time_of_day(now)
  clock.hour is 7 | 12 | 18 | 19 and clock.minute % 10 == 5 and clock.second < 20
}

pub fn every_half_hour(now: Moment) -> Bool {
  clock = time.time_of_day(now)
  7 <= clock.hour < 22 and clock.minute % 30 == 0 and clock.second < 20
}

pub fn every_ten_minutes(now: Moment) -> Bool {
  clock = time.time_of_day(now)
  7 <= clock.hour < 22 and clock.minute % 10 == 0 and clock.second < 20
}

// Those doors as values, for a test that draws one or tries several.
pub type Habit = kept_shut | at_meals | every_half_hour | every_ten_minutes

// With a `door_use` of 2 or 3, each opening is repeated a few minutes later.
pub fn Habit.is_door_open(self, now: Moment, door_use: Int = 1) -> Bool {
  [0s, 200s, 100s][..door_use].any(later => match self {
    :kept_shut => kept_shut(now - later)
    :at_meals => at_meals(now - later)
    :every_half_hour => every_half_hour(now - later)
    :every_ten_minutes => every_ten_minutes(now - later)
  })
}

// The extremes of the fridge's food, in °C.
pub data FoodRange { coldest: F64 = F64.infinity(), warmest: F64 = -F64.infinity() }

pub fn FoodRange.include(edit self, other: FoodRange) {
  (@coldest, @warmest) = (min(@coldest, other.coldest), max(@warmest, other.warmest))
}

// Rounds outward.
pub fn FoodRange.to_half_degrees(self) -> (F64, F64) {
  ((@coldest * 2.0).floor() / 2.0, (@warmest * 2.0).ceil() / 2.0)
}

// Rounds to the nearest.
pub fn FoodRange.to_tenths(self) -> (F64, F64) {
  ((@coldest * 10.0).round() / 10.0, (@warmest * 10.0).round() / 10.0)
}

pub fn expect_within(food: FoodRange, coldest: F64, warmest: F64) {
  expect coldest <= food.coldest <= food.warmest <= warmest
}

// What happened while some time passed.
pub data Outcome {
  statuses: List<Status> = [],  // One for each tick.
  food: FoodRange,
  warmest_freezer: F64 = -F64.infinity(),
  extra_heating: Duration = 0s,  // How long the heater was on outside the regular defrosts.
}

// Lets time pass, with a tick every `step`. The helpers below are all built on this one.
pub fn live_until(
  edit bench: Bench,
  end: Moment,
  door: fn(Moment) -> Bool,
  step: Duration = tick,
) -> Outcome {
  var outcome = Outcome { food: food_now(bench) }
  while bench.now < end {
    now = bench.now
    bench.refrigerator.is_open = door(now)
    status = bench.step(step)
    outcome.statuses.push(status)
    outcome.food.include(food_now(bench))
    outcome.warmest_freezer = max(outcome.warmest_freezer, bench.refrigerator.food.freezer)
    if status.outputs.heater and now - now.round_down(12h) < 11h + 30m {
      outcome.extra_heating += step
    }
  }

  outcome
}

fn food_now(bench: Bench) -> FoodRange {
  FoodRange { coldest: bench.refrigerator.food.fridge, warmest: bench.refrigerator.food.fridge }
}

// Lives until the period ends, and returns only what happened in it.
pub fn live_through(
  edit bench: Bench,
  period: Period,
  door: fn(Moment) -> Bool,
  step: Duration = tick,
) -> Outcome {
  _ = live_until(edit bench, period.start(), door, step)
  live_until(edit bench, period.end(), door, step)
}

// The power is cut for `length` at `first`, and again after each of `gaps` in turn. Those run from
// the start of one cut to the start of the next, and repeat.
pub data Cuts { first: Moment, gaps: List<Duration>, length: Duration = 1m }

// A cut that starts before `end` runs its whole length, even if that's past `end`.
pub fn live_with_cuts(
  edit bench: Bench,
  end: Moment,
  door: fn(Moment) -> Bool,
  cuts: Cuts,
  step: Duration = tick,
) {
  var next = cuts.first, count = 0
  while next < end {
    _ = live_until(edit bench, next, door, step)
    bench.outage(cuts.length)
    next += cuts.gaps[count % cuts.gaps.size]
    count += 1
  }

  _ = live_until(edit bench, end, door, step)
}

// Leaves the door as it is, and returns what each tick did.
pub fn run(edit bench: Bench, length: Duration) -> List<Status> {
  is_open = bench.refrigerator.is_open
  live_until(edit bench, bench.now + length, _ => is_open).statuses
}

// How long after the first of these ticks the heater came on, each time that it did.
pub fn heater_starts(statuses: [Status], step: Duration = tick) -> List<Duration> {
  var starts = List<Duration>(), was_on = false
  for index, status in statuses {
    if status.outputs.heater and not was_on { starts.push(index * step) }
    was_on = status.outputs.heater
  }

  starts
}

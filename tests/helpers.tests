// What the tests in this folder share: a home, a family's use of its door, and its food.

import time

import ../bench { Bench }
import ../sabbath { Calendar, Period, Settings, Status }
import ../simulator { Refrigerator }

// The homes keep UTC.
pub fn utc(text: Str) -> Moment { time.parse("{text}Z") else panic("{text} isn't a time") }

pub const week = 7 * 24h

// Ticks are this far apart unless a test says otherwise, so that weeks go by quickly.
pub const tick = 10s

// The first period starts on a Friday, and is either a Sabbath or a three-day holiday.
pub const first_start = utc("2027-01-08T16:27:00")
pub const first_sabbath = sabbath_from(first_start)
pub const first_holiday = holiday_from(first_start)

pub fn sabbath_from(start: Moment) -> Period { Period(start, start + 25h) }

pub fn holiday_from(start: Moment) -> Period { Period(start, start + 73h) }

// The kitchens, in °C, and the compressors' rests that generated tests draw from.
pub type Kitchen = Int where 3 <= it <= 33
pub type RestMinutes = Int where 1 <= it <= 15

pub fn calendar_of(periods: [Period]) -> Calendar {
  var calendar = Calendar()
  for period in periods { calendar.add(period) }
  calendar
}

// A new refrigerator that's been given its dates. Its compressor needs just the rest that's set.
pub fn plugged_in(
  now: Moment,
  periods: [Period],
  kitchen: F64 = 22.0,
  settings: Settings = Settings {},
) -> Bench {
  var bench = Bench(now, Refrigerator { kitchen, minimum_rest: settings.minimum_rest }, settings)
  bench.set_calendar(calendar_of(periods))
  bench
}

// Returns what each tick did. The door stays as it is.
pub fn run(edit bench: Bench, length: Duration) -> List<Status> {
  var statuses = List<Status>()
  for _ in 0..length / tick { statuses.push(bench.step(tick)) }
  statuses
}

// How long after the first of these ticks the heater came on, each time that it did.
pub fn heater_starts(statuses: [Status]) -> List<Duration> {
  var starts = List<Duration>(), was_on = false
  for index, status in statuses {
    if status.outputs.heater and not was_on { starts.push(index * tick) }
    was_on = status.outputs.heater
  }

  starts
}

pub type Habit = shut | at_meals | every_half_hour | every_ten_minutes

// Each opening lasts 20 seconds.
pub fn Habit.is_door_open(self, now: Moment) -> Bool {
  clock = time.time_of_day(now)
  is_awake = 7 <= clock.hour < 22
  clock.second < 20 and match self {
    :shut => false
    :at_meals => clock.hour is 7 | 12 | 18 | 19 and clock.minute % 10 == 5
    :every_half_hour => is_awake and clock.minute % 30 == 0
    :every_ten_minutes => is_awake and clock.minute % 10 == 0
  }
}

// Adds a mark to the calendar that the driver has.
pub fn mark(edit bench: Bench, start: Moment, end: Moment, door_use: Int) {
  var calendar = copy bench.driver.calendar else panic("it has no dates")
  calendar.mark(Period(start, end), door_use)
  bench.set_calendar(calendar)
}

pub fn have_meals(edit bench: Bench, length: Duration) -> List<Status> {
  use_door(edit bench, :at_meals, length)
}

// Lets time pass, and returns what each tick did.
pub fn use_door(edit bench: Bench, habit: Habit, length: Duration) -> List<Status> {
  var statuses = List<Status>()
  for _ in 0..length / tick {
    bench.refrigerator.is_open = habit.is_door_open(bench.now)
    statuses.push(bench.step(tick))
  }

  statuses
}

pub data FoodRange { coldest: F64 = F64.infinity(), warmest: F64 = -F64.infinity() }

// Widens the range to what the fridge's food goes through in a period, to the next half degree.
pub fn FoodRange.live(
  edit self,
  take bench: Bench,
  start: Moment,
  ordinary: Habit,
  in_period: Habit,
) {
  end = start + 73h
  bench.set_calendar(calendar_of([holiday_from(start)]))
  @watch(
    edit bench,
    start,
    end,
    now => (if now < start { ordinary } else { in_period }).is_door_open(now),
  )
}

// Lives until `end` with the calendar that it has, and takes in the time from `start`.
pub fn FoodRange.watch(
  edit self,
  edit bench: Bench,
  start: Moment,
  end: Moment,
  is_door_open: fn(Moment) -> Bool,
) {
  while bench.now < end {
    bench.refrigerator.is_open = is_door_open(bench.now)
    _ = bench.step(tick)
    if bench.now >= start { @take_in(bench.refrigerator.food.fridge) }
  }
}

pub fn FoodRange.take_in(edit self, degrees: F64) {
  @coldest = min(@coldest, (degrees * 2.0).floor() / 2.0)
  @warmest = max(@warmest, (degrees * 2.0).ceil() / 2.0)
}

pub fn expect_within(food: FoodRange, coldest: F64, warmest: F64) {
  expect coldest <= food.coldest <= food.warmest <= warmest
}

// `extra_heating` is how long the heater was on outside the regular defrosts.
pub data Outcome {
  food: FoodRange = FoodRange {},
  warmest_freezer: F64 = -F64.infinity(),
  extra_heating: Duration = 0s,
}

// Ticks every `step` until `end`, with the calendar that it has.
pub fn live_until(
  edit bench: Bench,
  end: Moment,
  step: Duration,
  is_door_open: fn(Moment) -> Bool,
) -> Outcome {
  var outcome = Outcome {}
  while bench.now < end {
    now = bench.now
    bench.refrigerator.is_open = is_door_open(now)
    if bench.step(step).outputs.heater and now - now.round_down(12h) < 11h + 30m {
      outcome.extra_heating += step
    }

    outcome.food.take_in(bench.refrigerator.food.fridge)
    outcome.warmest_freezer = max(outcome.warmest_freezer, bench.refrigerator.food.freezer)
  }

  outcome
}

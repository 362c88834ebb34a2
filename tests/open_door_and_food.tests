// What a door that's left open does to the food. extra_defrosts.tests has the rules for clearing
// its ice, and buzzer.tests has those for announcing it.

import ../sabbath { DoorUse, Period }
import ./helpers {
  FoodRange, Kitchen, at_meals, expect_within, first_holiday, first_sabbath, first_start,
  holiday_from, left_open, live_through, live_until, mark, next_two_sabbaths, plugged_in, run, tick,
  utc, week,
}

// README.md's promise is for a door that's open this long, and shut this long before a period.
type OpenMinutes = Int where 1 <= it <= 12 * 60
type HoursBefore = Int where 36 <= it <= 7 * 24

// First, one opening on an ordinary day.

// A family that opens the door at meals has it learn for `history`, and leaves it ajar just once,
// `after` it's plugged in.
fn food_after_ajar(
  kitchen: F64,
  hour: Int,
  history: Duration,
  after: Duration,
  length: Duration,
) -> FoodRange {
  start = first_start + hour * 61m
  var bench = plugged_in(start - history, [holiday_from(start)], kitchen)
  opens = bench.now + after
  _ = live_until(edit bench, opens, at_meals)
  _ = live_until(edit bench, opens + length, left_open)
  live_through(edit bench, holiday_from(start), at_meals).food
}

test "a door that was once left ajar doesn't freeze the milk in the next period" {
  expect food_after_ajar(33.0, hour: 5, history: 59h, after: 886m, length: 59m).coldest >= 1.0
  expect food_after_ajar(32.0, hour: 6, history: 59h, after: 932m, length: 30m).coldest >= 1.0
}

type Hour = Int where 0 <= it < 24
type AjarMinutes = Int where 1 <= it <= 60

// From just enough to learn from, with the door ajar, to the whole week that's remembered.
type HistoryHours = Int where 58 <= it <= 168

test "no one opening of up to an hour freezes the milk, whenever it was" (
  kitchen: Kitchen,
  hour: Hour,
  hours: HistoryHours,
  when: u8,
  minutes: AjarMinutes,
) {
  set_time_limit(120s)
  length = minutes * 1m
  for history in [58h, hours * 1h] {
    after = (history - 10m - length) * Int(when) / 255
    expect food_after_ajar(F64(kitchen), hour, history, after, length).coldest >= 0.5
  }
}

test "an opening of two or four hours doesn't freeze the milk, once its ice is cleared" {
  (hour, history, after, length, coldest) =
    each((0, 58h, 604m, 2h, 2.0), (19, 60h, 715m, 4h, 2.0), (0, 168h, 144h, 4h, 2.5))

  food = food_after_ajar(33.0, hour, history, after, length)
  expect food.to_half_degrees() == (coldest, 4.0)
}

test "a door that's open all night doesn't harm the food in that week's period" {
  opens = utc("2027-01-05T22:00:00") - each(0h, 48h)
  var bench = plugged_in(first_start - 14 * 24h, [first_holiday])
  _ = live_until(edit bench, opens, at_meals)
  _ = live_until(edit bench, opens + 8h + 10m, left_open)
  expect_within(live_through(edit bench, first_holiday, at_meals).food, 1.0, 5.5)
}

type IcingMinutes = Int where 61 <= it <= 12 * 60

test "a door that was open for up to 12 hours, and shut 36 hours before, doesn't harm the food" (
  kitchen: Kitchen,
  minutes: IcingMinutes,
  hours_before: HoursBefore,
  later: u8,
  outage_after: u8?,
  door_use: DoorUse,
) {
  set_time_limit(120s)
  start = first_start + Int(later) * 7m
  opens = start - hours_before * 1h - minutes * 1m
  var bench = plugged_in(opens - 48h, [holiday_from(start)], kitchen: F64(kitchen))

  // After an outage, the schedule comes from the saved history.
  if outage_after is some(steps) {
    _ = live_until(edit bench, bench.now + Int(steps) * 11m, at_meals)
    bench.outage(1m)
  }

  _ = live_until(edit bench, opens, at_meals)
  mark(edit bench, bench.now, bench.now + minutes * 1m, door_use)
  _ = live_until(edit bench, bench.now + minutes * 1m, left_open)
  expect_within(live_through(edit bench, holiday_from(start), at_meals).food, 1.0, 5.5)
}

// Next, cleaning. A door that's shut now and then lets in nearly as much damp air as one that
// stands open.

test "hours of cleaning don't harm the food, though the door is shut once an hour" {
  set_time_limit(120s)
  from = utc(each("2027-01-06T09:00:00", "2027-01-01T09:00:00"))
  until = from + each(6h, 8h)
  var bench = plugged_in(first_start - 14 * 24h, [first_sabbath], kitchen: each(22.0, 33.0))
  _ = live_until(edit bench, from, at_meals, 1s)
  _ = live_until(edit bench, until, now => (now - from) % 1h < 55m, 1s)
  expect_within(live_through(edit bench, first_sabbath, at_meals, 1s).food, 1.0, 5.5)
}

// The door is opened and shut in each of these ways in turn, again and again.
type Rhythm = List<Bout> where 1 <= it.size <= 3
data Bout { open_minutes: BoutMinutes, shut_ticks: ShutTicks }
type BoutMinutes = Int where 1 <= it <= 90
type ShutTicks = Int where 1 <= it <= 900

// Short openings with long breaks between them are a busy door, and not one that's left open.
fn Bout.break_length(self) -> Duration {
  if @open_minutes > 5 { @shut_ticks * tick } else { min(@shut_ticks * tick, @open_minutes * 30s) }
}

test "however the door is used for up to 12 hours, food is fresh 36 hours later or more" (
  kitchen: Kitchen,
  rhythm: Rhythm,
  minutes: OpenMinutes,
  hours_before: HoursBefore,
  later: u8,
) {
  set_time_limit(120s)
  range = food_after_cleaning(kitchen, rhythm, minutes, hours_before, later)
  is_busy = rhythm.any(bout => bout.open_minutes < 10 and bout.break_length() > 30m)
  expect_within(range, if is_busy { 0.5 } else { 1.0 }, 5.5)
}

// These count toward the hours when the door is used, so the schedule's cooling moves toward them.
test "a door that's open six minutes an hour all day leaves the food a little colder" {
  rhythm: Rhythm = [Bout { open_minutes: 6, shut_ticks: 320 }]
  food = food_after_cleaning(33, rhythm, minutes: 720, hours_before: 36, later: 74)
  expect food.to_half_degrees() == (0.5, 4.5)
}

fn food_after_cleaning(
  kitchen: Kitchen,
  rhythm: Rhythm,
  minutes: OpenMinutes,
  hours_before: HoursBefore,
  later: u8,
) -> FoodRange {
  start = first_start + Int(later) * 7m
  until = start - hours_before * 1h
  var bench = plugged_in(until - minutes * 1m - 48h, [holiday_from(start)], kitchen: F64(kitchen))
  _ = live_until(edit bench, bench.now + 48h, at_meals)
  while bench.now < until {
    for bout in rhythm {
      for (is_open, length) in [(true, bout.open_minutes * 1m), (false, bout.break_length())] {
        bench.refrigerator.is_open = is_open
        _ = run(edit bench, min(length, until - bench.now))
      }
    }
  }

  live_through(edit bench, holiday_from(start), at_meals).food
}

// Next, an opening in a period, which the driver never sees.

const friday_night = utc("2027-01-08T22:00:00")

test "a door that's open all Friday night doesn't harm the food in the next two periods" {
  set_time_limit(120s)
  periods = [each(first_sabbath, first_holiday)] + next_two_sabbaths
  var bench = plugged_in(first_start - week, periods, kitchen: each(22.0, 33.0))
  _ = live_until(edit bench, friday_night, at_meals, 1s)
  _ = live_until(edit bench, friday_night + each(8h, 12h), left_open, 1s)
  for later in next_two_sabbaths {
    period = live_through(edit bench, later, at_meals, 1s)
    expect_within(period.food, 1.0, 5.5)
    expect period.warmest_freezer < -10.0
  }
}

test "a door that's open all Friday night changes no write until its period ends" {
  set_time_limit(120s)
  (first, open_for) = (each(first_sabbath, first_holiday), each(8h, 12h))
  var careful =
    plugged_in(first_start - week, [first] + next_two_sabbaths, kitchen: each(22.0, 33.0))
  var careless = copy careful
  while careful.now < first.end() {
    now = careful.now
    careful.refrigerator.is_open = at_meals(now)
    careless.refrigerator.is_open =
      careful.refrigerator.is_open or friday_night <= now < friday_night + open_for
    expect careless.step() == careful.step()
  }
}

type PeriodHours = Int where 13 <= it <= 73
type HoursAfter = Int where 36 <= it <= 14 * 24

// The opening starts anywhere in the period, so it may outlast it.
test "no opening of up to 12 hours in a period harms the food in one that's 36 hours later or more" (
  kitchen: Kitchen,
  later: u8,
  hours: PeriodHours,
  when: u8,
  minutes: OpenMinutes,
  hours_after: HoursAfter,
) {
  set_time_limit(120s)
  start = first_start + Int(later) * 7m
  (end, opens) = (start + hours * 1h, start + hours * 1h * Int(when) / 255)
  shuts = opens + minutes * 1m
  next = max(end, shuts) + hours_after * 1h
  var bench =
    plugged_in(start - week, [Period(start, end), holiday_from(next)], kitchen: F64(kitchen))
  _ = live_until(edit bench, next, now => opens <= now < shuts or at_meals(now))
  food = live_until(edit bench, next + 73h, at_meals).food

  // In a cold room, an iced refrigerator may not be warm enough to show it.
  if kitchen >= 12 { expect_within(food, 1.0, 5.5) } else { expect_within(food, -1.0, 7.0) }
}

// The tests below record where rule 6 in NOTES.md isn't met, so that it can't get worse unnoticed.

test "a door that was open for hours does harm if there's no time to clear the ice, or to learn" {
  (kitchen, hour, history, after, length, coldest, warmest) = each(
    (22.0, 0, 168h, 150h, 8h, 3.5, 12.0),
    (33.0, 0, 168h, 150h, 8h, 3.0, 21.0),
    (33.0, 0, 168h, 102h, 18h, 3.5, 11.0),
    (33.0, 8, 63h, 12h, 12h, -2.5, 4.0),
  )

  food = food_after_ajar(kitchen, hour, history, after, length)
  expect food.to_half_degrees() == (coldest, warmest)
}

test "an outage forgets the defrosts that are owed, so the ice stays and is learned as a habit" {
  (shut_for, coldest, warmest) = each((60h, 5.5, 14.0), (108h, -12.0, 3.5))
  var bench = plugged_in(first_start - 14 * 24h, [first_holiday], kitchen: 33.0)
  _ = live_until(edit bench, first_start - shut_for - 8h, at_meals)
  _ = live_until(edit bench, first_start - shut_for, left_open)
  bench.outage(1m)
  food = live_through(edit bench, first_holiday, at_meals).food
  expect food.to_half_degrees() == (coldest, warmest)
}

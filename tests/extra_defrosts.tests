// When extra defrosts are owed and taken: after a long opening, a period that ends too warm, or an
// outage. open_door_and_food.tests and missed_defrosts.tests have what they do for the food.

import ../bench { Bench }
import ../board { Memory, Sensors, Temperatures }
import ../sabbath { Period, Status }
import ../storage
import ./helpers {
  Habit, at_meals, calendar_of, first_holiday, first_sabbath, first_start, heater_starts, kept_shut,
  left_open, live_until, next_two_sabbaths, plugged_in, run, tick, utc, week,
}

// A time in January 2027, such as "05T22:00".
fn january(day_and_time: Str) -> Moment { utc("2027-01-{day_and_time}:00") }

// Plugs it in 14 days before the period, and returns it as the door is about to shut.
fn after_opening(opens: Moment, shuts: Moment, period: Period) -> Bench {
  var bench = plugged_in(period.start() - 14 * 24h, [period])
  _ = live_until(edit bench, opens, at_meals)
  _ = live_until(edit bench, shuts, left_open)
  bench
}

// The minutes at which the heater came on, other than for a regular defrost.
fn extra_starts(from: Moment, statuses: [Status], step: Duration = tick) -> List<Moment> {
  starts = heater_starts(statuses, step).map(after => (from + after).round_down(1m))
  starts.filter(start => start != start.round_down(12h) + 11h + 30m)
}

fn extra_starts_until(edit bench: Bench, end: Moment) -> List<Moment> {
  from = bench.now
  extra_starts(from, live_until(edit bench, end, at_meals).statuses)
}

test "a door that's open all night is owed eight defrosts" {
  earlier = each(0h, 48h)
  shuts = january("06T06:10") - earlier
  var bench = after_opening(january("05T22:00") - earlier, shuts, first_holiday)
  due = [
    "06T07:30", "06T09:30", "06T13:30", "06T15:30", "06T17:30", "06T19:30", "06T21:30", "07T01:30",
  ]
  expect extra_starts_until(edit bench, bench.now + 10 * 24h)
    == due.map(time => january(time) - earlier)
}

test "an opening has to be over an hour to be owed a defrost" {
  (length, count) = each((59m, 0), (1h, 0), (1h + tick, 1), (2h - tick, 1), (2h, 2), (20h, 12))
  shuts = january("06T06:10")
  var bench = after_opening(shuts - length, shuts, first_holiday)
  expect extra_starts_until(edit bench, first_holiday.end()).size == count

  // Twelve don't clear the ice from 20 hours, so that period ends too warm.
  expect extra_starts_until(edit bench, bench.now + 5 * 24h).size
    == if length == 20h { 12 } else { 0 }
}

test "openings add up toward a defrost, less a tenth of the time between them" {
  (open, shut, times, count) =
    each((35m, 100m, 2, 0), (35m, 99m, 2, 1), (55m, 5m, 8, 7), (90m, 10s, 2, 2), (1m, 10m, 200, 0))
  var bench = plugged_in(first_start, []), statuses = List<Status>()
  for _ in 0..times {
    for (is_open, length) in [(true, open), (false, shut)] {
      bench.refrigerator.is_open = is_open
      statuses.extend(run(edit bench, length))
    }
  }

  statuses.extend(run(edit bench, 48h))
  expect extra_starts(first_start, statuses).size == count
}

test "the freeze stops an extra defrost, and the rest wait until the period ends" {
  (start, freeze, end) = (january("08T15:50"), january("08T15:40"), january("09T17:00"))
  shuts = january("08T15:10")
  var bench = after_opening(january("08T11:00"), shuts, Period(start, end))
  expect extra_starts_until(edit bench, freeze) == [january("08T15:30")]
    and bench.refrigerator.outputs.heater

  // This home has the same schedule, and its door stays shut.
  var other = Bench(freeze - 1h)
  other.memory = bench.memory
  other.outage(0s)
  _ = run(edit other, 1h)
  in_period = live_until(edit bench, end, at_meals).statuses
  expect in_period == run(edit other, end - freeze) and not in_period[0].outputs.heater

  // The ice has left it too warm. If the thermometers can show that, 12 are owed instead of 3.
  (has_thermometers, count) = each((false, 3), (true, 12))
  bench.refrigerator.has_thermometers = has_thermometers
  starts = extra_starts_until(edit bench, bench.now + 72h)
  due = ["09T17:30", "09T19:30", "09T21:30"]
  expect starts.size == count and starts[..3] == due.map(time => january(time))
}

test "12 defrosts are owed if a period leaves the fridge over 5 °C too warm, or the freezer over 11" {
  (fridge, freezer, count) = each((8.0, -7.0, 0), (8.1, -18.0, 12), (3.0, -6.9, 12))
  var bench = plugged_in(first_start, [Period(first_start, first_start + 1h)])
  _ = run(edit bench, 1h)

  // It goes by the first reading that it gets.
  bench.refrigerator.has_thermometers = false
  _ = run(edit bench, each(0m, 30m))
  bench.refrigerator.has_thermometers = true
  bench.refrigerator.air = Temperatures { fridge, freezer }
  days = live_until(edit bench, first_start + 72h, kept_shut)
  expect days.extra_heating.seconds().ceil_div(20 * 60) == count
}

test "if the door is never left open, the heater runs only in the regular defrosts" {
  set_time_limit(120s)
  periods = [each(first_sabbath, first_holiday)] + next_two_sabbaths
  var bench = plugged_in(first_start - week, periods, kitchen: each(22.0, 33.0))
  habit = each(Habit.at_meals, :every_ten_minutes)
  weeks = live_until(edit bench, first_start + 3 * week, now => habit.is_door_open(now), 1s)
  expect weeks.extra_heating == 0s
}

test "usual use is owed no extra defrost, even if the period ends just after a defrost or a meal" {
  set_time_limit(120s)
  end = first_start + 25h + each(0..24 * 12) * 5m
  var bench = plugged_in(first_start - 72h, [Period(first_start, end)], kitchen: 33.0)
  habit = each(Habit.at_meals, :every_ten_minutes)
  expect live_until(edit bench, end + 4h, now => habit.is_door_open(now)).extra_heating == 0s
}

test "one defrost is owed if the power comes back within four hours of a regular one's start" {
  (back_at, count) =
    each(("11:29:50", 0), ("11:30:00", 1), ("15:29:50", 1), ("15:30:00", 0), ("23:50:00", 1))
  back = utc("2027-01-08T{back_at}")
  var used = plugged_in(back - 24h, []), new = plugged_in(back, [])
  _ = live_until(edit used, back - 1m, kept_shut)
  used.outage(1m)
  heating = live_until(edit used, back + 48h, kept_shut).extra_heating
  expect heating.seconds().ceil_div(20 * 60) == count
  expect live_until(edit new, back + 48h, kept_shut).extra_heating == 0s
}

test "the defrost for an outage in a period waits until the period is over" {
  (from, end) = (first_start - week, first_sabbath.end() + 72h)
  var bench = plugged_in(from, [first_sabbath])
  before = live_until(edit bench, january("09T12:00"), at_meals, 1s).statuses
  bench.outage(1m)
  after = live_until(edit bench, end, at_meals, 1s).statuses
  expect extra_starts(from, before, 1s) == []
  expect extra_starts(january("09T12:01"), after, 1s) == [january("09T17:30")]
}

test "of an opening that runs into the freeze, only the time before it is owed a defrost" {
  opens = each(january("08T15:07"), january("08T15:27"))
  due: List<Moment> = if opens == january("08T15:07") { [january("09T17:30")] } else { [] }
  (from, end) = (first_start - week, first_sabbath.end() + 72h)
  var bench = plugged_in(from, [first_sabbath])
  days = live_until(edit bench, end, now => opens <= now < opens + 73m or at_meals(now), 1s)
  expect extra_starts(from, days.statuses, 1s) == due
}

// NOTES.md's rules for the extra defrosts, a minute at a time. This is a plain model to check
// frost.stet against, so it shares nothing with that code.
data Ledger {
  a_regular_defrost: Moment = january("01T11:30"),
  open_seconds: Int = 0,
  owed: Int = 0,
  has_had_period: Bool = false,
  under_way_since: Moment? = none,
}

fn Ledger.since_regular_defrost(self, now: Moment) -> Duration {
  (now - @a_regular_defrost).seconds().floor_mod(12 * 3600) * 1s
}

fn Ledger.read_thermometers(edit self, air: Temperatures) {
  if @has_had_period and (air.fridge > 8.0 or air.freezer > -7.0) { @owed = 12 }
  @has_had_period = false
}

// `is_open` is none unless the mode is ordinary.
fn Ledger.begin_minute(edit self, now: Moment, is_open: Bool?) {
  if @under_way_since is some(since) and (now == since + 30m or is_open is none) {
    (@owed, @under_way_since) = (@owed - 1, none)
  }

  if is_open == true { @open_seconds += 60 }
  if is_open == false {
    if @open_seconds > 3600 {
      while @open_seconds >= 3600 {
        (@owed, @open_seconds) = (min(@owed + 1, 12), @open_seconds - 3600)
      }
    }

    @open_seconds = max(@open_seconds - 6, 0)
  }

  is_slot = [2h, 4h, 6h, 8h, 10h].has(@since_regular_defrost(now))
  if is_open is not none and @owed > 0 and is_slot { @under_way_since = now }
}

type Change = nothing | period(u8) | clock_dropout(u8) | break_or_mend_thermometers | outage
data Spell { change: Change, is_open: Bool, minutes: u8, hours: Hours }
type Hours = Int where 0 <= it <= 13
type Spells = List<Spell> where it.size <= 10

test "whatever happens, each defrost that's owed comes when it's due, and no other does" (
  spells: Spells,
) {
  set_time_limit(120s)
  var bench = plugged_in(first_start, []), ledger = Ledger {}, clock_back_at = first_start
  for spell in spells + [Spell { change: :nothing, is_open: false, minutes: 0, hours: 13 }] {
    match spell.change {
      :nothing => {}
      :period(minutes) => {
        start = bench.now + Int(minutes) * 1m
        bench.set_calendar(calendar_of([Period(start, start + Int(minutes) * 2m + 1m)]))
      }
      :clock_dropout(minutes) => clock_back_at = bench.now + Int(minutes) * 1m
      :break_or_mend_thermometers =>
        bench.refrigerator.has_thermometers = not bench.refrigerator.has_thermometers
      :outage => {
        bench.outage(1m)
        ledger = Ledger {}
      }
    }

    bench.refrigerator.is_open = spell.is_open
    for _ in 0..spell.hours * 60 + Int(spell.minutes) {
      bench.is_clock_set = bench.now >= clock_back_at
      if bench.uptime == 0s and not bench.is_clock_set {
        ledger.a_regular_defrost = bench.now + 3h + 30m
      }

      // A new refrigerator has saved nothing, and can't tell an outage from being plugged in.
      if bench.uptime == 0s and ledger.since_regular_defrost(bench.now) < 4h {
        if with Memory = edit bench.memory { storage.load_history() is not none } {
          ledger.owed = 1
        }
      }

      mode = if bench.is_clock_set { bench.driver.mode_at(bench.now) } else { :needs_time }
      is_ordinary = mode is :ordinary
      if mode is :period { ledger.has_had_period = true }
      reading = with Sensors = bench.refrigerator { Sensors.temperatures() }
      if is_ordinary and reading is some(air) { ledger.read_thermometers(air) }

      ledger.begin_minute(bench.now, if is_ordinary { some(spell.is_open) } else { none })
      expect_heater_for_a_minute(edit bench, ledger)
    }
  }
}

fn expect_heater_for_a_minute(edit bench: Bench, ledger: Ledger) {
  for _ in 0..1m / tick {
    now = bench.now
    outputs = bench.step(tick).outputs
    if ledger.under_way_since is some(since) {
      expect not outputs.compressor and not outputs.damper
      if now >= since + 20s { expect outputs.heater == (now < since + 20m) }
    } else if ledger.since_regular_defrost(now) >= 20m {
      expect not outputs.heater
    }
  }
}

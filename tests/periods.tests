import ../bench { Bench }
import ../board { Outputs }
import ../sabbath { Mode, NotSaved, Period, Settings, lead_time }
import ./helpers {
  calendar_of, first_holiday, first_sabbath, first_start, plugged_in, run, sabbath_from, tick, utc,
  week,
}

const a_defrost = utc("2027-01-08T23:30:00")

test "the door is ignored from ten minutes before a period until its end" {
  driver = plugged_in(first_start - 1h, [first_sabbath]).driver
  expect driver.mode_at(first_start - 10m - 1us) == :ordinary
  expect driver.mode_at(first_start - 10m) == :period
  expect driver.mode_at(first_sabbath.end() - 1us) == :period
  expect driver.mode_at(first_sabbath.end()) == :ordinary
}

test "the lamp stays off between periods that adjoin, or nearly do" {
  gap = each(0m, 1m, 10m)
  join = first_start + 1h
  var bench = plugged_in(first_start, [Period(join + gap, join + 1h), Period(first_start, join)])
  bench.refrigerator.is_open = true
  expect run(edit bench, 2h).all(status => status.mode == :period and not status.outputs.lamp)
  expect bench.step().outputs.lamp
}

// Something that happens to both refrigerators, and then a spell in which their doors may differ.
type Event = nothing | outage(u16) | clock_lost | clock_set | new_dates(u8)
data Spell { event: Event, ticks: u8, is_open: [Bool; 2] }
type Spells = List<Spell> where it.size <= 24

// Returns each write that the relays got.
fn writes_through(edit bench: Bench, spells: [Spell], door: Size) -> List<Outputs> {
  var writes = List<Outputs>()
  for spell in spells {
    match spell.event {
      :nothing => {}
      :outage(seconds) => bench.outage(Int(seconds) * 1s)
      :clock_lost => bench.is_clock_set = false
      :clock_set => bench.is_clock_set = true
      :new_dates(days) => bench.set_calendar(calendar_of([
        Period(bench.now, first_sabbath.end() + (30 + Int(days)) * 24h),
      ]))
    }

    bench.refrigerator.is_open = spell.is_open[door]
    for _ in 0..spell.ticks {
      _ = bench.step(tick)
      writes.push(bench.refrigerator.outputs)
    }
  }

  writes
}

test "runs that differ only in the door make the same writes" (spells: Spells) {
  start = a_defrost - 2h - 3m  // So that most runs have a defrost in them.
  var first = plugged_in(start - 1h, [Period(start, start + 30 * 24h)])
  _ = run(edit first, 1h - lead_time)
  var second = copy first
  expect writes_through(edit first, spells, 0) == writes_through(edit second, spells, 1)
  expect first.memory == second.memory
}

// Two homes with the same schedule, whose thermostats disagree. One has had its door open, so its
// compressor is running. The other is cold, so its compressor has had a long rest.
fn warm_and_cold_homes(until: Moment, period_start: Moment, minimum_rest: Duration) -> [Bench; 2] {
  var warm =
    plugged_in(until - 20m, [sabbath_from(period_start)], settings: Settings { minimum_rest })
  var cold = copy warm
  warm.refrigerator.is_open = true
  cold.refrigerator.kitchen = -18.0
  _ = run(edit warm, 20m)
  _ = run(edit cold, 20m)
  expect warm.refrigerator.outputs.compressor and not cold.refrigerator.outputs.compressor
  [warm, cold]
}

fn expect_same_writes_each_second(edit homes: [Bench; 2], length: Duration) {
  for _ in 0..length / 1s {
    expected = homes[0].step()
    expect expected.mode == :period and homes[1].step() == expected
  }
}

test "a door that was open just before the freeze changes no later write, however long the rest" {
  // The period starts at each minute of a cycle.
  start = first_start + each(0..30) * 1m
  var homes = warm_and_cold_homes(start - lead_time, start, each(1m, 5m, 10m, 15m))
  expect_same_writes_each_second(edit homes, 1h)
}

test "an open door changes no write in a period that starts with no warning" {
  now = first_start + each(0..30) * 1m
  var homes = warm_and_cold_homes(now, now + 24h, 15m)
  cause = each("new dates", "clock set", "clock lost and set")
  for edit home in homes {
    if cause == "clock lost and set" {
      home.is_clock_set = false
      _ = home.step()
      home.is_clock_set = true
    }

    if cause == "new dates" {
      home.set_calendar(calendar_of([sabbath_from(now)]))
    } else {
      home.now += 24h
    }
  }

  expect_same_writes_each_second(edit homes, 1h)
}

test "an open door changes no write in a period if the clock is lost just before the freeze" {
  start = first_start + each(0..30) * 1m
  var homes = warm_and_cold_homes(start - lead_time - each(0s, 3m), start, 15m)
  for edit home in homes {
    home.is_clock_set = false
    _ = run(edit home, start - home.now)
  }

  for _ in 0..1h / 1s { expect homes[0].step() == homes[1].step() }
}

test "a clock that keeps dropping out doesn't keep the compressor resting" {
  var bench = plugged_in(first_start - each(0s, week), [first_sabbath])
  for _ in 0..24h / 1m {
    bench.is_clock_set = not bench.is_clock_set
    _ = run(edit bench, 1m)
  }

  expect bench.refrigerator.food.fridge < 8.0
}

test "a day of a period gets all the cooling and defrosting in its schedule" {
  settings = Settings { minimum_rest: each(1s, 5m, 15m) }
  var bench = plugged_in(first_start - 1h, [first_holiday], settings: settings)
  _ = run(edit bench, 2h)
  writes = run(edit bench, 24h).map(status => status.outputs)
  expect writes.count(outputs => outputs.compressor) * tick == 46 * 12m
  expect writes.count(outputs => outputs.compressor and outputs.damper) * tick == 46 * 8m
  expect writes.count(outputs => outputs.heater) * tick == 2 * 10m
}

test "after an outage in a period, the compressor rests and the schedule is where it would be" {
  // The longest outage covers a defrost.
  var steady = plugged_in(a_defrost - 3h - 3m, [sabbath_from(a_defrost - 2h - 3m)])
  _ = run(edit steady, 2h + 5m)
  expect steady.refrigerator.outputs.compressor
  var cut = copy steady
  cut.refrigerator.is_open = true

  length = each(0s, 10s, 2h)
  cut.outage(length)
  _ = run(edit steady, length)
  expect run(edit cut, 5m).all(status => status.mode == :period and not status.outputs.compressor)
  _ = run(edit steady, 5m)
  _ = run(edit cut, 30m)
  _ = run(edit steady, 30m)
  expect run(edit cut, 13h) == run(edit steady, 13h)
}

test "without the time or the dates, it cools and ignores the door" {
  mode = each(Mode.needs_time, :needs_calendar)
  var bench = plugged_in(first_start - week, [first_sabbath])
  if mode is :needs_time { bench.is_clock_set = false } else { bench.memory.bytes.fill(0xff) }
  bench.outage(1m)
  bench.refrigerator.is_open = true
  statuses = run(edit bench, 1h)
  expect statuses.all(status => status.mode == mode and not status.outputs.lamp)
  expect statuses.any(status => status.outputs.compressor)

  bench.is_clock_set = true
  bench.set_calendar(calendar_of([]))
  expect bench.step().outputs.lamp
}

test "a clock that stops or jumps in a period doesn't disturb the schedule" {
  var steady = plugged_in(a_defrost - 2h - 3m, [first_sabbath])
  _ = run(edit steady, 2h + 5m)
  expect steady.refrigerator.outputs.heater
  var faulty = copy steady
  stopped_at = faulty.now + each(0s, -1h, 7h)
  for expected in run(edit steady, 3h) {
    faulty.now = stopped_at
    expect faulty.step(tick) == expected
  }
}

test "dates that can't be saved are reported, and still take effect" {
  var bench = plugged_in(first_start - week, [first_sabbath])
  bench.memory.fails_at = bench.memory.bytes_written
  expect bench.set_calendar(calendar_of([Period(bench.now, first_sabbath.end())])) fails NotSaved {}
  expect bench.step().mode == :period
}

// Where the driver lets a family down, and README.md says so. These tests keep its figures true.
// They tick every second.

import ../board { Memory, Relays, Sensors, Temperatures }
import ../sabbath { Driver, NotSaved, Settings }
import ../simulator { Eeprom, Refrigerator }
import ./helpers {
  FoodRange, Habit, at_meals, calendar_of, every_ten_minutes, first_holiday, first_sabbath,
  first_start, kept_shut, left_open, live_through, live_until, mark, next_two_sabbaths, plugged_in,
  sabbath_from, utc, week,
}

test "a change of weather three days before a period freezes or spoils the food" {
  (before, after, expected) = each((30.0, 22.0, (-1.3, 3.4)), (22.0, 30.0, (3.2, 8.3)))
  var bench = plugged_in(first_start - 2 * week, [first_sabbath], kitchen: before)
  _ = live_until(edit bench, first_start - 72h, at_meals, 1s)
  bench.refrigerator.kitchen = after
  expect live_through(edit bench, first_sabbath, at_meals, 1s).food.to_tenths() == expected
}

test "a mark of nine weeks keeps it from following the season" {
  (before, after, expected) = each((22.0, 30.0, (3.3, 9.1)), (30.0, 22.0, (-2.2, 3.5)))
  sabbaths = List.filled_by(9, index => sabbath_from(first_start + index * week))
  var bench = plugged_in(first_start - 2 * week, sabbaths, kitchen: before)
  _ = live_until(edit bench, first_start - 6 * 24h, at_meals, 1s)
  mark(edit bench, bench.now, sabbaths[8].end(), 2)
  bench.refrigerator.kitchen = after
  period = live_through(edit bench, sabbaths[8], now => Habit.at_meals.is_door_open(now, 2), 1s)
  expect period.food.to_tenths() == expected
}

test "hours that are marked every day from the start are taken for average ones" {
  (leaves, length, expected) = each((7h, 15h, (3.3, 8.8)), (22h, 9h, (-1.7, 3.5)))
  from = utc("2026-12-25T00:00:00") + leaves
  var bench = plugged_in(from, [first_holiday])
  for day in 0..14 {
    mark(edit bench, from + day * 24h, from + day * 24h + length, 0)
  }

  calendar = copy bench.driver.calendar else panic("it has dates")
  period = live_through(
    edit bench,
    first_holiday,
    now => every_ten_minutes(now) and calendar.use_at(now) != 0,
    1s,
  )
  expect period.food.to_tenths() == expected
}

test "a busy family's unmarked trip spoils the food in the period after it" {
  var bench = plugged_in(first_start - 18 * 24h, [first_sabbath])
  _ = live_until(edit bench, first_start - 11 * 24h, every_ten_minutes, 1s)
  _ = live_until(edit bench, first_start - 24h, kept_shut, 1s)
  expect live_through(edit bench, first_sabbath, every_ten_minutes, 1s).food.to_tenths().1 == 8.3
}

test "a mark multiplies the weekly shopping too" {
  (kitchen, coldest) = each((22.0, 0.3), (33.0, -1.6))
  var bench = plugged_in(first_start - 2 * week, [first_holiday], kitchen)
  mark(edit bench, first_start, first_holiday.end(), 3)

  // Each Thursday from 15:00, the door is open for every other minute, 20 times.
  _ = live_until(edit bench, first_start, step: 1s, door: now => {
    since = (now - utc("2026-12-24T15:00:00")) % week
    (since < 40m and since % 2m < 1m) or at_meals(now)
  })

  period = live_through(edit bench, first_holiday, now => Habit.at_meals.is_door_open(now, 3), 1s)
  expect period.food.to_tenths().0 == coldest
}

test "a new target takes about four days to reach the schedule" {
  (lead, warmest) = each((48h, 6.8), (96h, 4.2))
  targets = Temperatures { fridge: 7.0, freezer: -18.0 }
  var bench = plugged_in(first_start - 2 * week, [first_sabbath], settings: Settings { targets })
  _ = live_until(edit bench, first_start - lead, at_meals, 1s)
  bench.driver = with Memory = edit bench.memory { Driver.start() }
  expect live_through(edit bench, first_sabbath, at_meals, 1s).food.to_tenths().1 == warmest
}

test "after months unplugged, it goes by the old season for its first days" {
  (before, after, lead, expected) = each(
    (12.0, 33.0, 72h, (3.1, 13.8)),
    (26.0, 16.0, 72h, (-3.0, 3.4)),
    (12.0, 33.0, 96h, (2.9, 4.2)),
    (26.0, 16.0, 96h, (2.6, 3.4)),
  )

  var bench = plugged_in(first_start - 20 * week, [first_sabbath], kitchen: before)
  _ = live_until(edit bench, bench.now + 2 * week, at_meals, 1s)
  bench.refrigerator.kitchen = after
  bench.outage(first_start - lead - bench.now)
  expect live_through(edit bench, first_sabbath, at_meals, 1s).food.to_tenths() == expected
}

test "warmth from an hour's opening just before a period isn't made up" {
  (kitchen, warmest) = each((22.0, 7.5), (33.0, 12.3))
  var bench = plugged_in(first_start - 2 * week, [first_sabbath], kitchen)
  _ = live_until(edit bench, first_start - 2h, at_meals, 1s)
  _ = live_until(edit bench, first_start - 1h, left_open, 1s)
  expect live_through(edit bench, first_sabbath, at_meals, 1s).food.to_tenths().1 == warmest
}

fn every_three_minutes(now: Moment) -> Bool {
  7h <= now - now.round_down(24h) < 22h and now - now.round_down(3m) < 20s
}

test "weeks of a very busy door ice the coil" {
  var bench = plugged_in(first_start - 8 * week, [first_sabbath])
  expect live_through(edit bench, first_sabbath, every_three_minutes, 1s).food.to_tenths().1 == 13.6
}

test "with failed thermometers, an opening of 12 hours spoils the food 36 hours later" {
  var bench = plugged_in(first_start - 2 * week, [first_sabbath])
  _ = live_until(edit bench, first_start - week, at_meals, 1s)
  bench.refrigerator.has_thermometers = false
  _ = live_until(edit bench, first_start - 48h, at_meals, 1s)
  _ = live_until(edit bench, first_start - 36h, left_open, 1s)
  expect live_through(edit bench, first_sabbath, at_meals, 1s).food.to_tenths().1 == 12.6
}

data StuckAtSix { refrigerator: Refrigerator }

StuckAtSix is Sensors {
  fn is_door_open(self) -> Bool { @refrigerator.is_open }

  fn temperatures(self) -> Temperatures? {
    Temperatures { fridge: 6.0, freezer: @refrigerator.air.freezer }
  }
}

test "a thermometer that sticks at a plausible value is learned from" {
  var bench = plugged_in(first_start - 2 * week, [first_sabbath])
  _ = live_until(edit bench, first_start - 96h, at_meals, 1s)
  while bench.now < first_start - 24h {
    bench.refrigerator.is_open = at_meals(bench.now)
    sensors = StuckAtSix { refrigerator: bench.refrigerator }
    with Sensors = sensors, Relays = edit bench.refrigerator, Memory = edit bench.memory {
      _ = bench.driver.tick(bench.uptime, bench.now)
    }

    bench.refrigerator.wait(1s)
    (bench.now, bench.uptime) = (bench.now + 1s, bench.uptime + 1s)
  }

  expect live_through(edit bench, first_sabbath, at_meals, 1s).food.to_tenths().0 == -0.3
}

test "a thermometer that fails for one tick every two hours keeps it from learning" {
  var bench = plugged_in(first_start - 2 * week, [first_sabbath], kitchen: 33.0)
  var food = FoodRange {}
  while bench.now < first_sabbath.end() {
    bench.refrigerator.has_thermometers = bench.now != bench.now.round_down(2h)
    second = live_until(edit bench, bench.now + 1s, at_meals, 1s)
    expect not second.statuses[0].has_learned
    if bench.now > first_start { food.include(second.food) }
  }

  expect food.to_tenths().1 == 12.4
}

test "a clock that stops before a period lets the lamp work in it" {
  stopped_at = first_start - 1h
  var bench = plugged_in(first_start - week, [first_sabbath]), lit = 0s
  _ = live_until(edit bench, stopped_at, at_meals, 1s)
  for second in 0..26h / 1s {
    true_time = stopped_at + second * 1s
    (bench.now, bench.refrigerator.is_open) = (stopped_at, at_meals(true_time))
    status = bench.step()
    expect status.mode == :ordinary
    if status.outputs.lamp and true_time >= first_start { lit += 1s }
  }

  expect lit == 480s
}

test "a clock that keeps misreading in a period keeps the compressor resting" {
  (gap, warmest) = each((1h, 7.6), (4m, 18.2))
  var bench = plugged_in(first_start - week, [first_sabbath]), food = FoodRange {}
  _ = live_until(edit bench, first_start.round_down(gap) + gap, at_meals, 1s)
  while bench.now < first_sabbath.end() {
    bench.now += 1000 * week
    expect bench.step().mode == :ordinary
    bench.now -= 1000 * week
    food.include(
      live_until(edit bench, min(bench.now + gap - 1s, first_sabbath.end()), at_meals, 1s).food
    )
  }

  expect food.to_tenths().1 == warmest
}

test "each wrap of the uptime starts the compressor's rest again" {
  // The first never wraps. The others are about 2^32 microseconds and 2^16 milliseconds.
  (wraps_at, warmest) = each((1000h, 4.2), (4295s, 6.4), (66s, 33.0))
  settings = Settings { minimum_rest: 15m }
  var bench = plugged_in(first_start - week, [first_holiday], kitchen: 33.0, settings: settings)
  var food = FoodRange {}, has_cooled = false
  while bench.now < first_holiday.end() {
    bench.uptime %= wraps_at
    second = live_until(edit bench, bench.now + 1s, at_meals, 1s)
    if second.statuses[0].outputs.compressor { has_cooled = true }
    if bench.now > first_start { food.include(second.food) }
  }

  expect food.to_tenths().1 == warmest and has_cooled == (wraps_at > 15m)
}

// The byte at `worn` keeps its value, whatever is written.
data WornEeprom { chip: Eeprom, worn: Size }

WornEeprom is Memory {
  fn read(self, address: Size, edit bytes: [u8]) {
    bytes.copy_from(@chip.bytes[address..address + bytes.size])
  }

  fn write(edit self, address: Size, bytes: [u8]) {
    for offset, byte in bytes {
      if address + offset != @worn { @chip.bytes[address + offset] = byte }
    }
  }
}

test "one worn byte in the backup keeps new dates from being saved" {
  var bench = plugged_in(first_start - week, [first_sabbath])
  var memory = WornEeprom { chip: bench.memory, worn: 65 }
  with Memory = edit memory {
    expect bench.driver.set_calendar(calendar_of(next_two_sabbaths)) fails NotSaved {}
  }

  bench.memory = memory.chip
  bench.outage(1m)
  expect bench.driver.calendar == calendar_of([first_sabbath])
}

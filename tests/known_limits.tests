// Where the driver lets a family down, and README.md says so. These tests keep its figures true.
// They tick every second.

import ../board { Memory }
import ../sabbath { NotSaved }
import ../simulator { Eeprom }
import ./helpers {
  FoodRange, at_meals, calendar_of, first_sabbath, first_start, live_through, live_until,
  next_two_sabbaths, plugged_in, week,
}

test "a change of weather three days before a period freezes or spoils the food" {
  (before, after, expected) = each((30.0, 22.0, (-1.3, 3.4)), (22.0, 30.0, (3.2, 8.3)))
  var bench = plugged_in(first_start - 2 * week, [first_sabbath], kitchen: before)
  _ = live_until(edit bench, first_start - 72h, at_meals, 1s)
  bench.refrigerator.kitchen = after
  expect live_through(edit bench, first_sabbath, at_meals, 1s).food.to_tenths() == expected
}

test "a thermometer that fails for one tick every two hours keeps it from learning" {
  var bench = plugged_in(first_start - 2 * week, [first_sabbath], kitchen: 33.0)
  var food = FoodRange {}
  while bench.now < first_sabbath.end() {
    bench.refrigerator.has_thermometers = bench.now != bench.now.round_down(2h)
    second = live_until(edit bench, bench.now + 1s, at_meals, 1s)
    expect not second.statuses[0].has_learned
    if bench.now > first_start { food.include(second.food) }
  }

  expect food.to_tenths().1 == 12.4
}

test "a clock that stops before a period lets the lamp work in it" {
  stopped_at = first_start - 1h
  var bench = plugged_in(first_start - week, [first_sabbath]), lit = 0s
  _ = live_until(edit bench, stopped_at, at_meals, 1s)
  for second in 0..26h / 1s {
    true_time = stopped_at + second * 1s
    (bench.now, bench.refrigerator.is_open) = (stopped_at, at_meals(true_time))
    status = bench.step()
    expect status.mode == :ordinary
    if status.outputs.lamp and true_time >= first_start { lit += 1s }
  }

  expect lit == 480s
}

// The byte at `worn` keeps its value, whatever is written.
data WornEeprom { chip: Eeprom, worn: Size }

WornEeprom is Memory {
  fn read(self, address: Size, edit bytes: [u8]) {
    bytes.copy_from(@chip.bytes[address..address + bytes.size])
  }

  fn write(edit self, address: Size, bytes: [u8]) {
    for offset, byte in bytes {
      if address + offset != @worn { @chip.bytes[address + offset] = byte }
    }
  }
}

test "one worn byte in the backup keeps new dates from being saved" {
  var bench = plugged_in(first_start - week, [first_sabbath])
  var memory = WornEeprom { chip: bench.memory, worn: 65 }
  with Memory = edit memory {
    expect bench.driver.set_calendar(calendar_of(next_two_sabbaths)) fails NotSaved {}
  }

  bench.memory = memory.chip
  bench.outage(1m)
  expect bench.driver.calendar == calendar_of([first_sabbath])
}

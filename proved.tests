// A law is only as good as its model. These tests show that the chip does tear a write, that
// ordinary debris doesn't fool a load, and that two homes really are compared in a period.

import ./board { Relays, Sensors }
import ./learning/history { History }
import ./sabbath { Period }
import ./simulator { Refrigerator }

fn calendar_on_day(day: Int) -> Calendar {
  var calendar = Calendar()
  start = Moment.epoch() + day * 24h
  calendar.add(Period(start, start + 25h))
  calendar
}

fn chip_with(calendar: Calendar) -> Chip {
  blank = [u8(0xff); memory_size]
  var chip = Chip { bytes: blank, writes_left: 2, debris: blank, is_cut: false, is_fooled: false }
  var driver = start_on(edit chip, Settings {})
  expect set_dates_on(edit chip, edit driver, calendar)
  chip
}

test "a cut in the first write keeps the old dates, and one in the second keeps the new" (
  fill: u8,
) {
  (writes_left, day) = each((u8(0), 1), (u8(1), 8))
  var chip = Chip { ..chip_with(calendar_on_day(1)), writes_left, debris: [fill; memory_size] }
  var driver = start_on(edit chip, Settings {})
  expect not set_dates_on(edit chip, edit driver, calendar_on_day(8))
  expect chip.is_cut and not chip.is_fooled
  expect start_on(edit chip, Settings {}).calendar == calendar_on_day(day)
}

test "debris that's a whole record of other dates is what the laws leave out" {
  debris = chip_with(calendar_on_day(15)).bytes
  var chip = Chip { ..chip_with(calendar_on_day(1)), writes_left: 1, debris }
  var driver = start_on(edit chip, Settings {})
  expect not set_dates_on(edit chip, edit driver, calendar_on_day(8)) and chip.is_fooled
}

fn home_with(memory: Chip) -> Home { Home { driver: restarted(Settings {}, memory), memory } }

test "two homes are compared from the freeze until the period ends, with or without a clock" {
  home = home_with(chip_with(calendar_on_day(1)))
  before = Moment.epoch() + 23h
  events: List<Event> = [
    :tick(0s, before),
    :tick(49m, none),
    :tick(50m, none),
    :tick(2h, before + 2h),
    :tick(26h, before + 26h),
  ]

  var refrigerator = Refrigerator { rested: 1h, minimum_rest: 0s }
  ticks = with Relays, Sensors = edit refrigerator { run_two_homes(home, home, events) }
  expect ticks.map(tick => tick.is_frozen) == [false, false, true, true, false]
}

test "two homes are still compared once their saved histories differ" {
  var first = chip_with(calendar_on_day(1))
  first.writes_left = 2
  var second = copy first
  with Memory = edit second { storage.save_history(History { windows: 1 }) }
  before = Moment.epoch() + 23h
  events: List<Event> = [:tick(0s, before), :tick(1h, before + 1h)]
  var refrigerator = Refrigerator { rested: 1h, minimum_rest: 0s }
  ticks = with Relays, Sensors = edit refrigerator {
    run_two_homes(home_with(first), home_with(second), events)
  }

  expect first.bytes != second.bytes and ticks.map(tick => tick.is_frozen) == [false, true]
}

test "of the homes with and without a buzzer, one really does sound" {
  var (buzzing, silent) = start_with_and_without(Settings {}, chip_with(calendar_on_day(1)))
  sensed = Sensed { is_open: true, air: none }
  var refrigerator = Refrigerator {}
  with Relays = edit refrigerator {
    _ = tick_alike(edit buzzing, edit silent, 0s, Moment.epoch(), sensed)
    (first, second) = tick_alike(edit buzzing, edit silent, 2m, Moment.epoch() + 2m, sensed)
    expect first.outputs.buzzer and not second.outputs.buzzer
  }
}

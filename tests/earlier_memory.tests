// A memory that was written before there were marks, followed by 2 KB that's blank.

import crc

import ../bench { Bench }
import ../sabbath { Calendar, NotSaved, Period, Schedule, Settings }
import ../simulator { Refrigerator }
import ./helpers {
  calendar_of, every_ten_minutes, expect_within, first_sabbath, first_start, holiday_from,
  kept_shut, live_until, mark, week,
}

// Written after a week in a 33 °C kitchen, with a busy door.
const earlier_memory: [u8] = embed "golden/memory-without-marks.bin"

const earlier_schedule = Schedule {
  compressor_seconds: 1246,
  damper_seconds: 1160,
  defrost_seconds: 1049,
}

fn earlier_dates() -> Calendar {
  starts = List.filled_by(120, index => first_start + index * week)
  calendar_of(starts.map(holiday_from))
}

fn started_at(now: Moment, minimum_rest: Duration = 5m) -> Bench {
  var bench = Bench(now, Refrigerator { minimum_rest }, Settings { minimum_rest })
  bench.memory.bytes[..2048].copy_from(earlier_memory)
  bench.outage(0s)
  bench
}

fn checksum_of_writes_in_period(edit bench: Bench) -> u32 {
  var writes = List<u8>()
  while bench.driver.mode_at(bench.now) is :period {
    on = bench.step().outputs
    writes.push(u8(Int(on.compressor) + 2 * Int(on.damper) + 4 * Int(on.heater) + 8 * Int(on.lamp)))
  }

  crc.crc32(0, writes)
}

// The checksums are from that driver. With the longer rests, it saved up its pauses.
test "it gives the same dates and writes, and no marks, and marking the period changes no write" {
  (after, minimum_rest, checksum) = each(
    (0h, 5m, 0xaa41_04cd),
    (29h + 11m, 5m, 0x2154_9914),
    (week + 100m, 15m, 0xef2f_2343),
    (119 * week + 40h, 12m, 0x75da_5650),
  )

  var bench = started_at(first_start + after, minimum_rest), calendar = earlier_dates()
  expect bench.driver.calendar == calendar and calendar.marks().is_empty()
  if each(false, true) {
    calendar.mark(calendar.current_or_next(bench.now) else panic("it's in a period"), 3)
    bench.set_calendar(calendar)
  }

  expect Int(checksum_of_writes_in_period(edit bench)) == checksum
}

test "its first save of dates and marks can be cut short at any byte, even with one good copy" {
  var first = started_at(first_start)
  first.memory.bytes[each(70, 1060)] ^= 1
  before = earlier_dates()
  var after = calendar_of([first_sabbath])
  after.mark(Period(first_start, first_start + 25h), 3)
  for cut in 0..2 * 1255 {
    var bench = copy first
    bench.memory.fails_at = cut
    expect bench.set_calendar(after) fails NotSaved {}
    bench.outage(0s)
    expect bench.driver.calendar == if cut < 1255 { before } else { after }
    expect bench.driver.schedule == earlier_schedule
  }
}

test "once that's finished, the earlier dates can't come back" {
  var bench = started_at(first_start)
  bench.set_calendar(Calendar())
  for address in [2820, 70] { bench.memory.bytes[address] ^= 1 }
  bench.outage(0s)
  expect bench.driver.calendar is none
}

test "its history still counts, so the first stretch that's learned gives a schedule that heeds marks" {
  var bench = started_at(first_start + week - 5h)
  bench.refrigerator.kitchen = 33.0
  (start, end) = (first_start + week, first_start + week + 73h)
  mark(edit bench, start, end, 0)
  _ = live_until(edit bench, bench.now + 3h, every_ten_minutes)
  expect bench.driver.schedule == earlier_schedule
  _ = live_until(edit bench, start, every_ten_minutes)
  expect_within(live_until(edit bench, end, kept_shut).food, 1.0, 5.0)
}

// Memories that earlier versions of the driver wrote.

import crc

import ../bench { Bench }
import ../sabbath { Calendar, NotSaved, Period, Schedule, Settings }
import ../simulator { Refrigerator }
import ./helpers {
  at_meals, calendar_of, every_ten_minutes, expect_within, first_sabbath, first_start, kept_shut,
  live_until, mark, plugged_in, week,
}

const bytes_without_marks: [u8] = embed "golden/memory-without-marks.bin"
const bytes_without_history: [u8] = embed "golden/memory-without-history.bin"

// Those drivers had only 2 KB. Each of these holds 120 weekly periods from `first_start`.
data EarlierMemory { bytes: [u8], schedule: Schedule, period_length: Duration }

// Written by a driver that had no marks, after a week in a 33 °C kitchen with a busy door.
const without_marks = EarlierMemory {
  bytes: bytes_without_marks,
  schedule: Schedule { compressor_seconds: 1246, damper_seconds: 1160, defrost_seconds: 1049 },
  period_length: 73h,
}

// Written by a still earlier one that saved no history, after three days in a 30 °C kitchen.
const without_history = EarlierMemory {
  bytes: bytes_without_history,
  schedule: Schedule { compressor_seconds: 893, damper_seconds: 696, defrost_seconds: 531 },
  period_length: 25h,
}

fn EarlierMemory.dates(self) -> Calendar {
  starts = List.filled_by(120, index => first_start + index * week)
  calendar_of(starts.map(start => Period(start, start + @period_length)))
}

// The driver doesn't read it until the next outage.
fn EarlierMemory.put_in(self, edit bench: Bench) {
  bench.memory.bytes[..2048].copy_from(@bytes)
  bench.memory.bytes[2048..].fill(0xff)
}

fn EarlierMemory.started_at(self, now: Moment, minimum_rest: Duration = 5m) -> Bench {
  var bench = Bench(now, Refrigerator { minimum_rest }, Settings { minimum_rest })
  @put_in(edit bench)
  bench.outage(0s)
  bench
}

fn EarlierMemory.expect_after_outage(self, edit bench: Bench) {
  bench.outage(1m)
  expect bench.driver.calendar == @dates()
  expect bench.driver.schedule == @schedule and bench.step().has_learned
}

fn checksum_of_writes_in_period(edit bench: Bench) -> u32 {
  var writes = List<u8>()
  while bench.driver.mode_at(bench.now) is :period {
    on = bench.step().outputs
    writes.push(u8(Int(on.compressor) + 2 * Int(on.damper) + 4 * Int(on.heater) + 8 * Int(on.lamp)))
  }

  crc.crc32(0, writes)
}

// The checksums are from that driver. With the longer rests, it saved up its pauses.
test "a memory from before marks gives the same dates and writes, even if the period is marked" {
  (after, minimum_rest, checksum) = each(
    (0h, 5m, 0xaa41_04cd),
    (29h + 11m, 5m, 0x2154_9914),
    (week + 100m, 15m, 0xef2f_2343),
    (119 * week + 40h, 12m, 0x75da_5650),
  )

  var bench = without_marks.started_at(first_start + after, minimum_rest)
  var calendar = without_marks.dates()
  expect bench.driver.calendar == calendar and calendar.marks().is_empty()
  if each(false, true) {
    calendar.mark(calendar.current_or_next(bench.now) else panic("it's in a period"), 3)
    bench.set_calendar(calendar)
  }

  expect Int(checksum_of_writes_in_period(edit bench)) == checksum
}

test "the first dates saved over an earlier memory can be cut at any byte, with one good copy" {
  var first = without_marks.started_at(first_start)
  first.memory.bytes[each(70, 1060)] ^= 1
  before = without_marks.dates()
  var after = calendar_of([first_sabbath])
  after.mark(Period(first_start, first_start + 25h), 3)
  for cut in 0..2 * 1255 {
    var bench = copy first
    bench.memory.fails_at = cut
    expect bench.set_calendar(after) fails NotSaved {}
    bench.outage(0s)
    expect bench.driver.calendar == if cut < 1255 { before } else { after }
    expect bench.driver.schedule == without_marks.schedule
  }
}

test "once new dates are saved, an earlier memory's can't come back" {
  var bench = without_marks.started_at(first_start)
  bench.set_calendar(Calendar())
  for address in [2820, 70] { bench.memory.bytes[address] ^= 1 }
  bench.outage(0s)
  expect bench.driver.calendar is none
}

test "an earlier memory's history counts, so one more window gives a schedule that heeds marks" {
  var bench = without_marks.started_at(first_start + week - 5h)
  bench.refrigerator.kitchen = 33.0
  (start, end) = (first_start + week, first_start + week + 73h)
  mark(edit bench, start, end, 0)
  _ = live_until(edit bench, bench.now + 3h, every_ten_minutes)
  expect bench.driver.schedule == without_marks.schedule
  _ = live_until(edit bench, start, every_ten_minutes)
  expect_within(live_until(edit bench, end, kept_shut).food, 1.0, 5.0)
}

test "a memory with no history in it gives the same schedule and dates" {
  var bench = Bench(first_start - 72h)
  without_history.put_in(edit bench)
  without_history.expect_after_outage(edit bench)
}

test "a memory with no history survives a cut in its first save, even with one good copy" {
  var bench = Bench(first_start - 72h)
  without_history.put_in(edit bench)
  bench.memory.bytes[each(1, 33)] ^= 1
  bench.outage(1m)
  bench.memory.fails_at = each(0..=2 * 41)
  _ = live_until(edit bench, bench.now + 3h + 1m, at_meals)
  expect bench.memory.bytes_written > 0
  without_history.expect_after_outage(edit bench)
}

test "a schedule that couldn't be read at one start isn't wiped by saving the history" {
  var bench = plugged_in(first_start - 72h, [])
  without_history.put_in(edit bench)
  statuses = live_until(edit bench, bench.now + 4h, at_meals).statuses
  expect not statuses.any(status => status.has_learned)
  expect bench.memory.bytes[2048..].any(byte => byte != 0xff)
  without_history.expect_after_outage(edit bench)
}

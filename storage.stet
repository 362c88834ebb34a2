// Saves the schedule, the history and the calendar so that they survive an outage at any moment.
//
// Each is kept as two identical records, on different pages. Numbers are little-endian.
//
//   Addresses   Size  Record
//   2048, 2112  41    5, the compressor's, damper's and heater's seconds (u16), the door's part of
//                     each (u16), its 24 hours (u8), then a CRC-32
//   2176, 2304  98    6, the history's windows, windows to recover and door (u8), a bit for each
//                     day that's recovering, 6 days' compressor and damper (u8), 24 hours' door
//                     (u16) and minutes seen (u8), 1, the door's two costs (u16), then a CRC-32
//   2816, 64    1255  4, a count (u8), 120 periods' start and end minutes (u32), a count (u8), 32
//                     marks' start and end minutes (u32) and use (u8), then a CRC-32
//
// No two share a page, since an outage can ruin all of one that's being written.
//
// Both copies get each save, instead of taking turns, so that one damaged byte can't bring back
// last year's dates.
//
// An earlier driver had only the first 2 KB. Each of its records is the start of one above, and is
// loaded if that isn't there. Its calendar is only overwritten once the new primary copy is good.
//
//   0, 32       11    1, the three seconds, then a CRC-32
//   11, 43      21    3, the history as far as its days, then a CRC-32
//   64, 1056    966   2, the count and the periods, then a CRC-32

must only panic explicitly

import crc

import ./board { Memory, memory_size }
import ./calendar { Calendar, Period, max_periods }
import ./learning/door_cost { DoorCost }
import ./learning/habit { Hour }
import ./learning/history { Day, History, days_kept }
import ./learning/window { windows_per_day }
import ./marks { Mark, max_marks }
import ./schedule { DoorPart, Schedule }

const checksum_size = 4
const schedule_size = 1 + 12 + 24 + checksum_size
const habit_at = 5 + 2 * (days_kept + 1)
const cost_at = habit_at + 3 * 24
const history_size = cost_at + 5 + checksum_size
const marks_at = 2 + 8 * max_periods
const calendar_size = marks_at + 1 + 9 * max_marks + checksum_size

const earlier_schedule_size = 11
const earlier_history_size = 21
const earlier_calendar_size = 966

type Address = Int where 0 <= it <= memory_size - calendar_size

// The tag is a record's first byte. A new layout needs a new tag.
table Area         | tag: u8 | primary: Address | backup: Address {
  schedule         | 5       | 2048             | 2112
  history          | 6       | 2176             | 2304
  calendar         | 4       | 2816             | 64
  earlier_schedule | 1       | 0                | 32
  earlier_history  | 3       | 11               | 43
  earlier_calendar | 2       | 64               | 1056
}

pub data NotSaved {}

NotSaved is Shown {
  fn text(self) -> Text { "the memory didn't keep what was written to it" }
}

pub fn save_schedule(schedule: Schedule) fails NotSaved {
  save(:schedule, encode_schedule(schedule))
}

// Returns none if no schedule has been saved, or both copies are damaged.
pub fn load_schedule() -> Schedule? {
  decode_schedule(
    try load_either<schedule_size, earlier_schedule_size>(:schedule, :earlier_schedule)
  )
}

pub fn save_history(history: History) fails NotSaved { save(:history, encode_history(history)) }

// Returns none if no history has been saved, or both copies are damaged.
pub fn load_history() -> History? {
  decode_history(try load_either<history_size, earlier_history_size>(:history, :earlier_history))
}

pub fn save_calendar(calendar: Calendar) fails NotSaved {
  save(:calendar, encode_calendar(calendar))
}

// Returns none if no calendar has been saved, or both copies are damaged.
pub fn load_calendar() -> Calendar? {
  decode_calendar(
    try load_either<calendar_size, earlier_calendar_size>(:calendar, :earlier_calendar)
  )
}

internal fn encode_schedule(schedule: Schedule) -> [u8; schedule_size] {
  claim is_intact(result, 5) and decode_schedule(result) == schedule

  var record = [u8(0); schedule_size]
  record.store_le16(1, schedule.compressor_seconds)
  record.store_le16(3, schedule.damper_seconds)
  record.store_le16(5, schedule.defrost_seconds)
  record.store_le16(7, schedule.door.compressor_seconds)
  record.store_le16(9, schedule.door.damper_seconds)
  record.store_le16(11, schedule.door.defrost_seconds)
  record[13..37].copy_from(schedule.door.hours)
  seal(:schedule, edit record)
  record
}

internal fn decode_schedule(record: [u8]) -> Schedule? {
  require record.size == schedule_size

  var door = DoorPart {
    compressor_seconds: record.load_le16(7),
    damper_seconds: record.load_le16(9),
    defrost_seconds: record.load_le16(11),
  }

  door.hours[..].copy_from(record[13..37])
  Schedule.of(record.load_le16(1), record.load_le16(3), record.load_le16(5), door)
}

fn encode_history(history: History) -> [u8; history_size] {
  var record = [u8(0); history_size]
  record[1] = history.windows
  record[2] = history.windows_to_recover
  record[3] = history.door
  for index, day in history.days {
    if day.is_recovering { record[4] |= u8(1) << index }
    record[5 + 2 * index] = day.compressor
    record[6 + 2 * index] = day.damper
  }

  for index, hour in history.habit.hours {
    record.store_le16(habit_at + 3 * index, hour.door)
    record[habit_at + 3 * index + 2] = hour.minutes_seen
  }

  record[cost_at] = 1
  record.store_le16(cost_at + 1, history.cost.compressor)
  record.store_le16(cost_at + 3, history.cost.damper)
  seal(:history, edit record)
  record
}

fn decode_history(record: [u8]) -> History? {
  require record.size == history_size

  if record[1] >= (days_kept + 1) * windows_per_day { return none }
  var history = History { windows: record[1], windows_to_recover: record[2], door: record[3] }
  for index in 0..=days_kept {
    history.days[index] = Day {
      compressor: record[5 + 2 * index],
      damper: record[6 + 2 * index],
      is_recovering: (record[4] >> index & 1) == 1,
    }
  }

  for index in 0..24 {
    at = habit_at + 3 * index
    history.habit.hours[index] = Hour { door: record.load_le16(at), minutes_seen: record[at + 2] }
  }

  // An earlier driver's record has no costs.
  if record[cost_at] == 1 {
    history.cost = DoorCost {
      compressor: record.load_le16(cost_at + 1),
      damper: record.load_le16(cost_at + 3),
    }
  }

  history
}

internal fn encode_calendar(calendar: Calendar) -> [u8; calendar_size] {
  claim is_intact(result, 4)
    and lists(result, calendar.periods())
    and lists_marks(result, calendar.marks())
  claim decode_calendar(result) == calendar

  var record = [u8(0); calendar_size]
  record[1] = u8(calendar.periods().size)
  for index, period in calendar.periods() {
    invariant record[1] == calendar.periods().size
    invariant every i in 0..index { has_period_at(record, i, calendar.periods()[i]) }

    record.store_le32(2 + 8 * index, period.start_minute)
    record.store_le32(6 + 8 * index, period.end_minute)
  }

  record[marks_at] = u8(calendar.marks().size)
  for index, mark in calendar.marks() {
    invariant lists(record, calendar.periods()) and record[marks_at] == calendar.marks().size
    invariant every i in 0..index { has_mark_at(record, i, calendar.marks()[i]) }

    at = marks_at + 1 + 9 * index
    record.store_le32(at, mark.stretch.start_minute)
    record.store_le32(at + 4, mark.stretch.end_minute)
    record[at + 8] = u8(mark.door_use)
  }

  seal(:calendar, edit record)
  record
}

internal fn decode_calendar(record: [u8]) -> Calendar? {
  require record.size == calendar_size
  claim every saved: Calendar {
    if lists(record, saved.periods()) and lists_marks(record, saved.marks()) { result == saved }
  }

  count = Int(record[1])
  if count > max_periods { return none }

  var calendar = Calendar()
  for index in 0..count {
    invariant calendar.marks().is_empty()
    invariant every saved: Calendar {
      if lists(record, saved.periods()) { calendar.periods() == saved.periods()[..index] }
    }

    calendar.add(try decode_period(record, 2 + 8 * index)) catch _ { return none }
  }

  mark_count = Int(record[marks_at])
  if mark_count > max_marks { return none }
  for index in 0..mark_count {
    invariant every saved: Calendar {
      if lists(record, saved.periods()) and lists_marks(record, saved.marks()) {
        calendar.periods() == saved.periods() and calendar.marks() == saved.marks()[..index]
      }
    }

    at = marks_at + 1 + 9 * index
    calendar.mark(try decode_period(record, at), record[at + 8]) catch _ { return none }
  }

  calendar
}

fn decode_period(record: [u8], at: Size) -> Period? {
  require at + 8 <= record.size

  (start_minute, end_minute) = (record.load_le32(at), record.load_le32(at + 4))
  if start_minute < end_minute { Period { start_minute, end_minute } } else { none }
}

// The calendar's layout.
spec fn lists(record: [u8], periods: [Period]) -> Bool {
  require record.size == calendar_size

  record[1] == periods.size <= max_periods
    and every index in 0..periods.size { has_period_at(record, index, periods[index]) }
}

spec fn has_period_at(record: [u8], index: Int, period: Period) -> Bool {
  require record.size == calendar_size and 0 <= index < max_periods

  record.load_le32(2 + 8 * index) == period.start_minute
    and record.load_le32(6 + 8 * index) == period.end_minute
}

spec fn lists_marks(record: [u8], marks: [Mark]) -> Bool {
  require record.size == calendar_size

  record[marks_at] == marks.size <= max_marks
    and every index in 0..marks.size { has_mark_at(record, index, marks[index]) }
}

spec fn has_mark_at(record: [u8], index: Int, mark: Mark) -> Bool {
  require record.size == calendar_size and 0 <= index < max_marks

  record.load_le32(marks_at + 1 + 9 * index) == mark.stretch.start_minute
    and record.load_le32(marks_at + 5 + 9 * index) == mark.stretch.end_minute
    and record[marks_at + 9 + 9 * index] == mark.door_use
}

// Fills in the record's tag and checksum.
fn seal(area: Area, edit record: [u8]) {
  require checksum_size < record.size
  claim is_intact(record, area.tag)
  claim every at in 1..record.size - checksum_size { record[at] == (old record)[at] }

  record[0] = area.tag
  record.store_le32(record.size - checksum_size, checksum(record))
}

internal fn is_intact(record: [u8], tag: u8) -> Bool {
  require checksum_size < record.size

  record[0] == tag and record.load_le32(record.size - checksum_size) == checksum(record)
}

fn checksum(record: [u8]) -> u32 {
  require checksum_size < record.size

  crc.crc32(0, record[..record.size - checksum_size])
}

// Writes both copies of a record. If it fails or is cut short, a load finds either this record or
// the one that it would have found before.
fn save<n>(area: Area, record: [u8; n]) fails NotSaved {
  require checksum_size < n <= calendar_size

  // The copy that a load would use isn't touched until the other one is known to be good.
  if not is_intact(read_copy<n>(area.primary), area.tag) {
    write_verified(area.primary, record)
    write_verified(area.backup, record)
  } else {
    write_verified(area.backup, record)
    write_verified(area.primary, record)
  }
}

// Falls back on an earlier driver's record.
fn load_either<n, m>(area: Area, earlier: Area) -> [u8; n]? {
  require checksum_size < m <= n <= calendar_size

  load<n>(area) else padded<n>(try load<m>(earlier))
}

// Puts zeros in place of its checksum, and of all that it lacks. Those mean no marks, an even
// schedule, and no hour seen.
internal fn padded<n>(earlier: [u8]) -> [u8; n] {
  require checksum_size < earlier.size <= n

  var record = [u8(0); n]
  record[..earlier.size - checksum_size].copy_from(earlier[..earlier.size - checksum_size])
  record
}

fn load<n>(area: Area) -> [u8; n]? {
  require checksum_size < n <= calendar_size

  read_intact<n>(area.primary, area.tag) else read_intact<n>(area.backup, area.tag)
}

fn read_intact<n>(address: Address, tag: u8) -> [u8; n]? {
  require checksum_size < n <= calendar_size

  record = read_copy<n>(address)
  if is_intact(record, tag) { record } else { none }
}

fn write_verified<n>(address: Address, record: [u8; n]) fails NotSaved {
  require n <= calendar_size

  if read_copy<n>(address) == record { return }  // Each write wears the memory.
  Memory.write(address, record)
  if read_copy<n>(address) != record { fail NotSaved {} }
}

fn read_copy<n>(address: Address) -> [u8; n] {
  require n <= calendar_size

  var record = [u8(0); n]
  Memory.read(address, edit record)
  record
}

// Saves the schedule and the calendar so that they survive an outage at any moment.
//
// Each is kept as two identical records, on pages of their own. Numbers are little-endian.
//
//   Addresses  Size  Record
//   0, 32      11    1, then the compressor's, damper's and heater's seconds (u16), then a CRC-32
//   64, 1056   966   2, a count (u8), 120 pairs of start and end minutes (u32), then a CRC-32
//
// Both copies get each save, instead of taking turns, so that one damaged byte can't bring back
// last year's dates.

must only panic explicitly

import crc

import ./board { Memory, memory_size }
import ./calendar { Calendar, Period, max_periods }
import ./schedule { Schedule }

const checksum_size = 4
const schedule_size = 1 + 6 + checksum_size
const calendar_size = 2 + 8 * max_periods + checksum_size

type Address = Int where 0 <= it <= memory_size - calendar_size

// The tag is a record's first byte. A new layout needs a new tag.
table Area | tag: u8 | primary: Address | backup: Address {
  schedule | 1       | 0                | 32
  calendar | 2       | 64               | 1056
}

pub data NotSaved {}

NotSaved is Shown {
  fn text(self) -> Text { "the memory didn't keep what was written to it" }
}

pub fn save_schedule(schedule: Schedule) fails NotSaved {
  var record = [u8(0); schedule_size]
  record.store_le16(1, schedule.compressor_seconds)
  record.store_le16(3, schedule.damper_seconds)
  record.store_le16(5, schedule.defrost_seconds)
  save(:schedule, edit record)
}

// Returns none if no schedule has been saved, or both copies are damaged.
pub fn load_schedule() -> Schedule? {
  record = try load<schedule_size>(:schedule)
  Schedule.of(record.load_le16(1), record.load_le16(3), record.load_le16(5))
}

pub fn save_calendar(calendar: Calendar) fails NotSaved {
  var record = [u8(0); calendar_size]
  record[1] = u8(calendar.periods().size)
  for index, period in calendar.periods() {
    record.store_le32(2 + 8 * index, period.start_minute)
    record.store_le32(6 + 8 * index, period.end_minute)
  }

  save(:calendar, edit record)
}

// Returns none if no calendar has been saved, or both copies are damaged.
pub fn load_calendar() -> Calendar? {
  record = try load<calendar_size>(:calendar)
  count = Int(record[1])
  if count > max_periods { return none }

  var calendar = Calendar()
  for index in 0..count {
    start_minute = record.load_le32(2 + 8 * index)
    end_minute = record.load_le32(6 + 8 * index)
    if start_minute >= end_minute { return none }
    calendar.add(Period { start_minute, end_minute }) catch _ { return none }
  }

  calendar
}

// Fills in the record's tag and checksum, and writes both copies. If it fails or is cut short, a
// load finds either this record or the one that it would have found before.
fn save<n>(area: Area, edit record: [u8; n]) fails NotSaved {
  require checksum_size < n <= calendar_size

  record[0] = area.tag
  record.store_le32(n - checksum_size, checksum(record))

  // The copy that a load would use isn't touched until the other one is known to be good.
  if read_intact<n>(area.primary, area.tag) is none {
    write_verified(area.primary, record)
    write_verified(area.backup, record)
  } else {
    write_verified(area.backup, record)
    write_verified(area.primary, record)
  }
}

fn load<n>(area: Area) -> [u8; n]? {
  require checksum_size < n <= calendar_size

  read_intact<n>(area.primary, area.tag) else read_intact<n>(area.backup, area.tag)
}

fn checksum<n>(record: [u8; n]) -> u32 {
  require checksum_size < n

  crc.crc32(0, record[..n - checksum_size])
}

fn read_intact<n>(address: Address, tag: u8) -> [u8; n]? {
  require checksum_size < n <= calendar_size

  record = read_copy<n>(address)
  is_intact = record[0] == tag and record.load_le32(n - checksum_size) == checksum(record)
  if is_intact { record } else { none }
}

fn write_verified<n>(address: Address, record: [u8; n]) fails NotSaved {
  require n <= calendar_size

  if read_copy<n>(address) == record { return }  // Each write wears the memory.
  Memory.write(address, record)
  if read_copy<n>(address) != record { fail NotSaved {} }
}

fn read_copy<n>(address: Address) -> [u8; n] {
  require n <= calendar_size

  var record = [u8(0); n]
  Memory.read(address, edit record)
  record
}

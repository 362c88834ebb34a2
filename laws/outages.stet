// The dates and the schedule survive an outage, even in the middle of a save.

part of proved

// The memory that these laws assume. The power lasts for `writes_left` whole writes. The next one
// leaves `debris` in all of its 32-byte pages, and any more do nothing.
pub data Chip {
  bytes: [u8; memory_size],
  writes_left: u8,
  debris: [u8; memory_size],
  is_cut: Bool,
  // The debris passes for a record that nobody wrote. A CRC-32 lets that happen about once in four
  // billion times, and no law covers it.
  is_fooled: Bool,
}

Chip is Memory {
  fn read(self, address: Size, edit bytes: [u8]) {
    bytes.copy_from(@bytes[address..address + bytes.size])
  }

  fn write(edit self, address: Size, bytes: [u8]) {
    // The proofs go faster if they're told that a write to the history leaves the schedule alone.
    claim if address >= 2176 { schedule_copies(@bytes) == schedule_copies(old @bytes) }

    if @is_cut { return }
    end = address + bytes.size
    if @writes_left > 0 {
      @bytes[address..end].copy_from(bytes)
      @writes_left -= 1
      return
    }

    // These laws aren't about the history.
    is_history = 2176 <= address < 2816
    tag = if 2048 <= address < 2176 { u8(5) } else { u8(4) }
    torn = @debris[address..end]
    if not is_history
        and bytes.size > 4
        and storage.is_intact(torn, tag)
        and torn != bytes
        and torn != @bytes[address..end] {
      @is_fooled = true
    }

    (first, last) = (address / 32 * 32, (end + 31) / 32 * 32)
    @bytes[first..last].copy_from(@debris[first..last])
    @is_cut = true
  }
}

// When the power comes on, a driver has the dates and the schedule that are in its memory.
pub fn start_on(edit chip: Chip, settings: Settings) -> Driver {
  claim result.calendar == calendar_in(chip.bytes)
  claim result.schedule == (schedule_in(chip.bytes) else settings.first_schedule.evened())
  claim chip == old chip

  with Memory = edit chip { Driver.start(settings) }
}

// Sets new dates, with anything at all in the memory. Returns true if they're reported as saved.
pub fn set_dates_on(edit chip: Chip, edit driver: Driver, chosen: Calendar) -> Bool {
  // They're saved unless the power fails, and then the memory holds either them or the earlier
  // ones.
  claim result or chip.is_cut
  claim if result {
    calendar_in(chip.bytes) == chosen and calendar_copies(chip.bytes).are_whole()
  }

  claim chip.is_fooled
    or calendar_in(chip.bytes) == chosen
    or calendar_in(chip.bytes) == calendar_in(old chip.bytes)

  // The schedule's pages aren't touched.
  claim chip.bytes[..64] == (old chip.bytes)[..64]
    and chip.bytes[2048..2816] == (old chip.bytes)[2048..2816]
  claim schedule_in(chip.bytes) == schedule_in(old chip.bytes)

  spec (before, earlier) = (calendar_copies(chip.bytes), earlier_calendar_copies(chip.bytes))
  spec record = storage.encode_calendar(chosen)
  var is_saved = true
  with Memory = edit chip {
    driver.set_calendar(chosen) catch _ { is_saved = false }
  }

  prove if is_saved { calendar_copies(chip.bytes).are_both(record) }
  prove chip.is_fooled or calendar_copies(chip.bytes).are_partway(before, record)

  // An earlier driver's dates aren't overwritten while a load would fall back on them.
  prove chip.is_fooled
    or calendar_copies(chip.bytes).first_intact() is not none
    or earlier_calendar_copies(chip.bytes) == earlier
  is_saved
}

// Ticks a driver, which may learn a new schedule and save it.
pub fn tick_on(edit chip: Chip, edit driver: Driver, uptime: Duration, now: Moment?) -> Status {
  // A new schedule is saved unless the power fails, and then the memory holds either that or the
  // earlier one.
  claim if driver.schedule != old driver.schedule {
    (chip.is_cut or not result.has_memory_fault)
      and (result.has_memory_fault
        or (schedule_in(chip.bytes) == driver.schedule and schedule_copies(chip.bytes).are_whole()))
  }

  claim chip.is_fooled
    or schedule_in(chip.bytes) == driver.schedule
    or schedule_in(chip.bytes) == schedule_in(old chip.bytes)

  claim (old driver).is_ordinary(now) or chip == old chip

  // The calendar's pages aren't touched.
  claim chip.bytes[..2048] == (old chip.bytes)[..2048]
    and chip.bytes[2816..] == (old chip.bytes)[2816..]
  claim calendar_in(chip.bytes) == calendar_in(old chip.bytes)

  spec before = schedule_copies(chip.bytes)
  status = with Memory = edit chip { driver.tick(uptime, now) }
  spec record = storage.encode_schedule(driver.schedule)
  prove if driver.schedule != old driver.schedule and not status.has_memory_fault {
    schedule_copies(chip.bytes).are_both(record)
  }

  prove chip.is_fooled or schedule_copies(chip.bytes).are_partway(before, record)
  status
}

// Once a save has finished, no one damaged byte loses it or brings back an earlier one.
pub proof fn damage_is_survived(bytes: [u8; memory_size], address: Int, byte: u8) {
  require 0 <= address < memory_size

  spec damaged = bytes[..].with_item_at(address, byte)
  claim if calendar_copies(bytes).are_whole() { calendar_in(damaged) == calendar_in(bytes) }
  claim if schedule_copies(bytes).are_whole() { schedule_in(damaged) == schedule_in(bytes) }

  // A damaged primary copy is passed over, and the backup is the same.
  if 2816 <= address < 4071 { damage_shows(bytes[2816..4071], 4, address - 2816, byte) }
  if 2048 <= address < 2089 { damage_shows(bytes[2048..2089], 5, address - 2048, byte) }
}

proof fn damage_shows(record: [u8], tag: u8, at: Int, byte: u8) {
  require 4 < record.size <= memory_size and 0 <= at < record.size
  claim if storage.is_intact(record, tag) and byte != record[at] {
    not storage.is_intact(record.with_item_at(at, byte), tag)
  }

  end = record.size - 4
  if at < end { crc.crc32_shows_change(0, record[..end], at, byte) }
}

// What the next start would load.
spec fn calendar_in(bytes: [u8]) -> Calendar? {
  require bytes.size == memory_size

  if calendar_copies(bytes).first_intact() is some(record) {
    return storage.decode_calendar(record)
  }

  storage.decode_calendar(storage.padded<1255>(try earlier_calendar_copies(bytes).first_intact()))
}

spec fn schedule_in(bytes: [u8]) -> Schedule? {
  require bytes.size == memory_size

  if schedule_copies(bytes).first_intact() is some(record) {
    return storage.decode_schedule(record)
  }

  storage.decode_schedule(storage.padded<41>(try earlier_schedule_copies(bytes).first_intact()))
}

// A record's two copies, in the places that storage.stet documents.
spec data Copies { tag: u8, primary: List<u8>, backup: List<u8> }

spec fn calendar_copies(bytes: [u8]) -> Copies {
  require bytes.size == memory_size

  Copies { tag: 4, primary: bytes[2816..4071], backup: bytes[64..1319] }
}

spec fn schedule_copies(bytes: [u8]) -> Copies {
  require bytes.size == memory_size

  Copies { tag: 5, primary: bytes[2048..2089], backup: bytes[2112..2153] }
}

spec fn earlier_calendar_copies(bytes: [u8]) -> Copies {
  require bytes.size == memory_size

  Copies { tag: 2, primary: bytes[64..1030], backup: bytes[1056..2022] }
}

spec fn earlier_schedule_copies(bytes: [u8]) -> Copies {
  require bytes.size == memory_size

  Copies { tag: 1, primary: bytes[0..11], backup: bytes[32..43] }
}

spec fn Copies.is_intact(self, record: [u8]) -> Bool {
  4 < record.size <= memory_size and storage.is_intact(record, @tag)
}

spec fn Copies.first_intact(self) -> [u8]? {
  if @is_intact(@primary) { return @primary }
  if @is_intact(@backup) { @backup } else { none }
}

// As a finished save leaves them.
spec fn Copies.are_whole(self) -> Bool { @is_intact(@primary) and @backup == @primary }

spec fn Copies.are_both(self, record: [u8]) -> Bool { @primary == record and @backup == record }

// A save of `record` has got some way. The copy that a load would use is only overwritten once the
// other one holds the new record.
spec fn Copies.are_partway(self, before: Copies, record: [u8]) -> Bool {
  (@primary == before.primary or @primary == record or not @is_intact(@primary))
    and if before.is_intact(before.primary) {
      @primary == before.primary or @backup == record
    } else {
      @primary == record or @backup == before.backup
    }
}

import ./simulator { Eeprom }

fn schedule_number(n: Int) -> Schedule {
  Schedule { compressor_seconds: u16(700 + n), damper_seconds: u16(200 + n), defrost_seconds: 900 }
}

fn weekly(first_week: Int, count: Int) -> Calendar {
  var calendar = Calendar()
  for week in first_week..first_week + count {
    start = Moment.from_seconds(1_799_425_620) + week * 7 * 24h
    calendar.add(Period(start, start + 25h))
  }

  calendar
}

test "blank or zeroed memory holds nothing" {
  var chip = Eeprom { bytes: [each(u8(0xff), u8(0)); memory_size] }
  with Memory = edit chip { expect load_schedule() is none and load_calendar() is none }
}

test "what's saved is read back" (schedule: Schedule, periods: [Period]) {
  var chip = Eeprom {}, calendar = Calendar()
  for period in periods.first_items(max_periods) { calendar.add(period) }
  with Memory = edit chip {
    save_calendar(calendar)
    save_schedule(schedule)
    expect load_schedule() == schedule and load_calendar() == calendar
  }
}

test "a schedule takes 22 bytes, in the documented layout, and isn't written twice" {
  var chip = Eeprom {}
  for _ in 0..2 {
    with Memory = edit chip { save_schedule(schedule_number(0)) }
  }

  record: [u8; 11] = [1, 0xbc, 0x02, 0xc8, 0x00, 0x84, 0x03, 0xb8, 0x9e, 0xcc, 0x59]
  expect chip.bytes[0..11] == record and chip.bytes[32..43] == record
  expect chip.bytes_written == 22
}

test "a calendar is in the documented layout, and isn't written twice" {
  var chip = Eeprom {}, calendar = Calendar()
  calendar.add(Period { start_minute: 0x0102_0304, end_minute: 0x0102_0405 })
  for _ in 0..2 {
    with Memory = edit chip { save_calendar(calendar) }
  }

  var record = [u8(0); 966]
  record[..10].copy_from([2, 1, 4, 3, 2, 1, 5, 4, 2, 1])
  record[962..].copy_from([0x7d, 0xe5, 0xe5, 0x56])
  expect chip.bytes[64..1030] == record and chip.bytes[1056..2022] == record
  expect chip.bytes_written == 2 * 966
}

// The second outage matters because the first can leave only one good copy.
test "two saves in a row can be cut short at any byte" {
  var chip = Eeprom {}, held = schedule_number(0)
  with Memory = edit chip { save_schedule(held) }
  for attempt, cut in [each(0..=22), each(0..=22)] {
    next = schedule_number(attempt + 1)
    chip.fails_at = chip.bytes_written + cut
    with Memory = edit chip {
      if cut < 22 { expect save_schedule(next) fails NotSaved {} } else { save_schedule(next) }
      held = if cut < 11 { held } else { next }
      expect load_schedule() == held
    }
  }
}

test "a full calendar's save can be cut short anywhere, and spares the schedule" {
  before = weekly(0, max_periods)
  after = weekly(1, max_periods)
  var saved = Eeprom {}
  with Memory = edit saved {
    save_calendar(before)
    save_schedule(schedule_number(0))
  }

  for cut in 0..2 * calendar_size by 7 {
    var chip = Eeprom { bytes: saved.bytes, fails_at: cut }
    with Memory = edit chip {
      expect save_calendar(after) fails NotSaved {}
      expect load_calendar() == if cut < calendar_size { before } else { after }
      expect load_schedule() == schedule_number(0)
    }
  }
}

test "no single damaged byte loses a save or brings back an older one" {
  var saved = Eeprom {}
  for version in 0..2 {
    with Memory = edit saved {
      save_calendar(weekly(version, 3))
      save_schedule(schedule_number(version))
    }
  }

  for address in 0..memory_size {
    var chip = copy saved
    chip.bytes[address] ^= 0x10
    with Memory = edit chip {
      expect load_calendar() == weekly(1, 3) and load_schedule() == schedule_number(1)
    }
  }
}

test "nonsense with a good checksum is refused" {
  var chip = Eeprom {}, schedule = [u8(0xff); schedule_size], calendar = [u8(0); calendar_size]
  calendar[1] = each(u8(1), u8(max_periods + 1))  // An empty period, or too many.
  seal(:schedule, edit schedule)
  seal(:calendar, edit calendar)
  with Memory = edit chip {
    save(:schedule, schedule)
    save(:calendar, calendar)
    expect load_schedule() is none and load_calendar() is none
  }
}

test "so is a defrost that's too long" {
  var record = encode_schedule(schedule_number(0))
  record.store_le16(5, 20 * 60 + 1)
  expect decode_schedule(record) is none
}

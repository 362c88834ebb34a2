import ./simulator { Eeprom }

fn schedule_number(n: Int) -> Schedule {
  Schedule { compressor_seconds: u16(700 + n), damper_seconds: u16(200 + n), defrost_seconds: 900 }
}

fn history_number(n: Int) -> History { History { windows: u8(n) } }

// As the driver does.
fn save_learning(schedule: Schedule, history: History) {
  save_schedule(schedule)
  save_history(history)
}

fn weekly(first_week: Int, count: Int) -> Calendar {
  var calendar = Calendar()
  for week in first_week..first_week + count {
    start = Moment.from_seconds(1_799_425_620) + week * 7 * 24h
    calendar.add(Period(start, start + 25h))
    if calendar.marks().size < max_marks { calendar.mark(Period(start, start + 6h), 2 + week % 2) }
  }

  calendar
}

test "blank or zeroed memory holds nothing" {
  var chip = Eeprom { bytes: [each(u8(0xff), u8(0)); memory_size] }
  with Memory = edit chip {
    expect load_schedule() is none and load_history() is none and load_calendar() is none
  }
}

test "what's saved is read back" (
  schedule: Schedule,
  history: History,
  periods: [Period],
  marks: [Mark],
) {
  var chip = Eeprom {}, calendar = Calendar()
  for period in periods.first_items(max_periods) { calendar.add(period) }
  for mark in marks.first_items(max_marks / 2) { calendar.mark(mark.stretch, mark.door_use) }
  with Memory = edit chip {
    save_calendar(calendar)
    save_learning(schedule, history)
    expect load_schedule() == schedule and load_history() == history and load_calendar() == calendar
  }
}

test "a schedule is 41 bytes, in the documented layout, and isn't written twice" {
  var chip = Eeprom {}
  var door = DoorPart { compressor_seconds: 300, damper_seconds: 100, defrost_seconds: 256 }
  (door.hours[7], door.hours[23]) = (200, 30)
  for _ in 0..2 {
    with Memory = edit chip { save_schedule(Schedule { ..schedule_number(0), door }) }
  }

  var record = [u8(0); 41]
  record[..13].copy_from([5, 0xbc, 0x02, 0xc8, 0x00, 0x84, 0x03, 0x2c, 0x01, 100, 0, 0, 1])
  (record[20], record[36]) = (200, 30)
  record[37..].copy_from([0xa2, 0x4c, 0xc2, 0x06])
  expect chip.bytes[2048..2089] == record and chip.bytes[2112..2153] == record
  expect chip.bytes_written == 2 * 41
}

test "a history is in the documented layout, and isn't written twice" {
  var chip = Eeprom {}, history = History { windows: 9, windows_to_recover: 2, door: 33 }
  history.days[0] = Day { compressor: 10, damper: 5 }
  history.days[1] = Day { compressor: 120, damper: 60, is_recovering: true }
  history.habit.hours[1] = Hour { door: 0x0102, minutes_seen: 60 }
  for _ in 0..2 {
    with Memory = edit chip { save_history(history) }
  }

  var record = [u8(0); 98]
  record[..9].copy_from([6, 9, 2, 33, 0b10, 10, 5, 120, 60])
  record[20..23].copy_from([2, 1, 60])
  record[89..].copy_from([1, 150, 0, 0x90, 0x01, 0xf0, 0x64, 0xc3, 0x51])
  expect chip.bytes[2176..2274] == record and chip.bytes[2304..2402] == record
  expect chip.bytes_written == 2 * 98
}

test "a calendar is in the documented layout, and isn't written twice" {
  var chip = Eeprom {}, calendar = Calendar()
  calendar.add(Period { start_minute: 0x0102_0304, end_minute: 0x0102_0405 })
  calendar.mark(Period { start_minute: 0x0102_0304, end_minute: 0x0102_0405 }, 3)
  for _ in 0..2 {
    with Memory = edit chip { save_calendar(calendar) }
  }

  var record = [u8(0); 1255]
  record[..10].copy_from([4, 1, 4, 3, 2, 1, 5, 4, 2, 1])
  record[962..972].copy_from([1, 4, 3, 2, 1, 5, 4, 2, 1, 3])
  record[1251..].copy_from([0x91, 0x68, 0x3c, 0xd3])
  expect chip.bytes[2816..4071] == record and chip.bytes[64..1319] == record
  expect chip.bytes_written == 2 * 1255
}

// Leaves a record as an earlier driver would have.
fn save_as_earlier<n>(earlier: Area, record: [u8]) {
  var shorter = [u8(0); n]
  shorter[..].copy_from(record[..n])
  seal(earlier, edit shorter)
  save(earlier, shorter)
}

// The second outage matters because the first can leave only one good copy.
test "two saves in a row can be cut short at any byte" {
  var first = Eeprom {}
  saved = each("as now", "earlier", "earlier, with no history")
  has_history = saved != "earlier, with no history"
  with Memory = edit first {
    if saved == "as now" {
      save_learning(schedule_number(0), history_number(0))
    } else {
      save_as_earlier<11>(:earlier_schedule, encode_schedule(schedule_number(0)))
      if has_history {
        save_as_earlier<21>(:earlier_history, encode_history(history_number(0)))
      }
    }
  }

  whole = 2 * (schedule_size + history_size)
  first_cut = each(0..=whole)
  for second_cut in 0..=whole {
    var chip = copy first, schedule_held = 0, history_held = 0
    for attempt, cut in [first_cut, second_cut] {
      (schedule, history) = (schedule_number(attempt + 1), history_number(attempt + 1))
      chip.fails_at = chip.bytes_written + cut
      with Memory = edit chip {
        if cut < whole {
          expect save_learning(schedule, history) fails NotSaved {}
        } else {
          save_learning(schedule, history)
        }

        if cut >= schedule_size { schedule_held = attempt + 1 }
        if cut >= whole - history_size { history_held = attempt + 1 }
        expect load_schedule() == schedule_number(schedule_held)
        expect load_history()
          == if history_held > 0 or has_history { some(history_number(history_held)) } else { none }
      }
    }
  }
}

test "a save of 120 periods and 32 marks can be cut short at any byte, and spares the schedule" {
  before = weekly(0, max_periods)
  after = weekly(1, max_periods)
  var saved = Eeprom {}
  with Memory = edit saved {
    save_calendar(before)
    save_learning(schedule_number(0), History {})
  }

  for cut in 0..2 * calendar_size {
    var chip = Eeprom { bytes: saved.bytes, fails_at: cut }
    with Memory = edit chip {
      expect save_calendar(after) fails NotSaved {}
      expect load_calendar() == if cut < calendar_size { before } else { after }
      expect load_schedule() == schedule_number(0)
    }
  }
}

test "no single damaged byte loses a save or brings back an older one" {
  var saved = Eeprom {}
  for version in 0..2 {
    with Memory = edit saved {
      save_calendar(weekly(version, 3))
      save_learning(schedule_number(version), history_number(version))
    }
  }

  for address in 0..memory_size {
    var chip = copy saved
    chip.bytes[address] ^= 0x10
    with Memory = edit chip {
      expect load_calendar() == weekly(1, 3) and load_schedule() == schedule_number(1)
      expect load_history() == history_number(1)
    }
  }
}

test "nonsense with a good checksum is refused" {
  var chip = Eeprom {}, schedule = [u8(0xff); schedule_size], calendar = [u8(0); calendar_size]
  calendar[1] = each(u8(1), u8(max_periods + 1))  // An empty period, or too many.
  seal(:schedule, edit schedule)
  seal(:calendar, edit calendar)
  with Memory = edit chip {
    save(:schedule, schedule)
    save(:calendar, calendar)
    expect load_schedule() is none and load_calendar() is none
  }
}

test "a record with too many marks, an empty one or a use of 4 is refused" {
  var record = encode_calendar(weekly(0, max_marks))
  match each("too many", "empty", "use") {
    "too many" => record[marks_at] += 1
    "empty" => record[marks_at + 5..marks_at + 9].fill(0)
    else => record[marks_at + 9] = 4
  }

  expect decode_calendar(record) is none
}

test "a record is refused if its defrost is too long, or its door's part is more than the whole" {
  var record = encode_schedule(schedule_number(0))
  (at, seconds) = each((5, 20 * 60 + 1), (7, 701), (9, 201), (11, 901))
  record.store_le16(at, u16(seconds))
  expect decode_schedule(record) is none
}

test "a history with more windows than its days hold is refused" {
  var record = encode_history(History {})
  record[1] = 48
  expect decode_history(record) is none
}

// Its door is used from 06:00 to 16:00 and four times as much in the next hour, and then lightly.
fn daytime() -> Schedule {
  var door = DoorPart { compressor_seconds: 300, damper_seconds: 200, defrost_seconds: 230 }
  door.hours[6..16].fill(15)
  door.hours[16] = 60
  door.hours[17..22].fill(4)
  Schedule { compressor_seconds: 900, damper_seconds: 500, defrost_seconds: 600, door }
}

// The cycle that starts so many half hours after midnight.
fn Schedule.plan_at(self, half_hour: HalfHour, door_use: DoorUse) -> Times {
  @plan(half_hour % cycles_per_round, Occasion { half_hour, door_use })
}

test "the door's part of a cycle goes by its hour and its use" {
  expect daytime().plan_at(4, each(0..=3)) == Times { compressor: 600, damper: 300 }
  expect daytime().plan_at(14, 0) == Times { compressor: 600, damper: 300 }
  expect daytime().plan_at(14, 1) == Times { compressor: 1050, damper: 600 }
  expect daytime().plan_at(14, 2) == Times { compressor: 1500, damper: 900 }
  expect daytime().plan(14, none) == Times { compressor: 900, damper: 500 }
}

test "what doesn't fit, or falls in a defrost, is made up in the next cycles" {
  expect [22, 23, 24, 25].map(at => daytime().plan_at(at, 1).compressor) == [1050, 0, 1500, 1050]
  expect [32, 33, 34, 35, 36].map(at => daytime().plan_at(at, 1).compressor)
    == [1800, 1800, 1800, 840, 720]
}

test "what's still not made up after three hours is dropped" {
  var schedule = daytime()
  schedule.door.hours[16] = 230
  expect [39, 40].map(at => schedule.plan_at(at, 3).compressor) == [1800, 960]
}

test "a defrost is for the door's use since the last one" {
  expect [0, 1, 2, 3].map(door_use => daytime().plan_at(23, door_use).heater)
    == [370, 535, 700, 865]
  expect [0, 1, 2, 3].map(door_use => daytime().plan_at(47, door_use).heater)
    == [370, 665, 960, 1200]
  expect daytime().plan(23, none) == Times { heater: 600 }
}

test "at use 1, a day has an even one's cooling, unless it would take over three hours to catch up" (
  seconds: (u16, u16),
  openings: [u8; 23],
  first_cycle: Cycle,
) {
  usual = seconds.0 % 1801
  door_part = seconds.1 % (usual + 1) / each(u16(1), u16(8))
  var door = DoorPart { compressor_seconds: door_part, damper_seconds: door_part }
  for opening in openings { door.hours[opening % 24] += 10 }
  schedule = Schedule { compressor_seconds: usual, damper_seconds: usual, defrost_seconds: 0, door }
  var compressor = 0, damper = 0
  for half_hour in 0..cycles_per_day {
    plan = schedule.plan((first_cycle + half_hour) % cycles_per_round, Occasion {
      half_hour,
      door_use: 1,
    })

    compressor += plan.compressor
    damper += plan.damper
  }

  expect compressor <= 46 * Int(usual) and damper == compressor

  // Either all of the door's part fits in three hours, or no hour has more than fits in one cycle.
  room = 1800 - Int(usual - door_part)
  if 46 * Int(door_part) <= 6 * room
      or door.hours.all(weight => 2 * Int(weight) * Int(door_part) <= 10 * room) {
    expect compressor == 46 * Int(usual)
  }
}

test "counting on from one time reaches the position of a later one" (start: u32, ms: u32) {
  now = Moment.from_seconds(start)
  elapsed = Duration.from_ms(ms)
  expect Position.at(now).after(elapsed) == Position.at(now + elapsed)
}

const sample = Schedule { compressor_seconds: 720, damper_seconds: 240, defrost_seconds: 900 }

fn outputs_at(since_1970: Duration) -> Outputs {
  sample.outputs(Position.at(Moment.epoch() + since_1970), 5m)
}

test "each output switches at its time" {
  expect outputs_at(0s) == Outputs { compressor: true, damper: true }
  expect outputs_at(4m - 1us) == Outputs { compressor: true, damper: true }
  expect outputs_at(4m) == Outputs { compressor: true }
  expect outputs_at(12m) == Outputs {}
  expect outputs_at(30m) == Outputs { compressor: true, damper: true }
  expect outputs_at(11h + 30m - 1us) == Outputs {}
  expect outputs_at(11h + 30m) == Outputs { heater: true }
  expect outputs_at(11h + 45m) == Outputs {}
  expect outputs_at(12h) == Outputs { compressor: true, damper: true }
  expect outputs_at(-20m) == Outputs { heater: true }
}

test "a round has 23 cycles of cooling and one run of the heater" (schedule: Schedule) {
  var compressor = 0, damper = 0, heater = 0, position = Position.at(Moment.epoch())
  for _ in 0..round_seconds {
    outputs = schedule.outputs(position, 5m)
    compressor += Int(outputs.compressor)
    damper += Int(outputs.damper)
    heater += Int(outputs.heater)
    position = position.after(1s)
  }

  // A pause that's still being saved up when the defrost comes isn't taken.
  pause = 1800 - Int(schedule.compressor_seconds)
  untaken = if pause >= 330 { 0 } else { 23 * pause % 330 }
  expect compressor == 23 * Int(schedule.compressor_seconds) + untaken
  if pause >= 330 {
    expect damper == 23 * Int(schedule.damper_seconds)
  } else {
    // Its share of each run is rounded up to a whole second.
    expect 0 <= damper - compressor * Int(schedule.damper_seconds) / (1800 - pause) <= 23
  }

  expect heater == Int(schedule.defrost_seconds)
}

test "pauses that are too short for a rest are taken together" {
  busy = Schedule { ..sample, compressor_seconds: 28 * 60 }
  var idle_minutes = List<Int>()
  for minute in 0..180 {
    position = Position.at(Moment.epoch() + minute * 1m)
    if not busy.outputs(position, 5m).compressor { idle_minutes.push(minute) }
  }

  expect idle_minutes == [85, 86, 87, 88, 89, 175, 176, 177, 178, 179]
}

test "counting on from one time reaches the position of a later one" (start: u32, ms: u32) {
  now = Moment.from_seconds(start)
  elapsed = Duration.from_ms(ms)
  expect Position.at(now).after(elapsed) == Position.at(now + elapsed)
}

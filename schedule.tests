const sample = Schedule { compressor_seconds: 720, damper_seconds: 240, defrost_seconds: 900 }

fn outputs_at(since_1970: Duration) -> Outputs {
  sample.outputs(Position.at(Moment.epoch() + since_1970))
}

test "each output switches at its time" {
  expect outputs_at(0s) == Outputs { compressor: true, damper: true }
  expect outputs_at(4m - 1us) == Outputs { compressor: true, damper: true }
  expect outputs_at(4m) == Outputs { compressor: true }
  expect outputs_at(12m) == Outputs {}
  expect outputs_at(30m) == Outputs { compressor: true, damper: true }
  expect outputs_at(11h + 30m - 1us) == Outputs {}
  expect outputs_at(11h + 30m) == Outputs { heater: true }
  expect outputs_at(11h + 45m) == Outputs {}
  expect outputs_at(12h) == Outputs { compressor: true, damper: true }
  expect outputs_at(-20m) == Outputs { heater: true }
}

test "a round has 23 runs of the compressor and one of the heater" (schedule: Schedule) {
  var compressor = 0, damper = 0, heater = 0, position = Position.at(Moment.epoch())
  for _ in 0..12 * 60 {
    outputs = schedule.outputs(position)
    compressor += Int(outputs.compressor)
    damper += Int(outputs.damper)
    heater += Int(outputs.heater)
    position = position.after(1m)
  }

  expect compressor == 23 * Int(schedule.compressor_seconds).ceil_div(60)
  expect damper == 23 * Int(schedule.damper_seconds).ceil_div(60)
  expect heater == Int(schedule.defrost_seconds).ceil_div(60)
}

test "counting on from one time reaches the position of a later one" (start: u32, ms: u32) {
  now = Moment.from_seconds(start)
  elapsed = Duration.from_ms(ms)
  expect Position.at(now).after(elapsed) == Position.at(now + elapsed)
}

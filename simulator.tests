fn after_an_hour_of(outputs: Outputs) -> Refrigerator {
  var refrigerator = Refrigerator { rested: 1h, frost_grams: 100.0 }
  with Relays = edit refrigerator { Relays.write(outputs) }
  refrigerator.wait(1h)
  refrigerator
}

test "without power, the food ends up as warm as the kitchen" {
  var refrigerator = Refrigerator {}
  refrigerator.wait(7 * 24h)
  expect 21.9 < refrigerator.food.fridge <= 22.0 and 21.9 < refrigerator.food.freezer <= 22.0
}

test "the compressor cools the freezer, and the fridge only through the damper" {
  closed = after_an_hour_of(Outputs { compressor: true })
  open = after_an_hour_of(Outputs { compressor: true, damper: true })
  expect closed.air.freezer < open.air.freezer < -18.0
  expect open.air.fridge < 3.0 < closed.air.fridge
}

test "the heater clears the frost and warms the freezer" {
  heated = after_an_hour_of(Outputs { heater: true })
  expect heated.frost_grams == 0.0
  expect heated.air.freezer > after_an_hour_of(Outputs {}).air.freezer
}

test "the buzzer gives off no heat" {
  buzzing = after_an_hour_of(Outputs { buzzer: true })
  expect buzzing.outputs.buzzer
  expect Refrigerator { ..buzzing, outputs: Outputs {} } == after_an_hour_of(Outputs {})
}

test "an open door shows on both the switch and the thermometer" {
  var refrigerator = Refrigerator { is_open: true }
  refrigerator.wait(1m)
  with Sensors = refrigerator {
    expect Sensors.is_door_open()
    expect Sensors.temperatures() is some(air) and air.fridge > 4.0
  }
}

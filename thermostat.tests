test "the fridge may stray 1 °C from its target, and the freezer 1.5 °C" {
  var fridge = Thermostat(), freezer = Thermostat()
  for (bands, is_on) in [(0.99, false), (1.0, true), (-0.99, true), (-1.0, false), (0.99, false)] {
    expect fridge.outputs(Temperatures { fridge: bands, freezer: 0.0 })
      == Outputs { compressor: is_on, damper: is_on }
    expect freezer.outputs(Temperatures { fridge: 0.0, freezer: bands * 1.5 })
      == Outputs { compressor: is_on }
  }
}

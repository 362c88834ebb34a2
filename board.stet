// The refrigerator's hardware, as the driver sees it. A program provides these ports for a real
// board, or uses the ones in simulator.stet.

pub module

// A true `damper` is open, which lets the compressor cool the fridge as well as the freezer.
pub data Outputs {
  compressor: Bool = false,
  damper: Bool = false,
  heater: Bool = false,
  lamp: Bool = false,
}

pub port Relays {
  // Sets all four outputs, which stay that way until the next write or an outage.
  write(outputs: Outputs)
}

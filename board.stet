// The refrigerator's hardware, as the driver sees it. A program provides these ports for a real
// board, or uses the ones in simulator.stet.

pub module

// A true `damper` is open, which lets the compressor cool the fridge as well as the freezer.
pub data Outputs {
  compressor: Bool = false,
  damper: Bool = false,
  heater: Bool = false,
  lamp: Bool = false,
  buzzer: Bool = false,
}

pub port Relays {
  // Sets all five outputs, which stay that way until the next write or an outage.
  write(outputs: Outputs)
}

// In degrees Celsius.
pub data Temperatures { fridge: F64, freezer: F64 }

// Everything that a door opening can change. An open door warms the thermometers too, so during a
// period the driver doesn't use this port at all.
pub port Sensors {
  is_door_open() -> Bool

  // Returns none if either thermometer has failed.
  temperatures() -> Temperatures?
}

// The size of a 24C32 EEPROM.
pub const memory_size = 4096

// Memory that keeps its contents without power. It doesn't have to report errors, since the driver
// checks all that it reads and reads back all that it writes.
pub port Memory {
  read(address: Size, edit bytes: [u8])
    require address + bytes.size <= memory_size

  // An outage may leave anything in the pages being written, which may be up to 32 bytes long.
  write(address: Size, bytes: [u8]) keeps
    require address + bytes.size <= memory_size
}

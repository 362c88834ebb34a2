// Simulated hardware that provides the ports in board.stet, for tests and demos.

pub module

import ./board { Memory, Outputs, Relays, Sensors, Temperatures, memory_size }

// A refrigerator with one cooling coil, in the freezer, and a damper that shares its air with the
// fridge. It has food, frost and coarse thermometers, none of which the driver's model knows about.
//
// It panics if it's driven in a way that would damage a real one.
pub data Refrigerator {
  kitchen: F64 = 22.0,
  compressor_watts: F64 = 130.0,  // The heat that it removes at -18 °C, with a clean coil.
  minimum_rest: Duration = 5m,
  is_open: Bool = false,
  has_thermometers: Bool = true,
  air: Temperatures = Temperatures { fridge: 3.0, freezer: -18.0 },
  food: Temperatures = Temperatures { fridge: 3.0, freezer: -18.0 },
  frost_grams: F64 = 0.0,
  outputs: Outputs = Outputs {},
  rested: Duration = 0s,  // How long the compressor has been off.
}

pub Refrigerator is Relays {
  fn write(edit self, outputs: Outputs) {
    was = @outputs
    if (outputs.compressor or was.compressor) and (outputs.heater or was.heater) {
      panic("the compressor and the heater overlapped")
    }

    if outputs.compressor and not was.compressor {
      if @rested < @minimum_rest { panic("the compressor started without its rest") }
      @rested = 0s
    }

    @outputs = outputs
  }
}

pub Refrigerator is Sensors {
  fn is_door_open(self) -> Bool { @is_open }

  fn temperatures(self) -> Temperatures? {
    if not @has_thermometers { return none }
    Temperatures { fridge: to_sixteenths(@air.fridge), freezer: to_sixteenths(@air.freezer) }
  }
}

fn to_sixteenths(degrees: F64) -> F64 { (degrees * 16.0).round() / 16.0 }

pub fn Refrigerator.lose_power(edit self) { @outputs = Outputs {} }

const longest_step = 10s  // The air takes minutes to change, so this is short enough.

// Lets time pass with the outputs and the door as they are.
pub fn Refrigerator.wait(edit self, length: Duration) {
  if not @outputs.compressor { @rested += length }

  for _ in 0..length / longest_step { @flow_heat(longest_step.float_seconds()) }
  @flow_heat((length % longest_step).float_seconds())
}

// Conductances are in watts per degree.
const fridge_wall = 1.0
const freezer_wall = 0.7
const open_door = 25.0
const open_damper = 3.5
const air_to_food = 12.0

// Heat capacities are in joules per degree. The air's includes the liner and the shelves.
const air_capacity = 10_000.0
const fridge_food_capacity = 50_000.0
const freezer_food_capacity = 30_000.0

const lamp_watts = 3.0
const heater_watts = 200.0
const melting_joules_per_gram = 334.0

// The coil gathers frost as it runs, and from the damp air that the door lets in.
const running_grams_per_second = 0.001
const door_grams_per_second = 0.1
const grams_that_halve_cooling = 1000.0

fn Refrigerator.flow_heat(edit self, seconds: F64) {
  from_fridge_food = air_to_food * (@food.fridge - @air.fridge)
  from_freezer_food = air_to_food * (@food.freezer - @air.freezer)
  var fridge_watts = fridge_wall * (@kitchen - @air.fridge) + from_fridge_food
  var freezer_watts = freezer_wall * (@kitchen - @air.freezer) + from_freezer_food
  if @outputs.lamp { fridge_watts += lamp_watts }
  if @is_open {
    fridge_watts += open_door * (@kitchen - @air.fridge)
    @frost_grams += door_grams_per_second * seconds
  }

  if @outputs.compressor {
    // A compressor is weaker when its coil is colder.
    clean_watts = @compressor_watts * (1.0 + 0.02 * (@air.freezer + 18.0))
    freezer_watts -= clean_watts / (1.0 + @frost_grams / grams_that_halve_cooling)
    @frost_grams += running_grams_per_second * seconds
    if @outputs.damper {
      shared_watts = open_damper * (@air.fridge - @air.freezer)
      fridge_watts -= shared_watts
      freezer_watts += shared_watts
    }
  }

  if @outputs.heater {
    // Half of the heat melts frost, while there is any, and the other half warms the freezer.
    @frost_grams = max(@frost_grams - heater_watts / 2.0 * seconds / melting_joules_per_gram, 0.0)
    freezer_watts += heater_watts / 2.0
  }

  @air.fridge += fridge_watts * seconds / air_capacity
  @air.freezer += freezer_watts * seconds / air_capacity
  @food.fridge -= from_fridge_food * seconds / fridge_food_capacity
  @food.freezer -= from_freezer_food * seconds / freezer_food_capacity
}

const page_size = 32

// A memory chip, which starts blank.
pub data Eeprom {
  bytes: [u8; memory_size] = [0xff; memory_size],
  bytes_written: Int = 0,
  // Writes stop once `bytes_written` reaches this, as if the power had failed, and the page that
  // was being written is ruined.
  fails_at: Int? = none,
}

pub Eeprom is Memory {
  fn read(self, address: Size, edit bytes: [u8]) {
    bytes.copy_from(@bytes[address..address + bytes.size])
  }

  fn write(edit self, address: Size, bytes: [u8]) {
    for offset, byte in bytes {
      at = address + offset
      if @fails_at is some(limit) and @bytes_written >= limit {
        page = at - at % page_size
        if @bytes_written == limit { @bytes[page..page + page_size].fill(0x5a) }
      } else {
        @bytes[at] = byte
      }

      @bytes_written += 1
    }
  }
}

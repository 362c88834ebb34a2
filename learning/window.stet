// A window is a few hours of watching the refrigerator. Each one that's finished gives a sample.
//
// The windows are long because a thermometer reads the air, which swings by the minute while the
// food barely moves. A fit to short ones mistakes the food for a leak, and plans to freeze the
// milk.

must only panic explicitly

import ../board { Outputs, Temperatures }

pub const window_length = 3h
pub const windows_per_day = 8

// The food follows the air about this far behind, and holds most of the heat. Going by the air
// alone would put the door's cost out by a third, depending on where the windows end.
const food_lag = 1h
const food_part = 0.8

// A door that's open for more minutes an hour than this was left ajar, which isn't a habit to
// learn.
const most_door_minutes = 10.0

type HourOfDay = Int where 0 <= it < 24

// `excess` is how much warmer than its target each compartment is. The hour is in UTC.
pub data Observation {
  excess: Temperatures,
  is_door_open: Bool,
  outputs: Outputs,
  hour: HourOfDay,
  is_defrost_owed: Bool = false,
}

// The shares of the time that go with so many minutes of door an hour.
pub data Need { compressor_share: F64, damper_share: F64, door_minutes: F64 }

// What one window showed. The degrees of warming are per hour.
pub data Sample {
  need: Need,
  heater_share: F64,
  warming: Temperatures,
  door_shortfall: F64 = 0.0,    // How much quieter than a whole day its hours usually are.
  is_recovering: Bool = false,  // The door was left ajar, and that isn't yet worked off.
}

pub fn Sample.has_usual_door(self) -> Bool { @need.door_minutes <= most_door_minutes }

pub const steady = Temperatures { fridge: 0.0, freezer: 0.0 }

// A window that's under way, and how long each thing has been on or open in it. The food's excess
// is an estimate.
pub data Window {
  first: Observation,
  latest: Observation,
  first_food: Temperatures,
  food: Temperatures,
  length: Duration = 0s,
  compressor: Duration = 0s,
  damper: Duration = 0s,
  heater: Duration = 0s,
  door: Duration = 0s,
  seen_by_hour: [Duration; 24] = [0s; 24],
  door_by_hour: [Duration; 24] = [0s; 24],  // This leaves out the time that it stood ajar.
}

pub fn Window.new(first: Observation, food: Temperatures) -> Window {
  Window { first, latest: first, first_food: food, food }
}

pub fn Window.extend(edit self, observation: Observation, elapsed: Duration, is_ajar: Bool) {
  outputs = @latest.outputs
  if outputs.compressor { @compressor += elapsed }
  if outputs.compressor and outputs.damper { @damper += elapsed }
  if outputs.heater { @heater += elapsed }
  if @latest.is_door_open { @door += elapsed }
  if @latest.is_door_open and not is_ajar { @door_by_hour[@latest.hour] += elapsed }
  @seen_by_hour[@latest.hour] += elapsed
  @length += elapsed
  @latest = observation
  @food = moved(@food, observation.excess, elapsed.float_seconds() / food_lag.float_seconds())
}

pub fn Window.sample(self) -> Sample {
  seconds = @length.float_seconds()
  hours = seconds / 3600.0
  before = moved(@first.excess, @first_food, food_part)
  after = moved(@latest.excess, @food, food_part)
  Sample {
    need: Need {
      compressor_share: @compressor.float_seconds() / seconds,
      damper_share: @damper.float_seconds() / seconds,
      door_minutes: @door.float_seconds() / 60.0 / hours,
    },
    heater_share: @heater.float_seconds() / seconds,
    warming: Temperatures {
      fridge: (after.fridge - before.fridge) / hours,
      freezer: (after.freezer - before.freezer) / hours,
    },
  }
}

fn moved(from: Temperatures, toward: Temperatures, part: F64) -> Temperatures {
  Temperatures {
    fridge: from.fridge + (toward.fridge - from.fridge) * part,
    freezer: from.freezer + (toward.freezer - from.freezer) * part,
  }
}

// Decides when to cool on ordinary days.

must not panic

import ./board { Outputs, Temperatures }

// How many degrees each compartment may stray from its target, either way.
const fridge_band = 1.0
const freezer_band = 1.5

pub type Thermostat { is_cooling_fridge: Bool, is_cooling_freezer: Bool }

pub fn Thermostat.new() -> Thermostat {
  Thermostat { is_cooling_fridge: false, is_cooling_freezer: false }
}

// `excess` is how much warmer than its target each compartment is.
pub fn Thermostat.outputs(edit self, excess: Temperatures) -> Outputs {
  @is_cooling_fridge = needs_cooling(@is_cooling_fridge, excess.fridge, fridge_band)
  @is_cooling_freezer = needs_cooling(@is_cooling_freezer, excess.freezer, freezer_band)
  Outputs { compressor: @is_cooling_fridge or @is_cooling_freezer, damper: @is_cooling_fridge }
}

fn needs_cooling(is_cooling: Bool, excess: F64, band: F64) -> Bool {
  if is_cooling { excess > -band } else { excess >= band }
}

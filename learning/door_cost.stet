// What opening the door costs. A cost is measured from the samples if they can tell, and saved.
// Whether to plan with it is a separate question, which is asked each time that it's used.

must only panic explicitly

import ./fit { Fit }
import ./samples { Samples, mean_door_minutes, windows_kept }
import ./window { Need, Sample, window_length }

// How much a minute of door an hour adds to the time that each output is on, in thousandths of what
// it needs with the door shut. Unlike those times, that changes little with the seasons.
//
// It starts as a rule of thumb, which stands until enough of the door has been seen.
pub data DoorCost { compressor: u16 = 150, damper: u16 = 400 }

const cost_steps = 1000.0

// Measuring takes as many windows as fit between two outages a day apart.
const windows_to_measure = 7

// It also takes that long with no break. If marks leave only the same few hours of each day, the
// fit matches those closely with almost any cost, and so seems sure of a wrong one.
const watch_to_measure = windows_to_measure * window_length

// A measurement only counts if its standard error is at most this. A window's share is never taken
// to be surer than `least_share_error`, however well it fits.
const most_cost_error = 0.05
const least_share_error = 0.005

// Moves the cost toward what the samples show. `watched` is how long learning has had no break.
//
// An outage loses the samples but not the cost. The fewer there have been since, the less it moves.
pub fn DoorCost.revise(edit self, samples: Samples, watched: Duration) {
  usual = samples.usual()
  if usual.size < windows_to_measure or watched < watch_to_measure { return }

  weight = F64(usual.size) / F64(windows_kept)
  if measure(usual.list(), sample => sample.need.compressor_share) is some(measured) {
    @compressor = moved(@compressor, measured, weight)
  }

  if measure(usual.list(), sample => sample.need.damper_share) is some(measured) {
    @damper = moved(@damper, measured, weight)
  }
}

// Returns none if it can't tell. The door may be used too little or too evenly, or something else
// may have changed, such as the season.
fn measure(samples: [Sample], share_of: fn(Sample) -> F64) -> F64? {
  fit = Fit(samples, share_of)
  shut = fit.steady_share(0.0)
  mean = mean_door_minutes(samples)
  door_squares = samples.sum(sample => (sample.need.door_minutes - mean).powi(2))
  error = max(fit.share_error(samples, share_of), least_share_error)
  if not (error <= most_cost_error * shut * door_squares.sqrt()) { return none }
  fit.steady_share(1.0) / shut - 1.0
}

// A `weight` of 1 takes it all the way.
fn moved(cost: u16, measured: F64, weight: F64) -> u16 {
  u16((F64(cost) + (measured * cost_steps - F64(cost)) * weight).round().to_int_clamped(0, 0xffff))
}

// A kitchen that's warmer or cooler at the door's hours is measured along with the door, and
// nothing tells them apart. So a cost that's far from the rule of thumb is put down to the kitchen.
// The compressor cools the freezer too, so the door can't add more to its time than to the
// damper's.
fn DoorCost.believed(self) -> DoorCost {
  if 250 <= @damper <= 500 and @compressor <= @damper { self } else { DoorCost {} }
}

// What `need` becomes with another amount of door. It goes by the cost that's believed.
pub fn DoorCost.need_with(self, need: Need, door_minutes: F64) -> Need {
  (cost, from) = (@believed(), need.door_minutes)
  Need {
    compressor_share: rescaled(need.compressor_share, cost.compressor, from, door_minutes),
    damper_share: rescaled(need.damper_share, cost.damper, from, door_minutes),
    door_minutes,
  }
}

// Marks can leave out the same hours day after day. If only the nights were left, they'd be taken
// for a family that never opens the door.
pub fn DoorCost.need_for_whole_day(self, need: Need, door_shortfall: F64) -> Need {
  @need_with(need, max(need.door_minutes + door_shortfall, 0.0))
}

fn rescaled(share: F64, cost: u16, from_minutes: F64, to_minutes: F64) -> F64 {
  per_minute = F64(cost) / cost_steps
  share * (1.0 + per_minute * to_minutes) / (1.0 + per_minute * from_minutes)
}

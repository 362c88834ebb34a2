// Plans a schedule from what's been learned.
//
// A plan is the share of the time that leaves no warming when the door gets its usual use, with the
// door's part of that spread over the hours at which it's used.

must only panic explicitly

import ../schedule { DoorPart, Schedule, cycle_seconds, cycles_per_round, max_defrost_seconds }
import ./fit { Fit }
import ./habit { weights_of }
import ./history { History }
import ./samples { Samples, mean_door_minutes }
import ./window { Need, windows_per_day }

// One day isn't enough to tell a habit from a warm start or a big shop.
pub const windows_needed = 2 * windows_per_day

// Returns none if there's too little to go by.
pub fn plan(recent: Samples, history: History) -> Schedule? {
  // The history only reaches further back than the samples after an outage.
  if history.windows > recent.size {
    plan_from_history(history)
  } else {
    plan_from_samples(recent, history)
  }
}

// This needs no fit, since the warming over a whole day is too small to matter.
fn plan_from_history(history: History) -> Schedule? {
  if history.windows < windows_needed { return none }
  need = Need {
    compressor_share: history.usual_share(day => day.compressor),
    damper_share: history.usual_share(day => day.damper),
    door_minutes: history.door_minutes_by_hour().sum() / 24.0,
  }

  schedule_for(history, need, history.door_minutes())
}

fn plan_from_samples(recent: Samples, history: History) -> Schedule? {
  if recent.list().count(sample => sample.has_usual_door()) < windows_needed { return none }

  usual = recent.usual()
  samples = usual.list()
  door_minutes = mean_door_minutes(samples)
  compressor = Fit(samples, sample => sample.need.compressor_share)
  damper = Fit(samples, sample => sample.need.damper_share)
  need = Need {
    compressor_share: compressor.steady_share(door_minutes),
    damper_share: damper.steady_share(door_minutes),
    door_minutes,
  }

  shortfall = samples.sum(sample => sample.door_shortfall) / F64(samples.size)
  lately = mean_door_minutes(recent.list().first_items(windows_per_day))
  schedule_for(history, history.cost.need_for_whole_day(need, shortfall), lately)
}

// `lately` is the door's minutes an hour over the last day.
fn schedule_for(history: History, usual: Need, lately: F64) -> Schedule {
  // A door that was left ajar isn't a habit, but its frost is there to be melted.
  ajar_minutes = max(lately - usual.door_minutes, 0.0)
  even = even_schedule_for(usual, ajar_minutes)
  hours = weights_of(history.door_minutes_by_hour()) else return even

  // The door's part is what wouldn't be needed if it stayed shut.
  shut = even_schedule_for(history.cost.need_with(usual, 0.0), ajar_minutes)
  door = DoorPart {
    compressor_seconds: even.compressor_seconds.saturating_sub(shut.compressor_seconds),
    damper_seconds: even.damper_seconds.saturating_sub(shut.damper_seconds),
    defrost_seconds: even.defrost_seconds.saturating_sub(shut.defrost_seconds),
    hours,
  }

  Schedule { ..even, door }
}

fn even_schedule_for(need: Need, ajar_minutes: F64) -> Schedule {
  // The defrost cycle does no cooling, so the others make up for it.
  stretched_cycle = F64(cycle_seconds * cycles_per_round) / F64(cycles_per_round - 1)
  compressor_seconds = to_seconds(need.compressor_share * stretched_cycle, cycle_seconds)
  Schedule {
    compressor_seconds,
    damper_seconds: to_seconds(need.damper_share * stretched_cycle, compressor_seconds),
    defrost_seconds: to_seconds(
      60.0 * defrost_minutes(need.compressor_share, need.door_minutes + ajar_minutes),
      max_defrost_seconds,
    ),
  }
}

// No sensor sees the frost. This is a rule of thumb: it gathers while the coil is cold, and its
// water comes in by the door.
fn defrost_minutes(compressor_share: F64, door_minutes: F64) -> F64 {
  6.0 + 6.0 * compressor_share + 6.0 * door_minutes
}

// A refrigerator that needs more than the limit gets all that there is.
fn to_seconds(seconds: F64, limit: u16) -> u16 {
  claim result <= limit

  u16(seconds.round().to_int_clamped(0, limit))
}

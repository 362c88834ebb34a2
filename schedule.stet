// A timed pattern of cooling and defrosting, which needs no sensor.
//
// It repeats in rounds of 12 hours. A round is 23 half-hour cycles that each begin with cooling,
// and then one that begins with the heater and ends with the meltwater draining.

must not panic

import ./board { Outputs }

pub const cycle_seconds = 30 * 60
pub const cycles_per_round = 24
pub const round_seconds = cycles_per_round * cycle_seconds

// This leaves ten minutes to drain, or the meltwater would freeze again on the coil.
pub const max_defrost_seconds = 20 * 60

// How long each output is on in one of its cycles, on average.
pub data Schedule { compressor_seconds: u16, damper_seconds: u16, defrost_seconds: u16 }
  where damper_seconds <= compressor_seconds <= cycle_seconds
    and defrost_seconds <= max_defrost_seconds

// Returns none if the times don't make a schedule.
pub fn Schedule.of(
  compressor_seconds: u16,
  damper_seconds: u16,
  defrost_seconds: u16,
) -> Schedule? {
  if not (damper_seconds <= compressor_seconds <= cycle_seconds) { return none }
  if defrost_seconds > max_defrost_seconds { return none }
  Schedule { compressor_seconds, damper_seconds, defrost_seconds }
}

// A rest has to leave time to cool in each cycle.
pub type MinimumRest = Duration where 0s < it <= 15m

// How far the current round has gone.
pub type Position { pub readonly offset: Duration } where 0s <= offset < 12h

// Rounds begin at midnight and noon in UTC, so that after an outage the schedule is where it would
// have been.
pub fn Position.at(now: Moment) -> Position { Position { offset: 0s }.after(now - Moment.epoch()) }

// This is 3½ hours before the defrost, so that frequent outages can't put that off for ever.
pub fn Position.at_unknown_time() -> Position { Position { offset: 8h } }

pub fn Position.after(self, elapsed: Duration) -> Position {
  micros = (@offset.micros() + elapsed.micros()).floor_mod(round_seconds * 1_000_000)
  Position { offset: micros * 1us }
}

pub fn Position.is_defrost_cycle(self) -> Bool {
  @offset.seconds() >= round_seconds - cycle_seconds
}

// The cycles that start 2, 4, 6, 8 and 10 hours after the defrost cycle does.
pub fn Position.is_extra_defrost_cycle(self) -> Bool {
  @offset.seconds() / cycle_seconds is 3 | 7 | 11 | 15 | 19
}

pub fn Position.into_cycle(self) -> Duration { @offset % (cycle_seconds * 1s) }

// What a schedule asks for, `micros` into a round. This is the rule that claims go by, so it shares
// nothing with the code below.
pub spec fn Schedule.planned(self, micros: Int, minimum_rest: MinimumRest) -> Outputs {
  cycle = micros / 1_800_000_000
  second = micros % 1_800_000_000 / 1_000_000
  run = @planned_run(cycle, minimum_rest)
  Outputs {
    compressor: second < run,
    damper: second * @compressor_seconds < run * @damper_seconds,
    heater: cycle == 23 and second < @defrost_seconds,
  }
}

// The seconds of cooling that begin a cycle. If the pauses are short, it takes as many rests as its
// own pause brings due.
pub spec fn Schedule.planned_run(self, cycle: Int, minimum_rest: MinimumRest) -> Int {
  // A cycle has no pause, or one that's long enough for a rest.
  claim result == 1800 or 0 <= result <= 1800 - minimum_rest.seconds() - 30

  pause = 1800 - @compressor_seconds
  rest = minimum_rest.seconds() + 30
  if cycle == 23 { return 0 }
  if pause >= rest { return @compressor_seconds }
  1800 - rest * ((cycle + 1) * pause / rest - cycle * pause / rest)
}

// Saving up the pauses never costs any cooling, and adds less than one rest's worth.
pub proof fn cooling_adds_up(schedule: Schedule, minimum_rest: MinimumRest, cycles: Int) {
  require 0 <= cycles <= 23

  spec total = range_list(0, cycles).sum(cycle => schedule.planned_run(cycle, minimum_rest))
  spec pause = 1800 - schedule.compressor_seconds
  spec rest = minimum_rest.seconds() + 30
  claim 0 <= total - cycles * schedule.compressor_seconds < rest

  // What it adds is the pause that's still being saved up.
  claim total
    == cycles * schedule.compressor_seconds + if pause < rest { cycles * pause % rest } else { 0 }

  if cycles > 0 { cooling_adds_up(schedule, minimum_rest, cycles - 1) }
}

// The lamp is always off.
internal fn Schedule.outputs(self, position: Position, minimum_rest: MinimumRest) -> Outputs {
  claim not result.lamp and not (result.compressor and result.heater)
  claim result == @planned(position.offset.micros(), minimum_rest)

  cycle = position.offset.seconds() / cycle_seconds
  second = position.offset.seconds() % cycle_seconds
  if position.is_defrost_cycle() { return Outputs { heater: second < Int(@defrost_seconds) } }

  // The damper only cools while the compressor runs, so it gets the same share of every run.
  run = @run_seconds(cycle, minimum_rest)
  Outputs {
    compressor: second < run,
    damper: second * Int(@compressor_seconds) < run * Int(@damper_seconds),
  }
}

// The interlock starts and ends a rest at ticks, so a pause needs a little more than the rest
// itself.
const tick_allowance = 30s

// A compressor that stopped here would be rested when the next cycle begins.
pub fn Position.leaves_time_to_rest(self, minimum_rest: MinimumRest) -> Bool {
  @into_cycle() + minimum_rest + tick_allowance <= cycle_seconds * 1s
}

// The interlock would stretch a pause that's too short into the next cycle, which would lose
// cooling. So short pauses are saved up, and taken once they make a whole rest.
fn Schedule.run_seconds(self, cycle: Int, minimum_rest: MinimumRest) -> Int {
  require 0 <= cycle < cycles_per_round
  claim 0 <= result <= cycle_seconds
  claim cycle == 23 or result == @planned_run(cycle, minimum_rest)

  pause = cycle_seconds - Int(@compressor_seconds)
  rest = (minimum_rest + tick_allowance).seconds()
  if pause >= rest { return Int(@compressor_seconds) }
  is_rest_due = cycle * pause % rest + pause >= rest
  if is_rest_due { cycle_seconds - rest } else { cycle_seconds }
}

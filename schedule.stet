// A timed pattern of cooling and defrosting, which needs no sensor.
//
// It repeats in rounds of 12 hours. A round is 23 half-hour cycles that each begin with cooling,
// and then one that begins with the heater and ends with the meltwater draining.

must not panic

import ./marks { DoorUse }

pub const cycle_seconds = 30 * 60
pub const cycles_per_round = 24
pub const round_seconds = cycles_per_round * cycle_seconds

// This leaves ten minutes to drain, or the meltwater would freeze again on the coil.
pub const max_defrost_seconds = 20 * 60

// How long each output is on in one of its cycles, on average, when the door gets its usual use.
// With no `door`, it's even: every cycle is the same, whatever the time and the marks.
pub data Schedule {
  compressor_seconds: u16,
  damper_seconds: u16,
  defrost_seconds: u16,
  door: DoorPart = DoorPart {},
}
  where damper_seconds <= compressor_seconds <= cycle_seconds
    and defrost_seconds <= max_defrost_seconds
    and door.compressor_seconds <= compressor_seconds
    and door.damper_seconds <= damper_seconds
    and door.defrost_seconds <= defrost_seconds

// How much of a schedule's seconds is for the door, and how that's spread over the hours in UTC.
pub data DoorPart {
  compressor_seconds: u16 = 0,
  damper_seconds: u16 = 0,
  defrost_seconds: u16 = 0,
  hours: [u8; 24] = [0; 24],
}

// A day's `hours` add up to this. It has 23 hours of cooling cycles, so they're in tenths of an
// average one's part.
pub const weight_per_day = 230
const average_weight = 10

pub fn Schedule.evened(self) -> Schedule { Schedule { ..self, door: DoorPart {} } }

// Returns none if the times don't make a schedule.
pub fn Schedule.of(
  compressor_seconds: u16,
  damper_seconds: u16,
  defrost_seconds: u16,
  door: DoorPart = DoorPart {},
) -> Schedule? {
  if not (damper_seconds <= compressor_seconds <= cycle_seconds) { return none }
  if defrost_seconds > max_defrost_seconds { return none }
  if door.compressor_seconds > compressor_seconds
      or door.damper_seconds > damper_seconds
      or door.defrost_seconds > defrost_seconds {
    return none
  }

  Schedule { compressor_seconds, damper_seconds, defrost_seconds, door }
}

// A rest has to leave time to cool in each cycle.
pub type MinimumRest = Duration where 0s < it <= 15m

pub type Cycle = Int where 0 <= it < cycles_per_round

const defrost_cycle = cycles_per_round - 1
const defrost_start = defrost_cycle * cycle_seconds * 1s

// How far the current round has gone.
pub type Position { pub readonly offset: Duration } where 0s <= offset < 12h

// Rounds begin at midnight and noon in UTC, so that after an outage the schedule is where it would
// have been.
pub fn Position.at(now: Moment) -> Position { Position { offset: 0s }.after(now - Moment.epoch()) }

// This is 3½ hours before the defrost, so that frequent outages can't put that off for ever.
pub fn Position.at_unknown_time() -> Position { Position { offset: defrost_start - 3h - 30m } }

pub fn Position.after(self, elapsed: Duration) -> Position {
  micros = (@offset.micros() + elapsed.micros()).floor_mod(round_seconds * 1_000_000)
  Position { offset: micros * 1us }
}

pub fn Position.cycle(self) -> Cycle { @offset.seconds() / cycle_seconds }

pub fn Position.is_defrost_cycle(self) -> Bool { @cycle() == defrost_cycle }

// How long ago the latest regular defrost started.
pub fn Position.since_defrost(self) -> Duration {
  if @offset >= defrost_start { @offset - defrost_start } else { @offset + 12h - defrost_start }
}

pub fn Position.into_cycle(self) -> Duration { @offset % (cycle_seconds * 1s) }

// The interlock starts and ends a rest at ticks, so a pause needs a little more than the rest
// itself.
pub const tick_allowance = 30s

// A compressor that stopped here would be rested when the next cycle begins.
pub fn Position.leaves_time_to_rest(self, minimum_rest: MinimumRest) -> Bool {
  @into_cycle() + minimum_rest + tick_allowance <= cycle_seconds * 1s
}

const cycles_per_day = 2 * cycles_per_round

pub type HalfHour = Int where 0 <= it < cycles_per_day

// The time of day in UTC and the door use at a cycle's start.
pub data Occasion { half_hour: HalfHour, door_use: DoorUse }

type Seconds = Int where 0 <= it <= cycle_seconds

// How long each output is on, from the start of a cycle.
pub data Times { compressor: Seconds = 0, damper: Seconds = 0, heater: Seconds = 0 }

// What a cycle needs, before any pauses are saved up. With no occasion, that's the average.
internal fn Schedule.plan(self, cycle: Cycle, occasion: Occasion?) -> Times {
  // The defrost keeps its cycle, and has it to itself.
  claim result.damper <= result.compressor and result.heater <= 20 * 60
  claim if cycle == 23 { result.compressor == 0 } else { result.heater == 0 }

  // An even schedule ignores the occasion.
  claim if occasion is none or @door == DoorPart {} {
    result
      == if cycle == 23 {
        Times { heater: @defrost_seconds }
      } else {
        Times { compressor: @compressor_seconds, damper: @damper_seconds }
      }
  }

  if cycle == defrost_cycle { return Times { heater: @defrost(occasion) } }

  damper = @cooling(@damper_seconds, @door.damper_seconds, cycle, occasion)
  compressor = @cooling(@compressor_seconds, @door.compressor_seconds, cycle, occasion)
  Times { compressor: max(compressor, damper), damper }
}

// Three hours. Food that's too warm loses heat faster by itself, so making up for any longer would
// freeze it by morning.
const catch_up_cycles = 6

// The door's part goes where the door is used. What doesn't fit in a cycle, or falls in a defrost,
// is made up in the next few.
fn Schedule.cooling(
  self,
  usual: u16,
  door_part: u16,
  cycle: Cycle,
  occasion: Occasion?,
) -> Seconds {
  require door_part <= usual <= cycle_seconds
  claim result == @cooling_for(usual, door_part, cycle, occasion)

  some(Occasion { half_hour, door_use }) = occasion else return usual
  shut = Int(usual - door_part)
  room = (cycle_seconds - shut) * average_weight
  per_weight = Int(door_part) * door_use
  var owed = 0
  for step in 0..catch_up_cycles {
    invariant owed == @left_over(per_weight, room, cycle, half_hour, step)

    ago = catch_up_cycles - step
    owed += per_weight * @weight_at(half_hour - ago)
    if (cycle - ago).floor_mod(cycles_per_round) != defrost_cycle { owed = max(owed - room, 0) }
  }

  min(shut + (owed + per_weight * @weight_at(half_hour)) / average_weight, cycle_seconds)
}

spec fn Schedule.cooling_for(
  self,
  usual: u16,
  door_part: u16,
  cycle: Cycle,
  occasion: Occasion?,
) -> Int {
  require door_part <= usual <= cycle_seconds

  some(Occasion { half_hour, door_use }) = occasion else return usual
  (shut, per_weight) = (usual - door_part, door_part * door_use)
  owed = @left_over(per_weight, (1800 - shut) * 10, cycle, half_hour, 6)
  min(shut + (owed + per_weight * @weight_at(half_hour)) / 10, 1800)
}

// What's still owed after the first `steps` of the six cycles before this one.
spec fn Schedule.left_over(
  self,
  per_weight: Int,
  room: Int,
  cycle: Cycle,
  half_hour: HalfHour,
  steps: Int,
) -> Int {
  require 0 <= steps <= 6 and per_weight >= 0 and room >= 0
  claim result >= 0 and (per_weight > 0 or result == 0)

  if steps == 0 { return 0 }
  ago = 7 - steps
  owed = @left_over(per_weight, room, cycle, half_hour, steps - 1)
    + per_weight * @weight_at(half_hour - ago)
  if (cycle - ago).floor_mod(24) == 23 { owed } else { max(owed - room, 0) }
}

// The door's part is for the frost that it let in since the last defrost.
fn Schedule.defrost(self, occasion: Occasion?) -> Seconds {
  some(Occasion { half_hour, door_use }) = occasion else return @defrost_seconds
  shut = Int(@defrost_seconds - @door.defrost_seconds)
  min(
    shut
      + Int(@door.defrost_seconds) * door_use * @weight_of_round_before(half_hour) / weight_per_day,
    max_defrost_seconds,
  )
}

fn Schedule.weight_of_round_before(self, half_hour: HalfHour) -> u16 {
  var weight = 0
  for ago in 0..cycles_per_round { weight += @weight_at(half_hour - 1 - ago) }
  u16(weight)
}

fn Schedule.weight_at(self, half_hour: Int) -> u8 {
  @door.hours[half_hour.floor_mod(cycles_per_day) / 2]
}

// A higher use never plans less cooling or defrosting.
pub proof fn more_use_never_plans_less(
  schedule: Schedule,
  cycle: Cycle,
  lower: Occasion,
  higher: Occasion,
) {
  require lower.half_hour == higher.half_hour and lower.door_use <= higher.door_use

  spec (less, more) = (schedule.plan(cycle, lower), schedule.plan(cycle, higher))
  claim less.compressor <= more.compressor
    and less.damper <= more.damper
    and less.heater <= more.heater

  more_use_never_cools_less(
    schedule, schedule.compressor_seconds, schedule.door.compressor_seconds, cycle, lower, higher,
  )
  more_use_never_cools_less(
    schedule, schedule.damper_seconds, schedule.door.damper_seconds, cycle, lower, higher,
  )
}

proof fn more_use_never_cools_less(
  schedule: Schedule,
  usual: u16,
  door_part: u16,
  cycle: Cycle,
  lower: Occasion,
  higher: Occasion,
) {
  require door_part <= usual <= cycle_seconds
  require lower.half_hour == higher.half_hour and lower.door_use <= higher.door_use
  claim schedule.cooling_for(usual, door_part, cycle, lower)
    <= schedule.cooling_for(usual, door_part, cycle, higher)

  more_is_left_over(
    schedule,
    door_part * lower.door_use,
    door_part * higher.door_use,
    (1800 - (usual - door_part)) * 10,
    cycle,
    lower.half_hour,
    6,
  )
}

proof fn more_is_left_over(
  schedule: Schedule,
  less: Int,
  more: Int,
  room: Int,
  cycle: Cycle,
  half_hour: HalfHour,
  steps: Int,
) {
  require 0 <= steps <= 6 and 0 <= less <= more and room >= 0
  claim schedule.left_over(less, room, cycle, half_hour, steps)
    <= schedule.left_over(more, room, cycle, half_hour, steps)

  if steps > 0 {
    more_is_left_over(schedule, less, more, room, cycle, half_hour, steps - 1)
  }
}

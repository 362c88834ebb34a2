// Turns a schedule into each cycle's outputs, through a round of 12 hours.

must not panic

import ./board { Outputs }
import ./calendar { Calendar }
import ./marks { usual_use }
import ./schedule {
  Cycle, MinimumRest, Occasion, Position, Schedule, Times, cycle_seconds, cycles_per_round,
  tick_allowance,
}

// What each cycle of a round was planned for. It's none if the time was unknown.
pub type Occasions = [Occasion?; cycles_per_round]

// Only the occasions are carried from one cycle to the next, and no sensor can affect those. Pauses
// that were saved up under an earlier schedule would let the door into a period.
pub type Round {
  pub readonly schedule: Schedule,
  pub readonly minimum_rest: MinimumRest,
  pub readonly occasions: Occasions,
  pub readonly cycle: Cycle,
  times: Times,
}
  claim @times == times_for(@schedule, @minimum_rest, @occasions, @cycle)

pub fn Round.new(schedule: Schedule, minimum_rest: MinimumRest) -> Round {
  Round.of(schedule, minimum_rest, [none; cycles_per_round], 0)
}

fn Round.of(
  schedule: Schedule,
  minimum_rest: MinimumRest,
  occasions: Occasions,
  cycle: Cycle,
) -> Round {
  times = times_in(schedule, minimum_rest, occasions, cycle)
  Round { schedule, minimum_rest, occasions, cycle, times }
}

// Call this at every tick. It settles the occasion of each cycle that has begun in the last
// `elapsed`, so that new marks or a new time can't change one that's under way.
pub fn Round.advance(
  edit self,
  position: Position,
  elapsed: Duration,
  time: Moment?,
  calendar: Calendar?,
) {
  claim @cycle == position.cycle()
    and @schedule == old @schedule
    and @minimum_rest == old @minimum_rest
  claim @occasions == occasions_after(old @occasions, position, elapsed, time, calendar)

  if position.cycle() == @cycle and position.into_cycle() >= elapsed { return }
  occasions = occasions_after(@occasions, position, elapsed, time, calendar)
  self = Round.of(@schedule, @minimum_rest, occasions, position.cycle())
}

pub fn occasions_after(
  before: Occasions,
  position: Position,
  elapsed: Duration,
  time: Moment?,
  calendar: Calendar?,
) -> Occasions {
  // A cycle is planned for the time and the use at its start, and nothing changes that afterward.
  claim every cycle in 0..24 {
    spec age = position.offset - cycle * 30m
    result[cycle]
      == if 0s <= age < elapsed { occasion_for(time, age, calendar) } else { before[cycle] }
  }

  var occasions = copy before
  for cycle in 0..position.cycle() + 1 {
    invariant every other in 0..24 {
      spec ago = position.offset - other * 30m
      occasions[other]
        == if other < cycle and ago < elapsed {
          occasion_for(time, ago, calendar)
        } else {
          before[other]
        }
    }

    age = position.offset - cycle * cycle_seconds * 1s
    if age < elapsed {
      occasions[cycle] = time.map(now => occasion_at(now - age, calendar))
    }
  }

  occasions
}

// The occasion of a cycle that began `age` before `time`.
spec fn occasion_for(time: Moment?, age: Duration, calendar: Calendar?) -> Occasion? {
  opaque

  start = (try time) - age
  Occasion {
    half_hour: (start.seconds() + 900).floor_div(1800).floor_mod(48),
    door_use: if calendar is some(chosen) { chosen.use_at(start) } else { 1 },
  }
}

// Cycles drift from the clock, so this takes the nearest half hour.
fn occasion_at(start: Moment, calendar: Calendar?) -> Occasion {
  Occasion {
    half_hour: (start.seconds() + cycle_seconds / 2).floor_div(cycle_seconds).floor_mod(48),
    door_use: calendar?.use_at(start) else usual_use,
  }
}

// Goes on as if this schedule had been in use since the round began.
pub fn Round.follow(edit self, schedule: Schedule) {
  self = Round.of(schedule, @minimum_rest, @occasions, @cycle)
}

// The lamp is always off.
pub fn Round.outputs(self, position: Position) -> Outputs {
  claim if position.cycle() == @cycle { result == @planned(@schedule, position.offset.micros()) }

  second = position.offset.seconds() % cycle_seconds
  Outputs {
    compressor: second < @times.compressor,
    damper: second < @times.damper,
    heater: second < @times.heater,
  }
}

// What a schedule asks for, `micros` into this round. This is the rule that the driver's claims go
// by.
pub spec fn Round.planned(self, schedule: Schedule, micros: Int) -> Outputs {
  require 0 <= micros < 12h.micros()

  times = times_for(schedule, @minimum_rest, @occasions, micros / 1_800_000_000)
  second = micros % 1_800_000_000 / 1_000_000
  Outputs {
    compressor: second < times.compressor,
    damper: second < times.damper,
    heater: second < times.heater,
  }
}

pub spec fn times_for(
  schedule: Schedule,
  minimum_rest: MinimumRest,
  occasions: Occasions,
  cycle: Cycle,
) -> Times {
  opaque

  // A cycle has no pause, or one that's long enough for a rest. The defrost has its own.
  claim result.compressor == 1800 or result.compressor <= 1800 - minimum_rest.seconds() - 30
  claim result.damper <= result.compressor and result.heater <= 1200
  claim if cycle == 23 { result.compressor == 0 } else { result.heater == 0 }

  fitted(
    schedule.plan(cycle, occasions[cycle]),
    lead_after(schedule, minimum_rest, occasions, cycle),
    minimum_rest.seconds() + 30,
  )
}

spec fn lead_after(
  schedule: Schedule,
  minimum_rest: MinimumRest,
  occasions: Occasions,
  cycles: Int,
) -> Lead {
  require 0 <= cycles <= 24
  claim result.is_within(minimum_rest.seconds() + 30) and result.damper <= 1800 * cycles

  if cycles == 0 { return Lead {} }
  lead = lead_after(schedule, minimum_rest, occasions, cycles - 1)
  plan = schedule.plan(cycles - 1, occasions[cycles - 1])
  given = fitted(plan, lead, minimum_rest.seconds() + 30)
  Lead {
    compressor: lead.compressor + given.compressor - plan.compressor,
    damper: lead.damper + given.damper - plan.damper,
  }
}

// How many more seconds the compressor and the damper have had in this round than were planned.
data Lead { compressor: Int = 0, damper: Int = 0 }

spec fn Lead.is_within(self, rest: Int) -> Bool {
  0 <= @damper <= 24 * 1800 and 0 <= @compressor < 2 * rest and @compressor - @damper < rest
}

fn times_in(
  schedule: Schedule,
  minimum_rest: MinimumRest,
  occasions: Occasions,
  cycle: Cycle,
) -> Times {
  claim result == times_for(schedule, minimum_rest, occasions, cycle)

  rest = (minimum_rest + tick_allowance).seconds()
  wanted = schedule.plan(cycle, occasions[cycle])
  if cycle_seconds - wanted.compressor >= rest { return wanted }

  var lead = Lead {}
  for earlier in 0..cycle {
    invariant lead == lead_after(schedule, minimum_rest, occasions, earlier)

    plan = schedule.plan(earlier, occasions[earlier])
    given = fitted(plan, lead, rest)
    lead.compressor += given.compressor - plan.compressor
    lead.damper += given.damper - plan.damper
  }

  fitted(wanted, lead, rest)
}

// The interlock would stretch a pause that's too short into the next cycle, which would lose
// cooling. So short pauses are saved up, and taken once they make a whole rest.
fn fitted(plan: Times, lead: Lead, rest: Int) -> Times {
  proved require 30 <= rest <= 930 and lead.is_within(rest) and plan.damper <= plan.compressor
  claim result.compressor == 1800 or result.compressor <= 1800 - rest
  claim result.damper <= result.compressor and result.heater == plan.heater
  claim plan.compressor > 1800 - rest or result == plan

  // Neither falls behind its plan, and the compressor never gets two rests ahead.
  claim 0 <= lead.damper + result.damper - plan.damper
  claim 0 <= lead.compressor + result.compressor - plan.compressor < 2 * rest
  claim lead.compressor
      + result.compressor
      - plan.compressor
      - (lead.damper + result.damper - plan.damper)
    < rest

  pause = cycle_seconds - plan.compressor
  if pause >= rest { return plan }

  // The damper only cools while the compressor runs, so it gets the same share of every run.
  run = if lead.compressor + pause >= rest { cycle_seconds - rest } else { cycle_seconds }
  share = (run * plan.damper).ceil_div(plan.compressor)

  // It needs more if the pauses came from cycles where its share was less. If a rest would leave
  // too little time for that, the rest waits.
  needed = plan.damper - lead.damper
  if needed > run {
    return Times { ..plan, compressor: cycle_seconds, damper: plan.damper + pause }
  }

  Times { ..plan, compressor: run, damper: max(share, needed) }
}

// However the cycles differ, saving up the pauses never costs the compressor or the damper any
// time, and adds less than two rests' worth to the compressor's.
pub proof fn cooling_adds_up(
  schedule: Schedule,
  minimum_rest: MinimumRest,
  occasions: Occasions,
  cycles: Int,
) {
  require 0 <= cycles <= 24

  spec extra_compressor = range_list(0, cycles).sum(
    cycle => times_for(schedule, minimum_rest, occasions, cycle).compressor
      - schedule.plan(cycle, occasions[cycle]).compressor
  )
  spec extra_damper = range_list(0, cycles).sum(
    cycle => times_for(schedule, minimum_rest, occasions, cycle).damper
      - schedule.plan(cycle, occasions[cycle]).damper
  )
  claim 0 <= extra_compressor < 2 * (minimum_rest.seconds() + 30) and 0 <= extra_damper

  // What it adds is the lead that's still being saved up.
  spec lead = lead_after(schedule, minimum_rest, occasions, cycles)
  claim extra_compressor == lead.compressor and extra_damper == lead.damper

  if cycles > 0 {
    cooling_adds_up(schedule, minimum_rest, occasions, cycles - 1)
  }
}

// With an even schedule, it adds less than one.
pub proof fn even_cooling_adds_little(
  schedule: Schedule,
  minimum_rest: MinimumRest,
  occasions: Occasions,
  cycles: Int,
) {
  require 0 <= cycles <= 24 and schedule == schedule.evened()

  spec lead = lead_after(schedule, minimum_rest, occasions, cycles)
  claim lead.compressor < minimum_rest.seconds() + 30

  // The damper has had its share of that, so a rest never has to wait for it.
  claim lead.damper * schedule.compressor_seconds >= lead.compressor * schedule.damper_seconds

  if cycles > 0 {
    even_cooling_adds_little(schedule, minimum_rest, occasions, cycles - 1)
  }
}

// A cycle's times don't depend on later cycles, whose occasions aren't settled yet. So the laws
// above hold for a round as it's really run.
pub proof fn later_cycles_are_ignored(
  schedule: Schedule,
  minimum_rest: MinimumRest,
  early: Occasions,
  late: Occasions,
  cycle: Cycle,
) {
  require every earlier in 0..=cycle { early[earlier] == late[earlier] }
  claim times_for(schedule, minimum_rest, early, cycle)
    == times_for(schedule, minimum_rest, late, cycle)
  claim lead_after(schedule, minimum_rest, early, cycle + 1)
    == lead_after(schedule, minimum_rest, late, cycle + 1)

  if cycle > 0 {
    later_cycles_are_ignored(schedule, minimum_rest, early, late, cycle - 1)
  }
}

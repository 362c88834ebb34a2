// Turns a schedule into each cycle's outputs, through a round of 12 hours.

must not panic

import ./board { Outputs }
import ./calendar { Calendar }
import ./marks { usual_use }
import ./schedule {
  Cycle, MinimumRest, Occasion, Position, Schedule, Times, cycle_seconds, cycles_per_round,
  tick_allowance,
}

// What each cycle of a round was planned for. It's none if the time was unknown.
pub type Occasions = [Occasion?; cycles_per_round]

// Only the occasions are carried from one cycle to the next, and no sensor can affect those. Pauses
// that were saved up under an earlier schedule would let the door into a period.
pub type Round {
  pub readonly schedule: Schedule,
  pub readonly minimum_rest: MinimumRest,
  pub readonly occasions: Occasions,
  pub readonly cycle: Cycle,
  times: Times,
}
  claim @times == times_for(@schedule, @minimum_rest, @occasions, @cycle)

pub fn Round.new(schedule: Schedule, minimum_rest: MinimumRest) -> Round {
  Round.of(schedule, minimum_rest, [none; cycles_per_round], 0)
}

fn Round.of(
  schedule: Schedule,
  minimum_rest: MinimumRest,
  occasions: Occasions,
  cycle: Cycle,
) -> Round {
  times = times_in(schedule, minimum_rest, occasions, cycle)
  Round { schedule, minimum_rest, occasions, cycle, times }
}

// Call this at every tick. It settles the occasion of each cycle that has begun in the last
// `elapsed`, so that new marks or a new time can't change one that's under way.
pub fn Round.advance(
  edit self,
  position: Position,
  elapsed: Duration,
  time: Moment?,
  calendar: Calendar?,
) {
  if position.cycle() == @cycle and position.into_cycle() >= elapsed { return }

  var occasions = copy @occasions
  for cycle in 0..=position.cycle() {
    age = position.offset - cycle * cycle_seconds * 1s
    if age < elapsed {
      occasions[cycle] = time.map(now => occasion_at(now - age, calendar))
    }
  }

  self = Round.of(@schedule, @minimum_rest, occasions, position.cycle())
}

// Cycles drift from the clock, so this takes the nearest half hour.
fn occasion_at(start: Moment, calendar: Calendar?) -> Occasion {
  Occasion {
    half_hour: (start.seconds() + cycle_seconds / 2).floor_div(cycle_seconds).floor_mod(48),
    door_use: calendar?.use_at(start) else usual_use,
  }
}

// Goes on as if this schedule had been in use since the round began.
pub fn Round.follow(edit self, schedule: Schedule) {
  self = Round.of(schedule, @minimum_rest, @occasions, @cycle)
}

// The lamp is always off.
pub fn Round.outputs(self, position: Position) -> Outputs {
  second = position.offset.seconds() % cycle_seconds
  Outputs {
    compressor: second < @times.compressor,
    damper: second < @times.damper,
    heater: second < @times.heater,
  }
}

// What a schedule asks for, `micros` into this round. This is the rule that the driver's claims go
// by.
pub spec fn Round.planned(self, schedule: Schedule, micros: Int) -> Outputs {
  require 0 <= micros < 12h.micros()

  times = times_for(schedule, @minimum_rest, @occasions, micros / 1_800_000_000)
  second = micros % 1_800_000_000 / 1_000_000
  Outputs {
    compressor: second < times.compressor,
    damper: second < times.damper,
    heater: second < times.heater,
  }
}

pub spec fn times_for(
  schedule: Schedule,
  minimum_rest: MinimumRest,
  occasions: Occasions,
  cycle: Cycle,
) -> Times {
  fitted(
    schedule.plan(cycle, occasions[cycle]),
    lead_after(schedule, minimum_rest, occasions, cycle),
    minimum_rest.seconds() + 30,
  )
}

spec fn lead_after(
  schedule: Schedule,
  minimum_rest: MinimumRest,
  occasions: Occasions,
  cycles: Int,
) -> Lead {
  require 0 <= cycles <= 24

  if cycles == 0 { return Lead {} }
  lead = lead_after(schedule, minimum_rest, occasions, cycles - 1)
  plan = schedule.plan(cycles - 1, occasions[cycles - 1])
  given = fitted(plan, lead, minimum_rest.seconds() + 30)
  Lead {
    compressor: lead.compressor + given.compressor - plan.compressor,
    damper: lead.damper + given.damper - plan.damper,
  }
}

// How many more seconds the compressor and the damper have had in this round than were planned.
data Lead { compressor: Int = 0, damper: Int = 0 }

fn times_in(
  schedule: Schedule,
  minimum_rest: MinimumRest,
  occasions: Occasions,
  cycle: Cycle,
) -> Times {
  rest = (minimum_rest + tick_allowance).seconds()
  wanted = schedule.plan(cycle, occasions[cycle])
  if cycle_seconds - wanted.compressor >= rest { return wanted }

  var lead = Lead {}
  for earlier in 0..cycle {
    plan = schedule.plan(earlier, occasions[earlier])
    given = fitted(plan, lead, rest)
    lead.compressor += given.compressor - plan.compressor
    lead.damper += given.damper - plan.damper
  }

  fitted(wanted, lead, rest)
}

// The interlock would stretch a pause that's too short into the next cycle, which would lose
// cooling. So short pauses are saved up, and taken once they make a whole rest.
fn fitted(plan: Times, lead: Lead, rest: Int) -> Times {
  pause = cycle_seconds - plan.compressor
  if pause >= rest { return plan }

  // The damper only cools while the compressor runs, so it gets the same share of every run.
  run = if lead.compressor + pause >= rest { cycle_seconds - rest } else { cycle_seconds }
  share = (run * plan.damper).ceil_div(plan.compressor)

  // It needs more if the pauses came from cycles where its share was less. If a rest would leave
  // too little time for that, the rest waits.
  needed = plan.damper - lead.damper
  if needed > run {
    return Times { ..plan, compressor: cycle_seconds, damper: plan.damper + pause }
  }

  Times { ..plan, compressor: run, damper: max(share, needed) }
}

// The interlock doesn't get in the schedule's way, so a period gets the cooling that was planned.

part of proved

// What a tick wrote, and what the round's cycles had then been planned for.
pub data Written { outputs: Outputs, occasions: Occasions }

// Ticks any driver through a period, or while the time or the dates are unknown, with ticks at most
// ten seconds apart. The calendar stays as it is, so `new_calendar` is unused.
pub fn run_frozen(frozen: Driver, steps: [Step]) -> List<Written> {
  proved require every step in steps { not frozen.is_ordinary(step.now) }

  // The rest at the freeze is taken at the first tick, or not in this run at all.
  proved require steps.is_empty()
    or not frozen.is_handover_due
    or frozen.is_period(frozen.reckoned_time(steps[0].uptime, steps[0].now))
    or every step in steps {
      frozen.known_time(step.now) is none
        and not frozen.is_period(time_after(frozen, steps[0], step.uptime))
    }

  proved require every at in 1..steps.size { 0s <= steps[at].uptime - steps[at - 1].uptime <= 10s }

  claim result.size == steps.size
  claim every at in 0..steps.size {
    Progress.at(frozen, steps[0], steps[at].uptime, result[at].occasions)
      .is_on_time(result[at].outputs)
  }

  var driver = copy frozen, writes = List<Written>()
  for at, step in steps {
    invariant driver.schedule == frozen.schedule and driver.calendar == frozen.calendar
    invariant at > 0 or identical(driver, frozen)
    invariant if at > 0 {
      spec uptime = steps[at - 1].uptime
      spec progress = Progress.at(frozen, steps[0], uptime, driver.round.occasions)
      driver.last_tick is some(last)
        and last.uptime == uptime
        and (not driver.is_handover_due
          or (frozen.is_handover_due
            and not frozen.is_period(frozen.reckoned_time(steps[0].uptime, steps[0].now))
            and last.time == time_after(frozen, steps[0], uptime)))
        and last.position.offset.micros() == progress.micros
        and progress.is_tracked_by(driver.interlock, uptime)
    }

    invariant writes.size == at
    invariant every i in 0..at {
      Progress.at(frozen, steps[0], steps[i].uptime, writes[i].occasions)
        .is_on_time(writes[i].outputs)
    }

    spec was = driver.interlock_at(step.uptime, step.now)
    spec earlier_occasions = driver.round.occasions
    spec micros = driver.micros_into_round(step.uptime, step.now)
    prove not driver.is_ordinary(step.now)
    written = driver.tick(step.uptime, step.now).outputs
    spec progress = Progress.at(frozen, steps[0], step.uptime, driver.round.occasions)
    prove micros == progress.micros
    prove progress.is_tick(was, driver.interlock, written, step.uptime)

    // Any interlock is tracked from the first tick, and each later tick keeps it so.
    proof if at == 0 {
      first_tick_is_on_time(progress, was, driver.interlock, written, step.uptime)
    } else {
      if progress.micros / one_cycle
          == Progress.at(frozen, steps[0], steps[at - 1].uptime, earlier_occasions).micros
            / one_cycle {
        round.later_cycles_are_ignored(
          frozen.schedule,
          progress.rest,
          earlier_occasions,
          driver.round.occasions,
          progress.micros / one_cycle,
        )
      }

      next_tick_is_on_time(
        Progress.at(frozen, steps[0], steps[at - 1].uptime, earlier_occasions),
        steps[at - 1].uptime,
        progress,
        was,
        driver.interlock,
        written,
        step.uptime,
      )
    }

    writes.push(Written { outputs: written, occasions: driver.round.occasions })
  }

  writes
}

// The time at `uptime`, counting on from the first step.
spec fn time_after(frozen: Driver, first: Step, uptime: Duration) -> Moment? {
  (try frozen.reckoned_time(first.uptime, first.now)) + (uptime - first.uptime)
}

const one_second = 1_000_000
const one_cycle = 1800 * one_second

// Where a tick falls: `micros` into the schedule's round, and `elapsed` micros after the first
// tick. `times` is what the schedule asks for in its cycle.
spec data Progress { times: Times, rest: MinimumRest, micros: Int, elapsed: Int }

spec fn Progress.at(
  frozen: Driver,
  first: Step,
  uptime: Duration,
  occasions: Occasions,
) -> Progress {
  elapsed = uptime.micros() - first.uptime.micros()
  micros = (frozen.micros_into_round(first.uptime, first.now) + elapsed).floor_mod(24 * one_cycle)
  rest = frozen.settings.minimum_rest
  Progress {
    times: round.times_for(frozen.schedule, rest, occasions, micros / one_cycle),
    rest,
    micros,
    elapsed,
  }
}

spec fn Progress.planned(self) -> Outputs {
  second = @micros % one_cycle / one_second
  Outputs {
    compressor: second < @times.compressor,
    damper: second < @times.damper,
    heater: second < @times.heater,
  }
}

// Nothing is on unless the schedule says so. Once a rest and 20 seconds have passed, all that it
// asks for is on, though the heater may be up to 30 seconds late.
spec fn Progress.is_on_time(self, written: Outputs) -> Bool {
  planned = @planned()
  is_settled = @elapsed >= @rest.micros() + 20 * one_second
  written.damper == planned.damper
    and not written.lamp
    and (written.compressor == planned.compressor or (planned.compressor and not is_settled))
    and (written.heater == planned.heater
      or (planned.heater and (not is_settled or @micros % one_cycle < 30 * one_second)))
}

// The rest of this file is the proof.

// What `Driver.tick` claims.
spec fn Progress.is_tick(
  self,
  was: Interlock,
  now: Interlock,
  written: Outputs,
  uptime: Duration,
) -> Bool {
  planned = @planned()
  was.minimum_rest == @rest
    and now.compressor.follows(was.compressor, written.compressor, uptime)
    and now.heater.follows(was.heater, written.heater, uptime)
    and written == Outputs {
      compressor: planned.compressor and was.is_ready_to_cool(uptime),
      heater: planned.heater and was.is_ready_to_heat(uptime),
      damper: planned.damper,
    }
}

// What `round.times_for` claims.
spec fn Progress.has_room_to_rest(self) -> Bool {
  (@times.compressor == 1800 or @times.compressor <= 1800 - @rest.seconds() - 30)
    and @times.heater <= 1200
    and if @micros / one_cycle == 23 { @times.compressor == 0 } else { @times.heater == 0 }
}

// The schedule has had the compressor off for at least this long. It's negative while that's on.
spec fn Progress.compressor_pause(self) -> Int {
  @micros % one_cycle - @times.compressor * one_second
}

spec fn Progress.heater_pause(self) -> Int {
  if @micros / one_cycle == 23 {
    @micros % one_cycle - @times.heater * one_second
  } else {
    600 * one_second
  }
}

spec fn Progress.is_tracked_by(self, interlock: Interlock, uptime: Duration) -> Bool {
  @elapsed >= 0
    and 0 <= @micros < 24 * one_cycle
    and tracks(interlock.compressor, @compressor_pause(), @elapsed, uptime, may_be_late: false)
    and tracks(interlock.heater, @heater_pause(), @elapsed, uptime, may_be_late: true)
}

// The interlock's record of a relay is at most a tick behind the start of the run, or two behind
// the start of the schedule's `pause`. Only a relay that `may_be_late` is held off after a pause.
spec fn tracks(
  relay: Relay,
  pause: Int,
  elapsed: Int,
  uptime: Duration,
  may_be_late: Bool,
) -> Bool {
  match relay {
    :unknown => false
    :on => pause < 0
    :just_off => elapsed == 0 or 0 <= pause < 10 * one_second
    :off_since(since) => {
      rested = uptime.micros() - since.micros()
      rested >= 0
        and (rested >= elapsed - 10 * one_second
          or ((pause >= 0 or may_be_late) and rested >= pause - 20 * one_second))
    }
  }
}

proof fn first_tick_is_on_time(
  progress: Progress,
  was: Interlock,
  now: Interlock,
  written: Outputs,
  uptime: Duration,
) {
  require progress.elapsed == 0 and 0 <= progress.micros < 24 * one_cycle
  require progress.is_tick(was, now, written, uptime) and progress.has_room_to_rest()
  claim progress.is_on_time(written) and progress.is_tracked_by(now, uptime)
}

// The interlock dates a rest less than 20 seconds into a pause, and a pause is nearly 30 seconds
// longer than the rest. So the rest is over when the next cycle begins.
proof fn next_tick_is_on_time(
  earlier: Progress,
  earlier_uptime: Duration,
  progress: Progress,
  was: Interlock,
  now: Interlock,
  written: Outputs,
  uptime: Duration,
) {
  spec gap = uptime.micros() - earlier_uptime.micros()

  require 0 <= gap <= 10 * one_second
  require progress == Progress {
    ..earlier,
    times: progress.times,
    micros: (earlier.micros + gap).floor_mod(24 * one_cycle),
    elapsed: earlier.elapsed + gap,
  }

  require progress.micros / one_cycle != earlier.micros / one_cycle
    or progress.times == earlier.times
  require earlier.has_room_to_rest() and progress.has_room_to_rest()
  require earlier.is_tracked_by(was, earlier_uptime) and progress.is_tick(was, now, written, uptime)

  claim progress.is_on_time(written) and progress.is_tracked_by(now, uptime)
}

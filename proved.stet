// Laws about whole runs of the driver. This file is only here for its proofs.

import ./board { Outputs }
import ./sabbath { Calendar, Driver, Settings }

// One tick, and any new dates that the family sets just before it.
pub data Step { uptime: Duration, now: Moment?, new_calendar: Calendar? }

// Starts a driver, with anything at all in its memory, and returns what each tick writes. Every
// stretch between two outages is such a run.
pub fn run_from_power_on(settings: Settings, steps: [Step]) -> List<Outputs> {
  proved require every later in 0..steps.size {
    every earlier in 0..later { steps[earlier].uptime <= steps[later].uptime }
  }

  claim result.size == steps.size
  claim every at in 0..result.size { starts_rested(result, steps, at, settings.minimum_rest) }

  var driver = Driver.start(settings), writes = List<Outputs>()
  for at, step in steps {
    // The interlock knows whether the compressor is on, and never dates its rest too early.
    invariant (driver.interlock.compressor is :on) == (at > 0 and writes[at - 1].compressor)
    invariant if driver.interlock.compressor is :off_since(since) {
      steps[0].uptime <= since <= steps[at - 1].uptime and every i in 0..at - 1 {
        if writes[i].compressor { steps[i + 1].uptime <= since }
      }
    }

    if step.new_calendar is some(calendar) {
      driver.set_calendar(calendar) catch _ {}
    }

    writes.push(driver.tick(step.uptime, step.now).outputs)
  }

  writes
}

// If the compressor starts at tick `at`, a whole rest has passed since the first tick, and since
// the tick that ended any earlier run.
spec fn starts_rested(writes: [Outputs], steps: [Step], at: Int, rest: Duration) -> Bool {
  require 0 <= at < writes.size <= steps.size

  if writes[at].compressor and (at == 0 or not writes[at - 1].compressor) {
    steps[at].uptime - steps[0].uptime >= rest and every i in 0..at {
      if writes[i].compressor { steps[at].uptime - steps[i + 1].uptime >= rest }
    }
  } else {
    true
  }
}

// Ticks two copies of a driver, whose sensors may say anything, and needn't agree.
// The calendar stays as it is, so `new_calendar` is unused.
pub fn run_twice(driver: Driver, steps: [Step]) -> (List<Outputs>, List<Outputs>) {
  claim if every step in steps { not driver.is_ordinary(step.now) } { result.0 == result.1 }

  var first = copy driver, second = copy driver
  var first_writes = List<Outputs>(), second_writes = List<Outputs>()
  for step in steps {
    invariant if every each in steps { not driver.is_ordinary(each.now) } {
      identical(first, second) and first_writes == second_writes
    }

    first_writes.push(first.tick(step.uptime, step.now).outputs)
    second_writes.push(second.tick(step.uptime, step.now).outputs)
  }

  (first_writes, second_writes)
}

// Laws about whole runs of the driver. This file is only here for its proofs.

part laws/on_time, laws/buzzer, laws/outages

import crc

import ./board { Memory, Outputs, Sensors, Temperatures, memory_size }
import ./interlock { Interlock, Relay }
import ./round { Occasions }
import ./schedule { Times }
import ./sabbath { BuzzerDelay, Calendar, Driver, MinimumRest, Schedule, Settings, Status }
import ./storage

// One tick, and any new dates that the family sets just before it.
pub data Step { uptime: Duration, now: Moment?, new_calendar: Calendar? }

// Starts a driver, with anything at all in its memory, and returns what each tick writes. Every
// stretch between two outages is such a run.
pub fn run_from_power_on(settings: Settings, steps: [Step]) -> List<Outputs> {
  proved require every later in 0..steps.size {
    every earlier in 0..later { steps[earlier].uptime <= steps[later].uptime }
  }

  claim result.size == steps.size
  claim every at in 0..result.size { starts_rested(result, steps, at, settings.minimum_rest) }

  // The heater and the compressor each wait ten seconds after the other stops.
  claim every at in 0..result.size {
    every earlier in 0..at { is_clear_of(result, steps, at, earlier) }
  }

  var driver = Driver.start(settings), writes = List<Outputs>()
  for at, step in steps {
    // The interlock knows whether the compressor is on, and never dates its rest too early.
    invariant (driver.interlock.compressor is :on) == (at > 0 and writes[at - 1].compressor)
    invariant if driver.interlock.compressor is :off_since(since) {
      steps[0].uptime <= since <= steps[at - 1].uptime and every i in 0..at - 1 {
        if writes[i].compressor { steps[i + 1].uptime <= since }
      }
    }

    // The same goes for the heater.
    invariant (driver.interlock.heater is :on) == (at > 0 and writes[at - 1].heater)
    invariant if driver.interlock.heater is :off_since(since) {
      at > 0 and since <= steps[at - 1].uptime and every i in 0..at - 1 {
        if writes[i].heater { steps[i + 1].uptime <= since }
      }
    }

    invariant writes.size == at
    invariant every later in 0..at {
      every earlier in 0..later { is_clear_of(writes, steps, later, earlier) }
    }

    if step.new_calendar is some(calendar) {
      driver.set_calendar(calendar) catch _ {}
    }

    writes.push(driver.tick(step.uptime, step.now).outputs)
  }

  writes
}

// If the compressor starts at tick `at`, a whole rest has passed since the first tick, and since
// the tick that ended any earlier run.
spec fn starts_rested(writes: [Outputs], steps: [Step], at: Int, rest: Duration) -> Bool {
  require 0 <= at < writes.size <= steps.size

  if writes[at].compressor and (at == 0 or not writes[at - 1].compressor) {
    steps[at].uptime - steps[0].uptime >= rest and every i in 0..at {
      if writes[i].compressor { steps[at].uptime - steps[i + 1].uptime >= rest }
    }
  } else {
    true
  }
}

// If one of the heater and the compressor is on at tick `at`, and the other was at an earlier one,
// ten seconds have passed since the tick after that.
spec fn is_clear_of(writes: [Outputs], steps: [Step], at: Int, earlier: Int) -> Bool {
  require 0 <= earlier < at < writes.size <= steps.size

  is_changeover = (writes[at].heater and writes[earlier].compressor)
    or (writes[at].compressor and writes[earlier].heater)
  not is_changeover or steps[at].uptime - steps[earlier + 1].uptime >= 10s
}

// Ticks two copies of a driver, whose sensors may say anything, and needn't agree.
// The calendar stays as it is, so `new_calendar` is unused.
pub fn run_twice(driver: Driver, steps: [Step]) -> (List<Outputs>, List<Outputs>) {
  claim result.0.size == steps.size
  claim if every step in steps { not driver.is_ordinary(step.now) } { result.0 == result.1 }

  var first = copy driver, second = copy driver
  var first_writes = List<Outputs>(), second_writes = List<Outputs>()
  for step in steps {
    invariant if every each in steps { not driver.is_ordinary(each.now) } {
      identical(first, second) and first_writes == second_writes
    }

    first_writes.push(first.tick(step.uptime, step.now).outputs)
    second_writes.push(second.tick(step.uptime, step.now).outputs)
  }

  (first_writes, second_writes)
}

// Ticks two copies of a driver. One's clock has been reset, and the other's has lost the time.
// Nothing tells them apart, then or later.
pub fn tick_with_reset_clock(
  driver: Driver,
  uptime: Duration,
  now: Moment,
) -> [(Status, Driver); 2] {
  proved require driver.known_time(now) is none
  claim result[0].0 == result[1].0 and identical(result[0].1, result[1].1)

  var reset = copy driver, lost = copy driver
  (reset_status, lost_status) = (reset.tick(uptime, now), lost.tick(uptime, none))
  [(reset_status, reset), (lost_status, lost)]
}

pub data Home { driver: Driver, memory: Chip }

// New dates come with how many more writes the power lasts for, and the debris that it then leaves.
pub type Event = tick(Duration, Moment?) | new_dates(Calendar, u8, [u8; memory_size]) | outage

// What two homes wrote at the same tick. `is_frozen` is true from ten minutes before a period, or
// from an outage, until the next ordinary tick. A period comes whether or not the clock is working.
pub data Comparison { is_frozen: Bool, first: Outputs, second: Outputs }

// Takes two homes through the same ticks, outages and changes of dates, on ordinary days and in
// periods. Their sensors may say anything, and needn't agree. It stops if they learn different
// schedules, which is the one way in which a door may affect a later period.
pub fn run_two_homes(first_home: Home, second_home: Home, events: [Event]) -> List<Comparison> {
  proved require are_alike(first_home, second_home)
  claim every tick in result { not tick.is_frozen or tick.first == tick.second }

  var first = copy first_home, second = copy second_home
  var ticks = List<Comparison>(), is_frozen = false
  var true_time: Moment? = none, last_uptime = 0s
  for event in events {
    invariant are_alike(first, second) and not (is_frozen and first.driver.is_handover_due)
    invariant true_time is none
      or (first.driver.last_tick is some(last)
        and last.time == true_time
        and last.uptime == last_uptime)

    match event {
      :tick(uptime, now) => {
        mode = first.driver.mode_at(now)
        true_time = first.driver.believed_time(now)
          else true_time.map(earlier => earlier + max(uptime - last_uptime, 0s))
        last_uptime = uptime
        is_frozen =
          first.driver.mode_at(true_time) is :period or (is_frozen and mode is not :ordinary)
        (first_write, second_write) = tick_both(edit first, edit second, uptime, now)
        ticks.push(Comparison { is_frozen, first: first_write, second: second_write })
        if mode is :ordinary and have_learned_differently(first, second) { break }
      }
      :new_dates(calendar, writes_left, debris) =>
        set_dates_in_both(edit first, edit second, calendar, writes_left, debris)
      :outage => {
        restart_both(edit first, edit second)
        (true_time, is_frozen) = (none, true)
      }
    }
  }

  ticks
}

fn tick_both(
  edit first: Home,
  edit second: Home,
  uptime: Duration,
  now: Moment?,
) -> (Outputs, Outputs) {
  proved require are_alike(first, second)
  spec was = old first.driver
  spec reckoned = was.reckoned_time(uptime, now)
  claim are_alike(first, second)
    or (was.is_ordinary(now) and have_learned_differently(first, second))
  claim was.is_ordinary(now)
    or (was.is_handover_due and not was.is_period(reckoned))
    or result.0 == result.1
  claim first.driver.is_handover_due
    == (was.is_ordinary(now) or (was.is_handover_due and not was.is_period(reckoned)))
  claim first.driver.last_tick is some(last) and last.time == reckoned and last.uptime == uptime

  writes = (first.tick(uptime, now), second.tick(uptime, now))
  prove first.driver.last_tick == second.driver.last_tick
  prove first.driver.round.occasions == second.driver.round.occasions
  prove first.driver.round.cycle == second.driver.round.cycle
  prove first.driver.is_handover_due == second.driver.is_handover_due
  prove first.driver.is_handover_due or writes.0 == writes.1
  prove first.driver.is_handover_due or first.driver.interlock == second.driver.interlock
  prove first.memory.bytes[64..2048] == second.memory.bytes[64..2048]
  prove first.memory.bytes[2816..] == second.memory.bytes[2816..]
  prove was.is_ordinary(now) or schedule_in(first.memory.bytes) == schedule_in(second.memory.bytes)
  writes
}

fn set_dates_in_both(
  edit first: Home,
  edit second: Home,
  calendar: Calendar,
  writes_left: u8,
  debris: [u8; memory_size],
) {
  proved require are_alike(first, second)
  claim are_alike(first, second)
  claim first.driver.last_tick == old first.driver.last_tick
    and first.driver.is_handover_due == old first.driver.is_handover_due

  first = first.after_new_dates(calendar, writes_left, debris)
  second = second.after_new_dates(calendar, writes_left, debris)
}

fn restart_both(edit first: Home, edit second: Home) {
  proved require are_alike(first, second)
  claim are_alike(first, second) and not first.driver.is_handover_due

  first.driver = restarted(first.driver.settings, first.memory)
  second.driver = restarted(second.driver.settings, second.memory)
}

fn have_learned_differently(first: Home, second: Home) -> Bool {
  first.driver.schedule != second.driver.schedule
    or saved_schedule(first.memory) != saved_schedule(second.memory)
}

fn saved_schedule(memory: Chip) -> Schedule? {
  claim result == schedule_in(memory.bytes)

  var chip = copy memory
  with Memory = edit chip { storage.load_schedule() }
}

// They have the same settings, dates and schedule, in use and saved, and were last ticked at the
// same time, with their cycles planned for the same occasions. Their thermostats, frost, buzzers,
// models and saved histories may differ, and so may their interlocks after an ordinary tick.
spec fn are_alike(first: Home, second: Home) -> Bool {
  first.memory.bytes[64..2048] == second.memory.bytes[64..2048]
    and first.memory.bytes[2816..] == second.memory.bytes[2816..]
    and schedule_in(first.memory.bytes) == schedule_in(second.memory.bytes)
    and identical(first.driver.settings, second.driver.settings)
    and first.driver.calendar == second.driver.calendar
    and first.driver.schedule == second.driver.schedule
    and first.driver.last_tick == second.driver.last_tick
    and first.driver.round.occasions == second.driver.round.occasions
    and first.driver.round.cycle == second.driver.round.cycle
    and first.driver.is_handover_due == second.driver.is_handover_due
    and (first.driver.is_handover_due or first.driver.interlock == second.driver.interlock)
}

fn Home.tick(edit self, uptime: Duration, now: Moment?) -> Outputs {
  tick_on(edit @memory, edit @driver, uptime, now).outputs
}

fn Home.after_new_dates(
  self,
  calendar: Calendar,
  writes_left: u8,
  debris: [u8; memory_size],
) -> Home {
  memory = Chip { ..@memory, writes_left, debris, is_cut: false }
  var home = Home { driver: @driver, memory }
  _ = set_dates_on(edit home.memory, edit home.driver, calendar)
  home
}

fn restarted(settings: Settings, memory: Chip) -> Driver {
  var chip = copy memory
  start_on(edit chip, settings)
}

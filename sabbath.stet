// A refrigerator driver that ignores the door during the periods that a family chooses.

pub module

must only panic explicitly

import ./board { Memory, Outputs, Relays, Sensors, Temperatures }
import ./calendar
import ./interlock { Interlock }
import ./schedule
import ./storage
import ./thermostat { Thermostat }

pub type Period = calendar.Period
pub type InvalidPeriod = calendar.InvalidPeriod
pub type Calendar = calendar.Calendar
pub type CalendarFull = calendar.CalendarFull
pub type Schedule = schedule.Schedule
pub type NotSaved = storage.NotSaved

// The schedule takes over this long before a period. So nothing that the door caused is still under
// way when the period starts, and the family can see that the lamp has stopped responding.
pub const lead_time = 10m

pub data Settings {
  targets: Temperatures = Temperatures { fridge: 4.0, freezer: -18.0 },
  minimum_rest: MinimumRest = 5m,
  // Used until the driver has learned a schedule.
  first_schedule: Schedule = Schedule {
    compressor_seconds: 12 * 60,
    damper_seconds: 6 * 60,
    defrost_seconds: 15 * 60,
  },
} where is_plausible(targets)

// A rest has to leave time to cool in each half-hour cycle.
pub type MinimumRest = Duration where 0s < it <= 15m

// The door is ignored in every mode but `ordinary`. The last two mean that the driver can't tell
// whether a period is under way.
pub type Mode = ordinary | period | needs_time | needs_calendar

pub data Status { mode: Mode, outputs: Outputs }

type Progress { uptime: Duration, position: schedule.Position }

pub type Driver {
  pub readonly settings: Settings,
  pub readonly calendar: Calendar?,
  pub readonly schedule: Schedule,
  last_tick: Progress?,
  interlock: Interlock,
  thermostat: Thermostat,
}

// Call this each time that the power comes on. It loads what was saved.
pub fn Driver.start(settings: Settings = Settings {}) -> Driver uses Memory {
  Driver {
    settings,
    calendar: storage.load_calendar(),
    schedule: storage.load_schedule() else settings.first_schedule,
    last_tick: none,
    interlock: Interlock(settings.minimum_rest),
    thermostat: Thermostat(),
  }
}

// Replaces all of the family's periods, and saves them. If the save fails they still take effect,
// but an outage may bring back the earlier ones.
pub fn Driver.set_calendar(edit self, chosen: Calendar) fails NotSaved uses Memory {
  @calendar = chosen
  storage.save_calendar(chosen)
}

pub fn Driver.mode_at(self, now: Moment?) -> Mode {
  chosen = @calendar else return :needs_calendar
  moment = now else return :needs_time
  period = chosen.current_or_next(moment) else return :ordinary
  if moment >= period.start() - lead_time { :period } else { :ordinary }
}

// Writes the outputs once. Call it about every second, from a timer that the door can't affect.
//
// `uptime` comes from a counter that's never set or adjusted, and times the compressor's rest.
// `now` comes from a clock that keeps going through an outage, and is none if that has lost the
// time.
pub fn Driver.tick(edit self, uptime: Duration, now: Moment?) -> Status
    uses board.Relays, board.Sensors {
  mode = @mode_at(now)
  position = @position_at(uptime, now)
  var wanted = @schedule.outputs(position)
  if mode is :ordinary {
    // Defrosting keeps to the schedule, so that a change of mode can't skip or repeat it.
    if @read_excess() is some(excess) and not position.is_defrost_cycle() {
      wanted = @thermostat.outputs(excess)
    }

    wanted.lamp = Sensors.is_door_open()
  }

  outputs = @interlock.allow(wanted, uptime)
  Relays.write(outputs)
  @last_tick = Progress { uptime, position }
  Status { mode, outputs }
}

// Only the first tick places the schedule by the time of day. If later ones did, a clock that
// stopped could hold the heater on.
fn Driver.position_at(self, uptime: Duration, now: Moment?) -> schedule.Position {
  last = @last_tick else return schedule.Position.at(now else Moment.epoch())
  has_wrapped = uptime < last.uptime
  if has_wrapped { last.position } else { last.position.after(uptime - last.uptime) }
}

// Returns how much warmer than its target each compartment is, or none if a thermometer has failed.
fn Driver.read_excess(self) -> Temperatures? {
  air = try Sensors.temperatures()
  if not is_plausible(air) { return none }
  Temperatures {
    fridge: air.fridge - @settings.targets.fridge,
    freezer: air.freezer - @settings.targets.freezer,
  }
}

// A thermometer that's shorted or unplugged often reads as 85, -127 or NaN.
fn is_plausible(air: Temperatures) -> Bool {
  -50.0 <= air.fridge <= 60.0 and -50.0 <= air.freezer <= 60.0
}

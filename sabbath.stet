// A refrigerator driver that ignores the door during the periods that a family chooses.

pub module

must only panic explicitly

import ./board { Memory, Outputs, Relays, Sensors, Temperatures }
import ./buzzer { Buzzer }
import ./calendar
import ./frost { Frost }
import ./interlock { Interlock }
import ./marks
import ./learning/model { Model }
import ./learning/window { Observation }
import ./round { Round }
import ./schedule
import ./storage
import ./thermostat { Thermostat }

pub type Period = calendar.Period
pub type InvalidPeriod = calendar.InvalidPeriod
pub type Calendar = calendar.Calendar
pub type CalendarFull = calendar.CalendarFull
pub type Mark = marks.Mark
pub type DoorUse = marks.DoorUse
pub type MarkRefused = marks.MarkRefused
pub type Schedule = schedule.Schedule
pub type DoorPart = schedule.DoorPart
pub type MinimumRest = schedule.MinimumRest
pub type BuzzerDelay = buzzer.BuzzerDelay
pub type NotSaved = storage.NotSaved

// The schedule takes over this long before a period, so that the family can see that the lamp has
// stopped responding.
pub const lead_time = 10m

// A clock that's further than this before the calendar's first period has been reset.
const longest_wait = 1000 * 24h

// After the clock or a thermometer has dropped out, the driver expects it to again for this long.
const dropout_memory = 3h

pub const max_periods = calendar.max_periods
pub const max_marks = marks.max_marks

pub data Settings {
  targets: Temperatures = Temperatures { fridge: 3.0, freezer: -18.0 },
  minimum_rest: MinimumRest = 5m,
  // Used until the driver has learned a schedule. It cools evenly, so any `door` is ignored.
  first_schedule: Schedule = Schedule {
    compressor_seconds: 12 * 60,
    damper_seconds: 8 * 60,
    defrost_seconds: 10 * 60,
  },
  // How long the door may stand open before the buzzer sounds, or none for no buzzer.
  buzzer_delay: BuzzerDelay? = 2m,
} where is_plausible(targets)

// The door is ignored in every mode but `ordinary`. The last two mean that the driver can't tell
// whether a period is under way.
pub type Mode = ordinary | period | needs_time | needs_calendar

// `has_learned` is false while the schedule is the one from Settings. `has_memory_fault` is true if
// the latest save of what's been learned failed, so that an outage would bring back an earlier one.
pub data Status { mode: Mode, outputs: Outputs, has_learned: Bool, has_memory_fault: Bool }

// `time` is reckoned from the uptime if the clock didn't give it.
internal data Tick { uptime: Duration, time: Moment?, position: schedule.Position }

// `excess` is none if a thermometer has failed.
type Reading { is_door_open: Bool, excess: Temperatures? }

// Three parts of the driver time the door, and they're meant to differ, since each asks something
// else about it:
//
//   Part    Its question              A shut door              A door that isn't read
//   buzzer  Is it standing open now?  starts the time again    starts the time again
//   frost   How much damp came in?    counts down at a tenth   leaves the time as it is
//   model   Was it left ajar?         counts down in full      leaves the time as it is
//
// The model also leaves its time as it is while a thermometer has failed.
pub type Driver {
  pub readonly settings: Settings,
  pub readonly calendar: Calendar?,
  pub readonly schedule: Schedule,
  internal readonly has_learned: Bool,
  has_memory_fault: Bool,
  internal readonly last_tick: Tick?,
  internal readonly round: Round,
  internal readonly interlock: Interlock,
  // True if the door may have affected the interlock's timers, through the thermostat.
  internal readonly is_handover_due: Bool,
  since_dropout: Duration,
  internal readonly frost: Frost,
  internal readonly buzzer: Buzzer,
  thermostat: Thermostat,
  model: Model,
}
  claim @interlock.minimum_rest == @settings.minimum_rest
  claim @round.minimum_rest == @settings.minimum_rest and @round.schedule == @schedule

// Call this each time that the power comes on. It loads what was saved.
pub fn Driver.start(settings: Settings = Settings {}) -> Driver uses Memory {
  claim identical(result.settings, settings)
  claim result.interlock == Interlock(settings.minimum_rest) and result.last_tick is none

  saved = storage.load_schedule()
  first = saved else settings.first_schedule.evened()
  dates = storage.load_calendar()
  history = storage.load_history()
  Driver {
    settings,
    calendar: dates,
    schedule: first,
    has_learned: saved is not none,
    has_memory_fault: false,
    last_tick: none,
    round: Round(first, settings.minimum_rest),
    interlock: Interlock(settings.minimum_rest),
    is_handover_due: false,
    since_dropout: dropout_memory,
    frost: Frost(has_run_before: history is not none),
    buzzer: Buzzer(),
    thermostat: Thermostat(),
    model: Model(history),
  }
}

// Replaces all of the family's periods and marks, and saves them. If the save fails they still take
// effect, but an outage may bring back the earlier ones.
pub fn Driver.set_calendar(edit self, chosen: Calendar) fails NotSaved uses Memory {
  claim @calendar == chosen

  @calendar = chosen
  storage.save_calendar(chosen)
}

// Turns the buzzer off for ten minutes from the next tick, or until the door is found shut. It does
// nothing unless the buzzer is sounding.
pub fn Driver.hush(edit self) uses nothing {
  claim never allocates

  @buzzer.hush()
}

// What the clock said, or none if that's over 1,000 days before the calendar's first period.
pub spec fn Driver.known_time(self, now: Moment?) -> Moment? {
  is_reset = @calendar is some(chosen)
    and chosen.periods().size > 0
    and now is some(moment)
    and chosen.periods()[0].start() - moment > 24_000h
  if is_reset { none } else { now }
}

// The driver knows the time and the dates, and no period is under way or about to start.
pub spec fn Driver.is_ordinary(self, now: Moment?) -> Bool {
  @calendar is some(chosen)
    and @known_time(now) is some(moment)
    and every period in chosen.periods() { not (period.start() - 10m <= moment < period.end()) }
}

// It knows them, and one is.
pub spec fn Driver.is_period(self, now: Moment?) -> Bool {
  @calendar is not none and @known_time(now) is not none and not @is_ordinary(now)
}

// The interlock that a tick starts with.
internal spec fn Driver.interlock_at(self, uptime: Duration, now: Moment?) -> Interlock {
  if @is_handover_due and @is_period(@reckoned_time(uptime, now)) {
    Interlock(@settings.minimum_rest)
  } else {
    @interlock
  }
}

// Where a tick falls in the schedule's 12 hours. The first goes by the time of day in UTC, or is
// 3½ hours before the defrost if that's unknown. The rest count on from it.
internal spec fn Driver.micros_into_round(self, uptime: Duration, now: Moment?) -> Int {
  micros = match @last_tick {
    some(last) => last.position.offset.micros() + max(uptime - last.uptime, 0s).micros()
    none => @known_time(now)?.micros() else (11h + 30m - 3h - 30m).micros()
  }

  micros.floor_mod(12h.micros())
}

pub spec fn Driver.is_marked(self, now: Moment?) -> Bool {
  @calendar is some(chosen) and now is some(moment) and chosen.use_at(moment) != 1
}

// They differ at most in their buzzers and those buzzers' delays.
internal spec fn Driver.is_same_but_for_buzzer(self, other: Driver) -> Bool {
  settings = Settings { ..@settings, buzzer_delay: other.settings.buzzer_delay }
  identical(Driver { ..self, settings, buzzer: other.buzzer }, other)
}

pub fn Driver.mode_at(self, now: Moment?) -> Mode {
  claim (result is :ordinary) == @is_ordinary(now)
  claim (result is :period) == @is_period(now)

  chosen = @calendar else return :needs_calendar
  moment = @believed_time(now) else return :needs_time
  period = chosen.current_or_next(moment) else return :ordinary
  if moment >= period.start() - lead_time { :period } else { :ordinary }
}

// Some clocks don't say that they've lost the time, and start again from a date such as 2000-01-01.
// So every use of the clock has to go through this.
internal fn Driver.believed_time(self, now: Moment?) -> Moment? {
  claim result == @known_time(now)

  chosen = @calendar else return now
  first = chosen.periods().first() else return now
  if (try now) < first.start() - longest_wait { none } else { now }
}

// Writes the outputs once. Call it about every second, from a timer that the door can't affect.
//
// `uptime` comes from a counter that's never set or adjusted, and times the compressor's rest.
// `now` comes from a clock that keeps going through an outage, and is none if that has lost the
// time. A time over 1,000 days before the calendar's first period counts as lost.
pub fn Driver.tick(edit self, uptime: Duration, now: Moment?) -> Status
    uses board.Memory, board.Relays, board.Sensors {
  // There's exactly one write, and it's the one that's reported.
  claim Relays.write.calls.size == 1 and Relays.write(result.outputs) called
  claim before Relays.write(written) { not (written.compressor and written.heater) }

  // The door has no way in, and the schedule is frozen.
  claim if not (old self).is_ordinary(now) {
    Sensors.is_door_open never called
      and Sensors.temperatures never called
      and Memory.write never called
      and @schedule == old @schedule
      and not result.outputs.lamp
      and not result.outputs.buzzer
  }

  // At all other times, the lamp follows the door.
  claim if (old self).is_ordinary(now) {
    last Sensors.is_door_open() returned is_open and result.outputs.lamp == is_open
  }

  // The interlock sees every write, and nothing is switched on until it's ready.
  spec was = (old self).interlock_at(uptime, now)
  claim @interlock.compressor.follows(was.compressor, result.outputs.compressor, uptime)
  claim @interlock.heater.follows(was.heater, result.outputs.heater, uptime)
  claim if result.outputs.compressor { was.is_ready_to_cool(uptime) }
  claim if result.outputs.heater { was.is_ready_to_heat(uptime) }

  // While the door is ignored, it does all the cooling that the schedule asks for and that's ready.
  spec micros = (old self).micros_into_round(uptime, now)
  claim if not (old self).is_ordinary(now) {
    spec planned = @round.planned(old @schedule, micros)
    result.outputs.compressor == (planned.compressor and was.is_ready_to_cool(uptime))
      and result.outputs.damper == planned.damper
  }

  // The heater keeps to the schedule in every mode, and otherwise runs only in an extra defrost.
  spec is_early_in_cycle = micros % 30m.micros() < 20m.micros()
  claim result.outputs.heater
    == ((@round.planned(old @schedule, micros).heater
        or (@frost.is_defrosting and is_early_in_cycle))
      and was.is_ready_to_heat(uptime))

  // That has to be owed, comes only on an ordinary day, and does no cooling.
  claim if @frost.is_defrosting {
    @frost.owed > 0
      and (old self).is_ordinary(now)
      and not result.outputs.compressor
      and not result.outputs.damper
  }

  // Nothing that's sensed can move the schedule, or decide whether there's a handover.
  spec reckoned = (old self).reckoned_time(uptime, now)
  claim @last_tick is some(last)
    and last.uptime == uptime
    and last.time == reckoned
    and last.position.offset.micros() == micros
  claim @is_handover_due
    == ((old self).is_ordinary(now)
      or (old @is_handover_due and not (old self).is_period(reckoned)))

  // Nor can it affect what a cycle is planned for, which is settled by that cycle's first tick.
  spec since = if old @last_tick is some(before) { max(uptime - before.uptime, 0s) } else { 12h }
  claim @last_tick is some(last)
    and @round.cycle == last.position.cycle()
    and @round.occasions
      == round.occasions_after(old @round.occasions, last.position, since, reckoned, @calendar)

  // Nothing is learned in marked time.
  claim if (old self).is_marked(now) { Memory.write never called and @schedule == old @schedule }

  claim result.mode == (old self).mode_at(now)
  claim @calendar == old @calendar and identical(@settings, old @settings)
  claim terminates

  mode = @mode_at(now)
  elapsed = @time_since_last_tick(uptime)
  position = @position_after(elapsed, now)
  time = @reckoned_time(uptime, now)
  @hand_over(mode, time)

  // The first tick has to place the whole round so far, so that an outage doesn't move its rests.
  @round.advance(position, if @last_tick is none { 12h } else { elapsed }, time, @calendar)

  // In any other mode, nothing that the door could have touched comes in.
  reading = if mode is :ordinary { some(@read_sensors()) } else { none }
  is_dropout = mode is :needs_time or reading is some(Reading { excess: none, .. })
  @since_dropout = if is_dropout { 0s } else { @since_dropout + elapsed }
  @frost.advance(mode is :period, reading?.is_door_open, reading?.excess, position, elapsed)
  @buzzer.advance(reading?.is_door_open, elapsed, @settings.buzzer_delay)
  allowed = @interlock.allow(@wanted_outputs(position, reading), uptime)

  // The buzzer joins only the write, so that nothing else can depend on it.
  outputs = Outputs { ..allowed, buzzer: @buzzer.sound is :on }
  Relays.write(outputs)

  @last_tick = Tick { uptime, time, position }
  if @learn(reading, allowed, time, elapsed) { @save_learning() }
  Status { mode, outputs, has_learned: @has_learned, has_memory_fault: @has_memory_fault }
}

// This is 0 on the first tick, and when the uptime counter wraps.
fn Driver.time_since_last_tick(self, uptime: Duration) -> Duration {
  last = @last_tick else return 0s
  max(uptime - last.uptime, 0s)
}

// Counts on from the clock's last reading. That can drift, so it never decides the mode.
internal fn Driver.reckoned_time(self, uptime: Duration, now: Moment?) -> Moment? {
  @believed_time(now) else ((try (try @last_tick).time) + @time_since_last_tick(uptime))
}

// Only the first tick places the schedule by the time of day. If later ones did, a clock that
// stopped could hold the heater on.
fn Driver.position_after(self, elapsed: Duration, now: Moment?) -> schedule.Position {
  if @last_tick is some(last) { return last.position.after(elapsed) }
  moment = @believed_time(now) else return schedule.Position.at_unknown_time()
  schedule.Position.at(moment)
}

// The door decides when the thermostat last stopped the compressor, and so when its rest ends. To
// keep that out of a period, the interlock starts afresh, as it does when the power comes on. That
// costs one rest, so it's done when the freeze is due, and not each time that a clock drops out.
fn Driver.hand_over(edit self, mode: Mode, time: Moment?) {
  if mode is :ordinary { @is_handover_due = true }
  if @is_handover_due and @mode_at(time) is :period {
    @interlock = Interlock(@settings.minimum_rest)
    @is_handover_due = false
  }
}

fn Driver.read_sensors(self) -> Reading {
  Reading { is_door_open: Sensors.is_door_open(), excess: @read_excess() }
}

fn Driver.wanted_outputs(edit self, position: schedule.Position, reading: Reading?) -> Outputs {
  var wanted = @round.outputs(position)
  sensed = reading else return wanted

  // The regular defrost keeps to the schedule, so that a change of mode can't skip or repeat it.
  if @frost.outputs(position) is some(extra_defrost) {
    wanted = extra_defrost
  } else if sensed.excess is some(excess) and not position.is_defrost_cycle() {
    may_cool = wanted.compressor or @may_cool_off_schedule(position)
    asked = @thermostat.outputs(excess)
    if may_cool { wanted = asked }
  }

  Outputs { ..wanted, lamp: sensed.is_door_open }
}

// A dropout hands the compressor to the schedule, which may stop it at once. Its rest would then
// take more from the schedule's next run than the thermostat had gained, if it began too late.
fn Driver.may_cool_off_schedule(self, position: schedule.Position) -> Bool {
  @since_dropout >= dropout_memory
    or @interlock.compressor is :on
    or position.leaves_time_to_rest(@settings.minimum_rest)
}

// Returns true if there's something new to save. With no reading there's no new plan, which is what
// freezes the schedule.
fn Driver.learn(
  edit self,
  reading: Reading?,
  outputs: Outputs,
  time: Moment?,
  elapsed: Duration,
) -> Bool {
  claim @schedule == old @schedule or (result and @has_learned)
  claim if reading is none or (old self).is_marked(time) { not result }
  claim @round.occasions == old @round.occasions and @round.cycle == old @round.cycle

  // Only the door's ice keeps the compressor busy for a day. If a missed defrost counted too, a
  // home with an outage every day could always be recovering.
  if @frost.is_iced { @model.start_recovery() }

  (some(Reading { is_door_open, excess: some(excess) }), some(now)) = (reading, time) else {
    @model.skip()
    return false
  }

  if @calendar is some(chosen) and chosen.use_at(now) != marks.usual_use {
    @model.pass_over(is_door_open, elapsed)
    return false
  }

  hour = now.seconds().floor_div(3600).floor_mod(24)

  // Here a missed defrost does count, since making it up skews the first window after an outage.
  is_defrost_owed = @frost.owed > 0
  observation = Observation { excess, is_door_open, outputs, hour, is_defrost_owed }
  if not @model.observe(observation, elapsed) { return false }

  if @model.plan() is some(plan) {
    (@schedule, @has_learned) = (plan, true)
    @round.follow(plan)
  }

  true
}

// Each new plan is saved at once, so the schedule for a period is ready even if the power is off
// when it starts. So is the history, so that learning can go on after an outage.
//
// A failure isn't passed up, since a caller that stopped ticking would leave the relays as they
// are.
fn Driver.save_learning(edit self) {
  @has_memory_fault = false
  if @has_learned {
    storage.save_schedule(@schedule) catch _ { @has_memory_fault = true }
  }

  storage.save_history(@model.history) catch _ { @has_memory_fault = true }
}

// Returns how much warmer than its target each compartment is, or none if a thermometer has failed.
fn Driver.read_excess(self) -> Temperatures? {
  air = try Sensors.temperatures()
  if not is_plausible(air) { return none }
  Temperatures {
    fridge: air.fridge - @settings.targets.fridge,
    freezer: air.freezer - @settings.targets.freezer,
  }
}

// A thermometer that's shorted or unplugged often reads as 85, -127 or NaN.
fn is_plausible(air: Temperatures) -> Bool {
  -50.0 <= air.fridge <= 60.0 and -50.0 <= air.freezer <= 60.0
}

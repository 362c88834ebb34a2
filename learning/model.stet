// Learns how much cooling the refrigerator needs, and plans a schedule that supplies it.
//
// It fits a heat balance to the past week. A plan is the share of the time that leaves no warming
// when the door gets its usual use, with the door's part of that spread over the hours at which
// it's used.
//
// An outage loses the samples. Until there are enough again, a plan comes from the saved history's
// daily averages, over which the warming is too small to matter.

must only panic explicitly

import ../board { Temperatures }
import ./fit { Fit }
import ./habit { weights_of }
import ./history { History }
import ./opening { Opening }
import ./samples { Samples, mean_door_minutes }
import ./window { Need, Observation, Sample, Window, window_length, windows_per_day }
import ../schedule { DoorPart, Schedule, cycle_seconds, cycles_per_round, max_defrost_seconds }

// An outage loses the window that's under way. One that came every 12 or 24 hours would always lose
// the same three hours, which might have dinner in them. So the first windows after an outage are
// longer, and end just before 12 hours are up.
const long_windows = 3
const long_window_length = 4h - 2m

// About as much too warm as a defrost or a meal leaves each compartment.
const usual_excess = Temperatures { fridge: 3.0, freezer: 9.0 }

// One day isn't enough to tell a habit from a warm start or a big shop.
const windows_needed = 2 * windows_per_day

// Nothing is known about what happened between observations that are further apart than this.
const longest_gap = 1m

pub type Model {
  samples: Samples = Samples(),
  window: Window? = none,
  opening: Opening = Opening(),
  watched: Duration = 0s,  // How long it has observed with no break.
  pub readonly history: History,
  pub readonly is_after_outage: Bool,
}

// `saved` is the history from before an outage.
pub fn Model.new(saved: History? = none) -> Model {
  Model { history: saved else History {}, is_after_outage: saved is not none }
}

// `elapsed` is the time since the previous observation. Returns true if this one finished a window.
pub fn Model.observe(edit self, observation: Observation, elapsed: Duration) -> Bool {
  is_ajar = @opening.is_ajar()
  if @opening.advance(observation.is_door_open, elapsed) { @start_recovery() }
  length = if @is_after_outage and @samples.size < long_windows {
    long_window_length
  } else {
    window_length
  }

  var is_finished = false, food = observation.excess
  if edit @window is some(window) and elapsed <= longest_gap {
    window.extend(observation, elapsed, is_ajar)
    @watched += elapsed
    if window.length < length { return false }
    food = window.food
    @add(copy window)
    @history.revise_cost(@samples, @watched)
    is_finished = true
  } else {
    @watched = 0s
  }

  @window = Window(observation, food)
  is_finished
}

// Call this in place of `observe` in marked time, which isn't a habit. A door that's left ajar then
// still has to be worked off afterward.
pub fn Model.pass_over(edit self, is_door_open: Bool, elapsed: Duration) {
  if @opening.advance(is_door_open, elapsed) { @start_recovery() }
  @skip()
}

// Leaves the next day out of what's learned, from the window that's under way.
pub fn Model.start_recovery(edit self) { @history.windows_to_recover = windows_per_day }

// Call this in place of `observe` when there's no reading. It drops the unfinished window.
pub fn Model.skip(edit self) { @window = none }

fn Model.add(edit self, window: Window) {
  sample = window.sample()
  is_catching_up = @is_catching_up(window.first)
  door_shortfall = @history.habit.shortfall(window.seen_by_hour)
  @samples.add(Sample { ..sample, door_shortfall, is_recovering: @history.windows_to_recover > 0 })

  @history.add_door(sample.need.door_minutes)
  if sample.has_usual_door() {
    if not is_catching_up {
      need = @history.cost.need_for_whole_day(sample.need, door_shortfall)
      @history.add(need.compressor_share, need.damper_share)
    }

    for hour in 0..24 {
      @history.habit.hours[hour].add(window.seen_by_hour[hour], window.door_by_hour[hour])
    }
  }

  if @history.windows_to_recover > 0 { @history.windows_to_recover -= 1 }
}

// The first window after an outage may make up for lost cooling or a missed defrost, which the
// history's averages would take for a habit. That's let in if there's too little else to learn
// from.
fn Model.is_catching_up(self, first: Observation) -> Bool {
  is_warm = first.excess.fridge > usual_excess.fridge or first.excess.freezer > usual_excess.freezer
  @samples.size == 0 and (is_warm or first.is_defrost_owed) and @history.windows >= windows_needed
}

// Returns none until it has seen enough.
pub fn Model.plan(self) -> Schedule? {
  // The history only reaches further back than the samples after an outage.
  if @history.windows > @samples.size { @plan_from_history() } else { @plan_from_samples() }
}

fn Model.plan_from_history(self) -> Schedule? {
  if @history.windows < windows_needed { return none }
  need = Need {
    compressor_share: @history.usual_share(day => day.compressor),
    damper_share: @history.usual_share(day => day.damper),
    door_minutes: @door_minutes_by_hour().sum() / 24.0,
  }

  @schedule_for(need, @history.door_minutes())
}

fn Model.plan_from_samples(self) -> Schedule? {
  if @samples.list().count(sample => sample.has_usual_door()) < windows_needed { return none }

  usual = @samples.usual()
  samples = usual.list()
  door_minutes = mean_door_minutes(samples)
  need = Need {
    compressor_share: Fit(samples, sample => sample.need.compressor_share)
      .steady_share(door_minutes),
    damper_share: Fit(samples, sample => sample.need.damper_share).steady_share(door_minutes),
    door_minutes,
  }

  shortfall = samples.sum(sample => sample.door_shortfall) / F64(samples.size)
  @schedule_for(
    @history.cost.need_for_whole_day(need, shortfall),
    mean_door_minutes(@samples.list().first_items(windows_per_day)),
  )
}

fn Model.door_minutes_by_hour(self) -> [F64; 24] {
  @history.habit.door_minutes(unseen: @history.door_minutes())
}

// `lately` is the door's minutes an hour over the last day.
fn Model.schedule_for(self, usual: Need, lately: F64) -> Schedule {
  // A door that was left ajar isn't a habit, but its frost is there to be melted.
  ajar_minutes = max(lately - usual.door_minutes, 0.0)
  even = even_schedule_for(usual, ajar_minutes)
  hours = weights_of(@door_minutes_by_hour()) else return even

  // The door's part is what wouldn't be needed if it stayed shut.
  shut = even_schedule_for(@history.cost.need_with(usual, 0.0), ajar_minutes)
  door = DoorPart {
    compressor_seconds: even.compressor_seconds.saturating_sub(shut.compressor_seconds),
    damper_seconds: even.damper_seconds.saturating_sub(shut.damper_seconds),
    defrost_seconds: even.defrost_seconds.saturating_sub(shut.defrost_seconds),
    hours,
  }

  Schedule { ..even, door }
}

fn even_schedule_for(need: Need, ajar_minutes: F64) -> Schedule {
  // The defrost cycle does no cooling, so the others make up for it.
  stretched_cycle = F64(cycle_seconds * cycles_per_round) / F64(cycles_per_round - 1)
  compressor_seconds = to_seconds(need.compressor_share * stretched_cycle, cycle_seconds)
  Schedule {
    compressor_seconds,
    damper_seconds: to_seconds(need.damper_share * stretched_cycle, compressor_seconds),
    defrost_seconds: to_seconds(
      60.0 * defrost_minutes(need.compressor_share, need.door_minutes + ajar_minutes),
      max_defrost_seconds,
    ),
  }
}

// No sensor sees the frost. This is a rule of thumb: it gathers while the coil is cold, and its
// water comes in by the door.
fn defrost_minutes(compressor_share: F64, door_minutes: F64) -> F64 {
  6.0 + 6.0 * compressor_share + 6.0 * door_minutes
}

// A refrigerator that needs more than the limit gets all that there is.
fn to_seconds(seconds: F64, limit: u16) -> u16 {
  claim result <= limit

  u16(seconds.round().to_int_clamped(0, limit))
}

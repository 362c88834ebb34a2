// Learns how much cooling the refrigerator needs, and plans a schedule that supplies it.
//
// The model is a heat balance. Over a few hours, the cooling that was delivered equals the heat
// that came through the walls, plus the heat that came through the door and from the heater, less
// what the contents kept:
//
//   share of the time = walls + a * door minutes + b * heater's share
//     + c * fridge's warming + d * freezer's warming
//
// That's fitted to the past week, once for the compressor and once for the damper. A plan is the
// share that leaves no warming when the door gets its usual use, with the door's part of that
// spread over the hours at which it's used.
//
// An outage loses the samples. Until there are enough again, a plan comes from the saved history's
// daily averages, over which the warming is too small to matter.

must only panic explicitly

import ../board { Temperatures }
import ./habit { rescaled, revised, weights_of }
import ./history { History }
import ./opening { Opening }
import ./regression { Regression }
import ./window { Need, Observation, Sample, Window, steady, window_length, windows_per_day }
import ../schedule { DoorPart, Schedule, cycle_seconds, cycles_per_round, max_defrost_seconds }

const windows_kept = 7 * windows_per_day

// An outage loses the window that's under way. One that came every 12 or 24 hours would always lose
// the same three hours, which might have dinner in them. So the first windows after an outage are
// longer, and end just before 12 hours are up.
const long_windows = 3
const long_window_length = 4h - 2m

// About as much too warm as a defrost or a meal leaves each compartment.
const usual_excess = Temperatures { fridge: 3.0, freezer: 9.0 }

// One day isn't enough to tell a habit from a warm start or a big shop.
const windows_needed = 2 * windows_per_day

// Nothing is known about what happened between observations that are further apart than this.
const longest_gap = 1m

// A window whose share is further than this from the fit gets less weight. Otherwise Friday's pot
// of hot soup would be planned for again on Saturday.
const usual_error = 0.02
const fitting_passes = 10

// Telling what the door costs takes as many windows as fit between two outages a day apart.
const windows_for_cost = 7

// It also takes that long with no break. If marks leave only the same few hours of each day, the
// fit matches those closely with almost any cost, and so seems sure of a wrong one.
const watch_for_cost = windows_for_cost * window_length

// A cost is only believed if its standard error is at most this. A window's share is never taken
// to be surer than `least_error`, however well it fits.
const most_cost_error = 0.05
const least_error = 0.005

const term_count = 5

type Terms = [F64; term_count]

fn terms(door_minutes: F64, heater_share: F64, warming: Temperatures) -> Terms {
  [1.0, door_minutes, heater_share, warming.fridge, warming.freezer]
}

fn terms_of(sample: Sample) -> Terms {
  terms(sample.need.door_minutes, sample.heater_share, sample.warming)
}

// The first `count` samples are in use, and the newest comes first.
pub type Model {
  samples: [Sample; windows_kept],
  count: Size,
  window: Window?,
  opening: Opening = Opening(),
  watched: Duration = 0s,  // How long it has observed with no break.
  pub readonly history: History,
  pub readonly is_after_outage: Bool,
} where count <= windows_kept

// `saved` is the history from before an outage.
pub fn Model.new(saved: History? = none) -> Model {
  blank = Sample {
    need: Need { compressor_share: 0.0, damper_share: 0.0, door_minutes: 0.0 },
    heater_share: 0.0,
    warming: steady,
  }

  Model {
    samples: [blank; windows_kept],
    count: 0,
    window: none,
    history: saved else History {},
    is_after_outage: saved is not none,
  }
}

// `elapsed` is the time since the previous observation. Returns true if this one finished a window.
pub fn Model.observe(edit self, observation: Observation, elapsed: Duration) -> Bool {
  is_ajar = @opening.is_ajar()
  if @opening.advance(observation.is_door_open, elapsed) { @start_recovery() }
  length = if @is_after_outage and @count < long_windows {
    long_window_length
  } else {
    window_length
  }

  var is_finished = false, food = observation.excess
  if edit @window is some(window) and elapsed <= longest_gap {
    window.extend(observation, elapsed, is_ajar)
    @watched += elapsed
    if window.length < length { return false }
    food = window.food
    @add(copy window)
    @revise_cost()
    is_finished = true
  } else {
    @watched = 0s
  }

  @window = Window(observation, food)
  is_finished
}

// Call this in place of `observe` in marked time, which isn't a habit. A door that's left ajar then
// still has to be worked off afterward.
pub fn Model.pass_over(edit self, is_door_open: Bool, elapsed: Duration) {
  if @opening.advance(is_door_open, elapsed) { @start_recovery() }
  @skip()
}

// Leaves the next day out of what's learned, from the window that's under way.
pub fn Model.start_recovery(edit self) { @history.windows_to_recover = windows_per_day }

// Call this in place of `observe` when there's no reading. It drops the unfinished window.
pub fn Model.skip(edit self) { @window = none }

fn Model.add(edit self, window: Window) {
  sample = window.sample()
  is_catching_up = @is_catching_up(window.first)
  @samples.copy_items(0, 1, windows_kept - 1)
  door_shortfall = @history.habit.shortfall(window.seen_by_hour)
  @samples[0] = Sample { ..sample, door_shortfall, is_recovering: @history.windows_to_recover > 0 }
  if @count < windows_kept { @count += 1 }

  @history.add_door(sample.need.door_minutes)
  if sample.has_usual_door() {
    if not is_catching_up {
      need = @for_whole_day(sample.need, door_shortfall)
      @history.add(need.compressor_share, need.damper_share)
    }

    for hour in 0..24 {
      @history.habit.hours[hour].add(window.seen_by_hour[hour], window.door_by_hour[hour])
    }
  }

  if @history.windows_to_recover > 0 { @history.windows_to_recover -= 1 }
}

fn Model.with_door(self, need: Need, door_minutes: F64) -> Need {
  cost = @history.habit.cost.believed()
  Need {
    compressor_share: rescaled(
      need.compressor_share, cost.compressor, need.door_minutes, door_minutes,
    ),
    damper_share: rescaled(need.damper_share, cost.damper, need.door_minutes, door_minutes),
    door_minutes,
  }
}

// Marks can leave out the same hours day after day. If only the nights were left, they'd be taken
// for a family that never opens the door.
fn Model.for_whole_day(self, need: Need, door_shortfall: F64) -> Need {
  @with_door(need, max(need.door_minutes + door_shortfall, 0.0))
}

// The first window after an outage may make up for lost cooling or a missed defrost, which the
// history's averages would take for a habit. That's let in if there's too little else to learn
// from.
fn Model.is_catching_up(self, first: Observation) -> Bool {
  is_warm = first.excess.fridge > usual_excess.fridge or first.excess.freezer > usual_excess.freezer
  @count == 0 and (is_warm or first.is_defrost_owed) and @history.windows >= windows_needed
}

// Returns none until it has seen enough.
pub fn Model.plan(self) -> Schedule? {
  // The history only reaches further back than the samples after an outage.
  if @history.windows > @count { @plan_from_history() } else { @plan_from_samples() }
}

fn Model.plan_from_history(self) -> Schedule? {
  if @history.windows < windows_needed { return none }
  need = Need {
    compressor_share: @history.usual_share(day => day.compressor),
    damper_share: @history.usual_share(day => day.damper),
    door_minutes: @door_minutes_by_hour().sum() / 24.0,
  }

  @schedule_for(need, @history.door_minutes())
}

fn Model.plan_from_samples(self) -> Schedule? {
  if @samples[..@count].count(sample => sample.has_usual_door()) < windows_needed { return none }

  var usual = copy @samples
  usual_count = keep_usual(edit usual[..@count])
  samples = usual[..usual_count]
  door_minutes = mean_door_minutes(samples)
  goal = steady_terms(samples, door_minutes)
  need = Need {
    compressor_share: predict(fit(samples, sample => sample.need.compressor_share), goal),
    damper_share: predict(fit(samples, sample => sample.need.damper_share), goal),
    door_minutes,
  }

  shortfall = samples.sum(sample => sample.door_shortfall) / F64(samples.size)
  @schedule_for(@for_whole_day(need, shortfall), mean_door_minutes(@samples[..windows_per_day]))
}

// The costs are saved, so an outage doesn't lose them. The fewer samples there have been since, the
// less they move.
fn Model.revise_cost(edit self) {
  var usual = copy @samples
  usual_count = keep_usual(edit usual[..@count])
  if usual_count < windows_for_cost or @watched < watch_for_cost { return }

  samples = usual[..usual_count]
  weight = F64(samples.size) / F64(windows_kept)
  edit cost = @history.habit.cost
  if door_cost(samples, sample => sample.need.compressor_share) is some(measured) {
    cost.compressor = revised(cost.compressor, measured, weight)
  }

  if door_cost(samples, sample => sample.need.damper_share) is some(measured) {
    cost.damper = revised(cost.damper, measured, weight)
  }
}

// Returns none if it can't tell. The door may be used too little or too evenly, or something else
// may have changed, such as the season.
fn door_cost(samples: [Sample], share_of: fn(Sample) -> F64) -> F64? {
  coefficients = fit(samples, share_of)
  shut = predict(coefficients, steady_terms(samples, 0.0))
  mean = mean_door_minutes(samples)
  door_squares = samples.sum(sample => (sample.need.door_minutes - mean).powi(2))
  error_squares =
    samples.sum(sample => (share_of(sample) - predict(coefficients, terms_of(sample))).powi(2))
  error = max((error_squares / F64(samples.size - term_count)).sqrt(), least_error)
  if not (error <= most_cost_error * shut * door_squares.sqrt()) { return none }
  predict(coefficients, steady_terms(samples, 1.0)) / shut - 1.0
}

// The terms for that much door, with the usual defrosts and no warming.
fn steady_terms(samples: [Sample], door_minutes: F64) -> Terms {
  terms(door_minutes, samples.sum(sample => sample.heater_share) / F64(samples.size), steady)
}

fn Model.door_minutes_by_hour(self) -> [F64; 24] {
  @history.habit.door_minutes(unseen: @history.door_minutes())
}

// `lately` is the door's minutes an hour over the last day.
fn Model.schedule_for(self, usual: Need, lately: F64) -> Schedule {
  // A door that was left ajar isn't a habit, but its frost is there to be melted.
  ajar_minutes = max(lately - usual.door_minutes, 0.0)
  even = even_schedule_for(usual, ajar_minutes)
  hours = weights_of(@door_minutes_by_hour()) else return even

  // The door's part is what wouldn't be needed if it stayed shut.
  shut = even_schedule_for(@with_door(usual, 0.0), ajar_minutes)
  door = DoorPart {
    compressor_seconds: even.compressor_seconds.saturating_sub(shut.compressor_seconds),
    damper_seconds: even.damper_seconds.saturating_sub(shut.damper_seconds),
    defrost_seconds: even.defrost_seconds.saturating_sub(shut.defrost_seconds),
    hours,
  }

  Schedule { ..even, door }
}

fn even_schedule_for(need: Need, ajar_minutes: F64) -> Schedule {
  // The defrost cycle does no cooling, so the others make up for it.
  stretched_cycle = F64(cycle_seconds * cycles_per_round) / F64(cycles_per_round - 1)
  compressor_seconds = to_seconds(need.compressor_share * stretched_cycle, cycle_seconds)
  Schedule {
    compressor_seconds,
    damper_seconds: to_seconds(need.damper_share * stretched_cycle, compressor_seconds),
    defrost_seconds: to_seconds(
      60.0 * defrost_minutes(need.compressor_share, need.door_minutes + ajar_minutes),
      max_defrost_seconds,
    ),
  }
}

// Moves the samples that are to be learned from to the front, and returns how many there are.
fn keep_usual(edit samples: [Sample]) -> Size {
  claim result <= samples.size

  count = keep(edit samples, sample => sample.has_usual_door())

  // If that would leave less than a day, long openings are this family's habit.
  if samples[..count].count(sample => not sample.is_recovering) < windows_per_day { return count }
  keep(edit samples[..count], sample => not sample.is_recovering)
}

// Moves the samples that are wanted to the front, and returns how many there are.
fn keep(edit samples: [Sample], is_wanted: fn(Sample) -> Bool) -> Size {
  claim result <= samples.size

  var count = 0
  for index in 0..samples.size {
    if not is_wanted(samples[index]) { continue }
    samples[count] = samples[index]
    count += 1
  }

  count
}

fn mean_door_minutes(samples: [Sample]) -> F64 {
  samples.sum(sample => sample.need.door_minutes) / F64(samples.size)
}

// No sensor sees the frost. This is a rule of thumb: it gathers while the coil is cold, and its
// water comes in by the door.
fn defrost_minutes(compressor_share: F64, door_minutes: F64) -> F64 {
  6.0 + 6.0 * compressor_share + 6.0 * door_minutes
}

// A refrigerator that needs more than the limit gets all that there is.
fn to_seconds(seconds: F64, limit: u16) -> u16 {
  claim result <= limit

  u16(seconds.round().to_int_clamped(0, limit))
}

// Huber's robust regression, by least squares with the weights revised on each pass.
fn fit(samples: [Sample], share_of: fn(Sample) -> F64) -> Terms {
  var coefficients = [0.0; term_count]
  for pass in 0..fitting_passes {
    var regression = Regression<term_count>()
    for sample in samples {
      row = terms_of(sample)
      share = share_of(sample)
      error = (share - predict(coefficients, row)).abs()
      weight = if pass == 0 or error <= usual_error { 1.0 } else { usual_error / error }
      regression.add(row, share, weight)
    }

    coefficients = regression.solve()
  }

  coefficients
}

fn predict(coefficients: Terms, row: Terms) -> F64 {
  var sum = 0.0
  for i, term in row { sum += coefficients[i] * term }
  sum
}

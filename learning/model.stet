// Learns how much cooling the refrigerator needs, and plans a schedule that supplies it.
//
// The model is a heat balance. Over a few hours, the cooling that was delivered equals the heat
// that came through the walls, plus the heat that came through the door and from the heater, less
// what the contents kept:
//
//   share of the time = walls + a * door minutes + b * heater's share
//     + c * fridge's warming + d * freezer's warming
//
// That's fitted to the past week, once for the compressor and once for the damper. A plan is the
// share that leaves no warming when the door gets its usual use, with the door's part of that
// spread over the hours at which it's used.
//
// The windows are long because a thermometer reads the air, which swings by the minute while the
// food barely moves. A fit to short ones mistakes the food for a leak, and plans to freeze the
// milk.
//
// An outage loses the samples. Until there are enough again, a plan comes from the saved history's
// daily averages, over which the warming is too small to matter.

must only panic explicitly

import ../board { Outputs, Temperatures }
import ./habit { rescaled, revised, weights_of }
import ./history { History, windows_per_day }
import ./regression { Regression }
import ../schedule { DoorPart, Schedule, cycle_seconds, cycles_per_round, max_defrost_seconds }

const window_length = 3h
const windows_kept = 7 * windows_per_day

// An outage loses the window that's under way. One that came every 12 or 24 hours would always lose
// the same three hours, which might have dinner in them. So the first windows after an outage are
// longer, and end just before 12 hours are up.
const long_windows = 3
const long_window_length = 4h - 2m

// About as much too warm as a defrost or a meal leaves each compartment.
const usual_excess = Temperatures { fridge: 3.0, freezer: 9.0 }

// One day isn't enough to tell a habit from a warm start or a big shop.
const windows_needed = 2 * windows_per_day

// Nothing is known about what happened between observations that are further apart than this.
const longest_gap = 1m

// A door that's open for more minutes an hour than this was left ajar, which isn't a habit to
// learn.
const most_door_minutes = 10.0

// So was one that's open for longer than this at a time. The food's warmth and the coil's frost
// then keep the compressor busy for about a day, which isn't a habit either.
const longest_opening = 5m

// A window whose share is further than this from the fit gets less weight. Otherwise Friday's pot
// of hot soup would be planned for again on Saturday.
const usual_error = 0.02
const fitting_passes = 10

// The food follows the air about this far behind, and holds most of the heat. Going by the air
// alone would put the door's cost out by a third, depending on where the windows end.
const food_lag = 1h
const food_part = 0.8

// Telling what the door costs takes as many windows as fit between two outages a day apart.
const windows_for_cost = 7

// It also takes that long with no break. If marks leave only the same few hours of each day, the
// fit matches those closely with almost any cost, and so seems sure of a wrong one.
const watch_for_cost = windows_for_cost * window_length

// A cost is only believed if its standard error is at most this. A window's share is never taken
// to be surer than `least_error`, however well it fits.
const most_cost_error = 0.05
const least_error = 0.005

type HourOfDay = Int where 0 <= it < 24

// `excess` is how much warmer than its target each compartment is. The hour is in UTC.
pub data Observation {
  excess: Temperatures,
  is_door_open: Bool,
  outputs: Outputs,
  hour: HourOfDay,
  is_defrost_owed: Bool = false,
}

// What one window showed. The door's minutes and the degrees of warming are per hour.
type Sample {
  compressor_share: F64,
  damper_share: F64,
  door_minutes: F64,
  heater_share: F64,
  warming: Temperatures,
  door_shortfall: F64 = 0.0,    // How much quieter than a whole day its hours usually are.
  is_recovering: Bool = false,  // The door was left ajar, and that isn't yet worked off.
}

const term_count = 5

type Terms = [F64; term_count]

fn terms(door_minutes: F64, heater_share: F64, warming: Temperatures) -> Terms {
  [1.0, door_minutes, heater_share, warming.fridge, warming.freezer]
}

fn Sample.terms(self) -> Terms { terms(@door_minutes, @heater_share, @warming) }

const steady = Temperatures { fridge: 0.0, freezer: 0.0 }

fn moved(from: Temperatures, toward: Temperatures, part: F64) -> Temperatures {
  Temperatures {
    fridge: from.fridge + (toward.fridge - from.fridge) * part,
    freezer: from.freezer + (toward.freezer - from.freezer) * part,
  }
}

// A window that's under way, and how long each thing has been on or open in it. The food's excess
// is an estimate.
type Window {
  first: Observation,
  latest: Observation,
  first_food: Temperatures,
  food: Temperatures,
  length: Duration = 0s,
  compressor: Duration = 0s,
  damper: Duration = 0s,
  heater: Duration = 0s,
  door: Duration = 0s,
  seen_by_hour: [Duration; 24] = [0s; 24],
  door_by_hour: [Duration; 24] = [0s; 24],  // This leaves out the time that it stood ajar.
}

fn Window.extend(edit self, observation: Observation, elapsed: Duration, is_ajar: Bool) {
  outputs = @latest.outputs
  if outputs.compressor { @compressor += elapsed }
  if outputs.compressor and outputs.damper { @damper += elapsed }
  if outputs.heater { @heater += elapsed }
  if @latest.is_door_open { @door += elapsed }
  if @latest.is_door_open and not is_ajar { @door_by_hour[@latest.hour] += elapsed }
  @seen_by_hour[@latest.hour] += elapsed
  @length += elapsed
  @latest = observation
  @food = moved(@food, observation.excess, elapsed.float_seconds() / food_lag.float_seconds())
}

fn Window.sample(self) -> Sample {
  seconds = @length.float_seconds()
  hours = seconds / 3600.0
  before = moved(@first.excess, @first_food, food_part)
  after = moved(@latest.excess, @food, food_part)
  Sample {
    compressor_share: @compressor.float_seconds() / seconds,
    damper_share: @damper.float_seconds() / seconds,
    door_minutes: @door.float_seconds() / 60.0 / hours,
    heater_share: @heater.float_seconds() / seconds,
    warming: Temperatures {
      fridge: (after.fridge - before.fridge) / hours,
      freezer: (after.freezer - before.freezer) / hours,
    },
  }
}

// The first `count` samples are in use, and the newest comes first.
pub type Model {
  samples: [Sample; windows_kept],
  count: Size,
  window: Window?,
  opening: Duration = 0s,  // How long the door has stood open, less any short breaks.
  watched: Duration = 0s,  // How long it has observed with no break.
  pub readonly history: History,
  pub readonly is_after_outage: Bool,
} where count <= windows_kept

// `saved` is the history from before an outage.
pub fn Model.new(saved: History? = none) -> Model {
  blank = Sample {
    compressor_share: 0.0,
    damper_share: 0.0,
    door_minutes: 0.0,
    heater_share: 0.0,
    warming: steady,
  }

  Model {
    samples: [blank; windows_kept],
    count: 0,
    window: none,
    history: saved else History {},
    is_after_outage: saved is not none,
  }
}

// `elapsed` is the time since the previous observation. Returns true if this one finished a window.
pub fn Model.observe(edit self, observation: Observation, elapsed: Duration) -> Bool {
  is_ajar = @opening > longest_opening
  @time_opening(observation.is_door_open, elapsed)
  length = if @is_after_outage and @count < long_windows {
    long_window_length
  } else {
    window_length
  }

  var is_finished = false, food = observation.excess
  if edit @window is some(window) and elapsed <= longest_gap {
    window.extend(observation, elapsed, is_ajar)
    @watched += elapsed
    if window.length < length { return false }
    food = window.food
    @add(copy window)
    @revise_cost()
    is_finished = true
  } else {
    @watched = 0s
  }

  @window = Window { first: observation, latest: observation, first_food: food, food }
  is_finished
}

// Call this in place of `observe` in marked time, which isn't a habit. A door that's left ajar then
// still has to be worked off afterward.
pub fn Model.pass_over(edit self, is_door_open: Bool, elapsed: Duration) {
  @time_opening(is_door_open, elapsed)
  @skip()
}

fn Model.time_opening(edit self, is_door_open: Bool, elapsed: Duration) {
  opening = if is_door_open {
    @opening + elapsed
  } else {
    max(min(@opening, longest_opening) - elapsed, 0s)
  }

  if @opening <= longest_opening < opening { @start_recovery() }
  @opening = opening
}

// Leaves the next day out of what's learned, from the window that's under way.
pub fn Model.start_recovery(edit self) { @history.windows_to_recover = windows_per_day }

// Call this in place of `observe` when there's no reading. It drops the unfinished window.
pub fn Model.skip(edit self) { @window = none }

fn Model.add(edit self, window: Window) {
  sample = window.sample()
  is_catching_up = @is_catching_up(window.first)
  @samples.copy_items(0, 1, windows_kept - 1)
  door_shortfall = @history.habit.shortfall(window.seen_by_hour)
  @samples[0] = Sample { ..sample, door_shortfall, is_recovering: @history.windows_to_recover > 0 }
  if @count < windows_kept { @count += 1 }

  @history.add_door(sample.door_minutes)
  if sample.door_minutes <= most_door_minutes {
    if not is_catching_up {
      need = @for_whole_day(
        Need {
          compressor_share: sample.compressor_share,
          damper_share: sample.damper_share,
          door_minutes: sample.door_minutes,
        },
        door_shortfall,
      )
      @history.add(need.compressor_share, need.damper_share)
    }

    for hour in 0..24 {
      @history.habit.hours[hour].add(window.seen_by_hour[hour], window.door_by_hour[hour])
    }
  }

  if @history.windows_to_recover > 0 { @history.windows_to_recover -= 1 }
}

// The shares of the time that go with so many minutes of door an hour.
type Need { compressor_share: F64, damper_share: F64, door_minutes: F64 }

fn Model.with_door(self, need: Need, door_minutes: F64) -> Need {
  cost = @history.habit.cost.believed()
  Need {
    compressor_share: rescaled(
      need.compressor_share, cost.compressor, need.door_minutes, door_minutes,
    ),
    damper_share: rescaled(need.damper_share, cost.damper, need.door_minutes, door_minutes),
    door_minutes,
  }
}

// Marks can leave out the same hours day after day. If only the nights were left, they'd be taken
// for a family that never opens the door.
fn Model.for_whole_day(self, need: Need, door_shortfall: F64) -> Need {
  @with_door(need, max(need.door_minutes + door_shortfall, 0.0))
}

// The first window after an outage may make up for lost cooling or a missed defrost, which the
// history's averages would take for a habit. That's let in if there's too little else to learn
// from.
fn Model.is_catching_up(self, first: Observation) -> Bool {
  is_warm = first.excess.fridge > usual_excess.fridge or first.excess.freezer > usual_excess.freezer
  @count == 0 and (is_warm or first.is_defrost_owed) and @history.windows >= windows_needed
}

// Returns none until it has seen enough.
pub fn Model.plan(self) -> Schedule? {
  // The history only reaches further back than the samples after an outage.
  if @history.windows > @count { @plan_from_history() } else { @plan_from_samples() }
}

fn Model.plan_from_history(self) -> Schedule? {
  if @history.windows < windows_needed { return none }
  need = Need {
    compressor_share: @history.usual_share(day => day.compressor),
    damper_share: @history.usual_share(day => day.damper),
    door_minutes: @door_minutes_by_hour().sum() / 24.0,
  }

  @schedule_for(need, @history.door_minutes())
}

fn Model.plan_from_samples(self) -> Schedule? {
  if @samples[..@count].count(sample => sample.door_minutes <= most_door_minutes) < windows_needed {
    return none
  }

  var usual = copy @samples
  usual_count = keep_usual(edit usual[..@count])
  samples = usual[..usual_count]
  door_minutes = mean_door_minutes(samples)
  goal = steady_terms(samples, door_minutes)
  need = Need {
    compressor_share: predict(fit(samples, sample => sample.compressor_share), goal),
    damper_share: predict(fit(samples, sample => sample.damper_share), goal),
    door_minutes,
  }

  shortfall = samples.sum(sample => sample.door_shortfall) / F64(samples.size)
  @schedule_for(@for_whole_day(need, shortfall), mean_door_minutes(@samples[..windows_per_day]))
}

// The costs are saved, so an outage doesn't lose them. The fewer samples there have been since, the
// less they move.
fn Model.revise_cost(edit self) {
  var usual = copy @samples
  usual_count = keep_usual(edit usual[..@count])
  if usual_count < windows_for_cost or @watched < watch_for_cost { return }

  samples = usual[..usual_count]
  weight = F64(samples.size) / F64(windows_kept)
  edit cost = @history.habit.cost
  if door_cost(samples, sample => sample.compressor_share) is some(measured) {
    cost.compressor = revised(cost.compressor, measured, weight)
  }

  if door_cost(samples, sample => sample.damper_share) is some(measured) {
    cost.damper = revised(cost.damper, measured, weight)
  }
}

// Returns none if it can't tell. The door may be used too little or too evenly, or something else
// may have changed, such as the season.
fn door_cost(samples: [Sample], share_of: fn(Sample) -> F64) -> F64? {
  coefficients = fit(samples, share_of)
  shut = predict(coefficients, steady_terms(samples, 0.0))
  mean = mean_door_minutes(samples)
  door_squares = samples.sum(sample => (sample.door_minutes - mean).powi(2))
  error_squares =
    samples.sum(sample => (share_of(sample) - predict(coefficients, sample.terms())).powi(2))
  error = max((error_squares / F64(samples.size - term_count)).sqrt(), least_error)
  if not (error <= most_cost_error * shut * door_squares.sqrt()) { return none }
  predict(coefficients, steady_terms(samples, 1.0)) / shut - 1.0
}

// The terms for that much door, with the usual defrosts and no warming.
fn steady_terms(samples: [Sample], door_minutes: F64) -> Terms {
  terms(door_minutes, samples.sum(sample => sample.heater_share) / F64(samples.size), steady)
}

fn Model.door_minutes_by_hour(self) -> [F64; 24] {
  @history.habit.door_minutes(unseen: @history.door_minutes())
}

// `lately` is the door's minutes an hour over the last day.
fn Model.schedule_for(self, usual: Need, lately: F64) -> Schedule {
  // A door that was left ajar isn't a habit, but its frost is there to be melted.
  ajar_minutes = max(lately - usual.door_minutes, 0.0)
  even = even_schedule_for(usual, ajar_minutes)
  hours = weights_of(@door_minutes_by_hour()) else return even

  // The door's part is what wouldn't be needed if it stayed shut.
  shut = even_schedule_for(@with_door(usual, 0.0), ajar_minutes)
  door = DoorPart {
    compressor_seconds: even.compressor_seconds.saturating_sub(shut.compressor_seconds),
    damper_seconds: even.damper_seconds.saturating_sub(shut.damper_seconds),
    defrost_seconds: even.defrost_seconds.saturating_sub(shut.defrost_seconds),
    hours,
  }

  Schedule { ..even, door }
}

fn even_schedule_for(need: Need, ajar_minutes: F64) -> Schedule {
  // The defrost cycle does no cooling, so the others make up for it.
  stretched_cycle = F64(cycle_seconds * cycles_per_round) / F64(cycles_per_round - 1)
  compressor_seconds = to_seconds(need.compressor_share * stretched_cycle, cycle_seconds)
  Schedule {
    compressor_seconds,
    damper_seconds: to_seconds(need.damper_share * stretched_cycle, compressor_seconds),
    defrost_seconds: to_seconds(
      60.0 * defrost_minutes(need.compressor_share, need.door_minutes + ajar_minutes),
      max_defrost_seconds,
    ),
  }
}

// Moves the samples that are to be learned from to the front, and returns how many there are.
fn keep_usual(edit samples: [Sample]) -> Size {
  claim result <= samples.size

  count = keep(edit samples, sample => sample.door_minutes <= most_door_minutes)

  // If that would leave less than a day, long openings are this family's habit.
  if samples[..count].count(sample => not sample.is_recovering) < windows_per_day { return count }
  keep(edit samples[..count], sample => not sample.is_recovering)
}

// Moves the samples that are wanted to the front, and returns how many there are.
fn keep(edit samples: [Sample], is_wanted: fn(Sample) -> Bool) -> Size {
  claim result <= samples.size

  var count = 0
  for index in 0..samples.size {
    if not is_wanted(samples[index]) { continue }
    samples[count] = samples[index]
    count += 1
  }

  count
}

fn mean_door_minutes(samples: [Sample]) -> F64 {
  samples.sum(sample => sample.door_minutes) / F64(samples.size)
}

// No sensor sees the frost. This is a rule of thumb: it gathers while the coil is cold, and its
// water comes in by the door.
fn defrost_minutes(compressor_share: F64, door_minutes: F64) -> F64 {
  6.0 + 6.0 * compressor_share + 6.0 * door_minutes
}

// A refrigerator that needs more than the limit gets all that there is.
fn to_seconds(seconds: F64, limit: u16) -> u16 {
  claim result <= limit

  u16(seconds.round().to_int_clamped(0, limit))
}

// Huber's robust regression, by least squares with the weights revised on each pass.
fn fit(samples: [Sample], share_of: fn(Sample) -> F64) -> Terms {
  var coefficients = [0.0; term_count]
  for pass in 0..fitting_passes {
    var regression = Regression<term_count>()
    for sample in samples {
      row = sample.terms()
      share = share_of(sample)
      error = (share - predict(coefficients, row)).abs()
      weight = if pass == 0 or error <= usual_error { 1.0 } else { usual_error / error }
      regression.add(row, share, weight)
    }

    coefficients = regression.solve()
  }

  coefficients
}

fn predict(coefficients: Terms, row: Terms) -> F64 {
  var sum = 0.0
  for i, term in row { sum += coefficients[i] * term }
  sum
}

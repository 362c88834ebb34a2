// Learns how much cooling the refrigerator needs. This is the driver's way in to this folder.
//
// It cuts what it observes into windows (window.stet), and each one gives a sample. The past week's
// are kept until an outage (samples.stet), and a summary is saved (history.stet). A schedule is
// planned from those (planner.stet).

must only panic explicitly

import ../board { Temperatures }
import ../schedule { Schedule }
import ./history { History }
import ./opening { Opening }
import ./planner { windows_needed }
import ./samples { Samples }
import ./window { Observation, Window, window_length }

// An outage loses the window that's under way. One that came every 12 or 24 hours would always lose
// the same three hours, which might have dinner in them. So the first windows after an outage are
// longer, and end just before 12 hours are up.
const long_windows = 3
const long_window_length = 4h - 2m

// About as much too warm as a defrost or a meal leaves each compartment.
const usual_excess = Temperatures { fridge: 3.0, freezer: 9.0 }

// Nothing is known about what happened between observations that are further apart than this.
const longest_gap = 1m

pub type Model {
  samples: Samples = Samples(),
  window: Window? = none,
  opening: Opening = Opening(),
  watched: Duration = 0s,  // How long it has observed with no break.
  pub readonly history: History,
  has_run_before: Bool,  // It started from a saved history, so its first windows follow an outage.
}

// `saved` is the history from before an outage.
pub fn Model.new(saved: History? = none) -> Model {
  Model { history: saved else History {}, has_run_before: saved is not none }
}

// `elapsed` is the time since the previous observation. Returns true if this one finished a window.
pub fn Model.observe(edit self, observation: Observation, elapsed: Duration) -> Bool {
  is_ajar = @opening.is_ajar()
  if @opening.advance(observation.is_door_open, elapsed) { @start_recovery() }
  length = if @has_run_before and @samples.size < long_windows {
    long_window_length
  } else {
    window_length
  }

  var is_finished = false, food = observation.excess
  if edit @window is some(window) and elapsed <= longest_gap {
    window.extend(observation, elapsed, is_ajar)
    @watched += elapsed
    if window.length < length { return false }
    food = window.food
    @add(copy window)
    is_finished = true
  } else {
    @watched = 0s
  }

  @window = Window(observation, food)
  is_finished
}

// Call this in place of `observe` in marked time, which isn't a habit. A door that's left ajar then
// still has to be worked off afterward.
pub fn Model.pass_over(edit self, is_door_open: Bool, elapsed: Duration) {
  if @opening.advance(is_door_open, elapsed) { @start_recovery() }
  @skip()
}

// Leaves the next day out of what's learned, from the window that's under way.
pub fn Model.start_recovery(edit self) { @history.start_recovery() }

// Call this in place of `observe` when there's no reading. It drops the unfinished window.
pub fn Model.skip(edit self) { @window = none }

fn Model.add(edit self, window: Window) {
  sample = @history.sample_of(window)
  @history.add_window(window, sample, @is_catching_up(window.first))
  @samples.add(sample)
  @history.revise_cost(@samples, @watched)
}

// The first window after an outage may make up for lost cooling or a missed defrost, which the
// history's averages would take for a habit. That's let in if there's too little else to learn
// from.
fn Model.is_catching_up(self, first: Observation) -> Bool {
  is_warm = first.excess.fridge > usual_excess.fridge or first.excess.freezer > usual_excess.freezer
  @samples.size == 0 and (is_warm or first.is_defrost_owed) and @history.windows >= windows_needed
}

// Returns none until it has seen enough.
pub fn Model.plan(self) -> Schedule? { planner.plan(@samples, @history) }

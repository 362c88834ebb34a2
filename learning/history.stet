// What learning keeps through an outage. That's each day's averages, and the door's hours and cost.
//
// A day is eight windows, whenever they were.

must only panic explicitly

import ./door_cost { DoorCost }
import ./habit { Habit }
import ./samples { Samples }
import ./window { Sample, Window, windows_per_day }

pub const days_kept = 5

// A share of the time is kept in 255ths, and the door's minutes per hour in hundredths.
const share_steps = 255.0
const door_steps = 100.0

// How far a day's share may be from the median, in those steps, and still count in full.
const usual_spread = 8

pub data Day { compressor: u8 = 0, damper: u8 = 0, is_recovering: Bool = false }

pub data History {
  // The first is under way, and the rest are whole, with the newest first.
  days: [Day; days_kept + 1] = [Day {}; days_kept + 1],
  // How many windows are in those days.
  windows: u8 = 0,
  // The door's use over about the last day.
  door: u8 = 0,
  // How many more windows it takes to work off a door that was left ajar.
  windows_to_recover: u8 = 0,
  habit: Habit = Habit {},
  cost: DoorCost = DoorCost {},
} where windows < (days_kept + 1) * windows_per_day

// Leaves out the window that's under way, and the rest of a day's worth.
pub fn History.start_recovery(edit self) { @windows_to_recover = windows_per_day }

fn History.is_recovering(self) -> Bool { @windows_to_recover > 0 }

// What a window showed, in the light of those before it. Call this before adding it.
pub fn History.sample_of(self, window: Window) -> Sample {
  door_shortfall = @habit.shortfall(window.seen_by_hour)
  Sample { ..window.sample(), door_shortfall, is_recovering: @is_recovering() }
}

// A window that `is_catching_up` after an outage shows the door's use, but not the usual cooling.
pub fn History.add_window(edit self, window: Window, sample: Sample, is_catching_up: Bool) {
  @add_door(sample.need.door_minutes)
  if sample.has_usual_door() {
    if not is_catching_up {
      need = @cost.need_for_whole_day(sample.need, sample.door_shortfall)
      @add(need.compressor_share, need.damper_share)
    }

    @habit.add(window.seen_by_hour, window.door_by_hour)
  }

  if @is_recovering() { @windows_to_recover -= 1 }
}

fn History.add(edit self, compressor_share: F64, damper_share: F64) {
  count = Int(@windows) % windows_per_day + 1
  day = @days[0]
  @days[0] = Day {
    compressor: averaged(day.compressor, compressor_share * share_steps, count),
    damper: averaged(day.damper, damper_share * share_steps, count),
    is_recovering: day.is_recovering or @is_recovering(),
  }

  if count < windows_per_day {
    @windows += 1
    return
  }

  @days.copy_items(0, 1, days_kept)
  @days[0] = Day {}
  @windows = min(@windows + 1, days_kept * windows_per_day)
}

fn History.add_door(edit self, minutes: F64) {
  @door = averaged(@door, minutes * door_steps, windows_per_day)
}

// `watched` is how long learning has had no break.
pub fn History.revise_cost(edit self, samples: Samples, watched: Duration) {
  @cost.revise(samples, watched)
}

pub fn History.door_minutes(self) -> F64 { F64(@door) / door_steps }

// An hour that has never been seen counts as an average one.
pub fn History.door_minutes_by_hour(self) -> [F64; 24] {
  @habit.door_minutes(unseen: @door_minutes())
}

// Moves a mean to take in a value as one of `count`. It stops at what a byte holds.
fn averaged(mean: u8, value: F64, count: Int) -> u8 {
  u8((F64(mean) + (value - F64(mean)) / F64(count)).round().to_int_clamped(0, 255))
}

// The mean of the whole days, leaving out any that were recovering unless they all were. A day
// that's far from the median counts as if it were nearer, since it may have had a warm start or a
// pot of hot soup in it.
pub fn History.usual_share(self, share_of: fn(Day) -> u8) -> F64 {
  require @windows >= windows_per_day

  days = @days[1..1 + Int(@windows) / windows_per_day]
  is_habit = days.all(day => day.is_recovering)
  var shares = [u8(0); days_kept], count = 0
  for day in days {
    if day.is_recovering and not is_habit { continue }
    shares[count] = share_of(day)
    count += 1
  }

  median = Int(lower_median(shares[..count]))
  var total = 0.0
  for share in shares[..count] {
    total += F64(Int(share).clamp(median - usual_spread, median + usual_spread))
  }

  total / F64(count) / share_steps
}

// It's the lower one because accidents add to the load. Sorting would use the heap.
fn lower_median(values: [u8]) -> u8 {
  var median = u8(255)
  for value in values {
    if 2 * values.count(other => other <= value) >= values.size { median = min(median, value) }
  }

  median
}

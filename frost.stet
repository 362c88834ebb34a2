// The extra defrosts that are owed after the door has been open for hours, or after an outage.
// Nothing senses the ice, so this goes by the door, the warmth that a period leaves, and the time.

must not panic

import ./board { Outputs, Temperatures }
import ./schedule { Position, max_defrost_seconds }

const most_owed = 12

// How long after a regular defrost's start an extra one may start.
const extra_defrost_starts = [2h, 4h, 6h, 8h, 10h]

// If the power comes back less than this after a regular defrost's start, it counts as missed.
const soon_after_defrost = 4h

// The regular defrosts keep up with a door that's shut for about this many times as long as it's
// open.
const shut_per_open = 10

// More than a meal or a defrost leaves either compartment too warm by.
const iced_excess = Temperatures { fridge: 5.0, freezer: 11.0 }

pub type Frost {
  // The door's open time that isn't yet owed a defrost, or left to the regular ones. It's one of
  // three timers on the door, which `Driver` compares.
  open_time: Duration = 0s,
  // It's none if the last tick didn't read the door.
  was_door_open: Bool? = none,
  // This includes a defrost that's under way.
  pub readonly owed: Size = 0,
  pub readonly is_defrosting: Bool = false,
  // Some of what's owed is for the door's ice, and not just for a defrost that was missed.
  pub readonly is_iced: Bool = false,
  // The next tick is the first since an outage.
  is_outage_check_due: Bool,
  // The thermometers haven't been read since a period.
  is_period_check_due: Bool = false,
}
  claim @owed <= 12 and (@owed > 0 or not @is_defrosting)

// A refrigerator that hasn't run before can't have missed a defrost.
pub fn Frost.new(has_run_before: Bool) -> Frost { Frost { is_outage_check_due: has_run_before } }

// Call this at every tick. `is_door_open` is none in every mode but the ordinary one, and `excess`
// is none unless this tick read the thermometers.
pub fn Frost.advance(
  edit self,
  is_period: Bool,
  is_door_open: Bool?,
  excess: Temperatures?,
  position: Position,
  elapsed: Duration,
) {
  proved require elapsed >= 0s

  // The two guesses could come in either order. The rest could not: a defrost that ends at this
  // tick counts toward what they owe, and makes room under the limit for what the door does.
  // Starting comes last, so that a defrost can start at the tick that first owes it.
  is_new_cycle = position.into_cycle() < elapsed
  @check_after_outage(position)
  @check_after_period(is_period, excess)
  if is_new_cycle or is_door_open is none { @end_defrost() }
  @time_door(is_door_open, elapsed)
  if is_new_cycle and is_door_open is not none { @start_defrost(position) }
}

// Nothing says how long an outage lasted, so if a regular defrost was due not long ago, the guess
// is that it was missed.
fn Frost.check_after_outage(edit self, position: Position) {
  claim @owed == old @owed or (old @is_outage_check_due and @owed == 1)

  if not @is_outage_check_due { return }
  if position.since_defrost() < soon_after_defrost { @owed = max(@owed, 1) }
  @is_outage_check_due = false
}

// A period hides the door, so if one ends too warm, the guess is that the door stood open in it.
fn Frost.check_after_period(edit self, is_period: Bool, excess: Temperatures?) {
  claim @owed == old @owed or (old @is_period_check_due and excess is not none and @owed == 12)

  some(Temperatures { fridge, freezer }) = excess else {
    if is_period { @is_period_check_due = true }
    return
  }

  is_warm = fridge > iced_excess.fridge or freezer > iced_excess.freezer
  if @is_period_check_due and is_warm { (@owed, @is_iced) = (most_owed, true) }
  @is_period_check_due = false
}

// A defrost counts as done even if it's cut short.
fn Frost.end_defrost(edit self) {
  claim @owed <= old @owed and not @is_defrosting

  if not @is_defrosting { return }
  @is_defrosting = false
  @owed -= 1
  if @owed == 0 { @is_iced = false }
}

fn Frost.time_door(edit self, is_door_open: Bool?, elapsed: Duration) {
  proved require elapsed >= 0s

  // Only a shut door with over an hour of open time adds to what's owed, by at most one an hour.
  spec open_for = old @open_time + if old @was_door_open == true { elapsed } else { 0s }
  claim if @owed > old @owed {
    is_door_open == false and open_for > 1h and @owed - old @owed <= open_for / 1h
  }

  if @was_door_open == true { @open_time += elapsed }
  if @was_door_open == false { @open_time = max(@open_time - elapsed / shut_per_open, 0s) }
  @was_door_open = is_door_open

  if is_door_open == false and @open_time > 1h {
    @owed = min(@owed + @open_time / 1h, most_owed)
    @open_time %= 1h
    @is_iced = true
  }
}

fn Frost.start_defrost(edit self, position: Position) {
  claim @owed == old @owed

  cycle_start = position.since_defrost() - position.into_cycle()
  if @owed > 0 and extra_defrost_starts.has(cycle_start) { @is_defrosting = true }
}

// Returns none unless an extra defrost has this cycle. It's as long as a defrost can be.
pub fn Frost.outputs(self, position: Position) -> Outputs? {
  if not @is_defrosting { return none }
  Outputs { heater: position.into_cycle() < max_defrost_seconds * 1s }
}

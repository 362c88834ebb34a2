// The extra defrosts that are owed after the door has stood open for hours. Nothing senses the ice,
// so this goes by the door, or by the warmth that a period leaves.

must not panic

import ./board { Outputs, Temperatures }
import ./schedule { Position, max_defrost_seconds }

const most_owed = 12

// More than a meal or a defrost leaves either compartment too warm by.
const iced_excess = Temperatures { fridge: 5.0, freezer: 11.0 }

pub type Frost {
  // How long the door has stood open, leaving out any time in which it wasn't read.
  pub readonly opening: Duration = 0s,
  pub readonly was_seen_open: Bool = false,
  // This includes a defrost that's under way.
  pub readonly owed: Size = 0,
  pub readonly is_defrosting: Bool = false,
  // The thermometers haven't been read since a period.
  pub readonly is_check_due: Bool = false,
}
  claim @owed <= 12 and (@owed > 0 or not @is_defrosting)

pub fn Frost.new() -> Frost { Frost {} }

// Call this at every tick. A period hides the door, so if one ends too warm, the guess is that the
// door stood open in it. `excess` is none unless this tick read the thermometers.
pub fn Frost.check_after_period(edit self, is_period: Bool, excess: Temperatures?) {
  claim @owed == old @owed or (old @is_check_due and excess is not none and @owed == 12)

  some(Temperatures { fridge, freezer }) = excess else {
    if is_period { @is_check_due = true }
    return
  }

  is_iced = fridge > iced_excess.fridge or freezer > iced_excess.freezer
  if @is_check_due and is_iced { @owed = most_owed }
  @is_check_due = false
}

// Call this at every tick. `is_door_open` is none in every mode but the ordinary one.
pub fn Frost.advance(edit self, is_door_open: Bool?, position: Position, elapsed: Duration) {
  // Only a door that shuts after over an hour adds to what's owed, by at most one for each hour.
  spec open_for = old @opening + if old @was_seen_open { elapsed } else { 0s }
  claim if @owed > old @owed {
    is_door_open == false and open_for > 1h and @owed - old @owed <= open_for / 1h
  }

  if @was_seen_open { @opening += elapsed }
  @was_seen_open = is_door_open == true

  is_new_cycle = position.into_cycle() < elapsed
  if @is_defrosting and (is_new_cycle or is_door_open is none) {
    @is_defrosting = false
    @owed -= 1
  }

  is_open = is_door_open else return
  if not is_open {
    if @opening > 1h { @owed = min(@owed + @opening / 1h, most_owed) }
    @opening = 0s
  }

  if @owed > 0 and is_new_cycle and position.is_extra_defrost_cycle() { @is_defrosting = true }
}

// Returns none unless an extra defrost has this cycle. It's as long as a defrost can be.
pub fn Frost.outputs(self, position: Position) -> Outputs? {
  if not @is_defrosting { return none }
  Outputs { heater: position.into_cycle() < max_defrost_seconds * 1s }
}

// Sounds when the door has been left open.

must not panic

pub type BuzzerDelay = Duration where 30s <= it <= 30m

pub type Buzzer {
  // How long every tick has found the door open. It's none if the latest one didn't.
  pub readonly opening: Duration? = none,
  pub readonly is_sounding: Bool = false,
}

pub fn Buzzer.new() -> Buzzer { Buzzer {} }

// Call this at every tick. `is_door_open` is none in every mode but the ordinary one.
pub fn Buzzer.advance(edit self, is_door_open: Bool?, elapsed: Duration, delay: BuzzerDelay?) {
  // A door that wasn't read may have been shut meanwhile, so that ends an opening too.
  @opening = match (is_door_open, @opening) {
    (some(true), some(so_far)) => so_far + elapsed
    (some(true), none) => 0s
    else => none
  }

  @is_sounding = @opening is some(opening) and delay is some(limit) and opening >= limit
}

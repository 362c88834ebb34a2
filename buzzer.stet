// Sounds when the door has been left open.

must not panic

pub type BuzzerDelay = Duration where 30s <= it <= 30m

const hush_length = 10m

// It's `just_hushed` until the next tick, which the hush is counted from.
pub type Sound = off | on | just_hushed | hushed_for(Duration)

pub type Buzzer {
  // How long every tick has found the door open. It's none if the latest one didn't. It's one of
  // three timers on the door, which `Driver` compares.
  pub readonly opening: Duration? = none,
  pub readonly sound: Sound = :off,
}

pub fn Buzzer.new() -> Buzzer { Buzzer {} }

pub fn Buzzer.hush(edit self) {
  if @sound is :on { @sound = :just_hushed }
}

// Call this at every tick. `is_door_open` is none in every mode but the ordinary one.
pub fn Buzzer.advance(edit self, is_door_open: Bool?, elapsed: Duration, delay: BuzzerDelay?) {
  // A door that wasn't read may have been shut meanwhile, so that ends an opening too.
  @opening = match (is_door_open, @opening) {
    (some(true), some(so_far)) => so_far + elapsed
    (some(true), none) => 0s
    else => none
  }

  is_due = @opening is some(opening) and delay is some(limit) and opening >= limit
  @sound = match @sound {
    _ if is_door_open == false => :off
    :just_hushed => :hushed_for(0s)
    :hushed_for(so_far) if so_far + elapsed < hush_length => :hushed_for(so_far + elapsed)
    else => if is_due { :on } else { :off }
  }
}

// Tells a door that was left ajar from one that's just being used.

must not panic

// A door that's open for longer than this at a time was left ajar. The food's warmth and the coil's
// frost then keep the compressor busy for about a day, which isn't a habit to learn.
const longest_opening = 5m

// How long the door has stood open, less any short breaks. It's one of three timers on the door,
// which `Driver` compares.
pub type Opening { length: Duration }

pub fn Opening.new() -> Opening { Opening { length: 0s } }

pub fn Opening.is_ajar(self) -> Bool { @length > longest_opening }

// Returns true if the door has just come to count as ajar.
pub fn Opening.advance(edit self, is_door_open: Bool, elapsed: Duration) -> Bool {
  was_ajar = @is_ajar()
  if is_door_open {
    @length += elapsed
  } else {
    // A break takes only its own length off, so shutting the door for a moment doesn't hide a long
    // opening. But it counts down from the limit at most, so that five minutes end any opening.
    // Otherwise hours of ordinary use would count as ajar after a long one.
    @length = max(min(@length, longest_opening) - elapsed, 0s)
  }

  @is_ajar() and not was_ajar
}

// At what hours the family uses the door.

must only panic explicitly

import ../schedule { weight_per_day }

// An hour's average takes in each new day as one of this many.
const days_averaged = 4

// The door's minutes are kept in thousandths.
const door_steps = 1000.0

// How long the door is open in one hour of the day, and how many minutes that's the average of.
pub data Hour { door: u16 = 0, minutes_seen: u8 = 0 }

// The hours are in UTC.
pub data Habit { hours: [Hour; 24] = [Hour {}; 24] }

// Takes in how long each hour of the day was `seen`, and how long the door was `open` in it.
pub fn Habit.add(edit self, seen: [Duration; 24], open: [Duration; 24]) {
  for hour in 0..24 { @hours[hour].add(seen[hour], open[hour]) }
}

// Takes in a time `seen`, within one hour of the day, during which the door was `open` this long.
fn Hour.add(edit self, seen: Duration, open: Duration) {
  if seen <= 0s { return }
  minutes = seen.float_seconds() / 60.0
  total = min(F64(@minutes_seen) + minutes, max(F64(60 * days_averaged), minutes))
  door = F64(@door) + (open.float_seconds() * door_steps - F64(@door) * minutes) / total
  @door = u16(door.round().to_int_clamped(0, 0xffff))
  @minutes_seen = u8(total.round().to_int_clamped(0, 0xff))
}

// The door's minutes in each hour. One that hasn't been seen is taken to have `unseen`.
pub fn Habit.door_minutes(self, unseen: F64) -> [F64; 24] {
  var minutes = [unseen; 24]
  for index, hour in @hours {
    if hour.minutes_seen > 0 { minutes[index] = F64(hour.door) / door_steps }
  }

  minutes
}

// How many fewer minutes an hour the door usually has in the time that was `seen`, by hour, than in
// a whole day. It's 0 until every hour is known.
pub fn Habit.shortfall(self, seen: [Duration; 24]) -> F64 {
  if @hours.any(hour => hour.minutes_seen == 0) { return 0.0 }

  minutes = @door_minutes(unseen: 0.0)
  var total = 0.0, seconds = 0.0
  for hour in 0..24 {
    total += minutes[hour] * seen[hour].float_seconds()
    seconds += seen[hour].float_seconds()
  }

  minutes.sum() / 24.0 - total / seconds
}

// Shares out a schedule's weights among the hours, or returns none if the door is never used. It's
// the running total that's rounded, so that they add up.
pub fn weights_of(door_minutes: [F64; 24]) -> [u8; 24]? {
  total = door_minutes.sum()
  if not (total > 0.0) { return none }

  var weights = [u8(0); 24], minutes = 0.0, given = 0
  for index in 0..24 {
    minutes += door_minutes[index]
    due = (minutes / total * F64(weight_per_day)).round().to_int_clamped(given, weight_per_day)
    weights[index] = u8(due - given)
    given = due
  }

  weights
}

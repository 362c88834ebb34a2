import ../board { Outputs }
import ../schedule { DoorPart }
import ./door_cost { DoorCost }
import ./window { steady }

// Observes `length` more of a steady refrigerator, once a minute. Each hour begins with the given
// minutes of cooling, and of an open door.
fn Model.watch(edit self, length: Duration, cooling_minutes: Int = 20, door_minutes: Int = 0) {
  for minute in 0..length / 1m {
    outputs = Outputs { compressor: minute % 60 < cooling_minutes }
    is_door_open = minute % 60 < door_minutes
    _ = @observe(Observation { excess: steady, is_door_open, outputs, hour: minute / 60 % 24 }, 1m)
  }
}

const idle = Observation { excess: steady, is_door_open: false, outputs: Outputs {}, hour: 0 }

fn started() -> Model {
  var model = Model()
  _ = model.observe(idle, 0s)
  model
}

test "a plan supplies the cooling that was used, and makes up for the defrost cycle" {
  var model = started()
  model.watch(48h, cooling_minutes: 23)
  expect model.plan()?.compressor_seconds == 12 * 60
}

test "a window is left out if ticks were over a minute apart, or a reading was missed" {
  var model = started()
  model.watch(48h - 1m)
  expect model.plan() is none
  (elapsed, is_skipped) = each((1m, false), (61s, false), (1m, true))
  if is_skipped { model.skip() }
  is_kept = elapsed == 1m and not is_skipped
  expect model.observe(idle, elapsed) == is_kept and (model.plan() is not none) == is_kept
}

test "a window is left out if the door was open for over 30 minutes" {
  var model = started()
  door_minutes = each(10, 11)
  model.watch(45h)
  model.watch(3h, door_minutes: door_minutes)
  expect (model.plan() is not none) == (door_minutes == 10)
}

test "an opening of over five minutes leaves out a day, unless they're all like that" {
  (door_minutes, hours, is_left_out) = each((5, 24, false), (6, 3, true), (6, 48, false))
  var model = started()
  model.watch(48h - hours * 1h, cooling_minutes: 23)
  model.watch(hours * 1h, cooling_minutes: 46, door_minutes: door_minutes)
  expect model.plan() is some(plan) and (plan.compressor_seconds == 12 * 60) == is_left_out
}

test "learning goes on after the day that a long opening leaves out" {
  var model = started()
  model.watch(3h, door_minutes: 6)
  model.watch(21h, cooling_minutes: 46)
  model.watch(24h, cooling_minutes: 23)
  expect model.plan()?.compressor_seconds == 12 * 60
}

test "it remembers seven ordinary days" {
  var model = started()
  model.watch(48h)

  // The door is ajar for all of these, so only the first two days count.
  model.watch(5 * 24h, door_minutes: 60)
  expect model.plan() is not none
  model.watch(3h, door_minutes: 60)
  expect model.plan() is none
}

fn Model.after_outage(self) -> Model {
  var model = Model(@history)
  _ = model.observe(idle, 0s)
  model
}

test "the time on both sides of an outage counts, and the first three windows after it are longer" {
  var model = started()
  model.watch(36h, cooling_minutes: 23)
  model = model.after_outage()
  model.watch(3 * 238m + 3h - 1m, cooling_minutes: 23)
  expect model.plan() is none
  _ = model.observe(idle, 1m)
  expect model.plan() is some(plan) and (Int(plan.compressor_seconds) - 12 * 60).abs() < 10
}

test "the day after a long opening is left out even if there's an outage in it" {
  var model = started()
  model.watch(45h, cooling_minutes: 23)
  model.watch(3h, cooling_minutes: 46, door_minutes: 6)
  model = model.after_outage()
  model.watch(27h, cooling_minutes: 46)
  expect model.plan() is some(plan) and (Int(plan.compressor_seconds) - 12 * 60).abs() < 10
}

// Each hour takes 20 minutes of the compressor and 10 of the damper. From 06:00 to 18:00 the door
// is open for `door_seconds` an hour, and each second of that adds `per_second` to both.
fn Model.watch_days(edit self, days: Int, door_seconds: Int, per_second: Int = 10) {
  for second in 0..days * 86_400 by 5 {
    (hour, into_hour) = (second / 3600 % 24, second % 3600)
    open = if 6 <= hour < 18 { door_seconds } else { 0 }
    outputs = Outputs {
      compressor: into_hour < 1200 + per_second * open,
      damper: into_hour < 600 + per_second * open,
    }

    _ = @observe(Observation { excess: steady, is_door_open: into_hour < open, outputs, hour }, 5s)
  }
}

fn is_near(cost: DoorCost, compressor: Int, damper: Int, within: Int) -> Bool {
  (Int(cost.compressor) - compressor).abs() <= within
    and (Int(cost.damper) - damper).abs() <= within
}

test "it learns what the door costs, and plans it for the door's hours" {
  var model = started()
  per_second = each(3, 4)
  model.watch_days(3, door_seconds: 60, per_second: per_second)
  expect is_near(model.history.cost, 50 * per_second, 100 * per_second, 10)
  door = model.plan()?.door else panic("it has had two days")

  // That's 45 or 60 s a cycle on average, and a 23rd more for the defrosts.
  for seconds in [door.compressor_seconds, door.damper_seconds] {
    expect (Int(seconds) - 15 * per_second * 24 / 23).abs() <= 2
  }

  for hour, weight in door.hours {
    expect if 6 <= hour < 18 { weight is 19 | 20 } else { weight == 0 }
  }
}

test "a cost that's far from the rule of thumb is measured, but isn't planned for" {
  var model = started()
  model.watch_days(3, door_seconds: 60)
  expect is_near(model.history.cost, 500, 1000, 10)
  plan = model.plan() else panic("it has had two days")

  // With half a minute an hour, the rule of thumb gives the door 3/43 and 1/6 of the time.
  expect (Int(plan.door.compressor_seconds) - Int(plan.compressor_seconds) * 3 / 43).abs() <= 2
  expect (Int(plan.door.damper_seconds) - Int(plan.damper_seconds) / 6).abs() <= 2
}

test "the door's cost is kept through an outage, and is learned even with one every day" {
  var model = started()
  for _ in 0..28 {
    model.watch_days(1, door_seconds: 60)
    model = model.after_outage()
  }

  expect is_near(model.history.cost, 500, 1000, 30)
}

test "with too little of the door to tell, it keeps to the rule of thumb" {
  var model = started()
  (days, door_seconds, is_enough) = each((7, 0, false), (3, 5, false), (3, 15, true))
  model.watch_days(days, door_seconds)
  expect (model.history.cost == DoorCost { compressor: 150, damper: 400 }) == not is_enough
}

test "the door's cost isn't measured until it has watched for 21 hours with no break" {
  var model = started()
  for _ in 0..7 {
    model.watch(10h)
    model.watch(10h, cooling_minutes: 30, door_minutes: 1)
    model.skip()
  }

  (length, is_measured) = each((21h, false), (21h + 1m, true))
  model.watch(length, cooling_minutes: 30, door_minutes: 1)
  expect (model.history.cost != DoorCost {}) == is_measured
}

test "a change of season isn't taken for the door's cost" {
  var model = started()
  model.watch_days(3, door_seconds: 60)
  model.watch(each(3h, 12h, 24h), cooling_minutes: 50, door_minutes: each(0, 1))
  expect is_near(model.history.cost, 500, 1000, 20)
}

test "the rule of thumb stands if the door is used the same at every hour" {
  var model = started()
  model.watch(7 * 24h, cooling_minutes: 23, door_minutes: 2)
  expect model.plan()?.door.compressor_seconds == u16(720 - 554)
}

test "if the door is never opened, the schedule is even" {
  var model = started()
  model.watch(48h)
  expect model.plan()?.door == DoorPart {}
}

test "only the first five minutes of an opening count toward the door's hours" {
  var model = started()
  model.watch(1h, door_minutes: 25)
  for _ in 0..120 { _ = model.observe(Observation { ..idle, hour: 1 }, 1m) }
  expect model.history.habit.hours[0].door is 4900..=5000
}

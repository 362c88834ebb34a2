// Observes `length` more of a steady refrigerator, once a minute. Each hour begins with the given
// minutes of cooling, and of an open door.
fn Model.watch(edit self, length: Duration, cooling_minutes: Int = 20, door_minutes: Int = 0) {
  for minute in 0..length / 1m {
    outputs = Outputs { compressor: minute % 60 < cooling_minutes }
    is_door_open = minute % 60 < door_minutes
    _ = @observe(Observation { excess: steady, is_door_open, outputs, hour: minute / 60 % 24 }, 1m)
  }
}

const idle = Observation { excess: steady, is_door_open: false, outputs: Outputs {}, hour: 0 }

fn started() -> Model {
  var model = Model()
  _ = model.observe(idle, 0s)
  model
}

test "a plan supplies the cooling that was used, and makes up for the defrost cycle" {
  var model = started()
  model.watch(48h, cooling_minutes: 23)
  expect model.plan()?.compressor_seconds == 12 * 60
}

test "a stretch is left out if ticks were over a minute apart, or a reading was missed" {
  var model = started()
  model.watch(48h - 1m)
  expect model.plan() is none
  (elapsed, is_skipped) = each((1m, false), (61s, false), (1m, true))
  if is_skipped { model.skip() }
  is_kept = elapsed == 1m and not is_skipped
  expect model.observe(idle, elapsed) == is_kept and (model.plan() is not none) == is_kept
}

test "a stretch is left out if the door was open for over 30 minutes" {
  var model = started()
  door_minutes = each(10, 11)
  model.watch(45h)
  model.watch(3h, door_minutes: door_minutes)
  expect (model.plan() is not none) == (door_minutes == 10)
}

test "an opening of over five minutes leaves out a day, unless they're all like that" {
  (door_minutes, hours, is_left_out) = each((5, 24, false), (6, 3, true), (6, 48, false))
  var model = started()
  model.watch(48h - hours * 1h, cooling_minutes: 23)
  model.watch(hours * 1h, cooling_minutes: 46, door_minutes: door_minutes)
  expect model.plan() is some(plan) and (plan.compressor_seconds == 12 * 60) == is_left_out
}

test "learning goes on after that day" {
  var model = started()
  model.watch(3h, door_minutes: 6)
  model.watch(21h, cooling_minutes: 46)
  model.watch(24h, cooling_minutes: 23)
  expect model.plan()?.compressor_seconds == 12 * 60
}

test "it remembers seven ordinary days" {
  var model = started()
  model.watch(48h)

  // The door is ajar for all of these, so only the first two days count.
  model.watch(5 * 24h, door_minutes: 60)
  expect model.plan() is not none
  model.watch(3h, door_minutes: 60)
  expect model.plan() is none
}

fn Model.after_outage(self) -> Model {
  var model = Model(@history)
  _ = model.observe(idle, 0s)
  model
}

test "the time on both sides of an outage counts, and the first three stretches after it are longer" {
  var model = started()
  model.watch(36h, cooling_minutes: 23)
  model = model.after_outage()
  model.watch(3 * 238m + 3h - 1m, cooling_minutes: 23)
  expect model.plan() is none
  _ = model.observe(idle, 1m)
  expect model.plan() is some(plan) and (Int(plan.compressor_seconds) - 12 * 60).abs() < 10
}

test "the day after a long opening is left out even if there's an outage in it" {
  var model = started()
  model.watch(45h, cooling_minutes: 23)
  model.watch(3h, cooling_minutes: 46, door_minutes: 6)
  model = model.after_outage()
  model.watch(27h, cooling_minutes: 46)
  expect model.plan() is some(plan) and (Int(plan.compressor_seconds) - 12 * 60).abs() < 10
}

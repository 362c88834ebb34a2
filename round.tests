import random

import ./schedule { DoorPart, round_seconds }

const sample = Schedule { compressor_seconds: 720, damper_seconds: 240, defrost_seconds: 900 }

fn Round.outputs_at(edit self, now: Moment) -> Outputs {
  @advance(Position.at(now), 12h, now, none)
  @outputs(Position.at(now))
}

fn outputs_at(since_1970: Duration) -> Outputs {
  var round = Round(sample, 5m)
  round.outputs_at(Moment.epoch() + since_1970)
}

test "each output switches at its time" {
  expect outputs_at(0s) == Outputs { compressor: true, damper: true }
  expect outputs_at(4m - 1us) == Outputs { compressor: true, damper: true }
  expect outputs_at(4m) == Outputs { compressor: true }
  expect outputs_at(12m) == Outputs {}
  expect outputs_at(30m) == Outputs { compressor: true, damper: true }
  expect outputs_at(11h + 30m - 1us) == Outputs {}
  expect outputs_at(11h + 30m) == Outputs { heater: true }
  expect outputs_at(11h + 45m) == Outputs {}
  expect outputs_at(12h) == Outputs { compressor: true, damper: true }
  expect outputs_at(-20m) == Outputs { heater: true }
}

fn even_schedule(seconds: [u16; 3]) -> Schedule {
  compressor_seconds = 1800 - seconds[0] % 1801
  Schedule {
    compressor_seconds,
    damper_seconds: seconds[1] % (compressor_seconds + 1),
    defrost_seconds: seconds[2] % 1201,
  }
}

test "an even round has 23 cycles of cooling and one run of the heater" (seconds: [u16; 3]) {
  schedule = even_schedule(seconds)
  var round = Round(schedule, 5m)
  var compressor = 0, damper = 0, heater = 0, position = Position.at(Moment.epoch())
  for _ in 0..round_seconds {
    round.advance(position, 1s, none, none)
    outputs = round.outputs(position)
    compressor += Int(outputs.compressor)
    damper += Int(outputs.damper)
    heater += Int(outputs.heater)
    position = position.after(1s)
  }

  // A pause that's still being saved up when the defrost comes isn't taken.
  pause = 1800 - Int(schedule.compressor_seconds)
  untaken = if pause >= 330 { 0 } else { 23 * pause % 330 }
  expect compressor == 23 * Int(schedule.compressor_seconds) + untaken
  if pause >= 330 {
    expect damper == 23 * Int(schedule.damper_seconds)
  } else {
    // Its share of each run is rounded up to a whole second.
    expect 0 <= damper - compressor * Int(schedule.damper_seconds) / (1800 - pause) <= 23
  }

  expect heater == Int(schedule.defrost_seconds)
}

test "pauses that are too short for a rest are taken together" {
  var round = Round(Schedule { ..sample, compressor_seconds: 28 * 60 }, 5m)
  var idle_minutes = List<Int>()
  for minute in 0..180 {
    if not round.outputs_at(Moment.epoch() + minute * 1m).compressor { idle_minutes.push(minute) }
  }

  expect idle_minutes == [85, 86, 87, 88, 89, 175, 176, 177, 178, 179]
}

type RestMinutes = Int where 1 <= it <= 15

// This is the rule from before cycles could differ.
test "an even schedule's rests and damper go by the cycle's number, whatever the occasions" (
  seconds: [u16; 3],
  occasions: Occasions,
  minutes: RestMinutes,
) {
  schedule = even_schedule(seconds)
  (cooling, rest) = (Int(schedule.compressor_seconds), minutes * 60 + 30)
  pause = 1800 - cooling
  for cycle in 0..23 {
    run = if pause >= rest {
      cooling
    } else if cycle * pause % rest + pause >= rest {
      1800 - rest
    } else {
      1800
    }

    damper = if run == 0 { 0 } else { (run * Int(schedule.damper_seconds)).ceil_div(cooling) }
    expect times_in(schedule, minutes * 1m, occasions, cycle) == Times { compressor: run, damper }
  }
}

test "however the cycles differ, a pause is a whole rest, and no planned cooling is lost" (
  seed: Int,
  minutes: RestMinutes,
) {
  var rng = random.new(seed), door = DoorPart {}, occasions: Occasions = [none; cycles_per_round]
  compressor_seconds = u16(1200 + rng.below(601))
  damper_seconds = u16(rng.below(compressor_seconds + 1))
  door.compressor_seconds = u16(rng.below(300))
  door.damper_seconds = u16(rng.below(damper_seconds + 1))
  for edit weight in door.hours { weight = u8(rng.below(20)) }
  for edit occasion in occasions {
    occasion = Occasion { half_hour: rng.below(48), door_use: rng.below(4) }
  }

  schedule = Schedule { compressor_seconds, damper_seconds, defrost_seconds: 600, door }

  rest = minutes * 60 + 30
  var extra_compressor = 0, extra_damper = 0
  for cycle, occasion in occasions {
    (plan, given) =
      (schedule.plan(cycle, occasion), times_in(schedule, minutes * 1m, occasions, cycle))
    expect given.compressor == 1800 or given.compressor <= 1800 - rest
    expect given.damper <= given.compressor and given.heater == plan.heater
    extra_compressor += given.compressor - plan.compressor
    extra_damper += given.damper - plan.damper
    expect 0 <= extra_compressor < 2 * rest and 0 <= extra_damper < 2 * rest
  }
}

test "a rest waits if it would cost the damper time that it hasn't had" {
  wide_open = Times { compressor: 1700, damper: 1700 }
  expect fitted(wide_open, Lead { compressor: 300, damper: 229 }, 330)
    == Times { compressor: 1800, damper: 1800 }
  expect fitted(wide_open, Lead { compressor: 300, damper: 230 }, 330)
    == Times { compressor: 1470, damper: 1470 }
}

import ../board { Memory, Sensors, Temperatures }
import ../sabbath { Settings }
import ../simulator { Refrigerator }
import ./helpers { first_sabbath, first_start, plugged_in, run, tick, week }

test "the lamp follows the door" {
  var bench = plugged_in(first_start - week, [first_sabbath])
  for is_open in [true, false, true] {
    bench.refrigerator.is_open = is_open
    status = bench.step()
    expect status.mode == :ordinary and status.outputs.lamp == is_open
  }
}

test "the thermostat cools warm food to its targets, and holds it there" {
  targets = each(Settings {}.targets, Temperatures { fridge: 2.0, freezer: -22.0 })
  warm = Temperatures { fridge: 22.0, freezer: 22.0 }
  var bench = plugged_in(first_start - week, [first_sabbath], settings: Settings { targets })
  bench.refrigerator = Refrigerator { air: warm, food: warm }
  _ = run(edit bench, 24h)
  for _ in 0..24 {
    _ = run(edit bench, 1h)
    expect (bench.refrigerator.food.fridge - targets.fridge).abs() < 1.0
    expect (bench.refrigerator.food.freezer - targets.freezer).abs() < 2.0
  }
}

test "it defrosts twice a day" {
  var bench = plugged_in(first_start - week, [first_sabbath])
  statuses = run(edit bench, 24h)
  expect statuses.chunks_by(status => status.outputs.heater).count(run => run[0].outputs.heater)
    == 2
}

test "with a failed thermometer, the schedule cools and the lamp still works" {
  var bench = plugged_in(first_start - week, [first_sabbath])
  bench.refrigerator.has_thermometers = false
  _ = run(edit bench, 48h)
  expect 1.0 < bench.refrigerator.food.fridge < 6.0 and bench.refrigerator.food.freezer < -15.0
  bench.refrigerator.is_open = true
  expect bench.step().outputs.lamp
}

data Stuck { air: Temperatures }

Stuck is Sensors {
  fn is_door_open(self) -> Bool { false }

  fn temperatures(self) -> Temperatures? { @air }
}

test "an impossible reading counts as a failed thermometer" {
  var failed = plugged_in(first_start - week, [first_sabbath])
  failed.refrigerator.has_thermometers = false
  var stuck = plugged_in(first_start - week, [first_sabbath])
  reading = each(85.0, -127.0, 60.1, -50.1, 0.0 / 0.0)
  air = each(
    Temperatures { fridge: reading, freezer: -18.0 },
    Temperatures { fridge: 3.0, freezer: reading },
  )
  sensors = Stuck { air }
  for index, expected in run(edit failed, 2h) {
    with Sensors = sensors, Memory = edit stuck.memory {
      expect stuck.driver.tick(index * tick, stuck.now + index * tick) == expected
    }
  }
}

// The buzzer that sounds when the door is left open.

import ../bench { Bench }
import ../sabbath { BuzzerDelay, Calendar, Period, Settings }
import ../simulator { Refrigerator }
import ./helpers { calendar_of, mark, plugged_in, utc }

fn at(clock: Str) -> Moment { utc("2027-01-05T{clock}") }

// Its next tick, at 12:00:00, is the first to find the door open.
fn opened_at_noon(settings: Settings = Settings {}) -> Bench {
  var bench = plugged_in(at("11:59:00"), [], settings: settings)
  expect switches_before(edit bench, "12:00:00") == []
  bench.refrigerator.is_open = true
  bench
}

// Ticks every second before `clock`, and lists the ticks that switched the refrigerator's buzzer.
fn switches_before(edit bench: Bench, clock: Str) -> List<Text> {
  var switches = List<Text>()
  end = at(clock)
  while bench.now < end {
    (now, was_on) = (bench.now, bench.refrigerator.outputs.buzzer)
    outputs = bench.step().outputs
    expect outputs == bench.refrigerator.outputs
    if outputs.buzzer != was_on {
      switches.push("{if was_on { "off" } else { "on" }} at {"{now}"[11..19]}")
    }
  }

  switches
}

type Day = usual | failed_thermometer | marked_away

test "the buzzer sounds from two minutes after the door is found open until it's found shut" {
  var bench = opened_at_noon()
  match each(Day.all) {
    :usual => {}
    :failed_thermometer => bench.refrigerator.has_thermometers = false
    :marked_away => mark(edit bench, at("00:00:00"), at("00:00:00") + 24h, 0)
  }

  while bench.now < at("12:10:00") {
    now = bench.now
    bench.refrigerator.is_open = now < at("12:05:00")
    outputs = bench.step().outputs
    expect outputs.buzzer == (at("12:02:00") <= now <= at("12:04:59"))
    expect outputs.lamp == (now <= at("12:04:59"))
  }
}

test "the buzzer's delay starts again with each opening" {
  var bench = opened_at_noon()
  expect switches_before(edit bench, "12:01:50") == []
  bench.refrigerator.is_open = false
  expect switches_before(edit bench, "12:01:51") == []
  bench.refrigerator.is_open = true
  expect switches_before(edit bench, "12:10:00") == ["on at 12:03:51"]
}

test "the buzzer's delay may be from 30 seconds to 30 minutes, or none" {
  var shortest = opened_at_noon(Settings { buzzer_delay: 30s })
  var longest = opened_at_noon(Settings { buzzer_delay: 30m })
  var silent = opened_at_noon(Settings { buzzer_delay: none })
  expect switches_before(edit shortest, "15:00:01") == ["on at 12:00:30"]
  expect switches_before(edit longest, "15:00:01") == ["on at 12:30:00"]
  expect switches_before(edit silent, "15:00:01") == []
}

test "a buzzer delay under 30 seconds or over 30 minutes is refused" {
  expect BuzzerDelay.of(each(-2m, 0s, 29s, 30s - 1us, 30m + 1us, 30m + 1s)) is none
}

test "the buzzer's delay starts again after an outage" {
  var bench = opened_at_noon()
  expect switches_before(edit bench, "12:03:00") == ["on at 12:02:00"]
  bench.outage(1m)
  expect not bench.refrigerator.outputs.buzzer
  expect switches_before(edit bench, "12:10:00") == ["on at 12:06:00"]
}

test "setting the clock doesn't move the buzzer's delay" {
  (change, expected) = each((1h, "on at 13:02:00"), (-1h, "on at 11:02:00"))
  var bench = opened_at_noon()
  expect switches_before(edit bench, "12:01:00") == []
  bench.now += change
  expect switches_before(edit bench, "13:10:00") == [expected]
}

test "an uptime counter that wraps costs the buzzer's delay only that tick" {
  var bench = opened_at_noon()
  expect switches_before(edit bench, "12:01:00") == []
  bench.uptime = 0s
  expect switches_before(edit bench, "12:10:00") == ["on at 12:02:01"]
}

test "the buzzer stops at the freeze, and waits the whole delay after the period" {
  var bench = opened_at_noon()
  bench.set_calendar(calendar_of([Period(at("12:15:00"), at("13:00:00"))]))
  expect switches_before(edit bench, "13:10:00")
    == ["on at 12:02:00", "off at 12:05:00", "on at 13:02:00"]
}

test "the buzzer is silent while the time is lost, and then its delay starts again" {
  var bench = opened_at_noon()
  expect switches_before(edit bench, "12:03:00") == ["on at 12:02:00"]
  bench.is_clock_set = false
  expect switches_before(edit bench, "12:03:01") == ["off at 12:03:00"]
  bench.is_clock_set = true
  expect switches_before(edit bench, "12:10:00") == ["on at 12:05:01"]
}

test "the buzzer is silent until there's a calendar" {
  var bench = Bench(at("12:00:00"), Refrigerator { is_open: true })
  expect switches_before(edit bench, "12:10:00") == []
  bench.set_calendar(Calendar())
  expect switches_before(edit bench, "12:20:00") == ["on at 12:12:00"]
}

// It was hushed just after the tick at 12:03:00.
fn hushed_at_three_past() -> Bench {
  var bench = opened_at_noon()
  expect switches_before(edit bench, "12:03:01") == ["on at 12:02:00"]
  bench.driver.hush()
  bench
}

test "a hush lasts for ten minutes from the next tick" {
  var bench = hushed_at_three_past()
  expect switches_before(edit bench, "12:30:00") == ["off at 12:03:01", "on at 12:13:01"]
}

test "a hush does nothing unless the buzzer is sounding" {
  var bench = opened_at_noon()
  expect switches_before(edit bench, "12:01:01") == []
  bench.driver.hush()
  expect switches_before(edit bench, "12:03:01") == ["on at 12:02:00"]
  bench.driver.hush()
  expect switches_before(edit bench, "12:08:01") == ["off at 12:03:01"]
  bench.driver.hush()
  expect switches_before(edit bench, "12:30:00") == ["on at 12:13:01"]
}

test "shutting the door ends a hush" {
  var bench = hushed_at_three_past()
  expect switches_before(edit bench, "12:04:00") == ["off at 12:03:01"]
  bench.refrigerator.is_open = false
  expect switches_before(edit bench, "12:05:00") == []
  bench.refrigerator.is_open = true
  expect switches_before(edit bench, "12:30:00") == ["on at 12:07:00"]
}

test "shutting the door for just a hush's first tick ends the hush" {
  var bench = hushed_at_three_past()
  bench.refrigerator.is_open = false
  expect switches_before(edit bench, "12:03:02") == ["off at 12:03:01"]
  bench.refrigerator.is_open = true
  expect switches_before(edit bench, "12:30:00") == ["on at 12:05:02"]
}

test "an outage forgets a hush" {
  var bench = hushed_at_three_past()
  expect switches_before(edit bench, "12:04:00") == ["off at 12:03:01"]
  bench.outage(1m)
  expect switches_before(edit bench, "12:30:00") == ["on at 12:07:00"]
}

test "setting the clock doesn't move a hush" {
  (change, expected) = each((1h, "on at 13:13:01"), (-1h, "on at 11:13:01"))
  var bench = hushed_at_three_past()
  expect switches_before(edit bench, "12:04:00") == ["off at 12:03:01"]
  bench.now += change
  expect switches_before(edit bench, "13:30:00") == [expected]
}

test "a hush keeps running while the time is lost" {
  var bench = hushed_at_three_past()
  bench.is_clock_set = false
  expect switches_before(edit bench, "12:05:00") == ["off at 12:03:01"]
  bench.is_clock_set = true
  expect switches_before(edit bench, "12:30:00") == ["on at 12:13:01"]
}

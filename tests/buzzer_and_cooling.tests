// A home with a buzzer, beside one with none.

import ../bench { Bench }
import ../board { Outputs }
import ../sabbath { Period, Settings, Status }
import ./helpers { at_meals, calendar_of, mark, plugged_in, tick, utc }

const monday = utc("2027-01-04T00:00:00")

// Ticks both, and returns what the one with a buzzer did.
fn step_alike(edit buzzing: Bench, edit silent: Bench, length: Duration) -> Status {
  status = buzzing.step(length)
  outputs = Outputs { ..status.outputs, buzzer: false }
  expect silent.step(length) == Status { ..status, outputs }
  expect buzzing.memory.bytes_written == silent.memory.bytes_written
  status
}

test "a week with the buzzer and hushes has the same other outputs and memory as one without" {
  var buzzing = plugged_in(monday, [])
  var silent = plugged_in(monday, [], settings: Settings { buzzer_delay: none })
  opens = monday + 3 * 24h + 22h
  var sounded = 0s, hushes = 0
  for second in 0..7 * 24h / 1s {
    now = buzzing.now
    is_open = at_meals(now) or opens <= now < opens + 8h
    (buzzing.refrigerator.is_open, silent.refrigerator.is_open) = (is_open, is_open)
    is_sounding = step_alike(edit buzzing, edit silent, 1s).outputs.buzzer
    expect buzzing.memory.bytes == silent.memory.bytes
    if is_sounding { sounded += 1s }
    if second % 3600 == 1800 {
      buzzing.driver.hush()
      if is_sounding { hushes += 1 }
    }
  }

  expect hushes == 8 and sounded == 8h - 2m - 8 * 10m
  expect step_alike(edit buzzing, edit silent, 1s).has_learned
  expect buzzing.driver.schedule == silent.driver.schedule
}

// The buzzer's rules, by the uptimes at which things happened.
data PlainBuzzer {
  delay: Duration,
  opened_at: Duration? = none,
  hushed_at: Duration? = none,
  is_on: Bool = false,
}

// Call this before a tick at `uptime`.
fn PlainBuzzer.hush(edit self, uptime: Duration) {
  if @is_on { @hushed_at = uptime }
}

fn PlainBuzzer.tick(edit self, uptime: Duration, is_ordinary: Bool, is_open: Bool) {
  if is_ordinary and not is_open { @hushed_at = none }
  @opened_at = if is_ordinary and is_open { some(@opened_at else uptime) } else { none }
  is_hushed = @hushed_at is some(hushed) and uptime < hushed + 10m
  @is_on = @opened_at is some(opened) and uptime >= opened + @delay and not is_hushed
}

type Event =
  | nothing
  | hush
  | shut_door
  | outage(u8)
  | move_clock(i16)
  | lose_clock
  | choose_period(u8)
  | mark_away(u8)
  | break_or_mend_thermometers

fn Event.happen_to(self, edit bench: Bench) {
  bench.refrigerator.is_open = self is not :shut_door
  bench.is_clock_set = self is not :lose_clock
  match self {
    :nothing | :shut_door | :lose_clock => {}
    :hush => bench.driver.hush()
    :outage(seconds) => bench.outage(Int(seconds) * 1s)
    :move_clock(minutes) => bench.now += Int(minutes) * 1m
    :choose_period(minutes) => {
      start = bench.now + Int(minutes) * 1m
      bench.set_calendar(calendar_of([Period(start, start + 5m)]))
    }
    :mark_away(minutes) => mark(edit bench, bench.now, bench.now + Int(minutes) * 1m + 1s, 0)
    :break_or_mend_thermometers =>
      bench.refrigerator.has_thermometers = not bench.refrigerator.has_thermometers
  }
}

// Each event is followed by some ticks. The door is open in those unless the event shut it.
type Events = List<(Event, u8)> where it.size <= 24
type DelaySeconds = Int where 30 <= it <= 1800

test "whatever happens, the buzzer keeps to its rules and changes nothing else" (
  events: Events,
  seconds: DelaySeconds,
) {
  delay = seconds * 1s
  var buzzing = plugged_in(monday, [], settings: Settings { buzzer_delay: delay })
  var silent = plugged_in(monday, [], settings: Settings { buzzer_delay: none })
  var plain = PlainBuzzer { delay }
  for (event, ticks) in events {
    event.happen_to(edit buzzing)
    event.happen_to(edit silent)
    if event is :outage(_) { plain = PlainBuzzer { delay } }
    if event is :hush { plain.hush(buzzing.uptime) }
    for _ in 0..=Int(ticks) {
      uptime = buzzing.uptime
      status = step_alike(edit buzzing, edit silent, tick)
      plain.tick(uptime, status.mode is :ordinary, buzzing.refrigerator.is_open)
      expect status.outputs.buzzer == plain.is_on
    }
  }

  expect buzzing.memory == silent.memory
}

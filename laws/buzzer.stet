// The buzzer sounds exactly when it should, and changes nothing else.

part of proved

// Starts a driver, with anything at all in its memory, and returns what each tick did. `hushes`
// says which ticks have a hush just before them.
//
// A tick's lamp is on exactly if it read the door and found it open, as `Driver.tick` claims.
pub fn run_with_hushes(settings: Settings, steps: [Step], hushes: [Bool]) -> List<Status> {
  proved require hushes.size == steps.size
  proved require every later in 0..steps.size {
    every earlier in 0..later { steps[earlier].uptime <= steps[later].uptime }
  }

  claim result.size == steps.size
  claim every at in 0..steps.size {
    result[at].outputs.buzzer == should_sound(result, steps, hushes, settings.buzzer_delay, at)
  }

  var driver = Driver.start(settings), ticks = List<Status>()
  spec var opened = 0, hushed = 0
  for at, step in steps {
    invariant ticks.size == at and driver.settings.buzzer_delay == settings.buzzer_delay
    invariant at == 0 or (driver.last_tick is some(last) and last.uptime == steps[at - 1].uptime)

    invariant every i in 0..at {
      ticks[i].outputs.buzzer == should_sound(ticks, steps, hushes, settings.buzzer_delay, i)
    }

    // An opening is timed from its first tick.
    invariant match driver.buzzer.opening {
      none => at == 0 or not ticks[at - 1].outputs.lamp
      some(length) => 0 <= opened < at
        and length == steps[at - 1].uptime - steps[opened].uptime
        and (opened == 0 or not ticks[opened - 1].outputs.lamp)
        and every i in opened..at { ticks[i].outputs.lamp }
    }

    // So is a hush, and no other is in force.
    invariant driver.buzzer.sound is not :just_hushed
    invariant (driver.buzzer.sound is :on) == (at > 0 and ticks[at - 1].outputs.buzzer)
    invariant if driver.buzzer.sound is :hushed_for(length) {
      1 <= hushed < at
        and length == steps[at - 1].uptime - steps[hushed].uptime
        and is_hushed(ticks, steps, hushes, hushed, at - 1)
    }

    invariant every from in 1..at {
      if is_hushed(ticks, steps, hushes, from, at - 1) {
        driver.buzzer.sound is :hushed_for(_) and from == hushed
      }
    }

    if step.new_calendar is some(calendar) {
      driver.set_calendar(calendar) catch _ {}
    }

    if hushes[at] { driver.hush() }
    spec opened = if driver.buzzer.opening is none { at } else { opened }
    spec hushed = if driver.buzzer.sound is :just_hushed { at } else { hushed }
    spec before = ticks
    ticks.push(driver.tick(step.uptime, step.now))
    prove every i in 0..at {
      should_sound(ticks, steps, hushes, settings.buzzer_delay, i)
        == should_sound(before, steps, hushes, settings.buzzer_delay, i)
    }

    prove ticks[at].outputs.buzzer == should_sound(ticks, steps, hushes, settings.buzzer_delay, at)
  }

  ticks
}

spec fn should_sound(
  ticks: [Status],
  steps: [Step],
  hushes: [Bool],
  delay: Duration?,
  at: Int,
) -> Bool {
  require 0 <= at < ticks.size <= steps.size == hushes.size

  delay is some(length)
    and has_stood_open(ticks, steps, at, length)
    and every from in 1..=at { not is_hushed(ticks, steps, hushes, from, at) }
}

// Tick `at` found the door open. At least `delay` has passed since the first tick, and since the
// tick after any that didn't find it open.
spec fn has_stood_open(ticks: [Status], steps: [Step], at: Int, delay: Duration) -> Bool {
  require 0 <= at < ticks.size <= steps.size

  ticks[at].outputs.lamp and every from in 0..=at {
    if from == 0 or not ticks[from - 1].outputs.lamp {
      steps[at].uptime - steps[from].uptime >= delay
    }
  }
}

// The buzzer was sounding when it was hushed just before tick `from`. That's under ten minutes
// before tick `at`, and no tick since has found the door shut.
spec fn is_hushed(ticks: [Status], steps: [Step], hushes: [Bool], from: Int, at: Int) -> Bool {
  require 1 <= from <= at < ticks.size <= steps.size == hushes.size

  hushes[from]
    and ticks[from - 1].outputs.buzzer
    and steps[at].uptime - steps[from].uptime < 10m
    and every i in from..=at { ticks[i].outputs.lamp or ticks[i].mode is not :ordinary }
}

// What both homes' sensors say at a tick.
pub data Sensed { is_open: Bool, air: Temperatures? }

Sensed is Sensors {
  fn is_door_open(self) -> Bool { @is_open }

  fn temperatures(self) -> Temperatures? { @air }
}

pub type BuzzerEvent = tick(Duration, Moment?, Sensed) | hush | new_dates(Calendar) | outage

// Takes two homes through the same events. Only the first is hushed, and the second has no buzzer.
// Returns true if they agree on all but the buzzer after each event.
pub fn run_with_and_without_buzzer(
  settings: Settings,
  memory: Chip,
  events: [BuzzerEvent],
) -> Bool {
  claim result

  var (buzzing, silent) = start_with_and_without(settings, memory)
  for event in events {
    // Their thermostats, models and all the rest stay the same too, so they go on agreeing.
    invariant differ_only_in_buzzer(buzzing, silent)

    match event {
      :tick(uptime, now, sensed) => {
        (first, second) = tick_alike(edit buzzing, edit silent, uptime, now, sensed)
        if without_buzzer(first) != without_buzzer(second) { return false }
      }
      :hush => buzzing.driver.hush()
      :new_dates(calendar) => set_dates_alike(edit buzzing, edit silent, calendar)
      :outage => (buzzing, silent) = start_with_and_without(settings, buzzing.memory)
    }

    if buzzing.memory != silent.memory { return false }
  }

  true
}

spec fn differ_only_in_buzzer(first: Home, second: Home) -> Bool {
  first.driver.is_same_but_for_buzzer(second.driver) and first.memory == second.memory
}

fn without_buzzer(status: Status) -> Status {
  Status { ..status, outputs: Outputs { ..status.outputs, buzzer: false } }
}

fn start_with_and_without(settings: Settings, memory: Chip) -> (Home, Home) {
  claim differ_only_in_buzzer(result.0, result.1)

  var first = copy memory, second = copy memory
  buzzing = with Memory = edit first { Driver.start(settings) }
  silent = with Memory = edit second { Driver.start(Settings { ..settings, buzzer_delay: none }) }
  (Home { driver: buzzing, memory: first }, Home { driver: silent, memory: second })
}

fn tick_alike(
  edit first: Home,
  edit second: Home,
  uptime: Duration,
  now: Moment?,
  sensed: Sensed,
) -> (Status, Status) {
  proved require differ_only_in_buzzer(first, second)
  claim differ_only_in_buzzer(first, second)
  claim without_buzzer(result.0) == without_buzzer(result.1)

  with Sensors = sensed {
    first_status = with Memory = edit first.memory { first.driver.tick(uptime, now) }
    second_status = with Memory = edit second.memory { second.driver.tick(uptime, now) }
    prove first.driver.last_tick == second.driver.last_tick
    prove first.driver.frost == second.driver.frost
    prove first.driver.round.occasions == second.driver.round.occasions
    prove first_status.outputs.lamp == second_status.outputs.lamp
    prove first_status.outputs.heater == second_status.outputs.heater
    prove first_status.outputs.damper == second_status.outputs.damper
    prove first_status.outputs.compressor == second_status.outputs.compressor
    prove first.driver.interlock == second.driver.interlock
    prove first.driver.schedule == second.driver.schedule
    prove first.driver.round == second.driver.round
    prove first.driver.has_learned == second.driver.has_learned
    prove first.memory == second.memory
    (first_status, second_status)
  }
}

fn set_dates_alike(edit first: Home, edit second: Home, calendar: Calendar) {
  proved require differ_only_in_buzzer(first, second)
  claim differ_only_in_buzzer(first, second)

  _ = set_dates_on(edit first.memory, edit first.driver, calendar)
  _ = set_dates_on(edit second.memory, edit second.driver, calendar)
}

// Simulates a week that ends in a holiday and a Sabbath, in two homes. One family never opens the
// door during them, and the other opens it as usual. On Friday night, the power fails in both.

import time

import ../bench { Bench }
import ../sabbath { Calendar, Period }
import ../simulator { Refrigerator }

// The demo's homes keep UTC. Elsewhere, write the offset, as in "2027-10-01T18:20:00-04:00".
fn at(text: Str) -> Moment { time.parse(text) else panic("{text} isn't a time") }

fn minute_text(moment: Moment) -> Text { time.format(moment)[..16].replace("T", " ") }

// The door opens for 20 seconds every 10 minutes, around each meal.
fn is_door_open(now: Moment) -> Bool {
  clock = time.time_of_day(now)
  clock.hour is 7 | 12 | 18 | 19 and clock.minute % 10 == 5 and clock.second < 20
}

fn print_row(bench: Bench, mode: Str, openings: Int, lamp_seconds: Int) {
  food = bench.refrigerator.food
  Console.print(
    "{minute_text(bench.now)}  {mode.pad_end(8)}  {"{openings}".pad_start(8)}  {"{lamp_seconds} s".pad_start(6)}"
      + "  {food.fridge.to_fixed(1).pad_start(6)}  {food.freezer.to_fixed(1).pad_start(7)}"
  )
}

fn main() {
  var calendar = Calendar()
  calendar.add(Period(at("2027-06-10T20:00:00Z"), at("2027-06-11T20:00:00Z")))
  calendar.add(Period(at("2027-06-11T20:00:00Z"), at("2027-06-12T21:15:00Z")))
  for period in calendar.periods() {
    Console.print("Period: {minute_text(period.start())} to {minute_text(period.end())}")
  }

  var usual = Bench(at("2027-06-07T00:00:00Z"), Refrigerator { kitchen: 26.0 })
  usual.set_calendar(calendar)
  var quiet = copy usual
  var openings = 0, lamp_seconds = 0, period_writes = 0, different_writes = 0
  outage_at = at("2027-06-12T02:00:00Z")
  end = at("2027-06-13T22:00:00Z")

  Console.print("\nTime              Mode      Openings    Lamp  Fridge  Freezer")
  while usual.now < end {
    if usual.now == outage_at {
      usual.outage(20m)
      quiet.outage(20m)
      Console.print("                  (a 20-minute outage)")
    }

    is_open = is_door_open(usual.now)
    is_period = usual.driver.mode_at(usual.now) is :period
    if is_open and not usual.refrigerator.is_open { openings += 1 }
    usual.refrigerator.is_open = is_open
    quiet.refrigerator.is_open = is_open and not is_period

    status = usual.step()
    quiet_status = quiet.step()
    if status.outputs.lamp { lamp_seconds += 1 }
    if is_period {
      period_writes += 1
      if status.outputs != quiet_status.outputs { different_writes += 1 }
    }

    if usual.now == usual.now.round_down(12h) + 10h {
      print_row(usual, status.mode.name, openings, lamp_seconds)
      (openings, lamp_seconds) = (0, 0)
    }
  }

  schedule = usual.driver.schedule
  Console.print(
    "\nLearned: compressor {schedule.compressor_seconds} s and damper {schedule.damper_seconds} s"
      + " in an average half hour, heater {schedule.defrost_seconds} s twice a day."
  )

  Console.print(
    "In the period, {different_writes} of {period_writes} writes differed between the homes."
  )
}

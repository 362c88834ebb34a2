// A door that stands open for hours ices the coil, and extra defrosts clear it.

import ../bench { Bench }
import ../sabbath { Status }
import ./families { FoodRange, first_start, have_meals, utc }
import ./helpers { calendar_of, heater_starts, run, tick }

// A time in January 2027, such as "05T22:00".
fn january(day_and_time: Str) -> Moment { utc("2027-01-{day_and_time}:00") }

// Plugs it in 14 days before the period, and returns it as the door is about to shut.
fn after_opening(opens: Moment, shuts: Moment, start: Moment, end: Moment) -> Bench {
  var bench = Bench(start - 14 * 24h)
  bench.set_calendar(calendar_of([(start, end)]))
  _ = have_meals(edit bench, opens - bench.now)
  bench.refrigerator.is_open = true
  _ = run(edit bench, shuts - opens)
  bench
}

// The minutes at which the heater came on, other than for a regular defrost.
fn extra_starts(from: Moment, statuses: [Status]) -> List<Moment> {
  starts = heater_starts(statuses).map(after => (from + after).round_down(1m))
  starts.filter(start => start != start.round_down(12h) + 11h + 30m)
}

test "a door that's open all night is owed eight defrosts, and the period's food stays fresh" {
  earlier = each(0h, 48h)
  shuts = january("06T06:10") - earlier
  var bench = after_opening(january("05T22:00") - earlier, shuts, first_start, first_start + 73h)
  var range = FoodRange {}
  range.live(bench, first_start, :at_meals, :at_meals)
  expect 1.0 <= range.coldest and range.warmest <= 5.5

  due = [
    "06T07:30", "06T09:30", "06T13:30", "06T15:30", "06T17:30", "06T19:30", "06T21:30", "07T01:30",
  ]
  expect extra_starts(shuts, have_meals(edit bench, 10 * 24h))
    == due.map(time => january(time) - earlier)
}

test "an opening has to be over an hour" {
  (length, count) = each((59m, 0), (1h, 0), (1h + tick, 1), (2h - tick, 1), (2h, 2), (20h, 12))
  shuts = january("06T06:10")
  var bench = after_opening(shuts - length, shuts, first_start, first_start + 73h)
  expect extra_starts(shuts, have_meals(edit bench, 10 * 24h)).size == count
}

test "the freeze stops an extra defrost, and the rest wait until the period ends" {
  (start, freeze, end) = (january("08T15:50"), january("08T15:40"), january("09T17:00"))
  shuts = january("08T15:10")
  var bench = after_opening(january("08T11:00"), shuts, start, end)
  statuses = have_meals(edit bench, freeze - shuts)
  expect extra_starts(shuts, statuses) == [january("08T15:30")]
    and bench.refrigerator.outputs.heater

  // This home has the same schedule, and its door stays shut.
  var other = Bench(freeze - 1h)
  other.memory = bench.memory
  other.outage(0s)
  _ = run(edit other, 1h)
  in_period = have_meals(edit bench, end - freeze)
  expect in_period == run(edit other, end - freeze) and not in_period[0].outputs.heater

  due = ["09T17:30", "09T19:30", "09T21:30"]
  expect extra_starts(end, have_meals(edit bench, 72h)) == due.map(time => january(time))
}

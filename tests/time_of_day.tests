// A busy door needs more cooling by day than by night.

import ./helpers {
  Cuts, every_ten_minutes, expect_within, first_holiday, first_start, holiday_from, live_through,
  live_until, live_with_cuts, plugged_in, week,
}

test "with a busy door and a week to learn, food stays between 1.5 and 5 °C" {
  var bench = plugged_in(first_start - week, [first_holiday], kitchen: each(12.0, 22.0, 33.0))
  expect_within(live_through(edit bench, first_holiday, every_ten_minutes).food, 1.5, 5.0)
}

test "with a busy door and three days to learn, food stays between 1 and 5.5 °C at any hours" {
  set_time_limit(120s)
  start = first_start + each(0..24) * 1h
  var bench =
    plugged_in(start - each(3, 7) * 24h, [holiday_from(start)], kitchen: each(12.0, 22.0, 33.0))
  later = each(0h, 8h)
  period = live_through(edit bench, holiday_from(start), now => every_ten_minutes(now - later))
  expect_within(period.food, 1.0, 5.5)
}

test "with a busy door and an outage every day, at any hour, food stays between 0.5 and 6 °C" {
  set_time_limit(120s)
  var bench = plugged_in(first_start - 14 * 24h, [first_holiday], kitchen: each(12.0, 22.0, 33.0))
  cuts = Cuts { first: bench.now + each(0..24) * 1h, gaps: [24h] }
  live_with_cuts(edit bench, first_start, every_ten_minutes, cuts)
  expect_within(live_through(edit bench, first_holiday, every_ten_minutes).food, 0.5, 6.0)
}

test "the schedule follows a change in the family's hours within a week" {
  var bench = plugged_in(first_start - 14 * 24h, [first_holiday], kitchen: 33.0)
  _ = live_until(edit bench, bench.now + week, every_ten_minutes)
  later = each(1h, 8h, 12h)
  period = live_through(edit bench, first_holiday, now => every_ten_minutes(now - later))
  expect_within(period.food, 1.0, 5.5)
}

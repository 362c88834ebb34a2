// The power is cut at the same times each day, which may be when the regular defrosts are due.

import ./helpers {
  Cuts, Kitchen, at_meals, expect_within, first_holiday, first_sabbath, first_start, live_through,
  live_until, live_with_cuts, plugged_in, tick, utc, week,
}

test "weeks of cuts that cover both regular defrosts don't harm the food" {
  set_time_limit(120s)
  (first, length) =
    each(("2026-11-27T11:30:00", 20m), ("2026-11-27T10:45:00", 1h), ("2027-01-01T10:45:00", 1h))
  var bench = plugged_in(first_start - 8 * 7 * 24h, [first_sabbath], kitchen: each(22.0, 33.0))
  cuts = Cuts { first: utc(first), gaps: [12h], length }
  live_with_cuts(edit bench, first_start, at_meals, cuts, 1s)
  period = live_through(edit bench, first_sabbath, at_meals, 1s)
  expect_within(period.food, 0.5, 6.0)
  expect period.warmest_freezer < -10.0
}

type MinutesIntoRound = Int where 0 <= it < 12 * 60
type CutMinutes = Int where 1 <= it < 4 * 60

test "cuts of under four hours never let ice build up, whenever they come" (
  kitchen: Kitchen,
  minutes: MinutesIntoRound,
  cut_minutes: CutMinutes,
) {
  set_time_limit(120s)
  var bench = plugged_in(first_start - 21 * 24h, [first_holiday], kitchen: F64(kitchen))
  first = (bench.now + week).round_down(12h) + minutes * 1m
  cuts = Cuts { first, gaps: [12h], length: cut_minutes * 1m }

  // The last cut is over by four hours before the period.
  live_with_cuts(edit bench, first_start - 4h - cuts.length + tick, at_meals, cuts)
  _ = live_until(edit bench, first_start - 4h, at_meals)

  // With no cuts, it gathers up to about 60 grams between defrosts.
  expect bench.refrigerator.frost_grams < 100.0
  if cut_minutes > 60 { return }
  expect_within(live_through(edit bench, first_holiday, at_meals).food, -0.5, 6.5)
}

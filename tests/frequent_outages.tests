// The power blinks too often for two days of learning to fit between outages.

import ../sabbath { Period, lead_time }
import ./helpers {
  Cuts, FoodRange, Kitchen, at_meals, calendar_of, expect_within, first_holiday, first_start,
  holiday_from, live_through, live_until, live_with_cuts, plugged_in, tick, week,
}

test "with an outage every day, it learns to suit a cool kitchen or a hot one" {
  var bench = plugged_in(first_start - week, [first_holiday], kitchen: each(33.0, 12.0))
  live_with_cuts(edit bench, first_start, at_meals, Cuts { first: bench.now + 24h, gaps: [24h] })
  period = live_through(edit bench, first_holiday, at_meals)
  expect period.statuses[0].has_learned
  expect_within(period.food, 1.0, 5.5)
}

test "with an outage every day, it follows a change of season" {
  var bench = plugged_in(first_start - 21 * 24h, [first_holiday], kitchen: 12.0)
  _ = live_until(edit bench, bench.now + week, at_meals)
  bench.refrigerator.kitchen = 33.0
  live_with_cuts(edit bench, first_start, at_meals, Cuts { first: bench.now + 24h, gaps: [24h] })
  expect_within(live_through(edit bench, first_holiday, at_meals).food, 0.5, 6.0)
}

// Each is how many minutes over 12 hours there are between two outages. They repeat.
type Rhythm = List<ExtraMinutes> where 1 <= it.size <= 3
type ExtraMinutes = Int where 0 <= it <= 3 * 24 * 60

test "with any outages at least 12 hours apart, it learns in four days, and a season in fourteen" (
  kitchen: Kitchen,
  next_kitchen: Kitchen,
  rhythm: Rhythm,
  first: u8,
  later: u8,
) {
  set_time_limit(120s)
  expect_to_learn(kitchen, next_kitchen, rhythm, first, later)
}

// It once took this change of season for the door's cost, and then had no window to correct it in.
test "it follows a change of season that comes a day before frequent outages begin" {
  expect_to_learn(kitchen: 7, next_kitchen: 25, rhythm: [40], first: 173, later: 128)
}

fn expect_to_learn(kitchen: Kitchen, next_kitchen: Kitchen, rhythm: Rhythm, first: u8, later: u8) {
  gaps = rhythm.map(minutes => 12h + minutes * 1m)
  start = first_start + Int(later) * 7m
  var bench = plugged_in(start - 4 * 24h - lead_time, [holiday_from(start)], kitchen: F64(kitchen))
  live_with_cuts(edit bench, start, at_meals, Cuts { first: bench.now + Int(first) * 7m, gaps })
  expect bench.step(tick).has_learned
  expect_within(live_through(edit bench, holiday_from(start), at_meals).food, 0.5, 6.0)

  next_start = start + 73h + 14 * 24h
  bench.set_calendar(calendar_of([holiday_from(next_start)]))
  bench.refrigerator.kitchen = F64(next_kitchen)
  live_with_cuts(edit bench, next_start, at_meals, Cuts {
    first: bench.now + Int(first) * 7m,
    gaps,
  })

  expect_within(live_through(edit bench, holiday_from(next_start), at_meals).food, 0.5, 6.0)
}

// These are the worst, since what an outage loses is always at the same time of day.
test "it learns through outages that keep step with meals and defrosts, at any hour" {
  set_time_limit(120s)
  var bench = plugged_in(first_start - each(4, 7) * 24h - lead_time, [first_holiday], kitchen: 33.0)
  cuts = Cuts { first: bench.now + each(0..48) * 30m, gaps: [each(12h, 24h)] }
  live_with_cuts(edit bench, first_start, at_meals, cuts)
  expect_within(live_through(edit bench, first_holiday, at_meals).food, 0.5, 6.0)
}

test "catching up after a long outage every day isn't learned as a habit" {
  set_time_limit(120s)
  var bench = plugged_in(first_start - 14 * 24h, [first_holiday], kitchen: each(12.0, 22.0, 33.0))
  _ = live_until(edit bench, bench.now + week, at_meals)
  cuts = Cuts { first: bench.now + each(0..8) * 3h, gaps: [24h], length: each(1h, 2h, 4h) }
  live_with_cuts(edit bench, first_start - 14h, at_meals, cuts)
  expect_within(live_through(edit bench, first_holiday, at_meals).food, 0.5, 6.0)
}

type Event = nothing | outage | lose_or_set_clock | move_door | choose_period(u8)
type Events = List<(Event, u8)> where it.size <= 12

test "learning saves at most once in three hours, and only in ordinary mode" (events: Events) {
  var bench = plugged_in(first_start - 30 * 24h, [first_holiday]), saved_at = Moment.epoch()
  _ = live_until(edit bench, bench.now + 46h, at_meals)
  for (event, length) in events {
    match event {
      :nothing => {}
      :outage => bench.outage(0s)
      :lose_or_set_clock => bench.is_clock_set = not bench.is_clock_set
      :move_door => bench.refrigerator.is_open = not bench.refrigerator.is_open
      :choose_period(minutes) =>
        bench.set_calendar(calendar_of([Period(bench.now, bench.now + Int(minutes) * 1m + 1m)]))
    }

    for _ in 0..Int(length) * 3m / tick {
      (now, written) = (bench.now, bench.memory.bytes_written)
      mode = bench.step(tick).mode
      if bench.memory.bytes_written == written { continue }
      expect mode == :ordinary and now - saved_at >= 3h
      saved_at = now
    }
  }
}

// The tests below record where rule 6 in NOTES.md isn't met, so that it can't get worse unnoticed.

// Learns for a week in a hot kitchen, and then has a week of outages that stop before the period.
fn food_after_outages(gap: Duration, length: Duration) -> FoodRange {
  var learned = plugged_in(first_start - 14 * 24h, [first_holiday], kitchen: 33.0)
  var range = FoodRange {}
  _ = live_until(edit learned, first_start - week, at_meals)
  for step in 0..12 {
    var bench = copy learned
    cuts = Cuts { first: bench.now + gap * step / 12, gaps: [gap], length }
    live_with_cuts(edit bench, first_start - 10h - length, at_meals, cuts)
    range.include(live_through(edit bench, first_holiday, at_meals).food)
  }

  range
}

test "outages that are long and twice a day skew what's learned, though closer blinks needn't" {
  set_time_limit(120s)
  expect food_after_outages(gap: 6h, length: 1m).to_half_degrees() == (2.0, 4.5)
  expect food_after_outages(gap: 12h, length: 1h).to_half_degrees() == (1.5, 4.5)
}

import ../sabbath { Period, Settings }
import ./helpers { RestMinutes, calendar_of, first_start, plugged_in, run, tick, utc }

type Event =
  | wait(u8)
  | outage(u8)
  | move_door
  | move_clock(i16)
  | lose_or_set_clock
  | choose_period(u8)
  | break_or_mend_thermometers

type Events = List<Event> where it.size <= 40

// The simulated refrigerator panics if a rest is cut short, or the heater overlaps the compressor.
test "nothing harms the compressor" (events: Events, rest_minutes: RestMinutes) {
  settings = Settings { minimum_rest: rest_minutes * 1m }

  // This starts half an hour before a defrost, in a kitchen that keeps the compressor busy.
  now = utc("2027-01-08T23:00:00")
  var bench = plugged_in(now, [Period(first_start, now + 1m)], kitchen: 35.0, settings: settings)
  for event in events {
    match event {
      :wait(ticks) => _ = run(edit bench, Int(ticks) * tick)
      :outage(seconds) => bench.outage(Int(seconds) * 1s)
      :move_door => bench.refrigerator.is_open = not bench.refrigerator.is_open
      :move_clock(minutes) => bench.now += Int(minutes) * 1m
      :lose_or_set_clock => bench.is_clock_set = not bench.is_clock_set
      :choose_period(minutes) =>
        bench.set_calendar(calendar_of([Period(bench.now, bench.now + Int(minutes) * 1m + 1s)]))
      :break_or_mend_thermometers =>
        bench.refrigerator.has_thermometers = not bench.refrigerator.has_thermometers
    }

    _ = run(edit bench, 2m)
  }

  // The protection never becomes a lockout.
  expect run(edit bench, 2h).any(status => status.outputs.compressor)
}

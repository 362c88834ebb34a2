import ../bench { Bench }
import ../sabbath { Settings }
import ../simulator { Refrigerator }
import ./helpers { bench_before_period, calendar_of, run, tick }

type Event =
  | wait(u8)
  | outage(u8)
  | move_door
  | move_clock(i16)
  | lose_or_set_clock
  | choose_period(u8)
  | break_or_mend_thermometers

type Events = List<Event> where it.size <= 40
type RestMinutes = Int where 1 <= it <= 15

// The simulated refrigerator panics if a rest is cut short, or the heater overlaps the compressor.
test "nothing harms the compressor" (events: Events, rest_minutes: RestMinutes) {
  minimum_rest = rest_minutes * 1m

  // This starts half an hour before a defrost, in a kitchen that keeps the compressor busy.
  refrigerator = Refrigerator { kitchen: 35.0, minimum_rest }
  var bench = bench_before_period(-93m, 94m, refrigerator, Settings { minimum_rest })
  for event in events {
    match event {
      :wait(ticks) => _ = run(edit bench, Int(ticks) * tick)
      :outage(seconds) => bench.outage(Int(seconds) * 1s)
      :move_door => bench.refrigerator.is_open = not bench.refrigerator.is_open
      :move_clock(minutes) => bench.now += Int(minutes) * 1m
      :lose_or_set_clock => bench.is_clock_set = not bench.is_clock_set
      :choose_period(minutes) =>
        bench.set_calendar(calendar_of([(bench.now, bench.now + Int(minutes) * 1m + 1s)]))
      :break_or_mend_thermometers =>
        bench.refrigerator.has_thermometers = not bench.refrigerator.has_thermometers
    }

    _ = run(edit bench, 2m)
  }

  // The protection never becomes a lockout.
  expect run(edit bench, 2h).any(status => status.outputs.compressor)
}

import time

import ../bench { Bench }
import ../sabbath { Calendar, Period, Settings, Status }
import ../simulator { Refrigerator }

pub const candle_lighting = time.parse("2027-01-08T16:27:00-05:00") else panic("a typo")
pub const nightfall = candle_lighting + 25h

// Ticks in tests are this far apart, so that weeks go by quickly.
pub const tick = 10s

pub fn calendar_of(periods: [(Moment, Moment)]) -> Calendar {
  var calendar = Calendar()
  for (start, end) in periods { calendar.add(Period(start, end)) }
  calendar
}

// A refrigerator that's plugged in `lead` before a period of the given length.
pub fn bench_before_period(
  lead: Duration,
  length: Duration = 25h,
  refrigerator: Refrigerator = Refrigerator {},
  settings: Settings = Settings {},
) -> Bench {
  var bench = Bench(candle_lighting - lead, refrigerator, settings)
  bench.set_calendar(calendar_of([(candle_lighting, candle_lighting + length)]))
  bench
}

// Returns what each tick did. The door stays as it is.
pub fn run(edit bench: Bench, length: Duration) -> List<Status> {
  var statuses = List<Status>()
  for _ in 0..length / tick { statuses.push(bench.step(tick)) }
  statuses
}

// How long after the first of these ticks the heater came on, each time that it did.
pub fn heater_starts(statuses: [Status]) -> List<Duration> {
  var starts = List<Duration>(), was_on = false
  for index, status in statuses {
    if status.outputs.heater and not was_on { starts.push(index * tick) }
    was_on = status.outputs.heater
  }

  starts
}

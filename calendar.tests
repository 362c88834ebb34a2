import time

fn at(text: Str) -> Moment { time.parse(text) else panic("{text} isn't a time") }

fn minutes(start: Int, end: Int) -> Period {
  Period { start_minute: u32(start), end_minute: u32(end) }
}

test "a holiday that runs into the Sabbath makes one period" {
  thursday = at("2027-04-21T19:22:00-04:00")
  friday = at("2027-04-23T19:24:00-04:00")
  saturday = at("2027-04-24T20:29:00-04:00")
  var calendar = Calendar()
  calendar.add(Period(friday, saturday))
  calendar.add(Period(thursday, friday))
  expect calendar.periods() == [Period(thursday, saturday)]
}

test "seconds are rounded outward" {
  period = Period(at("2027-01-08T16:27:59Z"), at("2027-01-09T17:31:01Z"))
  expect period.start() == at("2027-01-08T16:27:00Z")
  expect period.end() == at("2027-01-09T17:32:00Z")
}

test "a period that's empty, backward or out of range is refused" {
  noon = at("2027-01-08T12:00:30Z")
  expect Period(noon, noon) fails :ends_too_soon
  expect Period(noon, noon - 1s) fails :ends_too_soon
  expect Period(Moment.epoch() - 1s, noon) fails :out_of_range
  expect Period(noon, noon + 24h * 365 * 9000) fails :out_of_range
}

test "a full calendar refuses a separate period, but takes one that merges" {
  var calendar = Calendar()
  for i in 0..max_periods { calendar.add(minutes(10 * i, 10 * i + 5)) }
  full = calendar
  expect calendar.add(minutes(6, 9)) fails CalendarFull {}
  expect calendar == full

  calendar.add(minutes(5, 10))
  expect calendar.periods().size == max_periods - 1 and calendar.periods()[0] == minutes(0, 15)
}

type Start = Int where 0 <= it < 40
type Length = Int where 1 <= it <= 8

test "a calendar agrees with a flag for each minute" (spans: [(Start, Length)]) {
  var calendar = Calendar(), is_chosen = [false; 50]
  for (start, length) in spans {
    calendar.add(minutes(start, start + length))
    is_chosen[start..start + length].fill(true)
  }

  var runs = List<Period>(), run_start = 0
  for minute, flag in is_chosen {
    if flag { continue }
    if run_start < minute { runs.push(minutes(run_start, minute)) }
    run_start = minute + 1
  }

  expect calendar.periods() == runs
  for minute in 0..is_chosen.size {
    expected = runs.first_where(run => Int(run.end_minute) > minute)
    expect calendar.current_or_next(Moment.epoch() + minute * 1m) == expected
  }
}

// Adds a day whose compressor ran for this many 255ths of the time, and its damper for half that.
fn History.add_day(edit self, share: Int, is_recovering: Bool = false) {
  for window in 0..windows_per_day {
    @windows_to_recover = u8(is_recovering and window == 3)
    @add(F64(share) / 255.0, F64(share) / 510.0)
  }
}

fn History.compressor(self) -> F64 { (@usual_share(day => day.compressor) * 255.0).round() }

fn history_of(shares: [Int]) -> History {
  var history = History {}
  for share in shares { history.add_day(share) }
  history
}

test "a day is the mean of its windows, to within a percent" (shares: [u8; windows_per_day]) {
  var history = History {}
  for share in shares { history.add(F64(share) / 255.0, 1.0 - F64(share) / 255.0) }
  mean = shares.sum(share => F64(share)) / 8.0 / 255.0
  expect (history.usual_share(day => day.compressor) - mean).abs() < 0.01
  expect (history.usual_share(day => day.damper) - (1.0 - mean)).abs() < 0.01
}

test "the usual share is the mean of the last five whole days" {
  var history = history_of([90, 100, 100, 100, 100, 105])
  history.add(1.0, 1.0)
  expect history.compressor() == 101.0 and history.windows == 41
}

test "a day that's far from the others counts for little, and of two the lower is trusted" {
  expect history_of([100, 255, 100, 100]).compressor() == 102.0
  expect history_of([100, 0, 100, 100]).compressor() == 98.0
  expect history_of([255, 100]).compressor() == 104.0
}

test "days that were recovering are left out, unless they all were" {
  var history = history_of([100])
  for _ in 0..days_kept - 1 { history.add_day(200, is_recovering: true) }
  expect history.compressor() == 100.0
  history.add_day(200, is_recovering: true)
  expect history.compressor() == 200.0
}

test "a door left ajar raises the door's minutes at once, and they fall back over days" {
  var history = History {}
  history.add_door(60.0)
  expect history.door_minutes() == 2.55
  for _ in 0..4 * windows_per_day { history.add_door(0.3) }
  expect 0.3 <= history.door_minutes() <= 0.35
}

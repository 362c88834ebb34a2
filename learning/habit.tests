test "an hour is the average of its first four days, and then takes in a quarter of each new one" {
  var hour = Hour {}
  for minutes in [1, 2, 3, 6] { hour.add(1h, minutes * 1m) }
  expect hour.door == 3000
  hour.add(1h, 7m)
  expect hour.door == 4000
}

test "part of an hour counts for that part" {
  var hour = Hour {}
  hour.add(15m, 1m)
  hour.add(0s, 0s)
  expect hour.door == 4000
  hour.add(45m, 0s)
  expect hour.door == 1000
}

test "an hour that hasn't been seen is taken to be as given" {
  var habit = Habit {}
  habit.hours[3].add(1h, 0s)
  expect habit.door_minutes(unseen: 0.5)[2..5] == [0.5, 0.0, 0.5]
}

test "the weights add up, and each is within one of its share" (minutes: [u16; 24]) {
  total = minutes.sum(each => Int(each))
  var door_minutes = [0.0; 24]
  for hour, thousandths in minutes { door_minutes[hour] = F64(thousandths) / 1000.0 }
  found = weights_of(door_minutes)
  expect (found is none) == (total == 0)
  weights = found else return
  expect weights.sum(weight => Int(weight)) == 230
  for hour, weight in weights {
    expect (Int(weight) * total - 230 * Int(minutes[hour])).abs() <= total
  }
}

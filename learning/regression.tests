import random

fn is_near(found: [F64; 3], expected: [F64; 3]) -> Bool {
  [0, 1, 2].all(i => (found[i] - expected[i]).abs() < 0.01)
}

fn Regression.add_samples<n>(edit self, truth: [F64; n], weight: F64, seed: Int) {
  var rng = random.new(seed)
  for _ in 0..200 {
    var terms = [0.0; n], value = 0.0
    for i in 0..n {
      terms[i] = rng.float()
      value += terms[i] * truth[i]
    }

    @add(terms, value, weight)
  }
}

test "a regression recovers a linear function" (a: i8, b: i8, c: i8, seed: Int) {
  truth = [F64(a), F64(b), F64(c)]
  var fit = Regression<3>()
  fit.add_samples(truth, 1.0, seed)
  expect is_near(fit.solve(), truth)
}

test "samples count according to their weights" {
  var fit = Regression<3>()
  fit.add_samples([9.0, 9.0, 9.0], 1.0, 1)
  fit.add_samples([1.0, -3.0, 5.0], 3.0, 1)
  expect is_near(fit.solve(), [3.0, 0.0, 6.0])
}

test "it finds the best line through scattered points, and ignores a term that's always 0" {
  var fit = Regression<3>()
  for (x, y) in [(1.0, 6.0), (2.0, 5.0), (3.0, 7.0), (4.0, 10.0)] { fit.add([1.0, 0.0, x], y, 1.0) }
  expect is_near(fit.solve(), [3.5, 0.0, 1.4])
}

// Fits a heat balance to some samples.
//
// Over a few hours, the cooling that was delivered equals the heat that came through the walls,
// plus the heat that came through the door and from the heater, less what the contents kept:
//
//   share of the time = walls + a * door minutes + b * heater's share
//     + c * fridge's warming + d * freezer's warming
//
// The compressor and the damper each get their own fit.

must only panic explicitly

import ../board { Temperatures }
import ./regression { Regression }
import ./window { Sample, steady }

// A window whose share is further than this from the fit gets less weight. Otherwise Friday's pot
// of hot soup would be planned for again on Saturday.
const usual_error = 0.02
const fitting_passes = 10

const term_count = 5

type Terms = [F64; term_count]

fn terms(door_minutes: F64, heater_share: F64, warming: Temperatures) -> Terms {
  [1.0, door_minutes, heater_share, warming.fridge, warming.freezer]
}

fn terms_of(sample: Sample) -> Terms {
  terms(sample.need.door_minutes, sample.heater_share, sample.warming)
}

pub type Fit { coefficients: Terms, mean_heater_share: F64 }

// Huber's robust regression, by least squares with the weights revised on each pass.
pub fn Fit.new(samples: [Sample], share_of: fn(Sample) -> F64) -> Fit {
  var coefficients = [0.0; term_count]
  for pass in 0..fitting_passes {
    var regression = Regression<term_count>()
    for sample in samples {
      row = terms_of(sample)
      share = share_of(sample)
      error = (share - predict(coefficients, row)).abs()
      weight = if pass == 0 or error <= usual_error { 1.0 } else { usual_error / error }
      regression.add(row, share, weight)
    }

    coefficients = regression.solve()
  }

  mean_heater_share = samples.sum(sample => sample.heater_share) / F64(samples.size)
  Fit { coefficients, mean_heater_share }
}

// The share that leaves no warming, with that much door and the usual defrosts.
pub fn Fit.steady_share(self, door_minutes: F64) -> F64 {
  predict(@coefficients, terms(door_minutes, @mean_heater_share, steady))
}

// The standard error of one window's share. Pass what it was fitted to.
pub fn Fit.share_error(self, samples: [Sample], share_of: fn(Sample) -> F64) -> F64 {
  squares =
    samples.sum(sample => (share_of(sample) - predict(@coefficients, terms_of(sample))).powi(2))
  (squares / F64(samples.size - term_count)).sqrt()
}

fn predict(coefficients: Terms, row: Terms) -> F64 {
  var sum = 0.0
  for i, term in row { sum += coefficients[i] * term }
  sum
}

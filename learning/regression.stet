// A weighted least-squares fit of a linear function of n terms, in constant memory.

must only panic explicitly

// The sums of the normal equations. Only the lower triangle of `products` is used.
pub type Regression<n> { products: [[F64; n]; n], moments: [F64; n] }

// Keeps the fit solvable when a term never varies, and gives such a term no weight.
const ridge = 1e-6

pub fn Regression.new<n>() -> Regression<n> {
  Regression { products: [[0.0; n]; n], moments: [0.0; n] }
}

pub fn Regression.add<n>(edit self, terms: [F64; n], value: F64, weight: F64) {
  for row in 0..n {
    @moments[row] += weight * terms[row] * value
    for column in 0..=row {
      @products[row][column] += weight * terms[row] * terms[column]
    }
  }
}

// Returns each term's coefficient, by Cholesky decomposition.
pub fn Regression.solve<n>(self) -> [F64; n] {
  var lower = [[0.0; n]; n], solution = copy @moments
  for row in 0..n {
    for column in 0..=row {
      var rest = @products[row][column]
      for k in 0..column { rest -= lower[row][k] * lower[column][k] }
      lower[row][column] = if column < row {
        rest / lower[column][column]
      } else {
        (rest + ridge).sqrt()
      }
    }

    for k in 0..row { solution[row] -= lower[row][k] * solution[k] }
    solution[row] /= lower[row][row]
  }

  for row in reverse 0..n {
    for k in row + 1..n { solution[row] -= lower[k][row] * solution[k] }
    solution[row] /= lower[row][row]
  }

  solution
}

// Fits the weights of n terms to observations, without storing the observations.

// A term that adds less than this share of itself to the others is only rounding error.
const min_independence = 1e-9

// The normal equations: `products` times the weights equals `targets`.
pub type LeastSquares<n> { products: [[F64; n]; n], targets: [F64; n] }

pub fn LeastSquares.new<n>() -> LeastSquares<n> {
  LeastSquares { products: [[0.0; n]; n], targets: [0.0; n] }
}

pub fn LeastSquares.observe<n>(edit self, terms: [F64; n], value: F64) {
  for row in 0..n {
    for column in 0..n { @products[row][column] += terms[row] * terms[column] }
    @targets[row] += terms[row] * value
  }
}

// Returns none if the observations don't settle every weight.
pub fn LeastSquares.solve<n>(self) -> [F64; n]? {
  // The matrix is symmetric and positive, so elimination needs no swaps.
  var products = copy @products, weights = copy @targets
  for pivot in 0..n {
    if not (products[pivot][pivot] > min_independence * @products[pivot][pivot]) { return none }
    for row in pivot + 1..n {
      factor = products[row][pivot] / products[pivot][pivot]
      for column in 0..n { products[row][column] -= factor * products[pivot][column] }
      weights[row] -= factor * weights[pivot]
    }
  }

  for row in reverse 0..n {
    for column in row + 1..n { weights[row] -= products[row][column] * weights[column] }
    weights[row] /= products[row][row]
  }

  weights
}

pub fn weighted_sum<n>(weights: [F64; n], terms: [F64; n]) -> F64 {
  var sum = 0.0
  for i in 0..n { sum += weights[i] * terms[i] }
  sum
}

// What the linear and cubic blends should give, worked out in integers so that nothing is rounded
// until the end.

pub const one = 1_000_000_000

// A blend's position or a mixer's share, in billionths.
pub type Fraction = Int where 0 < it < one

// The slowest fade's first share is tiny, and its last rounds to 1.
pub fn shares_around(part: Fraction) -> [F64; 4] { [F64(2.0).powi(-56), F64(part) / 1e9, 0.5, 1.0] }

// The polynomial through two or four evenly spaced samples, at a position between the middle two
// that's given in billionths.
pub fn polynomial_at(near: [Int], position: Int) -> F64 {
  x = (near.size / 2 - 1) * one + position

  // Neville's rule. Each pass joins neighboring polynomials into one of the next degree.
  var numerators = near.map(i128), denominator = i128(1)
  for degree in 1..near.size {
    numerators = List.filled_by(near.size - degree, i => {
      numerators[i] * i128((i + degree) * one - x) + numerators[i + 1] * i128(x - i * one)
    })

    denominator *= i128(degree * one)
  }

  F64(numerators[0]) / F64(denominator)
}

// Whether a value is that polynomial's, give or take a few roundings of the largest sample.
pub fn follows_polynomial<T: Float + Ordered>(value: T, near: [Int], position: Int) -> Bool {
  largest = near.map(sample => sample.abs()).max() else 0
  (F64(value) - polynomial_at(near, position)).abs() <= 6.0 * F64(T.epsilon()) * F64(largest)
}

expect polynomial_at([10, 20], one / 4) == 12.5
expect polynomial_at([-1, 0, 1, 8], one / 2) == 0.125
expect polynomial_at([16, 0, 0, 0], one / 2) == -1.0

// The built-in mixers' arithmetic, in both sizes of float.
import delayline { Mixer }
import random
import ./exact { Fraction, follows_polynomial, shares_around }

fn straight<T: Float>(from: T, to: T, share: F64) -> T { Mixer<T>.straight().mix(from, to, share) }

test "a straight mix agrees with exact arithmetic" (seed: u64, share: Fraction) {
  var rng = random.new(seed)
  near = List.filled_by(2, _ => rng.below(1 << 25) - (1 << 24))
  expect follows_polynomial(straight(F64(near[0]), F64(near[1]), F64(share) / 1e9), near, share)
  expect follows_polynomial(straight(F32(near[0]), F32(near[1]), F64(share) / 1e9), near, share)
}

fn equal_power<T: Float + Ordered>(from: T, to: T, share: F64) -> F64 {
  F64(Mixer<T>.equal_power().mix(from, to, share))
}

test "equal power weighs by the cosine and sine of 30, 45 and 60 degrees" {
  (share, cosine, sine) = each(
    (1.0 / 3.0, F64(0.75).sqrt(), 0.5),
    (0.5, F64(0.5).sqrt(), F64(0.5).sqrt()),
    (2.0 / 3.0, 0.5, F64(0.75).sqrt()),
  )

  expect equal_power<F64>(3.0, -7.0, share).is_near(3.0 * cosine - 7.0 * sine, 1e-14)
  expect equal_power<F32>(3.0, -7.0, share).is_near(3.0 * cosine - 7.0 * sine, 1e-6)
}

test "equal power's weights have squares that add up to 1" (part: Fraction) {
  for share in shares_around(part) {
    wide = equal_power<F64>(1.0, 0.0, share).powi(2) + equal_power<F64>(0.0, 1.0, share).powi(2)
    narrow = equal_power<F32>(1.0, 0.0, share).powi(2) + equal_power<F32>(0.0, 1.0, share).powi(2)
    expect wide.is_near(1.0, 1e-15) and narrow.is_near(1.0, 2e-7)
  }
}

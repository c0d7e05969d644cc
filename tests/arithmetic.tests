// The built-in blends' arithmetic, in both sizes of float.
import delayline { Blend, Delay, DelayLine }
import random
import ./exact { Fraction, follows_polynomial, one }

fn mixed<T: Float + Ordered>(near: [T], position: Fraction) -> T {
  blend = if near.size == 2 { Blend<T>.linear() } else { Blend<T>.cubic() }
  blend.mix(near, F64(position) / 1e9)
}

// The samples have 24 bits and the scale is a power of two, so even an F32 holds them exactly.
fn check_against_exact<T: Float + Ordered>(seed: u64, scale: T) {
  var rng = random.new(seed)
  for size in [2, 4] {
    near = List.filled_by(size, _ => rng.below(1 << 24) * (2 * rng.below(2) - 1))
    for position in [1, one / 2, one - 1, 1 + rng.below(one - 1)] {
      value = mixed(near.map(sample => T(sample) * scale), position)
      expect follows_polynomial(value / scale, near, position)
    }
  }
}

test "the blends agree with exact arithmetic, on small and large samples" (seed: u64) {
  for power in [-900, -24, 0, 999] { check_against_exact(seed, F64(2.0).powi(power)) }
  for power in [-80, -24, 0, 103] { check_against_exact(seed, F32(2.0).powi(power)) }
}

test "any finite constant comes out exactly" (wide: F64, narrow: F32, position: Fraction) {
  for size in [2, 4] {
    if wide.is_finite() { expect mixed(List.filled(size, wide), position) == wide }
    if narrow.is_finite() { expect mixed(List.filled(size, narrow), position) == narrow }
  }
}

test "a position that would round to 1 in 32 bits doesn't overshoot the newer sample" {
  expect mixed<F32>([1e8, 1.0], one - 1) == 1.1
  expect mixed<F32>([21_236_392.0, 1.0], 999_999_971).is_near(1.6158553, 1e-6)
}

fn check_far_apart<T: Float + Ordered>(large: T) {
  expect mixed([-large, large], one / 2) == 0.0
  expect mixed([-large, large], one / 4) == -large / 2.0
  expect mixed([-large, -large, large, large], one / 2) == 0.0
  expect mixed([large, -large, large, large], one / 2) == -large / 8.0
}

test "samples can be so far apart that their difference overflows" {
  check_far_apart(F64(2.0).powi(1023))
  check_far_apart(F32(2.0).powi(127))
}

fn cubic_reading<T: Float + Ordered>(delay: Delay, samples: [T]) -> T {
  var line = DelayLine<T>.new(0.0)
  line.add_tap("a", delay, Blend.cubic())
  line.push_block(samples)
  line.read("a")
}

fn check_at_the_limit<T: Float + Ordered>() {
  largest = T.max_value()
  expect cubic_reading<T>(1.000000001, [largest, 1.0, -largest, largest]) == -largest
  expect cubic_reading<T>(1.5, [0.0, largest, largest, 0.0]) == largest
  expect cubic_reading<T>(1.5, [0.0, -largest, -largest, 0.0]) == -largest
  expect not cubic_reading<T>(1.5, [0.0, T.infinity(), largest, 0.0]).is_finite()
}

test "a cubic tap reads the largest float where its curve goes beyond that" {
  if each(32, 64) == 32 { check_at_the_limit<F32>() } else { check_at_the_limit<F64>() }
}

test "a cubic reading that rounds to just under the largest float stays there" {
  near = [
    -1.197495348996719e308, 7.07742026133689e307, 1.7957458097959127e308, -5.676505464568667e307,
  ]
  expect cubic_reading<F64>(1.107578361, near) == F64.max_value().nextafter(0.0)
}

fn any_large_sample<T: Float + Ordered>(edit rng: random.Rng) -> T {
  size = match rng.below(4) {
    0 => T.max_value()
    1 => T.max_value() * (1.0 - T(rng.below(4)) * T.epsilon())
    2 => T.max_value() * T(rng.float())
    else => T(rng.below(2))
  }

  if rng.below(2) == 0 { size } else { -size }
}

// A quarter of the size is too small to overflow, and is rounded in just the same way.
fn check_against_smaller<T: Float + Ordered>(seed: u64) {
  var rng = random.new(seed)
  near = List.filled_by(4, _ => any_large_sample<T>(edit rng))
  edge = 1 + rng.below(1 << rng.below(10))
  limit = T.max_value() / 4.0
  for position in [edge, one / 2, one - edge, 1 + rng.below(one - 1)] {
    smaller = mixed(near.map(sample => sample / 4.0), position)
    expect mixed(near, position) == 4.0 * smaller.clamp(-limit, limit)
  }
}

test "a cubic blend of large samples is that of smaller ones, scaled up and kept in range" (
  seed: u64,
) {
  check_against_smaller<F64>(seed)
  check_against_smaller<F32>(seed)
}

test "a cubic blend is finite if, and only if, all its samples are" (
  wide: [F64; 4],
  narrow: [F32; 4],
  position: Fraction,
) {
  expect mixed(wide, position).is_finite() == wide.all(sample => sample.is_finite())
  expect mixed(narrow, position).is_finite() == narrow.all(sample => sample.is_finite())
}

test "a sample that isn't finite is never hidden" {
  var near = List.filled(each(2, 4), 1.0)
  near[each(0..near.size)] = each(F64.nan(), F64.infinity(), -F64.infinity())
  position = each(1, one / 2, one - 1)
  expect not mixed(near, position).is_finite()
  expect not mixed(near.map(F32), position).is_finite()
}

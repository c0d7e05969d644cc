// Ways to make up a value between two samples.

// A number of samples on one side of a reading point. Both sides together have to fit in a list.
pub type Reach = Int where 1 <= it <= 1 << 47

// `mix` is given `older` samples from before the reading point and then `newer` from after it,
// oldest first. Its second argument says where the point lies between the two samples beside it:
// near 0 it's close to the older one, and near 1 to the newer. It's never called for a whole delay.
pub data Blend<T> { older: Reach, newer: Reach, mix: fn([T], F64) -> T }

// Takes the closer sample, or the older one at a tie. It suits samples that can't be mixed.
pub fn Blend.nearest<T: Copy + Owned>() -> Blend<T> {
  Blend { older: 1, newer: 1, mix: mix_nearest }
}

// Follows the straight line through the two samples beside the point.
pub fn Blend.linear<T: Float>() -> Blend<T> { Blend { older: 1, newer: 1, mix: mix_linear } }

// Follows the cubic through two samples on each side (Lagrange interpolation). It dulls high
// frequencies less than `linear` does, but can overshoot the samples.
pub fn Blend.cubic<T: Float>() -> Blend<T> { Blend { older: 2, newer: 2, mix: mix_cubic } }

fn mix_nearest<T: Copy + Owned>(samples: [T], position: F64) -> T {
  [older, newer] = samples else panic("a nearest blend takes two samples")
  if position > 0.5 { newer } else { older }
}

fn mix_linear<T: Float>(samples: [T], position: F64) -> T {
  [older, newer] = samples else panic("a linear blend takes two samples")
  between(older, newer, position)
}

// This goes at most halfway from the closer value, so that rounding can't take it past the other.
pub fn between<T: Float>(older: T, newer: T, position: F64) -> T {
  if position > 0.5 {
    toward(newer, older, T(1.0 - position))
  } else {
    toward(older, newer, T(position))
  }
}

// This scales the samples before it subtracts them, since their whole difference could overflow.
fn toward<T: Float>(from: T, to: T, share: T) -> T { from + (to * share - from * share) }

// This works on differences from b, so that a constant input comes out exactly. They're halved so
// that they can't overflow.
fn mix_cubic<T: Float>(samples: [T], position: F64) -> T {
  [a, b, c, d] = samples else panic("a cubic blend takes four samples")
  t = T(position)
  weight_a = t * (1.0 - t) * (t - 2.0) / 6.0
  weight_c = (t + 1.0) * t * (2.0 - t) / 2.0
  weight_d = (t + 1.0) * t * (t - 1.0) / 6.0
  half =
    weight_a * (a / 2.0 - b / 2.0) + weight_c * (c / 2.0 - b / 2.0) + weight_d * (d / 2.0 - b / 2.0)
  value = b + half + half
  if is_infinite(value) and are_finite(a, b, c, d) { largest_toward(value) } else { value }
}

// These use only `==` and arithmetic, so that a block's readings are still worked out in vectors.
fn is_infinite<T: Float>(value: T) -> Bool {
  value == T(F64.infinity()) or value == T(-F64.infinity())
}

fn are_finite<T: Float>(a: T, b: T, c: T, d: T) -> Bool {
  (a - a) + (b - b) + (c - c) + (d - d) == 0.0
}

// The largest float with an infinity's sign.
fn largest_toward<T: Float>(infinity: T) -> T {
  largest = if T.float_bits() == 32 { T(F32.max_value()) } else { T(F64.max_value()) }
  if infinity == T(F64.infinity()) { largest } else { -largest }
}

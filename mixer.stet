// Ways to mix a tap's two readings while it fades from one delay to another.
import math { pi }
import ./blend { between }

// `mix` is given the reading at the old delay, the reading at the new one, and the share of the
// fade that's done, from 0 to 1. It's only called after the fade's first push and before its last.
pub data Mixer<T> { mix: fn(T, T, F64) -> T }

// Weighs the old reading by 1 - share and the new by share. It never leaves the range of two finite
// readings, so it can't boost a feedback loop.
pub fn Mixer.straight<T: Float>() -> Mixer<T> { Mixer { mix: between } }

// Weighs them by the cosine and sine of share times 90 degrees, which keeps unrelated sounds
// equally loud. Beware that it boosts readings that are alike, by up to 1.41 times, so it can make
// a feedback loop grow.
pub fn Mixer.equal_power<T: Float>() -> Mixer<T> { Mixer { mix: mix_equal_power } }

fn mix_equal_power<T: Float>(from: T, to: T, share: F64) -> T {
  angle = share * (pi / 2.0)
  from * T(angle.cos()) + to * T(angle.sin())
}

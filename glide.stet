// A delay that moves in a straight line, and then rests.
import ./delay { Delay }

// The delay is `from` at the step `start`, and `to` from `length` steps later. It's worked out from
// the step, and not added up, so it can't drift or depend on how the steps were grouped.
pub data Glide { from: Delay, to: Delay, start: Int, length: Size }

pub fn Glide.resting(delay: Delay) -> Glide {
  Glide { from: delay, to: delay, start: 0, length: 0 }
}

pub fn Glide.has_arrived(self, step: Int) -> Bool { step - @start >= @length }

// A delay along the way is rounded toward `from`.
pub fn Glide.delay_at(self, step: Int) -> Delay {
  proved require step >= @start

  if @has_arrived(step) { return @to }
  done = step - @start
  distance = i128(@to.units) - i128(@from.units)
  Delay.units(Int(i128(@from.units) + distance * i128(done) / i128(@length)))
}

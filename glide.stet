// A delay that moves in a straight line, and then rests.
import ./delay { Delay, units_per_step }

// The delay is `from` at the step `start`, and `to` from `length` steps later. It's worked out from
// the step, and not added up, so it can't drift or depend on how the steps were grouped.
pub data Glide { from: Delay, to: Delay, start: Int, length: Size }

pub fn Glide.resting(delay: Delay) -> Glide {
  Glide { from: delay, to: delay, start: 0, length: 0 }
}

pub fn Glide.has_arrived(self, step: Int) -> Bool { step - @start >= @length }

// A delay along the way is rounded toward `from`.
pub fn Glide.delay_at(self, step: Int) -> Delay {
  require step >= @start
  claim result.units == @units_at(step)

  // It never overshoots, and it starts and arrives on time.
  claim min(@from, @to) <= result <= max(@from, @to)
  claim if step >= @start + @length { result == @to } else if step == @start { result == @from }

  if @has_arrived(step) { return @to }
  done = step - @start
  distance = i128(@to.units) - i128(@from.units)
  Delay.units(Int(i128(@from.units) + distance * i128(done) / i128(@length)))
}

// The delay at a step, in billionths.
pub spec fn Glide.units_at(self, step: Int) -> Int {
  claim min(@from.units, @to.units) <= result <= max(@from.units, @to.units)

  if step >= @start + @length { return @to.units }
  if step <= @start { return @from.units }
  @from.units + (@to.units - @from.units) * (step - @start) / @length
}

// A glide only ever moves toward its target.
pub proof fn never_turns_back(glide: Glide, now: Int, later: Int) {
  require now <= later

  claim min(glide.units_at(now), glide.to.units) <= glide.units_at(later)
  claim glide.units_at(later) <= max(glide.units_at(now), glide.to.units)
}

// Take a limit that grows by one at each step. A glide that's within it now and at its end is
// within it from now on.
pub proof fn keeps_pace(glide: Glide, limit: Int, now: Int, step: Int) {
  require glide.start <= now <= step
  require glide.units_at(now) <= limit * units_per_step
  require glide.to.units <= (limit + max(glide.start + glide.length - now, 0)) * units_per_step

  claim glide.units_at(step) <= (limit + step - now) * units_per_step

  // A slow glide falls behind the limit after `now`, and a fast one nears it until its end.
  distance = glide.to.units - glide.from.units
  if step < glide.start + glide.length and distance > 0 {
    done = step - glide.start
    shares_keep_pace(distance, glide.length, now - glide.start, done, units_per_step)
    shares_keep_pace(distance, glide.length, done, glide.length, units_per_step)
  }
}

// Take a floor that rises by one at each step. A glide that's above it at two steps is in between.
pub proof fn stays_above(glide: Glide, floor: Int, first: Int, step: Int, last: Int) {
  require glide.start <= first <= step <= last
  require glide.units_at(first) >= floor * units_per_step
  require glide.units_at(last) >= (floor + last - first) * units_per_step

  claim glide.units_at(step) >= (floor + step - first) * units_per_step

  // A fast glide pulls away from the floor after `first`, and any other nears it until `last`.
  distance = glide.to.units - glide.from.units
  if step >= glide.start + glide.length or distance <= 0 {
    // The delay is no longer growing, so it is at least what it will be at `last`.
    never_turns_back(glide, step, last)
  } else {
    done = step - glide.start
    shares_keep_pace(distance, glide.length, first - glide.start, done, units_per_step)
    shares_keep_pace(
      distance,
      glide.length,
      done,
      min(last - glide.start, glide.length),
      units_per_step,
    )
  }
}

// Rounding down doesn't change whether equal shares of a distance are above or below a whole rate.
proof fn shares_keep_pace(distance: Int, length: Int, a: Int, b: Int, rate: Int) {
  require distance >= 0 and length > 0 and 0 <= a <= b

  spec gain = distance * b / length - distance * a / length
  claim if distance >= rate * length { gain >= rate * (b - a) } else { gain <= rate * (b - a) }
}

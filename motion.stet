// Which delays a tap reads at each step from now on. A push doesn't change a motion, since all of
// it is worked out from the step, so nothing can depend on how the steps were grouped.
import ./delay { Delay, units_per_step }
import ./fade { Fade }
import ./glide { Glide }
import ./mixer { Mixer }

// A glide or a fade stays here when it has ended, and the tap then rests at its last delay.
pub type Motion<T> =
  | gliding(Glide)
  | fading(Fade<T>, Fade<T>?)  // A second fade starts where and when the first ends.

pub fn Motion.resting(delay: Delay) -> Motion<T> { :gliding(Glide.resting(delay)) }

// The delay that it comes to rest at.
pub fn Motion.destination(self) -> Delay {
  claim if @is_well_formed() { result.units == @units_at(@last_step()) }

  match self {
    :gliding(glide) => glide.to
    :fading(first, second) => second?.to else first.to
  }
}

// The step from which it rests.
pub fn Motion.end(self) -> Int {
  match self {
    :gliding(glide) => glide.start + glide.length
    :fading(first, second) => second?.end() else first.end()
  }
}

// Whether a fade is under way or waiting.
pub fn Motion.has_fade(self, step: Int) -> Bool { self is :fading(_, _) and step < @end() }

// During a fade, this is the old delay.
pub fn Motion.delay_at(self, step: Int) -> Delay {
  claim if @is_defined_at(step) { result.units == @units_at(step) }

  match self {
    :gliding(glide) => glide.delay_at(step)
    :fading(_, some(second)) if step >= second.start => second.delay_at(step)
    :fading(first, _) => first.delay_at(step)
  }
}

pub fn Motion.fade_under_way(self, step: Int) -> read Fade<T>? {
  claim identical(result, @mixing_at(step))

  match self {
    :fading(first, _) if first.is_under_way(step) => first
    :fading(_, some(second)) if second.is_under_way(step) => second
    else => none
  }
}

// The same, but it moves the fade out, since a copy would copy all that its mixer holds.
fn Motion.into_fade_under_way(take self, step: Int) -> Fade<T>? {
  claim identical(result, (old self).mixing_at(step))

  match take self {
    :fading(first, _) if first.is_under_way(step) => first
    :fading(_, some(second)) if second.is_under_way(step) => second
    else => none
  }
}

// The longest delay that's read at this step or a later one.
pub fn Motion.longest_from(self, step: Int) -> Delay {
  longest = max(@delay_at(step), @destination())
  if self is :fading(first, some(second)) and step < second.end() {
    max(longest, first.to)
  } else {
    longest
  }
}

// How many pushes it would take for a new fade of this many steps to read its new delay.
pub fn Motion.steps_to_first_read(self, now: Int, steps: Size) -> Size {
  claim result == @pushes_to_first_read(now, steps)

  if steps == 0 { return 0 }
  if @fade_under_way(now) is some(fade) { fade.end() - now + 1 } else { 1 }
}

// Returns the motion with a glide from where it is now, in place of all else. With 0 steps, that's
// a jump.
pub fn Motion.with_glide(self, now: Int, to: Delay, steps: Size) -> Motion<T> {
  :gliding(Glide { from: @delay_at(now), to, start: now, length: steps })
}

// Returns the motion with a new fade, which follows the one that's under way and replaces all else.
pub fn Motion.with_fade(
  take self,
  now: Int,
  to: Delay,
  steps: Size,
  take mixer: Mixer<T>,
) -> Motion<T> {
  require steps > 0
  claim if (old self).is_defined_at(now) { result.has_queued(old self, now, to, steps, old mixer) }

  from = @delay_at(now)
  if @into_fade_under_way(now) is some(current) {
    if to == current.to { return :fading(current, none) }
    next = Fade { from: current.to, to, start: current.end(), length: steps, mixer }
    return :fading(current, next)
  }

  if to == from { return Motion.resting(to) }
  :fading(Fade { from, to, start: now, length: steps, mixer }, none)
}

// Whether it gives a delay for this step and every later one. For that it has to be well formed,
// and to have begun.
pub spec fn Motion.is_defined_at(self, step: Int) -> Bool {
  @is_well_formed() and 0 <= @first_step() <= step
}

// Whether each fade takes some steps, and any second one follows on from the first.
spec fn Motion.is_well_formed(self) -> Bool {
  opaque
  :fading(first, second) = self else return true
  first.length > 0
    and if second is some(next) {
      next.start == first.start + first.length and next.from == first.to and next.length > 0
    }
}

spec fn Motion.first_step(self) -> Int {
  opaque
  match self {
    :gliding(glide) => glide.start
    :fading(first, _) => first.start
  }
}

// Whether every delay that it reads from `now` on is at least this many billionths.
pub spec fn Motion.is_at_least(self, units: Int, now: Int) -> Bool {
  every step: Int {
    if step >= now {
      @units_at(step) >= units and @incoming_units_at(step) >= units
    }
  }
}

// Whether it reads only whole delays, and doesn't glide.
pub spec fn Motion.stays_whole(self) -> Bool {
  opaque
  match self {
    :gliding(glide) => glide.length == 0 and are_whole(glide.from, glide.to)
    :fading(first, second) => are_whole(first.from, first.to)
      and if second is some(next) { are_whole(next.from, next.to) }
  }
}

spec fn are_whole(a: Delay, b: Delay) -> Bool {
  a.units % units_per_step == 0 and b.units % units_per_step == 0
}

// The delay at a step, in billionths. A fade changes it at its last push.
pub spec fn Motion.units_at(self, step: Int) -> Int {
  opaque
  match self {
    :gliding(glide) => glide.units_at(step)
    :fading(_, some(next)) if step >= next.start + next.length => next.to.units
    :fading(first, _) if step >= first.start + first.length => first.to.units
    :fading(first, _) => first.from.units
  }
}

// The delay that's being faded in at a step, or else the only one that's read. A fade changes this
// at its first push.
pub spec fn Motion.incoming_units_at(self, step: Int) -> Int {
  opaque
  match self {
    :gliding(glide) => glide.units_at(step)
    :fading(_, some(next)) if step > next.start => next.to.units
    :fading(first, _) if step > first.start => first.to.units
    :fading(first, _) => first.from.units
  }
}

// The fade that mixes two readings at a step.
pub spec fn Motion.mixing_at(self, step: Int) -> Fade<T>? {
  opaque

  claim if @is_well_formed() {
    if result is some(fade) {
      fade.from.units == @units_at(step) and fade.to.units == @incoming_units_at(step)
    } else {
      @units_at(step) == @incoming_units_at(step)
    }
  }

  :fading(first, second) = self else return none
  if 0 < step - first.start < first.length { return first }
  if second is some(next) and 0 < step - next.start < next.length { next } else { none }
}

// The step of its last glide's or fade's last push.
pub spec fn Motion.last_step(self) -> Int {
  match self {
    :gliding(glide) => glide.start + glide.length
    :fading(first, second) => first.start + first.length + (second?.length else 0)
  }
}

pub spec fn Motion.is_fading(self, step: Int) -> Bool {
  self is :fading(_, _) and step < @last_step()
}

// Whether it has this delay now, or will have when its glide or one of its fades ends.
pub spec fn Motion.is_at_or_going_to(self, delay: Delay, now: Int) -> Bool {
  first_end = if self is :fading(first, _) { first.start + first.length } else { now }
  delay.units == @units_at(now)
    or delay.units == @units_at(max(now, first_end))
    or delay.units == @units_at(max(now, @last_step()))
}

// The step just before the first push of a fade that's asked for now.
pub spec fn Motion.next_start(self, now: Int) -> Int {
  if @mixing_at(now) is some(fade) { fade.start + fade.length } else { now }
}

// How many pushes from now a new fade first reads its new delay.
pub spec fn Motion.pushes_to_first_read(self, now: Int, steps: Int) -> Int {
  if steps == 0 { 0 } else { @next_start(now) + 1 - now }
}

// Whether this is the motion `before` once it has been asked for a fade of one step or more.
pub spec fn Motion.has_queued(
  self,
  before: Motion<T>,
  now: Int,
  to: Delay,
  steps: Int,
  mixer: Mixer<T>,
) -> Bool {
  opaque
  start = before.next_start(now)
  from = before.units_at(start)
  if before.mixing_at(now) is some(current) {
    self is :fading(first, second)
      and identical(first, current)
      and if from == to.units {
        second is none
      } else {
        second is some(next) and next.is_made_of(from, to, start, steps, mixer)
      }
  } else if from == to.units {
    self is :gliding(glide) and glide == Glide { from: to, to, start: 0, length: 0 }
  } else {
    self is :fading(first, none) and first.is_made_of(from, to, start, steps, mixer)
  }
}

// What a motion reads at a step, once it has been asked for a fade.
pub proof fn reads_as_queued<T: Copy + Owned>(
  motion: Motion<T>,
  before: Motion<T>,
  now: Int,
  to: Delay,
  steps: Int,
  mixer: Mixer<T>,
  step: Int,
) {
  require before.is_defined_at(now) and motion.has_queued(before, now, to, steps, mixer)
  require steps > 0 and step >= now

  spec start = before.next_start(now)
  spec from = before.units_at(start)
  claim start >= now and motion.is_defined_at(now)
  claim if step <= start {
    identical(motion.mixing_at(step), before.mixing_at(step))
      and motion.units_at(step) == before.units_at(step)
  } else if step - start < steps and from != to.units {
    motion.mixing_at(step) is some(fade) and fade.is_made_of(from, to, start, steps, mixer)
  } else {
    motion.mixing_at(step) is none and motion.units_at(step) == to.units
  }
}

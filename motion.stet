// Which delays a tap reads at each step from now on. A push doesn't change a motion, since all of
// it is worked out from the step, so nothing can depend on how the steps were grouped.
import ./delay { Delay }
import ./fade { Fade }
import ./glide { Glide }
import ./mixer { Mixer }

// A glide or a fade stays here when it has ended, and the tap then rests at its last delay.
pub type Motion<T> =
  | gliding(Glide)
  | fading(Fade<T>, Fade<T>?)  // A second fade starts where and when the first ends.

pub fn Motion.resting(delay: Delay) -> Motion<T> { :gliding(Glide.resting(delay)) }

// The delay that it comes to rest at.
pub fn Motion.destination(self) -> Delay {
  match self {
    :gliding(glide) => glide.to
    :fading(first, second) => second?.to else first.to
  }
}

// The step from which it rests.
pub fn Motion.end(self) -> Int {
  match self {
    :gliding(glide) => glide.start + glide.length
    :fading(first, second) => second?.end() else first.end()
  }
}

// Whether a fade is under way or waiting.
pub fn Motion.has_fade(self, step: Int) -> Bool { self is :fading(_, _) and step < @end() }

// During a fade, this is the old delay.
pub fn Motion.delay_at(self, step: Int) -> Delay {
  match self {
    :gliding(glide) => glide.delay_at(step)
    :fading(_, some(second)) if step >= second.start => second.delay_at(step)
    :fading(first, _) => first.delay_at(step)
  }
}

pub fn Motion.fade_under_way(self, step: Int) -> read Fade<T>? {
  match self {
    :fading(first, _) if first.is_under_way(step) => first
    :fading(_, some(second)) if second.is_under_way(step) => second
    else => none
  }
}

// The longest delay that's read at this step or a later one.
pub fn Motion.longest_from(self, step: Int) -> Delay {
  longest = max(@delay_at(step), @destination())
  if self is :fading(first, some(second)) and step < second.end() {
    max(longest, first.to)
  } else {
    longest
  }
}

// How many pushes it would take for a new fade of this many steps to read its new delay.
pub fn Motion.steps_to_first_read(self, now: Int, steps: Size) -> Size {
  if steps == 0 { return 0 }
  if @fade_under_way(now) is some(fade) { fade.end() - now + 1 } else { 1 }
}

// Returns the motion with a new fade, which follows the one that's under way and replaces all else.
pub fn Motion.with_fade(self, now: Int, to: Delay, steps: Size, take mixer: Mixer<T>) -> Motion<T> {
  if steps == 0 {
    return :gliding(Glide { from: @delay_at(now), to, start: now, length: 0 })
  }

  if @fade_under_way(now) is some(current) {
    if to == current.to { return :fading(current, none) }
    next = Fade { from: current.to, to, start: current.end(), length: steps, mixer }
    return :fading(current, next)
  }

  from = @delay_at(now)
  if to == from { return Motion.resting(to) }
  :fading(Fade { from, to, start: now, length: steps, mixer }, none)
}

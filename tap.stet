// One reading point on a line, and how much history it needs. Each of its three jobs has a part of
// its own, with the spec functions that check it.
//
// A `step` here is a time, given as the number of samples that have been pushed by then.
import ./blend { Blend }
import ./delay {
  Delay, DelayRange, gap_to_whole, is_whole, rounded_down, rounded_up, units_per_step,
}
import ./fade { Fade }
import ./glide { Glide, keeps_pace, stays_above }
import ./mixer { Mixer }
import ./motion { Motion, reads_as_queued }
import ./refusal { Reason }
import ./store { Store }

part tap/allowing, tap/looking_ahead, tap/reading

pub data Tap<T: Copy + Owned> { motion: Motion<T>, blend: Blend<T>?, feeds_back: Bool }

// How many samples past the nearest one the blend needs, on each side of the reading point.
fn Tap.extra_older(self) -> Int { (@blend?.older else 1) - 1 }
fn Tap.extra_newer(self) -> Int { (@blend?.newer else 1) - 1 }

// A feedback tap is read before its step's sample is pushed, so it has to stay a step further back.
fn Tap.shortest(self) -> Int { @extra_newer() + Int(@feeds_back) }

// The history that the tap needs from this step on.
pub fn Tap.history_needed(self, step: Int) -> Int {
  claim if @motion.is_defined_at(step) { result == @greatest_depth(step) }

  rounded_up(@motion.longest_from(step)) + @extra_older() + 1
}

// How many samples the tap takes on each side of its reading point. No blend means one a side.
pub spec fn Tap.older(self) -> Int {
  if @blend is some(blend) { blend.older } else { 1 }
}

pub spec fn Tap.newer(self) -> Int {
  if @blend is some(blend) { blend.newer } else { 1 }
}

// Whether the tap stays clear of the future from `now` on, and only leaves whole delays if it has a
// blend. Its earlier delays may have been read with another blend, so they don't count.
pub spec fn Tap.is_valid(self, now: Int) -> Bool {
  @motion.is_at_least((@newer() - 1 + Int(@feeds_back)) * units_per_step, now)
    and if @blend is none { @motion.stays_whole() }
}

// The tap that a caller asks for, which rests at its delay.
pub spec fn Tap.declared(delay: Delay, blend: Blend<T>?, feeds_back: Bool) -> Tap<T> {
  Tap { motion: :gliding(Glide { from: delay, to: delay, start: 0, length: 0 }), blend, feeds_back }
}

// How many of the latest samples have to be kept for the tap at a step.
pub spec fn Tap.depth(self, step: Int) -> Int {
  max(@motion.units_at(step), @motion.incoming_units_at(step)).ceil_div(units_per_step) + @older()
}

// The most samples that have to be kept for the tap, at this step or any later one.
pub spec fn Tap.greatest_depth(self, step: Int) -> Int {
  claim every later: Int {
    if later >= step and @motion.is_defined_at(step) { @depth(later) <= result }
  }

  between_fades = if @motion is :fading(first, _) { first.start + first.length } else { step }
  max(@depth(step), max(@depth(max(step, between_fades)), @depth(max(step, @motion.last_step()))))
}

// Whether the tap will find its samples at every step from now on.
pub spec fn Tap.fits(self, store: Store<T>) -> Bool {
  @is_valid(store.pushed) and @motion.is_defined_at(store.pushed) and every step: Int {
    if step >= store.pushed {
      @depth(step) <= store.history and store.reaches(step - @depth(step))
    }
  }
}

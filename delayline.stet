// A history of samples, which named taps read at whole or fractional delays.
//
// Each push is one step. A delay of 0 is the sample that was pushed last.

pub module

import ./blend
import ./delay
import ./glide { Glide }
import ./history { History }
import ./refusal
import ./tap { Tap }

pub type Blend<T> = blend.Blend<T>
pub type Reach = blend.Reach
pub type Delay = delay.Delay
pub type DelayRange = delay.DelayRange
pub type Refusal = refusal.Refusal
pub type Reason = refusal.Reason

pub type DelayLine<T: Copy + Owned> { history: History<T>, taps: Map<Text, Tap<T>> }

// Makes a line with no taps. A tap reads `silence` where it reaches back past the first push.
// The history grows to fit the taps, so `history` only matters for those that will be added or
// lengthened once the line is running.
pub fn DelayLine.new(take silence: T, history: Size = 0) -> DelayLine<T> {
  DelayLine { history: History.new(silence, history), taps: Map() }
}

// Declares a tap, and grows the history to fit it. Without a blend, it can only have whole delays.
pub fn DelayLine.add_tap(edit self, name: Str, delay: Delay, take blend: Blend<T>? = none)
    fails Refusal {
  if @taps.has(name) { fail Refusal { tap: name, reason: :name_in_use } }
  tap = Tap { glide: Glide.resting(delay), blend }
  if tap.objection(@history, delay, 0) is some(reason) { fail Refusal { tap: name, reason } }
  @history.grow_to(tap.history_needed(@history.pushed))
  @taps[name] = tap
}

// Removes a tap. The history stays as long as it was.
pub fn DelayLine.remove_tap(edit self, name: Str) fails Refusal {
  if @taps.swap_remove(name) is none { fail unknown_tap(name) }
}

// Moves a tap to a new delay in equal parts, one at each of the next `steps` pushes, and grows the
// history to fit. It starts from where the tap is now, in place of any glide that's under way.
pub fn DelayLine.glide(edit self, name: Str, to: Delay, steps: Size) fails Refusal {
  edit tap = @taps.get(name) else fail unknown_tap(name)
  if tap.objection(@history, to, steps) is some(reason) { fail Refusal { tap: name, reason } }
  now = @history.pushed
  tap.glide = Glide { from: tap.glide.delay_at(now), to, start: now, length: steps }
  @history.grow_to(tap.history_needed(now))
}

// Moves a tap to a new delay at once. Unlike a glide, this needs no blend.
pub fn DelayLine.jump(edit self, name: Str, to: Delay) fails Refusal { @glide(name, to, 0) }

pub fn DelayLine.push(edit self, take sample: T) {
  @history.push(sample)
  @history.trim()
}

pub fn DelayLine.push_block(edit self, samples: [T]) {
  @history.extend(samples)
  @history.trim()
}

// Pushes a block of any size. Returns, by each tap's name, what it read after each of the samples.
pub fn DelayLine.process(edit self, samples: [T]) -> Map<Text, List<T>> {
  first_step = @history.pushed + 1
  @history.extend(samples)
  var readings = Map<Text, List<T>>()
  for name, tap in @taps {
    readings[name] = tap.readings(@history, first_step, samples.size)
  }

  @history.trim()
  readings
}

// Returns what a tap reads now.
pub fn DelayLine.read(self, name: Str) -> T fails Refusal {
  @tap(name).reading(@history, @history.pushed)
}

// Returns the delay that a tap has now.
pub fn DelayLine.delay(self, name: Str) -> Delay fails Refusal {
  @tap(name).glide.delay_at(@history.pushed)
}

// Returns the delays that a tap could jump to, or could reach by a glide of this many steps.
pub fn DelayLine.allowed(self, name: Str, steps: Size = 0) -> DelayRange fails Refusal {
  @tap(name).allowed(@history, steps)
}

// How many samples the line keeps.
pub fn DelayLine.history_size(self) -> Int { @history.capacity }

fn DelayLine.tap(self, name: Str) -> read Tap<T> fails Refusal {
  @taps.get(name) else fail unknown_tap(name)
}

fn unknown_tap(name: Str) -> Refusal { Refusal { tap: name, reason: :unknown_tap } }

// A history of samples, which named taps read at whole or fractional delays.
//
// Each push is one step. A delay of 0 is the sample that was pushed last.

pub module

import ./blend
import ./delay
import ./history { History }
import ./refusal
import ./tap { Tap }

pub type Blend<T> = blend.Blend<T>
pub type Reach = blend.Reach
pub type Delay = delay.Delay
pub type DelayRange = delay.DelayRange
pub type Refusal = refusal.Refusal
pub type Reason = refusal.Reason

pub type DelayLine<T: Copy + Owned> { history: History<T>, taps: Map<Text, Tap<T>> }

// Makes a line with no taps. A tap reads `silence` where it reaches back past the first push.
// The history grows to fit the taps, so `history` only matters for those that will be added or
// lengthened once the line is running.
pub fn DelayLine.new(take silence: T, history: Size = 0) -> DelayLine<T> {
  DelayLine { history: History.new(silence, history), taps: Map() }
}

// Declares a tap, and grows the history to fit it. Without a blend, it can only have whole delays.
pub fn DelayLine.add_tap(edit self, name: Str, delay: Delay, take blend: Blend<T>? = none)
    fails Refusal {
  if @taps.has(name) { fail Refusal { tap: name, reason: :name_in_use } }
  tap = Tap { delay, blend }
  if tap.objection(@history, delay) is some(reason) { fail Refusal { tap: name, reason } }
  @history.grow_to(tap.history_needed())
  @taps[name] = tap
}

// Removes a tap. The history stays as long as it was.
pub fn DelayLine.remove_tap(edit self, name: Str) fails Refusal {
  if @taps.swap_remove(name) is none { fail unknown_tap(name) }
}

pub fn DelayLine.push(edit self, take sample: T) {
  @history.push(sample)
  @history.trim()
}

pub fn DelayLine.push_block(edit self, samples: [T]) {
  @history.extend(samples)
  @history.trim()
}

// Pushes a block of any size. Returns, by each tap's name, what it read after each of the samples.
pub fn DelayLine.process(edit self, samples: [T]) -> Map<Text, List<T>> {
  first_step = @history.pushed + 1
  @history.extend(samples)
  var readings = Map<Text, List<T>>()
  for name, tap in @taps {
    readings[name] = tap.readings(@history, first_step, samples.size)
  }

  @history.trim()
  readings
}

// Returns what a tap reads now.
pub fn DelayLine.read(self, name: Str) -> T fails Refusal {
  @tap(name).reading(@history, @history.pushed)
}

// How many samples the line keeps.
pub fn DelayLine.history_size(self) -> Int { @history.capacity }

fn DelayLine.tap(self, name: Str) -> read Tap<T> fails Refusal {
  @taps.get(name) else fail unknown_tap(name)
}

fn unknown_tap(name: Str) -> Refusal { Refusal { tap: name, reason: :unknown_tap } }

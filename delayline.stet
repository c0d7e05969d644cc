// A history of samples, which named taps read at whole or fractional delays.
//
// Each push is one step. A delay of 0 is the sample that was pushed last.

pub module

import ./blend
import ./delay
import ./glide { Glide }
import ./mixer
import ./motion { Motion }
import ./refusal
import ./store { Store, logged }
import ./tap { Tap, fits_all_the_way, fits_once_faded }
import ./tap_table { TapTable }

part promises

pub type Blend<T> = blend.Blend<T>
pub type Reach = blend.Reach
pub type Mixer<T> = mixer.Mixer<T>
pub type Delay = delay.Delay
pub type DelayRange = delay.DelayRange
pub type Refusal = refusal.Refusal
pub type Reason = refusal.Reason

pub type DelayLine<T: Copy + Owned> {
  internal readonly store: Store<T>,
  internal readonly taps: TapTable<T>,
}
  // No tap will ever need a future or a discarded sample.
  claim every _, tap in @taps.by_name { tap.fits(@store) }

  // This follows from that, but the proof about a block's first reading needs it spelled out.
  claim every _, tap in @taps.by_name {
    @store.reaches(@store.pushed + 1 - tap.depth(@store.pushed + 1))
  }

  claim @store.kept() <= @store.history and @store.buffer.samples.size <= 2 * @store.history

// Makes a line with no taps. A tap reads `silence` where it reaches back past the first push.
// The history grows to fit the taps, so `history` only matters for those that will be added or
// lengthened once the line is running.
pub fn DelayLine.new(take silence: T, history: Size = 0) -> DelayLine<T> {
  claim result.taps.by_name.is_empty() and result.store.pushed == 0
  claim result.store.history == history and identical(result.store.silence, old silence)

  DelayLine { store: Store.new(silence, history), taps: TapTable.new() }
}

// Declares a tap, and grows the history to fit it. Without a blend, it can only have whole delays.
pub fn DelayLine.add_tap(edit self, name: Str, delay: Delay, take blend: Blend<T>? = none)
    fails Refusal {
  spec asked = Tap<T>.declared(delay, old blend, feeds_back: false)

  claim succeeds == (old self).can_add(name, asked)
  claim if fails Refusal(refusal) { @refuses_to_add(name, asked, refusal) }
  claim if fails { identical(self, old self) } else { @has_placed(name, asked, old self) }

  @add(name, Tap { motion: Motion.resting(delay), blend, feeds_back: false })
}

// Declares a tap whose readings go into the samples that are pushed. It counts toward `safe_block`,
// and is refused any delay that's too short to be read a step ahead.
pub fn DelayLine.add_feedback_tap(edit self, name: Str, delay: Delay, take blend: Blend<T>? = none)
    fails Refusal {
  spec asked = Tap<T>.declared(delay, old blend, feeds_back: true)

  claim succeeds == (old self).can_add(name, asked)
  claim if fails Refusal(refusal) { @refuses_to_add(name, asked, refusal) }
  claim if fails { identical(self, old self) } else { @has_placed(name, asked, old self) }

  @add(name, Tap { motion: Motion.resting(delay), blend, feeds_back: true })
}

pub fn DelayLine.has_tap(self, name: Str) -> Bool { @taps.has(name) }

// Removes a tap. The history stays as long as it was.
pub fn DelayLine.remove_tap(edit self, name: Str) fails Refusal {
  claim succeeds == (old @taps).by_name.has(name) and not @taps.by_name.has(name)
  claim if fails Refusal(refusal) { is_unknown_tap(refusal, name) }
  claim if fails { identical(self, old self) }
  claim @changed_only(name, old self) and @store.history == old @store.history

  if not @taps.remove(name) { fail unknown_tap(name) }
}

// Moves a tap to a new delay in equal parts, one at each of the next `steps` pushes, and grows the
// history to fit. It starts from where the tap is now, in place of any glide that's under way.
// Unless it's of 0 steps, it's refused while the tap has a fade.
pub fn DelayLine.glide(edit self, name: Str, to: Delay, steps: Size) fails Refusal {
  claim succeeds == (old self).can_move(name, to, steps)
  claim if fails Refusal(refusal) { @refuses_to_move(name, to, steps, refusal) }
  claim if fails { identical(self, old self) } else { @has_moved(name, to, steps, old self) }

  edit tap = @taps.get(name) else fail unknown_tap(name)
  now = @store.pushed
  if tap.glide_refusal(now, steps) is some(reason) { fail Refusal { tap: name, reason } }
  if tap.delay_refusal(@store, to, steps) is some(reason) { fail Refusal { tap: name, reason } }
  tap.motion = tap.motion.with_glide(now, to, steps)

  // Naming this fact shortens the search, here and in each program that imports the package.
  prove tap.can_carry_on(@store) by { fits_all_the_way(tap, @store) }
  @store.grow_to(tap.history_needed(now))
}

// Moves a tap to a new delay at once, and cancels its fades. Unlike a glide, this needs no blend.
pub fn DelayLine.jump(edit self, name: Str, to: Delay) fails Refusal {
  claim succeeds == (old self).can_move(name, to, 0)
  claim if fails Refusal(refusal) { @refuses_to_move(name, to, 0, refusal) }
  claim if fails { identical(self, old self) } else { @has_moved(name, to, 0, old self) }
  claim if succeeds {
    @taps.by_name[name].motion.units_at(@store.pushed) == to.units
  }

  @glide(name, to, 0)
}

// Moves a tap to a new delay by reading both and mixing them, over `steps` pushes, and grows the
// history to fit. It waits for a fade that's under way, replaces any other, and stops a glide where
// it is. It starts nothing if it's to the delay that it would start from. A fade of 0 steps is a
// jump, and so doesn't wait.
pub fn DelayLine.fade(edit self, name: Str, to: Delay, steps: Size, take mixer: Mixer<T>)
    fails Refusal {
  claim succeeds == (old self).can_fade(name, to, steps)
  claim if fails Refusal(refusal) { @refuses_to_fade(name, to, steps, refusal) }
  claim if fails {
    identical(self, old self)
  } else if steps == 0 {
    @has_moved(name, to, 0, old self)
  } else {
    @has_faded(name, to, steps, old mixer, old self)
  }

  if steps == 0 { return @jump(name, to) }
  edit tap = @taps.get(name) else fail unknown_tap(name)
  now = @store.pushed
  pushes = tap.motion.steps_to_first_read(now, steps)
  if tap.delay_refusal(@store, to, pushes) is some(reason) { fail Refusal { tap: name, reason } }
  spec before = tap
  tap.motion = tap.motion.with_fade(now, to, steps, mixer)
  proof fits_once_faded(tap, before, @store, to, steps, old mixer)
  @store.grow_to(tap.history_needed(now))
}

// Gives a tap a new blend at once, and grows the history to fit. Its glide or its fades carry on.
// It's refused if the blend doesn't fit the tap's present delay, or one that it has yet to read.
pub fn DelayLine.set_blend(edit self, name: Str, take blend: Blend<T>) fails Refusal {
  claim succeeds == (old self).can_set_blend(name, old blend)
  claim if fails Refusal(refusal) { @refuses_to_set_blend(name, old blend, refusal) }
  claim if fails Refusal(refusal) and @taps.by_name.has(name) { @is_explained_by(refusal) }
  claim if fails {
    identical(self, old self)
  } else {
    @has_placed(name, Tap { ..(old @taps).by_name[name], blend: old blend }, old self)
  }

  edit tap = @taps.get(name) else fail unknown_tap(name)

  // The blend is tried in place, since a copy of the tap would copy all that its mixers hold.
  previous = replace(edit tap.blend, blend)
  if tap.blend_refusal(@store) is some(refused) {
    tap.blend = previous
    fail Refusal { tap: name, reason: refused.reason, delay: refused.delay }
  }

  @store.grow_to(tap.history_needed(@store.pushed))
}

pub fn DelayLine.push(edit self, take sample: T) {
  claim @advanced_from(old self, [old sample])

  @store.push(sample)
  @store.trim()
}

pub fn DelayLine.push_block(edit self, samples: [T]) {
  claim @advanced_from(old self, samples)

  @store.extend(samples)
  @store.trim()
}

// Pushes a block of any size. Returns, by each tap's name, what it read after each of the samples.
pub fn DelayLine.process(edit self, samples: [T]) -> Map<Text, List<T>> {
  claim @advanced_from(old self, samples)
  claim every name, tap in @taps.by_name {
    result.get(name) is some(values)
      and values.size == samples.size
      and tap.gives(values, @store, old @store.pushed + 1)
  }

  first_step = @store.pushed + 1
  @store.extend(samples)
  var readings = Map<Text, List<T>>()
  for name, tap in @taps.by_name {
    readings[name] = tap.readings(@store, first_step, samples.size)
  }

  @store.trim()
  readings
}

// Returns what a tap reads now.
pub fn DelayLine.read(self, name: Str) -> T fails Refusal {
  claim succeeds == @taps.by_name.has(name)
  claim if fails Refusal(refusal) { is_unknown_tap(refusal, name) }
  claim if succeeds {
    identical(result, @taps.by_name[name].value_at(@store, @store.pushed))
  }

  @tap(name).reading(@store, @store.pushed)
}

// Returns what a tap will read after the next push. This is never refused for a feedback tap.
pub fn DelayLine.read_next(self, name: Str) -> T fails Refusal {
  claim succeeds == @can_read_ahead(name, 1)
  claim if fails Refusal(refusal) { @refuses_to_read_ahead(name, refusal) }
  claim if @taps.by_name.get(name) is some(tap) and tap.feeds_back { succeeds }
  claim if succeeds {
    identical(result, @taps.by_name[name].value_at(@store, @store.pushed + 1))
  }

  @tap_ready_for(name, 1).reading(@store, @store.pushed + 1)
}

// Returns what a tap will read after each of the next `steps` pushes.
pub fn DelayLine.read_ahead(self, name: Str, steps: Size) -> List<T> fails Refusal {
  claim succeeds == @can_read_ahead(name, steps)
  claim if fails Refusal(refusal) { @refuses_to_read_ahead(name, refusal) }
  claim if succeeds {
    result.size == steps and @taps.by_name[name].gives(result, @store, @store.pushed + 1)
  }

  @tap_ready_for(name, steps).readings(@store, @store.pushed + 1, steps)
}

// Returns the largest block, up to `at_most`, for which every feedback tap can be read ahead. It's
// 0 only if `at_most` is. A glide, a fade or a new blend changes it, so ask again for each block.
pub fn DelayLine.safe_block(self, at_most: Size = 1 << 56) -> Size {
  claim result <= at_most and (result > 0 or at_most == 0)
  claim every name, tap in @taps.by_name {
    if tap.feeds_back { @can_read_ahead(name, result) }
  }

  claim result == at_most
    or any name, tap in @taps.by_name { tap.feeds_back and not @can_read_ahead(name, result + 1) }

  var largest = at_most
  for _, tap in @taps.by_name {
    if tap.feeds_back { largest = tap.steps_ahead(@store.pushed, largest) }
  }

  largest
}

// Returns the delay that a tap has now. A fade changes it at its last push.
pub fn DelayLine.delay(self, name: Str) -> Delay fails Refusal {
  claim succeeds == @taps.by_name.has(name)
  claim if fails Refusal(refusal) { is_unknown_tap(refusal, name) }
  claim if succeeds {
    result.units == @taps.by_name[name].motion.units_at(@store.pushed)
  }

  @tap(name).motion.delay_at(@store.pushed)
}

// Whether a tap has a fade that's under way or waiting.
pub fn DelayLine.has_fade(self, name: Str) -> Bool fails Refusal {
  claim succeeds == @taps.by_name.has(name)
  claim if fails Refusal(refusal) { is_unknown_tap(refusal, name) }
  claim if succeeds {
    result == @taps.by_name[name].motion.is_fading(@store.pushed)
  }

  @tap(name).motion.has_fade(@store.pushed)
}

// Returns the delay that a tap will have once its glide or all its fades have ended.
pub fn DelayLine.resting_delay(self, name: Str) -> Delay fails Refusal {
  claim succeeds == @taps.by_name.has(name)
  claim if fails Refusal(refusal) { is_unknown_tap(refusal, name) }
  claim if succeeds and @taps.by_name.get(name) is some(tap) {
    every step: Int {
      if step >= tap.motion.last_step() { tap.motion.units_at(step) == result.units }
    }
  }

  @tap(name).motion.destination()
}

// Returns the steps until a tap's glide or all its fades end, which is 0 if it's at rest.
pub fn DelayLine.steps_to_rest(self, name: Str) -> Int fails Refusal {
  claim succeeds == @taps.by_name.has(name)
  claim if fails Refusal(refusal) { is_unknown_tap(refusal, name) }
  claim if succeeds {
    result == max(@taps.by_name[name].motion.last_step() - @store.pushed, 0)
  }

  max(@tap(name).motion.end() - @store.pushed, 0)
}

// Returns the delays that a tap could jump to, or could reach by a glide of this many steps. A tap
// with no blend can only jump, and only to the whole ones, so asking about a glide is refused. So
// it is while the tap has a fade.
pub fn DelayLine.allowed(self, name: Str, steps: Size = 0) -> DelayRange fails Refusal {
  claim succeeds
    == (@taps.by_name.get(name) is some(tap) and tap.accepts_glide(@store.pushed, steps))
  claim if fails Refusal(refusal) { @refuses_to_glide(name, refusal) }
  claim if succeeds { @taps.by_name[name].is_exact_range(result, @store, steps) }

  tap = @tap(name)
  if tap.glide_refusal(@store.pushed, steps) is some(reason) { fail Refusal { tap: name, reason } }

  tap.allowed(@store, steps)
}

// Returns the delays that a tap could fade to, which are the same for any number of steps but 0. A
// tap with no blend can only have the whole ones.
pub fn DelayLine.allowed_fade(self, name: Str, steps: Size = 1) -> DelayRange fails Refusal {
  claim succeeds == @taps.by_name.has(name)
  claim if fails Refusal(refusal) { is_unknown_tap(refusal, name) }
  claim if succeeds and @taps.by_name.get(name) is some(tap) {
    tap.is_exact_range(result, @store, tap.motion.pushes_to_first_read(@store.pushed, steps))
  }

  tap = @tap(name)
  tap.allowed(@store, tap.motion.steps_to_first_read(@store.pushed, steps))
}

// How many samples the line keeps.
pub fn DelayLine.history_size(self) -> Int { @store.history }

// The smallest history that fits every tap, for the rest of its glide or fades and after.
pub fn DelayLine.history_needed(self) -> Int {
  claim every _, tap in @taps.by_name { tap.greatest_depth(@store.pushed) <= result }
  claim result == 0 or any _, tap in @taps.by_name { tap.greatest_depth(@store.pushed) == result }

  var needed = 0
  for _, tap in @taps.by_name { needed = max(needed, tap.history_needed(@store.pushed)) }
  needed
}

// Sets how many samples the line keeps. No tap's readings change. A longer history fills up as
// samples are pushed, and one that's too short is refused in the name of the tap that needs most.
pub fn DelayLine.resize(edit self, history: Size) fails Refusal {
  claim succeeds == @can_resize(history)
  claim if fails Refusal(refusal) { @refuses_to_resize(refusal) }
  claim if fails { identical(self, old self) } else { @store.history == history }
  claim identical(@taps, old @taps) and @store.has_same_input(old @store)

  // It discards only what no longer fits.
  claim @store.kept() == min((old @store).kept(), @store.history)

  needed = @history_needed()
  for name, tap in @taps.by_name {
    if history < needed and tap.history_needed(@store.pushed) == needed {
      fail Refusal { tap: name, reason: :needs_history(needed) }
    }
  }

  @store.resize(history)
}

// Leaves room for just the samples that are kept. The history's size and the taps' readings don't
// change. This may move every sample, and so may the next push, so it isn't for frequent use.
pub fn DelayLine.free_spare_room(edit self) {
  claim @advanced_from(old self, [])
  claim @store.buffer.limit == @store.kept() and @store.buffer.samples.size == @store.kept()

  @store.free_spare_room()
}

fn DelayLine.add(edit self, name: Str, take tap: Tap<T>) fails Refusal {
  require tap.motion is :gliding(glide) and glide == Glide.resting(glide.to)
  claim succeeds == (old self).can_add(name, old tap)
  claim if fails Refusal(refusal) { @refuses_to_add(name, old tap, refusal) }
  claim if fails { identical(self, old self) } else { @has_placed(name, old tap, old self) }

  if @taps.has(name) { fail Refusal { tap: name, reason: :name_in_use } }
  if tap.delay_refusal(@store, tap.motion.destination(), 0) is some(reason) {
    fail Refusal { tap: name, reason }
  }

  @store.grow_to(tap.history_needed(@store.pushed))
  @taps.put(name, tap)
}

fn DelayLine.tap(self, name: Str) -> read Tap<T> fails Refusal {
  @taps.get(name) else fail unknown_tap(name)
}

// Finds a tap, and refuses it unless it can be read this many steps ahead.
fn DelayLine.tap_ready_for(self, name: Str, steps: Size) -> read Tap<T> fails Refusal {
  claim succeeds == @can_read_ahead(name, steps)
  claim if fails Refusal(refusal) { @refuses_to_read_ahead(name, refusal) }
  claim if succeeds {
    identical(result, @taps.by_name[name])
      and every step in @store.pushed + 1..@store.pushed + 1 + steps {
        result.can_read(@store, step)
      }
  }

  tap = @tap(name)
  largest = tap.steps_ahead(@store.pushed, steps)
  if largest < steps {
    fail Refusal { tap: name, reason: :block_too_large(largest) }
  }

  tap
}

fn unknown_tap(name: Str) -> Refusal { Refusal { tap: name, reason: :unknown_tap } }

// The spec functions that the claims in delayline.stet are written in.
part of delayline

// Whether a refusal names this tap and no delay, as all do but those of a blend that doesn't fit.
spec fn is_about(refusal: Refusal, name: Str) -> Bool {
  refusal.tap == name and refusal.delay is none
}

spec fn is_unknown_tap(refusal: Refusal, name: Str) -> Bool {
  is_about(refusal, name) and refusal.reason is :unknown_tap
}

spec fn DelayLine.can_add(self, name: Str, tap: Tap<T>) -> Bool {
  not @taps.by_name.has(name) and tap.accepts_delay(@store, tap.motion.destination(), 0)
}

// Whether this is the right refusal for a tap that can't be added.
spec fn DelayLine.refuses_to_add(self, name: Str, tap: Tap<T>, refusal: Refusal) -> Bool {
  is_about(refusal, name)
    and if @taps.by_name.has(name) {
      refusal.reason is :name_in_use
    } else {
      tap.is_delay_refusal(refusal.reason, @store, tap.motion.destination(), 0)
    }
}

spec fn DelayLine.can_move(self, name: Str, to: Delay, steps: Int) -> Bool {
  @taps.by_name.get(name) is some(tap)
    and tap.accepts_glide(@store.pushed, steps)
    and tap.accepts_delay(@store, to, steps)
}

// Whether this is the right refusal for a glide or a jump that can't be made.
spec fn DelayLine.refuses_to_move(
  self,
  name: Str,
  to: Delay,
  steps: Int,
  refusal: Refusal,
) -> Bool {
  if @taps.by_name.get(name) is some(tap) and tap.accepts_glide(@store.pushed, steps) {
    is_about(refusal, name) and tap.is_delay_refusal(refusal.reason, @store, to, steps)
  } else {
    @refuses_to_glide(name, refusal)
  }
}

// Whether this is the right refusal for a tap that can't glide to any delay.
spec fn DelayLine.refuses_to_glide(self, name: Str, refusal: Refusal) -> Bool {
  tap = @taps.by_name.get(name) else return is_unknown_tap(refusal, name)
  is_about(refusal, name) and tap.is_glide_refusal(refusal.reason, @store.pushed)
}

spec fn DelayLine.can_fade(self, name: Str, to: Delay, steps: Int) -> Bool {
  @taps.by_name.get(name) is some(tap)
    and tap.accepts_delay(@store, to, tap.motion.pushes_to_first_read(@store.pushed, steps))
}

// Whether this is the right refusal for a fade that can't be made.
spec fn DelayLine.refuses_to_fade(
  self,
  name: Str,
  to: Delay,
  steps: Int,
  refusal: Refusal,
) -> Bool {
  tap = @taps.by_name.get(name) else return is_unknown_tap(refusal, name)
  pushes = tap.motion.pushes_to_first_read(@store.pushed, steps)
  is_about(refusal, name) and tap.is_delay_refusal(refusal.reason, @store, to, pushes)
}

spec fn DelayLine.can_set_blend(self, name: Str, blend: Blend<T>) -> Bool {
  @taps.by_name.get(name) is some(tap) and Tap { ..tap, blend }.can_carry_on(@store)
}

// Whether this is the right refusal for a blend that a tap can't be given.
spec fn DelayLine.refuses_to_set_blend(self, name: Str, blend: Blend<T>, refusal: Refusal) -> Bool {
  tap = @taps.by_name.get(name) else return is_unknown_tap(refusal, name)
  refusal.tap == name
    and refusal.delay is some(delay)
    and Tap { ..tap, blend }.is_blend_refusal(refusal.reason, delay, @store)
}

// Whether a refusal names a delay that its tap is at or going to, and that's outside its range.
spec fn DelayLine.is_explained_by(self, refusal: Refusal) -> Bool {
  tap = @taps.by_name.get(refusal.tap) else return false
  delay = refusal.delay else return false
  tap.motion.is_at_or_going_to(delay, @store.pushed) and match refusal.reason {
    :needs_future(range) | :needs_discarded(range) => not range.spans(delay)
    else => false
  }
}

// Whether a tap's next readings are made only from samples that have already been pushed.
spec fn DelayLine.can_read_ahead(self, name: Str, steps: Int) -> Bool {
  now = @store.pushed
  @taps.by_name.get(name) is some(tap)
    and every step in now + 1..=now + steps { tap.newest_read(step) < now }
}

// Whether this is the right refusal for a tap that can't be read as far ahead as was asked.
spec fn DelayLine.refuses_to_read_ahead(self, name: Str, refusal: Refusal) -> Bool {
  if not @taps.by_name.has(name) { return is_unknown_tap(refusal, name) }
  is_about(refusal, name)
    and refusal.reason is :block_too_large(largest)
    and @can_read_ahead(name, largest)
    and not @can_read_ahead(name, largest + 1)
}

spec fn DelayLine.can_resize(self, history: Int) -> Bool {
  every _, tap in @taps.by_name { tap.greatest_depth(@store.pushed) <= history }
}

// Whether this is the right refusal for a history that's too short. It names a tap that needs most.
spec fn DelayLine.refuses_to_resize(self, refusal: Refusal) -> Bool {
  tap = @taps.by_name.get(refusal.tap) else return false
  is_about(refusal, refusal.tap)
    and refusal.reason is :needs_history(size)
    and size == tap.greatest_depth(@store.pushed)
    and @can_resize(size)
}

// Whether this is the line `before` with a tap under this name, and with a history that has grown
// just enough to fit it.
spec fn DelayLine.has_placed(self, name: Str, tap: Tap<T>, before: DelayLine<T>) -> Bool {
  identical(@taps.by_name.get(name), some(tap))
    and @changed_only(name, before)
    and @store.history == max(before.store.history, tap.greatest_depth(@store.pushed))
}

// Whether this is the line `before` with one tap on its way from where it was to a new delay.
spec fn DelayLine.has_moved(self, name: Str, to: Delay, steps: Int, before: DelayLine<T>) -> Bool {
  tap = before.taps.by_name.get(name) else return false
  motion = @taps.by_name.get(name)?.motion else return false
  @has_placed(name, Tap { ..tap, motion }, before)
    and motion is :gliding(path)
    and path.from.units == tap.motion.units_at(@store.pushed)
    and path.to == to
    and path.start == @store.pushed
    and path.length == steps
}

// Whether this is the line `before` with one tap that has been asked for a fade.
spec fn DelayLine.has_faded(
  self,
  name: Str,
  to: Delay,
  steps: Int,
  mixer: Mixer<T>,
  before: DelayLine<T>,
) -> Bool {
  tap = before.taps.by_name.get(name) else return false
  motion = @taps.by_name.get(name)?.motion else return false
  @has_placed(name, Tap { ..tap, motion }, before)
    and motion.has_queued(tap.motion, @store.pushed, to, steps, mixer)
}

// Whether the other taps, and all that they read from, are as they were.
spec fn DelayLine.changed_only(self, name: Str, before: DelayLine<T>) -> Bool {
  @store.has_same_input(before.store)
    and @store.discarded == before.store.discarded
    and every other: Text {
      other == name or identical(@taps.by_name.get(other), before.taps.by_name.get(other))
    }
}

// Whether this is the line `before` after some more samples. Every way of pushing claims it, and it
// fixes all that a caller can see.
spec fn DelayLine.advanced_from(self, before: DelayLine<T>, samples: [T]) -> Bool {
  identical(@store.stream, before.store.stream + logged(samples))
    and identical(@store.silence, before.store.silence)
    and identical(@taps, before.taps)
    and @store.history == before.store.history
    and @store.discarded == max(before.store.discarded, @store.pushed - @store.history)
}

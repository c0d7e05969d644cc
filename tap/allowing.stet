// Which delays, glides and blends a tap may have, and why it's refused the others.
//
// There are three questions. For each, the code finds the refusal if there is one, and two spec
// functions say whether there should be one, and what it should be.
//
//   Asked by                    Code           Whether        What
//   adding, moving or fading    delay_refusal  accepts_delay  is_delay_refusal
//   `glide` and `allowed`       glide_refusal  accepts_glide  is_glide_refusal
//   `set_blend`                 blend_refusal  can_carry_on   is_blend_refusal
part of tap

// The delays that the tap could first read in this many steps. A later one can be further back,
// since the history gains a sample at each step.
pub fn Tap.allowed(self, store: Store<T>, steps: Size) -> DelayRange {
  claim @is_exact_range(result, store, steps)

  DelayRange {
    shortest: @shortest(),
    longest: if store.discarded == 0 { none } else { store.kept() + steps - 1 - @extra_older() },
  }
}

// Whether the tap would be accepted at just the delays in this range. With no blend, that's the
// whole ones among them.
pub spec fn Tap.is_exact_range(self, range: DelayRange, store: Store<T>, steps: Int) -> Bool {
  every delay: Delay {
    range.spans(delay) == @has_samples_for(store, delay, steps)
      and if @blend is not none or delay.units % units_per_step == 0 {
        range.spans(delay) == @accepts_delay(store, delay, steps)
      }
  }
}

// Returns why the tap can't first read a delay in this many steps, if it can't.
pub fn Tap.delay_refusal(self, store: Store<T>, delay: Delay, steps: Size) -> Reason? {
  claim (result is none) == @accepts_delay(store, delay, steps)
  claim if result is some(reason) { @is_delay_refusal(reason, store, delay, steps) }

  range = @allowed(store, steps)
  if rounded_down(delay) < range.shortest { return :needs_future(range) }
  if not range.has(delay) { return :needs_discarded(range) }
  if @blend is none and not is_whole(delay) { return :needs_blend }
  none
}

pub spec fn Tap.accepts_delay(self, store: Store<T>, delay: Delay, steps: Int) -> Bool {
  @has_samples_for(store, delay, steps)
    and (@blend is not none or delay.units % units_per_step == 0)
}

// Whether this is the reason to give for refusing a delay. If several apply, it's the first here.
pub spec fn Tap.is_delay_refusal(
  self,
  reason: Reason,
  store: Store<T>,
  delay: Delay,
  steps: Int,
) -> Bool {
  if @needs_future(delay) {
    reason is :needs_future(range) and @is_exact_range(range, store, steps)
  } else if @needs_discarded(store, delay, steps) {
    reason is :needs_discarded(range) and @is_exact_range(range, store, steps)
  } else {
    reason is :needs_blend
  }
}

spec fn Tap.has_samples_for(self, store: Store<T>, delay: Delay, steps: Int) -> Bool {
  not @needs_future(delay) and not @needs_discarded(store, delay, steps)
}

// Whether the blend would take a sample at this delay before it has been pushed.
spec fn Tap.needs_future(self, delay: Delay) -> Bool {
  newest_age = delay.units.floor_div(units_per_step) - (@newer() - 1)
  if @feeds_back { newest_age <= 0 } else { newest_age < 0 }
}

// Whether the blend would take a discarded sample when the tap got to a delay in this many steps.
spec fn Tap.needs_discarded(self, store: Store<T>, delay: Delay, steps: Int) -> Bool {
  oldest_age = delay.units.ceil_div(units_per_step) + (@older() - 1)
  not store.reaches(store.pushed + steps - 1 - oldest_age)
}

// Returns why the tap can't make any glide of this many steps, if it can't.
pub fn Tap.glide_refusal(self, now: Int, steps: Size) -> Reason? {
  if steps == 0 { return none }
  if @blend is none { return :needs_blend }
  if @motion.has_fade(now) { return :fading(@motion.end() - now) }
  none
}

// Any tap can jump, but to glide it has to have a blend and no fade.
pub spec fn Tap.accepts_glide(self, now: Int, steps: Int) -> Bool {
  steps == 0 or (@blend is not none and not @motion.is_fading(now))
}

// Whether this is the reason to give for a tap that can't glide.
pub spec fn Tap.is_glide_refusal(self, reason: Reason, now: Int) -> Bool {
  if @blend is none { return reason is :needs_blend }
  reason is :fading(steps) and now + steps == @motion.last_step()
}

// One of a tap's delays that its blend doesn't fit, and why.
pub data BlendRefusal { delay: Delay, reason: Reason }

// Returns why the tap can't keep the blend that it has just been given, if it can't. That's for the
// first delay that it can't read, of its present one and those that it's going to.
pub fn Tap.blend_refusal(self, store: Store<T>) -> BlendRefusal? {
  claim if @blend is not none and @motion.is_defined_at(store.pushed) {
    (result is none) == @can_carry_on(store)
      and if result is some(refusal) { @is_blend_refusal(refusal.reason, refusal.delay, store) }
  }

  now = store.pushed
  if @blend_refusal_at(store, @motion.delay_at(now), 0) is some(refusal) { return refusal }
  match @motion {
    // A glide is a straight line, so if it fits now and at its end, it fits all the way.
    :gliding(glide) => {
      proof fits_all_the_way(self, store)
      @blend_refusal_at(store, glide.to, max(@motion.end() - now, 0))
    }
    :fading(first, second) =>
      @blend_refusal_in_fade(first, store) else @blend_refusal_in_fade(try second, store)
  }
}

fn Tap.blend_refusal_in_fade(self, fade: Fade<T>, store: Store<T>) -> BlendRefusal? {
  if store.pushed >= fade.end() { return none }
  read_step = max(fade.start + 1, store.pushed)

  // This names the step at which a tap that's refused would have lacked a sample.
  prove if @can_carry_on(store) and @motion.incoming_units_at(read_step) == fade.to.units {
    @has_samples_for(store, fade.to, read_step - store.pushed)
  }

  @blend_refusal_at(store, fade.to, read_step - store.pushed)
}

fn Tap.blend_refusal_at(self, store: Store<T>, delay: Delay, steps: Size) -> BlendRefusal? {
  BlendRefusal { delay, reason: try @delay_refusal(store, delay, steps) }
}

// Whether the tap would never need a future or a discarded sample, if the history grew to fit it.
pub spec fn Tap.can_carry_on(self, store: Store<T>) -> Bool {
  @is_valid(store.pushed) and every step: Int {
    if step >= store.pushed { store.reaches(step - @depth(step)) }
  }
}

// Whether these are the reason and the delay to give for a tap that can't carry on. That's the
// first that doesn't fit, of the tap's present delay and those that its glide or its fades go to.
pub spec fn Tap.is_blend_refusal(self, reason: Reason, delay: Delay, store: Store<T>) -> Bool {
  now = store.pushed
  present = Delay.units(@motion.units_at(now))
  if not @accepts_delay(store, present, 0) {
    return delay == present and @is_delay_refusal(reason, store, present, 0)
  }

  (to, read_step) = match @motion {
    :gliding(glide) => (glide.to, glide.start + glide.length)
    :fading(first, some(next))
      if now >= next.start or @accepts_delay(store, first.to, max(first.start + 1 - now, 0)) =>
        (next.to, next.start + 1)
    :fading(first, _) => (first.to, first.start + 1)
  }

  steps = max(read_step - now, 0)
  delay == to
    and not @accepts_delay(store, to, steps)
    and @is_delay_refusal(reason, store, to, steps)
}

// A gliding tap that fits now can carry on if, and only if, it will fit at the glide's end.
pub proof fn fits_all_the_way<T: Copy + Owned>(tap: Tap<T>, store: Store<T>) {
  spec now = store.pushed
  spec end = max(tap.motion.last_step(), now)
  spec fits_now = tap.motion is :gliding(glide)
    and glide.start <= now
    and (tap.blend is not none or tap.motion.stays_whole())
    and tap.has_samples_for(store, Delay.units(glide.units_at(now)), 0)
  spec fits_at_end = tap.has_samples_for(store, tap.motion.destination(), end - now)

  claim if fits_now { tap.can_carry_on(store) == fits_at_end }

  :gliding(path) = tap.motion else return
  if fits_now and fits_at_end {
    prove every step: Int {
      if step >= now { store.reaches(step - tap.depth(step)) }
    } by {
      if store.discarded > 0 { keeps_pace(path, store.kept() - tap.older(), now, step) }
    }
  } else if fits_now {
    // The end is a step at which it lacks a sample.
    prove tap.motion.units_at(end) == path.to.units
  }
}

// A tap can carry on once it's given a fade to a delay that it accepts.
pub proof fn fits_once_faded<T: Copy + Owned>(
  tap: Tap<T>,
  before: Tap<T>,
  store: Store<T>,
  to: Delay,
  steps: Int,
  mixer: Mixer<T>,
) {
  spec now = store.pushed

  require before.fits(store) and identical(tap, Tap { ..before, motion: tap.motion })
  require steps > 0 and tap.motion.has_queued(before.motion, now, to, steps, mixer)
  require before.accepts_delay(store, to, before.motion.pushes_to_first_read(now, steps))

  claim tap.can_carry_on(store) and tap.motion.is_defined_at(now)

  prove every step: Int {
    if step >= now { store.reaches(step - tap.depth(step)) }
  } by {
    // Until the fade starts, the tap reads what it would have.
    reads_as_queued(tap.motion, before.motion, now, to, steps, mixer, step)

    // Its old delay then stays put, so it's enough that it had its samples until then.
    unchanged = min(step, before.motion.next_start(now))
    prove store.reaches(unchanged - before.depth(unchanged))
  }
}

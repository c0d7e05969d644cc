// One reading point on a line: which delays it may have, and what it reads.
//
// A `step` here is a time, given as the number of samples that have been pushed by then.
import ./blend { Blend }
import ./delay {
  Delay, DelayRange, gap_to_whole, is_whole, rounded_down, rounded_up, units_per_step,
}
import ./fade { Fade }
import ./glide { Glide, keeps_pace, never_turns_back, stays_above }
import ./history { History }
import ./motion { Motion }
import ./refusal { Reason }

pub data Tap<T: Copy + Owned> { motion: Motion<T>, blend: Blend<T>?, feeds_back: Bool }

// One of a tap's delays that its blend doesn't fit, and why.
pub data Misfit { delay: Delay, reason: Reason }

// How many samples past the nearest one the blend needs, on each side of the reading point.
fn Tap.extra_older(self) -> Int { (@blend?.older else 1) - 1 }
fn Tap.extra_newer(self) -> Int { (@blend?.newer else 1) - 1 }

// A feedback tap is read before its step's sample is pushed, so it has to stay a step further back.
fn Tap.shortest(self) -> Int { @extra_newer() + Int(@feeds_back) }

// Returns why the tap can't make any glide of this many steps, if it can't.
pub fn Tap.objection_to_gliding(self, now: Int, steps: Size) -> Reason? {
  if steps == 0 { return none }
  if @blend is none { return :needs_blend }
  if @motion.has_fade(now) { return :fading(@motion.end() - now) }
  none
}

// The delays that the tap could first read in this many steps. A later one can be further back,
// since the history gains a sample at each step.
pub fn Tap.allowed(self, history: History<T>, steps: Size) -> DelayRange {
  claim @is_exact_range(result, history, steps)

  DelayRange {
    shortest: @shortest(),
    longest: if history.discarded == 0 {
      none
    } else {
      history.kept() + steps - 1 - @extra_older()
    },
  }
}

// Returns why the tap can't first read a delay in this many steps, if it can't.
pub fn Tap.objection(self, history: History<T>, delay: Delay, steps: Size) -> Reason? {
  claim (result is none) == @accepts(history, delay, steps)
  claim if result is some(reason) { @is_refused_for(reason, history, delay, steps) }

  range = @allowed(history, steps)
  if rounded_down(delay) < range.shortest { return :needs_future(range) }
  if not range.has(delay) { return :needs_discarded(range) }
  if @blend is none and not is_whole(delay) { return :needs_blend }
  none
}

// Returns the first delay that the tap can't read, of its present one and those that it's going to.
pub fn Tap.first_misfit(self, history: History<T>) -> Misfit? {
  claim if @blend is not none and @motion.has_begun(history.pushed) {
    (result is none) == @can_carry_on(history)
      and if result is some(misfit) { @is_stopped_for(misfit.reason, misfit.delay, history) }
  }

  now = history.pushed
  if @misfit(history, @motion.delay_at(now), 0) is some(misfit) { return misfit }
  match @motion {
    // A glide is a straight line, so if it fits now and at its end, it fits all the way.
    :gliding(glide) => {
      proof fits_all_the_way(self, glide, history)
      @misfit(history, glide.to, max(@motion.end() - now, 0))
    }
    :fading(first, second) =>
      @misfit_in_fade(first, history) else @misfit_in_fade(try second, history)
  }
}

fn Tap.misfit_in_fade(self, fade: Fade<T>, history: History<T>) -> Misfit? {
  if history.pushed >= fade.end() { return none }
  first_read = max(fade.start + 1, history.pushed)

  // This names the step at which a tap that's refused would have lacked a sample.
  prove if @can_carry_on(history) and @motion.incoming_units_at(first_read) == fade.to.units {
    @has_samples_for(history, fade.to, first_read - history.pushed)
  }

  @misfit(history, fade.to, first_read - history.pushed)
}

fn Tap.misfit(self, history: History<T>, delay: Delay, steps: Size) -> Misfit? {
  Misfit { delay, reason: try @objection(history, delay, steps) }
}

// The history that the tap needs from this step on.
pub fn Tap.history_needed(self, step: Int) -> Int {
  claim if @motion.has_begun(step) { result == @greatest_depth(step) }

  rounded_up(@motion.longest_from(step)) + @extra_older() + 1
}

// How many steps before a reading at this delay its newest sample was pushed.
fn Tap.newest_age(self, delay: Delay) -> Int {
  rounded_down(delay) - if is_whole(delay) { 0 } else { @extra_newer() }
}

// How many of the steps after `now` can be read from the samples that were pushed by then.
pub fn Tap.steps_ahead(self, now: Int, at_most: Size) -> Size {
  claim result <= at_most
  claim if @motion.has_begun(now) and @is_valid(now) {
    every step in now + 1..=now + result { @newest_read(step) < now }
      and (result == at_most or @newest_read(now + result + 1) >= now)
      and if @feeds_back and at_most > 0 { result > 0 }
  }

  match @motion {
    :gliding(glide) => @steps_ahead_in_glide(glide, now, at_most)
    :fading(first, second) => @steps_ahead_in_fades(first, second, now, at_most)
  }
}

// A delay is read from the first push of the fade to it, until the last push of the fade from it.
fn Tap.steps_ahead_in_fades(
  self,
  first: Fade<T>,
  second: Fade<T>?,
  now: Int,
  at_most: Size,
) -> Size {
  var blocked = now + at_most + 1
  from_blocked = @first_blocked(first.from, now, now)
  if from_blocked < first.end() { blocked = min(blocked, from_blocked) }
  to_blocked = @first_blocked(first.to, first.start, now)
  if second is some(next) {
    if to_blocked < next.end() { blocked = min(blocked, to_blocked) }
    blocked = min(blocked, @first_blocked(next.to, next.start, now))
  } else {
    blocked = min(blocked, to_blocked)
  }

  blocked - now - 1
}

// The first step after `start` and `now` at which a delay takes a sample that hasn't been pushed by
// `now`. The delay may be one that the tap has left, and that's too short for its present blend.
fn Tap.first_blocked(self, delay: Delay, start: Int, now: Int) -> Int {
  max(start, now + max(@newest_age(delay), 0)) + 1
}

fn Tap.steps_ahead_in_glide(self, glide: Glide, now: Int, at_most: Size) -> Size {
  // A whole delay skips the blend, so it may be readable a little past where the blend fits.
  var steps = @steps_with_room(glide, now, at_most)
  while steps < at_most and @newest_age(glide.delay_at(now + steps + 1)) > steps { steps += 1 }

  steps
}

// How many of the steps after `now` leave room for all of the blend's newer samples. A glide is a
// straight line, so once a step has no room, no later one has, and a binary search finds the last.
fn Tap.steps_with_room(self, glide: Glide, now: Int, at_most: Size) -> Size {
  require now >= glide.start and rounded_down(min(glide.delay_at(now), glide.to)) >= @shortest()
  claim result <= at_most
  claim every step in now + 1..=now + result { @newest_at(glide.units_at(step), step) < now }

  var low = if @has_room(glide, now, at_most) { at_most } else { 0 }, high = at_most
  while high - low > 1 {
    invariant 0 <= low <= high <= at_most and @has_room(glide, now, low)
    decreases high - low

    middle = low + (high - low) / 2
    if @has_room(glide, now, middle) { low = middle } else { high = middle }
  }

  prove every step in now + 1..=now + low { @newest_at(glide.units_at(step), step) < now } by {
    stays_above(glide, @extra_newer(), now, step, now + low)
  }

  low
}

fn Tap.has_room(self, glide: Glide, now: Int, steps: Int) -> Bool {
  rounded_down(glide.delay_at(now + steps)) - @extra_newer() >= steps
}

pub fn Tap.reading(self, history: History<T>, step: Int) -> T {
  claim if @motion.has_begun(step) { identical(result, @value_at(history, step)) }

  // Fades have a function of their own, so that they don't slow the taps that have none.
  :gliding(glide) = @motion else return @reading_with_fades(history, step)

  // This spares `reads_stay_in_history` a long search.
  prove @motion.units_at(step) == glide.units_at(step)
  @reading_at(glide.delay_at(step), history, step)
}

fn Tap.reading_with_fades(self, history: History<T>, step: Int) -> T {
  claim if @motion.has_begun(step) { identical(result, @value_at(history, step)) }

  fade = @motion.fade_under_way(step) else return @reading_at(@motion.delay_at(step), history, step)
  from = @reading_at(fade.from, history, step)
  to = @reading_at(fade.to, history, step)
  fade.mixer.mix(from, to, fade.share_at(step))
}

// What the tap would read at a step if it rested at this delay.
inline fn Tap.reading_at(self, delay: Delay, history: History<T>, step: Int) -> T {
  claim identical(result, @resting_value(delay.units, history, step))

  // The sample at the reading point, or else the first one after it.
  index = step - 1 - rounded_down(delay)

  // A whole delay skips the blend, which might round it or let a neighbor's NaN in.
  if is_whole(delay) { return history.sample(index) }
  blend = @blend else panic("only a tap with a blend has a fractional delay")
  position = gap_to_whole(delay)
  history.with_samples(index - blend.older, index + blend.newer, near => blend.mix(near, position))
}

// Returns the readings at `count` steps in a row.
pub fn Tap.readings(self, history: History<T>, first_step: Int, count: Size) -> List<T> {
  claim result.size == count
  claim if @motion.has_begun(first_step) { @gives(result, history, first_step) }

  if count > 0 and first_step >= @motion.end() {
    @resting_readings(history, first_step, count)
  } else {
    List.filled_by(count, i => @reading(history, first_step + i))
  }
}

// This is faster than one `reading` for each step, since it only looks at the delay once.
fn Tap.resting_readings(self, history: History<T>, first_step: Int, count: Size) -> List<T> {
  require count > 0 and first_step >= @motion.end()
  claim result.size == count
  claim if @motion.has_begun(first_step) { @gives(result, history, first_step) }

  delay = @motion.destination()
  index = first_step - 1 - rounded_down(delay)
  if is_whole(delay) {
    return history.with_samples(index, index + count, samples => samples.list())
  }

  blend = @blend else panic("only a tap with a blend has a fractional delay")
  position = gap_to_whole(delay)
  width = blend.older + blend.newer
  history.with_samples(index - blend.older, index + blend.newer + count - 1, samples => {
    List.filled_by(count, i => blend.mix(samples[i..i + width], position))
  })
}

// Whether the tap stays clear of the future from `now` on, and only leaves whole delays if it has a
// blend. Its earlier delays may have been read with another blend, so they don't count.
pub spec fn Tap.is_valid(self, now: Int) -> Bool {
  newer = if @blend is some(blend) { blend.newer } else { 1 }
  @motion.is_at_least((newer - 1 + Int(@feeds_back)) * units_per_step, now)
    and if @blend is none { @motion.stays_whole() }
}

// The tap that a caller asks for, which rests at its delay.
pub spec fn Tap.declared(delay: Delay, blend: Blend<T>?, feeds_back: Bool) -> Tap<T> {
  Tap { motion: :gliding(Glide { from: delay, to: delay, start: 0, length: 0 }), blend, feeds_back }
}

// How many of the latest samples have to be kept for the tap at a step.
pub spec fn Tap.depth(self, step: Int) -> Int {
  older = if @blend is some(blend) { blend.older } else { 1 }
  max(@motion.units_at(step), @motion.incoming_units_at(step)).ceil_div(units_per_step) + older
}

// The most samples that have to be kept for the tap, at this step or any later one.
pub spec fn Tap.greatest_depth(self, step: Int) -> Int {
  claim every later: Int {
    if later >= step and @motion.has_begun(step) { @depth(later) <= result }
  }

  between_fades = if @motion is :fading(first, _) { first.start + first.length } else { step }
  max(@depth(step), max(@depth(max(step, between_fades)), @depth(max(step, @motion.last_step()))))
}

// The index of the newest sample that goes into the reading at a step.
pub spec fn Tap.newest_read(self, step: Int) -> Int {
  max(@newest_at(@motion.units_at(step), step), @newest_at(@motion.incoming_units_at(step), step))
}

// The same for one delay, which is given in billionths.
pub spec fn Tap.newest_at(self, units: Int, step: Int) -> Int {
  newer = if @blend is some(blend) and units % units_per_step != 0 { blend.newer } else { 1 }
  step - 2 - units.floor_div(units_per_step) + newer
}

pub spec fn Tap.can_read(self, history: History<T>, step: Int) -> Bool {
  @is_valid(step)
    and @motion.has_begun(step)
    and @newest_read(step) < history.pushed
    and history.reaches(step - @depth(step))
}

// Whether the tap will find its samples at every step from now on.
pub spec fn Tap.fits(self, history: History<T>) -> Bool {
  @is_valid(history.pushed) and @motion.has_begun(history.pushed) and every step: Int {
    if step >= history.pushed {
      @depth(step) <= history.capacity and history.reaches(step - @depth(step))
    }
  }
}

// Whether the tap would never need a future or a discarded sample, if the history grew to fit it.
pub spec fn Tap.can_carry_on(self, history: History<T>) -> Bool {
  @is_valid(history.pushed) and every step: Int {
    if step >= history.pushed { history.reaches(step - @depth(step)) }
  }
}

// Whether these are the reason and the delay to give for a tap that can't carry on. That's the
// first that doesn't fit, of the tap's present delay and those that its glide or its fades go to.
pub spec fn Tap.is_stopped_for(self, reason: Reason, delay: Delay, history: History<T>) -> Bool {
  now = history.pushed
  present = Delay.units(@motion.units_at(now))
  if not @accepts(history, present, 0) {
    return delay == present and @is_refused_for(reason, history, present, 0)
  }

  (to, first_read) = match @motion {
    :gliding(glide) => (glide.to, glide.start + glide.length)
    :fading(first, some(next))
      if now >= next.start or @accepts(history, first.to, max(first.start + 1 - now, 0)) =>
        (next.to, next.start + 1)
    :fading(first, _) => (first.to, first.start + 1)
  }

  steps = max(first_read - now, 0)
  delay == to and not @accepts(history, to, steps) and @is_refused_for(reason, history, to, steps)
}

// Whether the blend would take a sample at this delay before it has been pushed.
spec fn Tap.needs_future(self, delay: Delay) -> Bool {
  newer = if @blend is some(blend) { blend.newer } else { 1 }
  newest_age = delay.units.floor_div(units_per_step) - (newer - 1)
  if @feeds_back { newest_age <= 0 } else { newest_age < 0 }
}

// Whether the blend would take a discarded sample when the tap got to a delay in this many steps.
spec fn Tap.needs_discarded(self, history: History<T>, delay: Delay, steps: Int) -> Bool {
  older = if @blend is some(blend) { blend.older } else { 1 }
  oldest_age = delay.units.ceil_div(units_per_step) + (older - 1)
  not history.reaches(history.pushed + steps - 1 - oldest_age)
}

spec fn Tap.has_samples_for(self, history: History<T>, delay: Delay, steps: Int) -> Bool {
  not @needs_future(delay) and not @needs_discarded(history, delay, steps)
}

// Any tap can jump, but to glide it has to have a blend and no fade.
pub spec fn Tap.can_move_in(self, now: Int, steps: Int) -> Bool {
  steps == 0 or (@blend is not none and not @motion.is_fading(now))
}

// Whether this is the reason to give for a tap that can't glide.
pub spec fn Tap.is_held_for(self, reason: Reason, now: Int) -> Bool {
  if @blend is none { return reason is :needs_blend }
  reason is :fading(steps) and now + steps == @motion.last_step()
}

pub spec fn Tap.accepts(self, history: History<T>, delay: Delay, steps: Int) -> Bool {
  @has_samples_for(history, delay, steps)
    and (@blend is not none or delay.units % units_per_step == 0)
}

// Whether this is the reason to give for refusing a delay. If several apply, it's the first here.
pub spec fn Tap.is_refused_for(
  self,
  reason: Reason,
  history: History<T>,
  delay: Delay,
  steps: Int,
) -> Bool {
  if @needs_future(delay) {
    reason is :needs_future(range) and @is_exact_range(range, history, steps)
  } else if @needs_discarded(history, delay, steps) {
    reason is :needs_discarded(range) and @is_exact_range(range, history, steps)
  } else {
    reason is :needs_blend
  }
}

// Whether the tap would be accepted at just the delays in this range. With no blend, that's the
// whole ones among them.
pub spec fn Tap.is_exact_range(self, range: DelayRange, history: History<T>, steps: Int) -> Bool {
  every delay: Delay {
    range.spans(delay) == @has_samples_for(history, delay, steps)
      and if @blend is not none or delay.units % units_per_step == 0 {
        range.spans(delay) == @accepts(history, delay, steps)
      }
  }
}

// What the tap should read at a step, going by the record of every sample that was ever pushed.
pub spec fn Tap.value_at(self, history: History<T>, step: Int) -> T {
  if @motion.mixing_at(step) is some(fade) {
    from = @resting_value(fade.from.units, history, step)
    to = @resting_value(fade.to.units, history, step)
    return fade.mixer.mix(from, to, F64(step - fade.start) / F64(fade.length))
  }

  @resting_value(@motion.units_at(step), history, step)
}

// The same for a tap that rests at a delay, which is given in billionths.
pub spec fn Tap.resting_value(self, units: Int, history: History<T>, step: Int) -> T {
  opaque
  index = step - 1 - units.floor_div(units_per_step)
  part = units.floor_mod(units_per_step)
  if @blend is some(blend) and part != 0 {
    near = history.recorded(index - blend.older, index + blend.newer)
    return blend.mix(near, F64(units_per_step - part) / F64(units_per_step))
  }

  history.recorded_at(index)
}

// Whether these are the values that the tap should read, at steps in a row.
pub spec fn Tap.gives(self, values: [T], history: History<T>, first_step: Int) -> Bool {
  every i, value in values { identical(value, @value_at(history, first_step + i)) }
}

// A gliding tap that fits now can carry on if, and only if, it will fit at the glide's end.
proof fn fits_all_the_way<T: Copy + Owned>(tap: Tap<T>, path: Glide, history: History<T>) {
  spec now = history.pushed
  spec end = max(path.start + path.length, now)
  spec fits_now = tap.motion is :gliding(own)
    and own == path
    and path.start <= now
    and tap.blend is not none
    and tap.has_samples_for(history, Delay.units(path.units_at(now)), 0)
  spec fits_at_end = tap.has_samples_for(history, path.to, end - now)

  claim if fits_now { tap.can_carry_on(history) == fits_at_end }

  if fits_now and fits_at_end {
    prove every step: Int {
      if step >= now { history.reaches(step - tap.depth(step)) }
    } by {
      if history.discarded > 0 {
        keeps_pace(path, history.kept() - (tap.blend?.older else 1), now, step)
      }
    }
  } else if fits_now {
    // The end is a step at which it lacks a sample.
    prove tap.motion.units_at(end) == path.to.units
  }
}

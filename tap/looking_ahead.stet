// How far a tap can be read ahead, from just the samples that have been pushed.
part of tap

// How many of the steps after `now` can be read from the samples that were pushed by then.
pub fn Tap.steps_ahead(self, now: Int, at_most: Size) -> Size {
  claim result <= at_most
  claim if @motion.is_defined_at(now) and @is_valid(now) {
    every step in now + 1..=now + result { @newest_read(step) < now }
      and (result == at_most or @newest_read(now + result + 1) >= now)
      and if @feeds_back and at_most > 0 { result > 0 }
  }

  match @motion {
    :gliding(glide) => @steps_ahead_in_glide(glide, now, at_most)
    :fading(first, second) => @steps_ahead_in_fades(first, second, now, at_most)
  }
}

// A delay is read from the first push of the fade to it, until the last push of the fade from it.
fn Tap.steps_ahead_in_fades(
  self,
  first: Fade<T>,
  second: Fade<T>?,
  now: Int,
  at_most: Size,
) -> Size {
  var blocked = now + at_most + 1
  from_blocked = @first_blocked(first.from, now, now)
  if from_blocked < first.end() { blocked = min(blocked, from_blocked) }
  to_blocked = @first_blocked(first.to, first.start, now)
  if second is some(next) {
    if to_blocked < next.end() { blocked = min(blocked, to_blocked) }
    blocked = min(blocked, @first_blocked(next.to, next.start, now))
  } else {
    blocked = min(blocked, to_blocked)
  }

  blocked - now - 1
}

// The first step after `start` and `now` at which a delay takes a sample that hasn't been pushed by
// `now`. The delay may be one that the tap has left, and that's too short for its present blend.
fn Tap.first_blocked(self, delay: Delay, start: Int, now: Int) -> Int {
  max(start, now + max(@newest_age(delay), 0)) + 1
}

fn Tap.steps_ahead_in_glide(self, glide: Glide, now: Int, at_most: Size) -> Size {
  // A whole delay skips the blend, so it may be readable a little past where the blend fits.
  var steps = @steps_to_blend_ahead(glide, now, at_most)
  while steps < at_most and @newest_age(glide.delay_at(now + steps + 1)) > steps { steps += 1 }

  steps
}

// How many of the steps after `now` already have all of the blend's newer samples. A glide is a
// straight line, so once a step lacks one, so do all later steps, and a binary search will do.
fn Tap.steps_to_blend_ahead(self, glide: Glide, now: Int, at_most: Size) -> Size {
  require now >= glide.start and rounded_down(min(glide.delay_at(now), glide.to)) >= @shortest()
  claim result <= at_most
  claim every step in now + 1..=now + result { @newest_at(glide.units_at(step), step) < now }

  var low = if @can_blend_ahead(glide, now, at_most) { at_most } else { 0 }, high = at_most
  while high - low > 1 {
    invariant 0 <= low <= high <= at_most and @can_blend_ahead(glide, now, low)
    decreases high - low

    middle = low + (high - low) / 2
    if @can_blend_ahead(glide, now, middle) { low = middle } else { high = middle }
  }

  prove every step in now + 1..=now + low { @newest_at(glide.units_at(step), step) < now } by {
    stays_above(glide, @extra_newer(), now, step, now + low)
  }

  low
}

// Whether all of the blend's newer samples, this many steps after `now`, have been pushed by `now`.
fn Tap.can_blend_ahead(self, glide: Glide, now: Int, steps: Int) -> Bool {
  rounded_down(glide.delay_at(now + steps)) - @extra_newer() >= steps
}

// How many steps before a reading at this delay its newest sample was pushed.
fn Tap.newest_age(self, delay: Delay) -> Int {
  rounded_down(delay) - if is_whole(delay) { 0 } else { @extra_newer() }
}

// The index of the newest sample that goes into the reading at a step.
pub spec fn Tap.newest_read(self, step: Int) -> Int {
  max(@newest_at(@motion.units_at(step), step), @newest_at(@motion.incoming_units_at(step), step))
}

// The same for one delay, which is given in billionths.
pub spec fn Tap.newest_at(self, units: Int, step: Int) -> Int {
  newer = if units % units_per_step == 0 { 1 } else { @newer() }
  step - 2 - units.floor_div(units_per_step) + newer
}

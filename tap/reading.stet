// What a tap reads.
part of tap

pub fn Tap.reading(self, store: Store<T>, step: Int) -> T {
  claim if @motion.is_defined_at(step) { identical(result, @value_at(store, step)) }

  // Fades have a function of their own, so that they don't slow the taps that have none.
  :gliding(glide) = @motion else return @reading_with_fades(store, step)

  // This spares `reads_stay_in_history` a long search.
  prove @motion.units_at(step) == glide.units_at(step)
  @reading_at(glide.delay_at(step), store, step)
}

fn Tap.reading_with_fades(self, store: Store<T>, step: Int) -> T {
  claim if @motion.is_defined_at(step) { identical(result, @value_at(store, step)) }

  fade = @motion.fade_under_way(step) else return @reading_at(@motion.delay_at(step), store, step)
  from = @reading_at(fade.from, store, step)
  to = @reading_at(fade.to, store, step)
  fade.mixer.mix(from, to, fade.share_at(step))
}

// What the tap would read at a step if it rested at this delay.
inline fn Tap.reading_at(self, delay: Delay, store: Store<T>, step: Int) -> T {
  claim identical(result, @resting_value(delay.units, store, step))

  // The sample at the reading point, or else the first one after it.
  index = step - 1 - rounded_down(delay)

  // A whole delay skips the blend, which might round it or let a neighbor's NaN in.
  if is_whole(delay) { return store.sample(index) }
  blend = @blend else panic("only a tap with a blend has a fractional delay")
  position = gap_to_whole(delay)
  store.with_samples(index - blend.older, index + blend.newer, near => blend.mix(near, position))
}

// Returns the readings at `count` steps in a row.
pub fn Tap.readings(self, store: Store<T>, first_step: Int, count: Size) -> List<T> {
  claim result.size == count
  claim if @motion.is_defined_at(first_step) { @gives(result, store, first_step) }

  if count > 0 and first_step >= @motion.end() {
    @resting_readings(store, first_step, count)
  } else {
    List.filled_by(count, i => @reading(store, first_step + i))
  }
}

// This is faster than one `reading` for each step, since it only looks at the delay once.
fn Tap.resting_readings(self, store: Store<T>, first_step: Int, count: Size) -> List<T> {
  require count > 0 and first_step >= @motion.end()
  claim result.size == count
  claim if @motion.is_defined_at(first_step) { @gives(result, store, first_step) }

  delay = @motion.destination()
  index = first_step - 1 - rounded_down(delay)
  if is_whole(delay) {
    return store.with_samples(index, index + count, samples => samples.list())
  }

  blend = @blend else panic("only a tap with a blend has a fractional delay")
  position = gap_to_whole(delay)
  width = blend.older + blend.newer
  store.with_samples(index - blend.older, index + blend.newer + count - 1, samples => {
    List.filled_by(count, i => blend.mix(samples[i..i + width], position))
  })
}

pub spec fn Tap.can_read(self, store: Store<T>, step: Int) -> Bool {
  @is_valid(step)
    and @motion.is_defined_at(step)
    and @newest_read(step) < store.pushed
    and store.reaches(step - @depth(step))
}

// What the tap should read at a step, going by the record of every sample that was ever pushed.
pub spec fn Tap.value_at(self, store: Store<T>, step: Int) -> T {
  if @motion.mixing_at(step) is some(fade) {
    from = @resting_value(fade.from.units, store, step)
    to = @resting_value(fade.to.units, store, step)
    return fade.mixer.mix(from, to, F64(step - fade.start) / F64(fade.length))
  }

  @resting_value(@motion.units_at(step), store, step)
}

// The same for a tap that rests at a delay, which is given in billionths.
pub spec fn Tap.resting_value(self, units: Int, store: Store<T>, step: Int) -> T {
  opaque
  index = step - 1 - units.floor_div(units_per_step)
  part = units.floor_mod(units_per_step)
  if @blend is some(blend) and part != 0 {
    near = store.recorded(index - blend.older, index + blend.newer)
    return blend.mix(near, F64(units_per_step - part) / F64(units_per_step))
  }

  store.recorded_at(index)
}

// Whether these are the values that the tap should read, at steps in a row.
pub spec fn Tap.gives(self, values: [T], store: Store<T>, first_step: Int) -> Bool {
  every i, value in values { identical(value, @value_at(store, first_step + i)) }
}

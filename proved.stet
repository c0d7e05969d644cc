// Laws about several calls, and about the built-in blends and mixers. This file is only here for
// its proofs. Each function makes the calls, and claims that the law held.
import ./delayline { Blend, Delay, DelayLine, Mixer }
import ./motion { reads_as_queued }
import ./store { Store }
import ./tap { Tap }

// A tap with a whole delay can always be declared on a new line, and reads exactly the sample that
// was pushed that many steps ago.
pub fn whole_delay_is_exact<T: Copy + Owned>(silence: T, steps: u32, samples: [T]) -> T {
  claim succeeds and identical(result, samples.get(samples.size - 1 - steps) else silence)

  var line = DelayLine<T>.new(silence)
  line.add_tap("lag", Delay(steps))
  line.push_block(samples)
  line.read("lag")
}

// A whole delay takes a history of one sample more than itself, which stays when the tap has gone.
pub fn history_after_a_tap(history: Size, steps: u32) -> Int {
  claim succeeds and result == max(history, steps + 1)

  var line = DelayLine.new(0.0, history)
  line.add_tap("lag", Delay(steps))
  line.jump("lag", to: 0)
  line.remove_tap("lag")
  line.history_size()
}

// No way of reading asks the store for a future or a discarded sample.
pub fn reads_stay_in_history<T: Copy + Owned>(
  edit line: DelayLine<T>,
  name: Str,
  steps: Size,
  block: [T],
) {
  claim before Store<T>.sample(store, index) { index < store.pushed and store.reaches(index) }

  claim before Store<T>.with_samples<T>(store, start, end, _) {
    end <= store.pushed and store.reaches(start)
  }

  claim before Store<T>.with_samples<List<T>>(store, start, end, _) {
    end <= store.pushed and store.reaches(start)
  }

  _ = line.read(name) catch _ {}
  _ = line.read_next(name) catch _ {}
  _ = line.read_ahead(name, steps) catch _ {}
  _ = line.process(block)
}

// Cutting a block in two, anywhere, changes no reading.
pub fn blocks_can_be_cut<T: Copy + Owned>(
  line: DelayLine<T>,
  name: Str,
  block: [T],
  cut: Size,
  at: Size,
) -> ProofOnly<Bool> {
  require line.has_tap(name) and cut <= block.size and at < block.size
  claim result

  var whole = copy line, parts = copy line
  together = whole.process(block)
  first = parts.process(block[..cut])
  spec halfway = parts.store
  second = parts.process(block[cut..])

  // A reading in the first part is made before the second is pushed, which it doesn't depend on.
  spec store = if at < cut { halfway } else { parts.store }
  proof ignores_later_samples(
    line.taps.by_name[name],
    store,
    whole.store,
    line.store.pushed + 1 + at,
  )
  proof_only(
    identical(together[name][at], if at < cut { first[name][at] } else { second[name][at - cut] })
  )
}

// A reading that's made from one store's samples is the same in one that has those and more.
proof fn ignores_later_samples<T: Copy + Owned>(
  tap: Tap<T>,
  store: Store<T>,
  later: Store<T>,
  step: Int,
) {
  require tap.motion.is_defined_at(step) and tap.newest_read(step) < store.pushed <= later.pushed
  require identical(store.silence, later.silence)
  require every i in 0..store.pushed { identical(store.stream[i].sample, later.stream[i].sample) }

  claim identical(tap.value_at(store, step), tap.value_at(later, step))

  // It holds for the tap's delay.
  delay_ignores_later_samples(tap, tap.motion.units_at(step), store, later, step)

  // It also holds for the one that's being faded in.
  delay_ignores_later_samples(tap, tap.motion.incoming_units_at(step), store, later, step)
}

proof fn delay_ignores_later_samples<T: Copy + Owned>(
  tap: Tap<T>,
  units: Int,
  store: Store<T>,
  later: Store<T>,
  step: Int,
) {
  require tap.newest_at(units, step) < store.pushed <= later.pushed
  require identical(store.silence, later.silence)
  require every i in 0..store.pushed { identical(store.stream[i].sample, later.stream[i].sample) }

  claim identical(tap.resting_value(units, store, step), tap.resting_value(units, later, step))
}

// What's read ahead is what the tap then reads, whatever is pushed.
pub fn reading_ahead_is_right<T: Copy + Owned>(
  edit line: DelayLine<T>,
  name: Str,
  block: [T],
  at: Size,
) -> ProofOnly<Bool> {
  require at < block.size
  claim result

  spec before = line.store
  ahead = line.read_ahead(name, block.size) catch _ { return proof_only(true) }
  readings = line.process(block)
  proof ignores_later_samples(line.taps.by_name[name], before, line.store, before.pushed + 1 + at)
  proof_only(identical(ahead[at], readings[name][at]))
}

// A resize changes no later reading.
pub fn resizing_is_unseen<T: Copy + Owned>(
  line: DelayLine<T>,
  name: Str,
  history: Size,
  block: [T],
  at: Size,
) -> ProofOnly<Bool> {
  require line.has_tap(name) and at < block.size
  claim result

  var untouched = copy line, resized = copy line
  resized.resize(history) catch _ {}
  expected = untouched.process(block)
  readings = resized.process(block)
  proof_only(identical(readings[name][at], expected[name][at]))
}

// A new fade changes no reading until the one that's under way has ended. Then it mixes what taps
// resting at its two delays would read, and from its last push it reads just the new one.
pub fn fades_keep_to_time<T: Copy + Owned>(
  line: DelayLine<T>,
  name: Str,
  to: Delay,
  steps: Size,
  mixer: Mixer<T>,
  block: [T],
  at: Size,
) -> ProofOnly<Bool> {
  require steps > 0 and at < block.size
  claim result

  var untouched = copy line, faded = copy line
  faded.fade(name, to, steps, mixer) catch _ { return proof_only(true) }
  expected = untouched.process(block)
  readings = faded.process(block)

  spec tap = line.taps.by_name[name]
  spec start = tap.motion.next_start(line.store.pushed)
  spec from = tap.motion.units_at(start)
  spec step = line.store.pushed + 1 + at
  proof reads_as_queued(
    faded.taps.by_name[name].motion,
    tap.motion,
    line.store.pushed,
    to,
    steps,
    mixer,
    step,
  )
  spec old_reading = tap.resting_value(from, faded.store, step)
  spec new_reading = tap.resting_value(to.units, faded.store, step)
  proof_only(
    identical(
      readings[name][at],
      if step <= start {
        expected[name][at]
      } else if step - start < steps and from != to.units {
        mixer.mix(old_reading, new_reading, F64(step - start) / F64(steps))
      } else {
        new_reading
      },
    )
  )
}

// Asking for a fade never clicks, since what the tap reads now and its delay now stay as they were.
pub fn fading_makes_no_jump<T: Copy + Owned>(
  line: DelayLine<T>,
  name: Str,
  to: Delay,
  steps: Size,
  mixer: Mixer<T>,
) -> ProofOnly<Bool> {
  require line.has_tap(name) and steps > 0
  claim succeeds and result

  var faded = copy line
  faded.fade(name, to, steps, mixer) catch _ {}
  before = (line.read(name), line.delay(name))
  after = (faded.read(name), faded.delay(name))
  proof_only(identical(before, after))
}

// Whether or not a change of blend is refused, every tap is where it would have been after any
// pushes, and comes to rest at the same delay and time.
pub fn changing_a_blend_moves_no_tap<T: Copy + Owned>(
  line: DelayLine<T>,
  name: Str,
  blend: Blend<T>,
  watched: Str,
  block: [T],
) -> Bool {
  require line.has_tap(watched)
  claim succeeds and result

  var untouched = copy line, changed = copy line
  changed.set_blend(name, blend) catch _ {}
  untouched.push_block(block)
  changed.push_block(block)
  changed.delay(watched) == untouched.delay(watched)
    and changed.resting_delay(watched) == untouched.resting_delay(watched)
    and changed.steps_to_rest(watched) == untouched.steps_to_rest(watched)
}

// A change of blend changes no reading of another tap, or of a tap that had that blend already.
pub fn changing_a_blend_is_unseen<T: Copy + Owned>(
  line: DelayLine<T>,
  name: Str,
  blend: Blend<T>,
  watched: Str,
  block: [T],
) -> ProofOnly<Bool> {
  require line.has_tap(watched)
  claim succeeds
    and if watched != name or identical(line.taps.by_name[watched].blend, some(blend)) { result }

  var untouched = copy line, changed = copy line
  changed.set_blend(name, blend) catch _ {}
  untouched.push_block(block)
  changed.push_block(block)
  expected = untouched.read(watched)
  reading = changed.read(watched)
  proof_only(identical(reading, expected))
}

// A blend is never refused if it takes no more samples, on either side, than the tap's own.
pub fn a_blend_no_wider_is_accepted<T: Copy + Owned>(
  edit line: DelayLine<T>,
  name: Str,
  blend: Blend<T>,
) {
  claim if (old line).taps.by_name.get(name) is some(tap)
      and blend.older <= tap.older()
      and blend.newer <= tap.newer() {
    succeeds
  }

  line.set_blend(name, blend)
}

// A generic function is only proved for the types that it's called with, and the blends and mixers
// that the program stores. So this makes every call and uses every law, with each of these.
pub fn prove_for_each_type(name: Str, delay: Delay, size: Size) {
  use_everything<F64>(
    0.0,
    [Blend.nearest(), Blend.linear(), Blend.cubic()],
    [Mixer.straight(), Mixer.equal_power()],
    name,
    delay,
    size,
  )
  use_everything<F32>(
    0.0,
    [Blend.nearest(), Blend.linear(), Blend.cubic()],
    [Mixer.straight(), Mixer.equal_power()],
    name,
    delay,
    size,
  )
  use_everything<Int>(0, [Blend.nearest()], [Mixer { mix: switch_halfway }], name, delay, size)
  use_everything<Text>("", [Blend.nearest()], [Mixer { mix: switch_halfway }], name, delay, size)
}

fn switch_halfway<T: Copy + Owned>(from: T, to: T, share: F64) -> T {
  if share < 0.5 { from } else { to }
}

fn use_everything<T: Copy + Owned>(
  sample: T,
  blends: [Blend<T>],
  mixers: [Mixer<T>],
  name: Str,
  delay: Delay,
  size: Size,
) {
  block = List.filled(size, sample)
  var line = DelayLine<T>.new(sample)
  for blend in blends {
    line.add_tap(name, delay, blend)
    a_blend_no_wider_is_accepted(edit line, name, blend)
    _ = changing_a_blend_moves_no_tap(line, name, blend, name, block)
    _ = changing_a_blend_is_unseen(line, name, blend, name, block)
  }

  line.remove_tap(name)
  line.add_feedback_tap(name, delay)
  line.glide(name, delay, size)
  line.jump(name, delay)
  for mixer in mixers {
    line.fade(name, delay, size, mixer)
    _ = fades_keep_to_time(line, name, delay, size, mixer, block, 0)
    _ = fading_makes_no_jump(line, name, delay, size, mixer)
  }

  line.push(sample)
  line.free_spare_room()
  _ = (line.delay(name), line.allowed(name, size), line.safe_block(size))
  _ = (line.has_fade(name), line.resting_delay(name), line.steps_to_rest(name))
  _ = line.allowed_fade(name, size)

  _ = whole_delay_is_exact(sample, 0, block)
  reads_stay_in_history(edit line, name, size, block)
  _ = blocks_can_be_cut(line, name, block, 0, 0)
  _ = reading_ahead_is_right(edit line, name, block, 0)
  _ = resizing_is_unseen(line, name, size, block, 0)
}

// The laws below take the reading point to be in the middle of a blend's samples.
pub proof fn blends_are_centered() {
  claim Blend<Text>.nearest() is Blend { older: 1, newer: 1, .. }
  claim Blend<F64>.linear() is Blend { older: 1, newer: 1, .. }
  claim Blend<F64>.cubic() is Blend { older: 2, newer: 2, .. }
}

pub proof fn nearest_takes_the_closer(older: Text, newer: Text, position: F64) {
  require 0.0 <= position <= 1.0
  claim Blend<Text>.nearest().mix([older, newer], position)
    == if position <= 0.5 { older } else { newer }
}

// The prover needs a range to bound rounding, so these take samples from -1 to 1, as sound has.
pub proof fn linear_follows_the_line(a: F64, b: F64, x: F64) {
  require a.abs() <= 1.0, b.abs() <= 1.0, 0.0 <= x <= 1.0
  claim (Blend<F64>.linear().mix([a, b], x) - line_at(a, b, x)).abs() <= 1e-14
}

pub proof fn linear_follows_the_line_in_f32(a: F32, b: F32, x: F64) {
  require a.abs() <= 1.0, b.abs() <= 1.0, 0.0 <= x <= 1.0
  claim (F64(Blend<F32>.linear().mix([a, b], x)) - line_at(a, b, x)).abs() <= 1e-6
}

pub proof fn cubic_follows_the_curve(a: F64, b: F64, c: F64, d: F64, x: F64) {
  require a.abs() <= 1.0, b.abs() <= 1.0, c.abs() <= 1.0, d.abs() <= 1.0, 0.0 <= x <= 1.0
  claim (Blend<F64>.cubic().mix([a, b, c, d], x) - cubic_at(a, b, c, d, x)).abs() <= 1e-13
}

pub proof fn cubic_follows_the_curve_in_f32(a: F32, b: F32, c: F32, d: F32, x: F64) {
  require a.abs() <= 1.0, b.abs() <= 1.0, c.abs() <= 1.0, d.abs() <= 1.0, 0.0 <= x <= 1.0
  claim (F64(Blend<F32>.cubic().mix([a, b, c, d], x)) - cubic_at(a, b, c, d, x)).abs() <= 1e-5
}

// That it's never NaN either is only tested, since the prover doesn't follow sums this large.
pub proof fn cubic_never_overflows(a: F64, b: F64, c: F64, d: F64, x: F64) {
  require a.is_finite(), b.is_finite(), c.is_finite(), d.is_finite(), 0.0 <= x <= 1.0
  claim Blend<F64>.cubic().mix([a, b, c, d], x).abs() != F64.infinity()
}

pub proof fn cubic_never_overflows_in_f32(a: F32, b: F32, c: F32, d: F32, x: F64) {
  require a.is_finite(), b.is_finite(), c.is_finite(), d.is_finite(), 0.0 <= x <= 1.0
  claim Blend<F32>.cubic().mix([a, b, c, d], x).abs() != F32.infinity()
}

pub proof fn straight_follows_the_line(from: F64, to: F64, share: F64) {
  require from.abs() <= 1.0, to.abs() <= 1.0, 0.0 <= share <= 1.0
  claim (Mixer<F64>.straight().mix(from, to, share) - line_at(from, to, share)).abs() <= 1e-14
}

pub proof fn straight_follows_the_line_in_f32(from: F32, to: F32, share: F64) {
  require from.abs() <= 1.0, to.abs() <= 1.0, 0.0 <= share <= 1.0
  claim (F64(Mixer<F32>.straight().mix(from, to, share)) - line_at(from, to, share)).abs() <= 1e-6
}

spec fn line_at(a: F64, b: F64, x: F64) -> F64 { a * (1.0 - x) + b * x }

// This is Newton's form, which shares no weights with the blend's. The samples are at -1, 0, 1
// and 2.
spec fn cubic_at(a: F64, b: F64, c: F64, d: F64, x: F64) -> F64 {
  a + (x + 1.0) * (
    (b - a) + x / 2.0 * ((c - 2.0 * b + a) + (x - 1.0) / 3.0 * (d - 3.0 * c + 3.0 * b - a))
  )
}

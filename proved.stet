// Laws about several calls, and about the built-in blends. This file is only here for its proofs.
// Each function makes the calls, and claims that the law held.
import ./delayline { Blend, Delay, DelayLine }
import ./history { History }
import ./tap { Tap }

// A tap with a whole delay can always be declared on a new line, and reads exactly the sample that
// was pushed that many steps ago.
pub fn whole_delay_is_exact<T: Copy + Owned>(silence: T, steps: u32, samples: [T]) -> T {
  claim succeeds and identical(result, samples.get(samples.size - 1 - steps) else silence)

  var line = DelayLine<T>.new(silence)
  line.add_tap("lag", Delay(steps))
  line.push_block(samples)
  line.read("lag")
}

// A whole delay takes a history of one sample more than itself, which stays when the tap has gone.
pub fn history_after_a_tap(history: Size, steps: u32) -> Int {
  claim succeeds and result == max(history, steps + 1)

  var line = DelayLine.new(0.0, history)
  line.add_tap("lag", Delay(steps))
  line.jump("lag", to: 0)
  line.remove_tap("lag")
  line.history_size()
}

// No way of reading asks the history for a future or a discarded sample.
pub fn reads_stay_in_history<T: Copy + Owned>(
  edit line: DelayLine<T>,
  name: Str,
  steps: Size,
  block: [T],
) {
  claim before History<T>.sample(history, index) {
    index < history.pushed and history.reaches(index)
  }

  claim before History<T>.with_samples<T>(history, start, end, _) {
    end <= history.pushed and history.reaches(start)
  }

  claim before History<T>.with_samples<List<T>>(history, start, end, _) {
    end <= history.pushed and history.reaches(start)
  }

  _ = line.read(name) catch _ {}
  _ = line.read_next(name) catch _ {}
  _ = line.read_ahead(name, steps) catch _ {}
  _ = line.process(block)
}

// Cutting a block in two, anywhere, changes no reading.
pub fn blocks_can_be_cut<T: Copy + Owned>(
  line: DelayLine<T>,
  name: Str,
  block: [T],
  cut: Size,
  at: Size,
) -> ProofOnly<Bool> {
  require line.has_tap(name) and cut <= block.size and at < block.size
  claim result

  var whole = copy line, parts = copy line
  together = whole.process(block)
  first = parts.process(block[..cut])
  spec halfway = parts.history
  second = parts.process(block[cut..])

  // A reading in the first part is made before the second is pushed, which it doesn't depend on.
  spec history = if at < cut { halfway } else { parts.history }
  proof ignores_later_samples(line.taps[name], history, whole.history, line.history.pushed + 1 + at)
  proof_only(
    identical(together[name][at], if at < cut { first[name][at] } else { second[name][at - cut] })
  )
}

// A reading that's made from one history's samples is the same in one that has those and more.
proof fn ignores_later_samples<T: Copy + Owned>(
  tap: Tap<T>,
  history: History<T>,
  later: History<T>,
  step: Int,
) {
  require tap.newest_read(step) < history.pushed <= later.pushed
  require identical(history.silence, later.silence)
  require every i in 0..history.pushed {
    identical(history.stream[i].sample, later.stream[i].sample)
  }

  claim identical(tap.value_at(history, step), tap.value_at(later, step))
}

// What's read ahead is what the tap then reads, whatever is pushed.
pub fn reading_ahead_is_right<T: Copy + Owned>(
  edit line: DelayLine<T>,
  name: Str,
  block: [T],
  at: Size,
) -> ProofOnly<Bool> {
  require at < block.size
  claim result

  ahead = line.read_ahead(name, block.size) catch _ { return proof_only(true) }
  readings = line.process(block)
  proof_only(identical(ahead[at], readings[name][at]))
}

// A resize changes no later reading.
pub fn resizing_is_unseen<T: Copy + Owned>(
  line: DelayLine<T>,
  name: Str,
  history: Size,
  block: [T],
  at: Size,
) -> ProofOnly<Bool> {
  require line.has_tap(name) and at < block.size
  claim result

  var untouched = copy line, resized = copy line
  resized.resize(history) catch _ {}
  expected = untouched.process(block)
  readings = resized.process(block)
  proof_only(identical(readings[name][at], expected[name][at]))
}

// A generic function is only proved for the types that it's called with, and the blends that the
// program stores. So this makes every call and uses every law, with each of these.
pub fn prove_for_each_type(name: Str, delay: Delay, size: Size) {
  use_everything<F64>(0.0, [Blend.nearest(), Blend.linear(), Blend.cubic()], name, delay, size)
  use_everything<F32>(0.0, [Blend.nearest(), Blend.linear(), Blend.cubic()], name, delay, size)
  use_everything<Int>(0, [Blend.nearest()], name, delay, size)
  use_everything<Text>("", [Blend.nearest()], name, delay, size)
}

fn use_everything<T: Copy + Owned>(
  sample: T,
  blends: [Blend<T>],
  name: Str,
  delay: Delay,
  size: Size,
) {
  block = List.filled(size, sample)
  var line = DelayLine<T>.new(sample)
  for blend in blends { line.add_tap(name, delay, blend) }
  line.remove_tap(name)
  line.add_feedback_tap(name, delay)
  line.glide(name, delay, size)
  line.jump(name, delay)
  line.push(sample)
  _ = (line.delay(name), line.allowed(name, size), line.safe_block(size))

  _ = whole_delay_is_exact(sample, 0, block)
  reads_stay_in_history(edit line, name, size, block)
  _ = blocks_can_be_cut(line, name, block, 0, 0)
  _ = reading_ahead_is_right(edit line, name, block, 0)
  _ = resizing_is_unseen(line, name, size, block, 0)
}

// The laws below take the reading point to be in the middle of a blend's samples.
pub proof fn blends_are_centered() {
  claim Blend<Text>.nearest() is Blend { older: 1, newer: 1, .. }
  claim Blend<F64>.linear() is Blend { older: 1, newer: 1, .. }
  claim Blend<F64>.cubic() is Blend { older: 2, newer: 2, .. }
}

pub proof fn nearest_takes_the_closer(older: Text, newer: Text, position: F64) {
  require 0.0 <= position <= 1.0
  claim Blend<Text>.nearest().mix([older, newer], position)
    == if position <= 0.5 { older } else { newer }
}

// The prover needs a range to bound rounding, so these take samples from -1 to 1, as sound has.
pub proof fn linear_follows_the_line(a: F64, b: F64, x: F64) {
  require a.abs() <= 1.0, b.abs() <= 1.0, 0.0 <= x <= 1.0
  claim (Blend<F64>.linear().mix([a, b], x) - line_at(a, b, x)).abs() <= 1e-14
}

pub proof fn linear_follows_the_line_in_f32(a: F32, b: F32, x: F64) {
  require a.abs() <= 1.0, b.abs() <= 1.0, 0.0 <= x <= 1.0
  claim (F64(Blend<F32>.linear().mix([a, b], x)) - line_at(a, b, x)).abs() <= 1e-6
}

pub proof fn cubic_follows_the_curve(a: F64, b: F64, c: F64, d: F64, x: F64) {
  require a.abs() <= 1.0, b.abs() <= 1.0, c.abs() <= 1.0, d.abs() <= 1.0, 0.0 <= x <= 1.0
  claim (Blend<F64>.cubic().mix([a, b, c, d], x) - cubic_at(a, b, c, d, x)).abs() <= 1e-13
}

pub proof fn cubic_follows_the_curve_in_f32(a: F32, b: F32, c: F32, d: F32, x: F64) {
  require a.abs() <= 1.0, b.abs() <= 1.0, c.abs() <= 1.0, d.abs() <= 1.0, 0.0 <= x <= 1.0
  claim (F64(Blend<F32>.cubic().mix([a, b, c, d], x)) - cubic_at(a, b, c, d, x)).abs() <= 1e-5
}

spec fn line_at(a: F64, b: F64, x: F64) -> F64 { a * (1.0 - x) + b * x }

// This is Newton's form, which shares no weights with the blend's. The samples are at -1, 0, 1
// and 2.
spec fn cubic_at(a: F64, b: F64, c: F64, d: F64, x: F64) -> F64 {
  a + (x + 1.0) * (
    (b - a) + x / 2.0 * ((c - 2.0 * b + a) + (x - 1.0) / 3.0 * (d - 3.0 * c + 3.0 * b - a))
  )
}

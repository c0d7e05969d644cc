// Laws about several calls. This file is only here for its proofs. Each function makes the calls,
// and claims that the law held.
import ./delayline { Blend, Delay, DelayLine }
import ./history { History }

// A tap with a whole delay can always be declared on a new line, and reads exactly the sample that
// was pushed that many steps ago.
pub fn whole_delay_is_exact(silence: Int, steps: u32, samples: [Int]) -> Int {
  claim succeeds and result == (samples.get(samples.size - 1 - steps) else silence)

  var line = DelayLine.new(silence)
  line.add_tap("lag", Delay(steps))
  line.push_block(samples)
  line.read("lag")
}

// A whole delay takes a history of one sample more than itself, which stays when the tap has gone.
pub fn history_after_a_tap(history: Size, steps: u32) -> Int {
  claim succeeds and result == max(history, steps + 1)

  var line = DelayLine.new(0.0, history)
  line.add_tap("lag", Delay(steps))
  line.jump("lag", to: 0)
  line.remove_tap("lag")
  line.history_size()
}

// No way of reading asks the history for a future or a discarded sample.
pub fn reads_stay_in_history(edit line: DelayLine<F64>, name: Str, steps: Size, block: [F64]) {
  claim before History<F64>.sample(history, index) {
    index < history.pushed and history.reaches(index)
  }

  claim before History<F64>.with_samples<F64>(history, start, end, _) {
    end <= history.pushed and history.reaches(start)
  }

  claim before History<F64>.with_samples<List<F64>>(history, start, end, _) {
    end <= history.pushed and history.reaches(start)
  }

  _ = line.read(name) catch _ {}
  _ = line.read_next(name) catch _ {}
  _ = line.read_ahead(name, steps) catch _ {}
  _ = line.process(block)
}

// Cutting a block in two, anywhere, changes no reading.
pub fn blocks_can_be_cut(
  line: DelayLine<F64>,
  name: Str,
  block: [F64],
  cut: Size,
  at: Size,
) -> ProofOnly<Bool> {
  require line.has_tap(name) and cut <= block.size and at < block.size
  claim result

  var whole = copy line, parts = copy line
  together = whole.process(block)
  first = parts.process(block[..cut])
  second = parts.process(block[cut..])
  proof_only(
    identical(together[name][at], if at < cut { first[name][at] } else { second[name][at - cut] })
  )
}

// What's read ahead is what the tap then reads, whatever is pushed.
pub fn reading_ahead_is_right(
  edit line: DelayLine<F64>,
  name: Str,
  block: [F64],
  at: Size,
) -> ProofOnly<Bool> {
  require at < block.size
  claim result

  ahead = line.read_ahead(name, block.size) catch _ { return proof_only(true) }
  readings = line.process(block)
  proof_only(identical(ahead[at], readings[name][at]))
}

// A resize changes no later reading.
pub fn resizing_is_unseen(
  line: DelayLine<F64>,
  name: Str,
  history: Size,
  block: [F64],
  at: Size,
) -> ProofOnly<Bool> {
  require line.has_tap(name) and at < block.size
  claim result

  var untouched = copy line, resized = copy line
  resized.resize(history) catch _ {}
  expected = untouched.process(block)
  readings = resized.process(block)
  proof_only(identical(readings[name][at], expected[name][at]))
}

// A proof about a blend only covers those that the program stores.
pub fn built_in_blends() -> List<Blend<F64>> { [Blend.nearest(), Blend.linear(), Blend.cubic()] }

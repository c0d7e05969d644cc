// Odd corners where several features meet, each with its exact answers.
import delayline { Blend, Delay, DelayLine, Mixer }
import ./helpers { ramp, text_refused }

test "removing most of the taps leaves the others and the history as they were" {
  var line = DelayLine.new(0.0)
  for n in 0..100 { line.add_tap("{n}", Delay(n)) }
  line.push_block(ramp(1, 200))
  for n in 0..100 {
    if n != 7 and n != 42 { line.remove_tap("{n}") }
  }

  readings = line.process([201.0])
  expect readings.size == 2 and readings["7"] == [194.0] and readings["42"] == [159.0]
  expect line.history_size() == 100 and line.history_needed() == 43
  line.add_tap("new", 99)
  expect line.read("new") == 102.0
}

test "a copy keeps its fades when the original jumps" {
  var line = DelayLine.new(0.0, history: 16)
  line.add_tap("a", 0)
  line.push_block(ramp(1, 8))
  line.fade("a", to: 4, steps: 4, mixer: Mixer.straight())
  line.push(9.0)
  line.fade("a", to: 2, steps: 2, mixer: Mixer.straight())
  var copied = copy line
  line.jump("a", to: 1)
  expect line.process(ramp(10, 14))["a"] == [9.0, 10.0, 11.0, 12.0, 13.0]
  expect copied.process(ramp(10, 14))["a"] == [8.0, 8.0, 8.0, 10.0, 12.0]
}

test "a name can be empty, and a block or a history can be of 0 or 1" {
  var line = DelayLine.new(0.0)
  line.add_tap("", 0)
  expect line.read_ahead("", 0).is_empty() and line.safe_block() == 1 << 56
  expect text_refused(() => line.resize(0)) == `tap "" needs a history of at least 1 sample`
  line.add_feedback_tap("a", 1)
  expect line.safe_block(at_most: 0) == 0
  expect text_refused(() => { _ = line.read_ahead("a", 2) })
    == `tap "a" can be read at most 1 step ahead`
}

test "a line that has kept nothing allows no delay until it has a sample" {
  var line = DelayLine.new(0.0)
  line.push_block(ramp(1, 3))
  text = `tap "a" would need a discarded sample: no delay is allowed until more history is kept`
  expect text_refused(() => line.add_tap("a", 0)) == text
  line.resize(1)
  expect text_refused(() => line.add_tap("a", 0)) == text
  line.push(4.0)
  line.add_tap("a", 0)
  expect line.read("a") == 4.0
}

test "a glide that goes nowhere takes its steps, and a fade that goes nowhere stops it" {
  var line = DelayLine.new(0.0)
  line.add_tap("a", 2, Blend.linear())
  line.glide("a", to: 2, steps: 5)
  expect line.steps_to_rest("a") == 5
  line.fade("a", to: 2, steps: 3, mixer: Mixer.straight())
  expect not line.has_fade("a") and line.steps_to_rest("a") == 0
  line.fade("a", to: 3, steps: 1, mixer: Mixer.straight())
  expect text_refused(() => line.glide("a", to: 1, steps: 1))
    == `tap "a" can't glide until its fades end, in 1 step`
}

fn fade_of_largest<T: Float + Ordered>(mixer: Mixer<T>) -> List<T> {
  var line = DelayLine<T>.new(0.0, history: 2)
  line.add_tap("a", 0)
  line.push(T.max_value())
  line.fade("a", to: 1, steps: 2, mixer)
  line.process([T.max_value(), T.max_value()])["a"]
}

fn check_fades_of_largest<T: Float + Ordered>() {
  expect fade_of_largest(Mixer<T>.equal_power()) == [T.infinity(), T.max_value()]
  expect fade_of_largest(Mixer<T>.straight()) == [T.max_value(), T.max_value()]
}

test "equal power mixes the largest floats to infinity, and a straight mix doesn't" {
  check_fades_of_largest<F64>()
  check_fades_of_largest<F32>()
}

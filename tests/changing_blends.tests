import delayline { Blend, Delay, DelayLine, Mixer }
import ./helpers {
  line_with_tap, needs_discarded, needs_future, ramp, refusal_of, refused, squares, text_refused,
}

test "a new blend is read at once, and only by its own tap" {
  var line = DelayLine.new(0.0, 16)
  for name in ["a", "b"] { line.add_tap(name, 1.5, Blend.linear()) }
  line.push_block(squares(1, 5))
  expect line.read("a") == 12.5 and line.read("b") == 12.5
  line.set_blend("a", Blend.cubic())
  expect line.read("a") == 12.25 and line.read("b") == 12.5
  line.set_blend("a", Blend.nearest())
  expect line.read("a") == 9.0
  for _ in 0..2 { line.set_blend("a", Blend.cubic()) }
  readings = line.process(squares(6, 7))
  expect readings["a"] == [20.25, 30.25] and readings["b"] == [20.5, 30.5]
}

test "a tap that's given its first blend can glide" {
  var line = line_with_tap(2, squares(1, 5), history: 16)
  expect line.glide("a", to: 3, steps: 2) fails refused("a", :needs_blend)
  line.set_blend("a", Blend.linear())
  expect line.read("a") == 9.0
  line.glide("a", to: 3, steps: 2)
  expect line.process(squares(6, 7))["a"] == [12.5, 16.0]
}

test "a glide carries on with the new blend" {
  var line = line_with_tap(2, squares(1, 5), history: 16, blend: Blend.linear())
  line.glide("a", to: 3, steps: 4)
  line.push(36.0)
  expect line.read("a") == 14.25
  line.set_blend("a", Blend.cubic())
  expect line.read("a") == 14.0625 and line.delay("a") == 2.25
  expect line.resting_delay("a") == 3 and line.steps_to_rest("a") == 3
  expect line.process(squares(7, 9))["a"] == [20.25, 27.5625, 36.0]
}

test "fades carry on, with the new blend at both delays" {
  var line = line_with_tap(1.5, squares(1, 5), history: 16, blend: Blend.linear())
  line.fade("a", to: 2.5, steps: 2, mixer: Mixer.straight())
  line.push(36.0)
  line.fade("a", to: 4, steps: 2, mixer: Mixer.straight())
  expect line.read("a") == 16.5
  line.set_blend("a", Blend.cubic())
  expect line.read("a") == 16.25
  expect line.resting_delay("a") == 4 and line.steps_to_rest("a") == 3
  expect line.process(squares(7, 9))["a"] == [20.25, 23.125, 25.0]
}

test "a feedback tap stays one, and is read ahead with the new blend" {
  var line = DelayLine.new(0.0, 16)
  line.add_feedback_tap("a", 3.5, Blend.cubic())
  line.push_block(squares(1, 7))
  expect line.read_next("a") == 20.25 and line.safe_block() == 2
  line.set_blend("a", Blend.linear())
  expect line.read_ahead("a", 2) == [20.5, 30.5] and line.safe_block() == 3
}

test "an unknown tap can't be given a blend" {
  var line = DelayLine.new(0.0, 16)
  expect line.set_blend("echo", Blend.cubic()) fails refused("echo", :unknown_tap)
  expect not line.has_tap("echo")
}

test "a blend that would need a future sample is refused, and nothing changes" {
  delay = each(Delay(0), 0.5, 0.999999999)
  var line = line_with_tap(delay, squares(1, 5), history: 16, blend: Blend.linear())
  reading = line.read("a")
  expect line.set_blend("a", Blend.cubic()) fails needs_future("a", shortest: 1, at: delay)
  expect line.read("a") == reading and line.allowed("a").shortest == 0
}

test "a feedback tap's new blend has to fit a step ahead" {
  var line = DelayLine.new(0.0)
  line.add_feedback_tap("a", 1.5, Blend.linear())
  expect line.set_blend("a", Blend.cubic()) fails needs_future("a", shortest: 2, at: 1.5)
  line.jump("a", to: 2)
  line.set_blend("a", Blend.cubic())
}

test "a blend that would need a discarded sample is refused until more history has been kept" {
  var line = line_with_tap(1.5, squares(1, 5), history: 0, blend: Blend.linear())
  expect line.set_blend("a", Blend.cubic()) fails needs_discarded("a", 1, 1, at: 1.5)
  expect line.read("a") == 12.5 and line.history_size() == 3
  line.resize(4)
  expect line.set_blend("a", Blend.cubic()) fails needs_discarded("a", 1, 1, at: 1.5)
  line.push(36.0)
  line.set_blend("a", Blend.cubic())
  expect line.read("a") == 20.25
}

test "the history grows for a wider blend, and stays for the next time" {
  var line = DelayLine.new(0.0)
  line.add_tap("a", 1.5, Blend.linear())
  line.set_blend("a", Blend.cubic())
  line.set_blend("a", Blend.linear())
  expect line.history_size() == 4 and line.history_needed() == 3
  line.push_block(squares(1, 5))
  line.set_blend("a", Blend.cubic())
  expect line.read("a") == 12.25
}

test "a new blend has to fit where a glide is going, by the time it gets there" {
  var line = line_with_tap(3, squares(1, 5), history: 16, blend: Blend.linear())
  line.glide("a", to: 0.5, steps: 9)
  expect line.set_blend("a", Blend.cubic()) fails needs_future("a", shortest: 1, at: 0.5)

  line = line_with_tap(1.5, squares(1, 5), history: 4, blend: Blend.linear())
  line.glide("a", to: 4.000000001, steps: 2)
  expect line.set_blend("a", Blend.cubic()) fails needs_discarded("a", 1, 4, at: 4.000000001)
  line.glide("a", to: 4, steps: 2)
  line.set_blend("a", Blend.cubic())
  expect line.process(squares(6, 7))["a"] == [10.5625, 9.0]
}

test "a new blend has to fit each fade's delay, when that's first read" {
  var line = line_with_tap(1.5, squares(1, 5), history: 4, blend: Blend.linear())
  line.fade("a", to: 3.5, steps: 9, mixer: Mixer.straight())
  expect line.set_blend("a", Blend.cubic()) fails needs_discarded("a", 1, 3, at: 3.5)

  line.fade("a", to: 2.5, steps: 2, mixer: Mixer.straight())
  line.push(36.0)
  line.fade("a", to: 5.5, steps: 9, mixer: Mixer.straight())
  expect line.set_blend("a", Blend.cubic()) fails needs_discarded("a", 1, 5, at: 5.5)
  line.fade("a", to: 4.5, steps: 9, mixer: Mixer.straight())
  line.set_blend("a", Blend.cubic())
}

test "the part of a glide that's over doesn't count, and the rest keeps its rounding" {
  var line = line_with_tap(0, squares(1, 5), history: 16, blend: Blend.linear())
  line.glide("a", to: 4, steps: 7)
  line.push(36.0)
  expect line.set_blend("a", Blend.cubic()) fails needs_future("a", shortest: 1, at: 0.571428571)
  line.push(49.0)
  var untouched = copy line
  line.set_blend("a", Blend.cubic())
  expect line.read_next("a") fails refused("a", :block_too_large(0))
  for sample in squares(8, 12) {
    line.push(sample)
    untouched.push(sample)
    expect line.delay("a") == untouched.delay("a")
  }
}

test "the delay that a tap jumped from doesn't count" {
  var line = line_with_tap(0, squares(1, 5), history: 16, blend: Blend.linear())
  line.jump("a", to: 2.5)
  line.set_blend("a", Blend.cubic())
  expect line.read_next("a") == 12.25
}

fn newest(near: [F64], _position: F64) -> F64 { near[near.size - 1] }

test "the delays of fades that have ended don't count" {
  var line = line_with_tap(0, squares(1, 5), history: 16, blend: Blend.linear())
  line.fade("a", to: 0.5, steps: 2, mixer: Mixer.straight())
  line.push(36.0)
  line.fade("a", to: 4.5, steps: 2, mixer: Mixer.straight())
  line.push_block([49.0, 64.0])
  wide = Blend { older: 1, newer: 3, mix: newest }
  expect line.set_blend("a", wide) fails needs_future("a", shortest: 2, at: 0.5)
  line.push(81.0)
  line.set_blend("a", wide)
  expect line.read_ahead("a", 2) == [64.0, 81.0]
}

test "a refusal names the delay that a glide is going to" {
  var line = line_with_tap(5, ramp(1, 8), history: 16, blend: Blend.linear(), name: "echo")
  line.glide("echo", to: 0.5, steps: 9)
  expect refusal_of(() => line.set_blend("echo", Blend.cubic()))?.delay == 0.5
  expect text_refused(() => line.set_blend("echo", Blend.cubic()))
    == `tap "echo" would need a future sample at delay 0.5: delays of 1 or more are allowed`
  expect line.delay("echo") == 5
  expect line.resting_delay("echo") == 0.5 and line.steps_to_rest("echo") == 9
}

test "a refusal names a delay that's between two fades" {
  var line = line_with_tap(5, ramp(1, 8), history: 16, blend: Blend.linear(), name: "echo")
  line.fade("echo", to: 0.5, steps: 4, mixer: Mixer.straight())
  line.push(9.0)
  line.fade("echo", to: 3, steps: 4, mixer: Mixer.straight())
  expect line.delay("echo") == 5 and line.resting_delay("echo") == 3
  expect refusal_of(() => line.set_blend("echo", Blend.cubic()))?.delay == 0.5
  expect text_refused(() => line.set_blend("echo", Blend.cubic()))
    == `tap "echo" would need a future sample at delay 0.5: delays of 1 or more are allowed`
}

test "a resting tap's refusal names its delay, and one more sample of history mends it" {
  var line = DelayLine.new(0.0)
  line.add_feedback_tap("echo", 4800.5, Blend.linear())
  line.push_block(List.filled(48_000, 1.0))
  expect text_refused(() => line.set_blend("echo", Blend.cubic()))
    == `tap "echo" would need a discarded sample at delay 4800.5: delays from 2 to 4800 are allowed`
  expect text_refused(() => line.jump("echo", to: 5000))
    == `tap "echo" would need a discarded sample: delays from 1 to 4801 are allowed`

  expect line.history_size() == 4802
  line.resize(4803)
  line.push(1.0)
  expect line.set_blend("echo", Blend.cubic()) succeeds
}

test "a refusal writes its delay exactly, with no needless zeros" {
  text = each("0", "0.000000001", "10", "10.25")
  delay = Delay.read(text) else panic("it's a delay")
  var line = line_with_tap(delay, squares(1, 5), history: 16, blend: Blend.linear())
  expect text_refused(() => line.set_blend("a", Blend { older: 1, newer: 12, mix: newest }))
    == "tap \"a\" would need a future sample at delay {text}: delays of 11 or more are allowed"
}

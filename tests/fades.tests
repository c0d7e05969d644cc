import delayline { Blend, Delay, DelayLine, DelayRange, Mixer, Refusal }
import math { tau }
import ./helpers { line_with_tap, needs_discarded, needs_future, refused, squares }

fn fade(edit line: DelayLine<F64>, to: Delay, steps: Size) {
  line.fade("a", to, steps, Mixer.straight())
}

test "a fade mixes its two delays, and its delay changes at its last push" {
  var line = line_with_tap(0, squares(1, 5), history: 8)
  fade(edit line, to: 4, steps: 4)
  expect line.read("a") == 25.0
  steps = squares(6, 10).map(sample => {
    line.push(sample)
    (line.read("a"), F64(line.delay("a")))
  })

  expect steps == [(28.0, 0.0), (29.0, 0.0), (28.0, 0.0), (25.0, 4.0), (36.0, 4.0)]
}

test "a fade reads the same in any blocks" {
  var line = line_with_tap(0, squares(1, 5), history: 8), readings = List<F64>()
  fade(edit line, to: 4, steps: 4)
  for block in squares(6, 10).chunks(each(1..=5)) { readings.extend(line.process(block)["a"]) }
  expect readings == [28.0, 29.0, 28.0, 25.0, 36.0]
}

// Halfway from 0 to 4, with a fade to 2 waiting in place of one to 1.
fn turned_line() -> DelayLine<F64> {
  var line = line_with_tap(0, squares(1, 5), history: 8, blend: Blend.linear())
  fade(edit line, to: 4, steps: 4)
  line.push_block([36.0, 49.0])
  fade(edit line, to: 1, steps: 8)
  fade(edit line, to: 2, steps: 2)
  line
}

test "a new fade waits for the one that's under way, and replaces the one that was waiting" {
  var line = turned_line()
  expect line.process(squares(8, 11))["a"] == [28.0, 25.0, 50.0, 81.0]
}

test "a fade to the delay that it would start from only takes the waiting one away" {
  var line = turned_line()
  fade(edit line, to: 4, steps: 2)
  expect line.process(squares(8, 11))["a"] == [28.0, 25.0, 36.0, 49.0]
}

test "a jump cancels every fade, and so does a fade or a glide of 0 steps" {
  var line = turned_line()
  match each(0..3) {
    0 => line.jump("a", to: 1)
    1 => fade(edit line, to: 1, steps: 0)
    else => line.glide("a", to: 1, steps: 0)
  }

  expect line.read("a") == 36.0
  expect line.process(squares(8, 11))["a"] == [49.0, 64.0, 81.0, 100.0]
}

test "a tap can't glide until all its fades end" {
  var line = turned_line()
  refusal = Refusal { tap: "a", reason: :fading(4) }
  expect line.glide("a", to: each(3, -1), steps: 1) fails refusal
  expect line.allowed("a", steps: 1) fails refusal
  expect line.allowed("a") == DelayRange { shortest: 0, longest: none }
  line.push_block(squares(8, 11))
  line.glide("a", to: 3, steps: 1)
}

test "lacking a blend is reported before having a fade" {
  var line = line_with_tap(0, squares(1, 5), history: 8)
  fade(edit line, to: 4, steps: 4)
  expect line.glide("a", to: 3, steps: 1) fails refused("a", :needs_blend)
  expect line.allowed("a", steps: 1) fails refused("a", :needs_blend)
}

test "a fade stops a glide where it is, and starts from there" {
  var line = line_with_tap(0, squares(1, 4), history: 8, blend: Blend.linear())
  line.glide("a", to: 2, steps: 4)
  line.push(25.0)
  expect line.delay("a") == 0.5
  fade(edit line, to: 1, steps: 9)
  fade(edit line, to: 3, steps: 2)
  expect line.read("a") == 20.5
  expect line.process([36.0, 49.0])["a"] == [19.75, 16.0]
}

test "a fade can go as far back as the history will reach when its new delay is first read" {
  var line = line_with_tap(0, squares(1, 10), history: 5)
  range = DelayRange { shortest: 0, longest: 5 }
  expect line.allowed_fade("a") == range and line.allowed_fade("a", steps: 0) == line.allowed("a")
  expect fade(edit line, to: 6, steps: 4) fails needs_discarded("a", 0, 5)
  expect fade(edit line, to: 5.5, steps: 4) fails needs_discarded("a", 0, 5)
  expect fade(edit line, to: -0.5, steps: 4) fails needs_future("a", 0, 5)
  expect fade(edit line, to: 2.5, steps: 4) fails refused("a", :needs_blend)
  fade(edit line, to: 5, steps: 4)
  expect line.history_size() == 6
  line.push(121.0)
  expect line.allowed_fade("a") == DelayRange { shortest: 0, longest: 9 }
  fade(edit line, to: 9, steps: 2)
  expect line.process(squares(12, 16))["a"] == [96.5, 90.25, 81.0, 68.0, 49.0]
}

test "the safe block counts each delay for just the steps at which it's read" {
  (from, to, steps, safe_block) = each((8, 3, 10, 3), (2, 8, 4, 2), (2, 8, 3, 8))
  var line = DelayLine.new(0.0, 8)
  line.add_feedback_tap("a", Delay(from))
  fade(edit line, Delay(to), steps)
  expect line.safe_block() == safe_block
}

test "the old delay needs its history until the fade's last push" {
  var line = DelayLine.new(0.0, 8)
  line.add_tap("a", 9)
  fade(edit line, to: 2, steps: 3)
  line.push_block([1.0, 4.0])
  expect line.resize(3) fails refused("a", :needs_history(10))
  line.push(9.0)
  expect line.history_needed() == 3
  line.resize(3)
}

test "equal power boosts a constant, but only during a fade to another delay" {
  var line = line_with_tap(0, [1.0, 1.0], history: 8)
  line.fade("a", to: 1, steps: 2, mixer: Mixer.equal_power())
  readings = line.process([1.0, 1.0])["a"]
  expect readings[0].is_near(1.41421, 1e-5) and readings[1] == 1.0
  line.fade("a", to: 1, steps: 2, mixer: Mixer.equal_power())
  expect line.process([1.0, 1.0, 1.0])["a"] == [1.0, 1.0, 1.0]
}

fn describe(from: Text, to: Text, share: F64) -> Text { "{from} to {to} at {share}" }

test "a mixer of your own is given the old reading, the new one and the share" {
  var line = DelayLine<Text>.new("", 8)
  line.add_tap("a", 0)
  line.push_block(["p", "q"])
  line.fade("a", to: 2, steps: 2, mixer: Mixer { mix: describe })
  line.push("r")
  expect line.read("a") == "r to p at 0.5"
  line.push("s")
  expect line.read("a") == "q"
}

fn outlook(line: DelayLine<F64>) -> (Bool, F64, Int) {
  (line.has_fade("a"), F64(line.resting_delay("a")), line.steps_to_rest("a"))
}

test "a tap says whether it has a fade, and where and when it will rest" {
  var line = turned_line()
  expect outlook(line) == (true, 2.0, 4)
  line.push_block([64.0, 81.0])
  expect outlook(line) == (true, 2.0, 2)
  line.push_block(squares(10, each(11, 12)))
  expect outlook(line) == (false, 2.0, 0)
  fade(edit line, to: 2, steps: 5)
  expect outlook(line) == (false, 2.0, 0)
  line.glide("a", to: 3.5, steps: 5)
  expect outlook(line) == (false, 3.5, 5)
}

test "a tap that doesn't exist can't be faded or asked about" {
  var line = DelayLine.new(0.0)
  refusal = Refusal { tap: "a", reason: :unknown_tap }
  expect fade(edit line, to: 1, steps: 1) fails refusal
  expect line.allowed_fade("a") fails refusal
  expect line.has_fade("a") fails refusal
  expect line.resting_delay("a") fails refusal
  expect line.steps_to_rest("a") fails refusal
}

test "the longest delay and the slowest fades don't overflow" {
  longest = Delay.units(Int.max_value())
  var line = DelayLine.new(0.0)
  line.add_feedback_tap("a", 3, Blend.cubic())
  line.push_block(List.filled(9, 1.0))
  fade(edit line, to: 2, steps: 1 << 56)
  line.push(1.0)
  fade(edit line, longest, steps: 1 << 56)
  steps = (1 << 57) - 1
  expect line.steps_to_rest("a") == steps and line.safe_block() == 2
  expect line.glide("a", to: 3, steps: 1) fails refused("a", :fading(steps))
  expect line.allowed_fade("a").has(longest) and line.history_size() == 9_223_372_039
  expect line.process([1.0, 1.0])["a"] == [1.0, 1.0]
}

test "a half-second fade of a 440 Hz tone neither clicks nor bends its pitch" {
  tone = List.filled_by(48_000, n => (tau * 440.0 * F64(n) / 48_000.0).sin())
  var line = DelayLine.new(0.0, 20_000)
  line.add_tap("a", 12_000)
  line.push_block(tone[..24_000])
  fade(edit line, to: 18_055, steps: 24_000)
  output = [line.read("a")] + line.process(tone[24_000..])["a"]

  // The tone itself moves by up to 0.0576 a step, and rises through 0 about 220 times.
  var rises = 0
  for at in 1..output.size {
    expect (output[at] - output[at - 1]).abs() < 0.058
    if output[at - 1] < 0.0 <= output[at] { rises += 1 }
  }

  expect 219 <= rises <= 221
}

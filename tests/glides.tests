import delayline { Blend, Delay, DelayLine, DelayRange, Refusal }
import ./helpers { needs_discarded, ramp_line, refused }

fn delays_over(edit line: DelayLine<F64>, name: Str, steps: Size) -> List<Delay> {
  List.filled_by(steps, _ => {
    line.push(0.0)
    line.delay(name)
  })
}

test "a glide moves in equal parts, arrives exactly and stays" {
  var line = DelayLine.new(0.0)
  line.add_tap("a", 1, Blend.linear())
  line.glide("a", to: 2, steps: 3)
  expect line.delay("a") == 1
  expect delays_over(edit line, "a", 4) == [1.333333333, 1.666666666, 2, 2]
  line.glide("a", to: 1, steps: 3)
  expect delays_over(edit line, "a", 4) == [1.666666667, 1.333333334, 1, 1]
}

test "a new glide starts from where the last one had got to" {
  var line = DelayLine.new(0.0)
  line.add_tap("a", 0, Blend.linear())
  line.glide("a", to: 4, steps: 8)
  expect delays_over(edit line, "a", 3) == [0.5, 1, 1.5]
  line.glide("a", to: 1, steps: 2)
  expect delays_over(edit line, "a", 3) == [1.25, 1, 1]
}

test "a glide goes on inside a block" {
  var line = ramp_line(10, history: 4)
  line.add_tap("a", 2, Blend.linear())
  line.glide("a", to: 1, steps: 4)
  expect line.process([11.0, 12.0, 13.0, 14.0, 15.0])["a"] == [9.25, 10.5, 11.75, 13.0, 14.0]
}

test "a glide can go past the history if it doesn't outrun the samples that arrive" {
  var line = ramp_line(10, history: 3)
  line.add_tap("a", 2, Blend.linear())
  range = DelayRange { shortest: 0, longest: 5 }
  expect line.allowed("a", steps: 3) == range
  expect line.glide("a", to: 5.000000001, steps: 3) fails needs_discarded("a", 0, 5)
  line.glide("a", to: 5, steps: 3)
  expect line.process([11.0, 12.0, 13.0, 14.0])["a"] == [8.0, 8.0, 8.0, 9.0]
}

test "a refused glide leaves the last one running" {
  var line = DelayLine.new(0.0)
  line.add_tap("a", 1, Blend.cubic())
  line.glide("a", to: 2, steps: 2)
  expect line.glide("a", to: 0.5, steps: 9) fails Refusal { reason: :needs_future(_), .. }
  expect delays_over(edit line, "a", 2) == [1.5, 2]
}

test "a tap with no blend can jump, but can't glide" {
  var line = ramp_line(10, history: 5)
  line.add_tap("a", 1)
  expect line.glide("a", to: 3, steps: 4) fails refused("a", :needs_blend)
  expect line.jump("a", to: 2.5) fails refused("a", :needs_blend)
  line.jump("a", to: 4)
  expect line.read("a") == 6.0
}

test "a tap with no blend isn't offered a range to glide in" {
  var line = ramp_line(10, history: 5)
  line.add_tap("a", 1)
  expect line.glide("a", to: each(100, -1, 8), steps: 4) fails refused("a", :needs_blend)
  expect line.allowed("a", steps: 4) fails refused("a", :needs_blend)
  expect line.allowed("a") == DelayRange { shortest: 0, longest: 4 }
}

test "the longest delay and the slowest glide don't overflow, or take memory before they need it" {
  longest = Delay.units(Int.max_value())
  var line = DelayLine.new(0.0)
  line.add_tap("a", longest, Blend.cubic())
  line.glide("a", to: 1, steps: 1 << 56)
  expect line.process([1.0, 2.0])["a"] == [0.0, 0.0]
  expect line.delay("a") == longest - 0.000000255
  expect line.jump("a", Delay.units(Int.min_value())) fails Refusal { reason: :needs_future(_), .. }
}

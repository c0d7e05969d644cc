import delayline { Blend, DelayLine, Refusal }
import ./helpers { needs_discarded, ramp_line, refused }

test "resizing in the middle of a glide changes no reading" {
  var line = ramp_line(30, history: 20)
  line.add_tap("a", 3, Blend.cubic())
  line.glide("a", to: each(1, 12), steps: 7)
  line.push_block([31.0, 32.0])
  var resized = copy line
  resized.resize(each(resized.history_needed(), 100))
  input = List.filled_by(30, n => F64(n * n).sin())
  expect resized.read("a") == line.read("a")
  expect resized.process(input) == line.process(input)
}

test "a history that's too short is refused, with the size that would do" {
  var line = ramp_line(30, history: 20)
  line.add_tap("near", 5)
  line.add_tap("far", 2, Blend.cubic())
  line.glide("far", to: 9.5, steps: 100)
  expect line.resize(each(0, 11)) fails refused("far", :needs_history(12))
  expect line.history_size() == 20
  line.resize(12)
  expect line.history_size() == 12
  refusal = Refusal { tap: "far", reason: :needs_history(12) }
  expect "{refusal}" == `tap "far" needs a history of at least 12 samples`
}

test "a longer history has to fill up before a tap can use it" {
  var line = ramp_line(10, history: 3)
  line.resize(8)
  expect line.add_tap("late", 7) fails needs_discarded("late", 0, 2)
  line.push_block([11.0, 12.0, 13.0, 14.0, 15.0])
  line.add_tap("late", 7)
  expect line.read("late") == 8.0
}

test "what shrinking discards doesn't come back" {
  var line = ramp_line(5, history: 10)
  line.resize(3)
  line.resize(10)
  expect line.add_tap("late", 3) fails Refusal { reason: :needs_discarded(_), .. }
}

test "less history is needed once a tap has moved closer or gone" {
  var line = DelayLine.new(0.0)
  line.add_tap("a", 10, Blend.linear())
  line.glide("a", to: 2, steps: 2)
  line.push(1.0)
  expect line.history_needed() == 7 and line.history_size() == 11
  line.remove_tap("a")
  expect line.history_needed() == 0
}

import delayline { Blend, DelayLine, Mixer, Refusal }
import ./helpers { needs_future, ramp_line, refused }

// Adds half of the tap "echo" to each sample, and pushes the sum.
fn echoed(edit line: DelayLine<F64>, input: [F64], largest_block: Size) -> List<F64> {
  var output = List<F64>()
  while output.size < input.size {
    done = output.size
    size = line.safe_block(at_most: min(largest_block, input.size - done))
    for at, echo in line.read_ahead("echo", size) { output.push(input[done + at] + 0.5 * echo) }
    line.push_block(output[done..])
  }

  output
}

test "an echo comes back after exactly its delay, each time around" {
  var line = DelayLine.new(0.0)
  line.add_feedback_tap("echo", 3)
  output = echoed(edit line, [8.0] + List.filled(9, 0.0), each(1..=10))
  expect output == [8.0, 0.0, 0.0, 4.0, 0.0, 0.0, 2.0, 0.0, 0.0, 1.0]
}

// Whether a line's loop gives the same output in blocks as it does a step at a time.
fn is_same_in_blocks(line: DelayLine<F64>, largest_block: Size) -> Bool {
  input = List.filled_by(60, n => F64(n * n).sin())
  var single = copy line, blocks = copy line
  expected = input.map(sample => {
    output = sample + 0.5 * single.read_next("echo")
    single.push(output)
    output
  })

  echoed(edit blocks, input, largest_block) == expected
}

test "a gliding feedback loop gives the same output in blocks as a step at a time" {
  var line = DelayLine.new(0.0)
  line.add_feedback_tap("echo", 9.5, Blend.cubic())
  line.glide("echo", to: each(2, 30), steps: each(3, 40))
  expect is_same_in_blocks(line, each(1, 2, 7, 60))
}

test "a fading feedback loop gives the same output in blocks as a step at a time" {
  var line = DelayLine.new(0.0)
  line.add_feedback_tap("echo", 9.5, Blend.cubic())
  line.fade("echo", to: each(2, 30), steps: each(3, 20), mixer: Mixer.straight())
  line.push(1.0)
  line.fade("echo", to: each(2.5, 17), steps: each(1, 15), mixer: Mixer.equal_power())
  expect is_same_in_blocks(line, each(2, 7, 60))
}

test "the safe block is set by the feedback tap that reaches closest" {
  var line = DelayLine.new(0.0)
  line.add_tap("dry", 0)
  expect line.safe_block(at_most: 512) == 512
  line.add_feedback_tap("whole", 8, Blend.cubic())
  expect line.safe_block() == 8
  line.add_feedback_tap("linear", 7.5, Blend.linear())
  expect line.safe_block() == 7
  line.add_feedback_tap("cubic", 7.5, Blend.cubic())
  expect line.safe_block() == 6 and line.safe_block(at_most: 4) == 4
}

test "the safe block allows for where a glide will have got to" {
  var line = DelayLine.new(0.0)
  line.add_feedback_tap("echo", 10, Blend.linear())
  line.glide("echo", to: 2, steps: 8)
  expect line.safe_block() == 5
  line.glide("echo", to: 30, steps: 40)
  expect line.safe_block() == 20
}

test "reading too far ahead is refused, with the largest block that isn't" {
  var line = ramp_line(10, history: 5)
  line.add_feedback_tap("echo", 3)
  line.add_tap("dry", 0)
  expect line.read_ahead("echo", 3) == [8.0, 9.0, 10.0]
  expect line.read_ahead("echo", 4) fails refused("echo", :block_too_large(3))
  expect line.read_next("dry") fails refused("dry", :block_too_large(0))
  refusal = Refusal { tap: "echo", reason: :block_too_large(3) }
  expect "{refusal}" == `tap "echo" can be read at most 3 steps ahead`
}

test "a feedback tap can't come so close that it would need the sample it's helping to make" {
  var line = DelayLine.new(0.0)
  expect line.add_feedback_tap("echo", 0) fails Refusal { reason: :needs_future(_), .. }
  line.add_feedback_tap("echo", 2, Blend.cubic())
  expect line.glide("echo", to: 1.9, steps: 5) fails needs_future("echo", shortest: 2)
}

test "the safe block of a very long glide is found without stepping through it" {
  var line = DelayLine.new(0.0)
  line.add_feedback_tap("echo", 2, Blend.cubic())
  line.glide("echo", to: 9_000_000_002, steps: 9_000_000_000)
  expect line.safe_block() == 9_000_000_002
}

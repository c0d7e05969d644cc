import delayline { Blend, DelayLine }
import ./helpers { ramp_line }

fn tapped_line() -> DelayLine<F64> {
  var line = DelayLine.new(0.0)
  line.add_tap("dry", 0)
  line.add_tap("echo", 3)
  line.add_tap("soft", 1.5, Blend.linear())
  line.add_tap("smooth", 4.7, Blend.cubic())
  line
}

test "a block gives each tap's reading after each sample" {
  var line = tapped_line()
  readings = line.process([2.0, 4.0, 6.0, 8.0, 10.0])
  expect readings["dry"] == [2.0, 4.0, 6.0, 8.0, 10.0]
  expect readings["echo"] == [0.0, 0.0, 0.0, 2.0, 4.0]
  expect readings["soft"] == [0.0, 1.0, 3.0, 5.0, 7.0]
}

test "an empty block takes no step" {
  var line = ramp_line(5, history: 2)
  line.add_tap("last", 0)
  expect line.process([])["last"].is_empty()
  expect line.read("last") == 5.0
}

test "blocks of any size give what single pushes do, even if they're longer than the history" {
  input = List.filled_by(40, n => F64(n * n).sin())
  var single = tapped_line(), processed = tapped_line(), pushed = tapped_line()
  for block in input.chunks(each(1..=40)) {
    readings = processed.process(block)
    pushed.push_block(block)
    for at, sample in block {
      single.push(sample)
      for name, values in readings { expect values[at] == single.read(name) }
    }

    for name, _ in readings { expect pushed.read(name) == single.read(name) }
  }
}

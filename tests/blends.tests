import delayline { Blend, Delay, DelayLine }
import ./helpers { needs_discarded, needs_future, ramp_line }

test "a linear blend weighs the closer sample more" {
  var line = DelayLine.new(0.0)
  line.add_tap("between", 1.25, Blend.linear())
  for sample in [100.0, 20.0, 7.0] { line.push(sample) }
  expect line.read("between") == 40.0
}

test "a cubic blend follows a cubic" {
  var line = DelayLine.new(0.0)
  line.add_tap("between", 2.3, Blend.cubic())
  for n in 0..=10 { line.push(F64(n * n * n - 4 * n * n)) }
  expect line.read("between").is_near(7.7 * 7.7 * 7.7 - 4.0 * 7.7 * 7.7, 1e-12)
}

test "a constant input comes out exactly, in 32 bits too" {
  var line = DelayLine<F32>.new(0.1)
  line.add_tap("between", 1.123456789, each(Blend<F32>.linear(), Blend<F32>.cubic()))
  for _ in 0..9 {
    line.push(0.1)
    expect line.read("between") == 0.1
  }
}

test "a nearest blend takes the older sample at a tie" {
  var line = DelayLine<Text>.new("")
  line.add_tap("under", 0.499999999, Blend.nearest())
  line.add_tap("tie", 0.5, Blend.nearest())
  line.push("older")
  line.push("newer")
  expect line.read("under") == "newer" and line.read("tie") == "older"
}

fn describe(samples: [Text], position: F64) -> Text { "{samples.join("")}@{position}" }

test "a supplied blend is given its neighbors oldest first, with silence before the start" {
  var line = DelayLine<Text>.new("-")
  line.add_tap("wide", 1.25, Blend { older: 3, newer: 2, mix: describe })
  expect line.history_size() == 5
  var readings = List<Text>()
  for sample in ["a", "b", "c", "d", "e", "f"] {
    line.push(sample)
    readings.push(line.read("wide"))
  }

  expect readings == ["----a", "---ab", "--abc", "-abcd", "abcde", "bcdef"].map(s => "{s}@0.75")
}

test "a whole delay is exact whatever its neighbors are" {
  var line = DelayLine.new(0.0)
  line.add_tap("whole", 1, each(Blend<F64>.linear(), Blend<F64>.cubic()))
  for sample in [F64.nan(), -0.0, F64.infinity()] { line.push(sample) }
  expect line.read("whole").bits() == (-0.0).bits()
}

test "a blend narrows the range at both ends" {
  var line = ramp_line(20, history: 8)
  expect line.add_tap("a", 0.999999999, Blend.cubic()) fails needs_future("a", 1, 6)
  expect line.add_tap("a", 6.000000001, Blend.cubic()) fails needs_discarded("a", 1, 6)
  delay = each(Delay(1), 1.000000001, 5.999999999, 6)
  line.add_tap("a", delay, Blend.cubic())
  expect line.read("a").is_near(20.0 - F64(delay), 1e-12)
}

// A mixer of a user's own may hold a large table. A test's clock is simulated, so these look for
// what would make a call slow, which is copying the table.
import delayline { Blend, DelayLine, Mixer }
import sim

fn mix_by_table(from: F64, to: F64, share: F64, gains: [F64]) -> F64 {
  from + (to - from) * share * gains[0]
}

fn mixer_with_table(size: Size) -> Mixer<F64> {
  gains = List.filled(size, 1.0)
  Mixer { mix: mix_by_table(_, _, _, gains) }
}

fn change_blends(edit line: DelayLine<F64>) {
  for turn in 0..200 {
    line.set_blend("a", if turn % 2 == 0 { Blend.cubic() } else { Blend.linear() })
  }
}

// The bytes taken by changes of blend during a fade, by more fades, and by changes long after.
fn bytes_with_table(size: Size) -> (Int, Int, Int) {
  var line = DelayLine.new(0.0, 100)
  line.add_tap("a", 5, Blend.linear())
  line.fade("a", to: 9, steps: 10, mixer: mixer_with_table(size))
  line.push(1.0)
  during = sim.bytes_allocated(() => change_blends(edit line))
  fading = sim.bytes_allocated(() => {
    for _ in 0..200 { line.fade("a", to: 3, steps: 10, mixer: Mixer.straight()) }
  })

  line.push_block(List.filled(1000, 1.0))
  after = sim.bytes_allocated(() => change_blends(edit line))
  expect line.delay("a") == 3 and line.steps_to_rest("a") == 0
  (during, fading, after)
}

test "changing a blend or asking for a fade doesn't copy a mixer's table" {
  expect bytes_with_table(1_000_000) == bytes_with_table(1)
}

// A mixer or a blend of a user's own may hold a large table. A test's clock is simulated, so these
// look for what would make a call slow, which is copying the table.
import delayline { Blend, Delay, DelayLine, Mixer }
import random
import sim

fn mix_by_table(from: F64, to: F64, share: F64, gains: [F64]) -> F64 {
  from + (to - from) * share * gains[0]
}

fn mixer_with_table(size: Size) -> Mixer<F64> {
  gains = List.filled(size, 1.0)
  Mixer { mix: mix_by_table(_, _, _, gains) }
}

fn change_blends(edit line: DelayLine<F64>) {
  for turn in 0..200 {
    line.set_blend("a", if turn % 2 == 0 { Blend.cubic() } else { Blend.linear() })
  }
}

// The bytes taken by changes of blend during a fade, by more fades, and by changes long after.
fn bytes_with_table(size: Size) -> (Int, Int, Int) {
  var line = DelayLine.new(0.0, 100)
  line.add_tap("a", 5, Blend.linear())
  line.fade("a", to: 9, steps: 10, mixer: mixer_with_table(size))
  line.push(1.0)
  during = sim.bytes_allocated(() => change_blends(edit line))
  fading = sim.bytes_allocated(() => {
    for _ in 0..200 { line.fade("a", to: 3, steps: 10, mixer: Mixer.straight()) }
  })

  line.push_block(List.filled(1000, 1.0))
  after = sim.bytes_allocated(() => change_blends(edit line))
  expect line.delay("a") == 3 and line.steps_to_rest("a") == 0
  (during, fading, after)
}

test "changing a blend or asking for a fade doesn't copy a mixer's table" {
  expect bytes_with_table(1_000_000) == bytes_with_table(1)
}

fn blend_by_table(near: [F64], position: F64, gains: [F64]) -> F64 {
  mix_by_table(near[0], near[1], position, gains)
}

fn blend_with_table(size: Size, reach: Int) -> Blend<F64> {
  gains = List.filled(size, 1.0)
  Blend { older: reach, newer: reach, mix: blend_by_table(_, _, gains) }
}

// Makes one call, and hands over the blend or the mixer if it takes one.
fn make_any_call(
  edit line: DelayLine<F64>,
  edit rng: random.Rng,
  take blend: Blend<F64>,
  take mixer: Mixer<F64>,
) {
  name = ["a", "b"][rng.below(2)]
  delay = Delay.units(rng.below(24) * 500_000_000)
  steps = rng.below(8)
  match rng.below(20) {
    0 => line.add_tap(name, delay, blend)
    1 => line.add_feedback_tap(name, delay, blend)
    2 => line.remove_tap(name)
    3 => line.glide(name, delay, steps)
    4 => line.jump(name, delay)
    5..=8 => line.fade(name, delay, steps, mixer)
    9 => line.fade(name, line.resting_delay(name), steps, mixer)
    10..=11 => line.set_blend(name, blend)
    12 => line.resize(line.history_needed() + steps)
    13 => line.free_spare_room()
    14 => _ = (line.read(name), line.read_next(name), line.read_ahead(name, line.safe_block(steps)))
    15 => _ = (line.delay(name), line.has_fade(name), line.steps_to_rest(name))
    16 => _ = (line.allowed_fade(name), line.allowed(name, steps))
    17 => _ = line.process(List.filled(steps, 1.0))
    18 => line.push_block(List.filled(steps, 1.0))
    else => line.push(1.0)
  }
}

// The bytes that each of some calls takes, whether or not it's refused.
fn bytes_in_any_run(seed: u64, table_size: Size) -> List<Int> {
  var rng = random.new(seed), line = DelayLine.new(0.0)
  List.filled_by(100, _ => {
    // These are taken out of optionals so that the test doesn't copy them either.
    var blend = some(blend_with_table(table_size, reach: 1 + rng.below(3)))
    var mixer = some(mixer_with_table(table_size))
    sim.bytes_allocated(() => {
      make_any_call(
        edit line,
        edit rng,
        blend.take() else panic("it's only taken once"),
        mixer.take() else panic("it's only taken once"),
      ) catch _ {}
    })
  })
}

test "no call copies a table that a tap's mixers or its blend hold" (seed: u64) {
  expect bytes_in_any_run(seed, table_size: 100) == bytes_in_any_run(seed, table_size: 1)
}

// Times ten minutes of 48 kHz sound through one tap of about a second, in blocks of 256.
import delayline { Blend, DelayLine, Mixer }

const sample_count = 48_000 * 600
const block_size = 256

fn time_blocks<E>(title: Str, run: fn([F64]) -> F64 fails E) fails E {
  block = List.filled_by(block_size, n => F64(n).sin())
  start = Clock.monotonic()

  // The total is printed so that the work can't be left out.
  var total = 0.0
  for _ in 0..sample_count / block_size { total += run(block) }
  nanoseconds = (Clock.monotonic() - start).float_seconds() * 1e9 / F64(sample_count)
  Console.print("{title.pad_end(20)}{nanoseconds.to_fixed(1)} ns a sample (total {total})")
}

fn time_process(title: Str, take line: DelayLine<F64>) {
  time_blocks(title, block => line.process(block)["tap"][0])
}

fn main() {
  var whole = DelayLine.new(0.0), linear = DelayLine.new(0.0), cubic = DelayLine.new(0.0)
  whole.add_feedback_tap("tap", 48_000)
  linear.add_tap("tap", 48_000.3, Blend.linear())
  cubic.add_tap("tap", 48_000.3, Blend.cubic())
  time_process("whole", whole)
  time_process("linear", linear)
  time_process("cubic", cubic)
  var fading = copy cubic
  fading.fade("tap", to: 100.3, steps: sample_count, mixer: Mixer.equal_power())
  time_process("cubic, fading", fading)
  cubic.glide("tap", to: 100, steps: sample_count)
  time_process("cubic, gliding", cubic)
  time_blocks("whole, singly", block => block.sum(sample => {
    echo = whole.read_next("tap")
    whole.push(sample + 0.5 * echo)
    echo
  }))
}

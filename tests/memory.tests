// The claims count a line's samples. These tests look at the memory that it takes to hold them, and
// at the work of moving them.
//
// `sim.bytes_allocated` counts a list that grows only for what it gains. So until a buffer shrinks,
// the bytes add up to its room. They don't say how many samples were moved, which `Work` counts.
import random
import sim
import tasks
import ../delayline { Blend, Delay, DelayLine, Mixer }  // By its path, to see the buffer's size.

const sample_bytes = 8

fn feed(edit line: DelayLine<F64>, block: [F64], count: Size) {
  for _ in 0..count.ceil_div(block.size) {
    if block is [sample] { line.push(sample) } else { line.push_block(block) }
  }
}

test "the buffer's room is bounded, and stops growing once the history has gone by twice" {
  history = each(0, 1, 7, 1000, 1024)
  block = List.filled(each(1, 3, 256, 5000), 1.0)
  var line = DelayLine.new(0.0, history)
  taken = sim.bytes_allocated(() => feed(edit line, block, 3 * (history + block.size)))
  expect sim.bytes_allocated(() => feed(edit line, block, 100_000)) == 0

  // A list never has room for fewer than four samples.
  expect taken <= max(4 * history + 2 * block.size, 4) * sample_bytes
}

test "after a resize there's room for at most twice the new history" {
  history = each(0, 10, 500, 1000, 1500)
  var line = DelayLine.new(0.0, 1000)
  line.push_block(List.filled(50_000, 1.0))
  feed(edit line, [1.0], each(0, 1, 1000))
  line.resize(history)

  // With the samples that are kept, this is one too many, so the buffer has to grow.
  block = List.filled(2 * history - min(history, 1000) + 1, 1.0)
  expect sim.bytes_allocated(() => line.push_block(block)) > 0
}

test "the memory that a resize gives back can be used again" {
  // Each line takes 400 kB until it's resized, so together they would take 20 MB.
  readings = tasks.isolated(limits: tasks.Limits { memory: 2 << 20 }, () => {
    lines = List.filled_by(50, n => {
      var line = DelayLine.new(0.0, 50_000)
      line.add_tap("lag", 9)
      line.push_block(List.filled(50_000, F64(n)))
      line.resize(10)
      line
    })

    lines.map(line => line.read("lag"))
  })

  expect readings == List.filled_by(50, n => F64(n))
}

test "halving a full history gives memory back" {
  // Each line takes 400 kB until it's resized, so together they would take 8 MB.
  count = tasks.isolated(limits: tasks.Limits { memory: 5 << 20 }, () => {
    lines = List.filled_by(20, _ => {
      var line = DelayLine.new(0.0, 50_000)
      line.push_block(List.filled(50_000, 1.0))
      line.resize(25_000)
      line
    })

    lines.size
  })

  expect count == 20
}

test "a long run of pushes, glides and changing taps stays within a fixed memory" {
  // The samples come to 50 MB, and the line holds at most 200 kB of them between calls.
  sample = "x".repeat(1000)
  last = tasks.isolated(limits: tasks.Limits { memory: 1 << 20 }, () => {
    var line = DelayLine<Text>.new("", 100)
    line.add_feedback_tap("echo", 50, Blend.nearest())
    for round in 0..2500 {
      name = "{sample} {round}"
      line.add_tap(name, 0)
      line.glide("echo", to: if round % 2 == 0 { 99 } else { 20 }, steps: 15)
      _ = line.process(List.filled(10, sample))
      line.push_block(line.read_ahead("echo", line.safe_block(at_most: 9)))
      line.push(sample)
      line.remove_tap(name)
    }

    line.read("echo")
  })

  expect last == sample
}

test "turning a knob at every push takes no more memory" {
  var line = DelayLine.new(0.0, 100)
  line.add_tap("echo", 50)
  feed(edit line, [1.0], 300)
  taken = sim.bytes_allocated(() => {
    for turn in 0..10_000 {
      line.fade("echo", to: Delay(turn % 100), steps: 64, mixer: Mixer.straight())
      line.push(1.0)
    }
  })

  expect taken == 0
}

// What some calls on a line have cost. `moved` may be too high, but is never too low.
data Work { pushed: Int = 0, moved: Int = 0, bytes: Int = 0 }

// Makes one call, which pushes this many samples. A buffer's samples move when it's given new
// memory, and also when its oldest are dropped, which allocates nothing.
fn Work.count<E>(
  edit self,
  edit line: DelayLine<F64>,
  pushes: Size,
  call: fn(edit DelayLine<F64>) fails E,
) fails E {
  held_before = line.store.buffer.samples.size
  bytes = sim.bytes_allocated(() => call(edit line))
  held = line.store.buffer.samples.size
  if bytes > 0 { @moved += held_before }
  if held < held_before + pushes { @moved += held }
  @pushed += pushes
  @bytes += bytes
}

fn Work.push(edit self, edit line: DelayLine<F64>, block: [F64]) {
  @count(edit line, block.size, (edit pushed_to) => feed(edit pushed_to, block, block.size))
}

fn Work.resize(edit self, edit line: DelayLine<F64>, history: Size) {
  @count(edit line, 0, (edit resized) => resized.resize(history))
}

test "pushes alone move only a few samples each" {
  history = each(0, 1, 7, 1000, 1024)
  block = List.filled(each(1, 3, 256), 1.0)
  var line = DelayLine.new(0.0, history), work = Work {}
  while work.pushed < 10_000 {
    work.push(edit line, block)

    // Doubling moves at most two samples for each that's pushed, and dropping at most one.
    expect work.moved <= 3 * work.pushed
  }
}

test "resizing after every push doesn't move the history each time" {
  history = 48_000
  var line = DelayLine.new(0.0, history), work = Work {}
  line.push_block(List.filled(history, 1.0))
  change = each(0, 1, -1)
  for step in 0..100 {
    work.push(edit line, [1.0])
    work.resize(edit line, history + change * step)
  }

  // The first push moves the samples, the first resize does so twice, and the next push once more.
  expect work.moved <= 4 * (history + 1)
  expect work.bytes <= 4 * history * sample_bytes
}

test "any run of calls moves and allocates in proportion to the samples that it pushes" (
  seed: u64,
) {
  var rng = random.new(seed), line = DelayLine.new(0.0), work = Work {}
  input = List.filled(100 + rng.below(5000), 1.0)
  line.add_tap("lag", Delay(input.size), Blend.linear())
  largest_block = 1 + rng.below(100)
  largest_change = 1 << rng.below(12)
  work.push(edit line, input)
  for _ in 0..500 {
    change = rng.below(2 * largest_change + 1) - largest_change
    match rng.below(3) {
      0 => work.push(edit line, input[..1 + rng.below(largest_block)])
      1 => {
        steps = rng.below(20)
        work.count(edit line, 0, (edit glided) => {
          longest = glided.allowed("lag", steps).longest else input.size
          glided.glide("lag", Delay(max(0, longest - change.abs())), steps)
        })
      }
      else => work.resize(edit line, max(line.history_needed(), line.history_size() + change))
    }
  }

  expect work.moved <= 16 * work.pushed
  expect work.bytes <= 16 * work.pushed * sample_bytes
}

fn line_with_spare_room() -> DelayLine<F64> {
  var line = DelayLine.new(0.0, 1000)
  line.add_tap("lag", 999)
  line.push_block(List.filled_by(1500, n => F64((n + 1) * (n + 1))))
  line
}

test "freeing the spare room leaves room for just the samples kept, and changes no reading" {
  var untouched = line_with_spare_room(), freed = line_with_spare_room()
  freed.free_spare_room()
  expect freed.history_size() == 1000
  expect freed.read("lag") == 501.0 * 501.0 and untouched.read("lag") == 501.0 * 501.0

  // There's no room for even one more sample.
  expect sim.bytes_allocated(() => freed.push(1.0)) > 0
  untouched.push(1.0)
  input = List.filled_by(2500, n => F64(n))
  expect freed.process(input) == untouched.process(input)
}

test "the spare room that's freed can be used again" {
  // Each line keeps 200 kB of samples, so there's memory for all 40 only if little else is left.
  (history, pushes) = each((25_000, 37_500), (1_000_000, 25_000))
  count = tasks.isolated(limits: tasks.Limits { memory: 9 << 20 }, () => {
    lines = List.filled_by(40, _ => {
      var line = DelayLine.new(0.0, history)
      line.push_block(List.filled(pushes - 1, 1.0))
      line.push(1.0)
      line.free_spare_room()
      line
    })

    lines.size
  })

  expect count == 40
}

test "a line that keeps nothing can have its room freed, and carry on" {
  var line = DelayLine.new(0.0)
  line.push_block(List.filled(each(0, 100), 1.0))
  line.free_spare_room()
  line.resize(1)
  line.push(2.0)
  line.add_tap("last", 0)
  expect line.read("last") == 2.0
}

test "freeing the spare room again doesn't move the samples" {
  var line = line_with_spare_room()
  line.free_spare_room()
  expect sim.bytes_allocated(() => line.free_spare_room()) == 0
}

test "copies of a small line don't take room for the original's large block" {
  tasks.isolated(limits: tasks.Limits { memory: 64 << 20 }, () => {
    var line = DelayLine.new(0.0)
    line.add_tap("lag", 7)
    line.push_block(List.filled_by(1_000_000, n => F64(n + 1)))
    var copies = List.filled_by(100, _ => copy line)
    for edit scenario in copies { scenario.push(0.0) }
    expect copies.all(scenario => scenario.read("lag") == 999_994.0)
    for edit scenario in copies { scenario.push_block([0.0, 0.0, 0.0]) }
    expect copies.all(scenario => scenario.read("lag") == 999_997.0)
    expect line.read("lag") == 999_993.0
  })
}

// Small sizes are as likely as large ones.
fn any_size(edit rng: random.Rng, bits: Int) -> Size { rng.below(1 << rng.below(bits + 1)) }

// A line with a tap "lag" at the end of its history, after blocks and histories of any size.
fn line_with_a_past(edit rng: random.Rng) -> DelayLine<F64> {
  history = 1 + any_size(edit rng, bits: 9)
  var line = DelayLine.new(0.0)
  line.add_tap("lag", Delay(history - 1))
  for _ in 0..rng.below(8) {
    match rng.below(6) {
      0 => line.resize(history + any_size(edit rng, bits: 14))
      1 => line.free_spare_room()
      else => line.push_block(List.filled_by(any_size(edit rng, bits: 14), _ => rng.float()))
    }
  }

  line
}

test "a copy reads as its original, and takes room only for its history and its blocks" (
  seed: u64,
) {
  var rng = random.new(seed), original = line_with_a_past(edit rng)
  var copied = copy original, largest_block = 0, taken = 0
  for _ in 0..50 {
    block = List.filled_by(any_size(edit rng, bits: 6), _ => rng.float())
    largest_block = max(largest_block, block.size)

    taken += sim.bytes_allocated(() => {
      if block is [sample] { copied.push(sample) } else { copied.push_block(block) }
    })

    expect taken <= (4 * copied.history_size() + 2 * largest_block) * sample_bytes
    original.push_block(block)
    expect copied.read("lag") == original.read("lag")
  }
}

test "a copy that's fed the same blocks stops taking memory, and a resize gives it back" (
  seed: u64,
) {
  var rng = random.new(seed), original = line_with_a_past(edit rng)
  var copied = copy original
  history = copied.history_size()
  block = List.filled(1 + any_size(edit rng, bits: 9), 1.0)
  taken = sim.bytes_allocated(() => feed(edit copied, block, 3 * (history + block.size)))
  expect taken <= (4 * history + 2 * block.size) * sample_bytes
  expect sim.bytes_allocated(() => feed(edit copied, block, 3 * (history + block.size))) == 0

  // A list never has room for fewer than four samples, so this is at least two.
  resized = 2 + rng.below(2 * history)
  copied.remove_tap("lag")
  copied.resize(resized)

  // With the samples that are kept, this is one too many, so the buffer has to grow.
  too_many = List.filled(2 * resized - min(resized, history) + 1, 1.0)
  expect sim.bytes_allocated(() => copied.push_block(too_many)) > 0
}

test "ever larger blocks don't move a copy's samples each time" {
  history = 10_000
  var original = DelayLine.new(0.0, history)
  input = List.filled(50 * history, 1.0)
  original.push_block(input)
  var copied = copy original, moves = 0
  for size in 1..=500 {
    if sim.bytes_allocated(() => copied.push_block(input[..size])) > 0 { moves += 1 }
  }

  // Two doublings make room for twice the history and any of these blocks.
  expect moves <= 2
}

// The bytes taken by a copy of a line that has had some taps, of which only the first are left.
fn bytes_to_copy(taps_added: Size, taps_left: Size) -> Int {
  var line = DelayLine.new(0.0), copies = List<DelayLine<F64>>()
  for n in 0..taps_added { line.add_tap("{n}", 1) }
  for n in taps_left..taps_added { line.remove_tap("{n}") }
  taken = sim.bytes_allocated(() => copies.push(copy line))
  for n in 0..taps_left { expect copies[0].has_tap("{n}") }
  taken
}

test "a copy takes no room for the many taps that the original once had" {
  left = each(0, 1, 10, 500)
  expect bytes_to_copy(each(1000, 20_000), left) <= 2 * bytes_to_copy(left, left)
}

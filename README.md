# delayline
This Stet package gives you a value from some number of steps ago. You push samples into a *line*, singly or in blocks, and read them back through *taps*, each of which has a name and a delay. It's for echo effects, control models, lagged forecasts and the like. Samples can be numbers, or any other type that can be copied.

## A first program
This program adds an echo to a clap. Its tap reads each sample three steps after it was pushed.

```stet
import audio/delayline { DelayLine }

fn main() {
  var line = DelayLine.new(0.0)  // Taps read this silence from before the first push.
  line.add_tap("echo", 3)
  for step, sample in [8.0, 2.0, 0.0, 0.0, 0.0, 0.0] {
    line.push(sample)
    Console.print("step {step}: {sample} in, {sample + 0.5 * line.read("echo")} out")
  }
}
```

Put this package in a folder named delayline, and save the program beside that folder as echo.stet. From there, these commands make a project, add the package to it and run the program.

```sh
stet new echo tool empty
cp echo.stet echo/src/main.stet
cd echo
stet add ../delayline audio/delayline
stet run
```

The last command prints this:

```text
step 0: 8 in, 8 out
step 1: 2 in, 2 out
step 2: 0 in, 0 out
step 3: 0 in, 4 out
step 4: 0 in, 1 out
step 5: 0 in, 0 out
```

Each of the other examples on this page is a test. To run one, save it in that project as tests/example.tests, and run `stet test tests/example.tests`. For a longer program, see demo/main.stet, which has an echo, an echo whose time is turned by a knob, a forecast and a pipe.

## Taps and delays
Each push is one step, and a delay of 0 is the sample that was pushed last. A whole delay reads exactly the sample from that many steps ago. A fractional delay needs a *blend*, which makes up a value from the samples around it. A tap with a blend can also *glide* to a new delay over several steps. The readings are the same however you divide the input into blocks.

```stet
import audio/delayline { Blend, DelayLine }

test "reading taps" {
  var line = DelayLine.new(0.0)
  line.add_tap("lag", 2)
  line.add_tap("between", 0.5, Blend.linear())

  line.push(10.0)
  line.push_block([20.0, 30.0])
  expect line.read("lag") == 10.0 and line.read("between") == 25.0

  line.glide("between", to: 1.5, steps: 2)
  readings = line.process([40.0, 50.0, 60.0])
  expect readings["lag"] == [20.0, 30.0, 40.0] and readings["between"] == [30.0, 35.0, 45.0]
}
```

A `Delay` is an exact decimal with nine places. Write a literal, `Delay(n)` for a whole number, or `Delay.from_float(x, :half_even)`, which is none for a float that has no such value.

## Calls
| Call | What it does |
|-|-|
| `DelayLine.new(silence, history = 0)` | Makes a line with no taps |
| `add_tap(name, delay, blend = none)` | Declares a tap. It needs a blend to have a fractional delay or to glide |
| `add_feedback_tap(name, delay, blend = none)` | The same, for a tap whose readings go into what's pushed |
| `has_tap(name)`, `remove_tap(name)` | Looks for a tap, or removes it |
| `push(sample)`, `push_block(samples)` | Takes one step, or many |
| `process(samples)` | Pushes a block of any size, and returns what each tap read after each sample |
| `read(name)`, `delay(name)` | What a tap reads now, and its delay now. A fade changes the delay at its last push |
| `read_next(name)`, `read_ahead(name, steps)` | What it will read after the next push, or after each of several |
| `safe_block(at_most)` | The largest block for which every feedback tap can be read ahead. With no such tap it's `at_most`, which is 2^56 if left out |
| `glide(name, to, steps)`, `jump(name, to)` | Changes a delay in equal parts over the next pushes, or at once. A jump cancels the tap's fades |
| `fade(name, to, steps, mixer)` | Changes a delay by mixing the old one's readings with the new one's over the next pushes |
| `set_blend(name, blend)` | Changes a tap's blend at once, or gives it its first. Its glide or its fades carry on |
| `has_fade(name)` | Whether a tap has a fade that's under way or waiting |
| `resting_delay(name)`, `steps_to_rest(name)` | The delay that a tap will have when its glide or all its fades end, and the steps until then |
| `allowed(name, steps = 0)` | The range of delays that a tap could glide to in that many steps, or jump to. A tap with no blend can only have the whole ones. Unless `steps` is 0, that tap is refused, and so is one that has a fade |
| `allowed_fade(name, steps = 1)` | The range of delays that a tap could fade to, which is the same for any `steps` but 0 |
| `history_size()`, `history_needed()` | How many samples the line keeps, and the fewest that its taps need |
| `resize(history)` | Keeps more samples or fewer, without changing any reading |
| `free_spare_room()` | Leaves room for just the samples that are kept, without changing the history's size or any reading |

A call that can't be done fails with a `Refusal`, and changes nothing. Its `reason` is a case to match on, and it prints as `tap "far" would need a discarded sample: delays from 0 to 5 are allowed`. It also has the `tap`'s name, and a `delay`, which is none unless a new blend doesn't fit.

## Feedback
In a feedback loop, a tap's readings go into the samples that you push, so you need them first. Declare it with `add_feedback_tap`, read it ahead, work out the block, and push it. The *safe block* is the most steps that you can do that for at once. Ask for the safe block each time, since a glide, a fade or a new blend changes it.

```stet
import audio/delayline { DelayLine }

test "an echo" {
  input = [8.0] + List.filled(6, 0.0)
  var line = DelayLine.new(0.0), output = List<F64>()
  line.add_feedback_tap("echo", 3)
  while output.size < input.size {
    done = output.size
    size = line.safe_block(at_most: input.size - done)
    for at, echo in line.read_ahead("echo", size) { output.push(input[done + at] + 0.5 * echo) }
    line.push_block(output[done..])
  }

  expect output == [8.0, 0.0, 0.0, 4.0, 0.0, 0.0, 2.0]
}
```

## Blends
A blend takes samples on both sides of the reading point, so a wider one needs a longer delay. This table gives the shortest delay for an ordinary tap and for a feedback tap.

| Blend | Samples | Shortest delay | With feedback |
|-|-|-|-|
| None, so whole delays only | Any | 0 | 1 |
| `Blend.nearest()` | Any | 0 | 1 |
| `Blend.linear()` | F32 or F64 | 0 | 1 |
| `Blend.cubic()` | F32 or F64 | 1 | 2 |

If a sample that `linear` or `cubic` mixes is infinite or NaN, the reading is infinite or NaN too. Otherwise it's finite. `cubic` can overshoot its samples, and **where that would take it beyond the largest float, it reads the largest float of that sign.** That's about 1.8e308 in F64, and 3.4e38 in F32. Like any reading it's rounded, so a curve that only just passes the limit may read a little under it.

To make a blend of your own, say how many samples it takes on each side of the reading point, and name a function. That's given the samples, oldest first, and the point's position between the two beside it, from 0 at the older to 1 at the newer. A whole delay never calls it.

```stet
import audio/delayline { Blend, DelayLine }

fn geometric(near: [F64], position: F64) -> F64 { near[0] * (near[1] / near[0]).pow(position) }

test "a blend of your own" {
  var prices = DelayLine.new(1.0)
  prices.add_tap("midday", 0.5, Blend { older: 1, newer: 1, mix: geometric })
  prices.push_block([4.0, 9.0])
  expect prices.read("midday") == 6.0
}
```

### Changing a blend
`set_blend` takes effect at once, for every way of reading and at both delays of a fade. It never moves the tap, or changes where and when it comes to rest.

```stet
import audio/delayline { Blend, DelayLine }

test "a quality switch" {
  var line = DelayLine.new(0.0, history: 4)  // That's one more than the linear tap needs.
  line.add_tap("echo", 1.5, Blend.linear())
  line.push_block([1.0, 4.0, 9.0, 16.0, 25.0])
  expect line.read("echo") == 12.5

  line.set_blend("echo", Blend.cubic())
  expect line.read("echo") == 12.25
}
```

**A wider blend can be refused.** It has to fit the tap's present delay, and the rest of its glide or fades. So to be able to switch from `linear` to `cubic` at any time, keep the tap at `cubic`'s shortest delay or more, and ask in advance for one more sample of history than `linear` needs at the tap's longest delay. A blend that takes no more samples on either side is never refused.

The refusal's `delay` is the first that doesn't fit, of the present delay and those that the glide or fades go to. Its range is what the new blend would allow in that delay's place. It prints as `tap "echo" would need a future sample at delay 0.5: delays of 1 or more are allowed`.

If a running line refuses `cubic` for a resting `linear` tap because of a discarded sample, ask for one more sample of history, and then push once. The line keeps no spare sample unless you ask.

```stet
import audio/delayline { Blend, DelayLine, Refusal }

test "making room for a wider blend" {
  var line = DelayLine.new(0.0)
  line.add_feedback_tap("echo", 4800.5, Blend.linear())
  line.push_block(List.filled(48_000, 1.0))
  expect line.set_blend("echo", Blend.cubic()) fails Refusal { reason: :needs_discarded(_), .. }

  line.resize(line.history_size() + 1)
  line.push(1.0)
  expect line.set_blend("echo", Blend.cubic()) succeeds
}
```

## Fades
A jump clicks, and a glide bends the pitch. A fade does neither, since it reads both delays and mixes them. After push k of n, the new delay's share is k/n, so the tap reads only the old delay before the first push, and only the new one from push n. Fading between whole delays needs no blend.

```stet
import audio/delayline { DelayLine, Mixer }

test "turning a knob" {
  var line = DelayLine.new(0.0, history: 8)
  line.add_tap("echo", 0)
  line.push_block([1.0, 4.0, 9.0, 16.0, 25.0])
  line.fade("echo", to: 4, steps: 4, mixer: Mixer.straight())
  expect line.process([36.0, 49.0])["echo"] == [28.0, 29.0]

  line.fade("echo", to: 2, steps: 2, mixer: Mixer.straight())  // This waits for the first.
  expect line.resting_delay("echo") == 2 and line.steps_to_rest("echo") == 4
  expect line.process([64.0, 81.0, 100.0, 121.0])["echo"] == [28.0, 25.0, 50.0, 81.0]
}
```

You can call `fade` as often as a knob moves. A fade that has had its first push always finishes before the next starts, and a new fade replaces any that hasn't. One to the delay that it would start from starts nothing.

A fade stops a glide where it is. While a tap has a fade, a glide is refused with `:fading(steps)`, which gives the steps until all its fades end. A jump cancels them, and so does a glide or a fade of 0 steps, which is a jump.

| Mixer | Samples | Weight of the old reading | Weight of the new |
|-|-|-|-|
| `Mixer.straight()` | F32 or F64 | 1 - share | share |
| `Mixer.equal_power()` | F32 or F64 | cos(share × 90°) | sin(share × 90°) |

**`equal_power` can boost a feedback loop.** It keeps unrelated sounds equally loud, but makes two readings that are alike up to 1.41 times as large. So a loop with a gain above about 0.7 can grow for as long as it's fading. `straight` never leaves the range of two finite readings. With either, a reading that's infinite or NaN makes the mix infinite or NaN.

`equal_power` doesn't stop at the largest float, as `cubic` does. Two finite readings above about 0.7 times the largest float can mix to infinity.

To make a mixer of your own, for any type of sample, write `Mixer { mix: f }`. `f` is given the old reading, the new one and the share, as in `fn f(from: Text, to: Text, share: F64) -> Text`.

A mixer may hold a large table, as in `Mixer { mix: f(_, _, _, table) }`, and no call on the line copies it. But like any value, it's copied if you pass it to `fade` and keep it too, or if you copy the line. To share it instead, put the table in a `Frozen`.

## History
The *history* is how many of the newest samples the line keeps, and older ones are discarded. It grows to fit each tap, glide, fade and new blend, and shrinks only by `resize`. Until a sample has been discarded, no delay is too long, since a tap reads the line's silence from before the first push. After that, a new tap or a jump can only reach what was kept, and a glide can go one sample further for each step that it takes. A fade can go one further for each step until it first reads its new delay, however long it then takes. If you'll need a long delay suddenly, ask for the history in advance, in `new` or by `resize`.

## Memory
Memory is taken as samples arrive. Between calls the line holds at most twice as many samples as its history. Its buffer also keeps room for the largest block, and grows by doubling, so it may have room for up to four times the history and twice that block. One huge block leaves its room behind until you give it back. A `resize` leaves room for at most twice the new history. `free_spare_room` leaves room for just the samples that are kept. It may move them all, and so may the next push, so keep it for when the memory matters.

A copy of a line has none of the original's spare room. The same bounds hold for it, counting only the blocks that are pushed to it after the copying.

## Speed
A push takes constant time on average, however often you resize. But now and then a push or a resize moves all the samples, and block reads return new lists. So a line doesn't suit a thread that must never allocate. In bench/main.stet, a resting tap takes 1 to 2 ns a sample in blocks, a gliding cubic one about 30 ns, and a fading cubic one about 60 ns.

### A dead echo is slow
**An echo that has died away can be over 30 times slower.** Its samples may never reach 0, and stick at a few times the smallest float, where processors are slow. A cubic feedback tap in F32 with a gain of 0.9 ends up at 6e-45, and its loop goes from about 1 ns a sample to over 40. The line never alters your samples, so round tiny ones to 0 before you push them.

```stet
import audio/delayline { Blend, DelayLine }

fn zero_if_tiny(sample: F32) -> F32 {
  if sample.abs() < 1e-20 { 0.0 } else { sample }
}

test "an echo that dies away to 0" {
  var line = DelayLine<F32>.new(0.0)
  line.add_feedback_tap("echo", 480.5, Blend.cubic())
  line.push_block(List.filled(500, F32(1.0)))
  for _ in 0..1000 {
    echoes = line.read_ahead("echo", line.safe_block())
    line.push_block(echoes.map(echo => zero_if_tiny(0.9 * echo)))
  }

  expect line.read_ahead("echo", line.safe_block()).all(echo => echo == 0.0)
}
```

## What's proved
Stet's prover has checked these rules for every input, within the limits that follow the lists.

Reading:
- Outside a fade, a whole delay reads exactly the sample from that many steps ago, or silence if there was none. A fractional one reads the blend of the right neighbors, at the right position.
- Cutting a block in two changes no reading. `push`, `push_block` and `process` all leave the line with the same samples and taps.
- No tap ever reads a future or a discarded sample. A delay is refused for that only if the tap's blend wouldn't fit there.
- Every feedback tap can be read ahead by the safe block. No larger block, up to `at_most`, would do for them all.
- What's read ahead is what the tap then reads, unless you first move it, fade it or change its blend.

Changing a tap:
- A glide starts from the tap's present delay, never turns back or overshoots, and arrives exactly and on time.
- A fade of one step or more waits for the fade that's under way, and replaces any other. It then mixes the readings at its two delays with the right share, and from its last push reads exactly the new delay. If the two are the same, it mixes nothing.
- `has_fade`, `resting_delay` and `steps_to_rest` agree with the tap's glide or fades.
- Changing a blend never moves the tap, or changes where and when it comes to rest. Giving a tap the blend that it already has changes no reading.
- A change of blend is refused only if the tap doesn't exist, or the blend wouldn't fit now or at a later step. One that takes no more samples on either side always fits.
- Adding, moving, fading or removing a tap, or changing its blend, changes no other tap, and discards no sample.

The history:
- It grows just enough for a tap that's added, moved, faded or given a blend, and only `resize` shrinks it.
- Resizing changes no reading, and discards only the samples that no longer fit. It's refused only if a tap needs more. `free_spare_room` changes no reading, and discards no sample that was kept.
- Between calls, the line holds at most twice as many samples as its history.

Refusals:
- A call that's refused changes nothing. Its refusal has the right tap and reason, with the exact range, block, size or steps that would do.
- The range in a refusal, or from `allowed` or `allowed_fade`, is exactly the delays that would be accepted. For a tap with no blend, that means the whole ones in it.
- When a new blend doesn't fit, the refusal names the first delay that doesn't, and gives the range for it. That delay is one that the tap is at or going to, and lies outside the range. No other refusal names a delay.

Blends and mixers:
- `nearest` takes the closer sample.
- For samples from -1 to 1, `linear` and `straight` are within 1e-14 of the straight line's formula, and `cubic` is within 1e-13 of the cubic's. In F32 those are 1e-6 and 1e-5.
- `cubic` never gives an infinity for finite samples of any size.

The rules about blocks, reading ahead and the history hold with fades under way or waiting too.

The proofs cover the calls that return. Those about the line are checked for F64, F32, Int and Text samples, with the built-in blends and mixers that each can have. Int and Text are given a simple mixer for this, and `nearest`'s own rule is checked for Text. The laws that span several calls, and those about the blends and mixers, are in proved.stet.

Your program can prove claims of its own about a line, with its own samples, blends and mixers. importer/main.stet does that for texts, lists and records.

For every type of sample and blend, each read checks at run time that its samples are in the history. Indexes and sums that the compiler didn't prove are checked at run time too.

## What's only tested
These are checked by tests, on many inputs but not on all.
- The samples' memory stops growing, and stays within the bounds above. `resize` and `free_spare_room` give it back, and a copy takes only its own (tests/memory.tests).
- The work of moving samples stays in proportion to those that are pushed, however often you resize (tests/memory.tests).
- No call copies what a tap's mixers or blend hold (tests/tables.tests).
- `linear` and `cubic` are within a few roundings of the largest sample at other scales too, and a constant comes out exactly (tests/arithmetic.tests).
- `cubic` never gives NaN for finite samples, gives the largest float of the right sign in place of an infinity, and never hides an infinite or NaN sample (tests/arithmetic.tests).
- `linear` and `straight` never leave the range of two finite values (tests/between.tests).
- `equal_power` has the weights in the table above (tests/mixers.tests).
- The rules hold with blends and mixers of your own. Random runs are compared with a slow model, using those and the built-in ones (tests/model.tests).
- `has_tap` gives the right answer, `process` returns no names but the taps', and refusals are worded as shown.
- Calls return, and don't panic.

To check all of this yourself, run `stet prove --thorough` and then `stet test --thorough --scripts` in this package's folder.

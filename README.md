# delayline
A history of samples, which named taps read at whole or fractional delays. It's for echo effects, control models, lagged forecasts and anything else that needs a value from some steps ago. Samples can be numbers, or any other type that can be copied.

Add it to a Stet program with `stet add DIR audio/delayline`, where DIR is this folder.

```stet
import audio/delayline { Blend, DelayLine }

test "reading taps" {
  var line = DelayLine.new(0.0)  // This is what a tap reads from before the first push.
  line.add_tap("lag", 2)
  line.add_tap("between", 0.5, Blend.linear())

  line.push(10.0)
  line.push_block([20.0, 30.0])
  expect line.read("lag") == 10.0 and line.read("between") == 25.0

  line.glide("between", to: 1.5, steps: 2)
  readings = line.process([40.0, 50.0, 60.0])
  expect readings["lag"] == [20.0, 30.0, 40.0] and readings["between"] == [30.0, 35.0, 45.0]
}
```

demo/main.stet is a whole program, with an echo, an echo whose time is turned by a knob, a forecast and a pipe.

## Calls
Each push is one step, and a delay of 0 is the sample that was pushed last. A `Delay` is an exact decimal with nine places. Write a literal, `Delay(n)` for a whole number, or `Delay.from_float(x, :half_even)`, which is none for a float that has no such value.

| Call | What it does |
|-|-|
| `DelayLine.new(silence, history = 0)` | Makes a line with no taps |
| `add_tap(name, delay, blend = none)` | Declares a tap. It needs a blend to have a fractional delay or to glide |
| `add_feedback_tap(name, delay, blend = none)` | The same, for a tap whose readings go into what's pushed |
| `has_tap(name)`, `remove_tap(name)` | Looks for a tap, or removes it |
| `push(sample)`, `push_block(samples)` | Takes one step, or many |
| `process(samples)` | Pushes a block of any size, and returns what each tap read after each sample |
| `read(name)`, `delay(name)` | What a tap reads now, and its delay now. A fade changes the delay at its last push |
| `read_next(name)`, `read_ahead(name, steps)` | What it will read after the next push, or after each of several |
| `safe_block(at_most)` | The largest block for which every feedback tap can be read ahead. With no such tap it's `at_most`, which is 2^56 if left out |
| `glide(name, to, steps)`, `jump(name, to)` | Changes a delay in equal parts over the next pushes, or at once. A jump cancels the tap's fades |
| `fade(name, to, steps, mixer)` | Changes a delay by mixing the old one's readings with the new one's over the next pushes |
| `set_blend(name, blend)` | Changes a tap's blend at once, or gives it its first. Its glide or its fades carry on |
| `has_fade(name)` | Whether a tap has a fade that's under way or waiting |
| `resting_delay(name)`, `steps_to_rest(name)` | The delay that a tap will have when its glide or all its fades end, and the steps until then |
| `allowed(name, steps = 0)` | The range of delays that a tap could glide to in that many steps, or jump to. A tap with no blend can only have the whole ones. Unless `steps` is 0, that tap is refused, and so is one that has a fade |
| `allowed_fade(name, steps = 1)` | The range of delays that a tap could fade to, which is the same for any `steps` but 0 |
| `history_size()`, `history_needed()` | How many samples the line keeps, and the fewest that its taps need |
| `resize(history)` | Keeps more samples or fewer, without changing any reading |
| `free_spare_room()` | Leaves room for just the samples that are kept, without changing the history's size or any reading |

A call that can't be done fails with a `Refusal`, and changes nothing. Its `reason` is a case to match on, and it prints as `tap "far" would need a discarded sample: delays from 0 to 5 are allowed`. It also has the `tap`'s name, and a `delay`, which is none unless a new blend doesn't fit.

## Feedback
Read the tap ahead, work out the block, and push it. Ask for the safe block each time, since a glide, a fade or a new blend changes it.

```stet
test "an echo" {
  input = [8.0] + List.filled(6, 0.0)
  var line = DelayLine.new(0.0), output = List<F64>()
  line.add_feedback_tap("echo", 3)
  while output.size < input.size {
    done = output.size
    size = line.safe_block(at_most: input.size - done)
    for at, echo in line.read_ahead("echo", size) { output.push(input[done + at] + 0.5 * echo) }
    line.push_block(output[done..])
  }

  expect output == [8.0, 0.0, 0.0, 4.0, 0.0, 0.0, 2.0]
}
```

## Blends
| Blend | Samples | Shortest delay | With feedback |
|-|-|-|-|
| None, so whole delays only | Any | 0 | 1 |
| `Blend.nearest()` | Any | 0 | 1 |
| `Blend.linear()` | F32 or F64 | 0 | 1 |
| `Blend.cubic()` | F32 or F64 | 1 | 2 |

If a sample that `linear` or `cubic` mixes is infinite or NaN, the reading is infinite or NaN too. Otherwise it's finite. `cubic` can overshoot its samples, and **where that would take it beyond the largest float, it reads the largest float of that sign.** That's about 1.8e308 in F64, and 3.4e38 in F32. Like any reading it's rounded, so a curve that only just passes the limit may read a little under it.

For your own, say how many samples it takes on each side of the reading point, and name a function. That's given the samples, oldest first, and the point's position between the two beside it, from 0 at the older to 1 at the newer. A whole delay never calls it.

```stet
fn geometric(near: [F64], position: F64) -> F64 { near[0] * (near[1] / near[0]).pow(position) }

test "a blend of your own" {
  var prices = DelayLine.new(1.0)
  prices.add_tap("midday", 0.5, Blend { older: 1, newer: 1, mix: geometric })
  prices.push_block([4.0, 9.0])
  expect prices.read("midday") == 6.0
}
```

### Changing a blend
`set_blend` takes effect at once, for every way of reading and at both delays of a fade. It never moves the tap, or changes where and when it comes to rest.

```stet
test "a quality switch" {
  var line = DelayLine.new(0.0, history: 4)  // That's one more than the linear tap needs.
  line.add_tap("echo", 1.5, Blend.linear())
  line.push_block([1.0, 4.0, 9.0, 16.0, 25.0])
  expect line.read("echo") == 12.5

  line.set_blend("echo", Blend.cubic())
  expect line.read("echo") == 12.25
}
```

**A wider blend can be refused.** It has to fit the tap's present delay, and the rest of its glide or fades. So to be able to switch from `linear` to `cubic` at any time, keep the tap at `cubic`'s shortest delay or more, and ask in advance for one more sample of history than `linear` needs at the tap's longest delay. A blend that takes no more samples on either side is never refused.

The refusal's `delay` is the first that doesn't fit, of the present delay and those that the glide or fades go to. Its range is what the new blend would allow in that delay's place. It prints as `tap "echo" would need a future sample at delay 0.5: delays of 1 or more are allowed`.

If a running line refuses `cubic` for a resting `linear` tap because of a discarded sample, ask for one more sample of history, and then push once. The line keeps no spare sample unless you ask.

```stet
import audio/delayline { Blend, DelayLine, Refusal }

test "making room for a wider blend" {
  var line = DelayLine.new(0.0)
  line.add_feedback_tap("echo", 4800.5, Blend.linear())
  line.push_block(List.filled(48_000, 1.0))
  expect line.set_blend("echo", Blend.cubic()) fails Refusal { reason: :needs_discarded(_), .. }

  line.resize(line.history_size() + 1)
  line.push(1.0)
  expect line.set_blend("echo", Blend.cubic()) succeeds
}
```

## Fades
A jump clicks, and a glide bends the pitch. A fade does neither, since it reads both delays and mixes them. After push k of n, the new delay's share is k/n, and from push n the tap reads only the new delay. Fading between whole delays needs no blend.

```stet
import audio/delayline { DelayLine, Mixer }

test "turning a knob" {
  var line = DelayLine.new(0.0, history: 8)
  line.add_tap("echo", 0)
  line.push_block([1.0, 4.0, 9.0, 16.0, 25.0])
  line.fade("echo", to: 4, steps: 4, mixer: Mixer.straight())
  expect line.process([36.0, 49.0])["echo"] == [28.0, 29.0]

  line.fade("echo", to: 2, steps: 2, mixer: Mixer.straight())  // This waits for the first.
  expect line.resting_delay("echo") == 2 and line.steps_to_rest("echo") == 4
  expect line.process([64.0, 81.0, 100.0, 121.0])["echo"] == [28.0, 25.0, 50.0, 81.0]
}
```

You can call `fade` as often as a knob moves. A fade that has had its first push always finishes before the next starts, and a new fade replaces any that hasn't. One to the delay that it would start from starts nothing.

A fade stops a glide where it is. While a tap has a fade, a glide is refused with `:fading(steps)`, which gives the steps until all its fades end. A jump cancels them, and so does a glide or a fade of 0 steps, which is a jump.

| Mixer | Samples | Weight of the old reading | Weight of the new |
|-|-|-|-|
| `Mixer.straight()` | F32 or F64 | 1 - share | share |
| `Mixer.equal_power()` | F32 or F64 | cos(share × 90°) | sin(share × 90°) |

**`equal_power` can boost a feedback loop.** It keeps unrelated sounds equally loud, but makes two readings that are alike up to 1.41 times as large. So a loop with a gain above about 0.7 can grow for as long as it's fading. `straight` never leaves the range of two finite readings. With either, a reading that's infinite or NaN makes the mix infinite or NaN.

`equal_power` doesn't stop at the largest float, as `cubic` does. Two finite readings above about 0.7 times the largest float can mix to infinity.

For your own, for any type of sample, write `Mixer { mix: f }`. `f` is given the old reading, the new one and the share, as in `fn f(from: Text, to: Text, share: F64) -> Text`.

A mixer may hold a large table, as in `Mixer { mix: f(_, _, _, table) }`, and no call on the line copies it. But like any value, it's copied if you pass it to `fade` and keep it too, or if you copy the line. To share it instead, put the table in a `Frozen`.

## History
The history grows to fit each tap, glide, fade and new blend, and shrinks only by `resize`. Until a sample has been discarded, no delay is too long. After that, a new tap or a jump can only reach what was kept, and a glide can go one sample further for each step that it takes. A fade can go one further for each step until it first reads its new delay, however long it then takes. If you'll need a long delay suddenly, ask for the history in advance, in `new` or by `resize`.

Memory is taken as samples arrive. Between calls the line holds at most twice its history. Its buffer also keeps room for the largest block, and grows by doubling, so it may have room for up to four times the history and twice that block. A `resize` leaves room for at most twice the new history. `free_spare_room` leaves room for just the samples that are kept. It may move them all, and so may the next push, so keep it for when the memory matters.

A copy of a line has none of the original's spare room. The same bounds hold for it, counting only the blocks that are pushed to it after the copying.

A push takes constant time on average, however often you resize. But now and then a push or a resize moves all the samples, and block reads return new lists. So a line doesn't suit a thread that must never allocate. In bench/main.stet, a resting tap takes 1 to 2 ns a sample in blocks, a gliding cubic one about 30 ns, and a fading cubic one about 60 ns.

**An echo that has died away can be over 30 times slower.** Its samples may never reach 0, and stick at a few times the smallest float, where processors are slow. A cubic feedback tap in F32 with a gain of 0.9 ends up at 6e-45, and its loop goes from about 1 ns a sample to over 40. The line never alters your samples, so round tiny ones to 0 before you push them.

```stet
fn zero_if_tiny(sample: F32) -> F32 {
  if sample.abs() < 1e-20 { 0.0 } else { sample }
}

test "an echo that dies away to 0" {
  var line = DelayLine<F32>.new(0.0)
  line.add_feedback_tap("echo", 480.5, Blend.cubic())
  line.push_block(List.filled(500, F32(1.0)))
  for _ in 0..1000 {
    echoes = line.read_ahead("echo", line.safe_block())
    line.push_block(echoes.map(echo => zero_if_tiny(0.9 * echo)))
  }

  expect line.read_ahead("echo", line.safe_block()).all(echo => echo == 0.0)
}
```

## What's proved
Reading:
- Outside a fade, a whole delay reads exactly the sample from that many steps ago, or silence if there was none. A fractional one reads the blend of the right neighbors, at the right position.
- Cutting a block in two changes no reading. `push`, `push_block` and `process` all leave the line with the same samples and taps.
- No tap ever reads a future or a discarded sample. A delay is refused for that only if the tap's blend wouldn't fit there.
- Every feedback tap can be read ahead by the safe block. No larger block, up to `at_most`, would do for them all.
- What's read ahead is what the tap then reads, unless you first move it, fade it or change its blend.

Changing a tap:
- A glide starts from the tap's present delay, never turns back or overshoots, and arrives exactly and on time.
- A fade of one step or more waits for the fade that's under way, and replaces any other. It then mixes the readings at its two delays with the right share, and from its last push reads exactly the new delay. If the two are the same, it mixes nothing.
- `has_fade`, `resting_delay` and `steps_to_rest` agree with the tap's glide or fades.
- Changing a blend never moves the tap, or changes where and when it comes to rest. Giving a tap the blend that it already has changes no reading.
- A change of blend is refused only if the tap doesn't exist, or the blend wouldn't fit now or at a later step. One that takes no more samples on either side always fits.
- Adding, moving, fading or removing a tap, or changing its blend, changes no other tap, and discards no sample.

The history:
- It grows just enough for a tap that's added, moved, faded or given a blend, and only `resize` shrinks it.
- Resizing changes no reading, and discards only the samples that no longer fit. It's refused only if a tap needs more. `free_spare_room` changes no reading, and discards no sample that was kept.
- Between calls, the line holds at most twice as many samples as its history.

Refusals:
- A call that's refused changes nothing. Its refusal has the right tap and reason, with the exact range, block, size or steps that would do.
- The range in a refusal, or from `allowed` or `allowed_fade`, is exactly the delays that would be accepted. For a tap with no blend, that means the whole ones in it.
- When a new blend doesn't fit, the refusal names the first delay that doesn't, and gives the range for it. That delay is one that the tap is at or going to, and lies outside the range. No other refusal names a delay.

Blends and mixers:
- `nearest` takes the closer sample.
- For samples from -1 to 1, `linear` and `straight` are within 1e-14 of the straight line's formula, and `cubic` is within 1e-13 of the cubic's. In F32 those are 1e-6 and 1e-5.
- `cubic` never gives an infinity for finite samples of any size.

The rules about blocks, reading ahead and the history hold with fades under way or waiting too.

The proofs cover the calls that return. Those about the line are checked for F64, F32, Int and Text samples, with the built-in blends and mixers that each can have. Int and Text are given a simple mixer for this, and `nearest`'s own rule is checked for Text. The laws that span several calls, and those about the blends and mixers, are in proved.stet.

Your program can prove claims of its own about a line, with its own samples, blends and mixers. importer/main.stet does that for texts, lists and records.

Only tested are:
- The memory that the samples take: that it stops growing, that `resize` and `free_spare_room` give it back, that frequent resizes don't keep allocating it again, and that a copy takes only its own (tests/memory.tests).
- That no call copies what a tap's mixers or blend hold (tests/tables.tests).
- That `linear` and `cubic` are within a few roundings of the largest sample at other scales too, and that a constant comes out exactly (tests/arithmetic.tests).
- That `cubic` never gives NaN for finite samples, gives the largest float of the right sign in place of an infinity, and never hides an infinite or NaN sample (tests/arithmetic.tests).
- That `linear` and `straight` never leave the range of two finite values (tests/between.tests).
- The weights of `equal_power` (tests/mixers.tests).
- Blends and mixers of your own. tests/model.tests compares random runs with a slow model, using those and the built-in ones.
- `has_tap`, that `process` returns no names but the taps', the wording of a refusal, and that calls return and don't panic.

For every type of sample and blend, each read checks at run time that its samples are in the history. Indexes and sums that the compiler didn't prove are checked at run time too.

# delayline
A history of samples, which named taps read at whole or fractional delays. It's for echo effects, control models, lagged forecasts and anything else that needs a value from some steps ago. Samples can be numbers, or any other type that can be copied.

Add it to a Stet program with `stet add DIR audio/delayline`, where DIR is this folder.

```stet
import audio/delayline { Blend, DelayLine }

test "reading taps" {
  var line = DelayLine.new(0.0)  // This is what a tap reads from before the first push.
  line.add_tap("lag", 2)
  line.add_tap("between", 0.5, Blend.linear())

  line.push(10.0)
  line.push_block([20.0, 30.0])
  expect line.read("lag") == 10.0 and line.read("between") == 25.0

  line.glide("between", to: 1.5, steps: 2)
  readings = line.process([40.0, 50.0, 60.0])
  expect readings["lag"] == [20.0, 30.0, 40.0] and readings["between"] == [30.0, 35.0, 45.0]
}
```

demo/main.stet is a whole program, with an echo, a forecast and a pipe.

## Calls
Each push is one step, and a delay of 0 is the sample that was pushed last. A `Delay` is an exact decimal with nine places. Write a literal, `Delay(n)` for a whole number, or `Delay.from_float(x, :half_even)`, which is none for a float that has no such value.

| Call | What it does |
|-|-|
| `DelayLine.new(silence, history = 0)` | Makes a line with no taps |
| `add_tap(name, delay, blend = none)` | Declares a tap. It needs a blend to have a fractional delay or to glide |
| `add_feedback_tap(name, delay, blend = none)` | The same, for a tap whose readings go into what's pushed |
| `has_tap(name)`, `remove_tap(name)` | Looks for a tap, or removes it |
| `push(sample)`, `push_block(samples)` | Takes one step, or many |
| `process(samples)` | Pushes a block of any size, and returns what each tap read after each sample |
| `read(name)`, `delay(name)` | What a tap reads now, and its delay now |
| `read_next(name)`, `read_ahead(name, steps)` | What it will read after the next push, or after each of several |
| `safe_block(at_most)` | The largest block for which every feedback tap can be read ahead. With no such tap it's `at_most`, which is 2^56 if left out |
| `glide(name, to, steps)`, `jump(name, to)` | Changes a delay in equal parts over the next pushes, or at once |
| `allowed(name, steps = 0)` | The range of delays that a tap could move to in that many steps. A tap with no blend can only have the whole ones, and is refused unless `steps` is 0 |
| `history_size()`, `history_needed()` | How many samples the line keeps, and the fewest that its taps need |
| `resize(history)` | Keeps more samples or fewer, without changing any reading |
| `free_spare_room()` | Leaves room for just the samples that are kept, without changing the history's size or any reading |

A call that can't be done fails with a `Refusal`, and changes nothing. Its `reason` is a case to match on, and it prints as `tap "far" would need a discarded sample: delays from 0 to 5 are allowed`.

## Feedback
Read the tap ahead, work out the block, and push it. Ask for the safe block each time, since a glide changes it.

```stet
test "an echo" {
  input = [8.0] + List.filled(6, 0.0)
  var line = DelayLine.new(0.0), output = List<F64>()
  line.add_feedback_tap("echo", 3)
  while output.size < input.size {
    done = output.size
    size = line.safe_block(at_most: input.size - done)
    for at, echo in line.read_ahead("echo", size) { output.push(input[done + at] + 0.5 * echo) }
    line.push_block(output[done..])
  }

  expect output == [8.0, 0.0, 0.0, 4.0, 0.0, 0.0, 2.0]
}
```

## Blends
| Blend | Samples | Shortest delay | With feedback |
|-|-|-|-|
| None, so whole delays only | Any | 0 | 1 |
| `Blend.nearest()` | Any | 0 | 1 |
| `Blend.linear()` | F32 or F64 | 0 | 1 |
| `Blend.cubic()` | F32 or F64 | 1 | 2 |

If a sample that `linear` or `cubic` mixes is infinite or NaN, the reading is infinite or NaN too.

For your own, say how many samples it takes on each side of the reading point, and name a function. That's given the samples, oldest first, and the point's position between the two beside it, from 0 at the older to 1 at the newer. A whole delay never calls it.

```stet
fn geometric(near: [F64], position: F64) -> F64 { near[0] * (near[1] / near[0]).pow(position) }

test "a blend of your own" {
  var prices = DelayLine.new(1.0)
  prices.add_tap("midday", 0.5, Blend { older: 1, newer: 1, mix: geometric })
  prices.push_block([4.0, 9.0])
  expect prices.read("midday") == 6.0
}
```

## History
The history grows to fit each tap and glide, and shrinks only by `resize`. Until a sample has been discarded, no delay is too long. After that, a new tap or a jump can only reach what was kept, and a glide can go one sample further for each step that it takes. If you'll need a long delay suddenly, ask for the history in advance, in `new` or by `resize`.

Memory is taken as samples arrive. Between calls the line holds at most twice its history. Its buffer also keeps room for the largest block, and grows by doubling, so it may have room for up to four times the history and twice that block. A `resize` leaves room for at most twice the new history. `free_spare_room` leaves room for just the samples that are kept. It may move them all, and so may the next push, so keep it for when the memory matters.

A push takes constant time on average, however often you resize. But now and then a push or a resize moves all the samples, and block reads return new lists. So a line doesn't suit a thread that must never allocate. In bench/main.stet, a resting tap takes 1 to 2 ns a sample in blocks, and a gliding cubic one about 30 ns.

## What's proved
- A whole delay reads exactly the sample from that many steps ago, or silence if there was none. A fractional one reads the blend of the right neighbors, at the right position.
- Cutting a block in two changes no reading, and all three ways of pushing leave the line with the same samples and taps.
- No tap ever reads a future or a discarded sample. A delay is refused for that only if the tap's blend wouldn't fit there.
- The range in a refusal, or from `allowed`, is exactly the delays that would be accepted. For a tap with no blend, that means the whole ones in it.
- Every feedback tap can be read ahead by the safe block, and unless that's `at_most`, one of them can't be read a step further. What's read ahead is what the tap then reads.
- A glide starts from the tap's present delay, never turns back or overshoots, and arrives exactly and on time.
- Adding, moving or removing a tap changes no other tap, and discards no sample. The history grows just enough for a tap that's added or moved, and only `resize` shrinks it.
- Resizing changes no reading, and discards only the samples that no longer fit. It's refused only if a tap needs more.
- A call that's refused changes nothing. Its refusal has the right tap and reason, with the exact range, block or size that would do.
- Between calls, the line holds at most twice as many samples as its history.
- `nearest` takes the closer sample. For samples from -1 to 1, `linear` is within 1e-14 of the straight line's formula and `cubic` within 1e-13 of the cubic's. In F32 those are 1e-6 and 1e-5.

The proofs about the line are checked for F64, F32, Int and Text samples, each with the built-in blends that it can have, and the one about `nearest` for Text. They cover the calls that return. The laws that span several calls, and those about the blends, are in proved.stet.

Your program can prove claims of its own about a line, with its own samples and blends. importer/main.stet does that for texts, lists and records.

Only tested are:
- The memory that the samples take: that it stops growing, that `resize` gives it back, and that frequent resizes don't keep allocating it again (tests/memory.tests).
- That `linear` and `cubic` are within a few roundings of the largest sample at other scales too, that `linear` never leaves the range of its two samples, and that a constant comes out exactly (tests/arithmetic.tests).
- Blends of your own. tests/model.tests compares random runs with a slow model, using those and the built-in ones.
- `has_tap`, that `process` returns no names but the taps', the wording of a refusal, and that calls return and don't panic.

For every type of sample and blend, each read checks at run time that its samples are in the history. Indexes and sums that the compiler didn't prove are checked at run time too.

# Reviews

## 2027-01-07, of 5aecd5c
**No bug was found.**

### For the owner to decide
Each of these is as README.md or NOTES.md says, but could hurt a user.

1. **The quality switch is refused on a line that was made in the plainest way.** Make `DelayLine.new(0.0)`, add a linear feedback tap at 4800.5, push 48,000 samples, and change it to cubic. The answer is `would need a discarded sample: delays from 2 to 4800 are allowed`, and it's the same however much more is pushed. One more sample of history by `resize`, and then one push, makes it work, but the refusal doesn't say so. This is the very use that the ticket describes, whose cases all avoid it by having a history of 16. Should the line keep a spare sample unasked? That's the open question in NOTES.md.
2. **A refused change of blend doesn't say which delay is at fault.** A linear tap at 5 that's gliding to 0.5 is refused cubic with `delays of 1 or more are allowed`, while `delay` says 5, which is in that range. Should the refusal name the delay?
3. **An equal-power fade can blow up an echo.** With a silence of 1, a feedback tap at 4 and a loop gain of 0.9, a fade to 5 over 4,800 steps (a tenth of a second of sound) peaks at 3e62. README.md warns of it, but the call is accepted. Is the warning enough for a feedback tap?

### What was tried
All of it was done through callers that aren't committed.
- 20,000 random runs of 200 calls, mixing small values with the extremes: the least and the largest `Delay`, delays a billionth from whole, glides, fades and histories of up to 2^56, lopsided blends of up to 64 samples a side, and empty or odd names. Nothing panicked. Blocks agreed with single pushes and with reading ahead, a ramp read as its known answer outside fades, and no change of blend moved a tap.
- README.md's five examples, and the demo.
- Samples that are optional, arrays, Bools, bytes, lists and records. Another project added the package, and proved four claims of its own, three of them with `set_blend`.
- Times with 200,000 taps, and with a history of a million that's resized, or has a tap's blend changed, at every push. None grew out of proportion. The benchmark is the same before and after the last ticket, within this machine's noise.
- Blends and mixers that hold a table of a million numbers. Reading is no slower for it. But while a tap has a fade with such a mixer, `set_blend` and `fade` take 1 to 6 ms, where they otherwise take about 100 ns.

## 2027-01-07, of b4acf99
This second review looked where the one above didn't. **No bug was found.**

### For the owner to decide
Neither breaks a rule, but each could hurt a user.

1. **Each copy of a line takes the original's spare room at its first push.** Make `DelayLine.new(0.0)`, add a tap at 7, and push a million samples as one block. Then make 100 copies, as a forecast might for 100 scenarios, and push one sample to each. Each has a history of 8, but asks for 8 MB at that push, so under a memory limit of 64 MB the work is stopped with `the work ran out of memory`. It fits without the pushes, or with `free_spare_room` before the copying. With no limit, the room goes untouched and did no harm. Rule 8 allows room for a line's largest block, but README.md doesn't say that a copy takes it too. Should a copy do so?
2. **An echo that has died away is 20 to 60 times slower to read, and stays so.** Put a cubic feedback tap at 480.5 in a loop with a gain of 0.9, push 500 ones, and then run it with no input, in blocks of 240. After about 10 seconds of 48 kHz sound in F32, or 70 in F64, the samples stick at a few times the smallest float, and never reach 0. `read_ahead` then goes from 1 ns a sample to 36 in F32, and from 1.5 to about 80 in F64. A linear tap in F32 goes from 0.8 to 18. That's the processor's usual cost for subnormal floats, and one tap still keeps up with ease. But README.md gives a resting tap 1 to 2 ns, with no warning. Should it tell users to round tiny samples to 0 before they push them?

### What was tried
All of it was done from other projects that added the package, and that aren't committed.
- In an optimized build, 36 million readings each of F64 and F32, among random glides, fades, changes of blend and resizes. The samples included NaN, infinity, -0, subnormals and the largest floats. `process`, single pushes and reading ahead agreed bit for bit, with any NaN counted as the same. A million of each, run as JavaScript, gave the same checksums.
- README.md's advice for switching to cubic at any time. A million switches in the midst of glides and fades were all accepted.
- Rule 10, on 61 million F32 blends of samples around every power of two, with like and unlike signs. All lay between their samples.
- A glide and a fade of 4.4 billion real pushes, which is past 2^32. Both followed a ramp's known answer and had arrived by the last push, in under 1 MB.
- The process's real memory, with a history of 80 MB, with samples of 1 MB, and with 5 million taps added and removed. Rules 7 and 8 held, and `resize` and `free_spare_room` gave memory back to the system. Seven patterns of resizing a history of a million, 900,000 times each, took at most 0.13 s.
- Linear and cubic feedback loops with gains up to 0.999, given a random glide or straight fade as often as every push. None blew up.
- `stet release` of the package and of a program that imports it, `stet prove deps` there, and delays made from floats such as 0.29 × 100.
- The slow `set_blend` in the review above outlasts the fade. It still took 1 ms long after a fade with such a mixer had ended.

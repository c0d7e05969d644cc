# Reviews

## 2027-01-07, of 5aecd5c
**No bug was found.**

### For the owner to decide
Each of these is as README.md or NOTES.md says, but could hurt a user.

1. **The quality switch is refused on a line that was made in the plainest way.** Make `DelayLine.new(0.0)`, add a linear feedback tap at 4800.5, push 48,000 samples, and change it to cubic. The answer is `would need a discarded sample: delays from 2 to 4800 are allowed`, and it's the same however much more is pushed. One more sample of history by `resize`, and then one push, makes it work, but the refusal doesn't say so. This is the very use that the ticket describes, whose cases all avoid it by having a history of 16. Should the line keep a spare sample unasked? That's the open question in NOTES.md.
2. **A refused change of blend doesn't say which delay is at fault.** A linear tap at 5 that's gliding to 0.5 is refused cubic with `delays of 1 or more are allowed`, while `delay` says 5, which is in that range. Should the refusal name the delay?
3. **An equal-power fade can blow up an echo.** With a silence of 1, a feedback tap at 4 and a loop gain of 0.9, a fade to 5 over 4,800 steps (a tenth of a second of sound) peaks at 3e62. README.md warns of it, but the call is accepted. Is the warning enough for a feedback tap?

### What was tried
All of it was done through callers that aren't committed.
- 20,000 random runs of 200 calls, mixing small values with the extremes: the least and the largest `Delay`, delays a billionth from whole, glides, fades and histories of up to 2^56, lopsided blends of up to 64 samples a side, and empty or odd names. Nothing panicked. Blocks agreed with single pushes and with reading ahead, a ramp read as its known answer outside fades, and no change of blend moved a tap.
- README.md's five examples, and the demo.
- Samples that are optional, arrays, Bools, bytes, lists and records. Another project added the package, and proved four claims of its own, three of them with `set_blend`.
- Times with 200,000 taps, and with a history of a million that's resized, or has a tap's blend changed, at every push. None grew out of proportion. The benchmark is the same before and after the last ticket, within this machine's noise.
- Blends and mixers that hold a table of a million numbers. Reading is no slower for it. But while a tap has a fade with such a mixer, `set_blend` and `fade` take 1 to 6 ms, where they otherwise take about 100 ns.

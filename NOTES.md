# Notes

## Open questions
SPEC.md is a short brief. Each of these was decided here, and the owner may want it otherwise.
- **What does a tap read from before the first push?** The line's `silence`, which its user chooses. That's not counted as a discarded sample, so a long echo can be declared on a new line.
- **If the package works out the history, when is a sample discarded?** The history grows to fit each tap and glide that's accepted, and shrinks only on request. Growing can't bring a sample back, so a tap that's added or lengthened late may be refused.
- **May a tap with a blend sit at a whole delay where its blend wouldn't fit,** such as a cubic tap at 0? No. That keeps the allowed delays one unbroken range, across which the tap can glide. A tap with no blend can read there.
- **Does "twice its history" in rule 7 count samples or memory?** Samples. The buffer's room can be larger, as rule 8 says, and one huge block leaves its room behind until a resize. Giving that back sooner would mean allocating again for each large block.
- **Should a range say that only its whole delays will do?** It doesn't. For a tap with no blend, "delays from 0 to 4 are allowed" and `range.has(2.5)` is true, though 2.5 is refused for want of a blend. Saying so would add a field to `DelayRange`, which callers build and match on.
- **Should `process` list the taps in the order they were declared?** It promises no order, so look readings up by name. Removing a from a, b, c, d gives d, b, c. Keeping the order would make each removal visit every tap.

## Rules that must always hold
1. A whole-number delay gives me exactly the sample that I pushed that many steps ago.
2. I get the same results however I divide my input into blocks.
3. No tap ever reads a future or a discarded sample. One that would is refused, and I'm told the range of delays that would be accepted. With no blend, that's the whole ones in it.
4. The block that I'm told is safe with feedback is safe, and no larger one is.
5. A glide never overshoots, and arrives exactly and on time.
6. Resizing never changes what my taps read, and a call that's refused changes nothing.
7. However long the line runs, it holds no more than about twice its history.
8. Its buffer never has room for more than about four times its history and twice its largest block, and a resize leaves room for at most twice the new history.
9. Adding, moving or removing a tap leaves my other taps alone. It never shrinks the history, or grows it more than that tap needs.
10. A linear blend of two finite samples lies between them.
11. However often I resize, the work of moving samples stays in proportion to the samples that I push.

## Other rules
- A delay along a glide is rounded to a billionth of a step, toward where the glide began.
- A new glide or a jump replaces the glide that's under way. A glide of 0 steps is a jump.
- A tap with no blend can't glide, even if every step would land on a whole delay. Its refusal says that it needs a blend, whatever the delay, and gives no range.
- A delay can be at most about 9.2 billion steps, which is the largest `Delay`.
- `nearest` takes the older sample at a tie. `cubic` is Lagrange interpolation, and can overshoot its samples.
- A tap's name may be any text. Declaring one that's in use is refused.
- A history that's too short is refused in the name of a tap that needs the most, with the size that would do.
- Any tap can be read ahead as far as its delay allows, but only feedback taps count toward `safe_block`.

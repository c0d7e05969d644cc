# Notes

## Open questions
- **Must a cubic that only just passes the largest float read exactly that float?** It may read a rounding or so less. The ticket asks for the largest float wherever the true value is beyond the range, but also that finite readings don't change, and here they clash. After -1.197495348996719e308, 7.07742026133689e307, 1.7957458097959127e308 and -5.676505464568667e307, a tap at 1.107578361 has a true value that's 1e-16 of itself past the limit. It has always read the float just under the largest, and still does.
- **Should `equal_power` stop at the largest float too?** It doesn't, since the ticket's rule is only for `cubic`. Two finite readings above about 0.7 times the largest float can mix to infinity.

## Rules that must always hold
1. A whole-number delay gives me exactly the sample that I pushed that many steps ago. During a fade, that's what my mixer is given.
2. I get the same results however I divide my input into blocks, even with fades under way or waiting.
3. No tap ever reads a future or a discarded sample. One that would is refused, and I'm told the range of delays that would be accepted. With no blend, that's the whole ones in it.
4. The block that I'm told is safe with feedback is safe, and no larger one is.
5. A glide never overshoots, and arrives exactly and on time.
6. Resizing or freeing the spare room never changes what my taps read, and a call that's refused changes nothing.
7. However long the line runs, it holds no more than about twice its history.
8. Its buffer never has room for more than about four times its history and twice its largest block, and a resize leaves room for at most twice the new history. When I ask for the spare room back, there's room for just the samples kept.
9. Adding, moving, fading or removing a tap, or changing its blend, leaves my other taps alone. It never shrinks the history, or grows it more than that tap needs.
10. A linear blend of two finite samples lies between them, and so does a straight mix of two finite readings.
11. However often I resize, the work of moving samples stays in proportion to the samples that I push. Asking for the spare room back may move them all.
12. A fade reads only its two delays, mixed at the right share, is never cut short by another fade, and ends on time with exactly the new delay's reading.
13. Changing a blend never moves the tap, or changes where and when it comes to rest. My other taps are as fast as before.
14. A copy reads as the original would, and takes room only in proportion to its history and its own blocks, within the bounds of rule 8.
15. The delay that a refusal names is one that the tap is at or going to, and lies outside the refusal's range.
16. The time that it takes to change a blend or ask for a fade doesn't depend on the size of the tap's mixers, apart from freeing one that's no longer needed.
17. A cubic blend of finite samples is finite. Where it would overflow, it's the largest float of that sign. An infinite or NaN sample is never hidden.
18. The line never alters my samples, however tiny they are.

## Other rules
The owner has decided these ten:
- A tap reads the line's `silence` from before the first push. That's not counted as a discarded sample, so a long echo can be declared on a new line.
- The history grows to fit each tap, glide and fade that's accepted, and shrinks only on request. Growing can't bring a sample back, so a tap that's added or lengthened late may be refused.
- A tap with a blend may not sit at a whole delay where its blend wouldn't fit, such as a cubic tap at 0. That keeps the allowed delays one unbroken range.
- "Twice its history" in rule 7 counts samples, and not memory. One huge block leaves its room behind until a resize, or until the spare room is asked for.
- A range doesn't say that only its whole delays will do. For a tap with no blend, `range.has(2.5)` can be true, though 2.5 is refused for want of a blend.
- `process` lists the taps in no promised order, so look readings up by name.
- A fade of 0 steps is a jump in every way, so it cancels the tap's fades and doesn't wait. A fade of 1 step waits, and then changes the delay with no mixing.
- A gliding tap comes to rest at its glide's last step, even if the glide is to the delay that it already has.
- A new blend that doesn't fit is refused, and the line keeps no spare sample unasked. So once a line has discarded a sample, its longest tap may need more history to go from linear to cubic.
- An equal-power fade is allowed on a feedback tap, though it can make the loop grow. README.md warns of it.

For fades:
- After push k of a fade of n steps, the tap mixes its old and new delays at share k/n. Before the first push it reads only the old one, and from push n only the new. Its delay is the old one until push n.
- A fade is under way from its first push to its last. A new fade waits for that one, and replaces any other. A fade to the delay that it would start from replaces likewise, but starts nothing.
- A fade stops a glide where it is, even if it starts nothing or is then replaced. A jump cancels all the tap's fades.
- While a tap has a fade, a glide of one step or more is refused, as is asking for its range, with the steps until all its fades end. Lacking a blend is reported first.
- A fade is refused if its new delay is too short, would need a discarded sample when it's first read, or needs a blend, in that order. Fading between whole delays needs no blend.
- The history needed, resizing, reading ahead and the safe block count each of a fade's delays for just the steps at which it's read.
- The straight mixer weighs old and new by 1 - share and share, and the equal-power one by the cosine and sine of share times 90 degrees.

For changing a blend:
- Every way of reading uses the new blend at once, at both delays of a fade too. The tap keeps its delay, its glide or fades and their mixers, and a feedback tap stays one.
- A tap with no blend can be given one, and can then glide and have fractional delays. A blend can't be taken away.
- The new blend has to fit the tap's present delay and each one that it has yet to read, at the step when it's read. A delay that the tap has left doesn't count.
- The refusal is for the first of these that doesn't fit: the present delay, and then where the glide or each fade goes. It names that delay, exactly and with no trailing zeros, and its range is what the new blend would allow in that delay's place. No other refusal names a delay.
- The history grows to fit a wider blend, and doesn't shrink for a narrower one.

And for the rest:
- A delay along a glide is rounded to a billionth of a step, toward where the glide began.
- A new glide or a jump replaces the glide that's under way. A glide of 0 steps is a jump.
- A tap with no blend can't glide, even if every step would land on a whole delay. Its refusal says that it needs a blend, whatever the delay, and gives no range.
- A delay can be at most about 9.2 billion steps, which is the largest `Delay`.
- `nearest` takes the older sample at a tie. `cubic` is Lagrange interpolation, and can overshoot its samples.
- A tap's name may be any text. Declaring one that's in use is refused.
- A history that's too short is refused in the name of a tap that needs the most, with the size that would do.
- Any tap can be read ahead as far as its delay allows, but only feedback taps count toward `safe_block`.

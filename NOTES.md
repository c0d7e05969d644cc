# Notes
There are no open questions about the spec.

## Rules that must always hold
1. The line never alters my samples, however tiny they are. A whole-number delay gives me exactly the one that I pushed that many steps ago, and during a fade that's what my mixer is given.
2. I get the same results however I divide my input into blocks, even with fades under way or waiting.
3. No tap ever reads a future or a discarded sample. One that would is refused, and I'm told the range of delays that would be accepted. With no blend, that's the whole ones in it. If the refusal names a delay, the tap is at or going to that delay, and it lies outside the range.
4. A call that's refused changes nothing.
5. The block that I'm told is safe with feedback is safe, and no larger one is.
6. A glide never overshoots, and arrives exactly and on time.
7. A fade reads only its two delays, mixed at the right share, is never cut short by another fade, and ends on time with exactly the new delay's reading.
8. Adding, moving, fading or removing a tap, or changing its blend, leaves my other taps alone. It never shrinks the history, or grows it more than that tap needs. Changing a blend never moves the tap, or changes where and when it comes to rest.
9. Resizing, freeing the spare room and copying a line never change what my taps read.
10. However long a line runs, it holds no more than about twice its history in samples, and has room for no more than about four times its history and twice its largest block. A copy takes room only for its history and its own blocks. A resize leaves room for at most twice the new history, and when I ask for the spare room back, there's room for just the samples kept.
11. However often I resize, the work of moving samples stays in proportion to the samples that I push. Asking for the spare room back may move them all.
12. The time that it takes to change a blend or ask for a fade doesn't depend on the size of the tap's mixers, apart from freeing one that's no longer needed.
13. A linear blend of two finite samples lies between them, and so does a straight mix of two finite readings. A cubic blend of finite samples is finite, and where it would overflow, it's the largest float of that sign. An infinite or NaN sample is never hidden.

## Other rules
Taps and delays:
- A tap's name may be any text. Declaring one that's in use is refused.
- `process` lists the taps in no promised order, so look readings up by name.
- A delay can be at most about 9.2 billion steps, which is the largest `Delay`.
- A tap with a blend may not sit at a whole delay where its blend wouldn't fit, such as a cubic tap at 0. That keeps the allowed delays one unbroken range.
- A range doesn't say that only its whole delays will do. For a tap with no blend, `range.has(2.5)` can be true, though 2.5 is refused for want of a blend.
- Any tap can be read ahead as far as its delay allows, but only feedback taps count toward `safe_block`.
- A history that's too short is refused in the name of a tap that needs the most, with the size that would do.

Glides:
- A delay along a glide is rounded to a billionth of a step, toward where the glide began.
- A new glide or a jump replaces the glide that's under way.
- A gliding tap comes to rest at its glide's last step, even if the glide is to the delay that it already has.
- A tap with no blend can't glide, even if every step would land on a whole delay. Its refusal says that it needs a blend, whatever the delay and even if it has a fade, and gives no range.

Fades:
- A fade of 1 step waits like any other, and then changes the delay with no mixing.
- A fade that starts nothing still replaces the one that's waiting. A fade stops a glide even if it starts nothing or is then replaced.
- A fade is refused if its new delay is too short, would need a discarded sample when it's first read, or needs a blend, in that order.
- The history needed, resizing, reading ahead and the safe block count each of a fade's delays for just the steps at which it's read.

Blends:
- `nearest` takes the older sample at a tie. `cubic` is Lagrange interpolation.
- A blend can't be taken away. When it's changed, the tap's fades keep their mixers, and a feedback tap stays one.
- A new blend has to fit each delay at the step when it's read. A delay that the tap has left doesn't count.
- A refusal writes its delay exactly, with no trailing zeros.

// Why a call was refused. A call that's refused changes nothing.
import ./delay { Delay, DelayRange }

// When a new blend would need a future or a discarded sample, `delay` is the first of the tap's
// delays that doesn't fit. Other refusals have none.
pub data Refusal { tap: Text, reason: Reason, delay: Delay? = none }

pub type Reason =
  | unknown_tap
  | name_in_use
  | needs_blend
  | needs_future(DelayRange)
  | needs_discarded(DelayRange)
  | block_too_large(Size)  // This holds the largest block that could be read.
  | needs_history(Int)     // This holds the smallest history that all the taps would fit in.
  | fading(Int)            // This holds the steps until all the tap's fades end.

Refusal is Shown {
  fn text(self) -> Text {
    place = if @delay is some(delay) {
      " at delay {delay.text().without_trailing_zeros()}"
    } else {
      ""
    }

    problem = match @reason {
      :unknown_tap => "doesn't exist"
      :name_in_use => "already exists"
      :needs_blend => "needs a blend to read between samples"
      :needs_future(range) => "would need a future sample{place}: {range}"
      :needs_discarded(range) => "would need a discarded sample{place}: {range}"
      :block_too_large(largest) => "can be read at most {largest.with_noun("step", "steps")} ahead"
      :needs_history(size) => "needs a history of at least {size.with_noun("sample", "samples")}"
      :fading(steps) => "can't glide until its fades end, in {steps.with_noun("step", "steps")}"
    }

    "tap \"{@tap}\" {problem}"
  }
}

// One reading point on a line: which delays it may have, and what it reads.
//
// A `step` here is a time, given as the number of samples that have been pushed by then.
import ./delay { Delay, DelayRange, is_whole, rounded_down, rounded_up }
import ./history { History }
import ./refusal { Reason }

pub data Tap { delay: Delay }

pub fn Tap.allowed<T: Copy + Owned>(self, history: History<T>) -> DelayRange {
  DelayRange {
    shortest: 0,
    longest: if history.discarded == 0 { none } else { history.kept() - 1 },
  }
}

// Returns why the tap can't have a delay, if it can't.
pub fn Tap.objection<T: Copy + Owned>(self, history: History<T>, delay: Delay) -> Reason? {
  range = @allowed(history)
  if rounded_down(delay) < range.shortest { return :needs_future(range) }
  if not range.has(delay) { return :needs_discarded(range) }
  if not is_whole(delay) { return :needs_blend }
  none
}

pub fn Tap.history_needed(self) -> Int { rounded_up(@delay) + 1 }

pub fn Tap.reading<T: Copy + Owned>(self, history: History<T>, step: Int) -> T {
  history.sample(step - 1 - rounded_down(@delay))
}

// A change from one delay to another, by reading both and mixing them.
import ./delay { Delay }
import ./mixer { Mixer }

// Its first push is the one after the step `start`, and its last is `length` steps after `start`.
pub data Fade<T> { from: Delay, to: Delay, start: Int, length: Size, mixer: Mixer<T> }

pub fn Fade.end(self) -> Int { @start + @length }

// Whether it has had its first push and not its last. These are the steps that read both delays.
pub fn Fade.is_under_way(self, step: Int) -> Bool { @start < step < @end() }

pub fn Fade.delay_at(self, step: Int) -> Delay {
  if step < @end() { @from } else { @to }
}

pub fn Fade.share_at(self, step: Int) -> F64 { F64(step - @start) / F64(@length) }

pub spec fn Fade.is_made_of(
  self,
  from_units: Int,
  to: Delay,
  start: Int,
  length: Int,
  mixer: Mixer<T>,
) -> Bool {
  @from.units == from_units
    and @to == to
    and @start == start
    and @length == length
    and identical(@mixer, mixer)
}

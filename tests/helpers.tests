import delayline { Blend, Delay, DelayLine, DelayRange, Reason, Refusal }

// A line that has been given 1, 2, 3 and so on, up to `last`.
pub fn ramp_line(last: Size, history: Size) -> DelayLine<F64> {
  var line = DelayLine.new(0.0, history)
  for n in 1..=last { line.push(F64(n)) }
  line
}

// A line with one tap, which has then been given these samples.
pub fn line_with_tap(
  delay: Delay,
  samples: [F64],
  history: Size,
  blend: Blend<F64>? = none,
  name: Str = "a",
) -> DelayLine<F64> {
  var line = DelayLine.new(0.0, history)
  line.add_tap(name, delay, blend)
  line.push_block(samples)
  line
}

pub fn ramp(first: Int, last: Int) -> List<F64> {
  List.filled_by(last - first + 1, i => F64(first + i))
}

pub fn squares(first: Int, last: Int) -> List<F64> {
  List.filled_by(last - first + 1, i => F64((first + i) * (first + i)))
}

// The refusal to expect of most calls, which names no delay.
pub fn refused(tap: Str, reason: Reason) -> Refusal { Refusal { tap, reason, delay: none } }

// The same, with a range of delays. A refused change of blend also says which delay it's `at`.
pub fn needs_future(tap: Str, shortest: Int, longest: Int? = none, at: Delay? = none) -> Refusal {
  Refusal { tap, reason: :needs_future(DelayRange { shortest, longest }), delay: at }
}

pub fn needs_discarded(tap: Str, shortest: Int, longest: Int, at: Delay? = none) -> Refusal {
  Refusal { tap, reason: :needs_discarded(DelayRange { shortest, longest }), delay: at }
}

pub fn refusal_of(call: fn() fails Refusal) -> Refusal? {
  call() catch refusal { return refusal }
  none
}

pub fn text_refused(call: fn() fails Refusal) -> Text {
  refusal = refusal_of(call) else return "accepted"
  "{refusal}"
}

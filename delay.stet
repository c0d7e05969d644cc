// Delays, and ranges of them.

// A number of steps, to a billionth. It isn't a float, so whether a delay is whole or in range
// never depends on rounding.
pub type Delay = Decimal(9)

pub const units_per_step = 1_000_000_000

// The delays from `shortest` to `longest` steps, both included. There's no longest while the line
// still has every sample that it was given.
pub data DelayRange { shortest: Int, longest: Int? }

DelayRange is Shown {
  fn text(self) -> Text {
    match @longest {
      none => "delays of {@shortest} or more are allowed"
      some(longest) if longest < @shortest => "no delay is allowed until more history is kept"
      some(longest) => "delays from {@shortest} to {longest} are allowed"
    }
  }
}

pub fn DelayRange.has(self, delay: Delay) -> Bool {
  claim result == @spans(delay)

  rounded_down(delay) >= @shortest and rounded_up(delay) <= (@longest else Int.max_value())
}

pub fn rounded_down(delay: Delay) -> Int { delay.units.floor_div(units_per_step) }

pub fn rounded_up(delay: Delay) -> Int { delay.units.ceil_div(units_per_step) }

// How far a delay is short of the next whole one, as a fraction of a step.
pub fn gap_to_whole(delay: Delay) -> F64 {
  F64(units_per_step - delay.units.floor_mod(units_per_step)) / F64(units_per_step)
}

pub fn is_whole(delay: Delay) -> Bool { delay.units % units_per_step == 0 }

pub spec fn DelayRange.spans(self, delay: Delay) -> Bool {
  delay.units >= @shortest * units_per_step
    and if @longest is some(longest) { delay.units <= longest * units_per_step }
}

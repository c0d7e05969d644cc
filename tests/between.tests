// The linear blend and the straight mixer both stay between their two values, in both sizes of
// float.
import delayline { Blend, Mixer }
import ./exact { Fraction, shares_around }

// If either value isn't finite, the result mustn't be either.
fn stays_between<T: Float + Ordered>(from: T, to: T, share: F64) -> Bool {
  results = [Blend<T>.linear().mix([from, to], share), Mixer<T>.straight().mix(from, to, share)]
  if not from.is_finite() or not to.is_finite() {
    return results.all(value => not value.is_finite())
  }

  results.all(value => from <= value <= to or to <= value <= from)
}

test "a linear blend and a straight mix stay between any two finite values" (
  wide: [F64; 2],
  narrow: [F32; 2],
  part: Fraction,
) {
  for share in shares_around(part) {
    expect stays_between(wide[0], wide[1], share) and stays_between(narrow[0], narrow[1], share)
    expect stays_between(-F64.max_value(), F64.max_value(), share)
    expect stays_between(F32.max_value(), -F32.max_value(), share)
  }
}

test "they stay between values that are equal, or a few floats apart" (bits: u64, part: Fraction) {
  narrow = u32.wrap(bits)
  for share in shares_around(part) {
    for gap in u32(0)..=3 {
      expect stays_between(F64.from_bits(bits), F64.from_bits(bits +% u64(gap)), share)
      expect stays_between(F32.from_bits(narrow), F32.from_bits(narrow +% gap), share)
      expect stays_between(F32.from_bits(narrow +% gap), F32.from_bits(narrow), share)
    }
  }
}

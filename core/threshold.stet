// How far a number has to move before it's reported.

import ./scalar { Scalar }

pub data BadThreshold { threshold: F64 }

pub BadThreshold is Shown {
  fn text(self) -> Text {
    "a threshold has to be finite and not negative, but it's {@threshold}"
  }
}

// Integers are compared as integers, since a float can't tell large ones apart.
pub type Threshold { for_floats: F64, for_integers: i128 }

pub spec fn amount_of(threshold: Threshold?) -> F64 { threshold?.for_floats else 0.0 }

// Returns none for 0, which asks for every change.
pub fn Threshold.of(amount: F64) -> Threshold? fails BadThreshold {
  claim if succeeds {
    if result is some(threshold) { identical(threshold.for_floats, amount) } else { amount == 0.0 }
  }

  if not amount.is_finite() or amount < 0.0 { fail BadThreshold { threshold: amount } }
  if amount == 0.0 { return none }
  Threshold { for_floats: amount, for_integers: whole_distance(amount) }
}

// Whether the new one lets through a move that this one holds back. None lets them all through.
pub fn Threshold.is_above(self, new: Threshold?) -> Bool {
  @for_floats > (new?.for_floats else 0.0)
}

// Rounds up. The result stops at 2^64, which is further apart than any two integers in a field.
fn whole_distance(amount: F64) -> i128 {
  if amount.ceil().to_int() is some(distance) { return distance }

  // A float that's too large for an Int is an even number.
  if (amount / 2.0).to_int() is some(half) { 2 * i128(half) } else { 1 << 64 }
}

pub inline fn Threshold.is_reached(self, scalar: Scalar, reported: u64, current: u64) -> Bool {
  claim if scalar.decode(reported) is :int(was) and scalar.decode(current) is :int(now) {
    result == (now >= was + @for_integers or now <= was - @for_integers)
  }

  claim if scalar.decode(reported) is :float(was) and scalar.decode(current) is :float(now) {
    if was.is_finite() and now.is_finite() and reported != current {
      result == not (now - was).abs() < @for_floats
    }
  }

  // No threshold hides a sensor that fails, recovers or fails in another way, or a flag.
  claim if scalar.decode(reported) is :float(was) and scalar.decode(current) is :float(now) {
    if not (was.is_finite() and now.is_finite()) { result == scalar.differs(reported, current) }
  }

  claim if scalar.encoding is :flag { result == scalar.differs(reported, current) }
  claim if scalar.is_float() and reported == current { not result }

  match scalar.encoding {
    :unsigned | :signed =>
      (scalar.integer(current) - scalar.integer(reported)).abs() >= @for_integers
    :float32 | :float64 => {
      // The distance to or from a NaN is NaN, which isn't less than anything, so that's reported.
      is_near = (scalar.float(current) - scalar.float(reported)).abs() < @for_floats
      not is_near and scalar.differs(reported, current)
    }
    :flag => scalar.differs(reported, current)
  }
}

// The answer to any question, and how it's rounded from what the terms add up to.

part of synopsis

// The true total is at least `low`, and at most `high`.
pub data Total { low: Int, estimate: Int, high: Int }

fn exactly(bookings: Int) -> Total { Total { low: bookings, estimate: bookings, high: bookings } }

pub fn Total.is_exact(self) -> Bool { @low == @high }

pub Total is Shown {
  fn text(self) -> Text {
    if @is_exact() { "exactly {@estimate}" } else { "about {@estimate} ({@low} to {@high})" }
  }
}

inline fn Total.plus(self, exact: Int) -> Total {
  Total { low: exact + @low, estimate: exact + @estimate, high: exact + @high }
}

// Combines two sets of bounds on one total. They always overlap, unless the synopsis was forged.
fn Total.narrowed(self, other_low: Int, other_high: Int) -> Total {
  high = min(@high, other_high)
  low = min(max(@low, other_low), high)
  Total { low, estimate: @estimate.clamp(low, high), high }
}

// An estimate, with the shape's binary places.
type Fraction = i128 where -(1 << 126) <= it <= 1 << 126

// No table has enough cells for this guard to fail, even if its terms were forged.
inline fn add_fractions(a: Fraction, b: Fraction) -> Fraction { a + b }

// Rounds an estimate that has the shape's binary places, and is off by at most `margin` bookings.
inline fn Ordinary.bounds(self, fraction: i128, margin: i128) -> Total {
  proved require -(1 << 126) <= fraction <= 1 << 126, 0 <= margin <= 1 << 126
  claim 0 <= result.low <= result.estimate <= result.high <= @bookings
  claim every truth in 0..=@bookings {
    if @shape.is_near(truth, fraction, margin) { result.low <= truth <= result.high }
  }

  claim never panics

  // The true total and the margin are whole, so the rounded estimate is within the margin too.
  places = @shape.fraction_bits()
  estimate = (fraction + (1 << (places - 1))) >> places
  prove -(1 << 126) <= estimate <= 1 << 126 by { cases places }
  proof rounds_within(fraction, places, margin, @bookings)
  bounded(estimate, margin, @bookings)
}

// No count is negative, so no rectangle has fewer bookings than none, or more than the table.
fn bounded(estimate: i128, margin: i128, bookings: Bookings) -> Total {
  require margin >= 0
  claim 0 <= result.low <= result.estimate <= result.high <= bookings
  claim every truth in 0..=bookings {
    (result.low <= truth <= result.high) or not (estimate - margin <= truth <= estimate + margin)
  }

  Total {
    low: Int((estimate - margin).clamp(0, bookings)),
    estimate: Int(estimate.clamp(0, bookings)),
    high: Int((estimate + margin).clamp(0, bookings)),
  }
}

// Moves a total's estimate as near to another as its bounds allow.
fn Ordinary.with_estimate(self, total: Total, fraction: Fraction) -> Total {
  proved require total.is_ordered()

  Total { ..total, estimate: @bounds(fraction, 0).estimate.clamp(total.low, total.high) }
}

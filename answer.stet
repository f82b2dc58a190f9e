// The answer to any question. The events' part of it is exact, and the rest takes three steps.
//
// 1. The *center* is what the kept terms add up to in the cells that were asked about. The limits
//    were measured against that sum, so the bounds are a margin on each side of the center.
// 2. The center is *adjusted* for the bookings that dropped terms moved, as spill.stet describes.
// 3. That's rounded and brought within the bounds, and is then the `estimate` that a caller sees.

part of synopsis

// The true total is at least `low`, and at most `high`.
pub data Total { low: Int, estimate: Int, high: Int }

fn exactly(bookings: Int) -> Total { Total { low: bookings, estimate: bookings, high: bookings } }

pub fn Total.is_exact(self) -> Bool { @low == @high }

pub Total is Shown {
  fn text(self) -> Text {
    if @is_exact() { "exactly {@estimate}" } else { "about {@estimate} ({@low} to {@high})" }
  }
}

inline fn Total.plus(self, exact: Int) -> Total {
  Total { low: exact + @low, estimate: exact + @estimate, high: exact + @high }
}

// Combines two sets of bounds on one total. They always overlap, unless the synopsis was forged.
fn Total.narrowed(self, other_low: Int, other_high: Int) -> Total {
  high = min(@high, other_high)
  low = min(max(@low, other_low), high)
  Total { low, estimate: @estimate.clamp(low, high), high }
}

// A number of bookings that hasn't been rounded, with the shape's `fraction_bits` binary places.
type Fraction = i128 where -(1 << 126) <= it <= 1 << 126

// No table has enough cells for this guard to fail, even if its terms were forged.
inline fn add_fractions(a: Fraction, b: Fraction) -> Fraction { a + b }

// The bounds around a center that's off by at most `margin` bookings. Until `with_estimate` moves
// it, their estimate is the center.
inline fn Ordinary.bounds(self, center: i128, margin: i128) -> Total {
  proved require -(1 << 126) <= center <= 1 << 126, 0 <= margin <= 1 << 126
  claim 0 <= result.low <= result.estimate <= result.high <= @bookings
  claim every truth in 0..=@bookings {
    if @shape.is_near(truth, center, margin) { result.low <= truth <= result.high }
  }

  claim never panics

  // The true total and the margin are whole, so the rounded center is within the margin too.
  places = @shape.fraction_bits()
  rounded = (center + (1 << (places - 1))) >> places
  prove -(1 << 126) <= rounded <= 1 << 126 by { cases places }
  proof rounds_within(center, places, margin, @bookings)
  bounded(rounded, margin, @bookings)
}

// No count is negative, so no rectangle has fewer bookings than none, or more than the table.
fn bounded(center: i128, margin: i128, bookings: Bookings) -> Total {
  require margin >= 0
  claim 0 <= result.low <= result.estimate <= result.high <= bookings
  claim every truth in 0..=bookings {
    (result.low <= truth <= result.high) or not (center - margin <= truth <= center + margin)
  }

  Total {
    low: Int((center - margin).clamp(0, bookings)),
    estimate: Int(center.clamp(0, bookings)),
    high: Int((center + margin).clamp(0, bookings)),
  }
}

// Moves a total's estimate as near to an adjusted center as its bounds allow.
fn Ordinary.with_estimate(self, total: Total, adjusted: Fraction) -> Total {
  proved require total.is_ordered()

  Total { ..total, estimate: @bounds(adjusted, 0).estimate.clamp(total.low, total.high) }
}

// Why limits on the corners' errors bound every rectangle's.

part of limits

spec fn is_within(worst: [Int], source: Source, stripes: u32, date: Int, lead: Int) -> Bool {
  worst.get(zone_at(source.shape, stripes, date, lead)) is some(limit)
    and source.error(date, lead).abs() <= limit * source.shape.one()
}

// No rectangle is off by more than its four corners' limits.
pub proof fn covers_rectangle(
  limits: Limits,
  shape: Shape,
  rows: [[u32]],
  terms: Kept,
  dates: Span,
  leads: Span,
) {
  spec truth = rows_total(rows, dates.start, dates.end, leads)

  require limits.cover(shape, rows, terms), rows.size == shape.dates.size > 0, shape.leads.size > 0
  require dates.is_within(shape.dates.size), leads.is_within(shape.leads.size)

  claim (truth * shape.one() - terms.estimate(shape, dates, leads)).abs()
    <= limits.around(shape, dates, leads) * shape.one()

  covers_corner(limits, shape, rows, terms, dates.start, leads.start)
  covers_corner(limits, shape, rows, terms, dates.start, leads.end)
  covers_corner(limits, shape, rows, terms, dates.end, leads.start)
  covers_corner(limits, shape, rows, terms, dates.end, leads.end)
  totals.from_corners(rows, dates.start, dates.end, leads)
}

pub proof fn covers_corner(
  limits: Limits,
  shape: Shape,
  rows: [[u32]],
  terms: Kept,
  date: Int,
  lead: Int,
) {
  require limits.cover(shape, rows, terms), shape.dates.size > 0, shape.leads.size > 0
  require 0 <= date <= shape.dates.size, 0 <= lead <= shape.leads.size
  claim error_at(shape, rows, terms, date, lead).abs() <= limits.at(shape, date, lead) * shape.one()

  kept.corner_is_bounded(terms, shape, terms.values.size, date, lead)
  totals.no_leads(rows, 0, date, 0)
}

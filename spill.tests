import random
import ./src/plain
import ./support/tables { any_day, build_with_spare, true_total }

// Questions about a span of nights, and then about one of lead times.
type Asking = all_leads | late_leads | weeks_pickup | all_dates | months_pickup

// The size of the error in the answer.
fn Asking.error(self, summary: Synopsis, table: Table, span: Span) -> Int {
  (dates, leads, days) = match self {
    :all_leads => (span, summary.all_leads(), any_day)
    :late_leads => (span, Span(0, 7), any_day)
    :weeks_pickup => (span, summary.all_leads(), Span(span.start - 7, span.start))
    :all_dates => (summary.all_dates(), span, any_day)
    :months_pickup => (summary.all_dates(), span, Span(5 - span.end, 35 - span.end))
  }

  (summary.total_booked(dates, leads, days).estimate - true_total(table, dates, leads, days)).abs()
}

test "the last few nights and lead times are estimated about as well as the others" (seed: u16) {
  set_time_limit(120s)
  var rng = random.new(seed)
  (dates, leads) = (rng.between(40, 300), rng.between(40, 100))
  table = Table { dates, leads, counts: plain.make_counts(dates, leads, :late, seed) }
  marked = [0, dates - 3, dates - 1][..rng.below(4)].sorted()
  spare = rng.below(1 << rng.below(11))
  summary = build_with_spare(table, spare, marked)

  ordinary_end = dates - Int(marked.has(dates - 1))
  few = rng.between(1, 4)
  for asking in Asking.all {
    size = if asking is :all_dates | :months_pickup { leads } else { ordinary_end }
    errors = List.filled_by(size - few + 1, at => asking.error(summary, table, Span(at, at + few)))
    worst = errors[size / 4..size - few].max() else panic("there are others")
    expect errors[size - few] <= (if few == 1 { 3 } else { 5 }) * max(worst, 1)
  }
}

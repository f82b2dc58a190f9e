import random
import ./src/plain { Pattern, Sample }
import ./support/examples { dates_from, filled }
import ./support/spans { any_span }
import ./support/tables { build_with_spare, least_budget, true_total }

// Checks the rules on one rectangle, against a total that's counted cell by cell.
fn check_rectangle(summary: Synopsis, table: Table, dates: Span, leads: Span) {
  truth = true_total(table, dates, leads)
  total = summary.total(dates, leads)
  expect 0 <= total.low <= truth <= total.high
  if dates == summary.all_dates() and leads == summary.all_leads() {
    expect total == exactly(truth)
  }
}

test "every rectangle of a small table keeps the rules" (
  sample: Sample,
  picks: List<u8>,
  spare: u8,
) {
  marked = dates_from(picks, sample)
  table = filled(sample).table()
  budget = least_budget(table, marked) + spare
  summary = build(table, budget, marked)
  expect summary.byte_size() <= budget

  for dates in plain.spans(sample.dates) + [Span(0, 0)] {
    for leads in plain.spans(sample.leads) + [Span(sample.leads, sample.leads)] {
      check_rectangle(summary, table, dates, leads)
    }
  }
}

test "larger and thinner tables keep the rules" {
  (dates, leads) = each((1, 300), (300, 1), (65, 33), (64, 32), (100, 21))
  counts = plain.make_counts(dates, leads, each(Pattern.all), 1)
  table = Table { dates, leads, counts }
  marked = [dates / 2, 0, dates - 1][..each(0, 3)].sorted()
  var rng = random.new(2)
  for spare in [0, 100, 500, 2000] {
    budget = least_budget(table, marked) + spare
    summary = build(table, budget, marked)
    expect summary.byte_size() <= budget
    check_rectangle(summary, table, Span(0, dates), Span(0, leads))
    for _ in 0..200 {
      check_rectangle(summary, table, any_span(edit rng, dates), any_span(edit rng, leads))
    }
  }
}

test "with room for every term, every count is exact" (sample: Sample) {
  table = filled(sample).table()
  summary = build(table, Int.max_value())
  expect summary.byte_size() < 2000
  for at, count in table.counts {
    (date, lead) = (at / sample.leads, at % sample.leads)
    expect summary.total(Span(date, date + 1), Span(lead, lead + 1)) == exactly(count)
  }
}

test "events keep exact counts in the smallest budget" (sample: Sample, picks: List<u8>) {
  marked = dates_from(picks, sample)
  table = filled(sample).table()
  summary = build_with_spare(table, 0, marked)
  expect summary.event_dates() == Set.of(marked).keys().sorted()

  for dates in plain.spans(sample.dates) {
    if any date in dates.start..dates.end { not marked.has(date) } { continue }
    for leads in plain.spans(sample.leads) {
      expect summary.total(dates, leads) == exactly(true_total(table, dates, leads))
    }
  }
}

test "a rectangle that's backward or outside the table is refused" {
  counts: List<u32> = [1, 2, 3, 4, 5, 6]
  summary = build(Table { dates: 3, leads: 2, counts }, 999)
  expect summary.total(Span(0, 4), Span(0, 2)) fails :dates(_)
  expect summary.total(Span(-1, 1), Span(0, 2)) fails :dates(_)
  expect summary.total(Span(2, 1), Span(0, 2)) fails :dates(_)
  expect summary.total(Span(0, 3), Span(0, 3)) fails :leads(_)
}

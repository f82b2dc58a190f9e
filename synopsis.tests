import random
import ./src/plain { Pattern, Sample }
import ./support/checks { check_against_model }
import ./support/examples { dates_from, exported_on, filled }
import ./support/tables { fullest_night, least_budget }

test "small tables agree with the plain model" (sample: Sample, picks: List<u8>, budget: u16) {
  table = filled(sample).table()
  check_against_model(table, budget % 700, dates_from(picks, sample), 50)
}

test "tables of any shape agree with the plain model" (pattern: Pattern, seed: u16) {
  var rng = random.new(seed)
  long = 1 + rng.below(1 << rng.between(4, 11))
  short = 1 + rng.below(min(6000 / long, 100))
  (dates, leads) = if rng.chance(0.5) { (long, short) } else { (short, long) }
  table = Table { dates, leads, counts: plain.make_counts(dates, leads, pattern, seed) }
  marked = List.filled_by(rng.below(4), _ => rng.below(dates))
  budget = least_budget(table, marked) + rng.below(1 << rng.between(6, 14))
  check_against_model(table, budget, marked, 200)
}

test "exported tables agree with the plain model" (pattern: Pattern, seed: u16) {
  var rng = random.new(seed)
  (dates, leads) = (rng.between(1, 70), rng.between(1, 30))
  finished = Table { dates, leads, counts: plain.make_counts(dates, leads, pattern, seed) }
  table = exported_on(rng.between(-leads, dates), finished).table()
  marked = List.filled_by(rng.below(4), _ => rng.below(dates))
  rooms = if rng.chance(0.5) { some(max(fullest_night(table), 1)) } else { none }
  budget = least_budget(table, marked, rooms) + rng.below(300)
  check_against_model(table, budget, marked, 100, rooms)
}

test "tables like a hotel's agree with the plain model" {
  set_time_limit(120s)
  (dates, leads) = each((400, 366), (130, 512), (40, 1000), (3000, 20))
  table = Table { dates, leads, counts: plain.make_counts(dates, leads, :late, 1) }
  check_against_model(table, each(2500, 16_000), [dates / 2, 3, dates - 1], 2000)
}

// With floats, this table's total came back as "about 85643119 (85643118 to 85643119)".
test "a long table with a few huge counts has an exact total, and agrees with the plain model" {
  var rng = random.new(1), counts = List.filled(40_001, u32(0))
  for _ in 0..30 { counts[rng.below(counts.size)] = 1 }
  for _ in 0..2 { counts[rng.below(counts.size)] = u32(rng.below(1 << 26)) }
  table = Table { dates: counts.size, leads: 1, counts }
  expect build(table, 400).total(Span(0, 40_001), Span(0, 1)) == exactly(85_643_119)
  check_against_model(table, 400, [], 200)
}

test "no call pays for the length of a table that has no cells" (
  length: Length,
  has_dates: Bool,
  picks: List<Length>,
) {
  (dates, leads) = if has_dates { (Int(length), 0) } else { (0, Int(length)) }
  marked = picks.map(pick => Int(pick)).filter(date => date < dates)

  // A test can't count its steps, but so many passes over a long side would go beyond its limit.
  for _ in 0..250 {
    built = build(Table { dates, leads, counts: [] }, Int.max_value(), marked)
    summary = from_bytes(built.to_bytes())
    expect summary == built
    expect (summary.all_dates(), summary.all_leads()) == (Span(0, dates), Span(0, leads))
    expect summary.event_dates() == Set.of(marked).keys().sorted()
    expect summary.total(Span(0, dates), Span(0, leads)) == exactly(0)
  }
}

test "a failure says what's wrong" {
  expect Refused.budget_too_small(412).text()
    == "the budget is too small: at least 412 bytes are needed"
  expect OutsideTable.leads(Span(9, 2)).text() == "9..2 isn't a span of the table's lead times"
  expect Unreadable.damaged.text() == "the saved synopsis is damaged"
}

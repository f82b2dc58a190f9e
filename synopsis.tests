import random
import ./older/saved { Saved }
import ./src/model
import ./src/plain { Pattern, Sample }
import ./support/examples {
  built_or_loaded, dates_from, exported_on, filled, one_to_twelve, uneven_table,
}
import ./support/spans { any_span }
import ./support/tables { build_with_spare, fullest_night, least_budget, rooms_to_try, true_total }

// Checks the rules in NOTES.md on one rectangle, against a total that's counted cell by cell.
fn check_rectangle(summary: Synopsis, table: Table, dates: Span, leads: Span) {
  truth = true_total(table, dates, leads)
  total = summary.total(dates, leads)
  expect 0 <= total.low <= truth <= total.high
  if dates == summary.all_dates() and leads == summary.all_leads() {
    expect total == exactly(truth)
  }
}

test "every rectangle of a small table keeps the rules" (
  sample: Sample,
  picks: List<u8>,
  spare: u8,
) {
  marked = dates_from(picks, sample)
  table = filled(sample).table()
  budget = least_budget(table, marked) + spare
  summary = build(table, budget, marked)
  expect summary.byte_size() <= budget

  for dates in plain.spans(sample.dates) + [Span(0, 0)] {
    for leads in plain.spans(sample.leads) + [Span(sample.leads, sample.leads)] {
      check_rectangle(summary, table, dates, leads)
    }
  }
}

test "larger and thinner tables keep the rules" {
  (dates, leads) = each((1, 300), (300, 1), (65, 33), (64, 32), (100, 21))
  counts = plain.make_counts(dates, leads, each(Pattern.all), 1)
  table = Table { dates, leads, counts }
  marked = [dates / 2, 0, dates - 1][..each(0, 3)].sorted()
  var rng = random.new(2)
  for spare in [0, 100, 500, 2000] {
    budget = least_budget(table, marked) + spare
    summary = build(table, budget, marked)
    expect summary.byte_size() <= budget
    check_rectangle(summary, table, Span(0, dates), Span(0, leads))
    for _ in 0..200 {
      check_rectangle(summary, table, any_span(edit rng, dates), any_span(edit rng, leads))
    }
  }
}

// Checks that the package saves what the plain model does, and answers as it does.
fn check_against_model(
  table: Table,
  budget: Int,
  marked: [Int],
  questions: Int,
  rooms: Int? = none,
) {
  expected = model.build(table.dates, table.leads, table.counts, budget, marked, rooms) else {
    expect build(table, budget, marked, rooms) fails :budget_too_small(_)
    return
  }

  summary = build(table, budget, marked, rooms)
  expect summary.byte_size() == expected.byte_size
  expect summary.to_bytes() == expected.saved
  expect from_bytes(expected.saved) == summary
  if table.counts.is_empty() { return }

  var rng = random.new(budget)
  for _ in 0..questions {
    (dates, leads) = (any_span(edit rng, table.dates), any_span(edit rng, table.leads))
    Total { low, estimate, high } = summary.total(dates, leads)
    expect (low, estimate, high)
      == expected.total((dates.start, dates.end), (leads.start, leads.end))
  }

  // The model looks at each of these questions' cells, so there are fewer of them.
  for _ in 0..30 {
    (dates, leads) = (any_span(edit rng, table.dates), any_span(edit rng, table.leads))
    first = rng.between(dates.start - leads.end, dates.end - leads.start)
    days = Span(first, rng.between(first, dates.end - leads.start))
    Total { low, estimate, high } = summary.total_booked(dates, leads, days)
    expect (low, estimate, high) == expected.total_booked(
      (dates.start, dates.end),
      (leads.start, leads.end),
      (days.start, days.end),
    )
  }
}

test "small tables agree with the plain model" (sample: Sample, picks: List<u8>, budget: u16) {
  table = filled(sample).table()
  check_against_model(table, budget % 700, dates_from(picks, sample), 50)
}

test "tables with rooms agree with the plain model" (sample: Sample, picks: List<u8>, budget: u16) {
  table = filled(sample).table()
  for rooms in rooms_to_try(table) {
    check_against_model(table, budget % 700, dates_from(picks, sample), 50, rooms)
  }
}

test "tables of any shape agree with the plain model" (pattern: Pattern, seed: u16) {
  var rng = random.new(seed)
  long = 1 + rng.below(1 << rng.between(4, 11))
  short = 1 + rng.below(min(6000 / long, 100))
  (dates, leads) = if rng.chance(0.5) { (long, short) } else { (short, long) }
  table = Table { dates, leads, counts: plain.make_counts(dates, leads, pattern, seed) }
  marked = List.filled_by(rng.below(4), _ => rng.below(dates))
  budget = least_budget(table, marked) + rng.below(1 << rng.between(6, 14))
  check_against_model(table, budget, marked, 200)
}

test "exported tables agree with the plain model" (pattern: Pattern, seed: u16) {
  var rng = random.new(seed)
  (dates, leads) = (rng.between(1, 70), rng.between(1, 30))
  finished = Table { dates, leads, counts: plain.make_counts(dates, leads, pattern, seed) }
  table = exported_on(rng.between(-leads, dates), finished).table()
  marked = List.filled_by(rng.below(4), _ => rng.below(dates))
  rooms = if rng.chance(0.5) { some(max(fullest_night(table), 1)) } else { none }
  budget = least_budget(table, marked, rooms) + rng.below(300)
  check_against_model(table, budget, marked, 100, rooms)
}

test "tables like a hotel's agree with the plain model" {
  set_time_limit(120s)
  (dates, leads) = each((400, 366), (130, 512), (40, 1000), (3000, 20))
  table = Table { dates, leads, counts: plain.make_counts(dates, leads, :late, 1) }
  check_against_model(table, each(2500, 16_000), [dates / 2, 3, dates - 1], 2000)
}

// With floats, this table's total came back as "about 85643119 (85643118 to 85643119)".
test "a long table with a few huge counts has an exact total, and agrees with the plain model" {
  var rng = random.new(1), counts = List.filled(40_001, u32(0))
  for _ in 0..30 { counts[rng.below(counts.size)] = 1 }
  for _ in 0..2 { counts[rng.below(counts.size)] = u32(rng.below(1 << 26)) }
  table = Table { dates: counts.size, leads: 1, counts }
  expect build(table, 400).total(Span(0, 40_001), Span(0, 1)) == exactly(85_643_119)
  check_against_model(table, 400, [], 200)
}

test "the longest tables that have no cells are built within a test's limit on steps" {
  (dates, leads) = each((max_cells, 0), (0, max_cells))
  summary = build(Table { dates, leads, counts: [] }, 1000)
  expect summary.total(Span(0, dates), Span(0, leads)) == exactly(0)
}

test "no call pays for the length of a table that has no cells" (
  length: Length,
  has_dates: Bool,
  picks: List<Length>,
) {
  (dates, leads) = if has_dates { (Int(length), 0) } else { (0, Int(length)) }
  marked = picks.map(pick => Int(pick)).filter(date => date < dates)

  // A test can't count its steps, but so many passes over a long side would go beyond its limit.
  for _ in 0..250 {
    built = build(Table { dates, leads, counts: [] }, Int.max_value(), marked)
    summary = from_bytes(built.to_bytes())
    expect summary == built
    expect (summary.all_dates(), summary.all_leads()) == (Span(0, dates), Span(0, leads))
    expect summary.event_dates() == Set.of(marked).keys().sorted()
    expect summary.total(Span(0, dates), Span(0, leads)) == exactly(0)
  }
}

test "with room for every term, every count is exact" (sample: Sample) {
  table = filled(sample).table()
  summary = build(table, Int.max_value())
  expect summary.byte_size() < 2000
  for at, count in table.counts {
    (date, lead) = (at / sample.leads, at % sample.leads)
    expect summary.total(Span(date, date + 1), Span(lead, lead + 1)) == exactly(count)
  }
}

test "a refusal names the smallest budget that works" (sample: Sample, picks: List<u8>) {
  marked = dates_from(picks, sample)
  table = filled(sample).table()
  needed = least_budget(table, marked)
  expect build(table, needed, marked).byte_size() == needed
  expect build(table, needed - 1, marked) fails :budget_too_small(_)
  expect build(table, Int.min_value()) fails :budget_too_small(_)
}

test "events keep exact counts in the smallest budget" (sample: Sample, picks: List<u8>) {
  marked = dates_from(picks, sample)
  table = filled(sample).table()
  summary = build_with_spare(table, 0, marked)
  expect summary.event_dates() == Set.of(marked).keys().sorted()

  for dates in plain.spans(sample.dates) {
    if any date in dates.start..dates.end { not marked.has(date) } { continue }
    for leads in plain.spans(sample.leads) {
      expect summary.total(dates, leads) == exactly(true_total(table, dates, leads))
    }
  }
}

test "a budget that can't hold the events is refused" {
  counts = plain.make_counts(20, 200, :noisy, 1)
  table = Table { dates: 20, leads: 200, counts }
  expect build(table, 400, [3]).total(Span(3, 4), Span(7, 8)) == exactly(counts[607])
  expect build(table, 400, [3, 4, 5, 6]) fails :budget_too_small(_)
}

test "an event outside the table is refused" {
  counts: List<u32> = [1, 2, 3, 4]
  expect build(Table { dates: 2, leads: 2, counts }, 999, [0, 2]) fails :no_such_date(2)
  expect build(Table { dates: 2, leads: 2, counts }, 999, [-1]) fails :no_such_date(-1)
}

test "rooms below 1 are refused, after the table and the events, and before the budget" {
  expect build(uneven_table(), each(0, 999), rooms: 0) fails :too_few_rooms(0)
  expect build(uneven_table(), 0, rooms: -3) fails :too_few_rooms(-3)
  expect build(uneven_table(), 0, rooms: 1) fails :budget_too_small(_)
  expect build(uneven_table(), 0, [64], each(0, -3)) fails :no_such_date(64)
  expect build(Table { ..uneven_table(), dates: 63 }, 0, rooms: 0) fails :wrong_shape
  expect Refused.too_few_rooms(-3).text() == "a hotel can't have -3 rooms: it needs at least 1"
}

test "rooms take 16 bytes of the budget, and are saved" (
  sample: Sample,
  picks: List<u8>,
  spare: u8,
  rooms: Rooms,
) {
  marked = dates_from(picks, sample)
  table = filled(sample).table()
  needed = least_budget(table, marked, rooms)
  expect needed == least_budget(table, marked) + 16
  expect build(table, needed, marked, rooms).byte_size() == needed
  expect build(table, needed - 1, marked, rooms) fails :budget_too_small(_)

  summary = build(table, needed + spare, marked, rooms)
  expect summary.to_bytes().size <= summary.byte_size() <= needed + spare
  loaded = from_bytes(summary.to_bytes())
  expect loaded == summary and loaded.rooms() == rooms
}

test "a night's high is at most the rooms, and the whole table stays exact" {
  budget = least_budget(uneven_table(), [], 50)
  summary = build(uneven_table(), budget, rooms: 50)
  expect budget <= 172 and summary.rooms() == 50
  expect summary.total(Span(10, 11), Span(0, 8)).text() == "about 39 (21 to 50)"
  window = summary.total(Span(10, 11), Span(2, 5))
  expect window.low <= 17 <= window.high <= 50
  expect summary.total(Span(0, 64), Span(0, 8)) == exactly(2563)
}

test "with rooms, events stay exact, and a loaded synopsis gives the same answers" {
  summary = build_with_spare(uneven_table(), 0, [20, 21], 50)
  expect summary.total(Span(20, 22), Span(0, 8)) == exactly(77)
  night = summary.total(Span(10, 11), Span(0, 8))
  expect night.low <= 39 <= night.high <= 50

  loaded = from_bytes(summary.to_bytes())
  expect loaded.rooms() == 50 and loaded.byte_size() == summary.byte_size()
  for dates in plain.spans(64) {
    for leads in plain.spans(8) {
      expect loaded.total(dates, leads) == summary.total(dates, leads)
    }
  }
}

test "an overbooked night stays within its bounds, which rise only to the fullest night" {
  built = build(uneven_table(), 172, rooms: 40)
  for summary in [built, from_bytes(built.to_bytes())] {
    expect summary.rooms() == 40
    expect summary.total(Span(6, 7), Span(0, 8)).high == 46         // That's just what it has.
    expect summary.total(Span(0, 64), Span(0, 8)) == exactly(2563)  // Over 40 times 64.
  }
}

test "an overbooked event is exact, and raises no other night's high" {
  var counts = copy uneven_table().counts
  counts[20 * 8] += 100
  table = Table { ..uneven_table(), counts }
  summary = build_with_spare(table, 0, [20], 50)
  expect summary.total(Span(20, 21), Span(0, 8)) == exactly(138)
  expect summary.total(Span(10, 11), Span(0, 8)).high == 50
  expect summary.total(Span(20, 22), Span(0, 8)).high <= 138 + 50
}

test "a hotel may have the greatest whole number of rooms" {
  built = build(uneven_table(), 10_000, rooms: Int.max_value())
  for summary in [built, from_bytes(built.to_bytes())] {
    expect summary.rooms() == Int.max_value()
    expect summary.total(Span(8, 11), Span(0, 8)) == exactly(114)
  }
}

test "a table of an impossible shape is refused" {
  counts: List<u32> = [1, 2, 3, 4]
  expect build(Table { dates: 3, leads: 2, counts }, 999) fails :wrong_shape
  expect build(Table { dates: -2, leads: -2, counts }, 999) fails :wrong_shape
  expect build(Table { dates: 1 << 15, leads: 1 << 14, counts }, 999) fails :too_many_cells
  expect build(Table { dates: Int.max_value(), leads: 2, counts }, 999) fails :too_many_cells
}

test "a rectangle that's backward or outside the table is refused" {
  counts: List<u32> = [1, 2, 3, 4, 5, 6]
  summary = build(Table { dates: 3, leads: 2, counts }, 999)
  expect summary.total(Span(0, 4), Span(0, 2)) fails :dates(_)
  expect summary.total(Span(-1, 1), Span(0, 2)) fails :dates(_)
  expect summary.total(Span(2, 1), Span(0, 2)) fails :dates(_)
  expect summary.total(Span(0, 3), Span(0, 3)) fails :leads(_)
}

test "a total says whether it's exact" {
  expect "{exactly(5)}" == "exactly 5"
  expect Total { low: 3, estimate: 5, high: 8 }.text() == "about 5 (3 to 8)"
  expect Total { low: 0, estimate: 0, high: 8 }.text() == "about 0 (0 to 8)"
  expect Total { low: 3, estimate: 8, high: 8 }.text() == "about 8 (3 to 8)"
}

test "a saved synopsis fits the budget, and reads back the same" (
  sample: Sample,
  picks: List<u8>,
  spare: u8,
) {
  marked = dates_from(picks, sample)
  table = filled(sample).table()
  budget = least_budget(table, marked) + spare
  summary = build(table, budget, marked)
  expect summary.to_bytes().size <= budget
  expect from_bytes(summary.to_bytes()) == summary
}

test "limits of every scale are saved" {
  // Runs of 300 full dates and 300 empty ones are too many for the fewest terms to follow.
  count = u32.max_value() >> each(0..32)
  counts = List.filled_by(30_000, date => u32(date / 300 % 2) * count)
  table = Table { dates: counts.size, leads: 1, counts }
  summary = build_with_spare(table, 0)
  total = summary.total(Span(0, 15_000), Span(0, 1))
  expect total.high - total.estimate > 128 * Int(count)
  expect from_bytes(summary.to_bytes()) == summary
}

test "more than 65,535 events, stripes or terms of the spine are saved" {
  set_time_limit(120s)
  (dates, leads, event_count, budget) =
    each((70_001, 2, 70_000, 2_000_000), (70_000, 16, 0, 4_000_000), (1, 150_000, 0, 2_000_000))
  table = Table { dates, leads, counts: plain.make_counts(dates, leads, :extreme, 1) }
  summary = build(table, budget, List.filled_by(event_count, date => date))
  expect from_bytes(summary.to_bytes()) == summary
}

// One that has every term, one that has limits on its diagonals, or one in an older format. The
// first two may have rooms.
fn saved_sample() -> List<u8> {
  if each(false, true) {
    return each(Saved.first_uneven_least, Saved.second_uneven_least).bytes()
  }

  (dates, spare) = each((6, 900), (20, 0))
  table = Table { dates, leads: 3, counts: plain.make_counts(dates, 3, :noisy, 1) }
  rooms = each(none, some(20))
  build_with_spare(table, spare, [1, 4], rooms).to_bytes()
}

fn with_checksum(body: [u8]) -> List<u8> { concat([body, crc.crc32(0, body).le_bytes()]) }

test "the format, worked by hand" {
  counts: List<u32> = [1, 0, 0, 3]
  header: List<u8> = ['H', 'B', 'S', '4', 1, 0, 0, 0, 2, 0, 0, 0, 1, 0, 0, 0, 0, 0, 0, 0]
  event: List<u8> = [1, 0, 0, 0, 1, 0, 0, 0, 0, 1, 0, 0, 0, 0b1000_1]

  // All four terms are 1, and take two bits each. Only the first has a child that needs a bit.
  groups: List<u8> = [2, 0, 0, 0, 1, 0, 0, 0, 0b10, 0, 0, 0, 0, 0, 0, 0, 2]
  values: List<u8> = [0b01_01_01_01, 0, 0, 0, 0, 0, 0, 0]
  zones: List<u8> = [1, 0, 0, 0, 0, 0, 0, 0, 0]
  no_diagonals: List<u8> = [0, 0, 0, 0, 0]
  last_day_0: List<u8> = [0, 0, 0, 0x10]
  saved = build(Table { dates: 2, leads: 2, counts }, 999, [1]).to_bytes()
  expect saved
    == with_checksum(header + event + groups + values + zones + no_diagonals + last_day_0)
}

test "bytes that are changed, cut short or added to are refused" {
  saved = saved_sample()
  expect from_bytes("HBS5") fails :unknown_format
  expect from_bytes(saved + [0]) fails :damaged
  expect from_bytes(with_checksum(saved)) fails :damaged
  for at in signature.size + 1..saved.size {
    var changed = copy saved
    changed[at] ^= 1
    expect from_bytes(changed) fails :damaged
    expect from_bytes(saved[..at]) fails :damaged
  }
}

test "a forgery with a good checksum is refused, or answers without a panic" {
  saved = saved_sample()
  byte = u8(each(0, 1, 3, 16, 32, 56, 255))
  for at in 0..saved.size - 4 {
    var forged = copy saved[..saved.size - 4]
    forged[at] = byte
    summary = from_bytes(with_checksum(forged)) catch _ { continue }
    var rng = random.new(at)
    for _ in 0..30 {
      dates = any_span(edit rng, summary.all_dates().end)
      leads = any_span(edit rng, summary.all_leads().end)
      expect summary.total(dates, leads).low >= 0
      expect summary.total_booked(dates, leads, Span(dates.start - 1, dates.start + 2)).low >= 0
      expect summary.pace(dates, leads, [0, 2, 3]).all(point => 0 <= point.low <= point.high)
    }
  }
}

test "a failure says what's wrong" {
  expect Refused.budget_too_small(412).text()
    == "the budget is too small: at least 412 bytes are needed"
  expect OutsideTable.leads(Span(9, 2)).text() == "9..2 isn't a span of the table's lead times"
  expect Unreadable.damaged.text() == "the saved synopsis is damaged"
}

test "if every date is an event, the night's limit is the rooms, and limits nothing" {
  summary = built_or_loaded(build_with_spare(one_to_twelve(), 0, [0, 1, 2, 3], 5))
  expect summary.night_limit() == 5
  expect summary.total(Span(3, 4), Span(0, 3)) == exactly(33)
  expect summary.total_booked(Span(0, 4), Span(0, 3), Span(0, 2)) == exactly(39)
}

test "another format's digit is damage, and any other digit is an unknown format" {
  var body = build_with_spare(uneven_table(), 0, rooms: each(none, some(50))).to_bytes()
  body.truncate(body.size - 4)
  for digit in "123".bytes {
    body[signature.size] = digit
    expect from_bytes(with_checksum(body)) fails :damaged
  }

  for digit in "05".bytes {
    body[signature.size] = digit
    expect from_bytes(with_checksum(body)) fails :unknown_format
  }
}

test "bytes that end early are only called damaged once they've named a format" {
  expect from_bytes("") fails :unknown_format
  expect from_bytes("HBS") fails :unknown_format
  expect from_bytes("HBS4") fails :damaged
  expect Unreadable.unknown_format.text()
    == "these bytes aren't a synopsis that this version can read"
}

// Why a build with no budget and no rooms is refused.
fn first_refusal(table: Table, marked: [Int]) -> Text {
  _ = build(table, 0, marked, 0) catch refusal { return refusal.text() }
  panic("nothing fits in no bytes")
}

test "a build with several faults is refused for the first" {
  expect first_refusal(Table { dates: -1, leads: Int.max_value(), counts: [] }, [9])
    == "the table doesn't have one count for each date and lead time"
  expect first_refusal(Table { dates: 268_435_457, leads: 0, counts: [] }, [9])
    == "the table has more than 268435456 cells, dates or lead times"
  expect first_refusal(one_to_twelve(), [1, 9, -1]) == "the event on date 9 is outside the table"
}

import random
import ./demo/hotel
import ./src/plain { Pattern, Sample }
import ./support/checks { Question, any_question, check_against_model, check_pace, check_question }
import ./support/examples {
  built_or_loaded, dates_from, filled, one_to_twelve, sold_out_table, uneven_table,
}
import ./support/tables {
  any_day, build_with_spare, fullest_night, least_budget, rooms_to_try, true_total,
}

test "rooms below 1 are refused, after the table and the events, and before the budget" {
  expect build(uneven_table(), each(0, 999), rooms: 0) fails :too_few_rooms(0)
  expect build(uneven_table(), 0, rooms: -3) fails :too_few_rooms(-3)
  expect build(uneven_table(), 0, rooms: 1) fails :budget_too_small(_)
  expect build(uneven_table(), 0, [64], each(0, -3)) fails :no_such_date(64)
  expect build(Table { ..uneven_table(), dates: 63 }, 0, rooms: 0) fails :wrong_shape
  expect Refused.too_few_rooms(-3).text() == "a hotel can't have -3 rooms: it needs at least 1"
}

test "rooms take 16 bytes of the budget, and are saved" (
  sample: Sample,
  picks: List<u8>,
  spare: u8,
  rooms: Rooms,
) {
  marked = dates_from(picks, sample)
  table = filled(sample).table()
  needed = least_budget(table, marked, rooms)
  expect needed == least_budget(table, marked) + 16
  expect build(table, needed, marked, rooms).byte_size() == needed
  expect build(table, needed - 1, marked, rooms) fails :budget_too_small(_)

  summary = build(table, needed + spare, marked, rooms)
  expect summary.to_bytes().size <= summary.byte_size() <= needed + spare
  loaded = from_bytes(summary.to_bytes())
  expect loaded == summary and loaded.rooms() == rooms
}

test "a hotel may have the greatest whole number of rooms" {
  built = build(uneven_table(), 10_000, rooms: Int.max_value())
  for summary in [built, from_bytes(built.to_bytes())] {
    expect summary.rooms() == Int.max_value()
    expect summary.total(Span(8, 11), Span(0, 8)) == exactly(114)
  }
}

test "a night's high is at most the rooms, and the whole table stays exact" {
  budget = least_budget(uneven_table(), [], 50)
  summary = build(uneven_table(), budget, rooms: 50)
  expect budget <= 172 and summary.rooms() == 50
  expect summary.total(Span(10, 11), Span(0, 8)).text() == "about 39 (21 to 50)"
  window = summary.total(Span(10, 11), Span(2, 5))
  expect window.low <= 17 <= window.high <= 50
  expect summary.total(Span(0, 64), Span(0, 8)) == exactly(2563)
}

test "with rooms, events stay exact, and a loaded synopsis gives the same answers" {
  summary = build_with_spare(uneven_table(), 0, [20, 21], 50)
  expect summary.total(Span(20, 22), Span(0, 8)) == exactly(77)
  night = summary.total(Span(10, 11), Span(0, 8))
  expect night.low <= 39 <= night.high <= 50

  loaded = from_bytes(summary.to_bytes())
  expect loaded.rooms() == 50 and loaded.byte_size() == summary.byte_size()
  for dates in plain.spans(64) {
    for leads in plain.spans(8) {
      expect loaded.total(dates, leads) == summary.total(dates, leads)
    }
  }
}

// A hotel of 20 rooms that's full every night.
fn each_sold_out() -> Synopsis {
  built_or_loaded(build_with_spare(sold_out_table(), 0, rooms: 20))
}

test "the rooms count only for nights that have a cell in the total" {
  summary = each_sold_out()
  expect summary.total(Span(10, 11), Span(2, 5)).high == 20
  two_nights = summary.total_booked(Span(0, 64), Span(3, 4), Span(7, 9))
  expect two_nights.low <= 20 <= two_nights.high <= 40
  empty_night = summary.total_booked(Span(0, 64), Span(3, 4), Span(7, 8))
  expect empty_night.low == 0 and empty_night.high <= 20
}

test "each point of a pace is limited by its own nights" {
  points = each_sold_out().pace(Span(8, 16), Span(0, 8), [1, 2, 3, 4, 16])
  for at, most in [0, 20, 40, 60] { expect points[at].low == 0 and points[at].high <= most }
  expect points[4].high == 160
}

test "an estimate that would be above the high comes down to it, and nothing else changes" {
  var lowered = 0
  always_full = List.filled_by(50 * 7, at => u32(if at % 7 == at / 7 / 3 % 7 { 20 } else { 0 }))
  for counts in Pattern.all.map(pattern => plain.make_counts(50, 7, pattern, 1)) + [always_full] {
    table = Table { dates: 50, leads: 7, counts }
    rooms = max(fullest_night(table), 1)
    (summary, no_rooms) = (build_with_spare(table, 0, [], rooms), build_with_spare(table, 0, []))
    for date in 0..50 {
      for leads in plain.spans(7) {
        Total { low, estimate, high } = no_rooms.total(Span(date, date + 1), leads)
        expect summary.total(Span(date, date + 1), leads)
          == Total { low, estimate: min(estimate, rooms), high: min(high, rooms) }
        lowered += Int(estimate > rooms)
      }
    }
  }

  expect lowered > 0
}

test "an overbooked night stays within its bounds, which rise only to the fullest night" {
  built = build(uneven_table(), 172, rooms: 40)
  for summary in [built, from_bytes(built.to_bytes())] {
    expect summary.rooms() == 40
    expect summary.total(Span(6, 7), Span(0, 8)).high == 46         // That's just what it has.
    expect summary.total(Span(0, 64), Span(0, 8)) == exactly(2563)  // Over 40 times 64.
  }
}

test "an overbooked event is exact, and raises no other night's high" {
  var counts = copy uneven_table().counts
  counts[20 * 8] += 100
  table = Table { ..uneven_table(), counts }
  summary = build_with_spare(table, 0, [20], 50)
  expect summary.total(Span(20, 21), Span(0, 8)) == exactly(138)
  expect summary.total(Span(10, 11), Span(0, 8)).high == 50
  expect summary.total(Span(20, 22), Span(0, 8)).high <= 138 + 50
}

test "if every date is an event, the night's limit is the rooms, and limits nothing" {
  summary = built_or_loaded(build_with_spare(one_to_twelve(), 0, [0, 1, 2, 3], 5))
  expect summary.night_limit() == 5
  expect summary.total(Span(3, 4), Span(0, 3)) == exactly(33)
  expect summary.total_booked(Span(0, 4), Span(0, 3), Span(0, 2)) == exactly(39)
}

test "small tables keep every rule with any rooms, even too few" (
  sample: Sample,
  picks: List<u8>,
  spare: u8,
) {
  table = filled(sample).table()
  marked = dates_from(picks, sample)
  var rng = random.new(sample.seed)
  fullest = fullest_night(table, left_out: marked)
  for rooms in rooms_to_try(table) {
    summary = build_with_spare(table, spare, marked, rooms)
    (complete, per_night) = (build(table, 10_000, marked, rooms), max(rooms, fullest))
    expect summary.night_limit() == per_night
    for _ in 0..20 {
      question = any_question(edit rng, summary)
      Question { dates, leads, days } = question
      for asked in [question, Question { dates, leads, days: any_day }] {
        check_question(summary, table, asked)
        expect summary.total_booked(dates, leads, asked.days).high
          <= asked.most(table, marked, per_night)
        expect complete.total_booked(dates, leads, asked.days) == exactly(asked.truth(table))
      }

      pace_days = [days.start, days.end]
      check_pace(summary, table, dates, leads, pace_days)
      for at, point in summary.pace(dates, leads, pace_days) {
        earlier = Question { dates, leads, days: Span(any_day.start, pace_days[at]) }
        expect point.high <= earlier.most(table, marked, per_night)
      }
    }
  }
}

test "tables with rooms agree with the plain model" (sample: Sample, picks: List<u8>, budget: u16) {
  table = filled(sample).table()
  for rooms in rooms_to_try(table) {
    check_against_model(table, budget % 700, dates_from(picks, sample), 50, rooms)
  }
}

test "with 300 rooms, no night's high is above 300, even in 4,000 bytes" {
  table = Table { dates: 1825, leads: hotel.leads, counts: hotel.bookings(1825, 1) }
  summary = build(table, 4_000, hotel.festivals(1825), rooms: 300)
  for date in 0..table.dates {
    for leads in [summary.all_leads(), Span(7, 30)] {
      night = Span(date, date + 1)
      total = summary.total(night, leads)
      expect total.low <= true_total(table, night, leads) <= total.high <= 300
    }
  }

  night = summary.total(Span(215, 216), summary.all_leads())
  expect night.low <= 237 <= night.high
}

test "a synopsis says the limit that it uses for an ordinary night" {
  (rooms, more_events, group, limit) = each<(Int?, List<Int>, u32, Int?)>(
    (250, [], 0, 253),
    (250, [522], 0, 250),  // The event on date 1296 has 264.
    (300, [], 0, 300),
    (300, [], 400, 492),
    (none, [], 0, none),
  )
  var counts = hotel.bookings(1825, 1)
  counts[1000 * hotel.leads + 30] += group
  table = Table { dates: 1825, leads: hotel.leads, counts }
  built = build(table, 4_000, hotel.festivals(1825) + more_events, rooms)
  for summary in [built, from_bytes(built.to_bytes())] {
    expect summary.rooms() == rooms and summary.night_limit() == limit
  }
}

import random
import ./older/saved { Saved }
import ./src/plain { Pattern, Sample }
import ./support/checks { Question, any_question, check_pace, check_question }
import ./support/examples {
  built_or_loaded, dates_from, exported_on, filled, one_to_twelve, uneven_table,
}
import ./support/spans { span_between }
import ./support/tables { any_day, build_with_spare, fullest_night }

// A new build or an old one, either as it is or once it has been saved and loaded.
fn each_version(take built: Synopsis, saved: Saved) -> Synopsis {
  built_or_loaded(if each(true, false) { built } else { from_bytes(saved.bytes()) })
}

fn each_one_to_twelve() -> Synopsis {
  each_version(build(one_to_twelve(), 10_000), Saved.first_one_to_twelve)
}

fn each_uneven() -> Synopsis {
  built = build_with_spare(uneven_table(), 0, [20, 21])
  each_version(built, Saved.first_uneven_least)
}

test "totals by booking day, worked by hand" {
  summary = each_one_to_twelve()
  expect summary.total_booked(Span(0, 4), Span(0, 3), Span(-2, 0)) == exactly(11)
  expect summary.total_booked(Span(0, 4), Span(0, 3), Span(0, 2)) == exactly(39)
  expect summary.total_booked(Span(1, 4), Span(1, 3), Span(0, 2)) == exactly(34)
}

test "backward booking days are refused, after the dates and the lead times" {
  (summary, days) = (each_one_to_twelve(), Span(2, 1))
  expect summary.total_booked(
    Span(0, each(0, 4)),
    Span(0, 3),
    days,
  ) fails BackwardDays.booking_days(Span { start: 2, end: 1 })
  expect summary.total_booked(Span(0, 5), Span(0, each(3, 4)), days) fails OutsideTable.dates(Span {
    start: 0,
    end: 5,
  })

  expect summary.total_booked(Span(0, 4), Span(0, 4), days) fails OutsideTable.leads(_)
  expect BackwardDays.booking_days(days).text() == "2..1 is a backward span of booking days"
}

test "booking days that cut nothing give the rectangle, and those that leave nothing give 0" {
  summary = each_uneven()
  expect summary.total_booked(Span(0, 64), Span(0, 8), any_day) == exactly(2563)
  expect summary.total_booked(Span(8, 16), Span(2, 5), Span(4, 14))
    == summary.total(Span(8, 16), Span(2, 5))

  (first, last) = (Span(any_day.start, any_day.start + 1), Span(any_day.end - 1, any_day.end))
  for days in [Span(64, 100), Span(-50, -7), Span(5, 5), first, last] {
    expect summary.total_booked(Span(0, 64), Span(0, 8), days) == exactly(0)
  }
}

test "cells that are all on events are exact, even among ordinary dates" {
  summary = each_uneven()
  expect summary.total_booked(Span(20, 64), Span(0, 2), Span(0, 21)) == exactly(15)
  expect summary.total_booked(Span(0, 64), Span(3, 4), Span(17, 19)) == exactly(8)
}

test "small tables keep the rules by booking day" (sample: Sample, picks: List<u8>, spare: u8) {
  table = filled(sample).table()
  marked = dates_from(picks, sample)
  (summary, complete) = (build_with_spare(table, spare, marked), build(table, 10_000, marked))
  var rng = random.new(sample.seed)
  for _ in 0..200 {
    question = any_question(edit rng, summary)
    check_question(summary, table, question)
    expect complete.total_booked(question.dates, question.leads, question.days)
      == exactly(question.truth(table))
  }
}

test "larger and thinner tables keep the rules by booking day" {
  (dates, leads) = each((2, 300), (300, 1), (300, 2), (65, 33), (40, 64))
  table = Table { dates, leads, counts: plain.make_counts(dates, leads, each(Pattern.all), 1) }
  summary = build_with_spare(table, each(0, 900), [dates / 2, 0, dates - 1][..each(0, 1, 3)])
  var rng = random.new(dates)
  for _ in 0..50 {
    check_question(summary, table, any_question(edit rng, summary))
  }
}

test "bytes in the first format keep the rules by booking day" {
  summary = from_bytes(each(Saved.first_uneven_least, Saved.first_uneven_350).bytes())
  table = uneven_table()
  var rng = random.new(1)
  for _ in 0..5000 {
    check_question(summary, table, any_question(edit rng, summary))
  }
}

test "nights that are all cut have bounds no wider than their own, added up" {
  summary = each_uneven()
  var rng = random.new(1)
  for _ in 0..500 {
    (dates, day) = (span_between(edit rng, 0, 64), rng.between(-8, 64))
    days = Span(day, day + rng.below(8))
    var low = 0, high = 0
    for date in dates.start..dates.end {
      leads = Span((date - days.end + 1).clamp(0, 8), (date - day + 1).clamp(0, 8))
      night = summary.total(Span(date, date + 1), leads)
      (low, high) = (low + night.low, high + night.high)
    }

    total = summary.total_booked(dates, Span(0, 8), days)
    expect low <= total.low and total.high <= high
  }
}

test "no question pays for the dates that are wholly counted or left out" {
  counts = List.filled(3 << 17, u32(1))
  summary = build(Table { dates: 1 << 17, leads: 3, counts }, 1000)

  // A test can't count its steps, but so many passes over the dates would go beyond its limit.
  for day in 30_000..50_000 {
    expect summary.total_booked(summary.all_dates(), Span(0, 3), Span(day, day + 50_000))
      == exactly(150_000)
  }
}

test "a pace, worked by hand" {
  summary = each_one_to_twelve()
  expect summary.pace(Span(2, 4), Span(0, 3), [0, 1, 2, 2, 3, 4, 99])
    == [0, 9, 29, 29, 47, 57, 57].map(exactly)
  expect summary.pace(Span(2, 4), Span(0, 3), [any_day.start, any_day.end]) == [0, 57].map(exactly)
  expect summary.pace(Span(2, 4), Span(0, 3), []) == []
}

test "a pace that goes back is refused, after the dates and the lead times" {
  summary = each_one_to_twelve()
  expect summary.pace(Span(0, each(0, 4)), Span(0, 3), [1, 3, 2]) fails BackwardDays.pace_days(3, 2)
  days = [1, 3, 2][..each(0, 3)]
  expect summary.pace(Span(2, 4), Span(0, 4), days) fails OutsideTable.leads(_)
  expect summary.pace(Span(2, 5), Span(0, 4), days) fails OutsideTable.dates(_)
  expect BackwardDays.pace_days(3, 2).text() == "a pace can't go back from day 3 to day 2"
}

test "a pace through some events begins at 0, and never falls" {
  (summary, days) = (each_uneven(), List.filled_by(24, at => 9 + at))
  check_pace(summary, uneven_table(), Span(16, 32), Span(0, 8), days)
  points = summary.pace(Span(16, 32), Span(0, 8), days)
  expect points[0] == exactly(0)
  for (day, truth) in [(16, 131), (24, 448), (32, 631)] {
    expect points[day - 9].low <= truth <= points[day - 9].high
  }
}

test "every pace of a small table keeps the rules" (sample: Sample, picks: List<u8>, spare: u8) {
  table = filled(sample).table()
  marked = dates_from(picks, sample)
  summary = build_with_spare(table, spare, marked)
  var rng = random.new(sample.seed)
  for _ in 0..30 {
    Question { dates, leads, days } = any_question(edit rng, summary)
    asked = List.filled_by(rng.below(16), _ => rng.between(days.start, days.end)).sorted()
    check_pace(summary, table, dates, leads, asked)
  }
}

test "an exported table is exact on both sides of its last booking day, which an event can move" {
  var exported = exported_on(40, uneven_table())
  (dates, leads) = (Span(0, 64), Span(0, 8))
  summary = build_with_spare(exported.table(), 0, [])
  expect summary.total_booked(dates, leads, Span(40, any_day.end)) == exactly(0)
  expect summary.total_booked(dates, leads, Span(any_day.start, 40)) == exactly(1748)

  exported.counts[50 * 8 + 2] = 5
  with_event = build_with_spare(exported.table(), 0, [50])
  last_day = with_event.total_booked(dates, leads, Span(48, 49))
  expect last_day.low <= 5 <= last_day.high
  expect with_event.total_booked(dates, leads, Span(49, any_day.end)) == exactly(0)
  expect with_event.total_booked(dates, leads, Span(any_day.start, 49)) == exactly(1753)
}

test "a table that's exported on any day keeps every rule, and has nothing after its last booking" (
  sample: Sample,
  picks: List<u8>,
  spare: u8,
) {
  var rng = random.new(sample.seed)
  today = rng.between(-sample.leads, sample.dates)
  table = exported_on(today, filled(sample).table()).table()
  marked = dates_from(picks, sample)
  last = plain.last_booking_day(table.counts, table.leads) else -99
  fullest = max(fullest_night(table), 1)
  for rooms in [none, some(fullest)] {
    summary = build_with_spare(table, spare / 4, marked, rooms)
    expect from_bytes(summary.to_bytes()) == summary
    for _ in 0..50 {
      question = any_question(edit rng, summary)
      Question { dates, leads, days } = question
      for asked in [question, Question { dates, leads, days: any_day }] {
        check_question(summary, table, asked)
        total = summary.total_booked(dates, leads, asked.days)
        if rooms is not none { expect total.high <= asked.most(table, marked, fullest) }
        if asked.cells().all(((date, lead)) => date - lead > last) { expect total == exactly(0) }
        if asked.days.start <= last < asked.days.end {
          expect total == summary.total_booked(dates, leads, Span(asked.days.start, last + 1))
        }
      }

      pace_days = [last - 1, last, last + 1, last + 2, any_day.end]
      check_pace(summary, table, dates, leads, pace_days)
      points = summary.pace(dates, leads, pace_days)
      expect points[2] == points[3] == points[4]
    }
  }
}

test "a hotel whose pickup is steady shows no slowdown, whenever it's exported" (seed: u16) {
  set_time_limit(120s)
  var rng = random.new(seed)
  (dates, leads) = (rng.between(100, 200), rng.between(40, 64))
  finished = List.filled_by(dates * leads, _ => u32(rng.between(8, 12)))
  today = rng.between(20, dates - leads)
  table = exported_on(today, Table { dates, leads, counts: finished }).table()
  summary = build_with_spare(table, rng.between(100, 400), [])

  // Yesterday, the day before, last week and the week before.
  for (first, end, most_percent) in [(1, 0, 140), (2, 1, 140), (7, 0, 125), (14, 7, 125)] {
    days = Span(today - first, today - end)
    question = Question { dates: Span(today, today + 25), leads: Span(0, leads), days }
    (total, truth) =
      (summary.total_booked(question.dates, question.leads, days), question.truth(table))
    expect 75 * truth <= 100 * total.estimate <= most_percent * truth
  }
}

test "a table with no bookings gives exactly 0, whatever is asked" {
  empty = Table { dates: 5, leads: 3, counts: List.filled(15, u32(0)) }
  summary = built_or_loaded(build_with_spare(empty, 0, [2], 10))
  (dates, leads) = (summary.all_dates(), summary.all_leads())
  expect summary.total(dates, leads) == exactly(0)
  expect summary.total(Span(3, 4), Span(1, 2)) == exactly(0)
  expect summary.total_booked(dates, leads, Span(-1, 2)) == exactly(0)
  expect summary.pace(dates, leads, [-9, 0, 9]) == [0, 0, 0].map(exactly)
  expect summary.rooms() == 10 and summary.night_limit() == 10
}

test "the last booking day may be before the first date" {
  summary = built_or_loaded(build(exported_on(0, one_to_twelve()).table(), 10_000))
  expect summary.pace(Span(0, 4), Span(0, 3), [-2, -1, 0, 1, 99]) == [0, 3, 11, 11, 11].map(exactly)
  expect summary.total(Span(2, 4), Span(0, 3)) == exactly(0)
}

test "a total is exact if only events have a cell by the last booking day" {
  summary = built_or_loaded(build_with_spare(exported_on(40, uneven_table()).table(), 0, [45, 46]))
  expect summary.total(Span(45, 64), Span(0, 8)) == exactly(11)
  expect summary.total_booked(Span(45, 64), Span(0, 8), Span(39, 99)) == exactly(5)
}

import /support/examples { built_or_loaded }

// Bounds from zero to the table's total would keep every rule, and be of no use.
test "five years of a hotel in 16,000 bytes give tight answers for each month" {
  counts = hotel.bookings(dates, 1)
  table = Table { dates, leads: hotel.leads, counts }
  summary = synopsis.build(table, 16_000, hotel.festivals(dates))
  for start in 0..dates - 30 by 30 {
    for (leads, width_percent) in [(summary.all_leads(), 1), (Span(0, 30), 20)] {
      month = Span(start, start + 30)
      truth = true_total(table, month, leads)
      total = summary.total(month, leads)
      expect total.low <= truth <= total.high
      expect 100 * (total.high - total.low) <= width_percent * truth
      expect 100 * (total.estimate - truth).abs() <= 3 * truth
    }
  }
}

test "a month's bounds are within 4% for what's on the books, and 40% for a week's pickup" {
  set_time_limit(120s)
  table = Table { dates, leads: hotel.leads, counts: hotel.bookings(dates, 1) }
  summary = synopsis.build(table, 16_000, hotel.festivals(dates))
  loaded = synopsis.from_bytes(summary.to_bytes())
  for (days_back, width_percent, in_july) in [(hotel.leads, 4, 3081), (7, 40, 573)] {
    (july, leads, before_july) = (Span(546, 577), summary.all_leads(), Span(546 - days_back, 546))
    answer = summary.total_booked(july, leads, before_july)
    expect answer.low <= in_july <= answer.high
    expect loaded.total_booked(july, leads, before_july) == answer

    var widths = 0, truths = 0
    for start in 0..=dates - 30 {
      (run, days) = (Span(start, start + 30), Span(start - days_back, start))
      truth = true_total(table, run, leads, days)
      total = summary.total_booked(run, leads, days)
      expect total.low <= truth <= total.high
      widths += total.high - total.low
      truths += truth
    }

    expect 100 * widths <= 2 * width_percent * truths
  }
}

test "a month in one window has bounds within a tenth of the goal for its budget" {
  set_time_limit(120s)
  table = Table { dates, leads: hotel.leads, counts: hotel.bookings(dates, 1) }
  (budget, goal_percent) = each((4_000, 44.0), (16_000, 8.45), (64_000, 1.28), (336_000, 0.0))
  summary = synopsis.build(table, budget, hotel.festivals(dates))
  var widths = 0, truths = 0
  for start in 0..=dates - 30 by 5 {
    for leads in [Span(0, 7), Span(7, 30), Span(30, 90), Span(90, hotel.leads)] {
      month = Span(start, start + 30)
      total = summary.total(month, leads)
      widths += total.high - total.low
      truths += true_total(table, month, leads)
    }
  }

  expect 50.0 * F64(widths) / F64(truths) <= 1.1 * goal_percent
}

test "a hotel that's exported on day 1460 has nothing from then on, and no slowdown before it" {
  counts = hotel.exported_on(1460, hotel.bookings(dates, 1))
  built =
    synopsis.build(Table { dates, leads: hotel.leads, counts }, 16_000, hotel.festivals(dates))
  (month, leads) = (Span(1460, 1490), built.all_leads())
  for summary in [built, synopsis.from_bytes(built.to_bytes())] {
    expect summary.total_booked(month, leads, Span(1460, 1490)).text() == "exactly 0"
    expect summary.total(Span(1500, 1530), Span(0, 30)).text() == "exactly 0"

    points = summary.pace(month, leads, [1460, 1461, 1490])
    expect points[0] == points[1] == points[2]
    expect points[0].low <= 1497 <= points[0].high

    last_week = summary.total_booked(month, leads, Span(1453, 1460))
    expect summary.total_booked(month, leads, Span(1453, 1490)) == last_week
    expect last_week.low <= 297 <= last_week.high
    expect (last_week.estimate - 297).abs() <= 30
  }
}

fn check_last_night(length: Size, budget: Int, leads: Span, truth: Int, most_off: Int) {
  table = Table { dates: length, leads: hotel.leads, counts: hotel.bookings(length, 1) }
  built = synopsis.build(table, budget, hotel.festivals(length))
  for summary in [built, synopsis.from_bytes(built.to_bytes())] {
    night = summary.total(Span(length - 1, length), leads)
    expect night.low <= truth <= night.high
    expect (night.estimate - truth).abs() <= most_off
  }
}

test "the last night is estimated within 110, near the smallest budget" {
  (length, budget, truth) = each((1825, 1600, 109), (1827, 1600, 64), (2191, 2500, 63))
  check_last_night(length, budget, Span(0, hotel.leads), truth, 110)
}

test "the last night's late bookings are estimated within 40" {
  (length, truth) = each((1825, 30), (1827, 27), (2191, 21))
  check_last_night(length, each(4000, 8000), Span(0, 7), truth, 40)
}

test "the last date may be an event, and the night before is then the last ordinary one" {
  table = Table { dates, leads: hotel.leads, counts: hotel.bookings(dates, 1) }
  summary = built_or_loaded(synopsis.build(table, 4_000, hotel.festivals(dates) + [1824]))
  expect summary.total(Span(1824, 1825), Span(0, 7)).text() == "exactly 30"
  expect true_total(table, Span(1823, 1824), Span(0, 7)) == 31
  expect summary.total(Span(1823, 1824), Span(0, 7)).text() == "about 23 (0 to 403)"
  expect summary.total(Span(1823, 1825), Span(0, 7)).text() == "about 53 (30 to 433)"
}

test "the last lead time may hold all that was booked 90 days ahead or more" {
  counts = hotel.bookings(dates, 1)
  rows = counts.chunks(hotel.leads).map(row => row[..90] + [u32(row[90..].sum())])
  table = Table { dates, leads: 91, counts: rows.flatten() }
  summary = built_or_loaded(synopsis.build(table, 16_000, hotel.festivals(dates)))
  (july, earliest) = (Span(546, 577), Span(90, 91))
  expect summary.total(summary.all_dates(), earliest).text() == "exactly 25493"
  expect true_total(table, july, earliest) == 833
  expect summary.total(july, earliest).text() == "about 838 (822 to 864)"
}

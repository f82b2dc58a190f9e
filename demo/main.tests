// Bounds from zero to the table's total would keep every rule, and be of no use.
test "five years of a hotel in 16,000 bytes give tight answers for each month" {
  counts = hotel.bookings(dates, 1)
  table = Table { dates, leads: hotel.leads, counts }
  summary = synopsis.build(table, 16_000, hotel.festivals(dates))
  for start in 0..dates - 30 by 30 {
    for (leads, width_percent) in [(summary.all_leads(), 1), (Span(0, 30), 20)] {
      question = Question { title: "A month", dates: Span(start, start + 30), leads }
      truth = true_total(table, question)
      total = summary.total(question.dates, leads)
      expect total.low <= truth <= total.high
      expect 100 * (total.high - total.low) <= width_percent * truth
      expect 100 * (total.estimate - truth).abs() <= 3 * truth
    }
  }
}

import random
import ./spans { span_between }

test "a true total has just the cells that are in all three spans" {
  // Each cell has a bit of its own, so a total shows which were counted.
  table = Table { dates: 6, leads: 5, counts: List.filled_by(30, at => u32(1) << at) }
  var rng = random.new(1)
  for _ in 0..2000 {
    (dates, leads) = (span_between(edit rng, 0, 6), span_between(edit rng, 0, 5))
    days = if rng.chance(0.1) { any_day } else { span_between(edit rng, -6, 8) }
    total = true_total(table, dates, leads, days)
    for at in 0..30 {
      (date, lead) = (at / 5, at % 5)
      is_counted = dates.start <= date < dates.end
        and leads.start <= lead < leads.end
        and days.start <= date - lead < days.end
      expect (total >> at) & 1 == Int(is_counted)
    }
  }
}

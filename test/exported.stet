// Exports the demo's hotel on 120 days, and checks how closely the latest booking days are
// estimated for the next 30 dates. So many builds need an optimized program.

import synopsis { Span, Table }
import /demo/hotel
import /support/tables { true_total }

const dates = 5 * 365

// So many days before each export have `booked` bookings in all, and the errors' sizes may add up
// to `percent` of that.
data Goal { budget: Int, days: Int, booked: Int, percent: Int }

const goals = [
  Goal { budget: 16_000, days: hotel.leads, booked: 244_793, percent: 1 },
  Goal { budget: 16_000, days: 7, booked: 50_226, percent: 5 },
  Goal { budget: 16_000, days: 1, booked: 9_279, percent: 20 },
  Goal { budget: 4_000, days: hotel.leads, booked: 244_793, percent: 3 },
  Goal { budget: 4_000, days: 7, booked: 50_226, percent: 25 },
  Goal { budget: 4_000, days: 1, booked: 9_279, percent: 40 },
]

fn try_goal(goal: Goal, finished: [u32]) {
  var errors = 0, truths = 0
  for today in 1100..=1457 by 3 {
    counts = hotel.exported_on(today, copy finished)
    table = Table { dates, leads: hotel.leads, counts }
    summary = synopsis.build(table, goal.budget, hotel.festivals(dates))
    (month, days) = (Span(today, today + 30), Span(today - goal.days, today))
    total = summary.total_booked(month, summary.all_leads(), days)
    truth = true_total(table, month, summary.all_leads(), days)
    if not (total.low <= truth <= total.high) { panic("on day {today}, {truth} isn't {total}") }
    errors += (total.estimate - truth).abs()
    truths += truth
  }

  if truths != goal.booked or 100 * errors > goal.percent * truths {
    panic("{goal} is missed: the errors add up to {errors}, of {truths} bookings")
  }
}

fn main() {
  finished = hotel.bookings(dates, 1)
  for goal in goals { try_goal(goal, finished) }
}

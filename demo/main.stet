// Reduces five years of a hotel's bookings to a few kilobytes, and sets some answers beside the
// truth.

import synopsis { Span, Table }
import /support/tables { any_day, true_total }
import ./hotel

const dates = 5 * 365

data Question { title: Str, dates: Span, leads: Span, days: Span = any_day }

fn questions() -> List<Question> {
  any_lead = Span(0, hotel.leads)
  [
    Question { title: "Everything", dates: Span(0, dates), leads: any_lead },
    Question { title: "Year 2", dates: Span(365, 730), leads: any_lead },
    Question { title: "Year 2, under 7 days ahead", dates: Span(365, 730), leads: Span(0, 7) },
    Question { title: "Its July", dates: Span(546, 577), leads: any_lead },
    Question { title: "Its July, under 30 days ahead", dates: Span(546, 577), leads: Span(0, 30) },
    Question { title: "Its July, 30 to 89 days ahead", dates: Span(546, 577), leads: Span(30, 90) },
    Question {
      title: "Its festival, 30 to 89 days ahead",
      dates: Span(565, 568),
      leads: Span(30, 90),
    },
    Question {
      title: "Its July, on the books as it began",
      dates: Span(546, 577),
      leads: any_lead,
      days: Span(any_day.start, 546),
    },
    Question {
      title: "Its July, booked the week before",
      dates: Span(546, 577),
      leads: any_lead,
      days: Span(539, 546),
    },
    Question { title: "One night, on the day", dates: Span(550, 551), leads: Span(0, 1) },
  ]
}

fn main() {
  counts = hotel.bookings(dates, 1)
  table = Table { dates, leads: hotel.leads, counts }
  Console.print(
    "{dates} stay dates by {hotel.leads} lead times take {(4 * counts.size).with_commas()} bytes."
  )

  for budget in [1_000, 4_000, 16_000] {
    Console.print("\nWith a budget of {budget.with_commas()} bytes:")
    summary = synopsis.build(table, budget, hotel.festivals(dates)) catch refusal {
      Console.print("  {refusal}")
      continue
    }

    for question in questions() {
      answer = summary.total_booked(question.dates, question.leads, question.days).text()
      truth = true_total(table, question.dates, question.leads, question.days)
      Console.print("  {question.title.pad_end(35)}{answer.pad_end(31)}truly {truth}")
    }
  }
}

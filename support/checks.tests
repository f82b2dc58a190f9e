// The checks that several files of tests make of a synopsis's answers.

import random
import synopsis { Span, Synopsis, Table, Total }
import /src/model
import ./spans { any_span, span_between }
import ./tables { any_day, true_total }

pub data Question { dates: Span, leads: Span, days: Span }

pub fn any_question(edit rng: random.Rng, summary: Synopsis) -> Question {
  dates = span_between(edit rng, 0, summary.all_dates().end)
  leads = span_between(edit rng, 0, summary.all_leads().end)
  days = span_between(edit rng, dates.start - leads.end - 1, dates.end - leads.start + 1)
  Question { dates, leads, days }
}

// The date and the lead time of each cell that a question counts.
pub fn Question.cells(self) -> List<(Int, Int)> {
  var cells = List<(Int, Int)>()
  for date in @dates.start..@dates.end {
    for lead in @leads.start..@leads.end {
      if @days.start <= date - lead < @days.end { cells.push((date, lead)) }
    }
  }

  cells
}

pub fn Question.truth(self, table: Table) -> Int { true_total(table, @dates, @leads, @days) }

// The highest that the rooms let a high be, if each ordinary night adds at most `per_night`.
pub fn Question.most(self, table: Table, marked: [Int], per_night: Int) -> i128 {
  Set.of(@cells().map(((date, _)) => date)).keys().sum(date => {
    night = Question { ..self, dates: Span(date, date + 1) }
    i128(if marked.has(date) { night.truth(table) } else { per_night })
  })
}

// Checks the rules on one question, against a total that's counted cell by cell.
pub fn check_question(summary: Synopsis, table: Table, question: Question) {
  Question { dates, leads, days } = question
  (cells, truth) = (question.cells(), question.truth(table))
  (total, rectangle) = (summary.total_booked(dates, leads, days), summary.total(dates, leads))
  expect 0 <= total.low <= truth <= total.high <= rectangle.high
  expect total.low <= total.estimate <= total.high
  if cells.size == (dates.end - dates.start) * (leads.end - leads.start) {
    expect total == rectangle
  }

  marked = summary.event_dates()
  if cells.all(((date, _)) => marked.has(date)) {
    expect total == Total { low: truth, estimate: truth, high: truth }
  }
}

// Checks the rules on one pace.
pub fn check_pace(summary: Synopsis, table: Table, dates: Span, leads: Span, days: [Int]) {
  points = summary.pace(dates, leads, days)
  expect points.size == days.size
  for at, point in points {
    question = Question { dates, leads, days: Span(any_day.start, days[at]) }
    alone = summary.total_booked(dates, leads, question.days)
    expect 0 <= alone.low <= point.low <= question.truth(table) <= point.high <= alone.high
    expect point.low <= point.estimate <= point.high
    before = points.get(at - 1) else continue
    expect before.low <= point.low and before.estimate <= point.estimate
    expect before.high <= point.high
    if days[at - 1] == days[at] { expect before == point }
  }
}

// Checks that the package saves what the plain model does, and answers as it does.
pub fn check_against_model(
  table: Table,
  budget: Int,
  marked: [Int],
  questions: Int,
  rooms: Int? = none,
) {
  expected = model.build(table.dates, table.leads, table.counts, budget, marked, rooms) else {
    expect synopsis.build(table, budget, marked, rooms) fails :budget_too_small(_)
    return
  }

  summary = synopsis.build(table, budget, marked, rooms)
  expect summary.byte_size() == expected.byte_size
  expect summary.to_bytes() == expected.saved
  expect synopsis.from_bytes(expected.saved) == summary
  if table.counts.is_empty() { return }

  var rng = random.new(budget)
  for _ in 0..questions {
    (dates, leads) = (any_span(edit rng, table.dates), any_span(edit rng, table.leads))
    Total { low, estimate, high } = summary.total(dates, leads)
    expect (low, estimate, high)
      == expected.total((dates.start, dates.end), (leads.start, leads.end))
  }

  // The model looks at each of these questions' cells, so there are fewer of them.
  for _ in 0..30 {
    (dates, leads) = (any_span(edit rng, table.dates), any_span(edit rng, table.leads))
    first = rng.between(dates.start - leads.end, dates.end - leads.start)
    days = Span(first, rng.between(first, dates.end - leads.start))
    Total { low, estimate, high } = summary.total_booked(dates, leads, days)
    expect (low, estimate, high) == expected.total_booked(
      (dates.start, dates.end),
      (leads.start, leads.end),
      (days.start, days.end),
    )
  }
}

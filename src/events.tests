import ./plain { Pattern, Sample }

test "every rectangle's total is exact" (sample: Sample) {
  counts = sample.counts()
  packed = Events.pack(List.filled_by(sample.dates, row => u32(row)), sample.leads, counts)
  cells = counts.map(count => Int(count))
  for rows in plain.spans(sample.dates) {
    for leads in plain.spans(sample.leads) {
      expect packed.total(rows, leads) == plain.total(cells, sample.leads, rows, leads)
    }
  }
}

test "each count is found in rows that take many words" {
  counts = plain.make_counts(3, 365, each(Pattern.all), 1)
  packed = Events.pack([4, 5, 90], 365, counts)
  for at, count in counts {
    expect packed.total(Span(at / 365, at / 365 + 1), Span(at % 365, at % 365 + 1)) == count
  }
}

test "a lone large count leaves words with no one bit" {
  var counts = List.filled(365, u32(0))
  counts[200] = u32.max_value()
  packed = Events.pack([0], 365, counts)
  expect packed.total(Span(0, 1), Span(1, 200)) == 0
  expect packed.total(Span(0, 1), Span(200, 201)) == u32.max_value()
}

test "the events before a date are counted, however many there are" {
  dates = List.filled_by(each(0, 1, 15, 16, 17, 31, 32, 33, 64, 65, 200), row => u32(3 * row + 1))
  for limit in 0..3 * dates.size + 3 {
    expect count_below(dates, u32(limit)) == dates.count(date => date < limit)
  }
}

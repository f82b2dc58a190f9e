// The whole package in its plainest form. The real one has to save the same bytes, and to give the
// same answers. This shares no code with it, so that no slip can change both.

import crc
import cursor/low_bits

// A term of the transform, and when it was chosen.
data Choice { date_node: Int, lead_node: Int, value: Int, rank: Int }

pub type Model {
  pub readonly saved: List<u8>,
  pub readonly byte_size: Int,
  event_dates: List<Int>,
  dates: Int,
  leads: Int,
  bookings: Int,
  last_day: Int,
  per_night: Int?,
  fraction_bits: Int,
  day_limits: List<i128>,

  // These are for each corner, with a row for each edge of the dates.
  exact: List<List<i128>>,
  estimates: List<List<i128>>,
  padded_estimates: List<List<i128>>,
  margins: List<List<i128>>,
}

// Returns none if the budget is too small.
pub fn build(
  dates: Int,
  leads: Int,
  counts: [u32],
  budget: Int,
  marked: [Int],
  rooms: Int?,
) -> Model? {
  event_dates = Set.of(marked).keys().sorted()
  var event_rows = List<List<i128>>(), rows = List<List<i128>>()
  for date in 0..dates {
    row = counts.chunk(date, leads).map(count => i128(count))
    if event_dates.has(date) { event_rows.push(row) } else { rows.push(row) }
  }

  events = events_bytes(event_dates, event_rows)
  fullest = rows.map(row => Int(row.sum())).max() else 0
  var for_rooms = List<u8>()
  if rooms is some(count) {
    for number in [count, max(count, fullest)] { for_rooms.put_le64(u64(number)) }
  }

  var last_day = -leads
  for at, count in counts {
    if count > 0 { last_day = max(last_day, at / leads - at % leads) }
  }

  spent = 41 + events.size + 8 * (event_dates.size + 1) + for_rooms.size
  (height, width) = (1 << levels(rows.size), 1 << levels(leads))
  zones = levels(leads) + 1
  terms = on_both_axes(padded(rows, height, width), line => forward(line))
  (ranked, ranks, is_complete) = rank(terms, budget)
  needed = spent + tree_size(ranked, 1) + 2 * zones + 6
  if budget < needed { return none }

  days = dates + leads - 1
  var stripes = 1, day_stripes = 0, fitting = ranks
  if not is_complete or tree_size(ranked, ranks) > budget - spent - 2 * zones - 6 {
    if rows.size > 1 and leads > 1 { day_stripes = min(1 + (budget - needed) / 100, days) }
    spare = budget - needed - max(day_stripes - 1, 0)
    stripes = min(1 + spare / 10 / zones, max(rows.size - 1, 1))
    for_limits = (stripes + 1) * zones + 5 + max(day_stripes, 1)
    fitting = most_ranks(ranked, ranks, budget - spent - for_limits)
  }

  kept = ranked.filter(choice => choice.rank < fitting)
  var kept_terms = padded([], height, width)
  for choice in kept {
    kept_terms[choice.date_node][choice.lead_node] = choice.value
  }

  // A table's far edges take in its padding.
  whole = corners(on_both_axes(kept_terms, line => backward(line)), width)
  estimates = List.filled_by(rows.size + 1, date => List.filled_by(leads + 1, lead => {
    whole[if date == rows.size { height } else { date }][if lead == leads { width } else { lead }]
  }))

  truths = corners(rows, leads)
  fraction_bits = levels(rows.size) + levels(leads)
  errors = List.filled_by(rows.size + 1, date => List.filled_by(leads + 1, lead => {
    (truths[date][lead] << fraction_bits) - estimates[date][lead]
  }))

  var worst = List.filled((stripes + 1) * zones, 0)
  for date in 1..=rows.size {
    for lead in 1..=leads {
      edit limit = worst[zone(rows.size, leads, stripes, date, lead)]
      limit = max(limit, whole_size(errors[date][lead], fraction_bits))
    }
  }

  ordinary_dates = List.filled_by(dates, date => date).filter(date => not event_dates.has(date))
  var worst_by_day = List.filled(day_stripes, 0)
  if day_stripes > 0 {
    for place, error in diagonal_errors(errors, ordinary_dates, dates, leads) {
      edit limit = worst_by_day[place * day_stripes / days]
      limit = max(limit, whole_size(error, fraction_bits))
    }
  }

  ((shift, codes), (day_shift, day_codes)) = (coded(worst), coded(worst_by_day))
  margins = List.filled_by(rows.size + 1, date => List.filled_by(leads + 1, lead => {
    if date == 0 or lead == 0 { return i128(0) }
    i128(codes[zone(rows.size, leads, stripes, date, lead)]) << shift
  }))

  bookings = Int(truths[rows.size][leads])
  var saved = concat([
    "HBS4",
    u32(rows.size).le_bytes(),
    u32(leads).le_bytes(),
    u64(bookings).le_bytes(),
    events,
    tree_bytes(kept),
    u32(stripes).le_bytes(),
    [u8(shift)],
    codes,
    u32(day_stripes).le_bytes(),
    [u8(day_shift)],
    day_codes,
    u32(last_day + (1 << 28)).le_bytes(),
    for_rooms,
  ])
  saved.put_le32(crc.crc32(0, saved))
  Model {
    saved,
    byte_size: spent + tree_size(ranked, fitting) + codes.size + 5 + max(day_stripes, 1),
    event_dates,
    dates,
    leads,
    bookings,
    last_day,
    per_night: rooms.map(count => max(count, fullest)),
    fraction_bits,
    day_limits: day_codes.map(code => i128(code) << day_shift),
    exact: corners(event_rows, leads),
    estimates,
    padded_estimates: whole,
    margins,
  }
}

// Returns the lower bound, the estimate and the upper bound. Each span is a start and an end.
pub fn Model.total(self, dates: (Int, Int), leads: (Int, Int)) -> (Int, Int, Int) {
  events = (@event_dates.count(date => date < dates.0), @event_dates.count(date => date < dates.1))
  exact = Int(inside(@exact, events, leads))
  rest = (dates.0 - events.0, dates.1 - events.1)
  nights = listed(dates).count(date => {
    date - (leads.1 - 1) <= @last_day and not @event_dates.has(date)
  })

  if nights == 0 or leads.0 == leads.1 { return (exact, exact, exact) }

  middle = @rounded(inside(@estimates, rest, leads))
  (before, after) = (@margins[rest.0][..], @margins[rest.1][..])
  margin = before[leads.0] + before[leads.1] + after[leads.0] + after[leads.1]
  most = min(i128(@per_night else @bookings) * nights, @bookings)
  (low, high) = (Int((middle - margin).clamp(0, most)), Int((middle + margin).clamp(0, most)))
  estimate = @rounded(@guess(rest, leads, rest.0)).clamp(low, high)
  (exact + low, exact + estimate, exact + high)
}

// What's estimated for some rows, in a total that begins at `first_row`.
fn Model.guess(self, rows: (Int, Int), leads: (Int, Int), first_row: Int) -> i128 {
  if rows.0 == rows.1 { return 0 }
  size = @row_of(@dates)
  window = (leads.0, with_some_padding(leads, @leads))
  own = inside(@padded_estimates, (rows.0, with_some_padding((first_row, rows.1), size)), window)
  if not (0 < first_row == size - 1) { return own }
  night_before = inside(@padded_estimates, (size - 2, size - 1), window)
  [own, night_before, inside(@estimates, rows, leads)].sorted()[1]
}

// A span at the end of a side takes in the padding. But if it's only the last eighth or so, it
// takes one position of that for each of its own but the last.
fn with_some_padding(span: (Int, Int), size: Int) -> Int {
  if span.1 < size { return span.1 }
  (others, padding) = (size - span.0 - 1, (1 << levels(size)) - size)
  size + if span.0 > 0 and 8 * others < size { min(others, padding) } else { padding }
}

// The same, for the cells of a rectangle that were booked on some days.
pub fn Model.total_booked(
  self,
  dates: (Int, Int),
  leads: (Int, Int),
  asked: (Int, Int),
) -> (Int, Int, Int) {
  rectangle = @total(dates, leads)
  has_every_booking = listed(dates).all(date => listed(leads)
    .all(lead => { date - lead > @last_day or asked.0 <= date - lead < asked.1 }))

  if has_every_booking { return rectangle }

  // Days that take in the last one go on for as long after it, on the nights that they had.
  today = @last_day + 1
  days = (asked.0, if asked.1 < today { asked.1 } else { 2 * today - asked.0 })

  // There's a piece for each night that's cut, and one for those that aren't.
  var pieces = List<((Int, Int), (Int, Int))>(), uncut = List<Int>(), with_cells = List<Int>()
  for date in dates.0..dates.1 {
    counted = listed(leads).filter(lead => days.0 <= date - lead < days.1)
    if counted.all(lead => date - lead >= today) { continue }
    with_cells.push(date)
    if span_of(counted) == leads {
      uncut.push(date)
    } else {
      pieces.push(((date, date + 1), span_of(counted)))
    }
  }

  if not uncut.is_empty() { pieces.push((span_of(uncut), leads)) }

  var exact = 0, low = 0, high = 0, fraction = i128(0), guess = i128(0)
  for (nights, window) in pieces {
    rows = (@row_of(nights.0), @row_of(nights.1))
    exact += Int(inside(@exact, (nights.0 - rows.0, nights.1 - rows.1), window))
    fraction += inside(@estimates, rows, window)
    guess += @guess(rows, window, @row_of(with_cells[0]))
    low += @total(nights, window).0
    high += @total(nights, window).2
  }

  middle = exact + @rounded(fraction)
  if days.1 < today { guess += @mirrored(with_cells, leads, days) }
  estimate = exact + @rounded(guess)
  if not @day_limits.is_empty() {
    margin = Int(@edge_margin(with_cells, leads, days.0) + @edge_margin(with_cells, leads, days.1))
    (low, high) = (max(low, middle - margin), min(high, middle + margin))
  }

  high = min(high, min(rectangle.2, exact + @bookings))
  (low, estimate.clamp(low, high), high)
}

fn Model.rounded(self, fraction: i128) -> Int {
  Int((fraction + (1 << (@fraction_bits - 1))) >> @fraction_bits)
}

// What the terms give some nights as long after the last booking day as these days are before it.
// Runs of the nights go by their middle one.
fn Model.mirrored(self, nights: [Int], leads: (Int, Int), days: (Int, Int)) -> i128 {
  windows = nights.map(date => {
    (date, listed(leads).filter(lead => days.0 <= 2 * @last_day + 1 - (date - lead) < days.1))
  })

  var sum = i128(0)
  with_cells = windows.filter(night => not night.1.is_empty())
  for run in with_cells.chunks(@last_day + 1 - days.1) {
    rows = (@row_of(run[0].0), @row_of(run[0].0 + run.size))
    sum += @guess(rows, span_of(run[run.size / 2].1), @row_of(with_cells[0].0))
  }

  sum
}

fn Model.row_of(self, date: Int) -> Int { date - @event_dates.count(event => event < date) }

// The limits along a booking day's edge, which is straight wherever it's beyond the lead times.
fn Model.edge_margin(self, nights: [Int], leads: (Int, Int), day: Int) -> i128 {
  var margin = i128(0)
  for edge in [leads.0, leads.1] {
    straight = nights.filter(date => (date - day + 1).clamp(leads.0, leads.1) == edge)
    if straight.all(date => @event_dates.has(date)) { continue }
    (start, end) = span_of(straight)
    margin += @margins[@row_of(start)][edge] + @margins[@row_of(end)][edge]
  }

  cut = nights.filter(date => leads.0 < date - day + 1 < leads.1)
  if cut.all(date => @event_dates.has(date)) { return margin }
  limit = @day_limits[(@dates - day) * @day_limits.size / (@dates + @leads - 1)]
  margin + if cut[0] == 0 or cut[0] == day { limit } else { 2 * limit }
}

fn listed(span: (Int, Int)) -> List<Int> { List.filled_by(span.1 - span.0, at => span.0 + at) }

fn span_of(run: [Int]) -> (Int, Int) { (run[0], run[0] + run.size) }

// Each booking day's largest error, by how long the day is before the table's end.
fn diagonal_errors(
  errors: [List<i128>],
  ordinary_dates: [Int],
  dates: Int,
  leads: Int,
) -> List<i128> {
  var sums = List.filled(dates + leads - 1, i128(0)), largest = List.filled(sums.size, i128(0))
  for row, date in ordinary_dates {
    for lead in 0..leads - 1 {
      place = dates - (date - lead)
      sums[place] += inside(errors, (row, row + 1), (0, lead + 1))
      largest[place] = max(largest[place], sums[place].abs())
    }
  }

  largest
}

fn whole_size(error: i128, fraction_bits: Int) -> Int {
  Int((error.abs() + (1 << fraction_bits) - 1) >> fraction_bits)
}

fn coded(worst: [Int]) -> (Int, List<u8>) {
  shift = ((worst.max() else 0) / 255).bit_width()
  (shift, worst.map(error => u8(error.ceil_div(1 << shift))))
}

fn levels(size: Int) -> Int { (max(size, 2) - 1).bit_width() }

fn zone(dates: Int, leads: Int, stripes: Int, date: Int, lead: Int) -> Int {
  stripe = if date == dates { 0 } else { 1 + (date - 1) * stripes / (dates - 1) }
  stripe * (levels(leads) + 1) + if lead == leads { 0 } else { lead.bit_width() }
}

fn padded(rows: [List<i128>], height: Int, width: Int) -> List<List<i128>> {
  List.filled_by(height, date => {
    var row = if date < rows.size { copy rows[date] } else { List<i128>() }
    row.grow_to(width, 0)
    row
  })
}

// The total of all that comes before each corner.
fn corners(rows: [List<i128>], width: Int) -> List<List<i128>> {
  var totals = List.filled(rows.size + 1, List.filled(width + 1, i128(0)))
  for date, row in rows {
    var sum = i128(0)
    for lead, cell in row {
      sum += cell
      totals[date + 1][lead + 1] = totals[date][lead + 1] + sum
    }
  }

  totals
}

fn inside(totals: [List<i128>], dates: (Int, Int), leads: (Int, Int)) -> i128 {
  (before, after) = (totals[dates.0][..], totals[dates.1][..])
  after[leads.1] - after[leads.0] - before[leads.1] + before[leads.0]
}

fn on_both_axes(rows: [List<i128>], change: fn([i128]) -> List<i128>) -> List<List<i128>> {
  changed = rows.map(row => change(row))
  columns = List.filled_by(rows[0].size, lead => change(changed.map(row => row[lead])))
  List.filled_by(rows.size, date => columns.map(column => column[date]))
}

fn forward(line: [i128]) -> List<i128> {
  if line.size == 1 { return copy line }
  forward(List.filled_by(line.size / 2, at => line[2 * at] + line[2 * at + 1]))
    + List.filled_by(line.size / 2, at => line[2 * at] - line[2 * at + 1])
}

// Undoes `forward`, but multiplies the line by its size.
fn backward(terms: [i128]) -> List<i128> {
  if terms.size == 1 { return copy terms }
  half = terms.size / 2
  sums = backward(terms[..half])
  List.filled_by(terms.size, at => sums[at / 2] + (1 - at % 2 * 2) * half * terms[half + at / 2])
}

fn scale(size: Int, node: Int) -> F32 {
  F32(size >> (node / 2).bit_width()).sqrt() * if node == 0 { 4.0 } else { 1.0 }
}

fn bits_in(value: Int) -> Int { max(value, -1 - value).bit_width() + 1 }

data Candidate { worth: F32, date_node: Int, lead_node: Int }

// Returns the best terms in the order that they're saved, how many ranks they have, and whether all
// the others are zero.
fn rank(terms: [List<i128>], budget: Int) -> (List<Choice>, Int, Bool) {
  (height, width) = (terms.size, terms[0].size)
  var worths = List.filled_by(height, date => List.filled_by(width, lead => {
    F32(Int(terms[date][lead])).abs() * scale(height, date) * scale(width, lead)
  }))

  for date in reverse 1..height {
    for lead in 0..width {
      worths[date / 2][lead] = max(worths[date / 2][lead], worths[date][lead])
    }
  }

  for lead in reverse 1..width {
    worths[0][lead / 2] = max(worths[0][lead / 2], worths[0][lead])
  }

  var ranked = List<Choice>(), ranks = 0, bits = 0, candidates = Heap<Candidate>()
  candidates.push(Candidate { worth: worths[0][0], date_node: 0, lead_node: 0 }, is_better)
  while candidates.pop(is_better) is some(best) {
    for date_node in best.date_node..=max(best.date_node, 1) {
      value = Int(terms[date_node][best.lead_node])
      ranked.push(Choice { date_node, lead_node: best.lead_node, value, rank: ranks })
      bits += bits_in(value) + 4
    }

    for side in 0..2 {
      var children = [(2 * max(best.date_node, 1) + side, best.lead_node)].list()
      if best.date_node == 0 { children.push((0, 2 * best.lead_node + side)) }
      for (date_node, lead_node) in children {
        if date_node >= height or lead_node >= width or date_node + lead_node == 0 { continue }
        worth = worths[date_node][lead_node]
        if worth > 0.0 {
          candidates.push(Candidate { worth, date_node, lead_node }, is_better)
        }
      }
    }

    ranks += 1
    if bits / 8 > budget { break }
  }

  ranked.sort_by(choice => (choice.date_node.bit_width(), choice.lead_node, choice.date_node))
  (ranked, ranks, candidates.is_empty())
}

fn is_better(a: Candidate, b: Candidate) -> Bool { a.worth > b.worth }

fn group_width(group: [Choice]) -> Int { group.map(choice => bits_in(choice.value)).max() else 1 }

fn tree_size(ranked: [Choice], ranks: Int) -> Int {
  kept = ranked.filter(choice => choice.rank < ranks)
  16 + kept.chunks(32).map(group => 16 + 4 * group_width(group)).sum()
}

fn most_ranks(ranked: [Choice], ranks: Int, budget: Int) -> Int {
  var fitting = 1, too_many = ranks + 1
  while too_many - fitting > 1 {
    middle = (fitting + too_many) / 2
    if tree_size(ranked, middle) <= budget { fitting = middle } else { too_many = middle }
  }

  fitting
}

fn tree_bytes(kept: [Choice]) -> List<u8> {
  nodes = Set.of(kept.map(choice => (choice.date_node, choice.lead_node)))
  var out = List<u8>(), values = low_bits.Writer.new()
  out.put_le32(u32(kept.count(choice => choice.date_node == 0)))
  out.put_le32(u32(kept.size.ceil_div(32)))
  for group in kept.chunks(32) {
    var children = u64(0)
    for at, choice in group {
      for side in 0..2 {
        (date, lead) = (choice.date_node, choice.lead_node)
        child = if date == 0 { (0, 2 * lead + side) } else { (2 * date + side, lead) }
        if child != (0, 0) and nodes.has(child) { children |= u64(1) << (2 * at + side) }
      }
    }

    width = group_width(group)
    out.put_le64(children)
    out.push(u8(width))
    for at in 0..32 {
      value = if at < group.size { group[at].value } else { 0 }
      values.put(value, min(width, 32))
      values.put(value >> 32, max(width - 32, 0))
    }
  }

  out + values.finish()
}

fn events_bytes(dates: [Int], rows: [List<i128>]) -> List<u8> {
  counts = rows.flatten().map(count => Int(count))
  low_width = (counts.sum() / max(2 * counts.size, 1)).bit_width()
  var lows = low_bits.Writer.new(), highs = low_bits.Writer.new(), running = 0
  for count in counts {
    highs.unary(u32(((running + count) >> low_width) - (running >> low_width)))
    running += count
    lows.put(running, low_width)
  }

  var out = List<u8>()
  out.put_le32(u32(dates.size))
  for date in dates { out.put_le32(u32(date)) }
  high_bytes = highs.finish()
  concat([out, [u8(low_width)], lows.finish(), u32(high_bytes.size).le_bytes(), high_bytes])
}

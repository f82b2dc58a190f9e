// The format that a build saves is also checked against the plain model, in synopsis.tests. The
// older ones are in older/formats.tests.

import random
import ./older/saved { Saved }
import ./src/plain { Sample }
import ./support/examples { dates_from, filled, uneven_table }
import ./support/spans { any_span }
import ./support/tables { build_with_spare, least_budget }

test "a saved synopsis fits the budget, and reads back the same" (
  sample: Sample,
  picks: List<u8>,
  spare: u8,
) {
  marked = dates_from(picks, sample)
  table = filled(sample).table()
  budget = least_budget(table, marked) + spare
  summary = build(table, budget, marked)
  expect summary.to_bytes().size <= budget
  expect from_bytes(summary.to_bytes()) == summary
}

test "limits of every scale are saved" {
  // Runs of 300 full dates and 300 empty ones are too many for the fewest terms to follow.
  count = u32.max_value() >> each(0..32)
  counts = List.filled_by(30_000, date => u32(date / 300 % 2) * count)
  table = Table { dates: counts.size, leads: 1, counts }
  summary = build_with_spare(table, 0)
  total = summary.total(Span(0, 15_000), Span(0, 1))
  expect total.high - total.estimate > 128 * Int(count)
  expect from_bytes(summary.to_bytes()) == summary
}

test "more than 65,535 events, stripes or terms of the spine are saved" {
  set_time_limit(120s)
  (dates, leads, event_count, budget) =
    each((70_001, 2, 70_000, 2_000_000), (70_000, 16, 0, 4_000_000), (1, 150_000, 0, 2_000_000))
  table = Table { dates, leads, counts: plain.make_counts(dates, leads, :extreme, 1) }
  summary = build(table, budget, List.filled_by(event_count, date => date))
  expect from_bytes(summary.to_bytes()) == summary
}

fn with_checksum(body: [u8]) -> List<u8> { concat([body, crc.crc32(0, body).le_bytes()]) }

test "the format, worked by hand" {
  counts: List<u32> = [1, 0, 0, 3]
  header: List<u8> = ['H', 'B', 'S', '4', 1, 0, 0, 0, 2, 0, 0, 0, 1, 0, 0, 0, 0, 0, 0, 0]
  event: List<u8> = [1, 0, 0, 0, 1, 0, 0, 0, 0, 1, 0, 0, 0, 0b1000_1]

  // All four terms are 1, and take two bits each. Only the first has a child that needs a bit.
  groups: List<u8> = [2, 0, 0, 0, 1, 0, 0, 0, 0b10, 0, 0, 0, 0, 0, 0, 0, 2]
  values: List<u8> = [0b01_01_01_01, 0, 0, 0, 0, 0, 0, 0]
  zones: List<u8> = [1, 0, 0, 0, 0, 0, 0, 0, 0]
  no_diagonals: List<u8> = [0, 0, 0, 0, 0]
  last_day_0: List<u8> = [0, 0, 0, 0x10]
  saved = build(Table { dates: 2, leads: 2, counts }, 999, [1]).to_bytes()
  expect saved
    == with_checksum(header + event + groups + values + zones + no_diagonals + last_day_0)
}

// One that has every term, one that has limits on its diagonals, or one in an older format. The
// first two may have rooms.
fn saved_sample() -> List<u8> {
  if each(false, true) {
    return each(Saved.first_uneven_least, Saved.second_uneven_least).bytes()
  }

  (dates, spare) = each((6, 900), (20, 0))
  table = Table { dates, leads: 3, counts: plain.make_counts(dates, 3, :noisy, 1) }
  rooms = each(none, some(20))
  build_with_spare(table, spare, [1, 4], rooms).to_bytes()
}

test "bytes that are changed, cut short or added to are refused" {
  saved = saved_sample()
  expect from_bytes("HBS5") fails :unknown_format
  expect from_bytes(saved + [0]) fails :damaged
  expect from_bytes(with_checksum(saved)) fails :damaged
  for at in format.signature.size + 1..saved.size {
    var changed = copy saved
    changed[at] ^= 1
    expect from_bytes(changed) fails :damaged
    expect from_bytes(saved[..at]) fails :damaged
  }
}

test "another format's digit is damage, and any other digit is an unknown format" {
  var body = build_with_spare(uneven_table(), 0, rooms: each(none, some(50))).to_bytes()
  body.truncate(body.size - 4)
  for digit in "123".bytes {
    body[format.signature.size] = digit
    expect from_bytes(with_checksum(body)) fails :damaged
  }

  for digit in "05".bytes {
    body[format.signature.size] = digit
    expect from_bytes(with_checksum(body)) fails :unknown_format
  }
}

test "bytes that end early are only called damaged once they've named a format" {
  expect from_bytes("") fails :unknown_format
  expect from_bytes("HBS") fails :unknown_format
  expect from_bytes("HBS4") fails :damaged
  expect Unreadable.unknown_format.text()
    == "these bytes aren't a synopsis that this version can read"
}

test "a forgery with a good checksum is refused, or answers without a panic" {
  saved = saved_sample()
  byte = u8(each(0, 1, 3, 16, 32, 56, 255))
  for at in 0..saved.size - 4 {
    var forged = copy saved[..saved.size - 4]
    forged[at] = byte
    summary = from_bytes(with_checksum(forged)) catch _ { continue }
    var rng = random.new(at)
    for _ in 0..30 {
      dates = any_span(edit rng, summary.all_dates().end)
      leads = any_span(edit rng, summary.all_leads().end)
      expect summary.total(dates, leads).low >= 0
      expect summary.total_booked(dates, leads, Span(dates.start - 1, dates.start + 2)).low >= 0
      expect summary.pace(dates, leads, [0, 2, 3]).all(point => 0 <= point.low <= point.high)
    }
  }
}

// Guards the three older formats, by the files that saved.tests lists.
//
// Other tests take some of those files as inputs. Those of damage and forgery try the first two
// formats, and those of booking days try the first, which has no limits for them.

import crc
import random
import synopsis { Span, Synopsis }
import /bench/hotels { Hotel, Question }
import /src/plain
import /support/examples { uneven_table }
import /support/tables { least_budget }
import ./saved { Questions, Saved }

test "bytes in any older format keep their size, rooms and answers, and are saved as they were" {
  set_time_limit(120s)
  older = each(Saved.all)
  summary = synopsis.from_bytes(older.bytes())
  expect summary.byte_size() == older.byte_size
  expect summary.rooms() == older.rooms and summary.night_limit() == older.limit
  expect checksum_of_answers(summary, older.asked) == older.checksum
  expect summary.to_bytes() == older.bytes()
}

fn checksum_of_answers(summary: Synopsis, questions: Questions) -> Int {
  match questions {
    :rectangles => checksum_of_rectangles(summary)
    :months => checksum_of_months(summary)
    :chain(number) => {
      answers = chain_questions(number).map(asked => summary.total(asked.dates, asked.leads).text())
      crc.crc32(0, answers.join(""))
    }
  }
}

fn checksum_of_rectangles(summary: Synopsis) -> Int {
  var checksum = 0
  for dates in plain.spans(summary.all_dates().end) {
    for leads in plain.spans(summary.all_leads().end) {
      total = summary.total(dates, leads)
      checksum = checksum *% 31 +% (total.low + 3 * total.estimate + 5 * total.high)
    }
  }

  checksum
}

fn checksum_of_months(summary: Synopsis) -> Int {
  var checksum = u32(0)
  for end in 40..=summary.all_dates().end by 35 {
    for nights in [1, 30] {
      for leads in [summary.all_leads(), Span(0, 7), Span(360, 365)] {
        run = Span(end - nights, end)
        pickup = summary.total_booked(run, leads, Span(run.start - 7, run.start))
        points = summary.pace(run, leads, [run.start - 30, run.start, end])
        checksum = crc.crc32(checksum, "{summary.total(run, leads)} {pickup} {points}")
      }
    }
  }

  checksum
}

fn chain_questions(number: Int) -> List<Question> {
  var rng = random.new(number)
  List.filled_by(3000, _ => Question(edit rng))
}

test "a night keeps its answer in the second and third formats" {
  (older, answer) =
    each((Saved.second_demo, "about 237 (27 to 447)"), (Saved.third_demo, "about 167 (0 to 300)"))
  summary = synopsis.from_bytes(older.bytes())
  expect summary.total(Span(215, 216), summary.all_leads()).text() == answer
}

// What's between the format's digit and the checksum.
fn parts_of(bytes: [u8]) -> [u8] { bytes["HBS4".size..bytes.size - 4] }

// Checks that a build saves an older format's parts, and then so many bytes of newer ones.
fn check_only_adds(built: Synopsis, older: Saved, newer_size: Int) {
  bytes = built.to_bytes()
  expect parts_of(bytes).starts_with(parts_of(older.bytes()))
  expect bytes.size == older.bytes().size + newer_size
}

test "a build saves the second format's parts, if its budget has 4 bytes more for its last day" {
  expect least_budget(uneven_table()) == 152 + 4
  smallest = synopsis.build(uneven_table(), 152 + 4)
  check_only_adds(smallest, Saved.second_uneven_least, 4)
  check_only_adds(synopsis.build(uneven_table(), 350 + 4, [20, 21]), Saved.second_uneven_350, 4)
  expect smallest.rooms() is none
  expect smallest.total(Span(10, 11), Span(0, 8)).text() == "about 39 (21 to 57)"
}

test "a build has the first format's parts and bounds, and its estimates but for the last nights" {
  set_time_limit(120s)

  // The budget is larger by what the diagonals and the last booking day take of it.
  (number, older, newer_size) = each(
    (0, Saved.first_chain_0, 138),
    (4, Saved.first_chain_4, 24),
    (19, Saved.first_chain_19, 619),
  )
  hotel = Hotel(number)
  built = synopsis.build(hotel.table(), hotel.budget + newer_size, hotel.event_dates)
  check_only_adds(built, older, newer_size)

  (summary, first) = (synopsis.from_bytes(built.to_bytes()), synopsis.from_bytes(older.bytes()))
  for question in chain_questions(number) {
    Question { dates, leads } = question
    (total, in_first) = (summary.total(dates, leads), first.total(dates, leads))
    expect (total.low, total.high) == (in_first.low, in_first.high)
    if dates.end < hotels.dates { expect total == in_first }
  }
}

test "the smallest budget is at most 64 bytes more than in the first format" {
  expect least_budget(uneven_table(), [20, 21]) <= Saved.first_uneven_least.byte_size + 64
}

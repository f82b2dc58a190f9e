// Times a whole chain: each hotel is built and saved, and then all are loaded, held and questioned.
// The checksums show whether two versions of the package save the same bytes, and answer alike.

import crc
import random
import synopsis { Synopsis }
import ./hotels { Hotel, Question }

const hotel_count = 300
const questions_per_hotel = 20_000
const questions_per_visit = 100

fn build_all() -> List<List<u8>> {
  var saved = List<List<u8>>(), spent = 0s, checksum = u32(0)
  for number in 0..hotel_count {
    hotel = Hotel(number)
    start = Clock.monotonic()
    bytes = synopsis.build(hotel.table(), hotel.budget, hotel.event_dates).to_bytes()
    spent += Clock.monotonic() - start
    checksum = crc.crc32(checksum, bytes[..bytes.size - 4])
    saved.push(bytes)
  }

  Log.line("built and saved in {spent}")
  Console.print("{saved.sum(bytes => bytes.size)} bytes, with checksum {checksum.hex(8)}")
  saved
}

fn load_all(saved: [List<u8>]) -> List<Synopsis> {
  start = Clock.monotonic()
  chain = saved.map(bytes => synopsis.from_bytes(bytes))
  Log.line("loaded in {Clock.monotonic() - start}")
  chain
}

fn question_all(chain: [Synopsis]) {
  var rng = random.new(1), spent = 0s, checksum = 0
  for _ in 0..questions_per_hotel / questions_per_visit {
    for summary in chain {
      questions = List.filled_by(questions_per_visit, _ => Question(edit rng))
      start = Clock.monotonic()
      for question in questions {
        total = summary.total(question.dates, question.leads)
        checksum = checksum *% 31 +% (total.low + 3 * total.estimate + 5 * total.high)
      }

      spent += Clock.monotonic() - start
    }
  }

  Log.line("answered in {spent}")
  Console.print("{hotel_count * questions_per_hotel} totals, with checksum {checksum}")
}

fn main() { question_all(load_all(build_all())) }

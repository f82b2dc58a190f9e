// Times tables that are nothing like a hotel's: tiny, thin, empty, noisy, or all events.

import crc
import random
import synopsis { Span, Table }
import /support/spans { any_span }

data Case { name: Setting, dates: Size, leads: Size, most: Int, budget: Int, events: Size = 0 }

const cases = [
  Case { name: "tiny", dates: 3, leads: 2, most: 9, budget: 200 },
  Case { name: "small", dates: 30, leads: 14, most: 9, budget: 400 },
  Case { name: "one lead time", dates: 1_000_000, leads: 1, most: 60_000, budget: 10_000 },
  Case { name: "seven lead times", dates: 100_000, leads: 7, most: 9, budget: 10_000 },
  Case { name: "one date", dates: 1, leads: 1_000_000, most: 60_000, budget: 10_000 },
  Case { name: "seven dates", dates: 7, leads: 100_000, most: 9, budget: 10_000 },
  Case { name: "all zeros", dates: 1826, leads: 366, most: 0, budget: 16_000 },
  Case { name: "huge counts", dates: 1826, leads: 366, most: 4_000_000_000, budget: 16_000 },
  Case { name: "every term", dates: 1826, leads: 366, most: 3, budget: 10_000_000 },
  Case { name: "all events", dates: 1826, leads: 366, most: 3, budget: 1_000_000, events: 1826 },
]

const questions = 10_000

fn time(case: Case) {
  Case { name, dates, leads, most, budget, events } = case
  var rng = random.new(1), saved = List<u8>()
  counts = List.filled_by(dates * leads, _ => u32(rng.below(most + 1)))
  event_dates = List.filled_by(events, date => date)
  rounds = 5 + 100_000 / (dates * leads + 10)

  start = Clock.monotonic()
  for _ in 0..rounds {
    saved = synopsis.build(Table { dates, leads, counts }, budget, event_dates).to_bytes()
  }

  built = Clock.monotonic()
  for _ in 1..rounds { _ = synopsis.from_bytes(saved) }
  summary = synopsis.from_bytes(saved)
  loaded = Clock.monotonic()

  var checksum = Int(crc.crc32(0, saved[..saved.size - 4]))
  for _ in 0..questions {
    total = summary.total(any_span(edit rng, dates, :even), any_span(edit rng, leads, :even))
    checksum = checksum *% 31 +% (total.low + 3 * total.estimate + 5 * total.high)
  }

  answers = "{questions} totals in {Clock.monotonic() - loaded}, with checksum {checksum}"
  (to_build, to_load) = ((built - start) / rounds, (loaded - built) / rounds)
  Console.print("{name}: built in {to_build}, loaded in {to_load}, {answers}")
}

fn main() {
  args = Env.args()
  for case in cases {
    if args.is_empty() or args.has(case.name) { time(case) }
  }
}

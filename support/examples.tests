// The tables that several files of tests use.

import synopsis { Synopsis, Table }
import /src/plain { Sample }

// A `Table` only borrows its counts, so a function that makes one returns this.
pub data OwnedTable { dates: Int, leads: Int, counts: List<u32> }

pub fn OwnedTable.table(self) -> Table { Table { dates: @dates, leads: @leads, counts: @counts } }

pub fn filled(sample: Sample) -> OwnedTable {
  OwnedTable { dates: sample.dates, leads: sample.leads, counts: sample.counts() }
}

// Sets to 0 each cell that was booked on this day or later.
pub fn exported_on(day: Int, table: Table) -> OwnedTable {
  Table { dates, leads, counts } = table
  kept =
    List.filled_by(counts.size, at => if at / leads - at % leads < day { counts[at] } else { 0 })
  OwnedTable { dates, leads, counts: kept }
}

// Event dates for a sample, in no order and with repeats.
pub fn dates_from(picks: [u8], sample: Sample) -> List<Int> {
  picks.map(pick => Int(pick) % 16).filter(date => date < sample.dates)
}

const one_to_twelve_counts = List.filled_by(4 * 3, at => u32(at + 1))
const uneven_counts = List.filled_by(64 * 8, at => u32((7 * (at / 8) + 3 * (at % 8)) % 11))
const sold_out_counts = List.filled_by(64 * 8, at => u32(if at % 8 == at / 8 % 8 { 20 } else { 0 }))

// It's small enough to work by hand.
pub fn one_to_twelve() -> Table { Table { dates: 4, leads: 3, counts: one_to_twelve_counts } }

// Its counts jump about from 0 to 10, so a small budget can't follow them. It has 2,563 bookings,
// and 46 on its fullest night.
pub fn uneven_table() -> Table { Table { dates: 64, leads: 8, counts: uneven_counts } }

// Each night has 20 bookings, all at one lead time.
pub fn sold_out_table() -> Table { Table { dates: 64, leads: 8, counts: sold_out_counts } }

// Runs the test on a synopsis as it is, and again once it has been saved and loaded.
pub fn built_or_loaded(take summary: Synopsis) -> Synopsis {
  if each(true, false) { summary } else { synopsis.from_bytes(summary.to_bytes()) }
}

import ./src/plain { Sample }
import ./support/examples { dates_from, filled, one_to_twelve }
import ./support/tables { least_budget }

test "a table of an impossible shape is refused" {
  counts: List<u32> = [1, 2, 3, 4]
  expect build(Table { dates: 3, leads: 2, counts }, 999) fails :wrong_shape
  expect build(Table { dates: -2, leads: -2, counts }, 999) fails :wrong_shape
  expect build(Table { dates: 1 << 15, leads: 1 << 14, counts }, 999) fails :too_many_cells
  expect build(Table { dates: Int.max_value(), leads: 2, counts }, 999) fails :too_many_cells
}

test "an event outside the table is refused" {
  counts: List<u32> = [1, 2, 3, 4]
  expect build(Table { dates: 2, leads: 2, counts }, 999, [0, 2]) fails :no_such_date(2)
  expect build(Table { dates: 2, leads: 2, counts }, 999, [-1]) fails :no_such_date(-1)
}

test "a refusal names the smallest budget that works" (sample: Sample, picks: List<u8>) {
  marked = dates_from(picks, sample)
  table = filled(sample).table()
  needed = least_budget(table, marked)
  expect build(table, needed, marked).byte_size() == needed
  expect build(table, needed - 1, marked) fails :budget_too_small(_)
  expect build(table, Int.min_value()) fails :budget_too_small(_)
}

test "a budget that can't hold the events is refused" {
  counts = plain.make_counts(20, 200, :noisy, 1)
  table = Table { dates: 20, leads: 200, counts }
  expect build(table, 400, [3]).total(Span(3, 4), Span(7, 8)) == exactly(counts[607])
  expect build(table, 400, [3, 4, 5, 6]) fails :budget_too_small(_)
}

// Why a build with no budget and no rooms is refused.
fn first_refusal(table: Table, marked: [Int]) -> Text {
  _ = build(table, 0, marked, 0) catch refusal { return refusal.text() }
  panic("nothing fits in no bytes")
}

test "a build with several faults is refused for the first" {
  expect first_refusal(Table { dates: -1, leads: Int.max_value(), counts: [] }, [9])
    == "the table doesn't have one count for each date and lead time"
  expect first_refusal(Table { dates: 268_435_457, leads: 0, counts: [] }, [9])
    == "the table has more than 268435456 cells, dates or lead times"
  expect first_refusal(one_to_twelve(), [1, 9, -1]) == "the event on date 9 is outside the table"
}

test "the longest tables that have no cells are built within a test's limit on steps" {
  (dates, leads) = each((max_cells, 0), (0, max_cells))
  summary = build(Table { dates, leads, counts: [] }, 1000)
  expect summary.total(Span(0, dates), Span(0, leads)) == exactly(0)
}

import cursor
import ./axis { Axis }
import ./plain { Sample }
import ./ranking { Ranking }

test "a hotel's terms are held as bands, in no more memory than their tree" {
  shape = Shape { dates: Axis(600), leads: Axis(366) }
  rows = plain.make_counts(600, 366, :late, 1)
  budget = each(4000, 16_000)
  terms = Ranking(plain.shortlist_of(shape, rows, budget), budget).best_within(budget)
  held = Terms.pack(shape, terms)
  expect held.byte_size() == Tree.pack(terms).byte_size()
  expect held is :bands(stand_in) and stand_in.bands.byte_size() <= held.byte_size()
}

test "a forged tree that loads is saved and answered as it stands" (at: u16, bit: u8) {
  shape = Shape { dates: Axis(300), leads: Axis(100) }
  rows = plain.make_counts(300, 100, :late, 1)
  terms = Ranking(plain.shortlist_of(shape, rows, 6000), 6000).best_within(6000)
  expect Terms.pack(shape, terms) is :bands(_)

  var forged = List<u8>()
  Tree.pack(terms).write(edit forged)
  forged[Int(at) % (if bit < 200 { 8 + terms.values.size / 4 } else { forged.size })] ^= u8(1)
    << (bit % 8)
  var input = cursor.new(forged), again = cursor.new(forged)
  loaded = (Terms.read(edit input, shape) catch _ { return }) else return
  expected = Tree.read(edit again, shape) else panic("it was just read")

  var saved = List<u8>()
  loaded.write(shape, edit saved)
  expect forged.starts_with(saved)
  for start in 0..39 {
    (dates, leads) = (Span(start, start + 20), Span(start, 100 - start % 2 * 55))
    expect loaded.sum_in(shape, dates, leads) == expected.estimate(shape, dates, leads)
  }
}

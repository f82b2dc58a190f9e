import ./axis { Axis }
import ./haar { Shape }
import ./plain { Sample, Term }

fn rank(shape: Shape, counts: [u32], budget: Int) -> Ranking {
  Ranking(plain.shortlist_of(shape, counts, budget), budget)
}

// Every term of the transform, with a row for each date node. Those that are left out are zero.
fn all_terms(shape: Shape, counts: [u32]) -> List<Int> {
  var values = List.filled(shape.dates.padded() * shape.leads.padded(), 0)
  terms = rank(shape, counts, 100_000).all_within(100_000) else panic("they all fit")
  for term in plain.terms_of(terms) {
    values[Int(term.date_node) * shape.leads.padded() + term.lead_node] = term.value
  }

  values
}

test "a transform, worked by hand" {
  counts: List<u32> = [5, 3, 1, 4, 0, 2]
  expect all_terms(Shape { dates: Axis(2), leads: Axis(3) }, counts) == [15, 9, 6, 3, 3, 5, -2, -1]
}

test "each term is the signed sum of its block" (sample: Sample) {
  shape = sample.shape()
  counts = sample.counts()
  for at, value in all_terms(shape, counts) {
    expect value == plain.term(shape, counts, at / shape.leads.padded(), at % shape.leads.padded())
  }
}

test "terms are exact on both sides of the largest total that an F32 holds" {
  shape = Shape { dates: Axis(2), leads: Axis(2) }
  most = u32((1 << 24) + each(-4..3))
  counts: List<u32> = [most, 1, 0, 1]
  expect all_terms(shape, counts) == [Int(most) + 2, most - 2, most, most]
}

test "the chosen terms make a tree that fits the budget" (sample: Sample, spare: u8) {
  budget = rank(sample.shape(), sample.counts(), 0).least_size() + spare
  terms = rank(sample.shape(), sample.counts(), budget).best_within(budget)
  expect tree.Tree.pack(terms).byte_size() <= budget
}

test "terms that are called complete give the table exactly" (sample: Sample) {
  shape = sample.shape()
  budget = each(100, 300, 10_000)
  if rank(shape, sample.counts(), budget).all_within(budget) is some(terms) {
    expected = sample.counts().map(count => Int(count) << shape.fraction_bits())
    expect plain.rebuild(shape, plain.terms_of(terms)) == expected
  } else {
    expect budget < 10_000
  }
}

test "a flat table needs only its total" {
  shape = Shape { dates: Axis(16), leads: Axis(16) }
  terms = rank(shape, List.filled(256, u32(3)), 9999).best_within(9999)
  expect terms.values == [768, 0]
}

test "a large term is found under parents that are zero" {
  shape = Shape { dates: Axis(64), leads: Axis(16) }

  // Only the first half of the dates is noisy. The second is flat, but for four cells that cancel.
  var counts = plain.make_counts(32, 16, :noisy, 1).map(count => count + 1000)
  counts.grow_to(64 * 16, 1000)
  (counts[50 * 16 + 6], counts[50 * 16 + 7]) = (2000, 0)
  (counts[51 * 16 + 6], counts[51 * 16 + 7]) = (0, 2000)
  terms = rank(shape, counts, 200).best_within(200)
  expect plain.terms_of(terms).has(Term { date_node: 32 + 25, lead_node: 8 + 3, value: 4000 })
}

// Why the changes give each corner what the terms do, before and after they're sorted.

part of changes

spec fn has_column<N: Amount>(changes: [Change<N>], dates: Axis, terms: Kept, column: Int) -> Bool {
  padding = terms.values.size + column
  0 <= column
    and padding < changes.size
    and changes[column].date == 0
    and changes[column].lead_node == terms.lead_node(column)
    and changes[padding].date == dates.size - 1
    and changes[padding].lead_node == terms.lead_node(column)
}

// The changes of the terms from `done` on are still past every date, as the spare one is.
spec fn is_laid_out<N: Amount>(changes: [Change<N>], dates: Axis, terms: Kept, done: Int) -> Bool {
  0 <= done
    and changes.size == terms.values.size + terms.spine_size + 1
    and changes[changes.size - 1].date == 1 << dates.levels
    and (every at in done..terms.values.size { changes[at].date == 1 << dates.levels })
    and every column in 0..terms.spine_size { has_column(changes, dates, terms, column) }
}

// Whether this is the reach of the term at `at`, when the terms before `done` have been added.
spec fn Reach.is_of<N: Amount>(
  self,
  at: Int,
  changes: [Change<N>],
  dates: Axis,
  terms: Kept,
  done: Int,
) -> Bool {
  start = dates.start_of(@date_node)
  end = start + dates.size_of(@date_node)
  lead_node = terms.lead_node(at)
  1 <= @date_node == terms.date_node(at)
    and @column < terms.spine_size
    and terms.lead_node(@column) == lead_node
    and @first < min(done, changes.size)
    and changes[@first].date == start
    and changes[@first].lead_node == lead_node
    and @last < changes.size
    and changes[@last].date == end
    and if @last < done { changes[@last].lead_node == lead_node } else { @last == changes.size - 1 }
}

proof fn has_no_effect<N: Amount>(changes: [Change<N>], leads: Axis, date: Int, lead: Int) {
  require every change in changes { change.date >= date }
  claim corner(changes, leads, date, lead) == 0
}

// A change gains a step, or takes the place of one that had no effect.
proof fn adds_step<N: Amount>(
  before: [Change<N>],
  after: [Change<N>],
  leads: Axis,
  at: Int,
  from: Int,
  lead_node: Int,
  step: Int,
  date: Int,
  lead: Int,
) {
  require 0 <= at < before.size, after == before.with_item_at(at, after[at]), after[at].date == from
  require (from >= date and before[at].date >= date)
    or (after[at].lead_node == lead_node
      and if before[at].date >= date {
        after[at].step.exact() == step
      } else {
        before[at].date == from
          and before[at].lead_node == lead_node
          and after[at].step.exact() == before[at].step.exact() + step
      })

  claim corner(after, leads, date, lead)
    == corner(before, leads, date, lead) + step * max(date - from, 0) * leads.share(lead_node, lead)

  sum_with(before, at, after[at], change => change.effect(leads, date, lead))
}

proof fn adds_column<N: Amount>(
  before: [Change<N>],
  after: [Change<N>],
  shape: Shape,
  terms: Kept,
  column: Int,
) {
  spec padding = terms.values.size + column
  spec extra = (1 << shape.dates.levels) - shape.dates.size

  require terms.is_ordered(), 0 <= column < terms.spine_size, padding < before.size == after.size
  require after == before.with_item_at(column, after[column]).with_item_at(padding, after[padding])
  require before[column].date >= shape.dates.size, before[padding].date >= shape.dates.size
  require has_column(after, shape.dates, terms, column), stand_for(before, shape, terms, column)
  require after[column].step.exact() == terms.values[column],
    after[padding].step.exact() == terms.values[column] * extra

  claim stand_for(after, shape, terms, column + 1)

  between = before.with_item_at(column, after[column])
  (value, lead_node) = (terms.values[column], terms.lead_node(column))
  kept.finds_tops(terms, column)
  prove every date in 0..=shape.dates.size {
    every lead in 0..=shape.leads.size {
      corner(after, shape.leads, date, lead) == terms.sum_before(shape, column + 1, date, lead)
    }
  } by {
    adds_step(before, between, shape.leads, column, 0, lead_node, value, date, lead)
    adds_step(
      between,
      after,
      shape.leads,
      padding,
      shape.dates.size - 1,
      lead_node,
      value * extra,
      date,
      lead,
    )
    unfold shape.dates.share(0, date)
  }
}

// The steps at a block's start, middle and end, and the one for the padding, add up to its share.
proof fn steps_give_share(along: Axis, node: Int, value: Int, edge: Int, factor: Int) {
  spec start = along.start_of(node)
  spec half = along.size_of(node) / 2
  spec step = value * blocks_like(node)
  spec before_padding = max(half - (start + half - along.size).abs(), 0)

  require node >= 1, 0 <= edge <= along.size

  claim value * along.share(node, edge) * factor
    == step * max(edge - start, 0) * factor
      + step * max(edge - (start + 2 * half), 0) * factor
      + -2 * step * max(edge - (start + half), 0) * factor
      + -step * before_padding * max(edge - (along.size - 1), 0) * factor

  axis.block_is_inside(along, node)
  unfold along.share(node, edge)
  ramps = max(edge - start, 0)
    + max(edge - (start + 2 * half), 0)
    - 2 * max(edge - (start + half), 0)
    - before_padding * max(edge - (along.size - 1), 0)
  prove along.share(node, edge) == ramps * blocks_like(node)
}

spec fn have_same_corners<N: Amount>(a: [Change<N>], b: [Change<N>], shape: Shape) -> Bool {
  every date in 0..=shape.dates.size {
    every lead in 0..=shape.leads.size {
      corner(a, shape.leads, date, lead) == corner(b, shape.leads, date, lead)
    }
  }
}

// How many of the first changes are on a date. Those in the padding count as the one after the
// last.
spec fn count_on<N: Amount>(changes: [Change<N>], dates: Int, date: Int, count: Int) -> Int {
  decreases count
  claim result >= 0

  if not (1 <= count <= changes.size) { return 0 }
  count_on(changes, dates, date, count - 1) + Int(min(Int(changes[count - 1].date), dates) == date)
}

spec fn count_before<N: Amount>(changes: [Change<N>], dates: Int, date: Int) -> Int {
  decreases date
  claim result >= 0

  if date <= 0 {
    0
  } else {
    count_before(changes, dates, date - 1) + count_on(changes, dates, date - 1, changes.size)
  }
}

// A date's part of the list has its changes so far, and then ones that have no effect.
spec fn is_filling<N: Amount>(
  sorted: [Change<N>],
  changes: [Change<N>],
  dates: Int,
  date: Int,
  place: Int,
) -> Bool {
  every at in count_before(changes, dates, date)..min(
    count_before(changes, dates, date + 1),
    sorted.size,
  ) {
    sorted[at].date == if at < place { date } else { dates }
  }
}

spec fn is_sorting<N: Amount>(
  sorted: [Change<N>],
  places: [u32],
  changes: [Change<N>],
  dates: Size,
  done: Int,
) -> Bool {
  places.size == dates + 2
    and (every date in 0..=dates {
      places[date] == count_before(changes, dates, date) + count_on(changes, dates, date, done)
    })
    and (every date in 0..dates { is_filling(sorted, changes, dates, date, places[date]) })
    and every at in count_before(changes, dates, dates)..sorted.size { sorted[at].date >= dates }
}

proof fn places_change<N: Amount>(
  old_sorted: [Change<N>],
  old_places: [u32],
  sorted: [Change<N>],
  places: [u32],
  changes: [Change<N>],
  shape: Shape,
  done: Int,
) {
  spec dates = shape.dates.size

  require 0 <= done < changes.size, is_sorting(old_sorted, old_places, changes, dates, done)

  spec own = min(Int(changes[done].date), dates)
  spec place = Int(old_places[own])

  require have_same_corners(old_sorted, changes[..done], shape)
  require place < old_sorted.size, sorted == old_sorted.with_item_at(place, changes[done])
  require places.size == old_places.size,
    every k in 0..places.size { places[k] == old_places[k] + Int(k == own) }

  claim is_sorting(sorted, places, changes, dates, done + 1)
  claim have_same_corners(sorted, changes[..done + 1], shape)

  prove count_before(changes, dates, own) <= place < count_before(changes, dates, own + 1)
  prove every date in 0..dates { is_filling(sorted, changes, dates, date, places[date]) }

  prove every date in 0..=dates {
    every lead in 0..=shape.leads.size {
      corner(sorted, shape.leads, date, lead)
        == corner(changes[..done + 1], shape.leads, date, lead)
    }
  } by {
    prove corner(changes[..done + 1], shape.leads, date, lead)
      == corner(changes[..done], shape.leads, date, lead)
        + changes[done].effect(shape.leads, date, lead)
  }
}

proof fn is_sorted_up_to<N: Amount>(
  sorted: [Change<N>],
  places: [u32],
  changes: [Change<N>],
  dates: Size,
  date: Int,
) {
  spec end = min(count_before(changes, dates, date), sorted.size)

  require is_sorting(sorted, places, changes, dates, changes.size), 0 <= date <= dates
  decreases date

  claim is_in_order(sorted[..end]) and every at in 0..end { sorted[at].date < date }

  if date > 0 { is_sorted_up_to(sorted, places, changes, dates, date - 1) }
}

proof fn ends_sorted<N: Amount>(
  sorted: [Change<N>],
  places: [u32],
  changes: [Change<N>],
  shape: Shape,
) {
  spec dates = shape.dates.size

  require dates > 0, is_sorting(sorted, places, changes, dates, changes.size)
  require have_same_corners(sorted, changes, shape)

  spec end = min(Int(places[dates - 1]), sorted.size)
  claim is_in_order(sorted[..end]) and have_same_corners(sorted[..end], changes, shape)

  is_sorted_up_to(sorted, places, changes, dates, dates)
  prove every date in 0..=dates {
    every lead in 0..=shape.leads.size {
      corner(sorted[..end], shape.leads, date, lead) == corner(sorted, shape.leads, date, lead)
    }
  } by {
    has_no_effect(sorted[end..], shape.leads, date, lead)
  }
}

proof fn gives_cell<N: Amount>(changes: [Change<N>], made: Int, leads: Axis, date: Int, lead: Int) {
  require 0 <= made <= changes.size,
    every at, change in changes { (at < made) == (change.date <= date) }
  decreases changes.size
  claim changes[..made].sum(change => change.cell(leads, lead))
    == corner(changes, leads, date + 1, lead + 1)
      - corner(changes, leads, date, lead + 1)
      - (corner(changes, leads, date + 1, lead) - corner(changes, leads, date, lead))

  if changes.size > 0 {
    (earlier, last) = (changes[..changes.size - 1], changes[changes.size - 1])
    gives_cell(earlier, min(made, earlier.size), leads, date, lead)
  }
}

proof fn jumps_give_share(along: Axis, node: Int, value: Int, at: Int) {
  spec start = along.start_of(node)
  spec end = start + along.size_of(node)
  spec middle = if node == 0 { end } else { start + along.size_of(node) / 2 }
  spec step = value * blocks_like(node)
  spec in_padding = 2 * max(middle, along.size) - max(start, along.size) - max(end, along.size)

  require node >= 0, along.size_of(node) % 2 == 0, 0 <= at < along.size

  claim value * (along.share(node, at + 1) - along.share(node, at))
    == (if start <= at { step } else { 0 })
      + (if middle <= at { -2 * step } else { 0 })
      + (if end <= at { step } else { 0 })
      + (if end > along.size and at == along.size - 1 { step * in_padding } else { 0 })

  axis.block_is_inside(along, node)
  signs = Int(start <= at)
    - 2 * Int(middle <= at)
    + Int(end <= at)
    + if end > along.size and at == along.size - 1 { in_padding } else { 0 }
  prove along.share(node, at + 1) - along.share(node, at) == signs * blocks_like(node)
}

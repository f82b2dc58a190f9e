// What a tree's bytes stand for, and why `pack` writes them so.

part of tree

spec fn Tree.group_of(self, term: Int) -> Group {
  @groups[(term / group_size).clamp(0, @groups.size - 1)]
}

spec fn Tree.width_at(self, group: Int) -> Int {
  claim 1 <= result <= max_width

  if not (0 <= group < @groups.size - 1) { return 1 }
  Int(@groups[group + 1].widths_before) - @groups[group].widths_before
}

spec fn signed(number: Int, width: Width) -> Int {
  if number < 1 << (width - 1) { number } else { number - (1 << width) }
}

spec fn Tree.value_at(self, term: Int) -> Int {
  opaque

  claim -(1 << 56) <= result <= 1 << 56

  width = @width_at(term / group_size)
  signed(
    number_at(
      @values,
      @group_of(term).widths_before * group_size + term % group_size * width,
      width,
    ),
    width,
  )
}

spec fn sides_in(bits: u64, term: Int) -> Int {
  Int((bits >> (term.floor_mod(group_size) * 2)) & 3)
}

spec fn ones_in(bits: u64, term: Int) -> Int {
  (bits & ((u64(1) <<% (term.floor_mod(group_size) * 2)) -% 1)).count_ones()
}

spec fn Tree.sides_at(self, term: Int) -> Int { sides_in(@group_of(term).children, term) }

spec fn Tree.has_child(self, term: Int, side: Int) -> Bool {
  if side == 0 { @sides_at(term) % 2 == 1 } else { @sides_at(term) >= 2 }
}

// How many children are stored before a term's child on this side.
spec fn Tree.child_number(self, term: Int, side: Int) -> Int {
  group = @group_of(term)
  group.children_before
    + ones_in(group.children, term)
    + if side == 0 { 0 } else { @sides_at(term) % 2 }
}

proof fn counts_bits(bits: u64, at: Int, side: Side) {
  require 0 <= at < group_size

  spec bit = u64(1) <<% (at * 2 + side)
  spec sides = sides_in(bits, at)
  spec before = (bits & (bit -% 1)).count_ones()
  claim (bits & bit != 0) == if side == 0 { sides % 2 == 1 } else { sides >= 2 } by { cases at }
  claim before == ones_in(bits, at) + if side == 0 { 0 } else { sides % 2 }
  claim before + Int(bits & bit != 0) <= bits.count_ones()

  ones_grow(bits, at)
}

proof fn next_ones(bits: u64, at: Int) {
  require 0 <= at < group_size
  claim ones_in(bits, at) + (sides_in(bits, at) + 1) / 2
    == if at < group_size - 1 { ones_in(bits, at + 1) } else { bits.count_ones() }
}

proof fn ones_grow(bits: u64, at: Int) {
  require 0 <= at < group_size
  decreases group_size - at
  claim ones_in(bits, at) + (sides_in(bits, at) + 1) / 2 <= bits.count_ones()

  next_ones(bits, at)
  if at < group_size - 1 { ones_grow(bits, at + 1) }
}

proof fn later_groups(packed: Tree, group: Int) {
  require 0 <= group < packed.groups.size
  decreases packed.groups.size - group
  claim packed.groups[group].children_before
    <= packed.groups[packed.groups.size - 1].children_before

  if group + 1 < packed.groups.size { later_groups(packed, group + 1) }
}

// A tree counts the same children before each term as its terms do.
proof fn counts_children(packed: Tree, terms: Kept, term: Int) {
  require packed.holds(terms), 0 <= term <= packed.capacity()
  decreases term
  claim packed.child_number(term, 0) == children_before(terms.children, term)

  if term > 0 {
    counts_children(packed, terms, term - 1)
    next_ones(packed.group_of(term - 1).children, (term - 1) % group_size)
    prove packed.sides_at(term - 1) == (terms.children.get(term - 1) else 0)
  }
}

pub proof fn is_safe_to_search(packed: Tree, terms: Kept) {
  require packed.holds(terms), packed.capacity() <= u32.max_value()
  claim packed.is_safe()

  counts_children(packed, terms, packed.capacity())
  no_more_children(terms.children, packed.capacity())
}

proof fn no_more_children(children: [Children], at: Int) {
  require children.size <= at
  decreases at
  claim children_before(children, at) == children_before(children, children.size)

  if children.size < at { no_more_children(children, at - 1) }
}

proof fn extends_sign(word: u64, width: Width) {
  claim Int.wrap(word <<% (64 - width)) >> (64 - width)
    == signed(word & low_bits.low_mask(width), width)
}

spec fn group_width(values: [Int], group: Int) -> Int {
  claim result >= 1

  end = ((group + 1) * group_size).clamp(0, values.size)
  width_for(widths_of(values)[(group * group_size).clamp(0, end)..end])
}

// The sum of the widths of so many groups.
spec fn width_before(values: [Int], group: Int) -> Int {
  claim result >= 0

  if group <= 0 {
    0
  } else {
    width_before(values, group - 1) + group_width(values, group - 1)
  }
}

spec fn position_of(values: [Int], term: Int) -> Int {
  width_before(values, term / group_size) * group_size
    + term % group_size * group_width(values, term / group_size)
}

spec fn wrote_values(out: low_bits.Writer, values: [Int], count: Int) -> Bool {
  every at in 0..count {
    width = group_width(values, at / group_size)
    0 <= position_of(values, at)
      and position_of(values, at) + width <= out.position()
      and out.number_at(position_of(values, at), width)
        == (values.get(at) else 0).floor_mod(1 << width)
  }
}

proof fn keeps_number(before: low_bits.Writer, after: low_bits.Writer, position: Int, width: Int) {
  require after.extends(before), 0 <= position, position + width <= before.position()
  claim after.number_at(position, width) == before.number_at(position, width)
}

proof fn splits_number(out: low_bits.Writer, position: Int, low: Int, high: Int) {
  require 0 <= low, 0 <= high
  decreases low
  claim out.number_at(position, low + high)
    == out.number_at(position, low) + pow2(low) * out.number_at(position + low, high)

  if low > 0 { splits_number(out, position + 1, low - 1, high) }
}

proof fn joins_halves(value: Int, width: Width) {
  require Int.min_value() <= value <= Int.max_value()
  claim value.floor_mod(1 << width)
    == if width <= 32 {
      u64.wrap(value) % pow2(width)
    } else {
      u64.wrap(value) % pow2(32) + pow2(32) * (u64.wrap(value >> 32) % pow2(width - 32))
    }
}

proof fn writes_value(before: low_bits.Writer, after: low_bits.Writer, values: [Int], at: Int) {
  spec width = group_width(values, at / group_size)

  require 0 <= at, wrote_values(before, values, at), after.extends(before)
  require before.position() == position_of(values, at),
    after.position() == before.position() + width
  require after.number_at(before.position(), width) == (values.get(at) else 0).floor_mod(1 << width)

  claim wrote_values(after, values, at + 1)

  prove every k in 0..at {
    after.number_at(position_of(values, k), group_width(values, k / group_size))
      == before.number_at(position_of(values, k), group_width(values, k / group_size))
  } by {
    keeps_number(before, after, position_of(values, k), group_width(values, k / group_size))
  }
}

proof fn fits_width(widths: [Int], at: Int) {
  require 0 <= at < widths.size
  decreases widths.size
  claim widths[at] <= width_for(widths)

  if at < widths.size - 1 { fits_width(widths[..widths.size - 1], at) }
}

proof fn reads_sign(value: Int, width: Width) {
  require bits_in(value) <= width
  claim signed(value.floor_mod(1 << width), width) == value
}

proof fn adds_widths(packed: Tree, values: [Int], group: Int) {
  require 0 <= group < packed.groups.size, packed.groups[0].widths_before == 0
  require every at in 0..group { packed.width_at(at) == group_width(values, at) }
  decreases group
  claim packed.groups[group].widths_before == width_before(values, group)

  if group > 0 { adds_widths(packed, values, group - 1) }
}

proof fn reads_values(packed: Tree, out: low_bits.Writer, values: [Int]) {
  require values.size <= packed.capacity(), wrote_values(out, values, packed.capacity())
  require packed.groups[0].widths_before == 0,
    every at in 0..packed.groups.size - 1 { packed.width_at(at) == group_width(values, at) }
  require low_bits.written_bits_match(
    packed.values,
    packed.values.size,
    0,
    out.out,
    out.out.size,
    out.buffer,
    8 * out.out.size + 64,
  )
  claim every at, value in values { packed.value_at(at) == value } by {
    (group, width) = (at / group_size, packed.width_at(at / group_size))

    adds_widths(packed, values, group)
    low_bits.written_number_reads_back(
      packed.values,
      out.out,
      out.out.size,
      out.buffer,
      position_of(values, at),
      width,
    )
    fits_width(
      widths_of(values)[group * group_size..min((group + 1) * group_size, values.size)],
      at % group_size,
    )
    reads_sign(value, width)
  }
}

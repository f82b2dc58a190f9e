// The terms that were kept, packed into a tree that's searched without unpacking it.
//
// They're in the order of kept.stet, so a child is found by counting the bits that are set before
// its own.

part tree_search, proofs/tree, proofs/tree_search

import cursor { Cursor }
import cursor/low_bits { number_at }
import ./axis { Axis, Edges, Leg, Side, Span }
import ./haar { Shape }
import ./kept { Children, Kept, Value, children_before }

// One unaligned 64-bit load can read a value of this width.
pub const max_width = 56
const group_size = 32
const group_bytes = 16

type Width = Int where 1 <= it <= max_width

// Terms that are stored together are alike in size, so each group of them has its own width.
data Group {
  children: u64,  // Two bits for each term.
  children_before: u32,
  widths_before: u32,
}

// The last group has no terms, and only says where the one before it ends.
pub type Tree { spine_size: u32, groups: List<Group>, values: List<u8> }
  claim @groups.size >= 1 and @groups[0].children_before == 0
  claim every at in 1..@groups.size { @groups[at].follows(@groups[at - 1]) }

spec fn Group.follows(self, other: Group) -> Bool {
  @children_before == other.children_before + other.children.count_ones()
    and 1 <= Int(@widths_before) - other.widths_before <= max_width
}

// How many terms its groups have room for.
spec fn Tree.capacity(self) -> Int { (@groups.size - 1) * group_size }

// Whether every child that its bits name is within that, so that a search can't step out.
pub spec fn Tree.is_safe(self) -> Bool {
  @groups[@groups.size - 1].children_before + @spine_size < @capacity() <= u32.max_value()
}

// Whether it has just these terms.
pub spec fn Tree.holds(self, terms: Kept) -> Bool {
  terms.is_ordered()
    and @spine_size == terms.spine_size
    and terms.values.size <= @capacity()
    and (every at, value in terms.values { @value_at(at) == value })
    and every at in 0..@capacity() { @sides_at(at) == (terms.children.get(at) else 0) }
}

// The bits that a value needs in two's complement, by definition.
pub spec fn bits_in(value: Int) -> Int {
  opaque

  claim result >= 1

  Int(min(max(value, -1 - value), Int.max_value())).bit_width() + 1
}

// The width of a group whose terms have these widths.
spec fn width_for(widths: [Int]) -> Int {
  claim result >= 1

  last = widths.last() else return 1
  max(width_for(widths[..widths.size - 1]), last)
}

// The bytes that the first so many groups take, if all the terms have these widths.
spec fn groups_size(widths: [Int], groups: Int) -> Int {
  if groups <= 0 { return 0 }
  end = min(groups * group_size, widths.size)
  start = min((groups - 1) * group_size, end)
  groups_size(widths, groups - 1) + group_bytes + width_for(widths[start..end]) * group_size / 8
}

// The bytes that a tree takes, if its terms have these widths.
pub spec fn size_for(widths: [Int]) -> Int {
  group_bytes + groups_size(widths, (widths.size + group_size - 1) / group_size)
}

pub spec fn widths_of(values: [Int]) -> [Int] { values.map(value => bits_in(value)) }

pub simd fn Tree.pack(terms: Kept) -> Tree {
  claim result.byte_size() == size_for(widths_of(terms.values))
  claim if terms.is_ordered() { result.holds(terms) }
  claim result.capacity() < terms.values.size + group_size

  var children = List<u64>(), widths = List<Width>(), values = low_bits.Writer.new()
  for start in 0..terms.values.size by group_size {
    invariant widths.size * group_size == start and children.size == widths.size
    invariant values.position()
      == 8 * (groups_size(widths_of(terms.values), widths.size) - group_bytes * widths.size)
    invariant low_bits.is_clean_word(values.buffer, values.pending)
    invariant values.position() == group_size * width_before(terms.values, widths.size)
    invariant every at, width in widths { width == group_width(terms.values, at) }
    invariant wrote_values(values, terms.values, start)
    invariant every at in 0..start {
      sides_in(children[at / group_size], at)
        == if at < terms.values.size { terms.children.get(at) else 0 } else { 0 }
    }

    end = min(start + group_size, terms.values.size)
    children.push(children_bits(terms.children[start..end]))
    width = widest(terms.values[start..end])
    prove widths_of(terms.values)[start..end] == widths_of(terms.values[start..end])
    prove width == group_width(terms.values, widths.size)
    for at in start..start + group_size {
      invariant values.position()
        == group_size * width_before(terms.values, widths.size) + (at - start) * width
      invariant low_bits.is_clean_word(values.buffer, values.pending)
      invariant wrote_values(values, terms.values, at)

      spec before = values
      put_value(edit values, if at < end { terms.values[at] } else { 0 }, width)
      proof writes_value(before, values, terms.values, at)
    }

    widths.push(width)
  }

  spec written = values
  packed = assemble(u32(terms.spine_size), children, widths, values.finish())
  proof reads_values(packed, written, terms.values)
  packed
}

inline fn children_bits(group: [Children]) -> u64 {
  proved require group.size <= group_size
  claim every at in 0..group_size { sides_in(result, at) == (group.get(at) else 0) }
  claim never panics

  var bits = u64(0)
  for at, sides in group {
    invariant every k in 0..group_size {
      sides_in(bits, k) == if k < at { group[k] } else { 0 }
    }

    prove every k in 0..group_size {
      sides_in(bits | (u64(sides) << (2 * at)), k)
        == if k == at { sides } else { sides_in(bits, k) }
    }

    bits |= u64(sides) << (2 * at)
  }

  bits
}

inline fn put_value(edit out: low_bits.Writer, value: Int, width: Width) {
  proved require low_bits.is_clean_word(out.buffer, out.pending)
  claim low_bits.is_clean_word(out.buffer, out.pending) and out.extends(old out)
  claim out.position() == (old out).position() + width
  claim out.number_at((old out).position(), width) == value.floor_mod(1 << width)
  claim never panics

  out.put(value, min(width, 32))
  proof joins_halves(value, width)
  if width > 32 {
    spec half = out
    out.put(value >> 32, width - 32)
    proof keeps_number(half, out, (old out).position(), 32)
    proof splits_number(out, (old out).position(), 32, width - 32)
  }
}

fn assemble(spine_size: u32, children: [u64], widths: [Width], take values: List<u8>) -> Tree {
  proved require children.size == widths.size
  claim result.groups.size == widths.size + 1
    and result.values == values
    and result.spine_size == spine_size
  claim result.groups[0].widths_before == 0
  claim result.groups[widths.size].children_before == children.sum(bits => bits.count_ones())
  claim every at, width in widths {
    result.groups[at].children == children[at] and result.width_at(at) == width
  }

  var groups =
    List.filled(widths.size + 1, Group { children: 0, children_before: 0, widths_before: 0 })
  for at, width in widths {
    invariant groups.size == widths.size + 1
      and groups[0].children_before == 0 == groups[0].widths_before
    invariant groups[at].children_before == children[..at].sum(bits => bits.count_ones())
    invariant every k in 0..at {
      groups[k].children == children[k]
        and groups[k + 1].follows(groups[k])
        and groups[k + 1].widths_before == groups[k].widths_before + widths[k]
    }

    groups[at].children = children[at]
    groups[at + 1].children_before = groups[at].children_before + u32(children[at].count_ones())
    groups[at + 1].widths_before = groups[at].widths_before + u32(width)
  }

  values.shrink_to_fit()
  Tree { spine_size, groups, values }
}

// The bits that a value needs in two's complement.
pub inline fn width_of(value: Int) -> Width {
  claim result == bits_in(value)

  prove value ^ (value >> 63) == max(value, -1 - value) by bits
  (value ^ (value >> 63)).bit_width() + 1
}

// The bits that the widest of some values needs.
pub inline fn widest(values: [Value]) -> Width {
  claim result == width_for(widths_of(values))

  var magnitudes = 0
  for at, value in values {
    invariant magnitudes >= 0 and bits_in(magnitudes) == width_for(widths_of(values[..at]))

    proof width_of_either(magnitudes, value)
    magnitudes |= value ^ (value >> 63)
  }

  width_of(magnitudes)
}

// Returns the terms that `pack` would make this tree from, or none if it's a forgery that has none.
pub simd fn Tree.unpack(self, shape: Shape) -> Kept? {
  proved require @is_safe()
  claim if result is some(terms) { terms.is_ordered() and terms.has_lead_nodes_of(shape) }
  claim never panics

  spine_size = Int(@spine_size)
  count = Int(@groups[@groups.size - 1].children_before) + 1 + spine_size
  var values = List<Value>.filled(count, 0), children = List<Children>.filled(count, 0)
  for at in 0..count {
    values[at] = @value(u32(at))
    children[at] = u8((@groups[at / group_size].children >> (at % group_size * 2)) & 3)
  }

  terms = Kept { spine_size, values, children }
  if terms.is_tree_of(shape) and Tree.pack(terms) == self { terms } else { none }
}

// The `byte_size` of the tree that `pack` would make.
pub simd fn size_of(terms: Kept) -> Size {
  claim result == size_for(widths_of(terms.values))

  var size = group_bytes
  for group in 0..terms.values.size.ceil_div(group_size) {
    invariant size == group_bytes + groups_size(widths_of(terms.values), group)

    (start, end) = (group * group_size, min((group + 1) * group_size, terms.values.size))
    size += group_bytes + widest(terms.values[start..end]) * group_size / 8
  }

  size
}

pub fn Tree.byte_size(self) -> Int { @groups.size * group_bytes + @values.size }

// The `byte_size` of the tree that `pack` would make, from terms that have these widths.
pub inline fn packed_size(widths: [u8]) -> Int {
  claim result == size_for(widths.map(width => Int(width)))

  var size = group_bytes
  for number in 0..widths.size.ceil_div(group_size) {
    invariant size == group_bytes + groups_size(widths.map(width => Int(width)), number)

    (start, end) = (number * group_size, min((number + 1) * group_size, widths.size))
    widest = if end - start == group_size {
      largest(widths[start..start + group_size])
    } else {
      largest(widths[start..end])
    }

    size += group_bytes + Int(widest) * group_size / 8
  }

  size
}

inline fn largest(widths: [u8]) -> u8 {
  claim result == width_for(widths.map(width => Int(width)))

  var most = u8(1)
  for next in widths { most = max(most, next) }

  most
}

// A term takes at least this many bits, whatever group it's in.
pub inline fn least_bits(value: Int) -> Int { width_of(value) + 8 * group_bytes / group_size }

inline fn Tree.value(self, term: u32) -> Value {
  proved require term < @capacity()
  claim result == @value_at(term)
  claim never panics

  group = Int(term) / group_size
  before = @groups[group].widths_before
  width: Width = @groups[group + 1].widths_before - before
  position = Int(before) * group_size + Int(term) % group_size * width
  word = low_bits.peek_at(@values, position)
  proof low_bits.buffer_has_number(word, @values, position, 64 - (position & 7), width)
  proof extends_sign(word, width)
  Int.wrap(word <<% (64 - width)) >> (64 - width)
}

// Returns whether a term has a child on this side, and how many children are stored before that
// one.
inline fn Tree.child(self, term: u32, side: Side) -> (Bool, u32) {
  proved require term < @capacity(), @is_safe()
  claim result.0 == @has_child(term, side) and result.1 == @child_number(term, side)
  claim result.1 + Int(result.0) + @spine_size < @capacity()
  claim never panics

  proof counts_bits(@groups[Int(term) / group_size].children, Int(term) % group_size, side)
  proof later_groups(self, Int(term) / group_size + 1)
  group = @groups[Int(term) / group_size]
  bit = u64(1) << (Int(term) % group_size * 2 + side)
  (
    group.children & bit != 0,
    group.children_before + u32((group.children & (bit - 1)).count_ones()),
  )
}

pub fn Tree.write(self, edit out: List<u8>) {
  claim out.size <= old out.size + 8 + @byte_size()

  out.put_le32(@spine_size)
  out.put_le32(u32(@groups.size - 1))
  for at in 0..@groups.size - 1 {
    out.put_le64(@groups[at].children)
    out.push(u8(@groups[at + 1].widths_before - @groups[at].widths_before))
  }

  out.extend(@values)
}

// Returns none for a tree that a search could step out of.
pub fn Tree.read(edit input: Cursor, shape: Shape) -> Tree? fails cursor.Error {
  claim if succeeds and result is some(loaded) { loaded.is_safe() }

  spine_size = input.le32()
  group_count = Int(input.le32())
  if group_count > min(1 << shape.fraction_bits(), kept.max_terms).ceil_div(group_size) {
    return none
  }

  var children = List<u64>(), widths = List<Width>()
  for _ in 0..group_count {
    children.push(input.le64())
    widths.push(try Width.of(input.u8()))
  }

  last_term = children.sum(bits => bits.count_ones()) + spine_size
  if last_term >= group_count * group_size { return none }
  assemble(spine_size, children, widths, input.bytes(widths.sum(width => width * group_size / 8)))
}

proof fn width_of_either(magnitudes: Int, value: Int) {
  require 0 <= magnitudes <= Int.max_value(), Int.min_value() <= value <= Int.max_value()
  claim magnitudes | (value ^ (value >> 63)) >= 0
  claim bits_in(magnitudes | (value ^ (value >> 63))) == max(bits_in(magnitudes), bits_in(value))

  other = value ^ (value >> 63)
  prove other == max(value, -1 - value) by bits
  prove (magnitudes | other).bit_width() == max(magnitudes.bit_width(), other.bit_width()) by bits
}

test "any number of stripes, at any scale, reads back the same" {
  (stripes, shift) = (each(0, 1, 300, 70_000), Shift(each(0, 33, 56)))
  written = Diagonals { shift, codes: List.filled_by(stripes, at => u8(at % 251)) }
  var out = List<u8>()
  written.write(edit out)
  expect out.size <= written.byte_size()

  var input = cursor.new(out)
  expect Diagonals.read(edit input) == written
  expect input.is_at_end()
}

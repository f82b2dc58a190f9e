// The formats that a synopsis may be saved in. A loaded one keeps its format, so it answers as it
// did when it was built, and is saved again as it was.
//
// Each has the signature, its digit, the ordinary table's sides and total, the events, the terms
// and the corners' limits. Then come the diagonals' limits, the last booking day and the rooms, if
// it has those, and a CRC-32 of it all.

pub const signature = "HBS"

// What every format has, however small the table: 20 bytes up to the total, 9 for the events, 8 for
// the terms, 5 for the limits and 4 of checksum.
pub const fixed_size = 46

// `trims_padding` takes no bytes. It says whether the last nights and lead times are estimated with
// only some of the padding, as spill.stet describes.
pub table Format | digit: u8 | has_diagonals: Bool | has_last_day: Bool | rooms: Presence
    | trims_padding: Bool {
  first  | '1' | false | false | :absent   | false
  second | '2' | true  | false | :absent   | false
  third  | '3' | true  | false | :present  | false
  fourth | '4' | true  | true  | :optional | true
}

// An optional part comes last, so it's there if any bytes are left.
pub type Presence = absent | present | optional

// The one that a build makes.
pub const newest = Format.fourth

// The format that some bytes say they're in.
pub fn named_by(bytes: [u8]) -> Format? {
  digit = try (try bytes.strip_prefix(signature)).first()
  Format.all.first_where(known => known.digit == digit)
}
